import ./maker { Order }
import ./notation { pan }
import ./riddles { Grade }

expect added_count > maker.most_alike_dealt

fn extra_for(order: Order) -> Extra? { find(maker.make(order)) }

test "four of the heaviest other kind join the first question's fruit" {
  expect extra_for(Order { seed: 7, grade: :easy })
    == Extra { asked: pan("banana + 4 pear"), answer: 30 }
  expect extra_for(Order { seed: 8, grade: :hard })
    == Extra { asked: pan("pear + pineapple + 4 watermelon"), answer: 44 }
}

test "the answer may be more fruit than a pan holds" {
  expect extra_for(Order { seed: 2, grade: :easy, fruit_only: true })
    == Extra { asked: pan("4 banana + pineapple"), answer: 14 }
}

test "a distraction's own fruit isn't taken, though it's the heaviest" {
  expect extra_for(Order { seed: 14, grade: :medium, distraction: true })
    == Extra { asked: pan("4 apple + pear"), answer: 32 }
}

test "there's none if the first question mentions every kind, if only to count in it" {
  expect extra_for(Order { seed: 11, grade: :medium }) is none
  expect extra_for(Order { seed: 36, grade: :medium, fruit_only: true, distraction: true }) is none
}

test "a fruit whose weight is open is passed over" {
  // Its watermelon is only ever removed from both pans.
  expect extra_for(Order { seed: 1, grade: :medium, distraction: true })
    == Extra { asked: pan("4 apple + pineapple"), answer: 32 }

  // The only other kind is a lemon in one, and a pear in the other, and both are open.
  expect extra_for(Order { seed: each(13, 2), grade: :medium }) is none
}

test "the answer can't be read off a scale" {
  riddle = maker.make(Order {
    seed: each(0..5),
    grade: each(Grade.all),
    fruit_only: each(false, true),
    distraction: each(false, true),
  })

  extra = find(riddle) else return
  for scale in riddle.start.scales {
    expect scale.left.minus(extra.asked) is none and scale.right.minus(extra.asked) is none
  }
}
