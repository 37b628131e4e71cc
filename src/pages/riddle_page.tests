import ../handouts { plain, with_extra }
import ../maker { Order }
import ../reading { expected_scales, lines_in, scales_in }
import ../riddles { Grade }

test "the pupil's page shows the scales and the question, and not the answer" {
  riddle = maker.make(Order { seed: each(0..5), grade: each(Grade.all) })
  svg = draw(plain(riddle))
  expect scales_in(svg) == expected_scales(riddle.start)
  expect svg.contains(words.question(riddle.start))
  expect not svg.contains("Answer:") and not svg.contains("Hidden")
}

test "an extra question is below the first answer's blank, with its own and no picture" {
  handout = with_extra(Order { seed: 7, grade: :easy })
  svg = draw(handout)
  expect lines_in(svg)[3..] == [
    "What weight balances 1 banana?",
    "Answer",
    "Extra: What weight balances 1 banana and 4 pears?",
    "Answer",
    "name",
  ]

  expect svg.count("class='blank'") == 3 and scales_in(svg) == expected_scales(handout.riddle.start)
}

test "with no kind to take, the pupil's page has just the first question" {
  handout = with_extra(Order { seed: each(11, 13), grade: :medium })
  expect draw(handout) == draw(plain(handout.riddle))
}
