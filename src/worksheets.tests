fn names(plan: Plan) -> Text { choose(plan).map(entry => entry.order.name()).join(" ") }

fn step_counts(easy: RiddleCount, medium: RiddleCount, hard: RiddleCount) -> List<Int> {
  slots(Mix { easy, medium, hard }).map(slot => slot.step_count)
}

test "the first half of each grade, rounded up, have its smaller number of steps" {
  expect step_counts(1, 0, 0) == [2]
  expect step_counts(0, 0, 2) == [6, 7]
  expect step_counts(3, 2, 1) == [2, 2, 3, 4, 5, 6]
  expect step_counts(5, 0, 7) == [2, 2, 2, 3, 3, 6, 6, 6, 6, 7, 7, 7]
}

test "a worksheet's name has its seed, counts and options" {
  plan = Plan { mix: Mix { easy: 3, medium: 2, hard: 1 }, seed: 7 }
  expect plan.name() == "worksheet-7-e3-m2-h1"
  expect Plan { ..plan, fruit_only: true, distraction: true }.name() == "worksheet-7-e3-m2-h1-f-d"
}

test "each slot takes the lowest seed that suits it, even one that an earlier slot passed over" {
  expect names(Plan { mix: Mix { easy: 6, medium: 0, hard: 0 }, seed: 61 })
    == "easy-61001 easy-61004 easy-61002 easy-61000 easy-61015 easy-61025"
}

test "each grade counts from the same seed, with the options that were asked for" {
  mix = Mix { easy: 0, medium: 2, hard: 2 }
  expect names(Plan { mix, seed: 3, fruit_only: true, distraction: true })
    == "medium-3000-f-d medium-3001-f-d hard-3003-f-d hard-3001-f-d"
}

// Easy riddles are the least varied, so twelve of them are the likeliest to clash.
test "no riddle gives another away, and each is the one that its seed gives alone" {
  entries = choose(Plan {
    mix: Mix { easy: 12, medium: 0, hard: 0 },
    seed: each(0, 1, 999_999),
    fruit_only: each(false, true),
    distraction: each(false, true),
  })

  expect entries.size == 12
  for index, entry in entries {
    riddle = entry.riddle
    expect riddle == maker.make(entry.order)
    for at, earlier in entries[..index].map(other => other.riddle) {
      expect earlier.steps.size <= riddle.steps.size and earlier.solved != riddle.solved
      expect not are_twins(earlier.without_distraction(), riddle.without_distraction())
      expect at < index - 1 or earlier.answer.count != riddle.answer.count
    }
  }
}
