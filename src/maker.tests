table step_range(grade: Grade) -> (Int, Int) {
  :easy   => (2, 3)
  :medium => (4, 5)
  :hard   => (6, 7)
}

test "each grade has several scales, and its own number of steps" {
  grade = each(Grade.all)
  riddle = make(Order { seed: each(0..10), grade, fruit_only: each(false, true) })
  (fewest, most) = step_range(grade)
  expect fewest <= riddle.steps.size <= most
  expect 2 <= riddle.start.scales.size <= 4
}

test "any seed gives a riddle, and always the same one" (seed: Int) {
  order = Order { seed, grade: :easy }
  expect make(order) == make(order)
}

test "different seeds give different riddles" {
  starts = List.filled_by(30, seed => make(Order { seed, grade: :easy }).start)
  expect Set.of(starts).size == 30
}

test "a fruit that's larger in real life is heavier" {
  riddle = make(Order { seed: each(0..10), grade: :medium, fruit_only: each(false, true) })
  weights = riddle.start.fruit().map(fruit => riddle.weights[Int(fruit)])
  expect weights.is_sorted() and Set.of(weights).size == weights.size
}

test "with fruit only, no pan ever holds a numbered weight" {
  riddle = make(Order { seed: each(0..5), grade: each(Grade.all), fruit_only: true })
  expect riddle.start.measure == riddle.start.fruit()[0]
  for board in riddle.boards {
    expect board.scales.all(scale => scale.left.count(:unit) + scale.right.count(:unit) == 0)
  }
}

test "a distraction has a fruit of its own, and the riddle is as hard without it" {
  order = Order {
    seed: each(0..5),
    grade: each(Grade.all),
    fruit_only: each(false, true),
    distraction: true,
  }

  riddle = make(order)
  var rest = copy riddle.start
  _ = rest.scales.remove(riddle.distraction else panic("no distraction"))
  expect rest.scales.size >= 2 and rest.fruit().size == riddle.start.fruit().size - 1
  expect search.explain(rest, 7, max_boards)?.size == riddle.steps.size
}

test "the distraction may be any of the scales" {
  indexes =
    List.filled_by(20, seed => make(Order { seed, grade: :easy, distraction: true }).distraction)
  expect indexes.has(each(0, 1, 2))
}
