import ./notation { board, pan, scale }

const weights: Weights = [1, 2, 3, 5, 6, 8, 9, 1]

test "a sound riddle keeps the board after each step" {
  start = board("3 apple + 2 = apple + 12", "apple")
  riddle = Riddle.of(weights, start, [:remove(0, pan("apple + 2")), :share(0, 2)])
  expect riddle.boards == [start, board("2 apple = 10", "apple"), board("apple = 5", "apple")]
  expect riddle.solved == scale("apple = 5")
  expect riddle.grade() == :easy
}

test "each flaw is refused" {
  halve: List<Step> = [:share(0, 2)]
  expect Riddle.of([0; 8], board("2 apple = 10", "apple"), halve) fails :bad_weights
  expect Riddle.of(weights, board("2 apple = 12", "apple"), halve) fails :not_level
  expect Riddle.of(weights, board("3 apple = 15", "apple"), halve) fails :impossible_step
  expect Riddle.of(weights, board("4 apple = 20", "apple"), halve) fails :no_answer
  expect Riddle.of(weights, board("2 apple = 10, pear = 6", "apple"), halve) fails :spare_scale
}

test "one scale may be spare, if it's named as the distraction and the key doesn't use it" {
  halve: List<Step> = [:share(0, 2)]
  start = board("2 apple = 10, pear = apple + 1", "apple")
  expect Riddle.of(weights, start, halve, 1).distraction == 1
  expect Riddle.of(weights, start, halve, each(0, 2)) fails :bad_distraction
  expect Riddle.of(weights, board("pear = 6, apple = 5", "apple"), [], 1) fails :bad_distraction
}

test "a riddle can be seen without its distraction" {
  needed = board("2 apple = 10", "apple")
  expect Riddle.of(weights, needed, [:share(0, 2)]).without_distraction() == needed
  expect Riddle.of(weights, board("2 apple = 10, pear = 6", "apple"), [:share(0, 2)], 1)
      .without_distraction()
    == needed
  expect Riddle.of(weights, board("pear = 6, 2 apple = 10", "apple"), [:share(1, 2)], 0)
      .without_distraction()
    == needed
}

test "a distraction may not stand in for a needed scale" {
  start = board("2 apple = 10, apple + 1 = 6", "apple")
  expect Riddle.of(weights, start, [:share(0, 2)], 1) fails :spare_scale
}

test "the step count sets the grade" {
  expect [2, 3, 4, 5, 6, 8].map(count => grade_for(count).name).join(" ")
    == "easy easy medium medium hard hard"
}
