// A finished riddle. Whatever proposes one, it has to pass through `Riddle.of`, so everything
// that's printed or drawn keeps the rules below.
import ./boards { Answer, Board, Scale, Step, balances, fits, is_answer, is_step }
import ./leeway { is_open }
import ./pans { Pan, Thing, Weights, is_whole, total }
import ./rivals { find_rival, is_rival }

pub type Grade = easy | medium | hard

pub table grade_for(step_count: Int) -> Grade {
  0..=3 => :easy
  4..=5 => :medium
  else  => :hard
}

pub type Riddle {
  pub readonly weights: Weights,
  pub readonly start: Board,
  pub readonly steps: List<Step>,
  pub readonly boards: List<Board>,  // The start, and then the board after each step.
  pub readonly answer: Answer,
  pub readonly solved: Scale,       // The question's scale, with its empty pan filled.
  pub readonly distraction: Size?,  // The scale that isn't needed, if there is one.
  rivals: List<Weights?>,
}
  // Every scale that's drawn level has equal totals.
  claim is_whole(@weights) and fits(@start, @weights, none) and balances(@solved, @weights)
  claim every board in @boards { fits(board, @weights, none) }

  // Any weights that fit the scales give the same answer, even if they don't fit the distraction.
  claim every weights: Weights {
    if fits(@start, weights, @distraction) { is_answer(@start, weights, @answer.count) }
  }

  // That's the answer on the key's last scale.
  claim @solved.left == @start.asked
  claim every weights: Weights {
    total(@solved.right, weights) == @answer.count * weights[Int(@start.measure)]
  }

  // Without any other scale, a different answer would fit.
  claim @rivals.size == @start.scales.size
  claim every index, rival in @rivals {
    index == @distraction
      or (rival is some(weights) and is_rival(@start, @answer.count, index, weights))
  }
  claim if @distraction is some(index) { index < @start.scales.size }

  // The key goes from the riddle to its answer by the three kinds of step, and nothing else.
  claim @boards.size == @steps.size + 1 and @boards[0] == @start
  claim every index, step in @steps { is_step(@boards[index], step, @boards[index + 1]) }
  claim @boards[@steps.size].answer() == @answer

pub type Flaw =
  | bad_weights
  | not_level
  | impossible_step
  | no_answer
  | spare_scale
  | bad_distraction

pub fn Riddle.of(
  weights: Weights,
  start: Board,
  steps: [Step],
  distraction: Size? = none,
) -> Riddle {
  claim if succeeds {
    result.start == start and result.steps == steps and result.distraction == distraction
  }

  if not pans.are_whole(weights) { fail Flaw.bad_weights }
  if not start.is_level(weights) { fail Flaw.not_level }

  var boards: List<Board> = [start], board = start
  for done, step in steps {
    invariant boards.size == done + 1 and boards[0] == start and boards[done] == board
    invariant board.measure == start.measure
    invariant every other: Weights {
      if fits(start, other, distraction) {
        fits(board, other, distraction) and total(board.asked, other) == total(start.asked, other)
      }
    }

    if step.involves(distraction) { fail Flaw.bad_distraction }
    board = board.after(step) else fail Flaw.impossible_step
    boards.push(board)
  }

  answer = board.answer() else fail Flaw.no_answer
  if distraction is some(index) and (index >= start.scales.size or answer.scale == index) {
    fail Flaw.bad_distraction
  }

  filling = Pan.holding(start.measure, answer.count) else panic("the answer was read off a pan")

  var rivals = List<Weights?>()
  for index in 0..start.scales.size {
    rival = if index == distraction { none } else { find_rival(start, answer.count, index) }
    if rival is none and index != distraction { fail Flaw.spare_scale }
    rivals.push(rival)
  }

  solved = Scale { left: start.asked, right: filling }
  Riddle { weights, start, steps, boards, answer, solved, distraction, rivals }
}

pub fn Riddle.grade(self) -> Grade { grade_for(@steps.size) }

// The question, and just the scales that are needed.
pub fn Riddle.without_distraction(self) -> Board {
  claim result.asked == @start.asked and result.measure == @start.measure
  claim every weights: Weights {
    fits(result, weights, none) == fits(@start, weights, @distraction)
  }

  index = @distraction else return @start
  Board { ..@start, scales: @start.scales[..index] + @start.scales[index + 1..] }
}

// Lists the fruit whose weight the scales don't fix, from light to heavy.
pub fn Riddle.open_fruit(self) -> List<Thing> {
  claim every fruit: Thing {
    result.has(fruit) == (@start.fruit().has(fruit) and is_open(@start, @weights, fruit))
  }

  @start.fruit().filter(fruit => leeway.find_other_weights(@start, @weights, fruit) is not none)
}
