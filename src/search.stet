// The search for a short explanation.
import ./boards { Board, Step }
import ./habits { steps_to_try }

// How a board was first reached.
data Arrival { from: Board, step: Step }

fn steps_to(end: Board, arrivals: Map<Board, Arrival?>) -> List<Step> {
  var steps = List<Step>(), board = end
  while arrivals.get(board) is some(some(arrival)) {
    steps.push(arrival.step)
    board = arrival.from
  }

  steps.reversed()
}

// Returns the fewest such steps after which the answer can be seen. Returns none if that takes more
// than `max_steps`, or if it hasn't been found among `max_boards` arrangements of the scales.
pub fn explain(start: Board, max_steps: Int, max_boards: Int) -> List<Step>? {
  if start.answer() is not none { return List<Step>() }

  var arrivals = Map<Board, Arrival?>(), frontier: List<Board> = [start]
  arrivals[start] = none
  for _ in 0..max_steps {
    for board in replace(edit frontier, []) {
      for step in steps_to_try(board) {
        next = board.after(step) else continue
        if arrivals.has(next) { continue }
        arrivals[next] = Arrival { from: board, step }
        if next.answer() is not none { return steps_to(next, arrivals) }
        if arrivals.size >= max_boards { return none }
        frontier.push(next)
      }
    }
  }

  none
}
