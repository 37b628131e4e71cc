// The search for a short explanation.
import ./boards { Board, Place, Side, Step, Swap }
import ./pans { max_pieces }

// Lists the steps that are worth trying, though some can't be taken. Of two explanations that are
// equally short, the search returns the one whose steps come earlier here, so the plainest are
// first.
fn steps_to_try(board: Board) -> List<Step> {
  var steps = List<Step>(), places = List<Place>()
  for index, scale in board.scales {
    steps.push(:remove(index, scale.left.in_common_with(scale.right)))
    for groups in reverse 2..=max_pieces { steps.push(:share(index, groups)) }
    for side in Side.all { places.push(:pan(index, side)) }
  }

  places.push(:question)

  // It's more natural to swap fruit away than to break up a numbered weight.
  for breaks_weight in [false, true] {
    for source, scale in board.scales {
      for side in Side.all {
        group = scale.pan(side)
        if (group.count(:unit) > 0) != breaks_weight { continue }
        for place in places {
          for times in reverse 1..=board.pan(place).copies_of(group) {
            steps.push(:swap(Swap { source, side, place, times }))
          }
        }
      }
    }
  }

  steps
}

// How a board was first reached.
data Arrival { from: Board, step: Step }

fn steps_to(end: Board, arrivals: Map<Board, Arrival?>) -> List<Step> {
  var steps = List<Step>(), board = end
  while arrivals.get(board) is some(some(arrival)) {
    steps.push(arrival.step)
    board = arrival.from
  }

  steps.reversed()
}

// Returns the fewest steps after which the answer can be seen. Returns none if that takes more than
// `max_steps`, or if it hasn't been found among `max_boards` arrangements of the scales.
pub fn explain(start: Board, max_steps: Int, max_boards: Int) -> List<Step>? {
  if start.answer() is not none { return List<Step>() }

  var arrivals = Map<Board, Arrival?>(), frontier: List<Board> = [start]
  arrivals[start] = none
  for _ in 0..max_steps {
    for board in replace(edit frontier, []) {
      for step in steps_to_try(board) {
        next = board.after(step) else continue
        if arrivals.has(next) { continue }
        arrivals[next] = Arrival { from: board, step }
        if next.answer() is not none { return steps_to(next, arrivals) }
        if arrivals.size >= max_boards { return none }
        frontier.push(next)
      }
    }
  }

  none
}
