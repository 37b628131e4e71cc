// The search for a short explanation.
import ./boards { Board, Place, Side, Step, Swap }
import ./pans { max_pieces }

// Lists the steps that a pupil would think of, though some can't be taken. The very shortest routes
// are often tricks, such as piling fruit on in order to remove it later, so two habits rule them
// out. What both pans of a scale have in common is removed before anything else is done with it,
// and the measure is never swapped away.
//
// Of two explanations that are equally short, the search returns the one whose steps come earlier
// here.
fn steps_to_try(board: Board) -> List<Step> {
  var steps = List<Step>(), tidy_scales = List<Size>(), places = List<Place>()
  for index, scale in board.scales {
    common = scale.left.in_common_with(scale.right)
    if common.is_empty() { tidy_scales.push(index) } else { steps.push(:remove(index, common)) }
  }

  for index in tidy_scales {
    for groups in reverse 2..=max_pieces { steps.push(:share(index, groups)) }
    for side in Side.all { places.push(:pan(index, side)) }
  }

  places.push(:question)
  var swaps = List<Swap>()
  for source in tidy_scales {
    for side in Side.all {
      group = board.scales[source].pan(side)
      if group.count(board.measure) > 0 { continue }
      for place in places {
        for times in reverse 1..=board.pan(place).copies_of(group) {
          swaps.push(Swap { source, side, place, times })
        }
      }
    }
  }

  // The plainest swap is of a fruit for its known weight.
  swaps.sort_by(swap => {
    gained = board.scales[swap.source].pan(swap.side.other())
    gained.things().count(thing => thing != board.measure)
  })

  for swap in swaps { steps.push(:swap(swap)) }
  steps
}

// How a board was first reached.
data Arrival { from: Board, step: Step }

fn steps_to(end: Board, arrivals: Map<Board, Arrival?>) -> List<Step> {
  var steps = List<Step>(), board = end
  while arrivals.get(board) is some(some(arrival)) {
    steps.push(arrival.step)
    board = arrival.from
  }

  steps.reversed()
}

// Returns the fewest such steps after which the answer can be seen. Returns none if that takes more
// than `max_steps`, or if it hasn't been found among `max_boards` arrangements of the scales.
pub fn explain(start: Board, max_steps: Int, max_boards: Int) -> List<Step>? {
  if start.answer() is not none { return List<Step>() }

  var arrivals = Map<Board, Arrival?>(), frontier: List<Board> = [start]
  arrivals[start] = none
  for _ in 0..max_steps {
    for board in replace(edit frontier, []) {
      for step in steps_to_try(board) {
        next = board.after(step) else continue
        if arrivals.has(next) { continue }
        arrivals[next] = Arrival { from: board, step }
        if next.answer() is not none { return steps_to(next, arrivals) }
        if arrivals.size >= max_boards { return none }
        frontier.push(next)
      }
    }
  }

  none
}
