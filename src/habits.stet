// The steps that a pupil would think of.
import ./boards { Board, Place, Step, Swap, is_step }
import ./pans { kind_count, max_pieces }

// Whether the two pans have nothing in common.
spec fn is_tidy(board: Board, index: Size) -> Bool {
  scale = board.scales.get(index) else return false
  every kind in 0..kind_count {
    scale.left.counts[kind] == 0 or scale.right.counts[kind] == 0
  }
}

// The very shortest routes are often tricks, such as piling fruit on in order to remove it later,
// so two habits rule them out. What both pans of a scale have in common is removed before anything
// else is done with it, and the measure is never swapped away.
pub spec fn keeps_habits(board: Board, step: Step) -> Bool {
  match step {
    :remove(index, things) => {
      scale = board.scales.get(index) else return false
      every kind in 0..kind_count {
        things.counts[kind] == min(scale.left.counts[kind], scale.right.counts[kind])
      }
    }
    :share(index, _) => is_tidy(board, index)
    :swap(swap) => {
      source = board.scales.get(swap.source) else return false
      given = if swap.side is :left { source.left } else { source.right }
      is_tidy(board, swap.source)
        and given.counts[Int(board.measure)] == 0
        and if swap.place is :pan(index, _) { is_tidy(board, index) }
    }
  }
}

// Whether the habits allow the step, and it can be taken.
pub spec fn is_allowed(board: Board, step: Step) -> Bool {
  keeps_habits(board, step) and any next: Board { is_step(board, step, next) }
}

// Whether a swap may change this pan.
spec fn may_swap_in(board: Board, place: Place) -> Bool {
  if place is :pan(index, _) { is_tidy(board, index) }
}

fn places_to_swap_in(board: Board) -> List<Place> {
  claim every place: Place { result.has(place) == may_swap_in(board, place) }

  var places = List<Place>()
  for index, scale in board.scales {
    invariant every place: Place {
      places.has(place) == (place is :pan(done, _) and done < index and is_tidy(board, done))
    }

    if not scale.left.in_common_with(scale.right).is_empty() { continue }
    places.push(:pan(index, :left))
    places.push(:pan(index, :right))
  }

  places.push(:question)
  places
}

fn removals_to_try(board: Board) -> List<Step> {
  claim every step in result { keeps_habits(board, step) }
  claim every step: Step {
    if step is :remove(_, _) and is_allowed(board, step) { result.has(step) }
  }

  var steps = List<Step>()
  for index, scale in board.scales {
    invariant every step: Step {
      if step is :remove(done, _) and done < index and is_allowed(board, step) { steps.has(step) }
    }

    common = scale.left.in_common_with(scale.right)
    if not common.is_empty() { steps.push(:remove(index, common)) }
  }

  steps
}

fn sharings_to_try(board: Board) -> List<Step> {
  claim every step in result { keeps_habits(board, step) }
  claim every step: Step {
    if step is :share(_, _) and is_allowed(board, step) { result.has(step) }
  }

  var steps = List<Step>()
  for index, scale in board.scales {
    invariant every done in 0..index, groups in 2..=max_pieces {
      if is_tidy(board, done) { steps.has(:share(done, groups)) }
    }

    if not scale.left.in_common_with(scale.right).is_empty() { continue }
    for groups in reverse 2..max_pieces + 1 { steps.push(:share(index, groups)) }
  }

  steps
}

// Adds the swaps that are like `one`, for as many copies of its group as there are.
fn add_multiples(edit swaps: List<Swap>, board: Board, one: Swap) {
  claim every swap in old swaps { swaps.has(swap) }
  claim every swap in swaps { (old swaps).has(swap) or Swap { ..swap, times: 1 } == one }
  claim every swap: Swap {
    if Swap { ..swap, times: 1 } == one and is_allowed(board, :swap(swap)) { swaps.has(swap) }
  }

  proved require one.times == 1

  most = board.pan(one.place).copies_of(board.scales[one.source].pan(one.side))
  for times in reverse 1..most + 1 {
    invariant every count in times..=most { swaps.has(Swap { ..one, times: count }) }

    swaps.push(Swap { ..one, times })
  }
}

fn swaps_to_try(board: Board) -> List<Swap> {
  claim every swap in result { keeps_habits(board, :swap(swap)) }
  claim every swap: Swap {
    if is_allowed(board, :swap(swap)) { result.has(swap) }
  }

  places = places_to_swap_in(board)
  var swaps = List<Swap>()
  for done, origin in places {
    invariant every swap in swaps { keeps_habits(board, :swap(swap)) }
    invariant every swap: Swap {
      if is_allowed(board, :swap(swap)) and places[..done].has(:pan(swap.source, swap.side)) {
        swaps.has(swap)
      }
    }

    :pan(source, side) = origin else continue
    if board.pan(origin).count(board.measure) > 0 { continue }
    for at, place in places {
      invariant every swap: Swap {
        if is_allowed(board, :swap(swap)) and swap.source == source and swap.side == side {
          if places[..at].has(swap.place) { swaps.has(swap) }
        }
      }

      add_multiples(edit swaps, board, Swap { source, side, place, times: 1 })
    }
  }

  // The plainest swap is of a fruit for its known weight.
  swaps.sort_by(swap => {
    gained = board.scales[swap.source].pan(swap.side.other())
    gained.things().count(thing => thing != board.measure)
  })

  swaps
}

// Lists the steps that keep the habits, though some can't be taken. Of two explanations that are
// equally short, the search returns the one whose steps come earlier here.
pub fn steps_to_try(board: Board) -> List<Step> {
  claim every step in result { keeps_habits(board, step) }
  claim every step: Step {
    if is_allowed(board, step) { result.has(step) }
  }

  removals_to_try(board) + sharings_to_try(board) + swaps_to_try(board).map(swap => Step.swap(swap))
}
