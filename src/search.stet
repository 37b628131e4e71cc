// The search for a short explanation.
import ./boards { Board, Step, is_step, shows_answer }
import ./habits { keeps_habits, steps_to_try }

// Whether the steps lead from `start` to `end`, and each keeps the habits.
pub spec fn is_route(start: Board, steps: [Step], end: Board) -> Bool {
  last = steps.last() else return end == start
  any before: Board {
    is_route(start, steps[..steps.size - 1], before)
      and keeps_habits(before, last)
      and is_step(before, last, end)
  }
}

pub spec fn is_key(start: Board, steps: [Step]) -> Bool {
  any end: Board { is_route(start, steps, end) and shows_answer(end) }
}

pub spec fn is_shortest_key(start: Board, steps: [Step]) -> Bool {
  is_key(start, steps) and every other: [Step] {
    if is_key(start, other) { other.size >= steps.size }
  }
}

// Whether every board that's one step on from this one has been seen.
spec fn is_explored(board: Board, seen: Set<Board>) -> Bool {
  every step: Step, next: Board {
    if keeps_habits(board, step) and is_step(board, step, next) { seen.has(next) }
  }
}

// A board, and the steps by which it was first reached.
data Route { end: Board, steps: List<Step> }

spec fn are_routes(start: Board, routes: [Route], step_count: Int) -> Bool {
  every route in routes {
    route.steps.size == step_count and is_route(start, route.steps, route.end)
  }
}

spec fn ends_at(routes: [Route], board: Board) -> Bool {
  any route in routes { route.end == board }
}

// Returns the fewest steps that keep the habits, after which the answer can be seen. Returns none
// if that takes more than `max_steps`, or if it hasn't been found among `max_boards` arrangements
// of the scales.
pub fn explain(start: Board, max_steps: Size, max_boards: Int) -> List<Step>? {
  claim if result is some(steps) { steps.size <= max_steps and is_shortest_key(start, steps) }

  prove is_route(start, [], start)
  if start.answer() is not none { return List<Step>() }

  var seen = Set<Board>(), frontier: List<Route> = [Route { end: start, steps: [] }]
  seen.add(start)
  for depth in 0..max_steps {
    // Every board within `depth` steps has been seen, and none shows the answer. So one that's a
    // step further on, and does show it, ends a shortest key.
    invariant every board in seen { not shows_answer(board) }
    invariant are_routes(start, frontier, depth)
    invariant every board in seen { is_explored(board, seen) or ends_at(frontier, board) }
    invariant every steps: [Step], end: Board {
      if steps.size <= depth and is_route(start, steps, end) { seen.has(end) }
    }

    spec nearer = seen
    routes = replace(edit frontier, [])
    for done, route in routes {
      invariant every board in seen { not shows_answer(board) }
      invariant every board in nearer { seen.has(board) }
      invariant are_routes(start, frontier, depth + 1)
      invariant every board in seen { nearer.has(board) or ends_at(frontier, board) }
      invariant every earlier in routes[..done] { is_explored(earlier.end, seen) }

      spec known = seen
      choices = steps_to_try(route.end)
      for tried, step in choices {
        invariant every board in seen { not shows_answer(board) }
        invariant every board in known { seen.has(board) }
        invariant are_routes(start, frontier, depth + 1)
        invariant every board in seen { nearer.has(board) or ends_at(frontier, board) }
        invariant every earlier in choices[..tried], next: Board {
          if is_step(route.end, earlier, next) { seen.has(next) }
        }

        next = route.end.after(step) else continue
        if seen.has(next) { continue }
        steps = route.steps + [step]
        prove steps[..depth] == route.steps
        prove is_route(start, steps, next)
        if next.answer() is not none { return steps }
        seen.add(next)
        if seen.size >= max_boards { return none }
        frontier.push(Route { end: next, steps })
      }
    }

    prove every board in nearer { is_explored(board, seen) }
  }

  none
}
