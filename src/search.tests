import ./boards { Place, Side, Swap }
import ./notation { board, pan }

fn shortest(start: Board) -> List<Step>? { explain(start, 8, 20_000) }

test "an answer that's in plain sight takes no steps" {
  expect shortest(board("pear = 6", "pear"))?.size == 0
}

test "removes and then shares" {
  steps: List<Step> = [:remove(0, pan("apple + 2")), :share(0, 2)]
  expect shortest(board("3 apple + 2 = apple + 12", "apple")) == steps
}

test "swaps every copy of a group in one step" {
  swap = Swap { source: 0, side: :left, place: :pan(1, :left), times: 2 }
  steps: List<Step> = [:swap(swap), :share(1, 5)]
  expect shortest(board("pear = 2 lemon, 2 pear + lemon = 15", "lemon")) == steps
}

test "finds nothing if the scales don't determine the answer" {
  expect shortest(board("apple + pear = 12", "pear")) is none
}

test "gives up at either limit" {
  start = board("3 apple + 2 = apple + 12", "apple")
  expect explain(start, 1, 20_000) is none
  expect explain(start, 8, 2) is none
}

test "removes what it can first, though a trick would save a step" {
  start = board("2 pear = strawberry + pear + 1, pear = 3", "strawberry")
  steps = shortest(start) else panic("no explanation")
  swap = Swap { source: 1, side: :left, place: :pan(0, :left), times: 1 }
  expect steps == [Step.remove(0, pan("pear")), Step.swap(swap), Step.remove(0, pan("1"))]
}

test "never swaps a weight for fruit, though that would save a step" {
  start = board("2 strawberry + pear = 11, strawberry + pear = 8", "pear")
  expect shortest(start)?.size == 4
}

test "removes all that two pans have in common, though a part would save a step" {
  start = board("2 pear + 5 = pear + 12", "pear + 3")
  expect start.after(:remove(0, pan("pear + 2")))?.answer() is not none
  expect shortest(start)?.size == 2
}

test "may read the answer off a scale whose pans have something in common" {
  expect shortest(board("pear + 3 = 10", "pear + 3"))?.size == 0
}

fn is_natural(before: Board, step: Step) -> Bool {
  if step is :remove(_, _) { return true }
  if step is :swap(swap) and before.scales[swap.source].pan(swap.side).count(:unit) > 0 {
    return false
  }

  for index, scale in before.scales {
    is_untidy = scale.left.things().any(thing => scale.right.count(thing) > 0)
    if is_untidy and step.involves(index) { return false }
  }

  true
}

// Tries every sequence of natural steps, and remembers nothing.
fn can_be_solved(start: Board, step_count: Int) -> Bool {
  if start.answer() is not none { return true }
  if step_count == 0 { return false }

  var steps = List<Step>()
  for index, scale in start.scales {
    steps.push(:remove(index, scale.left.in_common_with(scale.right)))
    for number in 1..=12 {
      steps.push(:share(index, number))
      for side in Side.all {
        steps.push(:swap(Swap { source: index, side, place: :question, times: number }))
        for place in [Place.pan(1 - index, :left), Place.pan(1 - index, :right)] {
          steps.push(:swap(Swap { source: index, side, place, times: number }))
        }
      }
    }
  }

  steps.retain(step => is_natural(start, step))
  steps.any(step => start.after(step) is some(next) and can_be_solved(next, step_count - 1))
}

type Few = Int where 1 <= it <= 3

test "is as short as trying every natural step" (a: Few, b: Few, c: Few, d: Few) {
  first = "{a} pear + {b} lemon = {7 * a + 3 * b}"
  second = "{c} pear + {3 * d} = {d} lemon + {7 * c}"
  start = board("{first}, {second}", "pear")
  fewest = [1, 2, 3, 4].first_where(count => can_be_solved(start, count))
  expect explain(start, 4, 1_000_000)?.size == fewest
}
