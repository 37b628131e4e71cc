// The scales of a riddle, and the three steps that a pupil may take with them.
import ./pans { Pan, Thing, Weights, kind_count, total }

pub type Side = left | right
pub data Scale { left: Pan, right: Pan }

// The question is how many of `measure` would balance `asked`, on a scale whose other pan is empty.
pub data Board { scales: List<Scale>, asked: Pan, measure: Thing }

pub type Place = question | pan(scale: Size, side: Side)

// Takes the group that's on one side of the scale `source` out of `place`, `times` times over, and
// puts in what balances it.
pub data Swap { source: Size, side: Side, place: Place, times: Int }

pub type Step = remove(scale: Size, things: Pan) | share(scale: Size, groups: Int) | swap(Swap)

// An answer that can be read straight off a scale, or if `scale` is none, off the question's pan.
pub data Answer { count: Int, scale: Size? }

pub spec fn balances(scale: Scale, weights: Weights) -> Bool {
  total(scale.left, weights) == total(scale.right, weights)
}

// Whether every scale balances, apart from the one that's `ignored`, if any.
pub spec fn fits(board: Board, weights: Weights, ignored: Size?) -> Bool {
  every index, scale in board.scales { index == ignored or balances(scale, weights) }
}

pub spec fn is_answer(board: Board, weights: Weights, count: Int) -> Bool {
  total(board.asked, weights) == count * weights[Int(board.measure)]
}

spec fn holds_only(pan: Pan, thing: Thing) -> Bool {
  every kind in 0..kind_count { kind == Int(thing) or pan.counts[kind] == 0 }
}

// Whether the measure is alone in the question's pan, or alone opposite what that pan holds.
pub spec fn shows_answer(board: Board) -> Bool {
  holds_only(board.asked, board.measure) or any scale in board.scales {
    (scale.left == board.asked and holds_only(scale.right, board.measure))
      or (scale.right == board.asked and holds_only(scale.left, board.measure))
  }
}

// What the three steps mean, count by count. These share no code with `Board.after`.
spec fn holds_something(pan: Pan) -> Bool {
  any kind in 0..kind_count { pan.counts[kind] > 0 }
}

spec fn is_removal(before: Pan, things: Pan, after: Pan) -> Bool {
  holds_something(things) and holds_something(after) and every kind in 0..kind_count {
    before.counts[kind] == after.counts[kind] + things.counts[kind]
  }
}

spec fn is_sharing(before: Pan, groups: Int, after: Pan) -> Bool {
  groups >= 2
    and holds_something(after)
    and every kind in 0..kind_count { before.counts[kind] == groups * after.counts[kind] }
}

spec fn is_swap(before: Pan, source: Scale, side: Side, times: Int, after: Pan) -> Bool {
  (given, gained) = match side {
    :left => (source.left, source.right)
    :right => (source.right, source.left)
  }

  times >= 1 and holds_something(given) and every kind in 0..kind_count {
    rest = before.counts[kind] - times * given.counts[kind]
    rest >= 0 and after.counts[kind] == rest + times * gained.counts[kind]
  }
}

spec fn differs_only_at(before: Board, changed: Size, after: Board) -> Bool {
  after.asked == before.asked
    and every index, scale in before.scales { index == changed or after.scales.get(index) == scale }
}

// Whether taking just the step that's named, and changing nothing else, leads to `after`.
pub spec fn is_step(before: Board, step: Step, after: Board) -> Bool {
  opaque

  if after.measure != before.measure or after.scales.size != before.scales.size { return false }
  match step {
    :remove(index, things) => {
      (some(was), some(now)) = (before.scales.get(index), after.scales.get(index)) else return false
      is_removal(was.left, things, now.left)
        and is_removal(was.right, things, now.right)
        and differs_only_at(before, index, after)
    }
    :share(index, groups) => {
      (some(was), some(now)) = (before.scales.get(index), after.scales.get(index)) else return false
      is_sharing(was.left, groups, now.left)
        and is_sharing(was.right, groups, now.right)
        and differs_only_at(before, index, after)
    }
    :swap(Swap { source, side, place: :question, times }) => {
      known = before.scales.get(source) else return false
      is_swap(before.asked, known, side, times, after.asked) and after.scales == before.scales
    }
    :swap(Swap { source, side, place: :pan(index, changed_side), times }) => {
      known = before.scales.get(source) else return false
      (some(was), some(now)) = (before.scales.get(index), after.scales.get(index)) else return false
      is_swapped = match changed_side {
        :left => is_swap(was.left, known, side, times, now.left) and now.right == was.right
        :right => is_swap(was.right, known, side, times, now.right) and now.left == was.left
      }

      index != source and is_swapped and differs_only_at(before, index, after)
    }
  }
}

pub fn Side.other(self) -> Side {
  if self is :left { :right } else { :left }
}

pub fn Scale.pan(self, side: Side) -> Pan {
  if side is :left { @left } else { @right }
}

pub fn Board.pan(self, place: Place) -> Pan {
  match place {
    :question => @asked
    :pan(index, side) => @scales[index].pan(side)
  }
}

// Lists the kinds of fruit that are on the scales or in the question.
pub fn Board.fruit(self) -> List<Thing> {
  pans.all_fruit.filter(fruit => {
    is_on_a_scale = @scales.any(scale => scale.left.count(fruit) + scale.right.count(fruit) > 0)
    is_on_a_scale or @asked.count(fruit) > 0 or fruit == @measure
  })
}

pub fn Board.is_level(self, weights: Weights, ignored: Size? = none) -> Bool {
  claim result == fits(self, weights, ignored)

  for index, scale in @scales {
    if index != ignored and scale.left.weight(weights) != scale.right.weight(weights) {
      return false
    }
  }

  true
}

pub fn Board.has_answer(self, weights: Weights, count: Int) -> Bool {
  claim result == is_answer(self, weights, count)

  @asked.weight(weights) == count * weights[Int(@measure)]
}

// Returns the scale that the step changes, or none if it changes the question's pan.
pub fn Step.target(self) -> Size? {
  match self {
    :remove(index, _) | :share(index, _) => index
    :swap(swap) => if swap.place is :pan(index, _) { index } else { none }
  }
}

pub fn Step.source(self) -> Size? {
  if self is :swap(swap) { swap.source } else { none }
}

pub fn Step.involves(self, scale: Size?) -> Bool {
  scale is not none and (@target() == scale or @source() == scale)
}

fn Scale.without(self, things: Pan) -> Scale? {
  claim every next: Scale {
    (result == next)
      == (is_removal(@left, things, next.left) and is_removal(@right, things, next.right))
  }

  claim if result is some(next) {
    every weights: Weights {
      if balances(self, weights) { balances(next, weights) }
    }
  }

  next = Scale { left: try @left.minus(things), right: try @right.minus(things) }
  if things.is_empty() or next.left.is_empty() or next.right.is_empty() { none } else { next }
}

fn Scale.shared_into(self, groups: Int) -> Scale? {
  claim every next: Scale {
    (result == next)
      == (is_sharing(@left, groups, next.left) and is_sharing(@right, groups, next.right))
  }

  claim if result is some(next) {
    every weights: Weights {
      if balances(self, weights) { balances(next, weights) }
    }
  }

  if groups < 2 { return none }
  next = Scale { left: try @left.shared_into(groups), right: try @right.shared_into(groups) }
  if next.left.is_empty() or next.right.is_empty() { none } else { next }
}

fn swapped(pan: Pan, source: Scale, side: Side, times: Int) -> Pan? {
  claim every next: Pan { (result == next) == is_swap(pan, source, side, times, next) }
  claim if result is some(next) {
    every weights: Weights {
      if balances(source, weights) { total(next, weights) == total(pan, weights) }
    }
  }

  if times < 1 or source.pan(side).is_empty() { return none }

  // What goes out has to be there before anything comes in, so that no fruit is ever owed.
  rest = try pan.minus(try source.pan(side).times(times))
  rest.plus(try source.pan(side.other()).times(times))
}

// Returns none if the step can't be taken with whole fruit that's really there.
pub fn Board.after(self, step: Step) -> Board? {
  // It takes the step that's named, and refuses only one that can't be taken.
  claim if result is some(next) { is_step(self, step, next) }
  claim every next: Board {
    if is_step(self, step, next) { result == next }
  }

  // Whatever the things weigh, level scales stay level, and the question's pan keeps its weight.
  claim if result is some(next) {
    next.measure == @measure
      and next.scales.size == @scales.size
      and every weights: Weights, ignored: Size? {
        if fits(self, weights, ignored) and not step.involves(ignored) {
          fits(next, weights, ignored) and total(next.asked, weights) == total(@asked, weights)
        }
      }
  }

  var next = copy self
  match step {
    :remove(index, things) => next.scales[index] = try @scales[index].without(things)
    :share(index, groups) => next.scales[index] = try @scales[index].shared_into(groups)
    :swap(swap) => {
      if step.target() == swap.source { return none }
      pan = try swapped(@pan(swap.place), @scales[swap.source], swap.side, swap.times)
      match swap.place {
        :question => next.asked = pan
        :pan(index, :left) => next.scales[index].left = pan
        :pan(index, :right) => next.scales[index].right = pan
      }
    }
  }

  next
}

// Returns the answer if it can be seen with no further step.
pub fn Board.answer(self) -> Answer? {
  claim (result is not none) == shows_answer(self)
  claim if result is some(answer) {
    every weights: Weights, ignored: Size? {
      if fits(self, weights, ignored) and (ignored is none or answer.scale != ignored) {
        is_answer(self, weights, answer.count)
      }
    }
  }

  if @asked.count_if_only(@measure) is some(count) { return Answer { count, scale: none } }
  for index, scale in @scales {
    if scale.left == @asked and scale.right.count_if_only(@measure) is some(count) {
      return Answer { count, scale: index }
    }

    if scale.right == @asked and scale.left.count_if_only(@measure) is some(count) {
      return Answer { count, scale: index }
    }
  }

  none
}
