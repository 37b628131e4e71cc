// The scales of a riddle, and the three steps that a pupil may take with them.
import ./pans { Pan, Thing, Weights, total }

pub type Side = left | right
pub data Scale { left: Pan, right: Pan }

// The question is how many of `measure` would balance `asked`, on a scale whose other pan is empty.
pub data Board { scales: List<Scale>, asked: Pan, measure: Thing }

pub type Place = question | pan(scale: Size, side: Side)

// Takes the group that's on one side of the scale `source` out of `place`, `times` times over, and
// puts in what balances it.
pub data Swap { source: Size, side: Side, place: Place, times: Int }

pub type Step = remove(scale: Size, things: Pan) | share(scale: Size, groups: Int) | swap(Swap)

// An answer that can be read straight off a scale, or if `scale` is none, off the question's pan.
pub data Answer { count: Int, scale: Size? }

pub spec fn balances(scale: Scale, weights: Weights) -> Bool {
  total(scale.left, weights) == total(scale.right, weights)
}

// Whether every scale balances, apart from the one that's `ignored`, if any.
pub spec fn fits(board: Board, weights: Weights, ignored: Size?) -> Bool {
  every index, scale in board.scales { index == ignored or balances(scale, weights) }
}

pub spec fn is_answer(board: Board, weights: Weights, count: Int) -> Bool {
  total(board.asked, weights) == count * weights[Int(board.measure)]
}

pub fn Side.other(self) -> Side {
  if self is :left { :right } else { :left }
}

pub fn Scale.pan(self, side: Side) -> Pan {
  if side is :left { @left } else { @right }
}

pub fn Board.pan(self, place: Place) -> Pan {
  match place {
    :question => @asked
    :pan(index, side) => @scales[index].pan(side)
  }
}

// Lists the kinds of fruit that are on the scales or in the question.
pub fn Board.fruit(self) -> List<Thing> {
  pans.all_fruit.filter(fruit => {
    is_on_a_scale = @scales.any(scale => scale.left.count(fruit) + scale.right.count(fruit) > 0)
    is_on_a_scale or @asked.count(fruit) > 0 or fruit == @measure
  })
}

pub fn Board.is_level(self, weights: Weights, ignored: Size? = none) -> Bool {
  claim result == fits(self, weights, ignored)

  for index, scale in @scales {
    if index != ignored and scale.left.weight(weights) != scale.right.weight(weights) {
      return false
    }
  }

  true
}

pub fn Board.has_answer(self, weights: Weights, count: Int) -> Bool {
  claim result == is_answer(self, weights, count)

  @asked.weight(weights) == count * weights[Int(@measure)]
}

// Returns the scale that the step changes, or none if it changes the question's pan.
pub fn Step.target(self) -> Size? {
  match self {
    :remove(index, _) | :share(index, _) => index
    :swap(swap) => if swap.place is :pan(index, _) { index } else { none }
  }
}

pub fn Step.source(self) -> Size? {
  if self is :swap(swap) { swap.source } else { none }
}

pub fn Step.involves(self, scale: Size?) -> Bool {
  scale is not none and (@target() == scale or @source() == scale)
}

fn Scale.without(self, things: Pan) -> Scale? {
  claim if result is some(next) {
    every weights: Weights {
      if balances(self, weights) { balances(next, weights) }
    }
  }

  next = Scale { left: try @left.minus(things), right: try @right.minus(things) }
  if things.is_empty() or next.left.is_empty() or next.right.is_empty() { none } else { next }
}

fn Scale.shared_into(self, groups: Int) -> Scale? {
  claim if result is some(next) {
    every weights: Weights {
      if balances(self, weights) { balances(next, weights) }
    }
  }

  if groups < 2 { return none }
  Scale { left: try @left.shared_into(groups), right: try @right.shared_into(groups) }
}

fn swapped(pan: Pan, source: Scale, side: Side, times: Int) -> Pan? {
  claim if result is some(next) {
    every weights: Weights {
      if balances(source, weights) { total(next, weights) == total(pan, weights) }
    }
  }

  if times < 1 { return none }

  // What goes out has to be there before anything comes in, so that no fruit is ever owed.
  rest = try pan.minus(try source.pan(side).times(times))
  rest.plus(try source.pan(side.other()).times(times))
}

// Returns none if the step can't be taken with whole fruit that's really there.
pub fn Board.after(self, step: Step) -> Board? {
  // Whatever the things weigh, level scales stay level, and the question's pan keeps its weight.
  claim if result is some(next) {
    next.measure == @measure
      and next.scales.size == @scales.size
      and every weights: Weights, ignored: Size? {
        if fits(self, weights, ignored) and not step.involves(ignored) {
          fits(next, weights, ignored) and total(next.asked, weights) == total(@asked, weights)
        }
      }
  }

  var next = copy self
  match step {
    :remove(index, things) => next.scales[index] = try @scales[index].without(things)
    :share(index, groups) => next.scales[index] = try @scales[index].shared_into(groups)
    :swap(swap) => {
      if step.target() == swap.source { return none }
      pan = try swapped(@pan(swap.place), @scales[swap.source], swap.side, swap.times)
      match swap.place {
        :question => next.asked = pan
        :pan(index, :left) => next.scales[index].left = pan
        :pan(index, :right) => next.scales[index].right = pan
      }
    }
  }

  next
}

// Returns the answer if it can be seen with no further step.
pub fn Board.answer(self) -> Answer? {
  claim if result is some(answer) {
    every weights: Weights, ignored: Size? {
      if fits(self, weights, ignored) and (ignored is none or answer.scale != ignored) {
        is_answer(self, weights, answer.count)
      }
    }
  }

  if @asked.count_if_only(@measure) is some(count) { return Answer { count, scale: none } }
  for index, scale in @scales {
    if scale.left == @asked and scale.right.count_if_only(@measure) is some(count) {
      return Answer { count, scale: index }
    }

    if scale.right == @asked and scale.left.count_if_only(@measure) is some(count) {
      return Answer { count, scale: index }
    }
  }

  none
}
