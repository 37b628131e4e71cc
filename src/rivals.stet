// Decides which scales are needed. A *rival* is a set of whole-number weights that fits the scales
// and gives a different answer. If there's one once a scale is ignored, that scale is needed.
import ./boards { Board, fits, is_answer }
import ./pans { Thing, Weights, is_whole, kind_count }

// Heavier rivals aren't looked for. Missing one can only lose a scale that was needed, and a board
// that has lost one has no explanation, so it never becomes a riddle.
const max_rival_weight = 30

pub spec fn is_rival(board: Board, answer: Int, ignored: Size?, weights: Weights) -> Bool {
  is_whole(weights) and fits(board, weights, ignored) and not is_answer(board, weights, answer)
}

// Each thing weighs from `low` to `high`. This settles the weights of `untried` one at a time.
fn narrow(
  board: Board,
  answer: Int,
  ignored: Size?,
  untried: [Thing],
  low: Weights,
  high: Weights,
) -> Weights? {
  for index, scale in board.scales {
    if index == ignored { continue }
    if scale.left.weight(low) > scale.right.weight(high) { return none }
    if scale.right.weight(low) > scale.left.weight(high) { return none }
  }

  fruit = untried.first() else return if board.has_answer(low, answer) { none } else { low }
  var next_low = low, next_high = high
  for weight in 1..=max_rival_weight {
    next_low[Int(fruit)] = weight
    next_high[Int(fruit)] = weight
    rival = narrow(board, answer, ignored, untried[1..], next_low, next_high)
    if rival is not none { return rival }
  }

  none
}

pub fn find_rival(board: Board, answer: Int, ignored: Size?) -> Weights? {
  claim if result is some(weights) { is_rival(board, answer, ignored, weights) }

  untried = board.fruit()
  var high = [1; kind_count]
  for fruit in untried { high[Int(fruit)] = max_rival_weight }
  weights = try narrow(board, answer, ignored, untried, [1; kind_count], high)

  is_sound = pans.are_whole(weights) and board.is_level(weights, ignored)
  if not is_sound or board.has_answer(weights, answer) { panic("the search gave a false rival") }
  weights
}

// Drops scales until each that's left is needed. The later ones go first.
pub fn without_spare_scales(take board: Board, answer: Int) -> Board {
  for index in reverse 0..board.scales.size {
    if find_rival(board, answer, index) is none { _ = board.scales.remove(index) }
  }

  board
}
