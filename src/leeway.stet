// Decides whether the scales fix a fruit's weight, or leave it *open*.
import ./boards { Board, Scale, balances, fits }
import ./equations { Row, dot, one_at, sum_of }
import ./pans { Thing, Weights, kind_count }

// Whether `other` fits every scale, and makes `fruit` worth more or less of the measure than
// `hidden` does. The measure may weigh anything in it, so that's how it gives a fruit 7/2.
pub spec fn is_other_fit(board: Board, hidden: Weights, fruit: Thing, other: Weights) -> Bool {
  (every weight in other { weight > 0 })
    and fits(board, other, none)
    and other[Int(fruit)] * hidden[Int(board.measure)]
      != hidden[Int(fruit)] * other[Int(board.measure)]
}

pub spec fn is_open(board: Board, hidden: Weights, fruit: Thing) -> Bool {
  any other: Weights { is_other_fit(board, hidden, fruit, other) }
}

fn equation(scale: Scale) -> Row {
  claim every weights: Weights { (dot(result, weights) == 0) == balances(scale, weights) }

  var row = [0; kind_count]
  for kind in 0..kind_count {
    row[kind] = Int(scale.left.counts[kind]) - scale.right.counts[kind]
  }

  row
}

pub fn find_other_weights(board: Board, hidden: Weights, fruit: Thing) -> Weights? {
  proved require pans.is_whole(hidden) and fits(board, hidden, none)
  claim if result is some(other) { is_other_fit(board, hidden, fruit, other) }
  claim (result is not none) == is_open(board, hidden, fruit)

  (kind, measure) = (Int(fruit), Int(board.measure))
  as_hidden = sum_of(hidden[measure], one_at(kind), -hidden[kind], one_at(measure))
  shift = try equations.counterexample(board.scales.map(scale => equation(scale)), as_hidden)

  // The shift may have negative weights, so enough of the hidden ones are added to outweigh them.
  var copies = 1
  for weight in shift { copies = max(copies, 1 - weight) }
  prove every at in 0..kind_count { copies * hidden[at] >= copies and shift[at] + copies > 0 }
  sum_of(1, shift, copies, hidden)
}
