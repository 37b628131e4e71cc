// Finds riddles that are the same puzzle in disguise. *Twins* become the same, question included,
// by renaming fruit one for one, reordering scales and exchanging a scale's pans.
import ./boards { Board, Scale }
import ./pans { Pan, Thing, kind_count }

// What each Thing becomes, as a position in their table.
type Renaming = [Kind; kind_count]
type Kind = Int where 0 <= it < kind_count

spec fn is_one_for_one(renaming: Renaming) -> Bool {
  renaming[Int(Thing.unit)] == Int(Thing.unit)
    and every kind in 0..kind_count, other in 0..kind { renaming[kind] != renaming[other] }
}

spec fn pan_becomes(pan: Pan, renaming: Renaming, other: Pan) -> Bool {
  every kind in 0..kind_count { other.counts[renaming[kind]] == pan.counts[kind] }
}

spec fn scale_becomes(scale: Scale, renaming: Renaming, other: Scale) -> Bool {
  (pan_becomes(scale.left, renaming, other.left)
      and pan_becomes(scale.right, renaming, other.right))
    or (pan_becomes(scale.left, renaming, other.right)
      and pan_becomes(scale.right, renaming, other.left))
}

// Scales aren't counted, since a riddle needs each of its own, and so never has two alike.
spec fn board_becomes(board: Board, renaming: Renaming, other: Board) -> Bool {
  renaming[Int(board.measure)] == Int(other.measure)
    and pan_becomes(board.asked, renaming, other.asked)
    and (every was in board.scales {
      any now in other.scales { scale_becomes(was, renaming, now) }
    })
    and (every now in other.scales {
      any was in board.scales { scale_becomes(was, renaming, now) }
    })
}

pub spec fn is_twin(board: Board, other: Board) -> Bool {
  any renaming: Renaming {
    is_one_for_one(renaming) and board_becomes(board, renaming, other)
  }
}

fn is_renamed(pan: Pan, renaming: Renaming, other: Pan) -> Bool {
  claim result == pan_becomes(pan, renaming, other)

  for kind, count in pan.counts {
    if other.counts[renaming[kind]] != count { return false }
  }

  true
}

fn is_copy(scale: Scale, renaming: Renaming, other: Scale) -> Bool {
  claim result == scale_becomes(scale, renaming, other)

  if is_renamed(scale.left, renaming, other.left)
      and is_renamed(scale.right, renaming, other.right) {
    return true
  }

  is_renamed(scale.left, renaming, other.right) and is_renamed(scale.right, renaming, other.left)
}

fn has_same_scales(board: Board, renaming: Renaming, other: Board) -> Bool {
  board.scales.all(was => other.scales.any(now => is_copy(was, renaming, now)))
    and other.scales.all(now => board.scales.any(was => is_copy(was, renaming, now)))
}

// Whether `kind` may become `new`, going by the question alone.
fn has_same_role(board: Board, kind: Kind, other: Board, new: Kind) -> Bool {
  (kind == Int(Thing.unit)) == (new == Int(Thing.unit))
    and (kind == Int(board.measure)) == (new == Int(other.measure))
    and board.asked.counts[kind] == other.asked.counts[new]
}

// Keeps the first `settled` of the names, and tries every way of choosing the rest.
fn can_complete(board: Board, other: Board, names: Renaming, settled: Size) -> Bool {
  proved require settled <= kind_count and every kind in 0..settled {
    has_same_role(board, kind, other, names[kind])
      and every earlier in 0..kind { names[earlier] != names[kind] }
  }

  claim if result { is_twin(board, other) }
  claim every renaming: Renaming {
    if is_one_for_one(renaming)
        and board_becomes(board, renaming, other)
        and every kind in 0..settled { renaming[kind] == names[kind] } {
      result
    }
  }

  if settled == kind_count { return has_same_scales(board, names, other) }
  for new in 0..kind_count {
    if names[..settled].has(new) or not has_same_role(board, settled, other, new) { continue }
    var longer = names
    longer[settled] = new
    if can_complete(board, other, longer, settled + 1) { return true }
  }

  false
}

pub fn are_twins(board: Board, other: Board) -> Bool {
  claim result == is_twin(board, other)

  can_complete(board, other, [0; kind_count], 0)
}
