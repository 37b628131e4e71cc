// What a pan can hold, and the arithmetic of pans. Nothing here makes a negative or a fractional
// count: an operation that would need one returns none.

// The fruit is listed from light to heavy. A pan's units are drawn as one numbered weight.
pub table Thing | plural: Str {
  strawberry    | "strawberries"
  lemon         | "lemons"
  banana        | "bananas"
  apple         | "apples"
  pear          | "pears"
  pineapple     | "pineapples"
  watermelon    | "watermelons"
  unit          | "units"
}

pub const kind_count = 8
pub const all_fruit: List<Thing> = Thing.all.filter(thing => thing != :unit)

// These are as much as a picture of a pan has room for.
pub const max_pieces = 12
pub const max_units = 99

// One number for each Thing, in the table's order.
pub type Counts = [Int; kind_count]
pub type Weights = [Int; kind_count]

pub type Pan { pub readonly counts: [u8; kind_count] }
  // Every pan can be drawn in full. The room is the picture's, whatever limits the code uses.
  claim pieces_in(@counts) <= 12 and @counts[Int(Thing.unit)] <= 99

// Each fruit is a piece, and so is the one weight that stands for all of the units.
pub spec fn pieces_in(counts: [u8; kind_count]) -> Int {
  fruit = counts[0] + counts[1] + counts[2] + counts[3] + counts[4] + counts[5] + counts[6]
  if counts[7] > 0 { fruit + 1 } else { fruit }
}

// What a pan weighs, if each thing weighs what `weights` says.
pub spec fn total(pan: Pan, weights: Weights) -> Int {
  pan.counts[0] * weights[0]
    + pan.counts[1] * weights[1]
    + pan.counts[2] * weights[2]
    + pan.counts[3] * weights[3]
    + pan.counts[4] * weights[4]
    + pan.counts[5] * weights[5]
    + pan.counts[6] * weights[6]
    + pan.counts[7] * weights[7]
}

// Every fruit weighs a whole number of units, and at least one.
pub spec fn is_whole(weights: Weights) -> Bool {
  weights[Int(Thing.unit)] == 1 and every weight in weights { weight >= 1 }
}

pub fn are_whole(weights: Weights) -> Bool {
  claim result == is_whole(weights)

  weights[Int(Thing.unit)] == 1 and weights.all(weight => weight >= 1)
}

fn for_each_kind(count: fn(Size) -> Int) -> Counts {
  var counts = [0; kind_count]
  for kind in 0..kind_count { counts[kind] = count(kind) }
  counts
}

fn count_pieces(counts: [u8; kind_count]) -> Int {
  claim result == pieces_in(counts)

  units = Int(counts[Int(Thing.unit)])
  counts.sum(count => Int(count)) - units + min(units, 1)
}

pub fn Pan.empty() -> Pan { Pan { counts: [0; kind_count] } }

// Returns none if a count is negative, or the pan would be too full to draw.
pub fn Pan.of(counts: Counts) -> Pan? {
  claim if result is some(pan) {
    every kind in 0..kind_count { pan.counts[kind] == counts[kind] }
  }

  // Nothing that a pan could hold is refused.
  claim every pan: Pan {
    if every kind in 0..kind_count { pan.counts[kind] == counts[kind] } { result == pan }
  }

  var held: [u8; kind_count] = [0; kind_count]
  for kind in 0..kind_count { held[kind] = try u8.of(counts[kind]) }
  if count_pieces(held) > max_pieces or held[Int(Thing.unit)] > max_units { return none }
  Pan { counts: held }
}

pub fn Pan.holding(thing: Thing, count: Int) -> Pan? {
  claim if result is some(pan) {
    every weights: Weights { total(pan, weights) == count * weights[Int(thing)] }
  }

  var counts = [0; kind_count]
  counts[Int(thing)] = count
  Pan.of(counts)
}

pub fn Pan.count(self, thing: Thing) -> Int { @counts[Int(thing)] }

pub fn Pan.is_empty(self) -> Bool { self == Pan.empty() }

pub fn Pan.things(self) -> List<Thing> { Thing.all.filter(thing => @count(thing) > 0) }

// Counts the objects in the pan's picture, where all of its units are one weight.
pub fn Pan.piece_count(self) -> Int { count_pieces(@counts) }

pub fn Pan.weight(self, weights: Weights) -> Int {
  claim result == total(self, weights)

  var sum = 0
  for kind in 0..kind_count { sum += @counts[kind] * weights[kind] }
  sum
}

// Returns how many of `thing` the pan holds, if it holds nothing else.
pub fn Pan.count_if_only(self, thing: Thing) -> Int? {
  claim if result is some(count) {
    every weights: Weights { total(self, weights) == count * weights[Int(thing)] }
  }

  for kind in 0..kind_count {
    if kind != Int(thing) and @counts[kind] > 0 { return none }
  }

  @count(thing)
}

// Returns how many times `group` could be taken out of the pan, or 0 for an empty group.
pub fn Pan.copies_of(self, group: Pan) -> Int {
  claim every copies: Int {
    if group != Pan.empty()
        and every kind in 0..kind_count { copies * group.counts[kind] <= @counts[kind] } {
      copies <= result
    }
  }

  var fewest: Int? = none
  for kind, count in group.counts {
    if count == 0 { continue }
    copies = Int(@counts[kind] / count)
    fewest = min(copies, fewest else copies)
  }

  fewest else 0
}

pub fn Pan.in_common_with(self, other: Pan) -> Pan {
  claim every kind in 0..kind_count {
    result.counts[kind] == min(@counts[kind], other.counts[kind])
  }

  var counts = @counts
  for kind in 0..kind_count { counts[kind] = min(counts[kind], other.counts[kind]) }
  Pan { counts }
}

pub fn Pan.plus(self, more: Pan) -> Pan? {
  claim every pan: Pan {
    (result == pan)
      == every kind in 0..kind_count { pan.counts[kind] == @counts[kind] + more.counts[kind] }
  }

  claim if result is some(pan) {
    every weights: Weights {
      total(pan, weights) == total(self, weights) + total(more, weights)
    }
  }

  Pan.of(for_each_kind(kind => Int(@counts[kind]) + more.counts[kind]))
}

pub fn Pan.minus(self, part: Pan) -> Pan? {
  claim (result is not none) == every kind in 0..kind_count { part.counts[kind] <= @counts[kind] }
  claim every pan: Pan {
    (result == pan)
      == every kind in 0..kind_count { pan.counts[kind] == @counts[kind] - part.counts[kind] }
  }

  claim if result is some(pan) {
    every weights: Weights {
      total(pan, weights) == total(self, weights) - total(part, weights)
    }
  }

  Pan.of(for_each_kind(kind => Int(@counts[kind]) - part.counts[kind]))
}

pub fn Pan.times(self, copies: Int) -> Pan? {
  // There's room for whatever is part of some pan.
  claim every larger: Pan {
    if every kind in 0..kind_count { 0 <= copies * @counts[kind] <= larger.counts[kind] } {
      result is not none
    }
  }

  claim every pan: Pan {
    (result == pan) == every kind in 0..kind_count { pan.counts[kind] == copies * @counts[kind] }
  }

  claim if result is some(pan) {
    every weights: Weights { total(pan, weights) == copies * total(self, weights) }
  }

  Pan.of(for_each_kind(kind => @counts[kind] * copies))
}

// Returns one of the equal groups, or none if something would have to be cut.
pub fn Pan.shared_into(self, groups: Int) -> Pan? {
  require groups >= 1

  claim every pan: Pan {
    (result == pan) == every kind in 0..kind_count { groups * pan.counts[kind] == @counts[kind] }
  }

  claim if result is some(group) {
    every weights: Weights { groups * total(group, weights) == total(self, weights) }
  }

  group = try Pan.of(for_each_kind(kind => @counts[kind] / groups))
  if group.times(groups) == self { group } else { none }
}
