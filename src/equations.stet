// Exact elimination, in whole numbers. A row stands for the equation `dot(row, weights) == 0`.
import ./pans { Thing, kind_count }

// One number for each Thing, which may be negative.
pub type Row = [Int; kind_count]

pub spec fn dot(a: Row, b: Row) -> Int {
  a[0] * b[0]
    + a[1] * b[1]
    + a[2] * b[2]
    + a[3] * b[3]
    + a[4] * b[4]
    + a[5] * b[5]
    + a[6] * b[6]
    + a[7] * b[7]
}

pub spec fn solves(rows: [Row], values: Row) -> Bool {
  every row in rows { dot(row, values) == 0 }
}

pub fn one_at(kind: Size) -> Row {
  require kind < kind_count
  claim every other: Row {
    dot(result, other) == other[kind] and dot(other, result) == other[kind]
  }

  var row = [0; kind_count]
  row[kind] = 1
  row
}

pub fn sum_of(a_times: Int, a: Row, b_times: Int, b: Row) -> Row {
  claim every kind in 0..kind_count { result[kind] == a_times * a[kind] + b_times * b[kind] }
  claim every other: Row {
    dot(result, other) == a_times * dot(a, other) + b_times * dot(b, other)
      and dot(other, result) == a_times * dot(other, a) + b_times * dot(other, b)
  }

  var row = [0; kind_count]
  for kind in 0..kind_count { row[kind] = a_times * a[kind] + b_times * b[kind] }
  row
}

fn product(a: Row, b: Row) -> Int {
  claim result == dot(a, b)

  var sum = 0
  for kind in 0..kind_count { sum += a[kind] * b[kind] }
  sum
}

// Without this, the numbers would double in length with each equation that's used.
fn in_lowest_terms(row: Row) -> Row {
  claim every other: Row {
    (dot(result, other) == 0) == (dot(row, other) == 0)
      and (dot(other, result) == 0) == (dot(other, row) == 0)
  }

  var divisor = 0
  for number in row { divisor = divisor.gcd(number) }
  if divisor == 0 { return row }

  var lowest = row
  for kind in 0..kind_count { lowest[kind] = row[kind] / divisor }
  if sum_of(divisor, lowest, 0, row) != row { panic("the divisor is common to all") }
  lowest
}

// Takes a multiple of `known` from a multiple of `row`, to leave 0 at `pivot`.
fn eliminated(row: Row, known: Row, pivot: Size) -> Row {
  require pivot < kind_count
  claim every values: Row {
    (dot(result, values) == 0)
      == (known[pivot] * dot(row, values) == row[pivot] * dot(known, values))
  }

  in_lowest_terms(sum_of(known[pivot], row, -row[pivot], known))
}

// Returns values that solve all of `rows` but not `guess`, or none if `guess` follows from them.
pub fn counterexample(rows: [Row], guess: Row) -> Row? {
  claim if result is some(values) { solves(rows, values) and dot(guess, values) != 0 }
  claim if result is none {
    every values: Row {
      if solves(rows, values) { dot(guess, values) == 0 }
    }
  }

  known = rows.first() else return one_at(try guess.find_where(number => number != 0))
  pivot = known.find_where(number => number != 0) else return counterexample(rows[1..], guess)
  rest = rows[1..].map(row => eliminated(row, known, pivot))
  partial = try counterexample(rest, eliminated(guess, known, pivot))

  // That says nothing of the value at `pivot`, so it's chosen to solve `known`.
  in_lowest_terms(sum_of(known[pivot], partial, -product(known, partial), one_at(pivot)))
}
