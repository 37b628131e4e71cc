type Difference = Int where -12 <= it <= 12

// A riddle has at most five scales, and a pan at most 12 pieces.
test "five equations don't overflow" (drawn: [[Difference; kind_count]; 5]) {
  var rows = List.filled(5, [0; kind_count])
  for index, row in drawn {
    for kind, number in row { rows[index][kind] = number }
  }

  values = counterexample(rows, one_at(each(0..kind_count))) else return
  expect rows.all(row => product(row, values) == 0)
}
