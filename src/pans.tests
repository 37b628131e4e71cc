import ./notation { pan }

expect Thing.all.size == kind_count

test "a pan weighs what its things do" {
  expect pan("2 apple + pear + 5").weight([1, 2, 3, 4, 7, 8, 9, 1]) == 20
}

test "only what's there can be taken away" {
  expect pan("2 apple + pear + 5").minus(pan("apple + 5")) == pan("apple + pear")
  expect pan("2 apple").minus(pan("3 apple")) is none
  expect pan("2 apple").minus(pan("pear")) is none
}

test "sharing never cuts anything" {
  expect pan("4 apple + 2 pear + 10").shared_into(2) == pan("2 apple + pear + 5")
  expect pan("4 apple + pear").shared_into(2) is none
  expect pan("4 apple + 7").shared_into(2) is none
}

test "a pan holds twelve pieces, and its weight is one of them" {
  expect pan("11 apple").plus(pan("99")) == pan("11 apple + 99")
  expect pan("12 apple").plus(pan("1")) is none
  expect pan("99").plus(pan("1")) is none
  expect pan("6 apple").times(2) == pan("12 apple")
  expect pan("apple").times(257) is none
}

test "what two pans have in common" {
  expect pan("3 apple + pear + 2").in_common_with(pan("apple + lemon + 9")) == pan("apple + 2")
  expect pan("apple").in_common_with(pan("pear")).is_empty()
}

test "a pan of one kind can be counted" {
  expect pan("3 apple").count_if_only(:apple) == 3
  expect pan("3 apple + 1").count_if_only(:apple) is none
}

test "how often a group fits in a pan" {
  expect pan("5 apple + 3 pear + 9").copies_of(pan("2 apple + pear")) == 2
  expect pan("5 apple").copies_of(pan("apple + 1")) == 0
}
