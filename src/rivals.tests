import ./notation { board }

test "scales that don't determine the answer have a rival" {
  weights = find_rival(board("apple + pear = 12", "pear"), 11, none) else panic("no rival")
  expect weights[Int(Thing.apple)] == 2 and weights[Int(Thing.pear)] == 10
}

test "scales that settle the answer have none, even if they leave single weights open" {
  expect find_rival(board("pear = 2 lemon, pear + lemon = 9", "pear"), 6, none) is none
  expect find_rival(board("2 apple + 2 pear = 24", "apple + pear"), 12, none) is none
  expect find_rival(board("2 pear = 4 lemon", "pear", :lemon), 2, none) is none
}

test "needed scales are kept" {
  start = board("pear = 2 lemon, pear + lemon = 9", "pear")
  expect without_spare_scales(start, 6) == start
}

test "a scale about other fruit is dropped" {
  expect without_spare_scales(board("apple = lemon + 1, 2 pear = 12", "pear"), 6)
    == board("2 pear = 12", "pear")
}

test "of two scales that say the same, one is kept" {
  expect without_spare_scales(board("2 pear = 12, pear + 1 = 7", "pear"), 6)
    == board("2 pear = 12", "pear")
}

test "a scale is dropped if trying whole numbers would do without it" {
  expect without_spare_scales(board("3 pear + 2 lemon = 11, pear = 3 lemon", "pear"), 3).scales.size
    == 2
  expect without_spare_scales(board("3 pear + 4 lemon = 13, pear = 3 lemon", "pear"), 3)
    == board("3 pear + 4 lemon = 13", "pear")
}
