import ./notation { board }

const hidden: Weights = [1, 2, 3, 5, 6, 8, 9, 1]

fn open_in(scales: Str, measure: Thing = :unit) -> Text {
  start = board(scales, measure.name, measure)
  if not start.is_level(hidden) or not pans.are_whole(hidden) { panic("the scales aren't level") }
  open = start.fruit().filter(fruit => find_other_weights(start, hidden, fruit) is not none)
  open.map(fruit => fruit.name).join(" ")
}

test "scales may fix weights only when they're taken together" {
  expect open_in("apple + pear = 11") == "apple pear"
  expect open_in("apple + pear = 11, pear = apple + 1") == ""
  expect open_in("lemon + apple + pear = 13, apple + pear = 11") == "apple pear"
}

test "a fruit that's on both pans alike is open" {
  expect open_in("lemon + apple = lemon + 5") == "lemon"
  expect open_in("lemon = lemon") == "lemon"
}

test "a scale that repeats another fixes nothing" {
  expect open_in("apple + pear = 11, 2 apple + 2 pear = 22") == "apple pear"
}

test "a fruit is open even if only one set of whole weights fits" {
  expect open_in("3 lemon + 4 banana = 18") == "lemon banana"
}

test "the fruit that the others are counted in is never open" {
  expect open_in("lemon = 2 strawberry, pear = 3 lemon", :strawberry) == ""
  expect open_in("pear = 3 lemon", :strawberry) == "lemon pear"
  expect open_in("apple + strawberry = pear", :strawberry) == "apple pear"
}
