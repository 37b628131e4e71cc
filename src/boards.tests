import ./notation { board, pan }

fn swap_step(source: Size, side: Side, place: Place, times: Int = 1) -> Step {
  :swap(Swap { source, side, place, times })
}

test "removing takes the same things from both pans" {
  start = board("3 apple + 2 = apple + 12", "apple")
  expect start.after(:remove(0, pan("apple + 2"))) == board("2 apple = 10", "apple")
  expect start.after(:remove(0, pan("2 apple"))) is none
  expect start.after(:remove(0, Pan.empty())) is none
  expect board("apple = apple", "apple").after(:remove(0, pan("apple"))) is none
}

test "sharing keeps one of the equal groups on each pan" {
  start = board("4 apple = 2 pear + 6", "apple")
  expect start.after(:share(0, 2)) == board("2 apple = pear + 3", "apple")
  expect start.after(:share(0, each(-2, 0, 1, 3, 4))) is none
}

test "swapping puts in what balances the group that's taken out" {
  start = board("pear = 2 lemon, 2 pear + lemon = 15", "pear")
  expect start.after(swap_step(0, :left, :pan(1, :left)))
    == board("pear = 2 lemon, pear + 3 lemon = 15", "pear")
  expect start.after(swap_step(0, :left, :pan(1, :left), 2))
    == board("pear = 2 lemon, 5 lemon = 15", "pear")
  expect start.after(swap_step(0, :left, :question))
    == board("pear = 2 lemon, 2 pear + lemon = 15", "2 lemon")
}

test "a swap needs the whole group to be there" {
  start = board("pear = 2 lemon, 2 pear + lemon = 15", "pear")
  expect start.after(swap_step(0, :left, :pan(1, :left), each(-1, 0, 3))) is none
  expect start.after(swap_step(0, :right, :pan(1, :left))) is none
  expect start.after(swap_step(0, :left, :pan(0, :left))) is none
}

test "a swap can't borrow a fruit that it would then put back" {
  start = board("pear + lemon = 3 lemon, pear = 6", "lemon")
  expect start.after(swap_step(0, :left, :pan(1, :left))) is none
}

test "an empty pan can't be shared, or swapped for something" {
  start = board("4 apple = 0, pear = 6", "pear")
  expect start.after(:share(0, 2)) is none
  expect start.after(swap_step(0, :right, :question)) is none
}

test "the answer is seen once it's alone opposite what's asked" {
  expect board("lemon = 3, 6 = pear", "pear").answer() == Answer { count: 6, scale: 1 }
  expect board("pear = 2 lemon", "pear", :lemon).answer() == Answer { count: 2, scale: 0 }
  expect board("pear = 6", "12").answer() == Answer { count: 12, scale: none }
  expect board("2 pear = 12", "pear").answer() is none
  expect board("pear = lemon + 3", "pear").answer() is none
}
