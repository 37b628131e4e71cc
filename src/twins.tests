import random
import ./maker { Order }
import ./notation { board }

fn is_twin_of_sample(scales: Str, asked: Str) -> Bool {
  sample = board("pear = 2 lemon, pear + lemon = 9", "lemon")
  other = board(scales, asked)
  expect are_twins(sample, other) == are_twins(other, sample)
  are_twins(sample, other)
}

test "other fruit, another order or exchanged pans make a twin" {
  expect is_twin_of_sample("pear = 2 lemon, pear + lemon = 9", "lemon")
  expect is_twin_of_sample("apple = 2 banana, apple + banana = 9", "banana")
  expect is_twin_of_sample("lemon = 2 pear, pear + lemon = 9", "pear")
  expect is_twin_of_sample("pear + lemon = 9, pear = 2 lemon", "lemon")
  expect is_twin_of_sample("2 lemon = pear, pear + lemon = 9", "lemon")
  expect is_twin_of_sample("9 = watermelon + strawberry, watermelon = 2 strawberry", "strawberry")
}

test "another question, number or scale doesn't" {
  expect not is_twin_of_sample("pear = 2 lemon, pear + lemon = 9", "pear")
  expect not is_twin_of_sample("pear = 2 lemon, pear + lemon = 12", "lemon")
  expect not is_twin_of_sample("pear = 2 lemon, pear + 2 lemon = 9", "lemon")
  expect not is_twin_of_sample("pear = 2 lemon, pear + lemon = 9, apple = 4", "lemon")
}

test "fruit is renamed one for one, on every scale alike, and never as a weight" {
  expect not is_twin_of_sample("pear = 2 lemon, apple + lemon = 9", "lemon")
  expect not is_twin_of_sample("pear = 2 lemon, pear + lemon = 9 apple", "lemon")
  expect not are_twins(board("2 pear = 6", "pear"), board("2 pear = 6 lemon", "pear", :lemon))
}

test "the fruit that the answer is counted in is renamed with the rest" {
  sample = board("pear = 2 lemon, pear + lemon = apple", "apple", :lemon)
  renamed = "pear = 2 banana, pear + banana = apple"
  expect are_twins(sample, board(renamed, "apple", :banana))
  expect not are_twins(sample, board(renamed, "apple", :pear))
}

fn renamed(pan: Pan, names: [Thing]) -> Pan {
  var counts = [0; kind_count]
  for kind, thing in names { counts[Int(thing)] = pan.counts[kind] }
  Pan.of(counts) else panic("it's as full as it was")
}

test "a riddle is the twin of any disguise of it" {
  seed = each(0..8)
  start =
    maker.make(Order { seed, grade: each(:easy, :medium), fruit_only: each(false, true) }).start
  var rng = random.new(seed)
  names = rng.sample(pans.all_fruit, pans.all_fruit.size) + [Thing.unit]
  var scales = List<Scale>()
  for scale in rng.sample(start.scales, start.scales.size) {
    (left, right) = (renamed(scale.left, names), renamed(scale.right, names))
    scales.push(
      if rng.chance(0.5) { Scale { left, right } } else { Scale { left: right, right: left } }
    )
  }

  disguised = Board {
    scales,
    asked: renamed(start.asked, names),
    measure: names[Int(start.measure)],
  }

  expect are_twins(start, disguised)
}
