import ./riddles { Grade }

// For tests of the words and the pages, which compare a riddle with and without its extra question.
pub fn plain(riddle: Riddle) -> Handout { Handout { name: "name", riddle } }

pub fn with_extra(order: Order) -> Handout {
  Handout { ..prepare(order, wants_extra: true), name: "name" }
}

test "asking for an extra question adds -x to the name, and leaves the riddle as it was" {
  order = Order { seed: each(0..3), grade: each(Grade.all) }
  riddle = maker.make(order)
  expect prepare(order) == Handout { name: order.name(), riddle, extra: :not_wanted }

  handout = prepare(order, wants_extra: true)
  expect handout.name == "{order.name()}-x" and handout.riddle == riddle
  expect handout.extra == match extras.find(riddle) {
    some(extra) => ExtraOutcome.found(extra)
    none => :not_possible
  }
}
