// Chooses the riddles for a whole lesson, so that they get harder and none gives another away.
import ./maker { Order }
import ./riddles { Grade, Riddle }
import ./twins { are_twins, is_twin }

const max_riddles = 12
const seed_spacing = 1000

pub type Seed = Int where 0 <= it <= 999_999
type Count = Int where 0 <= it <= max_riddles

// How many riddles of each grade.
pub data Counts { easy: Count, medium: Count, hard: Count }
  where 1 <= easy + medium + hard <= max_riddles

pub Counts is Shown {
  fn text(self) -> Text { "{@easy},{@medium},{@hard}" }
}

pub Counts is FromText {
  misfit = "has to be three counts, such as 3,2,1, that make 1 to 12 in all"

  fn read(text: Str) -> Counts? {
    counts = text.split_text(",").map(digits => Count.of(try digits.parse_digits(10)))
    [some(easy), some(medium), some(hard)] = counts else return none
    if 1 <= easy + medium + hard <= max_riddles { Counts { easy, medium, hard } } else { none }
  }
}

// What the teacher asks for. The same plan always gives the same worksheet.
pub data Plan { counts: Counts, seed: Seed, fruit_only: Bool = false, distraction: Bool = false }

// Tells the worksheet from all others, in its answers and in its files' names.
pub fn Plan.name(self) -> Text {
  Counts { easy, medium, hard } = @counts
  "worksheet-{@seed}-e{easy}-m{medium}-h{hard}{maker.flags(@fruit_only, @distraction)}"
}

// What a riddle has to be, to have a certain number on the worksheet.
data Place { grade: Grade, step_count: Int }

// A riddle on a worksheet, and the order that gives it alone.
pub data Entry { order: Order, riddle: Riddle }

spec fn is_place(place: Place, counts: Counts, index: Int) -> Bool {
  Counts { easy, medium, hard } = counts
  (grade, fewest_steps, rank, count) = if index < easy {
    (Grade.easy, 2, index, easy)
  } else if index < easy + medium {
    (Grade.medium, 4, index - easy, medium)
  } else {
    (Grade.hard, 6, index - easy - medium, hard)
  }

  place.grade == grade and place.step_count == fewest_steps + if 2 * rank < count { 0 } else { 1 }
}

spec fn clashes(earlier: Riddle, later: Riddle) -> Bool {
  (earlier.start.asked, earlier.start.measure, earlier.answer.count)
      == (later.start.asked, later.start.measure, later.answer.count)
    or is_twin(earlier.without_distraction(), later.without_distraction())
}

spec fn may_follow(earlier: [Entry], riddle: Riddle, step_count: Int) -> Bool {
  riddle.steps.size == step_count
    and (earlier.is_empty() or earlier[earlier.size - 1].riddle.answer.count != riddle.answer.count)
    and every entry in earlier { not clashes(entry.riddle, riddle) }
}

spec fn is_as_planned(entry: Entry, plan: Plan, earlier: [Entry]) -> Bool {
  Entry { order, riddle } = entry
  is_place(Place { grade: order.grade, step_count: riddle.steps.size }, plan.counts, earlier.size)
    and (order.fruit_only, order.distraction) == (plan.fruit_only, plan.distraction)
    and order.seed >= 1000 * plan.seed
    and may_follow(earlier, riddle, riddle.steps.size)
}

spec fn is_faithful(made: Map<Order, Riddle>) -> Bool {
  every order, riddle in made { riddle == maker.make(order) }
}

fn places_of(grade: Grade, count: Count, fewest_steps: Int) -> List<Place> {
  shorter = count.ceil_div(2)
  List.filled(shorter, Place { grade, step_count: fewest_steps })
    + List.filled(count - shorter, Place { grade, step_count: fewest_steps + 1 })
}

fn places(counts: Counts) -> List<Place> {
  claim result.size == counts.easy + counts.medium + counts.hard
  claim every index, place in result { is_place(place, counts, index) }

  places_of(:easy, counts.easy, 2)
    + places_of(:medium, counts.medium, 4)
    + places_of(:hard, counts.hard, 6)
}

fn is_repeat(riddle: Riddle, other: Riddle) -> Bool {
  riddle.start.asked == other.start.asked
    and riddle.start.measure == other.start.measure
    and riddle.answer.count == other.answer.count
}

fn suits(riddle: Riddle, place: Place, earlier: [Entry]) -> Bool {
  claim result == may_follow(earlier, riddle, place.step_count)

  if riddle.steps.size != place.step_count { return false }
  if earlier.last()?.riddle.answer.count == riddle.answer.count { return false }

  needed = riddle.without_distraction()
  earlier.all(entry => {
    not is_repeat(entry.riddle, riddle)
      and not are_twins(entry.riddle.without_distraction(), needed)
  })
}

// Every place counts from the same seed, so `made` keeps the riddles that have been tried.
fn fill(place: Place, plan: Plan, earlier: [Entry], edit made: Map<Order, Riddle>) -> Entry {
  proved require is_faithful(made) and is_place(place, plan.counts, earlier.size)
  claim is_faithful(made)
  claim is_as_planned(result, plan, earlier) and result.riddle == maker.make(result.order)

  // No lower seed would have done.
  claim every seed in 1000 * plan.seed..result.order.seed {
    not may_follow(earlier, maker.make(Order { ..result.order, seed }), place.step_count)
  }

  first = Order {
    seed: seed_spacing * plan.seed,
    grade: place.grade,
    fruit_only: plan.fruit_only,
    distraction: plan.distraction,
  }

  var seed = first.seed
  loop {
    invariant is_faithful(made) and seed >= first.seed

    // Each seed that's been passed over breaks a rule.
    invariant every passed in first.seed..seed {
      not may_follow(earlier, maker.make(Order { ..first, seed: passed }), place.step_count)
    }

    order = Order { ..first, seed }
    riddle = made.get_or_insert_by(order, () => maker.make(order))
    if suits(riddle, place, earlier) { return Entry { order, riddle } }
    seed += 1
  }
}

// The first entry is No. 1.
pub fn choose(plan: Plan) -> List<Entry> {
  claim result.size == plan.counts.easy + plan.counts.medium + plan.counts.hard
  claim every index, entry in result { is_as_planned(entry, plan, result[..index]) }
  claim every entry in result { entry.riddle == maker.make(entry.order) }

  // The steps never fall, and no riddle gives away the answer to a later one.
  claim every later in 0..result.size, earlier in 0..later {
    (first, second) = (result[earlier].riddle, result[later].riddle)
    first.steps.size <= second.steps.size
      and not clashes(first, second)
      and (earlier + 1 < later or first.answer.count != second.answer.count)
  }

  var entries = List<Entry>(), made = Map<Order, Riddle>()
  for place in places(plan.counts) {
    invariant every index, entry in entries { is_as_planned(entry, plan, entries[..index]) }

    entries.push(fill(place, plan, entries, edit made))
  }

  entries
}
