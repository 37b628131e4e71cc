// Chooses the riddles for a whole lesson, so that they get harder and none gives another away.
import ./maker { Order }
import ./riddles { Grade, Riddle }
import ./twins { are_twins, is_twin }

const max_riddles = 12
const seed_spacing = 1000

pub type Seed = Int where 0 <= it <= 999_999
type RiddleCount = Int where 0 <= it <= max_riddles

// How many riddles of each grade. The help and the errors call these a worksheet's counts.
pub data Mix { easy: RiddleCount, medium: RiddleCount, hard: RiddleCount }
  where 1 <= easy + medium + hard <= max_riddles

pub Mix is Shown {
  fn text(self) -> Text { "{@easy},{@medium},{@hard}" }
}

pub Mix is FromText {
  misfit = "has to be three counts, such as 3,2,1, that make 1 to 12 in all"

  fn read(text: Str) -> Mix? {
    parsed = text.split_text(",").map(digits => RiddleCount.of(try digits.parse_digits(10)))
    [some(easy), some(medium), some(hard)] = parsed else return none
    if 1 <= easy + medium + hard <= max_riddles { Mix { easy, medium, hard } } else { none }
  }
}

// What the teacher asks for. The same plan always gives the same worksheet.
pub data Plan { mix: Mix, seed: Seed, fruit_only: Bool = false, distraction: Bool = false }

// Tells the worksheet from all others, in its answers and in its files' names.
pub fn Plan.name(self) -> Text {
  Mix { easy, medium, hard } = @mix
  "worksheet-{@seed}-e{easy}-m{medium}-h{hard}{maker.flags(@fruit_only, @distraction)}"
}

// What a riddle has to be, to have a certain number on the worksheet.
data Slot { grade: Grade, step_count: Int }

// A riddle on a worksheet, and the order that gives it alone.
pub data Entry { order: Order, riddle: Riddle }

spec fn is_slot(slot: Slot, mix: Mix, index: Int) -> Bool {
  Mix { easy, medium, hard } = mix
  (grade, fewest_steps, rank, count) = if index < easy {
    (Grade.easy, 2, index, easy)
  } else if index < easy + medium {
    (Grade.medium, 4, index - easy, medium)
  } else {
    (Grade.hard, 6, index - easy - medium, hard)
  }

  slot.grade == grade and slot.step_count == fewest_steps + if 2 * rank < count { 0 } else { 1 }
}

spec fn clashes(earlier: Riddle, later: Riddle) -> Bool {
  (earlier.start.asked, earlier.start.measure, earlier.answer.count)
      == (later.start.asked, later.start.measure, later.answer.count)
    or is_twin(earlier.without_distraction(), later.without_distraction())
}

spec fn may_follow(earlier: [Entry], riddle: Riddle, step_count: Int) -> Bool {
  riddle.steps.size == step_count
    and (earlier.is_empty() or earlier[earlier.size - 1].riddle.answer.count != riddle.answer.count)
    and every entry in earlier { not clashes(entry.riddle, riddle) }
}

spec fn is_as_planned(entry: Entry, plan: Plan, earlier: [Entry]) -> Bool {
  Entry { order, riddle } = entry
  is_slot(Slot { grade: order.grade, step_count: riddle.steps.size }, plan.mix, earlier.size)
    and (order.fruit_only, order.distraction) == (plan.fruit_only, plan.distraction)
    and order.seed >= 1000 * plan.seed
    and may_follow(earlier, riddle, riddle.steps.size)
}

spec fn is_faithful(made: Map<Order, Riddle>) -> Bool {
  every order, riddle in made { riddle == maker.make(order) }
}

fn slots_of(grade: Grade, count: RiddleCount, fewest_steps: Int) -> List<Slot> {
  shorter = count.ceil_div(2)
  List.filled(shorter, Slot { grade, step_count: fewest_steps })
    + List.filled(count - shorter, Slot { grade, step_count: fewest_steps + 1 })
}

fn slots(mix: Mix) -> List<Slot> {
  claim result.size == mix.easy + mix.medium + mix.hard
  claim every index, slot in result { is_slot(slot, mix, index) }

  slots_of(:easy, mix.easy, 2) + slots_of(:medium, mix.medium, 4) + slots_of(:hard, mix.hard, 6)
}

fn is_repeat(riddle: Riddle, other: Riddle) -> Bool {
  riddle.start.asked == other.start.asked
    and riddle.start.measure == other.start.measure
    and riddle.answer.count == other.answer.count
}

fn suits(riddle: Riddle, slot: Slot, earlier: [Entry]) -> Bool {
  claim result == may_follow(earlier, riddle, slot.step_count)

  if riddle.steps.size != slot.step_count { return false }
  if earlier.last()?.riddle.answer.count == riddle.answer.count { return false }

  needed = riddle.without_distraction()
  earlier.all(entry => {
    not is_repeat(entry.riddle, riddle)
      and not are_twins(entry.riddle.without_distraction(), needed)
  })
}

// Every slot counts from the same seed, so `made` keeps the riddles that have been tried.
fn entry_for(slot: Slot, plan: Plan, earlier: [Entry], edit made: Map<Order, Riddle>) -> Entry {
  proved require is_faithful(made) and is_slot(slot, plan.mix, earlier.size)
  claim is_faithful(made)
  claim is_as_planned(result, plan, earlier) and result.riddle == maker.make(result.order)

  // No lower seed would have done.
  claim every seed in 1000 * plan.seed..result.order.seed {
    not may_follow(earlier, maker.make(Order { ..result.order, seed }), slot.step_count)
  }

  first = Order {
    seed: seed_spacing * plan.seed,
    grade: slot.grade,
    fruit_only: plan.fruit_only,
    distraction: plan.distraction,
  }

  var seed = first.seed
  loop {
    invariant is_faithful(made) and seed >= first.seed

    // Each seed that's been passed over breaks a rule.
    invariant every passed in first.seed..seed {
      not may_follow(earlier, maker.make(Order { ..first, seed: passed }), slot.step_count)
    }

    order = Order { ..first, seed }
    riddle = made.get_or_insert_by(order, () => maker.make(order))
    if suits(riddle, slot, earlier) { return Entry { order, riddle } }
    seed += 1
  }
}

// The first entry is No. 1.
pub fn choose(plan: Plan) -> List<Entry> {
  claim result.size == plan.mix.easy + plan.mix.medium + plan.mix.hard
  claim every index, entry in result { is_as_planned(entry, plan, result[..index]) }
  claim every entry in result { entry.riddle == maker.make(entry.order) }

  // The steps never fall, and no riddle gives away the answer to a later one.
  claim every later in 0..result.size, earlier in 0..later {
    (first, second) = (result[earlier].riddle, result[later].riddle)
    first.steps.size <= second.steps.size
      and not clashes(first, second)
      and (earlier + 1 < later or first.answer.count != second.answer.count)
  }

  var entries = List<Entry>(), made = Map<Order, Riddle>()
  for slot in slots(plan.mix) {
    invariant every index, entry in entries { is_as_planned(entry, plan, entries[..index]) }

    entries.push(entry_for(slot, plan, entries, edit made))
  }

  entries
}
