// Deals scales at random until they make a riddle of the grade that's wanted.
import random { Rng }
import ./boards { Board, Scale }
import ./pans { Pan, Thing, Weights, kind_count }
import ./riddles { Grade, Riddle, grade_for }
import ./rivals
import ./search { is_shortest_key }

// What the teacher asks for. The same order always gives the same riddle.
pub data Order { seed: Int, grade: Grade, fruit_only: Bool = false, distraction: Bool = false }

// How a name ends, to show the options.
pub fn flags(fruit_only: Bool, distraction: Bool) -> Text {
  "{if fruit_only { "-f" } else { "" }}{if distraction { "-d" } else { "" }}"
}

// Tells the riddle from all others. A handout's name begins with this.
pub fn Order.name(self) -> Text { "{@grade.name}-{@seed}{flags(@fruit_only, @distraction)}" }

spec fn meets(riddle: Riddle, order: Order) -> Bool {
  step_count = riddle.steps.size
  has_grade = match order.grade {
    :easy => 2 <= step_count <= 3
    :medium => 4 <= step_count <= 5
    :hard => 6 <= step_count <= 7
  }

  has_grade
    and is_shortest_key(riddle.start, riddle.steps)
    and riddle.grade() == order.grade
    and (riddle.distraction is not none) == order.distraction
}

// What to deal for a grade. Only the step count decides whether a deal has that grade.
data Recipe { unknowns: Size, heaviest: Int, min_scales: Int, max_steps: Size }

table recipe_for(grade: Grade) -> Recipe {
  :easy   => Recipe { unknowns: 2, heaviest: 7, min_scales: 2, max_steps: 3 }
  :medium => Recipe { unknowns: 3, heaviest: 10, min_scales: 2, max_steps: 5 }
  :hard   => Recipe { unknowns: 4, heaviest: 12, min_scales: 3, max_steps: 7 }
}

// Where the measure is a fruit, heavier ones would need more of it than a pan holds.
const heaviest_in_fruit = 8

// The most of one hidden fruit that's dealt to a pan. An extra question has to add more than this.
pub const most_alike_dealt = 3

// A single step is hardly a riddle.
const min_steps = 2

// It's quicker to deal again than to search further than this.
const max_boards = 20_000

// Returns the measure, and the fruit whose weights are hidden.
fn deal_things(edit rng: Rng, unknowns: Size, fruit_only: Bool) -> (Thing, List<Thing>) {
  if not fruit_only { return (:unit, rng.sample(pans.all_fruit, unknowns)) }

  fruit = rng.sample(pans.all_fruit, unknowns + 1)
  lightest = fruit.min_by(kind => Int(kind)) else panic("some fruit was dealt")
  (lightest, fruit.filter(kind => kind != lightest))
}

// Gives `fruit` different weights, in their natural order, so that no lemon outweighs a pineapple.
fn deal_weights(edit rng: Rng, fruit: [Thing], heaviest: Int) -> Weights {
  chosen = rng.sample(List.filled_by(heaviest - 1, index => index + 2), fruit.size).sorted()
  var weights = [1; kind_count]
  for rank, kind in fruit.sorted_by(kind => Int(kind)) { weights[Int(kind)] = chosen[rank] }
  weights
}

// Each count is the smaller of two draws, so that small counts are the commonest.
fn deal_pan(edit rng: Rng, fruit: [Thing], kinds: Size, most_alike: Int) -> Pan {
  var counts = [0; kind_count]
  for kind in rng.sample(fruit, kinds) {
    counts[Int(kind)] = min(rng.between(1, most_alike), rng.between(1, most_alike + 1))
  }

  Pan.of(counts) else panic("a few fruit fit on a pan")
}

// Makes up the difference between two pans with the measure, which weighs 1.
fn leveled(left: Pan, right: Pan, weights: Weights, measure: Thing) -> Scale? {
  difference = left.weight(weights) - right.weight(weights)
  Scale {
    left: try left.plus(try Pan.holding(measure, max(-difference, 0))),
    right: try right.plus(try Pan.holding(measure, max(difference, 0))),
  }
}

fn deal_scale(edit rng: Rng, fruit: [Thing], weights: Weights, measure: Thing) -> Scale {
  loop {
    left = deal_pan(edit rng, fruit, rng.between(1, 2), most_alike_dealt)
    right = deal_pan(edit rng, fruit, rng.between(0, 2), most_alike_dealt)

    // Left to chance, most scales would have fruit to remove, and few would have fruit alone.
    if not left.in_common_with(right).is_empty() and rng.chance(0.7) { continue }
    if left.weight(weights) != right.weight(weights) and rng.chance(0.75) { continue }
    if left == right { continue }
    return leveled(left, right, weights, measure) else continue
  }
}

// Weighs the decoy against fruit from the riddle, so that the scale looks useful. The decoy is on
// no other scale, so it can never be swapped away.
fn deal_distraction(edit rng: Rng, board: Board, decoy: Thing, weights: Weights) -> Scale {
  familiar = board.fruit().filter(kind => kind != board.measure)
  fruit = familiar + [decoy]
  loop {
    scale = deal_scale(edit rng, fruit, weights, board.measure)
    shown = scale.left.things() + scale.right.things()
    if shown.count(kind => kind == decoy) == 1 and shown.any(kind => familiar.has(kind)) {
      return scale
    }
  }
}

// Returns none if this deal doesn't suit the order.
fn deal(edit rng: Rng, order: Order) -> Riddle? {
  claim if result is some(riddle) { meets(riddle, order) }

  recipe = recipe_for(order.grade)
  decoy_count = if order.distraction { 1 } else { 0 }
  (measure, hidden) = deal_things(edit rng, recipe.unknowns + decoy_count, order.fruit_only)
  fruit = hidden[decoy_count..]
  heaviest = if order.fruit_only {
    min(recipe.heaviest, heaviest_in_fruit)
  } else {
    recipe.heaviest
  }

  weights = deal_weights(edit rng, hidden, heaviest)
  asked_kinds = if order.grade != :easy and rng.chance(0.25) { 2 } else { 1 }
  asked = deal_pan(edit rng, fruit, asked_kinds, 1)
  answer = asked.weight(weights)

  var dealt = Board { scales: [], asked, measure }
  for _ in fruit {
    dealt.scales.push(deal_scale(edit rng, fruit, weights, measure))
  }

  if rivals.find_rival(dealt, answer, none) is not none { return none }

  var start = rivals.without_spare_scales(dealt, answer)
  if start.scales.size < recipe.min_scales { return none }

  distraction: Size? = if order.distraction { rng.between(0, start.scales.size) } else { none }
  if distraction is some(index) {
    scale = deal_distraction(edit rng, start, hidden[0], weights)
    start.scales.insert(index, scale)
  }

  steps = try search.explain(start, recipe.max_steps, max_boards)
  if steps.size < min_steps or grade_for(steps.size) != order.grade { return none }
  Riddle.of(weights, start, steps, distraction) catch flaw {
    // Now and then, a distraction turns out to be of some use.
    if order.distraction and flaw is :spare_scale | :bad_distraction { return none }
    panic("a deal broke a rule: {flaw}")
  }
}

pub fn make(order: Order) -> Riddle {
  claim meets(result, order)

  var rng = random.new(order.seed)
  loop {
    if deal(edit rng, order) is some(riddle) { return riddle }
  }
}
