// A second question about a riddle's scales, for pupils who finish early.
import ./boards { fits }
import ./leeway { is_open }
import ./pans { Pan, Thing, Weights, total }
import ./riddles { Riddle }

// This has to be more than `maker.most_alike_dealt`, so that the answer can't be read off a scale.
// A pan may hold more of the fruit that an answer is counted in, but that's never the kind added.
const added_count = 4

// `answer` counts the riddle's measure. It's never drawn, so it may be more than a pan holds.
pub data Extra { asked: Pan, answer: Int }

// Whether the scales that are needed show this fruit and fix its weight, and the first question
// doesn't mention it.
spec fn may_add(riddle: Riddle, fruit: Thing) -> Bool {
  needed = riddle.without_distraction()
  needed.fruit().has(fruit)
    and riddle.start.asked.counts[Int(fruit)] == 0
    and fruit != riddle.start.measure
    and not is_open(needed, riddle.weights, fruit)
}

spec fn is_heaviest_to_add(riddle: Riddle, fruit: Thing) -> Bool {
  may_add(riddle, fruit) and every other: Thing {
    if may_add(riddle, other) { riddle.weights[Int(other)] <= riddle.weights[Int(fruit)] }
  }
}

spec fn has_four_more(first: Pan, fruit: Thing, second: Pan) -> Bool {
  every kind in 0..pans.kind_count {
    second.counts[kind] == first.counts[kind] + if kind == Int(fruit) { 4 } else { 0 }
  }
}

fn can_add(riddle: Riddle, fruit: Thing) -> Bool {
  claim result == may_add(riddle, fruit)

  needed = riddle.without_distraction()
  is_mentioned = needed.asked.count(fruit) > 0 or fruit == needed.measure
  if is_mentioned or not needed.fruit().has(fruit) { return false }

  // With an open fruit, the question would have many right answers.
  leeway.find_other_weights(needed, riddle.weights, fruit) is none
}

fn with_more(first: Pan, fruit: Thing) -> Pan {
  claim has_four_more(first, fruit, result)
  claim every weights: Weights {
    total(result, weights) == total(first, weights) + 4 * weights[Int(fruit)]
  }

  added = Pan.holding(fruit, added_count) else panic("a few fruit fit on a pan")
  first.plus(added) else panic("a first question has one or two fruit")
}

// Returns none if the riddle has no kind of fruit to add.
pub fn find(riddle: Riddle) -> Extra? {
  require riddle.weights[Int(riddle.start.measure)] == 1

  claim (result is none) == every fruit: Thing { not may_add(riddle, fruit) }
  claim if result is some(extra) {
    extra.answer == total(extra.asked, riddle.weights) and any fruit: Thing {
      is_heaviest_to_add(riddle, fruit) and has_four_more(riddle.start.asked, fruit, extra.asked)
    }
  }

  // No pupil is marked wrong for finding other weights that fit, even without the distraction.
  claim every weights: Weights {
    if result is some(extra)
        and (every weight in weights { weight > 0 })
        and fits(riddle.start, weights, riddle.distraction) {
      total(extra.asked, weights) == extra.answer * weights[Int(riddle.start.measure)]
    }
  }

  choices = pans.all_fruit.filter(kind => can_add(riddle, kind))
  fruit = try choices.max_by(kind => riddle.weights[Int(kind)])
  asked = with_more(riddle.start.asked, fruit)
  prove is_heaviest_to_add(riddle, fruit)
  prove has_four_more(riddle.start.asked, fruit, asked)

  // Whatever weights fit, the fruit is worth as much of the measure as its hidden weight says.
  prove every weights: Weights {
    if (every weight in weights { weight > 0 })
        and fits(riddle.start, weights, riddle.distraction) {
      weights[Int(fruit)] == riddle.weights[Int(fruit)] * weights[Int(riddle.start.measure)]
    }
  } by {
    prove not leeway.is_other_fit(riddle.without_distraction(), riddle.weights, fruit, weights)
  }

  prove boards.is_answer(riddle.start, riddle.weights, riddle.answer.count)
  prove total(asked, riddle.weights) == riddle.answer.count + 4 * riddle.weights[Int(fruit)]
  Extra { asked, answer: asked.weight(riddle.weights) }
}
