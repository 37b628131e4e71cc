// A riddle and its key in plain English, for the terminal and for the pictures' captions.
import ./boards { Board, Place, Step }
import ./handouts { Handout }
import ./pans { Pan, Thing }
import ./riddles { Riddle }
import ./worksheets { Entry }

pub fn letter(scale: Size) -> Text { "{Char(u8(Int('A') + scale))}" }

fn amount(thing: Thing, count: Int) -> Text {
  if thing is :unit { "a weight of {count}" } else { count.with_noun(thing.name, thing.plural) }
}

pub fn contents(pan: Pan) -> Text {
  var parts = pan.things().map(thing => amount(thing, pan.count(thing)))
  last = parts.pop() else return "nothing"
  if parts.is_empty() { last } else { "{parts.join(", ")} and {last}" }
}

fn balances_with(left: Pan, right: Str) -> Text {
  verb = if left.piece_count() == 1 { "balances" } else { "balance" }
  "{contents(left)} {verb} {right}"
}

pub fn balance(left: Pan, right: Pan) -> Text { balances_with(left, contents(right)) }

pub fn question(board: Board) -> Text {
  if board.measure is :unit { return "What weight balances {contents(board.asked)}?" }
  "How many {board.measure.plural} balance {contents(board.asked)}?"
}

pub fn extra_question(handout: Handout) -> Text? {
  :found(extra) = handout.extra else return none
  "Extra: {question(Board { ..handout.riddle.start, asked: extra.asked })}"
}

fn extra_answer(handout: Handout) -> Text? {
  match handout.extra {
    :not_wanted => none
    :not_possible => "This riddle has no extra question."
    :found(extra) => {
      answer = amount(handout.riddle.start.measure, extra.answer)
      "Extra answer: {balances_with(extra.asked, answer)}."
    }
  }
}

fn place_name(place: Place) -> Text {
  match place {
    :question => "the question's pan"
    :pan(index, side) => "the {side.name} pan of scale {letter(index)}"
  }
}

// What to do, and why it's allowed.
pub data Caption { action: Text, reason: Text }

pub fn caption(before: Board, step: Step) -> Caption {
  match step {
    :remove(index, things) => Caption {
      action: "Remove {contents(things)} from both pans of scale {letter(index)}.",
      reason: "Both pans lose the same, so they still balance.",
    }
    :share(index, groups) => Caption {
      action: "Share each pan of scale {letter(index)} into {groups} equal groups, and keep one.",
      reason: "One group on the left balances one group on the right.",
    }
    :swap(swap) => {
      source = before.scales[swap.source]
      given = source.pan(swap.side)
      gained = source.pan(swap.side.other())
      all_given = given.times(swap.times) else panic("it all came out of one pan")
      all_gained = gained.times(swap.times) else panic("it all went into one pan")
      Caption {
        action: "On {place_name(swap.place)}, swap {contents(all_given)} for {contents(all_gained)}.",
        reason: "Scale {letter(swap.source)} shows that {balance(given, gained)}.",
      }
    }
  }
}

// Gives the answer, and says where it can be seen after the last step.
pub fn conclusion(riddle: Riddle) -> Caption {
  last = riddle.boards[riddle.steps.size]
  swapped = "The question's pan now holds {contents(last.asked)}"
  reason = match riddle.answer.scale {
    none => "{swapped}, and its weight hasn't changed."
    some(index) if last.asked == riddle.start.asked => "Scale {letter(index)} now shows this."
    some(index) => "{swapped}, and scale {letter(index)} shows what balances that."
  }

  Caption { action: "Answer: {balance(riddle.solved.left, riddle.solved.right)}.", reason }
}

fn distraction(scale: Size) -> Text { "Scale {letter(scale)} is a distraction." }

pub fn opening(riddle: Riddle) -> Text {
  index = riddle.distraction else return "Every scale is needed."
  "{distraction(index)} It balances, but it isn't needed."
}

fn step_count(riddle: Riddle) -> Text { riddle.steps.size.with_noun("step", "steps") }

pub fn grading(riddle: Riddle) -> Text { "{riddle.grade().name}, {step_count(riddle)}" }

// Returns a line that lists them, and another if the scales leave any of them open.
pub fn hidden_weights(riddle: Riddle) -> List<Text> {
  measure = riddle.start.measure
  counted_in = if measure is :unit { "" } else { ", in {measure.plural}" }
  weights = riddle.start.fruit().map(fruit => "{fruit.name} {riddle.weights[Int(fruit)]}")
  listed = "Hidden weights{counted_in}: {weights.join(", ")}."

  open = riddle.open_fruit().map(fruit => fruit.name)
  if open.is_empty() { return [listed] }
  [listed, "Other weights would also fit for: {open.join(", ")}. The answer stays the same."]
}

// The lines that end the key.
pub fn closing(handout: Handout) -> List<Text> {
  var lines = hidden_weights(handout.riddle)
  if extra_answer(handout) is some(answer) { lines.push(answer) }
  lines
}

pub fn transcript(handout: Handout) -> Text {
  riddle = handout.riddle
  var text = "Riddle {handout.name}\n"
  for index, scale in riddle.start.scales {
    text.add("Scale {letter(index)}: {balance(scale.left, scale.right)}.\n")
  }

  text.add("{question(riddle.start)}\n")
  if extra_question(handout) is some(extra) { text.add("{extra}\n") }
  text.add("\nKey ({grading(riddle)})\n{opening(riddle)}\n")
  for index, step in riddle.steps {
    said = caption(riddle.boards[index], step)
    text.add("{index + 1}. {said.action}\n   {said.reason}\n")
  }

  end = conclusion(riddle)
  text + "{end.action}\n   {end.reason}\n{closing(handout).join("\n")}\n"
}

// What a worksheet calls the riddle at this index.
pub fn number(index: Size) -> Text { "No. {index + 1}" }

// One riddle's lines in a worksheet's answers.
pub data Marking { answer: Text, notes: List<Text> }

// The list that a teacher marks a worksheet from.
pub data Answers { heading: Text, markings: List<Marking> }

pub fn answers(name: Str, entries: [Entry]) -> Answers {
  var markings = List<Marking>()
  for index, entry in entries {
    Entry { order, riddle } = entry
    solved = balance(riddle.solved.left, riddle.solved.right)
    answer = "{number(index)} ({order.name()}, {step_count(riddle)}): {solved}."
    var notes = List<Text>()
    if riddle.distraction is some(scale) { notes.push(distraction(scale)) }
    notes.push("First step: {caption(riddle.start, riddle.steps[0]).action}")
    markings.push(Marking { answer, notes })
  }

  Answers { heading: "Answers for {name}", markings }
}

pub fn Answers.transcript(self) -> Text {
  var text = "{@heading}\n"
  for marking in @markings {
    text.add("{marking.answer}\n")
    for note in marking.notes { text.add("   {note}\n") }
  }

  text
}
