import ./boards { Swap }
import ./handouts { plain, with_extra }
import ./maker { Order }
import ./notation { board, pan }
import ./worksheets { Mix, Plan }

expect contents(pan("strawberry")) == "1 strawberry"
expect contents(pan("2 strawberry + pear + 5")) == "2 strawberries, 1 pear and a weight of 5"
expect question(board("pear = 2 lemon", "pear", :lemon)) == "How many lemons balance 1 pear?"

test "a riddle with each kind of step" {
  start = board("pear = 2 lemon, 2 pear + lemon + 1 = 16", "lemon")
  swap = Swap { source: 0, side: :left, place: :pan(1, :left), times: 2 }
  steps: List<Step> = [:remove(1, pan("1")), :swap(swap), :share(1, 5)]
  expect transcript(plain(Riddle.of([1, 3, 1, 1, 6, 1, 1, 1], start, steps))) == """
    Riddle name
    Scale A: 1 pear balances 2 lemons.
    Scale B: 1 lemon, 2 pears and a weight of 1 balance a weight of 16.
    What weight balances 1 lemon?

    Key (easy, 3 steps)
    Every scale is needed.
    1. Remove a weight of 1 from both pans of scale B.
       Both pans lose the same, so they still balance.
    2. On the left pan of scale B, swap 2 pears for 4 lemons.
       Scale A shows that 1 pear balances 2 lemons.
    3. Share each pan of scale B into 5 equal groups, and keep one.
       One group on the left balances one group on the right.
    Answer: 1 lemon balances a weight of 3.
       Scale B now shows this.
    Hidden weights: lemon 3, pear 6.

    """
}

test "a swap in the question's pan" {
  swap = Swap { source: 0, side: :right, place: :question, times: 1 }
  expect caption(board("2 lemon = pear", "pear"), :swap(swap)).action
    == "On the question's pan, swap 1 pear for 2 lemons."
}

test "the answer may be reached by way of the question's pan" {
  weights = [1, 3, 1, 1, 6, 1, 1, 1]
  swap: List<Step> = [:swap(Swap { source: 0, side: :left, place: :question, times: 1 })]
  expect conclusion(Riddle.of(weights, board("pear = 2 lemon, 2 lemon = 6", "pear"), swap))
    == Caption {
      action: "Answer: 1 pear balances a weight of 6.",
      reason: "The question's pan now holds 2 lemons, and scale B shows what balances that.",
    }

  expect conclusion(Riddle.of(weights, board("pear = 6", "pear"), swap)).reason
    == "The question's pan now holds a weight of 6, and its weight hasn't changed."
}

test "the key names the distraction" {
  start = board("pear = 2 lemon, 2 lemon = 6", "lemon")
  riddle = Riddle.of([1, 3, 1, 1, 6, 1, 1, 1], start, [:share(1, 2)], 0)
  expect opening(riddle) == "Scale A is a distraction. It balances, but it isn't needed."
}

test "an extra question is worded and measured like the first" {
  handout = with_extra(Order { seed: 2, grade: :easy, fruit_only: true })
  expect extra_question(handout)
    == "Extra: How many strawberries balance 4 bananas and 1 pineapple?"
  expect extra_answer(handout) == "Extra answer: 4 bananas and 1 pineapple balance 14 strawberries."
}

test "an extra question adds a line after the first, and a last line, and changes no other" {
  handout = with_extra(Order { seed: 1, grade: :medium, distraction: true })
  riddle = handout.riddle
  var lines = transcript(plain(riddle)).lines().map(line => "{line}")
  expect lines[4] == question(riddle.start) and lines[lines.size - 1].starts_with("Other weights ")
  lines.insert(5, "Extra: What weight balances 4 apples and 1 pineapple?")
  lines.push("Extra answer: 4 apples and 1 pineapple balance a weight of 32.")
  expect transcript(handout) == lines.join("\n") + "\n"
}

test "only the key says that there's no extra question" {
  handout = with_extra(Order { seed: each(11, 13), grade: :medium })
  expect transcript(handout)
    == transcript(plain(handout.riddle)) + "This riddle has no extra question.\n"
}

test "a worksheet's answers give each riddle's name, answer, distraction and first step" {
  plan = Plan { mix: Mix { easy: 1, medium: 0, hard: 0 }, seed: 7, distraction: true }
  expect answers(plan.name(), worksheets.choose(plan)).transcript() == """
    Answers for worksheet-7-e1-m0-h0-d
    No. 1 (easy-7000-d, 2 steps): 1 apple balances a weight of 4.
       Scale C is a distraction.
       First step: On the left pan of scale A, swap 1 banana for a weight of 3.

    """
}
