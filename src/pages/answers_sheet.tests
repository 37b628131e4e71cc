import ../reading { height_of, lines_in }
import ../words { Marking }
import ../worksheets { Mix, Plan }

test "the answers' sheet has the lines that are printed, and no others" {
  plan = Plan { mix: Mix { easy: 2, medium: 1, hard: 0 }, seed: 7, distraction: true }
  answers = words.answers(plan.name(), worksheets.choose(plan))
  expect lines_in(draw(answers)) == answers.transcript().lines().map(row => "{row.trim()}")
}

// A riddle's own pans have at most three kinds of thing, and its question has at most two.
test "the longest answers are wrapped, and still fit on one sheet" {
  pan = "12 strawberries, 12 watermelons and 12 pineapples"
  longest = Marking {
    answer: "No. 12 (medium-1000000000-f-d, 5 steps): 1 watermelon and 1 pineapple balance 12 strawberries.",
    notes: [
      "Scale E is a distraction.",
      "First step: On the right pan of scale A, swap {pan} for {pan}.",
    ],
  }

  answers = Answers { heading: "Answers", markings: List.filled(12, longest) }
  svg = draw(answers)
  expect lines_in(svg).size == 1 + 12 * 5 and height_of(svg) <= Reader.teacher.max_height
  expect lines_in(svg).join(" ") == answers.transcript().words().list().join(" ")
}
