import ./handouts { plain, with_extra }
import ./maker { Order }
import ./notation { board }
import ./pans { Pan }
import ./reading { Seen, captions_in, headings_in, height_of, lines_in, scales_in }
import ./riddles { Grade, Riddle }
import ./words { Marking }
import ./worksheets { Counts, Plan }

// The scales that a picture of this board should show, with the question's last.
fn expected(board: Board) -> List<Seen> {
  board.scales.map(scale => Seen { left: scale.left, right: scale.right, lean: 0 })
    + [Seen { left: board.asked, right: Pan.empty(), lean: 34 }]
}

// The key's sheets as one picture, without the titles of those after the first.
fn whole_key(riddle: Riddle) -> Text {
  drawn = key_sheets(plain(riddle))
  var svg = copy drawn[0]
  for index in 1..drawn.size {
    place = ", sheet {index + 1} of {drawn.size}</text>"
    svg.add(drawn[index].cut_text(place).1 else panic("a sheet doesn't give its place"))
  }

  svg
}

expect drafts.width_for(key_columns) == Reader.teacher.width
expect drafts.width_for(pupil_columns) == Reader.pupil.width

test "the pupil's page shows the scales and the question, and not the answer" {
  riddle = maker.make(Order { seed: each(0..5), grade: each(Grade.all) })
  svg = riddle_page(plain(riddle))
  expect scales_in(svg) == expected(riddle.start)
  expect svg.contains(words.question(riddle.start))
  expect not svg.contains("Answer:") and not svg.contains("Hidden")
}

test "the key redraws every scale after each step, and ends with the question's scale level" {
  riddle = maker.make(Order { seed: each(0..5), grade: each(Grade.all) })
  svg = whole_key(riddle)
  solved = Seen { left: riddle.start.asked, right: riddle.solved.right, lean: 0 }
  expect scales_in(svg) == riddle.boards.flat_map(board => expected(board)) + [solved]
  expect svg.count("'card changed'") == riddle.steps.size
  expect svg.count("'card source'") == riddle.steps.count(step => step is :swap(_))
  expect svg.contains(words.conclusion(riddle).action)
}

test "each row of the key has the words for the step that led to it" {
  riddle = maker.make(Order { seed: each(0..5), grade: each(Grade.all) })
  captions = captions_in(whole_key(riddle).replace("&#39;", "'"))
  expect captions.size == riddle.steps.size + 3
  expect captions[0].ends_with("{words.question(riddle.start)} {words.opening(riddle)}")
  for index, step in riddle.steps {
    said = words.caption(riddle.boards[index], step)
    expect captions[index + 1] == "{index + 1}. {said.action} {said.reason}"
  }

  end = words.conclusion(riddle)
  expect captions.last_items(2)
    == ["{end.action} {end.reason}", words.hidden_weights(riddle).join(" ")]
}

test "only the key gives the distraction away" {
  riddle = maker.make(Order { seed: each(0..5), grade: :medium, distraction: true })
  svg = riddle_page(plain(riddle))
  expect scales_in(svg) == expected(riddle.start)
  expect svg.count("'card plain'") == riddle.start.scales.size and not svg.contains("needed")
  expect whole_key(riddle).count("'card spare'") == 1
}

test "the steps redraw every scale but the distraction" {
  riddle = maker.make(Order { seed: each(0..5), grade: each(Grade.all), distraction: true })
  spare = riddle.distraction else panic("no distraction")
  var shown = expected(riddle.start)
  for board in riddle.boards[1..] {
    var redrawn = expected(board)
    _ = redrawn.remove(spare)
    shown.append(redrawn)
  }

  expect scales_in(whole_key(riddle))[..shown.size] == shown
}

// test/view.py measures the real letters, but only where there's a browser. A caption's bold type
// is 24 high, and a letter is taken to be two thirds as wide. The margins leave 1,540.
test "a long caption is wrapped to stay inside the side margins" {
  riddle = maker.make(Order { seed: 2563, grade: :hard })
  expect words.caption(riddle.boards[2], riddle.steps[2]).action.size * 16 > 1540
  for heading in headings_in(whole_key(riddle)) { expect heading.size * 16 <= 1540 }
}

test "a numbered key has its number on every sheet, and is otherwise the same" {
  riddle = maker.make(Order { seed: 2563, grade: :hard })
  unnumbered = key_sheets(plain(riddle))
  expect unnumbered.size == 2
  expect key_sheets(plain(riddle), "No. 3")
    == unnumbered.map(sheet => sheet.replace(">Riddle name ", ">No. 3: Riddle name "))
  expect unnumbered.all(sheet => sheet.count(">Riddle name ") == 1)
}

test "an extra question is below the first answer's blank, with its own and no picture" {
  handout = with_extra(Order { seed: 7, grade: :easy })
  svg = riddle_page(handout)
  expect lines_in(svg)[3..] == [
    "What weight balances 1 banana?",
    "Answer",
    "Extra: What weight balances 1 banana and 4 pears?",
    "Answer",
    "name",
  ]

  expect svg.count("class='blank'") == 3 and scales_in(svg) == expected(handout.riddle.start)
}

test "with no kind to take, the pupil's page has just the first question" {
  handout = with_extra(Order { seed: each(11, 13), grade: :medium })
  expect riddle_page(handout) == riddle_page(plain(handout.riddle))
}

test "the extra answer is the last line of the key's last sheet, and adds no picture" {
  (order, last_line) = each(
    (Order { seed: 7, grade: :easy }, "Extra answer: 1 banana and 4 pears balance a weight of 30."),
    (
      Order { seed: 8, grade: :hard },
      "Extra answer: 1 pear, 1 pineapple and 4 watermelons balance a weight of 44.",
    ),
    (Order { seed: 13, grade: :medium }, "This riddle has no extra question."),
  )

  handout = with_extra(order)
  usual = key_sheets(plain(handout.riddle))
  drawn = key_sheets(handout)
  expect drawn.flat_map(svg => lines_in(svg)) == usual.flat_map(svg => lines_in(svg)) + [last_line]
  expect drawn.flat_map(svg => scales_in(svg)) == usual.flat_map(svg => scales_in(svg))
}

test "the answers' sheet has the lines that are printed, and no others" {
  plan = Plan { counts: Counts { easy: 2, medium: 1, hard: 0 }, seed: 7, distraction: true }
  answers = words.answers(plan.name(), worksheets.choose(plan))
  expect lines_in(answers_sheet(answers)) == answers.transcript().lines().map(row => "{row.trim()}")
}

// A riddle's own pans have at most three kinds of thing, and its question has at most two.
test "the longest answers are wrapped, and still fit on one sheet" {
  pan = "12 strawberries, 12 watermelons and 12 pineapples"
  longest = Marking {
    answer: "No. 12 (medium-1000000000-f-d, 5 steps): 1 watermelon and 1 pineapple balance 12 strawberries.",
    notes: [
      "Scale E is a distraction.",
      "First step: On the right pan of scale A, swap {pan} for {pan}.",
    ],
  }

  answers = Answers { heading: "Answers", markings: List.filled(12, longest) }
  svg = answers_sheet(answers)
  expect lines_in(svg).size == 1 + 12 * 5 and height_of(svg) <= Reader.teacher.max_height
  expect lines_in(svg).join(" ") == answers.transcript().words().list().join(" ")
}

fn starts(easy: Int, medium: Int, distraction: Bool) -> List<Board> {
  plan = Plan { counts: Counts { easy, medium, hard: 0 }, seed: 7, distraction }
  worksheets.choose(plan).map(entry => entry.riddle.start)
}

test "the pupils' sheets show each riddle's scales and question, in order" {
  shown = starts(4, 2, each(false, true))
  drawn = pupils_sheets(7, shown)
  expect drawn.flat_map(svg => scales_in(svg)) == shown.flat_map(start => expected(start))
  expect drawn.size > 1 and drawn.all(svg => height_of(svg) <= Reader.pupil.max_height)
}

test "a pupils' sheet has a heading, whole riddles and no other words" {
  small = board("2 pear = 6, pear + lemon = 5", "lemon")
  drawn = pupils_sheets(
    7,
    List.filled(3, small) + [board("pear = 2 lemon, 2 pear = apple", "apple", :lemon)],
  )
  expect drawn.size == 2
  expect lines_in(drawn[0])[0] == "Worksheet 7, sheet 1 of 2"
  expect lines_in(drawn[0]).filter(row => row.starts_with("No. ")) == ["No. 1", "No. 2", "No. 3"]
  expect lines_in(drawn[1]) == [
    "Worksheet 7, sheet 2 of 2",
    "Name",
    "These scales balance. Within a riddle, fruits of the same kind weigh the same.",
    "Each riddle has its own weights.",
    "No. 4",
    "How many lemons balance 1 apple?",
    "Answer",
  ]

  expect headings_in(drawn[1]).last_items(3) == ["A", "B", "Question"]

  // There's a blank for the name and for each answer, and a line right across above each riddle.
  expect drawn[0].count("class='blank'") == 4 and drawn[0].count("h1020'/>") == 3
}

// test/printout.py prints them, but only where there's a browser.
test "each of the pupils' sheets asks for paper with no header or footer" {
  drawn = pupils_sheets(7, starts(4, 2, each(false, true)))
  expect drawn.size > 1 and drawn.all(svg => svg.contains(bare_paper.text()))
}

test "any two easy riddles fit on one sheet, even with every pan full" {
  expect starts(12, 0, true).all(start => start.scales.size == 3)
  full = List.filled(each(2, 3), "12 lemon = 12 pear").join(", ")
  expect pupils_sheets(7, List.filled(2, board(full, "lemon"))).size == 1
}

test "the tallest riddle fits on a sheet" {
  full = List.filled(5, "12 lemon = 12 pear").join(", ")
  expect pupils_sheets(7, [board(full, "lemon")]).size == 1
}
