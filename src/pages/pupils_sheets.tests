import ../notation { board }
import ../reading { expected_scales, headings_in, height_of, lines_in, scales_in }
import ../worksheets { Mix, Plan }

expect drafts.width_for(columns) == width

fn starts(easy: Int, medium: Int, distraction: Bool) -> List<Board> {
  plan = Plan { mix: Mix { easy, medium, hard: 0 }, seed: 7, distraction }
  worksheets.choose(plan).map(entry => entry.riddle.start)
}

test "the pupils' sheets show each riddle's scales and question, in order" {
  shown = starts(4, 2, each(false, true))
  drawn = draw(7, shown)
  expect drawn.flat_map(svg => scales_in(svg)) == shown.flat_map(start => expected_scales(start))
  expect drawn.size > 1 and drawn.all(svg => height_of(svg) <= Reader.pupil.max_height)
}

test "a pupils' sheet has a heading, whole riddles and no other words" {
  small = board("2 pear = 6, pear + lemon = 5", "lemon")
  drawn =
    draw(7, List.filled(3, small) + [board("pear = 2 lemon, 2 pear = apple", "apple", :lemon)])
  expect drawn.size == 2
  expect lines_in(drawn[0])[0] == "Worksheet 7, sheet 1 of 2"
  expect lines_in(drawn[0]).filter(row => row.starts_with("No. ")) == ["No. 1", "No. 2", "No. 3"]
  expect lines_in(drawn[1]) == [
    "Worksheet 7, sheet 2 of 2",
    "Name",
    "These scales balance. Within a riddle, fruits of the same kind weigh the same.",
    "Each riddle has its own weights.",
    "No. 4",
    "How many lemons balance 1 apple?",
    "Answer",
  ]

  expect headings_in(drawn[1]).last_items(3) == ["A", "B", "Question"]

  // There's a blank for the name and for each answer, and a line right across above each riddle.
  expect drawn[0].count("class='blank'") == 4 and drawn[0].count("h1020'/>") == 3
}

// test/printout.py prints them, but only where there's a browser.
test "each of the pupils' sheets asks for paper with no header or footer" {
  drawn = draw(7, starts(4, 2, each(false, true)))
  expect drawn.size > 1 and drawn.all(svg => svg.contains(bare_paper.text()))
}

test "any two easy riddles fit on one sheet, even with every pan full" {
  expect starts(12, 0, true).all(start => start.scales.size == 3)
  full = List.filled(each(2, 3), "12 lemon = 12 pear").join(", ")
  expect draw(7, List.filled(2, board(full, "lemon"))).size == 1
}

test "the tallest riddle fits on a sheet" {
  full = List.filled(5, "12 lemon = 12 pear").join(", ")
  expect draw(7, [board(full, "lemon")]).size == 1
}
