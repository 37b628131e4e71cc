import ../handouts { plain, with_extra }
import ../maker { Order }
import ../reading { Seen, captions_in, expected_scales, headings_in, lines_in, scales_in }
import ../riddles { Grade, Riddle }
import ./riddle_page

expect drafts.width_for(columns) == width

// The key's sheets as one picture, without the titles of those after the first.
fn whole_key(riddle: Riddle) -> Text {
  drawn = draw(plain(riddle))
  var svg = copy drawn[0]
  for index in 1..drawn.size {
    which_sheet = ", sheet {index + 1} of {drawn.size}</text>"
    svg.add(drawn[index].cut_text(which_sheet).1 else panic("a sheet doesn't say which it is"))
  }

  svg
}

test "the key redraws every scale after each step, and ends with the question's scale level" {
  riddle = maker.make(Order { seed: each(0..5), grade: each(Grade.all) })
  svg = whole_key(riddle)
  solved = Seen { left: riddle.start.asked, right: riddle.solved.right, lean: 0 }
  expect scales_in(svg) == riddle.boards.flat_map(board => expected_scales(board)) + [solved]
  expect svg.count("'card changed'") == riddle.steps.size
  expect svg.count("'card source'") == riddle.steps.count(step => step is :swap(_))
  expect svg.contains(words.conclusion(riddle).action)
}

test "each row of the key has the words for the step that led to it" {
  riddle = maker.make(Order { seed: each(0..5), grade: each(Grade.all) })
  captions = captions_in(whole_key(riddle).replace("&#39;", "'"))
  expect captions.size == riddle.steps.size + 3
  expect captions[0].ends_with("{words.question(riddle.start)} {words.opening(riddle)}")
  for index, step in riddle.steps {
    said = words.caption(riddle.boards[index], step)
    expect captions[index + 1] == "{index + 1}. {said.action} {said.reason}"
  }

  end = words.conclusion(riddle)
  expect captions.last_items(2)
    == ["{end.action} {end.reason}", words.hidden_weights(riddle).join(" ")]
}

test "only the key gives the distraction away" {
  riddle = maker.make(Order { seed: each(0..5), grade: :medium, distraction: true })
  svg = riddle_page.draw(plain(riddle))
  expect scales_in(svg) == expected_scales(riddle.start)
  expect svg.count("'card plain'") == riddle.start.scales.size and not svg.contains("needed")
  expect whole_key(riddle).count("'card spare'") == 1
}

test "the steps redraw every scale but the distraction" {
  riddle = maker.make(Order { seed: each(0..5), grade: each(Grade.all), distraction: true })
  spare = riddle.distraction else panic("no distraction")
  var shown = expected_scales(riddle.start)
  for board in riddle.boards[1..] {
    var redrawn = expected_scales(board)
    _ = redrawn.remove(spare)
    shown.append(redrawn)
  }

  expect scales_in(whole_key(riddle))[..shown.size] == shown
}

// test/view.py measures the real letters, but only where there's a browser. A caption's bold type
// is 24 high, and a letter is taken to be two thirds as wide. The margins leave 1,540.
test "a long caption is wrapped to stay inside the side margins" {
  riddle = maker.make(Order { seed: 2563, grade: :hard })
  expect words.caption(riddle.boards[2], riddle.steps[2]).action.size * 16 > 1540
  for heading in headings_in(whole_key(riddle)) { expect heading.size * 16 <= 1540 }
}

test "a numbered key has its number on every sheet, and is otherwise the same" {
  riddle = maker.make(Order { seed: 2563, grade: :hard })
  unnumbered = draw(plain(riddle))
  expect unnumbered.size == 2
  expect draw(plain(riddle), "No. 3")
    == unnumbered.map(sheet => sheet.replace(">Riddle name ", ">No. 3: Riddle name "))
  expect unnumbered.all(sheet => sheet.count(">Riddle name ") == 1)
}

test "the extra answer is the last line of the key's last sheet, and adds no picture" {
  (order, last_line) = each(
    (Order { seed: 7, grade: :easy }, "Extra answer: 1 banana and 4 pears balance a weight of 30."),
    (
      Order { seed: 8, grade: :hard },
      "Extra answer: 1 pear, 1 pineapple and 4 watermelons balance a weight of 44.",
    ),
    (Order { seed: 13, grade: :medium }, "This riddle has no extra question."),
  )

  handout = with_extra(order)
  usual = draw(plain(handout.riddle))
  drawn = draw(handout)
  expect drawn.flat_map(svg => lines_in(svg)) == usual.flat_map(svg => lines_in(svg)) + [last_line]
  expect drawn.flat_map(svg => scales_in(svg)) == usual.flat_map(svg => scales_in(svg))
}
