import ./maker { Order }
import ./pans { Pan }
import ./reading { Seen, scales_in }
import ./riddles { Grade }

// The scales that a picture of this board should show, with the question's last.
fn expected(board: Board) -> List<Seen> {
  board.scales.map(scale => Seen { left: scale.left, right: scale.right, lean: 0 })
    + [Seen { left: board.asked, right: Pan.empty(), lean: 34 }]
}

test "the pupil's page shows the scales and the question, and not the answer" {
  riddle = maker.make(Order { seed: each(0..5), grade: each(Grade.all) })
  svg = riddle_page(riddle, "name")
  expect scales_in(svg) == expected(riddle.start)
  expect svg.contains(words.question(riddle.start))
  expect not svg.contains(words.answer(riddle)) and not svg.contains("Hidden")
}
