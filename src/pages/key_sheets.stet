// The teacher's key, which redraws the scales after each step, on as many sheets as that takes.
import ../boards { Board, Step }
import ../handouts { Handout }
import ../sheets { Reader }
import ../words { Caption }
import ./cards { Card, Look }
import ./drafts { Draft, margin, title }

const width = Reader.teacher.width
const columns = 3

// How many letters surely fit across the key, in its boldest type.
const caption_letters = 92.0

const below_title = 10
const above_caption = 16
const below_caption = 14

// The opening, a step or the answer, which stays whole on one sheet. `notes` go under the cards.
data Part { caption: Caption, cards: List<Card>, notes: List<Text> = [] }

fn add_part(edit draft: Draft, part: Part) {
  draft.go_down(above_caption)
  draft.add_wrapped("heading", margin, caption_letters, part.caption.action)
  draft.add_wrapped("quiet", margin, caption_letters, part.caption.reason)
  draft.go_down(below_caption)
  draft.add_cards(part.cards, columns)
  for note in part.notes { draft.add_line("quiet", margin, note) }
}

// Draws the scales, and marks those that took part in the step that led here. Only the opening,
// which has no step, shows the distraction.
fn board_part(caption: Caption, board: Board, step: Step?, distraction: Size?) -> Part {
  var shown = List<Card>()
  for index, scale in board.scales {
    if index == distraction and step is not none { continue }
    look: Look = match step {
      some(taken) if taken.target() == index => :changed
      some(taken) if taken.source() == index => :source
      else => if index == distraction { :spare } else { :plain }
    }

    shown.push(cards.for_scale(index, scale, look))
  }

  look: Look = if step is some(taken) and taken.target() is none { :changed } else { :question }
  shown.push(cards.for_question(board.asked, look))
  Part { caption, cards: cards.evened(shown) }
}

fn parts_of(handout: Handout) -> List<Part> {
  riddle = handout.riddle
  opening = Caption { action: words.question(riddle.start), reason: words.opening(riddle) }
  var parts: List<Part> = [board_part(opening, riddle.start, none, riddle.distraction)]
  for index, step in riddle.steps {
    caption = words.caption(riddle.boards[index], step)
    numbered = Caption { ..caption, action: "{index + 1}. {caption.action}" }
    parts.push(board_part(numbered, riddle.boards[index + 1], step, riddle.distraction))
  }

  parts.push(Part {
    caption: words.conclusion(riddle),
    cards: [cards.for_answer(riddle.solved)],
    notes: words.closing(handout),
  })

  parts
}

fn draw_sheet(heading: Str, parts: [Part]) -> Text {
  var draft = Draft { y: drafts.title_baseline }
  draft.write("title", margin, "{title}: the key")
  draft.write("end", width - margin, heading)
  draft.go_down(below_title)
  for part in parts { add_part(edit draft, part) }
  draft.finished("{title}: the key", width)
}

// A worksheet's riddle has a number.
pub fn draw(handout: Handout, number: Str? = none) -> List<Text> {
  Handout { name, riddle, .. } = handout
  label = if number is some(shown) { "{shown}: Riddle" } else { "Riddle" }
  parts = parts_of(handout)
  heights = parts.map(part => drafts.height_taken((edit trial) => add_part(edit trial, part)))
  divided = sheets.divide(:teacher, heights, drafts.title_baseline + below_title + margin)
  var drawn = List<Text>()
  for index, sheet in divided {
    which_sheet = if divided.size > 1 { ", sheet {index + 1} of {divided.size}" } else { "" }
    heading = "{label} {name} ({words.grading(riddle)}){which_sheet}"
    drawn.push(draw_sheet(heading, parts[sheet.first..sheet.end]))
  }

  drawn
}
