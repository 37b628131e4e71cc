// Lays out whole pages, as SVG files.
import markup
import ./boards { Board, Step }
import ./handouts { Handout }
import ./pages/cards { Card, Look }
import ./pages/drafts { Draft, margin, title }
import ./sheets { Reader }
import ./words { Answers, Caption }

const riddle_columns = 2
const riddle_width = drafts.width_for(riddle_columns)
const middle = riddle_width / 2

const name_blank_length = 260

// With its label, an answer's blank is roughly in the middle of the page.
const answer_blank_x = middle - 40
const answer_blank_length = 170

// There's room to spare on this page, so its cards are taller than they need to be.
const card_headroom = 20

// How far each thing is below the one before it, going by a line's baseline.
const above_premise = 42
const above_scales = 28
const above_question = 60
const above_question_card = 26
const above_answer = 64
const above_extra_question = 70
const above_extra_answer = 60
const above_riddle_name = 50

fn add_heading(edit draft: Draft) {
  draft.write("title", margin, title)
  draft.add_blank("Name", riddle_width - margin - name_blank_length, name_blank_length)
  draft.go_down(above_premise)
  draft.write("quiet", margin, "These scales balance. Fruits of the same kind weigh the same.")
}

fn add_scales_and_question(edit draft: Draft, start: Board) {
  var shown = cards.evened(cards.for_pupils(start), card_headroom)
  question = shown.pop() else panic("the question has a card")
  draft.go_down(above_scales)
  draft.add_cards(shown, riddle_columns, is_centered: true)
  draft.go_down(above_question)
  draft.write("heading middle", middle, words.question(start))
  draft.go_down(above_question_card)
  draft.add_cards([Card { ..question, label: "" }], riddle_columns, is_centered: true)
  draft.go_down(above_answer)
  draft.add_blank("Answer", answer_blank_x, answer_blank_length)
}

// In the first question's bold type, a long one wouldn't fit between the margins.
fn add_extra_question(edit draft: Draft, question: Str) {
  draft.go_down(above_extra_question)
  draft.write("middle", middle, question)
  draft.go_down(above_extra_answer)
  draft.add_blank("Answer", answer_blank_x, answer_blank_length)
}

// The pupil's page. It has the riddle's name, so that it can be matched with its key.
pub fn riddle_page(handout: Handout) -> Text {
  var draft = Draft { y: drafts.title_baseline }
  add_heading(edit draft)
  add_scales_and_question(edit draft, handout.riddle.start)
  if words.extra_question(handout) is some(question) { add_extra_question(edit draft, question) }
  draft.go_down(above_riddle_name)
  draft.write("small", margin, handout.name)
  draft.finished(title, riddle_width)
}

// As many cards as fit across a sheet of the key.
const key_columns = 3

// How many letters surely fit across the key, in its boldest type.
const caption_letters = 92.0

const below_key_title = 10
const above_caption = 16
const below_caption = 14

// The opening, a step or the answer, which stays whole on one sheet. `notes` go under the cards.
data Part { caption: Caption, cards: List<Card>, notes: List<Text> = [] }

fn add_part(edit draft: Draft, part: Part) {
  draft.go_down(above_caption)
  draft.add_wrapped("heading", margin, caption_letters, part.caption.action)
  draft.add_wrapped("quiet", margin, caption_letters, part.caption.reason)
  draft.go_down(below_caption)
  draft.add_cards(part.cards, key_columns)
  for note in part.notes { draft.add_line("quiet", margin, note) }
}

// Draws the scales, and marks those that took part in the step that led here. Only the opening,
// which has no step, shows the distraction.
fn board_part(caption: Caption, board: Board, step: Step?, distraction: Size?) -> Part {
  var shown = List<Card>()
  for index, scale in board.scales {
    if index == distraction and step is not none { continue }
    look: Look = match step {
      some(taken) if taken.target() == index => :changed
      some(taken) if taken.source() == index => :source
      else => if index == distraction { :spare } else { :plain }
    }

    shown.push(cards.for_scale(index, scale, look))
  }

  look: Look = if step is some(taken) and taken.target() is none { :changed } else { :question }
  shown.push(cards.for_question(board.asked, look))
  Part { caption, cards: cards.evened(shown) }
}

fn key_parts(handout: Handout) -> List<Part> {
  riddle = handout.riddle
  opening = Caption { action: words.question(riddle.start), reason: words.opening(riddle) }
  var parts: List<Part> = [board_part(opening, riddle.start, none, riddle.distraction)]
  for index, step in riddle.steps {
    caption = words.caption(riddle.boards[index], step)
    numbered = Caption { ..caption, action: "{index + 1}. {caption.action}" }
    parts.push(board_part(numbered, riddle.boards[index + 1], step, riddle.distraction))
  }

  parts.push(Part {
    caption: words.conclusion(riddle),
    cards: [cards.for_answer(riddle.solved)],
    notes: words.closing(handout),
  })

  parts
}

fn key_sheet(heading: Str, parts: [Part]) -> Text {
  var draft = Draft { y: drafts.title_baseline }
  draft.write("title", margin, "{title}: the key")
  draft.write("end", Reader.teacher.width - margin, heading)
  draft.go_down(below_key_title)
  for part in parts { add_part(edit draft, part) }
  draft.finished("{title}: the key", Reader.teacher.width)
}

// The teacher's sheets, which redraw the scales after each step. A worksheet's riddle has a number.
pub fn key_sheets(handout: Handout, number: Str? = none) -> List<Text> {
  Handout { name, riddle, .. } = handout
  label = if number is some(shown) { "{shown}: Riddle" } else { "Riddle" }
  parts = key_parts(handout)
  heights = parts.map(part => drafts.height_taken((edit trial) => add_part(edit trial, part)))
  divided = sheets.divide(:teacher, heights, drafts.title_baseline + below_key_title + margin)
  var drawn = List<Text>()
  for index, sheet in divided {
    place = if divided.size > 1 { ", sheet {index + 1} of {divided.size}" } else { "" }
    heading = "{label} {name} ({words.grading(riddle)}){place}"
    drawn.push(key_sheet(heading, parts[sheet.first..sheet.end]))
  }

  drawn
}

// How many letters surely fit across the answers, in an answer's bold type and in a note's plain.
const answer_letters = 92.0
const note_letters = 112.0
const note_indent = 40

const below_answers_title = 10
const above_marking = 24

// A worksheet's answers, on one sheet that's as wide as a key's.
pub fn answers_sheet(answers: Answers) -> Text {
  var draft = Draft { y: drafts.title_baseline }
  draft.write("title", margin, answers.heading)
  draft.go_down(below_answers_title)
  for marking in answers.markings {
    draft.go_down(above_marking)
    draft.add_wrapped("heading", margin, answer_letters, marking.answer)
    for note in marking.notes {
      draft.add_wrapped("", margin + note_indent, note_letters, note)
    }
  }

  draft.finished("{title}: the answers", Reader.teacher.width)
}

const pupil_columns = 2

// A sheet's heading has three lines. Each distance is from one baseline to the next.
const first_baseline = 62
const above_shared_premise = 36
const above_reminder = 28
const heading_height = first_baseline + above_shared_premise + above_reminder
const pupil_blank_length = 320

// A riddle has a line across the sheet, then its number and its question, and then its cards.
const above_divider = 28
const above_number = 34
const question_indent = 110
const above_cards = 16

// An answer's blank is in the right-hand column. It only needs room if a card is there too.
const marked_blank_x = drafts.column_x(1) + 200
const marked_blank_length = 260
const above_blank = 46
const below_blank = 10

// Chromium's own footer has the file's name, which tells the grades and the options. It leaves out
// its header and footer if the page has its own, so this gives it empty ones.
const bare_paper: Html = embed "art/bare_paper.svg"

fn add_pupils_heading(edit draft: Draft, heading: Str) {
  draft.go_down(first_baseline)
  draft.write("heading", margin, heading)
  draft.add_blank("Name", Reader.pupil.width - margin - pupil_blank_length, pupil_blank_length)
  draft.go_down(above_shared_premise)
  premise = "These scales balance. Within a riddle, fruits of the same kind weigh the same."
  draft.write("quiet", margin, premise)
  draft.go_down(above_reminder)
  draft.write("quiet", margin, "Each riddle has its own weights.")
}

fn add_riddle(edit draft: Draft, number: Str, start: Board) {
  draft.go_down(above_divider)
  across = Reader.pupil.width - 2 * margin
  draft.body.push("<path stroke='#26303a' stroke-width='4' d='M{margin} {draft.y}h{across}'/>\n")
  draft.go_down(above_number)
  draft.write("heading", margin, number)
  draft.write("heading", margin + question_indent, words.question(start))
  draft.go_down(above_cards)

  // The cards aren't evened, so that more riddles fit.
  shown = cards.for_pupils(start)
  draft.add_cards(shown, pupil_columns)

  // The blank goes under the question's card if that's on the right, or else level with its foot.
  if shown.size % pupil_columns == 0 {
    draft.go_down(above_blank)
    draft.add_blank("Answer", marked_blank_x, marked_blank_length)
    draft.go_down(below_blank)
  } else {
    raised_by = cards.room_below + drafts.blank_drop
    draft.add_blank("Answer", marked_blank_x, marked_blank_length, raised_by)
  }
}

// A worksheet as the pupils get it. This is only given each riddle's start, so it can't tell them a
// name, the steps or the distraction.
pub fn pupils_sheets(seed: Int, starts: [Board]) -> List<Text> {
  heights = starts.map(start => {
    drafts.height_taken((edit trial) => add_riddle(edit trial, "", start))
  })

  divided = sheets.divide(:pupil, heights, heading_height + margin)
  var drawn = List<Text>()
  for index, sheet in divided {
    var draft = Draft { y: 0 }
    add_pupils_heading(edit draft, "Worksheet {seed}, sheet {index + 1} of {divided.size}")
    for at in sheet.first..sheet.end { add_riddle(edit draft, words.number(at), starts[at]) }
    draft.body.push(bare_paper)
    drawn.push(draft.finished(title, Reader.pupil.width))
  }

  drawn
}
