// The pupils' page for a single riddle. It has the riddle's name, to match it with its key.
import ../boards { Board }
import ../handouts { Handout }
import ../words
import ./cards { Card }
import ./drafts { Draft, margin, title }

const columns = 2
const width = drafts.width_for(columns)
const middle = width / 2

const name_blank_length = 260

// With its label, an answer's blank is roughly in the middle of the page.
const answer_blank_x = middle - 40
const answer_blank_length = 170

// There's room to spare on this page, so its cards are taller than they need to be.
const card_headroom = 20

// How far each thing is below the one before it, going by a line's baseline.
const above_premise = 42
const above_scales = 28
const above_question = 60
const above_question_card = 26
const above_answer = 64
const above_extra_question = 70
const above_extra_answer = 60
const above_riddle_name = 50

fn add_heading(edit draft: Draft) {
  draft.write("title", margin, title)
  draft.add_blank("Name", width - margin - name_blank_length, name_blank_length)
  draft.go_down(above_premise)
  draft.write("quiet", margin, "These scales balance. Fruits of the same kind weigh the same.")
}

fn add_scales_and_question(edit draft: Draft, start: Board) {
  var shown = cards.evened(cards.for_pupils(start), card_headroom)
  question = shown.pop() else panic("the question has a card")
  draft.go_down(above_scales)
  draft.add_cards(shown, columns, is_centered: true)
  draft.go_down(above_question)
  draft.write("heading middle", middle, words.question(start))
  draft.go_down(above_question_card)
  draft.add_cards([Card { ..question, label: "" }], columns, is_centered: true)
  draft.go_down(above_answer)
  draft.add_blank("Answer", answer_blank_x, answer_blank_length)
}

// In the first question's bold type, a long one wouldn't fit between the margins.
fn add_extra_question(edit draft: Draft, question: Str) {
  draft.go_down(above_extra_question)
  draft.write("middle", middle, question)
  draft.go_down(above_extra_answer)
  draft.add_blank("Answer", answer_blank_x, answer_blank_length)
}

pub fn draw(handout: Handout) -> Text {
  var draft = Draft { y: drafts.title_baseline }
  add_heading(edit draft)
  add_scales_and_question(edit draft, handout.riddle.start)
  if words.extra_question(handout) is some(question) { add_extra_question(edit draft, question) }
  draft.go_down(above_riddle_name)
  draft.write("small", margin, handout.name)
  draft.finished(title, width)
}
