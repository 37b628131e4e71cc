// A worksheet's answers, on one sheet that's as wide as a key's.
import ../sheets { Reader }
import ../words { Answers }
import ./drafts { Draft, margin, title }

// How many letters surely fit across the answers, in an answer's bold type and in a note's plain.
const answer_letters = 92.0
const note_letters = 112.0
const note_indent = 40

const below_title = 10
const above_marking = 24

pub fn draw(answers: Answers) -> Text {
  var draft = Draft { y: drafts.title_baseline }
  draft.write("title", margin, answers.heading)
  draft.go_down(below_title)
  for marking in answers.markings {
    draft.go_down(above_marking)
    draft.add_wrapped("heading", margin, answer_letters, marking.answer)
    for note in marking.notes {
      draft.add_wrapped("", margin + note_indent, note_letters, note)
    }
  }

  draft.finished("{title}: the answers", Reader.teacher.width)
}
