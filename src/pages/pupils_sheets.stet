// A worksheet as the pupils get it, on as many sheets as that takes.
import markup
import ../boards { Board }
import ../sheets { Reader }
import ../words
import ./cards
import ./drafts { Draft, margin, title }

const width = Reader.pupil.width
const columns = 2

// A sheet's heading has three lines. Each distance is from one baseline to the next.
const first_baseline = 62
const above_premise = 36
const above_reminder = 28
const heading_height = first_baseline + above_premise + above_reminder
const name_blank_length = 320

// A riddle has a line across the sheet, then its number and its question, and then its cards.
const above_divider = 28
const above_number = 34
const question_indent = 110
const above_cards = 16

// An answer's blank is in the right-hand column. It only needs room if a card is there too.
const answer_blank_x = drafts.column_x(1) + 200
const answer_blank_length = 260
const above_blank = 46
const below_blank = 10

// Chromium's own footer has the file's name, which tells the grades and the options. It leaves out
// its header and footer if the page has its own, so this gives it empty ones.
const bare_paper: Html = embed "../art/bare_paper.svg"

fn add_heading(edit draft: Draft, heading: Str) {
  draft.go_down(first_baseline)
  draft.write("heading", margin, heading)
  draft.add_blank("Name", width - margin - name_blank_length, name_blank_length)
  draft.go_down(above_premise)
  premise = "These scales balance. Within a riddle, fruits of the same kind weigh the same."
  draft.write("quiet", margin, premise)
  draft.go_down(above_reminder)
  draft.write("quiet", margin, "Each riddle has its own weights.")
}

fn add_riddle(edit draft: Draft, number: Str, start: Board) {
  draft.go_down(above_divider)
  across = width - 2 * margin
  draft.body.push("<path stroke='#26303a' stroke-width='4' d='M{margin} {draft.y}h{across}'/>\n")
  draft.go_down(above_number)
  draft.write("heading", margin, number)
  draft.write("heading", margin + question_indent, words.question(start))
  draft.go_down(above_cards)

  // The cards aren't evened, so that more riddles fit.
  shown = cards.for_pupils(start)
  draft.add_cards(shown, columns)

  // The blank goes under the question's card if that's on the right, or else level with its foot.
  if shown.size % columns == 0 {
    draft.go_down(above_blank)
    draft.add_blank("Answer", answer_blank_x, answer_blank_length)
    draft.go_down(below_blank)
  } else {
    raised_by = cards.room_below + drafts.blank_drop
    draft.add_blank("Answer", answer_blank_x, answer_blank_length, raised_by)
  }
}

// This is only given each riddle's start, so it can't tell the pupils a name, the steps or the
// distraction.
pub fn draw(seed: Int, starts: [Board]) -> List<Text> {
  heights = starts.map(start => {
    drafts.height_taken((edit trial) => add_riddle(edit trial, "", start))
  })

  divided = sheets.divide(:pupil, heights, heading_height + margin)
  var drawn = List<Text>()
  for index, sheet in divided {
    var draft = Draft { y: 0 }
    add_heading(edit draft, "Worksheet {seed}, sheet {index + 1} of {divided.size}")
    for at in sheet.first..sheet.end { add_riddle(edit draft, words.number(at), starts[at]) }
    draft.body.push(bare_paper)
    drawn.push(draft.finished(title, width))
  }

  drawn
}
