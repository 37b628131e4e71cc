// Lays out whole pages, as SVG files.
import markup
import unicode/wrapping
import ./boards { Board, Step }
import ./drawing
import ./handouts { Handout }
import ./pages/cards { Card, Look }
import ./sheets { Reader }
import ./words { Answers, Caption }

const style: Html = embed "art/style.svg"
const title = "Fruit on the Scales"

const margin = 40
const gap = 20

fn line(class: Str, x: Int, y: Int, text: Str) -> Html {
  "<text class='{class}' x='{x}' y='{y}'>{text}</text>\n"
}

fn blank(x: Int, y: Int, length: Int) -> Html { "<path class='blank' d='M{x} {y}h{length}'/>\n" }

fn page_width(columns: Int) -> Int { 2 * margin + columns * (cards.width + gap) - gap }

fn card_x(column: Int) -> Int { margin + column * (cards.width + gap) }

// The page has no size of its own, so it's fitted to the window or the paper.
fn page(name: Str, width: Int, height: Int, body: [Html]) -> Text {
  svg: Html = """
    <svg xmlns='http://www.w3.org/2000/svg' viewBox='0 0 {width} {height}' preserveAspectRatio='xMidYMin'>
    <title>{name}</title>
    {style}{drawing.artwork}<rect width='{width}' height='{height}' fill='#fff'/>
    {Html.join(body)}</svg>

    """
  svg.xml()
}

fn answer_blank(middle: Int, y: Int) -> List<Html> {
  [line("end", middle - 50, y, "Answer"), blank(middle - 40, y + 2, 170)]
}

// The pupil's page. It has the riddle's name, so that it can be matched with its key.
pub fn riddle_page(handout: Handout) -> Text {
  Handout { name, riddle, .. } = handout
  width = page_width(2)
  middle = width / 2
  shown = cards.for_pupils(riddle.start)
  height = cards.tallest(shown) + gap
  var body: List<Html> = [
    line("title", margin, 80, title),
    line("end", width - margin - 270, 80, "Name"),
    blank(width - margin - 260, 82, 260),
    line("quiet", margin, 122, "These scales balance. Fruits of the same kind weigh the same."),
  ]

  scales = riddle.start.scales
  var y = 150
  for index in 0..scales.size {
    is_alone = index % 2 == 0 and index == scales.size - 1
    x = if is_alone { middle - cards.width / 2 } else { card_x(index % 2) }
    body.push(shown[index].drawn(x, y, height))
    if index % 2 == 1 or is_alone { y += height + gap }
  }

  body.push(line("heading middle", middle, y + 40, words.question(riddle.start)))
  y += 66
  body.push(Card { ..shown[scales.size], label: "" }.drawn(middle - cards.width / 2, y, height))
  y += height + 64
  body.append(answer_blank(middle, y))
  if words.extra_question(handout) is some(extra) {
    // In the first question's bold type, a long one wouldn't fit between the margins.
    body.push(line("middle", middle, y + 70, extra))
    y += 130
    body.append(answer_blank(middle, y))
  }

  body.push(line("small", margin, y + 50, name))
  page(title, width, y + 50 + margin, body)
}

// As many cards as fit across a sheet of the key.
const key_columns = 3

// How many letters surely fit across the key, in its boldest type.
const caption_letters = 92.0

// The same for a note in a worksheet's answers, which is indented and in plain type.
const note_letters = 112.0
const note_indent = 40

// The room that a sheet's title takes.
const key_top = 90

// The opening, a step or the answer, which stays whole on one sheet. `notes` go under the cards.
data Part { caption: Caption, cards: List<Card>, notes: List<Text> = [] }

// A sheet that's being filled from the top. `y` is where the next thing goes.
type Draft { body: List<Html> = [], y: Int }

fn Draft.add_wrapped(edit self, class: Str, x: Int, letters: F64, text: Str) {
  for row in wrapping.at_spaces(text, letters, word => F64(word.size)) {
    @y += 30
    @body.push(line(class, x, @y, row))
  }
}

fn Draft.add_caption(edit self, caption: Caption) {
  @y += 16
  @add_wrapped("heading", margin, caption_letters, caption.action)
  @add_wrapped("quiet", margin, caption_letters, caption.reason)
  @y += 14
}

fn Draft.add_cards(edit self, shown: [Card], columns: Size) {
  for index, row in shown.chunks(columns) {
    if index > 0 { @y += gap }
    height = cards.tallest(row)
    for column, card in row { @body.push(card.drawn(card_x(column), @y, height)) }
    @y += height
  }
}

fn Draft.add(edit self, part: Part) {
  @add_caption(part.caption)
  @add_cards(part.cards, key_columns)
  for note in part.notes {
    @y += 30
    @body.push(line("quiet", margin, @y, note))
  }
}

fn Part.height(self) -> Size {
  var trial = Draft { y: 0 }
  trial.add(self)
  trial.y
}

// Draws the scales, and marks those that took part in the step that led here. Only the opening,
// which has no step, shows the distraction.
fn board_part(caption: Caption, board: Board, step: Step?, distraction: Size?) -> Part {
  var shown = List<Card>()
  for index, scale in board.scales {
    if index == distraction and step is not none { continue }
    look: Look = match step {
      some(taken) if taken.target() == index => :changed
      some(taken) if taken.source() == index => :source
      else => if index == distraction { :spare } else { :plain }
    }

    shown.push(cards.for_scale(index, scale, look))
  }

  look: Look = if step is some(taken) and taken.target() is none { :changed } else { :question }
  shown.push(cards.for_question(board.asked, look))
  Part { caption, cards: cards.evened(shown) }
}

fn key_parts(handout: Handout) -> List<Part> {
  riddle = handout.riddle
  opening = Caption { action: words.question(riddle.start), reason: words.opening(riddle) }
  var parts: List<Part> = [board_part(opening, riddle.start, none, riddle.distraction)]
  for index, step in riddle.steps {
    caption = words.caption(riddle.boards[index], step)
    numbered = Caption { ..caption, action: "{index + 1}. {caption.action}" }
    parts.push(board_part(numbered, riddle.boards[index + 1], step, riddle.distraction))
  }

  parts.push(Part {
    caption: words.conclusion(riddle),
    cards: [cards.for_answer(riddle.solved)],
    notes: words.closing(handout),
  })

  parts
}

fn key_sheet(heading: Str, parts: [Part]) -> Text {
  var draft = Draft { y: key_top }
  draft.body.push(line("title", margin, 80, "{title}: the key"))
  draft.body.push(line("end", Reader.teacher.width - margin, 80, heading))
  for part in parts { draft.add(part) }
  page("{title}: the key", Reader.teacher.width, draft.y + margin, draft.body)
}

// The teacher's sheets, which redraw the scales after each step. A worksheet's riddle has a number.
pub fn key_sheets(handout: Handout, number: Str? = none) -> List<Text> {
  Handout { name, riddle, .. } = handout
  label = if number is some(shown) { "{shown}: Riddle" } else { "Riddle" }
  parts = key_parts(handout)
  divided = sheets.divide(:teacher, parts.map(part => part.height()), key_top + margin)
  var drawn = List<Text>()
  for index, sheet in divided {
    place = if divided.size > 1 { ", sheet {index + 1} of {divided.size}" } else { "" }
    heading = "{label} {name} ({words.grading(riddle)}){place}"
    drawn.push(key_sheet(heading, parts[sheet.first..sheet.end]))
  }

  drawn
}

// A worksheet's answers, on one sheet that's as wide as a key's.
pub fn answers_sheet(answers: Answers) -> Text {
  var draft = Draft { y: key_top }
  draft.body.push(line("title", margin, 80, answers.heading))
  for marking in answers.markings {
    draft.y += 24
    draft.add_wrapped("heading", margin, caption_letters, marking.answer)
    for note in marking.notes {
      draft.add_wrapped("", margin + note_indent, note_letters, note)
    }
  }

  page("{title}: the answers", Reader.teacher.width, draft.y + margin, draft.body)
}

const pupil_columns = 2

// The room that the heading of a pupils' sheet takes.
const pupil_top = 126

// Chromium's own footer has the file's name, which tells the grades and the options. It leaves out
// its header and footer if the page has its own, so this gives it empty ones.
const bare_paper: Html = embed "art/bare_paper.svg"

// A riddle on a worksheet, under a line that sets it apart.
fn Draft.add_riddle(edit self, number: Str, board: Board) {
  @y += 28
  across = Reader.pupil.width - 2 * margin
  @body.push("<path stroke='#26303a' stroke-width='4' d='M{margin} {@y}h{across}'/>\n")
  @body.push(line("heading", margin, @y + 34, number))
  @body.push(line("heading", margin + 110, @y + 34, words.question(board)))
  @y += 30

  // Each row is only as tall as its own need, so that more riddles fit.
  shown = cards.for_pupils(board)
  @y += gap
  @add_cards(shown, pupil_columns)

  // The answer goes beside the question's card, or under it if that's on the right.
  is_below = shown.size % pupil_columns == 0
  y = if is_below { @y + 48 } else { @y - cards.room_below }
  @body.push(line("end", card_x(1) + 190, y - 2, "Answer"))
  @body.push(blank(card_x(1) + 200, y, 260))
  if is_below { @y = y + 8 }
}

fn riddle_height(board: Board) -> Size {
  var trial = Draft { y: 0 }
  trial.add_riddle("", board)
  trial.y
}

fn pupils_heading(place: Str) -> List<Html> {
  right = Reader.pupil.width - margin
  [
    line("heading", margin, 62, place),
    line("end", right - 330, 62, "Name"),
    blank(right - 320, 64, 320),
    line(
      "quiet",
      margin,
      98,
      "These scales balance. Within a riddle, fruits of the same kind weigh the same.",
    ),
    line("quiet", margin, pupil_top, "Each riddle has its own weights."),
  ]
}

// A worksheet as the pupils get it. This is only given each riddle's start, so it can't tell them a
// name, the steps or the distraction.
pub fn pupils_sheets(seed: Int, starts: [Board]) -> List<Text> {
  divided = sheets.divide(:pupil, starts.map(board => riddle_height(board)), pupil_top + margin)
  var drawn = List<Text>()
  for index, sheet in divided {
    heading = pupils_heading("Worksheet {seed}, sheet {index + 1} of {divided.size}")
    var draft = Draft { body: heading, y: pupil_top }
    for at in sheet.first..sheet.end { draft.add_riddle(words.number(at), starts[at]) }
    draft.body.push(bare_paper)
    drawn.push(page(title, Reader.pupil.width, draft.y + margin, draft.body))
  }

  drawn
}
