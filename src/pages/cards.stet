// A card is a scale in a frame, with a label above it.
import markup
import ../boards { Board, Scale }
import ../drawing
import ../pans { Pan }
import ../words

pub const width = 500

// The room on a card above its scale, for the label, and below it.
const room_above = 26
pub const room_below = 16

// The label is in the top left corner, and the look's note is in the top right.
const inset = 16
const label_baseline = 33
const note_baseline = 31

const question_label = "Question"

// How a card is colored. Each is a class in the style sheet.
pub table Look | note: Str {
  plain        | ""
  question     | ""
  changed      | "changed"
  source       | "used for the swap"
  spare        | "not needed"
  solved       | ""
}

// `min_height` is at least what its own scale needs. It may be drawn taller, to match its row.
pub data Card { label: Text, look: Look, picture: Html, min_height: Int }

fn height_for(loads: [Pan]) -> Int { room_above + drawing.scale_height(loads) + room_below }

fn level(label: Str, look: Look, scale: Scale) -> Card {
  min_height = height_for([scale.left, scale.right])
  Card { label, look, picture: drawing.level_scale(scale), min_height }
}

pub fn for_scale(index: Size, scale: Scale, look: Look = :plain) -> Card {
  level(words.letter(index), look, scale)
}

pub fn for_question(asked: Pan, look: Look = :question) -> Card {
  picture = drawing.question_scale(asked)
  Card { label: question_label, look, picture, min_height: height_for([asked]) }
}

// The question's scale, with its empty pan filled.
pub fn for_answer(solved: Scale) -> Card { level(question_label, :solved, solved) }

// A riddle as the pupils see it, with nothing marked. The question's card is the last.
pub fn for_pupils(start: Board) -> List<Card> {
  scales = List.filled_by(start.scales.size, index => for_scale(index, start.scales[index]))
  scales + [for_question(start.asked)]
}

pub fn tallest(cards: [Card]) -> Int {
  cards.map(card => card.min_height).max() else panic("there's always a card")
}

// Makes them all as tall as the tallest, and then adds `headroom` above each scale.
pub fn evened(take cards: List<Card>, headroom: Int = 0) -> List<Card> {
  height = tallest(cards) + headroom
  for edit card in cards { card.min_height = height }
  cards
}

pub fn Card.drawn(self, x: Int, y: Int, height: Int) -> Html {
  """
    <g transform='translate({x} {y})'>
    <rect class='card {@look.name}' width='{width}' height='{height}' rx='16'/>
    <text class='heading' x='{inset}' y='{label_baseline}'>{@label}</text>
    <text class='quiet end' x='{width - inset}' y='{note_baseline}'>{@look.note}</text>
    <g transform='translate({width / 2} {height - room_below})'>{@picture}</g>
    </g>

    """
}
