// Lays out whole pages, as SVG files.
import markup
import ./boards { Board }
import ./drawing
import ./riddles { Riddle }
import ./words

const style: Html = embed "art/style.svg"
const title = "Fruit on the Scales"

const margin = 40
const gap = 20
const card_width = 500

// The room on a card above its scale, for the label, and below it.
const card_top = 26
const card_bottom = 16

// How a card is colored. Each is a class in the style sheet.
type Look = plain | question

// A scale in a frame.
data Card { label: Text, look: Look, picture: Html }

fn placed(card: Card, x: Int, y: Int, height: Int) -> Html {
  """
    <g transform='translate({x} {y})'>
    <rect class='card {card.look.name}' width='{card_width}' height='{height}' rx='16'/>
    <text class='heading' x='16' y='33'>{card.label}</text>
    <g transform='translate({card_width / 2} {height - card_bottom})'>{card.picture}</g>
    </g>

    """
}

fn line(class: Str, x: Int, y: Int, text: Str) -> Html {
  "<text class='{class}' x='{x}' y='{y}'>{text}</text>\n"
}

fn page_width(columns: Int) -> Int { 2 * margin + columns * (card_width + gap) - gap }

fn card_x(column: Int) -> Int { margin + column * (card_width + gap) }

fn card_height(board: Board) -> Int {
  loads = board.scales.flat_map(scale => [scale.left, scale.right])
  card_top + drawing.scale_height(loads + [board.asked]) + card_bottom
}

// The page has no size of its own, so it's fitted to the window or the paper.
fn page(name: Str, width: Int, height: Int, body: [Html]) -> Text {
  svg: Html = """
    <svg xmlns='http://www.w3.org/2000/svg' viewBox='0 0 {width} {height}' preserveAspectRatio='xMidYMin'>
    <title>{name}</title>
    {style}{drawing.artwork}<rect width='{width}' height='{height}' fill='#fff'/>
    {Html.join(body)}</svg>

    """
  svg.xml()
}

// The pupil's page. `name` says which riddle it is, so that it can be matched with its key.
pub fn riddle_page(riddle: Riddle, name: Str) -> Text {
  width = page_width(2)
  middle = width / 2
  height = card_height(riddle.start) + gap
  var body: List<Html> = [
    line("title", margin, 80, title),
    line("end", width - margin - 270, 80, "Name"),
    "<path class='blank' d='M{width - margin - 260} 82h260'/>\n",
    line("quiet", margin, 122, "These scales balance. Fruits of the same kind weigh the same."),
  ]

  scales = riddle.start.scales
  var y = 150
  for index, scale in scales {
    is_alone = index % 2 == 0 and index == scales.size - 1
    x = if is_alone { middle - card_width / 2 } else { card_x(index % 2) }
    card = Card { label: words.letter(index), look: :plain, picture: drawing.level_scale(scale) }
    body.push(placed(card, x, y, height))
    if index % 2 == 1 or is_alone { y += height + gap }
  }

  body.push(line("heading middle", middle, y + 40, words.question(riddle.start)))
  y += 66
  card = Card { label: "", look: :question, picture: drawing.question_scale(riddle.start.asked) }
  body.push(placed(card, middle - card_width / 2, y, height))
  y += height + 64
  body.push(line("end", middle - 50, y, "Answer"))
  body.push("<path class='blank' d='M{middle - 40} {y + 2}h170'/>\n")
  body.push(line("small", margin, y + 50, name))
  page(title, width, y + 50 + margin, body)
}
