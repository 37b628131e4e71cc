// What every kind of page is laid out with. Lengths are in the pictures' own units.
import markup
import unicode/wrapping
import ../drawing
import ./cards { Card }

const style: Html = embed "../art/style.svg"
pub const title = "Fruit on the Scales"

pub const margin = 40
pub const title_baseline = 80
const line_spacing = 30
const card_gap = 20

// A blank starts this far after its label, and is this far below the label's baseline.
const blank_gap = 10
pub const blank_drop = 2

// The width of a page that has room for so many cards across it.
pub fn width_for(columns: Size) -> Int { column_x(columns) - card_gap + margin }

pub fn column_x(column: Size) -> Int { margin + column * (cards.width + card_gap) }

// A page that's being filled from the top. `y` is how far down it has got.
pub data Draft { body: List<Html> = [], y: Int }

pub fn Draft.go_down(edit self, distance: Int) { @y += distance }

// Writes with its baseline at `y`, and stays there.
pub fn Draft.write(edit self, class: Str, x: Int, text: Str) {
  @body.push(lettering(class, x, @y, text))
}

fn lettering(class: Str, x: Int, y: Int, text: Str) -> Html {
  "<text class='{class}' x='{x}' y='{y}'>{text}</text>\n"
}

// Adds a line to write on, which starts at `x`, with its label before it. This stays at `y` too.
pub fn Draft.add_blank(edit self, label: Str, x: Int, length: Int, raised_by: Int = 0) {
  baseline = @y - raised_by
  @body.push(lettering("end", x - blank_gap, baseline, label))
  @body.push("<path class='blank' d='M{x} {baseline + blank_drop}h{length}'/>\n")
}

// Goes down a line, and writes there.
pub fn Draft.add_line(edit self, class: Str, x: Int, text: Str) {
  @go_down(line_spacing)
  @write(class, x, text)
}

// Adds as many lines as it takes, with at most `letters` on each.
pub fn Draft.add_wrapped(edit self, class: Str, x: Int, letters: F64, text: Str) {
  for line in wrapping.at_spaces(text, letters, word => F64(word.size)) {
    @add_line(class, x, line)
  }
}

// Adds rows of cards, each as tall as its tallest, and goes down to the bottom of the last.
pub fn Draft.add_cards(edit self, shown: [Card], columns: Size, is_centered: Bool = false) {
  for index, row in shown.chunks(columns) {
    if index > 0 { @go_down(card_gap) }
    indent = if is_centered { (width_for(columns) - width_for(row.size)) / 2 } else { 0 }
    height = cards.tallest(row)
    for column, card in row {
      @body.push(card.drawn(indent + column_x(column), @y, height))
    }

    @go_down(height)
  }
}

// Returns the SVG file. It has no size of its own, so it's fitted to the window or the paper.
pub fn Draft.finished(self, window_title: Str, width: Int) -> Text {
  height = @y + margin
  svg: Html = """
    <svg xmlns='http://www.w3.org/2000/svg' viewBox='0 0 {width} {height}' preserveAspectRatio='xMidYMin'>
    <title>{window_title}</title>
    {style}{drawing.artwork}<rect width='{width}' height='{height}' fill='#fff'/>
    {Html.join(@body)}</svg>

    """
  svg.xml()
}

// Returns how much of a page `add` takes, by trying it on one that's thrown away.
pub fn height_taken(add: fn(edit Draft)) -> Size {
  var trial = Draft { y: 0 }
  add(edit trial)
  trial.y
}
