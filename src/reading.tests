// Reads the scales back out of a picture, as someone who counts what's drawn would.
import ./boards { Board }
import ./pans { Pan, Thing }

// `lean` is how much lower the left pan is than the right.
pub data Seen { left: Pan, right: Pan, lean: Int }

// The scales that a picture of this board should show, with the question's last.
pub fn expected_scales(board: Board) -> List<Seen> {
  board.scales.map(scale => Seen { left: scale.left, right: scale.right, lean: 0 })
    + [Seen { left: board.asked, right: Pan.empty(), lean: 34 }]
}

fn between(text: Str, before: Str, after: Str) -> Str {
  (_, some(rest)) = text.cut_text(before) else panic("not in the picture")
  rest.cut_text(after).0
}

fn number(text: Str) -> Int { text.to_int() else panic("not a number") }

fn position(piece: Str) -> (Int, Int) {
  (number(between(piece, " x='", "'")), number(between(piece, " y='", "'")))
}

// A piece can't be counted if it's off the dish, or if one that's drawn later is in front of it.
fn is_in_view(piece: Str, later: [Str]) -> Bool {
  (x, y) = position(piece)
  x.abs() <= 88 and y <= 0 and later.all(other => {
    (other_x, other_y) = position(other)
    (x - other_x).abs() >= 40 or (y - other_y).abs() >= 43
  })
}

// Returns what can be seen on the pan, and how far down the page it is.
fn read_pan(markup: Str) -> (Pan, Int) {
  var counts = [0; pans.kind_count]
  pieces = markup.split_text("<use href='#")[1..]
  for index, piece in pieces {
    if not is_in_view(piece, pieces[index + 1..]) { continue }
    thing = Thing.from_name(piece.cut('\'').0) else panic("no such thing")
    counts[Int(thing)] += if thing is :unit {
      number(between(piece[piece.find('/') else 0..], "'>", "<"))
    } else {
      1
    }
  }

  depth = between(between(markup, "translate(", "'"), " ", ")")
  (Pan.of(counts) else panic("too much for a pan"), number(depth))
}

pub fn scales_in(svg: Str) -> List<Seen> {
  svg.split_text("<g class='scale'>")[1..].map(markup => {
    [_, first, second] = markup.cut_text("class='pivot'").0.split_text("<g class='pan'") else {
      panic("a scale has two pans")
    }

    (left, left_depth) = read_pan(first)
    (right, right_depth) = read_pan(second)
    Seen { left, right, lean: left_depth - right_depth }
  })
}

// Returns the words above each of a key's pictures, and then those below the last.
pub fn captions_in(svg: Str) -> List<Text> {
  captions = svg.split_text("<rect class='card ").map(section => {
    after_card = section.split_text("</g>").last() else panic("splitting leaves a part")
    after_card.split_text("<text ")[1..].map(text => between(text, ">", "<")).join(" ")
  })

  captions.filter(caption => not caption.is_empty())
}

// Returns each line that's in a caption's bold type.
pub fn headings_in(svg: Str) -> List<Text> {
  svg.split_text("<text class='heading'")[1..].map(text => between(text, ">", "<"))
}

// Returns each line that isn't on a card, from the top.
pub fn lines_in(svg: Str) -> List<Text> {
  var lines = List<Text>(), is_in_card = false
  for row in svg.lines() {
    if row.starts_with("<g transform=") { is_in_card = true }
    if row == "</g>" { is_in_card = false }
    if is_in_card or not row.starts_with("<text ") { continue }
    lines.push(between(row, ">", "<").replace("&#39;", "'"))
  }

  lines
}

pub fn height_of(svg: Str) -> Int {
  number(between(between(svg, "viewBox='0 0 ", "'"), " ", "'"))
}
