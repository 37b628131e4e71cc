// Pictures of pans and scales. A scale's origin is the middle of its foot, on the ground.
import markup
import ./boards { Scale }
import ./pans { Pan, Thing, pieces_in }

// Defines a picture for each Thing, whose id is the Thing's name.
pub const artwork: Html = embed "art/fruit.svg"

const piece_width = 41
const row_height = 43
const row_sizes = [5, 4, 3]  // These add up to `pans.max_pieces`.

const arm_length = 128
const pivot_height = 40
const pan_height = 76

// How far a loaded pan sinks when the other is empty.
const tilt = 17

// Where a piece stands, from the middle of its dish.
data Spot { x: Int, y: Int }

// A picture in art/fruit.svg is 40 wide, and only the tip of a stalk or a leaf is more than 43 up.
spec fn are_apart(a: Spot, b: Spot) -> Bool { (a.x - b.x).abs() >= 40 or (a.y - b.y).abs() >= 43 }

// A dish reaches 108 each way.
spec fn is_over_dish(spot: Spot) -> Bool { spot.x.abs() + 20 <= 108 and spot.y <= 0 }

// Returns where the piece numbered `index` stands, in a pile of `count` that fills from the bottom.
fn spot(index: Size, count: Size) -> Spot {
  require index < count <= pans.max_pieces

  var first = 0
  for row, room in row_sizes {
    size = min(count - first, room)
    column = index - first
    if column < size {
      return Spot { x: (2 * column + 1 - size) * piece_width / 2, y: -row * row_height }
    }

    first += room
  }

  panic("the rows have room for a full pan")
}

fn pile(pan: Pan) -> List<Spot> {
  claim result.size == pieces_in(pan.counts)

  // No piece hides another, or hangs off its pan.
  claim every i in 0..result.size, j in 0..i { are_apart(result[i], result[j]) }
  claim every taken in result { is_over_dish(taken) }

  count = pan.piece_count()
  List.filled_by(count, index => spot(index, count))
}

// The height of a scale whose fullest pan is one of these. The empty pan's question mark fits too.
pub fn scale_height(loads: [Pan]) -> Int {
  top_row = loads.flat_map(pan => pile(pan)).map(taken => -taken.y).max() else 0
  pan_height + top_row + row_height + tilt
}

fn pieces_of(pan: Pan, thing: Thing) -> Int {
  if thing is :unit { min(pan.count(thing), 1) } else { pan.count(thing) }
}

// The weight comes first, so that it's on the bottom row and crushes nothing.
fn pieces(pan: Pan) -> List<Thing> {
  claim result.size == pieces_in(pan.counts)
  claim every thing: Thing {
    held = pan.counts[Int(thing)]
    result.count_of(thing) == if thing is :unit { min(held, 1) } else { held }
  }

  var things = List<Thing>()
  for kind, thing in reverse Thing.all {
    invariant things.size
      == range_list(kind, 7).sum(done => pan.counts[done])
        + if kind < 8 { min(pan.counts[7], 1) } else { 0 }
    invariant every other: Thing {
      things.count_of(other) == if Int(other) < kind { 0 } else { pieces_of(pan, other) }
    }

    things.append(List.filled(pieces_of(pan, thing), thing))
  }

  things
}

fn load(pan: Pan) -> Html {
  spots = pile(pan)
  var drawn = List<Html>()
  for index, thing in pieces(pan) {
    Spot { x, y } = spots[index]
    drawn.push("<use href='#{thing}' x='{x}' y='{y}'/>")
    if thing is :unit {
      drawn.push("<text class='number' x='{x}' y='{y - 8}'>{pan.count(:unit)}</text>")
    }
  }

  Html.join(drawn)
}

// The left pan is `drop` lower than it would be on a level scale, and the right is that much
// higher.
fn scale_holding(left: Html, right: Html, drop: Int) -> Html {
  var trays = List<Html>()
  for (direction, contents) in [(-1, left), (1, right)] {
    x = direction * arm_length
    y = -pan_height - direction * drop
    trays.push("""
      <g class='pan' transform='translate({x} {y})'><path class='post' d='M0 8V{pan_height - pivot_height}'/><path class='dish' d='M-108 0H108Q98 14 70 14H-70Q-98 14-108 0Z'/>{contents}</g>

      """)
  }

  """
    <g class='scale'>
    <path class='foot' d='M0 {-pivot_height}L22-8H50Q56-8 56 0H-56Q-56-8-50-8H-22Z'/>
    <line class='beam' x1='{-arm_length}' y1='{drop - pivot_height}' x2='{arm_length}' y2='{-drop - pivot_height}'/>
    {trays}<circle class='pivot' cy='{-pivot_height}' r='6'/>
    </g>
    """
}

pub fn level_scale(scale: Scale) -> Html { scale_holding(load(scale.left), load(scale.right), 0) }

// With one pan empty this scale isn't balanced, so it's never drawn level.
pub fn question_scale(asked: Pan) -> Html {
  scale_holding(load(asked), "<text class='mystery' y='-7'>?</text>", tilt)
}
