// Pictures of pans and scales. A scale's origin is the middle of its foot, on the ground.
import markup
import ./boards { Scale }
import ./pans { Pan, Thing }

// Defines a picture for each Thing, whose id is the Thing's name.
pub const artwork: Html = embed "art/fruit.svg"

const piece_width = 41
const row_height = 43
const row_sizes = [5, 4, 3]  // These add up to `pans.max_pieces`.

const arm_length = 128
const pivot_height = 40
const pan_height = 76

// How far a loaded pan sinks when the other is empty.
const tilt = 17

// Returns how many pieces are in each row of the pan's pile, from the bottom up.
fn pile(pan: Pan) -> List<Int> {
  var rows = List<Int>(), left = pan.piece_count()
  for size in row_sizes {
    if left > 0 { rows.push(min(left, size)) }
    left -= size
  }

  rows
}

// The height of a scale whose fullest pan is one of these. The empty pan's question mark fits too.
pub fn scale_height(loads: [Pan]) -> Int {
  pan_height + row_height * (loads.map(pan => pile(pan).size).max() else 1) + tilt
}

// The weight comes first, so that it's on the bottom row and crushes nothing.
fn pieces(pan: Pan) -> List<Thing> {
  pan.things().reversed().flat_map(thing => {
    List.filled(if thing is :unit { 1 } else { pan.count(thing) }, thing)
  })
}

fn load(pan: Pan) -> Html {
  things = pieces(pan)
  var drawn = List<Html>(), next = 0
  for row, size in pile(pan) {
    for column in 0..size {
      thing = things[next]
      next += 1
      x = (2 * column + 1 - size) * piece_width / 2
      y = -row * row_height
      drawn.push("<use href='#{thing}' x='{x}' y='{y}'/>")
      if thing is :unit {
        drawn.push("<text class='number' x='{x}' y='{y - 8}'>{pan.count(:unit)}</text>")
      }
    }
  }

  Html.join(drawn)
}

// The left pan is `drop` lower than it would be on a level scale, and the right is that much
// higher.
fn balance(left: Html, right: Html, drop: Int) -> Html {
  var trays = List<Html>()
  for (direction, contents) in [(-1, left), (1, right)] {
    x = direction * arm_length
    y = -pan_height - direction * drop
    trays.push("""
      <g class='pan' transform='translate({x} {y})'><path class='post' d='M0 8V{pan_height - pivot_height}'/><path class='dish' d='M-108 0H108Q98 14 70 14H-70Q-98 14-108 0Z'/>{contents}</g>

      """)
  }

  """
    <g class='scale'>
    <path class='foot' d='M0 {-pivot_height}L22-8H50Q56-8 56 0H-56Q-56-8-50-8H-22Z'/>
    <line class='beam' x1='{-arm_length}' y1='{drop - pivot_height}' x2='{arm_length}' y2='{-drop - pivot_height}'/>
    {trays}<circle class='pivot' cy='{-pivot_height}' r='6'/>
    </g>
    """
}

pub fn level_scale(scale: Scale) -> Html { balance(load(scale.left), load(scale.right), 0) }

// With one pan empty this scale isn't balanced, so it's never drawn level.
pub fn question_scale(asked: Pan) -> Html {
  balance(load(asked), "<text class='mystery' y='-7'>?</text>", tilt)
}
