// An arrow at the edge of what's in sight, which points to an address beyond it and names it. It's
// measured in the screen's pixels, so it's the same size however small the map is drawn.
import page { Rect }
import ../rules/geometry { Point }
import ../rules/letter { Letter }
import ./inks
import ./paper { Spot }

// Where the sheet is, the stage that shows part of it, and the button in the stage's bottom right
// corner, if it has one.
pub data Sight { sheet: Rect, stage: Rect, button: Rect? }

// How far the arrow's middle keeps from an edge.
const margin = 14.0

// How many spots are tried between the heel and the address. On a map that needs a signpost those
// are at most 900 px apart, so this puts the arrow within 2 px of its margin.
const spots_tried = 500

// What the name needs above the arrow's middle: half of the arrow, and two lines of the largest
// text. With less, it goes below.
const headroom = 70.0

// From the stage's top left corner.
fn Sight.spot(self, point: Point) -> Spot {
  paper.spot(point) * (@sheet.width / paper.width) + @corner_of(@sheet)
}

fn Sight.corner_of(self, box: Rect) -> Spot { Spot { x: box.x - @stage.x, y: box.y - @stage.y } }

// Whether a spot is in sight, with that much room round it.
fn Sight.shows(self, spot: Spot, room: F64) -> Bool {
  if @button is some(button) {
    corner = @corner_of(button)
    if spot.x + room >= corner.x and spot.y + room >= corner.y { return false }
  }

  room <= spot.x <= @stage.width - room and room <= spot.y <= @stage.height - room
}

// The last spot that has room for the arrow, on the line from the heel to the address.
fn Sight.arrow_spot(self, heel: Point, address: Point) -> Spot {
  (from, to) = (@spot(heel), @spot(address))
  for step in reverse 0..spots_tried {
    spot = from + (to - from) * (F64(step) / F64(spots_tried))
    if @shows(spot, margin) { return spot }
  }

  from
}

// How much of the stage's width the button leaves free, level with the arrow.
fn Sight.width_at(self, arrow: Spot) -> F64 {
  corner = @corner_of(@button else return @stage.width)
  if arrow.y + margin >= corner.y { corner.x } else { @stage.width }
}

pub view Signpost(sight: Sight, heel: Point, letter: Letter) {
  if sight.shows(sight.spot(letter.address()), 0.0) { return }

  arrow = sight.arrow_spot(heel, letter.address())
  on_sheet = arrow - sight.corner_of(sight.sheet)
  width = sight.width_at(arrow)

  <div class="signpost" style.left="{on_sheet.x}px" style.top="{on_sheet.y}px">
    <svg viewBox="-13 -13 26 26" role="img" aria-label="This way to">
      <path
        d="M0-12l8 21l-8-5l-8 5z"
        transform="rotate({heel.bearing_to(letter.address())})"
        fill={inks.red}
        stroke={inks.paper}
        stroke-width="1.5"
        stroke-linejoin="round"
      />
    </svg>
    // The further right the arrow is, the more of the name is to its left, so that all of it shows.
    <span
      class.below={arrow.y < headroom}
      style.max-width="{width}px"
      style.translate="{-100.0 * arrow.x / width}%"
    >
      {letter.addressee}
    </span>
  </div>
}
