// Positions in the drawing, and the paths that join them.
import ../rules/geometry { Point, cells_per_league, league }
import ../rules/grid { columns, rows }

// The drawing's units to a league.
pub const scale = 20.0
pub const width = F64(columns / cells_per_league) * scale
pub const height = F64(rows / cells_per_league) * scale
pub const stride_length = 7.0 * scale

pub data Spot { x: F64, y: F64 }
pub Spot is vector

pub fn length(units: Int) -> F64 { F64(units) * scale / F64(league) }

pub fn spot(point: Point) -> Spot { Spot { x: length(point.x), y: length(point.y) } }

// The spot that's `distance` away on a compass bearing.
pub fn Spot.toward(self, degrees: F64, distance: F64) -> Spot {
  angle = degrees.to_radians()
  Spot { x: @x + distance * angle.sin(), y: @y - distance * angle.cos() }
}

pub fn Spot.pair(self) -> Text { "{@x.round_to(1)} {@y.round_to(1)}" }

pub fn Spot.translation(self) -> Text { "translate({@pair()})" }

pub fn line_through(spots: [Spot]) -> Text { "M" + spots.map(each => each.pair()).join("L") }

// The part of a circle that runs clockwise from one bearing to another.
pub fn arc(center: Spot, radius: F64, from: F64, to: F64) -> Text {
  // One SVG arc can't go all the way round, so this draws two halves.
  half = "A{radius} {radius} 0 0 1 "
  ends = [from, (from + to) / 2.0, to].map(degrees => center.toward(degrees, radius).pair())
  "M" + ends.join(half)
}
