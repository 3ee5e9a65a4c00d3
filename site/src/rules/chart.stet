// A chart says how to reach one address from anywhere in the country, even if every press is a
// little early or late. This file has the check that a chart has to pass, and the proof that the
// check is enough. survey.stet draws charts up, and nothing has to trust it.
import ./geometry { Bearing, Point, cell_side, league, stride, turned }
import ./grid { Cell, cell_at, columns, rows }
import ./terrain { Terrain }

// How many degrees a landing may be off, either way.
pub const slack = 5

// A heel this close to an address is in its village, and delivers its letter.
pub const village_radius = 3 * league / 2

pub fn is_in_village(heel: Point, address: Point) -> Bool {
  spec across = heel.x - address.x
  spec down = heel.y - address.y
  claim result == (across * across + down * down <= village_radius * village_radius)

  is_within_radius((heel.x - address.x).abs(), (heel.y - address.y).abs())
}

// Whether two addresses are too far apart for one heel to be in both villages.
pub fn are_apart(a: Point, b: Point) -> Bool {
  claim if result {
    every heel: Point { not (is_in_village(heel, a) and is_in_village(heel, b)) }
  }

  (a.x - b.x) * (a.x - b.x) + (a.y - b.y) * (a.y - b.y) > 4 * village_radius * village_radius
}

pub fn is_all_in_village(cell: Cell, address: Point) -> Bool {
  is_within_radius(farthest(cell.column, address.x), farthest(cell.row, address.y))
}

fn is_within_radius(across: Int, down: Int) -> Bool {
  across <= village_radius
    and down <= village_radius
    and across * across + down * down <= village_radius * village_radius
}

// How far the farther edge of a column or a row is from `position`.
fn farthest(line: Int, position: Int) -> Int {
  max((line * cell_side - position).abs(), ((line + 1) * cell_side - position).abs())
}

// From anywhere in its cell, the address is at most this many strides away, and the first of them
// is aimed like this.
pub data Advice { strides: u8, aim: Bearing }

pub data Chart { address: Point, advice: List<Advice> } where advice.size == columns * rows

pub fn Chart.advice_at(self, heel: Point) -> Advice { @advice[cell_at(heel).index()] }

// A stride from somewhere in `cell` lands in the cell that this returns, or in one of the three
// that are next to it to the east and south.
pub fn landing_corner(cell: Cell, bearing: Bearing) -> Cell {
  step = stride(bearing)
  Cell {
    column: cell.column + step.east.floor_div(cell_side),
    row: cell.row + step.south.floor_div(cell_side),
  }
}

pub fn Chart.is_sound(self, terrain: Terrain) -> Bool {
  every row in 0..rows {
    every column in 0..columns { @is_right_about(terrain, Cell { column, row }) }
  }
}

fn Chart.is_right_about(self, terrain: Terrain, cell: Cell) -> Bool {
  if terrain.is_all_water(cell) { return true }
  advice = @advice[cell.index()]
  if advice.strides == 0 { return is_all_in_village(cell, @address) }
  every error in -slack..=slack {
    @is_progress(terrain, landing_corner(cell, turned(advice.aim, error)), advice.strides)
  }
}

fn Chart.is_progress(self, terrain: Terrain, corner: Cell, strides: u8) -> Bool {
  Cell { column, row } = corner
  @is_nearer(terrain, corner, strides)
    and @is_nearer(terrain, Cell { column: column + 1, row }, strides)
    and @is_nearer(terrain, Cell { column, row: row + 1 }, strides)
    and @is_nearer(terrain, Cell { column: column + 1, row: row + 1 }, strides)
}

fn Chart.is_nearer(self, terrain: Terrain, cell: Cell, strides: u8) -> Bool {
  terrain.is_all_firm(cell) and @advice[cell.index()].strides < strides
}

// Whether a courier who follows the chart, and is off by each of `errors` in turn, gets to the
// village and lands only on firm ground on the way.
pub spec fn arrives(chart: Chart, terrain: Terrain, heel: Point, errors: [Int]) -> Bool {
  if not cell_at(heel).is_on_map() { return false }
  if is_in_village(heel, chart.address) { return true }
  error = errors.first() else return false
  next = heel.stepped(turned(chart.advice_at(heel).aim, error))
  terrain.ground_at(next).is_firm() and arrives(chart, terrain, next, errors[1..])
}

pub proof fn a_sound_chart_leads_there(chart: Chart, terrain: Terrain, heel: Point, errors: [Int]) {
  require chart.is_sound(terrain), terrain.ground_at(heel) != :water
  require errors.size >= chart.advice_at(heel).strides
  require every error in errors { -slack <= error <= slack }
  claim arrives(chart, terrain, heel, errors)

  if not is_in_village(heel, chart.address) {
    there_is_a_stride_to_take(chart, terrain, heel)
    the_stride_gets_nearer(chart, terrain, heel, errors[0])
    next = heel.stepped(turned(chart.advice_at(heel).aim, errors[0]))
    a_sound_chart_leads_there(chart, terrain, next, errors[1..])
  }
}

pub proof fn a_charted_stride_gets_nearer(chart: Chart, terrain: Terrain, heel: Point, error: Int) {
  require chart.is_sound(terrain), terrain.ground_at(heel) != :water
  require not is_in_village(heel, chart.address), -slack <= error <= slack

  spec next = heel.stepped(turned(chart.advice_at(heel).aim, error))
  claim terrain.ground_at(next).is_firm()
  claim chart.advice_at(next).strides < chart.advice_at(heel).strides

  there_is_a_stride_to_take(chart, terrain, heel)
  the_stride_gets_nearer(chart, terrain, heel, error)
}

pub proof fn there_is_a_stride_to_take(chart: Chart, terrain: Terrain, heel: Point) {
  require chart.is_sound(terrain), terrain.ground_at(heel) != :water
  require not is_in_village(heel, chart.address)
  claim chart.is_right_about(terrain, cell_at(heel))
  claim chart.advice_at(heel).strides > 0

  a_heel_is_where_its_cell_is(heel, chart.address)
}

proof fn a_heel_is_where_its_cell_is(heel: Point, address: Point) {
  claim if is_all_in_village(cell_at(heel), address) { is_in_village(heel, address) }

  (across, down) = ((heel.x - address.x).abs(), (heel.y - address.y).abs())
  most_across = farthest(cell_at(heel).column, address.x)
  most_down = farthest(cell_at(heel).row, address.y)
  prove across <= most_across and down <= most_down
}

proof fn the_stride_gets_nearer(chart: Chart, terrain: Terrain, heel: Point, error: Int) {
  require terrain.ground_at(heel) != :water, -slack <= error <= slack
  require chart.is_right_about(terrain, cell_at(heel)), chart.advice_at(heel).strides > 0

  spec advice = chart.advice_at(heel)
  spec next = heel.stepped(turned(advice.aim, error))
  claim terrain.ground_at(next).is_firm()
  claim chart.advice_at(next).strides < advice.strides

  corner = landing_corner(cell_at(heel), turned(advice.aim, error))
  prove chart.is_progress(terrain, corner, advice.strides)
  prove corner.column <= cell_at(next).column <= corner.column + 1
  prove corner.row <= cell_at(next).row <= corner.row + 1
  prove chart.is_nearer(terrain, cell_at(next), advice.strides)
}
