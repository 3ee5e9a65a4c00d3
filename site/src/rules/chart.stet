// A chart says how to reach one address from anywhere in the country, even if every press is a
// little early or late. This file has the check that a chart has to pass, and the proof that each
// stride of one that passes gets nearer. letter.stet carries that over to a letter's terms, and
// promise.stet to a whole route. survey.stet draws charts up, and nothing has to trust it.
import ./geometry { Bearing, Point, cell_side, league, stride, turned }
import ./grid { Cell, cell_at, columns, rows }
import ./terrain { Terrain }

// How many degrees a landing may be off, either way.
pub const slack = 5

// A heel this close to an address is in its village, and delivers its letter.
pub const village_radius = 3 * league / 2

pub fn is_in_village(heel: Point, address: Point) -> Bool {
  spec across = heel.x - address.x
  spec down = heel.y - address.y
  claim result == (across * across + down * down <= village_radius * village_radius)

  is_within_radius((heel.x - address.x).abs(), (heel.y - address.y).abs())
}

// Whether two addresses are too far apart for one heel to be in both villages.
pub fn are_apart(a: Point, b: Point) -> Bool {
  claim if result {
    every heel: Point { not (is_in_village(heel, a) and is_in_village(heel, b)) }
  }

  (a.x - b.x) * (a.x - b.x) + (a.y - b.y) * (a.y - b.y) > 4 * village_radius * village_radius
}

pub fn is_all_in_village(cell: Cell, address: Point) -> Bool {
  is_within_radius(farthest(cell.column, address.x), farthest(cell.row, address.y))
}

fn is_within_radius(across: Int, down: Int) -> Bool {
  across <= village_radius
    and down <= village_radius
    and across * across + down * down <= village_radius * village_radius
}

// How far the farther edge of a column or a row is from `position`.
fn farthest(line: Int, position: Int) -> Int {
  max((line * cell_side - position).abs(), ((line + 1) * cell_side - position).abs())
}

// From anywhere in its cell, the address is at most this many strides away, and the first of them
// is aimed like this.
pub data Advice { strides: u8, aim: Bearing }

pub data Chart { address: Point, advice: List<Advice> } where advice.size == columns * rows

pub fn Chart.advice_at(self, heel: Point) -> Advice { @advice[cell_at(heel).index()] }

// A stride from somewhere in `cell` lands in the cell that this returns, or in one of the three
// that are next to it to the east and south.
pub fn landing_corner(cell: Cell, bearing: Bearing) -> Cell {
  step = stride(bearing)
  Cell {
    column: cell.column + step.east.floor_div(cell_side),
    row: cell.row + step.south.floor_div(cell_side),
  }
}

pub fn Chart.is_sound(self, terrain: Terrain) -> Bool { @leads_on(terrain, self, true) }

// Whether each stride that this advises lands on firm ground that `next` has as nearer. If the boot
// that takes the stride can deliver, it may land in the village instead.
pub fn Chart.leads_on(self, terrain: Terrain, next: Chart, can_deliver: Bool) -> Bool {
  every row in 0..rows {
    every column in 0..columns {
      @is_right_about(terrain, next, can_deliver, Cell { column, row })
    }
  }
}

// Whether it has a stride to advise even for a courier who is standing in the village.
pub fn Chart.starts_anywhere(self, terrain: Terrain) -> Bool {
  every row in 0..rows {
    every column in 0..columns {
      terrain.is_all_water(Cell { column, row }) or @advice[row * columns + column].strides > 0
    }
  }
}

fn Chart.is_right_about(
  self,
  terrain: Terrain,
  next: Chart,
  can_deliver: Bool,
  cell: Cell,
) -> Bool {
  if terrain.is_all_water(cell) { return true }
  advice = @advice[cell.index()]
  if advice.strides == 0 { return is_all_in_village(cell, @address) }
  every error in -slack..=slack {
    corner = landing_corner(cell, turned(advice.aim, error))
    next.is_progress(terrain, corner, advice.strides, can_deliver)
  }
}

fn Chart.is_progress(self, terrain: Terrain, corner: Cell, strides: u8, can_deliver: Bool) -> Bool {
  Cell { column, row } = corner
  @is_nearer(terrain, corner, strides, can_deliver)
    and @is_nearer(terrain, Cell { column: column + 1, row }, strides, can_deliver)
    and @is_nearer(terrain, Cell { column, row: row + 1 }, strides, can_deliver)
    and @is_nearer(terrain, Cell { column: column + 1, row: row + 1 }, strides, can_deliver)
}

fn Chart.is_nearer(self, terrain: Terrain, cell: Cell, strides: u8, can_deliver: Bool) -> Bool {
  terrain.is_all_firm(cell)
    and (@advice[cell.index()].strides < strides
      or (can_deliver and is_all_in_village(cell, @address)))
}

pub proof fn there_is_a_stride_to_take(
  chart: Chart,
  terrain: Terrain,
  next: Chart,
  can_deliver: Bool,
  heel: Point,
) {
  require chart.leads_on(terrain, next, can_deliver), terrain.ground_at(heel) != :water
  require not is_in_village(heel, chart.address) or chart.starts_anywhere(terrain)
  claim chart.advice_at(heel).strides > 0

  prove chart.is_right_about(terrain, next, can_deliver, cell_at(heel))

  a_heel_is_where_its_cell_is(heel, chart.address)
}

proof fn a_heel_is_where_its_cell_is(heel: Point, address: Point) {
  claim if is_all_in_village(cell_at(heel), address) { is_in_village(heel, address) }

  (across, down) = ((heel.x - address.x).abs(), (heel.y - address.y).abs())
  most_across = farthest(cell_at(heel).column, address.x)
  most_down = farthest(cell_at(heel).row, address.y)
  prove across <= most_across and down <= most_down
}

pub proof fn the_stride_gets_nearer(
  chart: Chart,
  terrain: Terrain,
  next: Chart,
  can_deliver: Bool,
  heel: Point,
  error: Int,
) {
  require chart.leads_on(terrain, next, can_deliver), terrain.ground_at(heel) != :water
  require chart.advice_at(heel).strides > 0, -slack <= error <= slack

  spec advice = chart.advice_at(heel)
  spec landing = heel.stepped(turned(advice.aim, error))
  claim terrain.ground_at(landing).is_firm()
  claim next.advice_at(landing).strides < advice.strides
    or (can_deliver and is_in_village(landing, next.address))

  prove chart.is_right_about(terrain, next, can_deliver, cell_at(heel))
  corner = landing_corner(cell_at(heel), turned(advice.aim, error))
  prove next.is_progress(terrain, corner, advice.strides, can_deliver)
  prove corner.column <= cell_at(landing).column <= corner.column + 1
  prove corner.row <= cell_at(landing).row <= corner.row + 1
  prove next.is_nearer(terrain, cell_at(landing), advice.strides, can_deliver)
  a_heel_is_where_its_cell_is(landing, next.address)
}
