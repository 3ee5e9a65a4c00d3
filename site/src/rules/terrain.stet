// What the ground is like at each point of the map.
import ./geometry { Point, cell_side, cells_per_league }
import ./grid { Cell, Line, cell_at, columns, rows }

pub type Ground = meadow | hilltop | marsh | water

pub fn Ground.is_firm(self) -> Bool { self is :meadow | :hilltop }

// Where one kind of ground lies. A layer has a level at each corner of each cell, which is blended
// between the corners, and it covers the places where that is above zero.
pub type Layer { levels: List<i16> } where levels.size == (columns + 1) * (rows + 1)

// `level_at` is given leagues east and south, and its answer is kept to the nearest thousandth.
pub fn Layer.new(level_at: fn(F64, F64) -> F64) -> Layer {
  levels = List.filled_by((columns + 1) * (rows + 1), index => {
    east = F64(index % (columns + 1)) / F64(cells_per_league)
    south = F64(index / (columns + 1)) / F64(cells_per_league)
    i16((level_at(east, south) * 1000.0).round().to_int_clamped(-30_000, 30_000))
  })

  Layer { levels }
}

// The level at the north-west corner of a cell.
pub fn Layer.level(self, column: Line, row: Line) -> Int { @levels[row * (columns + 1) + column] }

fn Layer.covers(self, point: Point) -> Bool {
  Cell { column, row } = cell_at(point)
  across = point.x.floor_mod(cell_side)
  north = blend(@level(column, row), @level(column + 1, row), across)
  south = blend(@level(column, row + 1), @level(column + 1, row + 1), across)
  blend(north, south, point.y.floor_mod(cell_side)) > 0
}

// Only the sign matters, so this is left multiplied by the side of a cell.
fn blend(from: Int, to: Int, distance: Int) -> Int {
  claim if 0 <= distance < cell_side and from <= 0 and to <= 0 { result <= 0 }
  claim if 0 <= distance < cell_side and from > 0 and to > 0 { result > 0 }

  from * (cell_side - distance) + to * distance
}

fn Layer.misses(self, cell: Cell) -> Bool {
  Cell { column, row } = cell
  @level(column, row) <= 0
    and @level(column + 1, row) <= 0
    and @level(column, row + 1) <= 0
    and @level(column + 1, row + 1) <= 0
}

fn Layer.fills(self, cell: Cell) -> Bool {
  Cell { column, row } = cell
  @level(column, row) > 0
    and @level(column + 1, row) > 0
    and @level(column, row + 1) > 0
    and @level(column + 1, row + 1) > 0
}

pub data Terrain { water: Layer, marsh: Layer, hills: Layer }

// Beyond the edge of the map there's only sea.
pub fn Terrain.ground_at(self, heel: Point) -> Ground {
  claim if @is_all_firm(cell_at(heel)) { result.is_firm() }
  claim if @is_all_water(cell_at(heel)) { result == :water }

  if not cell_at(heel).is_on_map() or @water.covers(heel) { return :water }
  if @marsh.covers(heel) { return :marsh }
  if @hills.covers(heel) { :hilltop } else { :meadow }
}

pub fn Terrain.is_all_firm(self, cell: Cell) -> Bool {
  cell.is_on_map() and @water.misses(cell) and @marsh.misses(cell)
}

pub fn Terrain.is_all_water(self, cell: Cell) -> Bool { not cell.is_on_map() or @water.fills(cell) }
