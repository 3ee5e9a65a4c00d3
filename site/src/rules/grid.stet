// The cells that the map is ruled in.
import ./geometry { Point, cell_side }

pub const columns = 144
pub const rows = 108

// This holds the cell of any Point. Having a range keeps the survey's arithmetic quick.
pub type Line = Int where -1000 <= it <= 1000

// A cell includes its north and west edges. It may be off the map.
pub data Cell { column: Line, row: Line }

pub fn cell_at(point: Point) -> Cell {
  Cell { column: point.x.floor_div(cell_side), row: point.y.floor_div(cell_side) }
}

pub fn Cell.is_on_map(self) -> Bool { 0 <= @column < columns and 0 <= @row < rows }

// Its place in a list that has something for each cell, row by row.
pub fn Cell.index(self) -> Int { @row * columns + @column }

pub fn Cell.middle(self) -> Point {
  Point { x: @column * cell_side + cell_side / 2, y: @row * cell_side + cell_side / 2 }
}

pub fn all_cells() -> List<Cell> {
  List.filled_by(columns * rows, index => Cell { column: index % columns, row: index / columns })
}
