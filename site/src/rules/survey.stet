// Draws up a chart by working back from its address: first the cells that are one safe stride
// from the village, then those that are one safe stride from them, and so on.
import ./chart { Advice, Chart, is_all_in_village, landing_corner, slack }
import ./geometry { Bearing, Point, turned }
import ./grid { Cell, all_cells, columns, rows }
import ./terrain { Terrain }

// Only every third degree is tried as an aim, which is nearly as good and three times as quick.
const aim_spacing = 3
const aim_count = 360 / aim_spacing

// A chart that needed more strides than this from somewhere would be no fun to follow.
const most_strides = 12

// For each aim, the cells that a slightly mistimed stride could land in, relative to its own.
const footprints: List<List<Cell>> = List.filled_by(aim_count, i => footprint(i * aim_spacing))

fn footprint(aim: Bearing) -> List<Cell> {
  var cells = List<Cell>()
  for error in -slack..=slack {
    corner = landing_corner(Cell { column: 0, row: 0 }, turned(aim, error))
    for (east, south) in [(0, 0), (1, 0), (0, 1), (1, 1)] {
      cell = Cell { column: corner.column + east, row: corner.row + south }
      if not cells.has(cell) { cells.push(cell) }
    }
  }

  cells
}

// Returns none if there's any dry spot from which it finds no way to the address.
pub fn survey(terrain: Terrain, address: Point) -> Chart? {
  var advice = List.filled(columns * rows, Advice { strides: 0, aim: 0 })
  var is_foothold = List.filled(columns * rows, false)
  dry = all_cells().filter(cell => not terrain.is_all_water(cell))
  var charted = dry.filter(cell => is_all_in_village(cell, address))
  var waiting = dry.filter(cell => not is_all_in_village(cell, address))

  for strides in 1..=most_strides {
    for cell in charted { is_foothold[cell.index()] = terrain.is_all_firm(cell) }
    charted.clear()
    for cell in replace(edit waiting, []) {
      if find_aim(is_foothold, cell, address, strides) is some(aim) {
        advice[cell.index()] = Advice { strides: u8(strides), aim }
        charted.push(cell)
      } else {
        waiting.push(cell)
      }
    }

    if waiting.is_empty() { return Chart { address, advice } }
    if charted.is_empty() { break }
  }

  none
}

// Aims are tried in a fan that opens from the straight line, so that a route wanders no more than
// it must.
fn find_aim(is_foothold: [Bool], cell: Cell, address: Point, strides: Int) -> Bearing? {
  from = cell.middle()
  if from.leagues_to(address) > F64(7 * strides + 2) { return none }

  straight = from.bearing_to(address) / aim_spacing
  for tried in 0..aim_count {
    swerve = if tried % 2 == 0 { tried / 2 } else { aim_count - (tried + 1) / 2 }
    choice = (straight + swerve) % aim_count
    if lands_well(is_foothold, cell, footprints[choice]) { return choice * aim_spacing }
  }

  none
}

fn lands_well(is_foothold: [Bool], from: Cell, offsets: [Cell]) -> Bool {
  offsets.all(offset => {
    cell = Cell { column: from.column + offset.column, row: from.row + offset.row }
    cell.is_on_map() and is_foothold[cell.index()]
  })
}
