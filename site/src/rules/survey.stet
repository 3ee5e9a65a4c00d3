// Draws up a chart by working back from its address: first the cells that are one safe stride
// from the village, then those that are one safe stride from them, and so on.
import ./chart { Advice, Chart, is_all_in_village, landing_corner, slack, village_radius }
import ./geometry { Bearing, Point, to_leagues, turned }
import ./grid { Cell, all_cells, columns, rows }
import ./terrain { Terrain }

// Only every third degree is tried as an aim, which is nearly as good and three times as quick.
const aim_spacing = 3
const aim_count = 360 / aim_spacing

const village_leagues = to_leagues(village_radius)

// For each aim, the cells that a slightly mistimed stride could land in, relative to its own.
const footprints: List<List<Cell>> = List.filled_by(aim_count, i => footprint(i * aim_spacing))

fn footprint(aim: Bearing) -> List<Cell> {
  var cells = List<Cell>()
  for error in -slack..=slack {
    corner = landing_corner(Cell { column: 0, row: 0 }, turned(aim, error))
    for (east, south) in [(0, 0), (1, 0), (0, 1), (1, 1)] {
      cell = Cell { column: corner.column + east, row: corner.row + south }
      if not cells.has(cell) { cells.push(cell) }
    }
  }

  cells
}

// Each of these returns none if there's any dry spot from which it finds no way to the address.
pub fn survey(terrain: Terrain, address: Point) -> Chart? {
  (try draw_up(terrain, address, :village)).pop()
}

// This chart also leads out of the village and in again.
pub fn survey_return(terrain: Terrain, address: Point) -> Chart? {
  (try draw_up(terrain, address, :return_visit)).pop()
}

// These lead one boot into the village. The first is for when it's in the air, and the second for
// when it's planted.
pub fn survey_one_boot(terrain: Terrain, address: Point) -> (Chart, Chart)? {
  [free, planted] = try draw_up(terrain, address, :one_boot) else return none
  (free, planted)
}

// An ordinary chart that needed more than 12 strides from somewhere would be no fun to follow, so
// another country is made. The others have to take the country as it is.
table Errand   | charts: Int | can_start_inside: Bool | most_strides: u8 {
  village      | 1           | false                  | 12
  return_visit | 1           | true                   | 255
  one_boot     | 2           | true                   | 255
}

// A chart that's being drawn up. Its footholds are the cells that its next strides may land in.
data Draft { advice: List<Advice>, waiting: List<Cell>, is_foothold: List<Bool> }

// The charts are followed in turn, a stride from each, and the stride that delivers is the first's.
fn draw_up(terrain: Terrain, address: Point, errand: Errand) -> List<Chart>? {
  dry = all_cells().filter(cell => not terrain.is_all_water(cell))
  var charted = dry.filter(cell => is_all_in_village(cell, address))
  var drafts = List.filled_by(errand.charts, _ => Draft {
    advice: List.filled(columns * rows, Advice { strides: 0, aim: 0 }),
    waiting: dry.filter(cell => errand.can_start_inside or not is_all_in_village(cell, address)),
    is_foothold: List.filled(columns * rows, false),
  })

  for strides in 1..=Int(errand.most_strides) {
    edit draft = drafts[(strides - 1) % errand.charts]
    for cell in charted { draft.is_foothold[cell.index()] = terrain.is_all_firm(cell) }
    charted.clear()
    for cell in replace(edit draft.waiting, []) {
      if find_aim(draft.is_foothold, cell, address, strides) is some(aim) {
        draft.advice[cell.index()] = Advice { strides: u8(strides), aim }
        charted.push(cell)
      } else {
        draft.waiting.push(cell)
      }
    }

    if drafts.all(each => each.waiting.is_empty()) {
      var charts = List<Chart>()
      for done in take drafts { charts.push(Chart { address, advice: take done.advice }) }
      return charts
    }

    if charted.is_empty() { break }
  }

  none
}

// Aims are tried in a fan that opens from the straight line, so that a route wanders no more than
// it must.
fn find_aim(is_foothold: [Bool], cell: Cell, address: Point, strides: Int) -> Bearing? {
  // Trying every aim in vain is most of a survey's time, so this rules out what it can by distance.
  from = cell.middle()
  overshoot = F64(7 * strides) - from.leagues_to(address)
  if overshoot < -village_leagues or (strides == 1 and overshoot > village_leagues) { return none }

  straight = from.bearing_to(address) / aim_spacing
  for tried in 0..aim_count {
    swerve = if tried % 2 == 0 { tried / 2 } else { aim_count - (tried + 1) / 2 }
    choice = (straight + swerve) % aim_count
    if lands_well(is_foothold, cell, footprints[choice]) { return choice * aim_spacing }
  }

  none
}

fn lands_well(is_foothold: [Bool], from: Cell, offsets: [Cell]) -> Bool {
  offsets.all(offset => {
    cell = Cell { column: from.column + offset.column, row: from.row + offset.row }
    cell.is_on_map() and is_foothold[cell.index()]
  })
}
