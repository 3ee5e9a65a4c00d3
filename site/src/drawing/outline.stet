// Traces the edge of a layer by marching squares. It blends levels as the rules do, so the shore
// that is drawn is the shore that a heel is judged by.
import ../rules/geometry { cells_per_league }
import ../rules/grid { columns, rows }
import ../rules/terrain { Layer }
import ./paper { Spot }

// Which part of a layer to go round.
pub type Region = above(level: Int) | uncovered

data Corner { column: Int, row: Int }

// A side of a cell that the outline passes through.
data Crossing { inside: Corner, outside: Corner }

// An SVG path, to be filled by the even-odd rule.
pub fn outline(layer: Layer, region: Region) -> Text {
  loops(layer, region).map(spots => paper.line_through(spots) + "Z").join("")
}

fn loops(layer: Layer, region: Region) -> List<List<Spot>> {
  var onward = Map<Crossing, Crossing>()
  for row in -1..=rows {
    for column in -1..=columns { link_cell(layer, region, column, row, edit onward) }
  }

  var found = List<List<Spot>>()
  for start in onward.keys() {
    var spots = List<Spot>(), crossing = start
    while onward.swap_remove(crossing) is some(next) {
      spots.push(position(layer, region, crossing))
      crossing = next
    }

    if not spots.is_empty() { found.push(spots) }
  }

  found
}

// Going clockwise round a cell, each side that enters the region is joined to one that leaves it.
fn link_cell(
  layer: Layer,
  region: Region,
  column: Int,
  row: Int,
  edit onward: Map<Crossing, Crossing>,
) {
  corners = [(0, 0), (1, 0), (1, 1), (0, 1)].map(((east, south)) => {
    Corner { column: column + east, row: row + south }
  })

  depths = corners.map(corner => depth(layer, region, corner))

  for side in 0..4 {
    if depths[side] > 0.0 or depths[(side + 1) % 4] <= 0.0 { continue }

    // Where only opposite corners are inside, the middle decides whether they're joined.
    turns = if depths.sum() > 0.0 { [3, 2, 1] } else { [1, 2, 3] }
    exits = turns.map(turn => (side + turn) % 4)
    exit = exits.first_where(i => depths[i] > 0.0 and depths[(i + 1) % 4] <= 0.0)
      else panic("an outline that enters a cell leaves it too")
    entrance = Crossing { inside: corners[(side + 1) % 4], outside: corners[side] }
    onward[entrance] = Crossing { inside: corners[exit], outside: corners[(exit + 1) % 4] }
  }
}

// This is above zero inside the region. Corners off the map are so far outside it that the outline
// runs along the map's edge.
fn depth(layer: Layer, region: Region, corner: Corner) -> F64 {
  if not (0 <= corner.column <= columns and 0 <= corner.row <= rows) { return -1e12 }
  level = F64(layer.level(corner.column, corner.row))
  match region {
    :above(least) => level - F64(least)
    :uncovered => 1e-6 - level
  }
}

fn position(layer: Layer, region: Region, crossing: Crossing) -> Spot {
  inner = depth(layer, region, crossing.inside)
  share = inner / (inner - depth(layer, region, crossing.outside))
  crossing.inside.spot() * (1.0 - share) + crossing.outside.spot() * share
}

fn Corner.spot(self) -> Spot {
  Spot { x: F64(@column), y: F64(@row) } * (paper.scale / F64(cells_per_league))
}
