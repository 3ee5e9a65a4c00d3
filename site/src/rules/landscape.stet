// Makes up an island, and the places on it where people live. Distances here are in leagues.
import random { Rng }
import extra/perlin { Noise }
import ./geometry { Point, at_leagues, cells_per_league, league }
import ./grid { columns, rows }
import ./terrain { Layer, Terrain }

const width = F64(columns / cells_per_league)
const height = F64(rows / cells_per_league)

// Returns the sites in pairs of neighbors, which are too close together to step between.
pub fn choose_sites(edit rng: Rng, pairs: Int) -> List<Point> {
  var sites = List<Point>()
  while sites.size < 2 * pairs {
    (east, south) = (rng.float() * width, rng.float() * height)
    gap = 3.8 + 1.2 * rng.float()
    angle = (360.0 * rng.float()).to_radians()
    pair = [(east, south), (east + gap * angle.cos(), south + gap * angle.sin())]
    if pair.any(((x, y)) => remoteness(x, y) > 0.76) { continue }

    neighbors = pair.map(((x, y)) => at_leagues(x, y))
    is_crowded = neighbors.any(site => sites.any(other => site.leagues_to(other) < 8.5))

    // The earlier pairs may have left no room, so a clash starts it all again.
    if is_crowded { sites.clear() } else { sites.extend(neighbors) }
  }

  sites
}

pub fn shape_terrain(edit rng: Rng, sites: [Point]) -> Terrain {
  coast = Noise { grid_spacing: 15.0, seed: rng.next(), octaves: 3, gain: 0.45 }
  relief = Noise { grid_spacing: 14.0, seed: rng.next(), octaves: 2, gain: 0.35 }
  damp = Noise { grid_spacing: 13.0, seed: rng.next(), octaves: 2, gain: 0.35 }

  water = Layer((x, y) => {
    sea = 4.0 * (remoteness(x, y) - 0.89) + 0.55 * coast.sample(x, y)
    lake = -relief.sample(x, y) - 0.25 - seaside(x, y)
    cleared(max(sea, lake), sites, x, y)
  })

  // Marshes gather on low ground.
  marsh = Layer((x, y) => {
    wetness = damp.sample(x, y) - 0.5 * relief.sample(x, y)
    cleared(wetness - 0.3 - seaside(x, y), sites, x, y)
  })

  hills = Layer((x, y) => relief.sample(x, y) - 0.36 - seaside(x, y))
  Terrain { water, marsh, hills }
}

// This is 0 in the middle of the map and 1 at its edges, and its contours are rounded boxes.
fn remoteness(east: F64, south: F64) -> F64 {
  across = (2.0 * east / width - 1.0).abs()
  down = (2.0 * south / height - 1.0).abs()
  (across.powi(3) + down.powi(3)).cbrt()
}

// This grows toward the coast. It keeps lakes apart from the sea, and hills away from the beach.
fn seaside(east: F64, south: F64) -> F64 { 4.0 * max(0.0, remoteness(east, south) - 0.64) }

// Lowers a level near each site, so that a village stands on firm ground. It fades with distance,
// or the village would take a perfectly round bite out of its lake.
fn cleared(level: F64, sites: [Point], east: F64, south: F64) -> F64 {
  var nearest = 4.0
  for site in sites {
    (across, down) = (F64(site.x) / F64(league) - east, F64(site.y) / F64(league) - south)
    nearest = min(nearest, (across * across + down * down).sqrt())
  }

  lowered = level - 0.1 * (4.0 - nearest).powi(2)
  min(lowered, nearest - 1.7)
}
