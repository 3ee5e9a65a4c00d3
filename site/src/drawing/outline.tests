import ../rules/country { generate }
import ../rules/geometry { at_leagues }
import ../rules/samples { disc }

// The even-odd rule, which counts how often a ray to the east crosses the outline.
fn is_filled(shape: [List<Spot>], at: Spot) -> Bool {
  var crossings = 0
  for spots in shape {
    for i, a in spots {
      b = spots[(i + 1) % spots.size]
      if (a.y > at.y) == (b.y > at.y) { continue }
      if at.x < a.x + (b.x - a.x) * (at.y - a.y) / (b.y - a.y) { crossings += 1 }
    }
  }

  crossings % 2 == 1
}

test "a round lake has one round outline" {
  [shore] = loops(disc(10.0, 20.0, 3.0), :above(0)) else panic("there isn't just one loop")
  expect shore.all(spot => (spot.x - 200.0).hypot(spot.y - 400.0).is_near(60.0, 0.2))
}

test "land that runs off the map is closed along its edge" {
  land = loops(disc(10.0, 20.0, 3.0), :uncovered)
  expect land.size == 2
  expect is_filled(land, Spot { x: 0.1, y: 0.1 }) and not is_filled(land, Spot { x: -0.1, y: 9.0 })
}

expect outline(disc(10.0, 20.0, -1.0), :above(0)) == ""

test "the ground that is drawn is the ground that is judged, to a fiftieth of a league" {
  terrain = generate(each(1, 2)).terrain
  land = loops(terrain.water, :uncovered)
  marsh = loops(terrain.marsh, :above(0))
  hills = loops(terrain.hills, :above(0))

  for i in 0..4000 {
    (east, south) = ((F64(i) * 0.6180339).floor_mod(1.0) * 48.0, F64(i) * 36.0 / 4000.0)
    at = paper.spot(at_leagues(east, south))
    nearby = [(0.0, 0.0), (0.02, 0.0), (-0.02, 0.0), (0.0, 0.02), (0.0, -0.02)]
    judged = nearby.map(((x, y)) => terrain.ground_at(at_leagues(east + x, south + y)))
    if not is_filled(land, at) {
      expect judged.has(:water)
    } else if is_filled(marsh, at) {
      expect judged.has(:marsh)
    } else {
      expect judged.has(if is_filled(hills, at) { :hilltop } else { :meadow })
    }
  }
}
