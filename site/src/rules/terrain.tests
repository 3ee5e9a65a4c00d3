import ./geometry { at_leagues }
import ./samples { disc, park }

test "each kind of ground is found where it lies" {
  terrain = park()
  expect terrain.ground_at(at_leagues(20.0, 18.0)) == :meadow
  expect terrain.ground_at(at_leagues(20.0, 11.0)) == :water
  expect terrain.ground_at(at_leagues(27.0, 18.0)) == :marsh
  expect terrain.ground_at(at_leagues(20.0, 25.0)) == :hilltop
}

test "a shore runs through the middle of a cell, and the heel's own spot decides" {
  eastern_sea = Terrain { ..park(), water: Layer((east, _) => east - 30.1) }
  expect eastern_sea.ground_at(at_leagues(30.09, 5.1)) == :meadow
  expect eastern_sea.ground_at(at_leagues(30.11, 5.1)) == :water

  southern_sea = Terrain { ..park(), water: Layer((_, south) => south - 30.1) }
  expect southern_sea.ground_at(at_leagues(5.1, 30.09)) == :meadow
  expect southern_sea.ground_at(at_leagues(5.1, 30.11)) == :water

  shore = cell_at(at_leagues(30.1, 5.1))
  expect not eastern_sea.is_all_firm(shore) and not eastern_sea.is_all_water(shore)
}

test "water lies over marsh, and marsh over a hill" {
  terrain = Terrain {
    water: disc(9.0, 9.0, 1.0),
    marsh: disc(9.0, 9.0, 2.0),
    hills: disc(9.0, 9.0, 3.0),
  }

  grounds = [9.5, 10.5, 11.5, 12.5].map(east => terrain.ground_at(at_leagues(east, 9.0)))
  expect grounds == [:water, :marsh, :hilltop, :meadow]
}

test "everywhere off the map is water" {
  terrain = park()
  for (east, south) in [(-0.01, 5.0), (5.0, -0.01), (48.0, 5.0), (5.0, 36.0)] {
    expect terrain.ground_at(at_leagues(east, south)) == :water
  }

  expect terrain.ground_at(at_leagues(47.99, 35.99)) == :meadow
}
