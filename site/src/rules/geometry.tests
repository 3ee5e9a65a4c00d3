test "a stride points within half a degree of its bearing" {
  for bearing in 0..360 {
    step = stride(bearing)
    degrees = F64(step.east).atan2(F64(-step.south)).to_degrees().floor_mod(360.0)
    expect degrees.is_near(F64(bearing), 0.5)
  }
}

test "turning about and striding again comes back to the very same spot" {
  home = at_leagues(10.5, 20.25)
  for bearing in 0..360 {
    expect home.stepped(bearing).stepped(turned(bearing, 180)) == home
  }
}

test "north is up the map, and east is to the right" {
  expect at_leagues(10.0, 10.0).stepped(0) == at_leagues(10.0, 3.0)
  expect at_leagues(10.0, 10.0).stepped(90) == at_leagues(17.0, 10.0)
}

expect turned(350, 20) == 10 and turned(10, -20) == 350
expect at_leagues(1.0, 1.0).leagues_to(at_leagues(4.0, 5.0)).is_near(5.0, 1e-9)
expect at_leagues(5.0, 5.0).bearing_to(at_leagues(4.0, 6.0)) == 225
