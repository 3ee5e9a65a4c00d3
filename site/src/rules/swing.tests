const on_meadow = Swing { foot: :left, from: 300, ground: :meadow }

test "the left boot swings clockwise, and the right one the other way" {
  expect [0, 500, 1000, 3600].map(ms => on_meadow.bearing_at(ms)) == [300, 350, 40, 300]
  expect Swing { ..on_meadow, foot: :right }.bearing_at(500) == 250
}

test "a hilltop halves the pace, and a marsh doesn't change it" {
  expect Swing { ..on_meadow, ground: :hilltop }.bearing_at(1000) == 350
  expect Swing { ..on_meadow, ground: :marsh }.bearing_at(1000) == 40
}

test "only a marsh sinks, after two and a half seconds" {
  on_marsh = Swing { ..on_meadow, ground: :marsh }
  expect not on_marsh.has_sunk_at(2499) and on_marsh.has_sunk_at(2500)
  expect not Swing { ..on_meadow, ground: each(:meadow, :hilltop) }.has_sunk_at(1_000_000)
}

expect on_meadow.first_reaches(290) == 3500
