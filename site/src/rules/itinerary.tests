import ./samples { parkland }

test "legs are in the order of delivery, and the crow flies from address to address" {
  var round = Round(parkland())
  expect legs(round).is_empty()
  for bearing in [0, 180, 270, 90, 270, 0] { _ = round.put_down(bearing) }

  [first, second] = legs(round) else panic("there aren't two legs")
  expect (first.village, first.strides) == ("Beeham", 2) and first.crow_leagues.is_near(9.9, 0.01)
  expect second == Leg { village: "Aby", crow_leagues: 7.0, strides: 3 }
}

expect [12, 14, 15].map(score => against_par(score, 14))
  == ["2 under par", "level with par", "1 over par"]

test "a rank goes by strides over par" {
  expect rank(13, 14) == "Postmaster General" and rank(14, 14) == "Royal Courier"
  expect rank(each(15, 17), 14) == "First-class post"
  expect rank(each(18, 22), 14) == "Second-class post"
  expect rank(23, 14) == "The scenic route"
}
