import ./country { generate }
import ./geometry { at_leagues }
import ./samples { parkland }

test "the official round takes the villages in the shorter order" {
  heels = [at_leagues(20.0, 18.0), at_leagues(13.0, 18.0), at_leagues(13.0, 25.0)]
  expect official_round(parkland().value) == heels
}

test "par can be played, on firm ground all the way" {
  country = generate(each(1, 2, 3))
  heels = official_round(country)
  var round = Round(Frozen.of(country))
  for heel in heels[1..] {
    expect not round.is_finished()
    _ = round.put_down(round.heel().bearing_to(heel))
    expect round.heel() == heel and round.ground().is_firm()
  }

  expect round.is_finished() and round.score() == heels.size - 1
}

test "the nearest village is one that still has a letter coming" {
  var round = Round(parkland())
  expect nearest_village(round) == 0
  _ = round.put_down(270)
  expect nearest_village(round) == 1
  _ = round.put_down(180)
  expect nearest_village(round) is none
}

test "a hint gives the aim and the landings" {
  expect hint(Round(parkland()), 0) == Hint { aim: 270, heels: [at_leagues(13.0, 18.0)] }
}

test "a hint in a marsh is given only if there's time to follow it" {
  var round = Round(parkland())
  expect round.put_down(90) == :stood(:marsh)

  // The right boot sets off from the west and swings through the south, so it has soon passed the
  // way to Beeham. From a little farther north, the way to Aby is nearly a whole turn off.
  expect hint(round, 1) is not none
  var northerly = Round(parkland())
  expect northerly.put_down(78) == :stood(:marsh)
  expect hint(northerly, 0) is none
}
