import ./samples { disc, park, parkland, special_parkland }
import ./terrain { Terrain }

// In the special park, Seaton's letter is the express, and is due by 3. There's a lake at 0
// degrees.
const express = 2

test "the nearest village is one that still has a letter coming" {
  var round = Round(parkland())
  expect nearest_letter(round) == 0
  _ = round.put_down(270)
  expect nearest_letter(round) == 1
  _ = round.put_down(180)
  expect nearest_letter(round) is none
}

test "the express is preferred to the nearest letter until no strides are left" {
  var round = Round(special_parkland())
  expect round.bag.letters[express].terms == :express(3) and nearest_letter(round) == 0
  for preferred in [express, express, express, 0, 0] {
    expect preferred_letter(round) == preferred
    expect round.put_down(0) == :splash
  }
}

test "with no express in the bag, the nearest letter is preferred" {
  expect preferred_letter(Round(parkland())) == 0

  var round = Round(special_parkland())
  expect round.put_down(270) == :delivered(0) and preferred_letter(round) == express
  expect round.put_down(0) == :delivered(express)
    and preferred_letter(round) == nearest_letter(round)
}

// The special park, before and after the last of these presses.
fn last_press(bearings: [Int]) -> (Round, Round) {
  var round = Round(special_parkland())
  for bearing in bearings[..bearings.size - 1] { _ = round.put_down(bearing) }
  before = copy round
  _ = round.put_down(bearings[bearings.size - 1])
  (before, round)
}

test "the express is given up as it turns late, unless the way is shown, and no other letter is" {
  (before, after) = last_press([0, 0, each(0, 180, 90)])
  expect has_turned_late(before, after) and nearest_letter(after) != express
  expect chosen_after(before, after, express, false) == nearest_letter(after)
  expect chosen_after(before, after, express, true) == express
  expect chosen_after(before, after, 3, each(false, true)) == 3
}

test "an express that turns late stays chosen if it's the nearest" {
  (before, after) = last_press([0, 0, 315])
  expect has_turned_late(before, after) and chosen_after(before, after, express, false) == express
}

test "the express turns late only once, and not if its last stride delivers it" {
  for splashes in [2, 4] {
    (before, after) = last_press(List.filled(splashes, 0))
    expect not has_turned_late(before, after)
    expect chosen_after(before, after, express, false) == express
  }

  (before, after) = last_press([0, 270, 0])
  expect after.is_delivered(express) and not has_turned_late(before, after)
}

test "a way back of several strides may go past the score that the express is due by" {
  marshland = Terrain { ..park(), marsh: disc(30.5, 17.0, 4.0) }
  var round = Round(special_parkland(marshland))
  for bearing in [90, 90] { expect round.put_down(bearing) == :stood(:marsh) }
  before = copy round
  expect round.scramble_back() == 2 and round.score() == 4
  expect has_turned_late(before, round) and chosen_after(before, round, express, false) == 0
}

test "a way that's being shown keeps to its letter, though the express is waiting" {
  (before, after) = last_press([270])
  expect chosen_after(before, after, 1, true) == 1
  expect chosen_after(before, after, 1, false) == express
  expect chosen_after(before, after, 0, true) == express
}
