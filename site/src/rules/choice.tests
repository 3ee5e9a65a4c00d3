import ./samples { parkland, special_parkland }

// In the special park, Seaton's letter is the express, and is due by 3. There's a lake at 0
// degrees.
const express = 2

test "the express is preferred to the nearest letter until no strides are left" {
  var round = Round(special_parkland())
  expect round.bag.letters[express].terms == :express(3) and nearest_letter(round) == 0
  for preferred in [express, express, express, 0, 0] {
    expect preferred_letter(round) == preferred
    expect round.put_down(0) == :splash
  }
}

test "with no express in the bag, the nearest letter is preferred" {
  expect preferred_letter(Round(parkland())) == 0

  var round = Round(special_parkland())
  expect round.put_down(270) == :delivered(0) and preferred_letter(round) == express
  expect round.put_down(0) == :delivered(express)
    and preferred_letter(round) == nearest_letter(round)
}
