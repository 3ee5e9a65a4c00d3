import ./geometry { at_leagues, turned }
import ./samples { disc, park, parkland, special_bag, special_parkland }
import ./terrain { Terrain }

const start = Round(parkland())

test "a stride plants the free boot, and the other sets off from where it stood" {
  var round = start
  expect round.swing() == Swing { foot: :left, from: 180, ground: :meadow }
  expect round.put_down(180) == :stood(:hilltop)
  expect round.heel() == at_leagues(20.0, 25.0)
  expect round.swing() == Swing { foot: :right, from: 0, ground: :hilltop }
}

test "the next swing starts exactly opposite the last stride" {
  for bearing in 20..340 {
    var round = start
    _ = round.put_down(bearing)
    expect round.swing().from == turned(bearing, 180)
  }
}

test "a lake refuses the boot, at the cost of a stride" {
  var round = start
  expect round.put_down(0) == :splash
  expect round.score() == 1 and round.trail.strides() == 0
  expect round.swing().foot == :left
}

test "a letter is delivered once, and the last one finishes the round" {
  var round = start
  expect round.put_down(270) == :delivered(0)
  expect round.put_down(90) == :stood(:meadow)
  expect round.put_down(270) == :stood(:meadow)
  expect round.waiting() == [1] and not round.is_finished()
  expect round.put_down(180) == :delivered(1)
  expect round.is_finished()
  expect round.delivered_on == [some(1), some(4)]
}

test "sinking two strides into a marsh takes two strides back, on alternate feet" {
  var round = Round(parkland(Terrain { ..park(), marsh: disc(30.5, 18.0, 4.0) }))
  expect round.put_down(90) == :stood(:marsh)
  expect round.put_down(90) == :stood(:marsh)
  expect round.scramble_back() == 2
  heels = [20.0, 27.0, 34.0, 27.0, 20.0].map(east => at_leagues(east, 18.0))
  expect round.trail.prints.map(print => print.heel) == heels
  expect round.trail.prints.map(print => print.foot) == [:right, :left, :right, :left, :right]
  expect round.score() == 4
}

test "sinking goes back to the latest firm ground, and not to the start" {
  var round = start
  for bearing in [180, 45] { _ = round.put_down(bearing) }
  expect round.put_down(90) == :stood(:meadow)
  firm = round.heel()
  expect round.put_down(300) == :stood(:marsh)
  expect round.scramble_back() == 1
  expect round.heel() == firm and round.score() == 5
}

test "a second sinking goes back only through the prints since the first" {
  var round = Round(parkland(Terrain { ..park(), marsh: disc(30.5, 18.0, 4.0) }))
  for bearing in [90, 90] { _ = round.put_down(bearing) }
  expect round.scramble_back() == 2
  expect round.put_down(80) == :stood(:marsh)
  expect round.scramble_back() == 1
  expect round.heel() == at_leagues(20.0, 18.0) and round.score() == 6
}

test "the wrong heel in a village is a plain stride, and the proper one delivers" {
  var round = Round(special_bag(1))
  _ = round.put_down(20)
  expect round.put_down(230) is :stood(_) and round.letters_to_go() == round.bag.letters.size
  expect round.heel().leagues_to(round.bag.letters[0].address()) < 1.5
  for bearing in [0, 120] { _ = round.put_down(bearing) }
  expect round.put_down(240) == :delivered(0) and round.score() == 5
  expect round.trail.planted().foot == :left
}

// In country 1 the express is due by 4, and these strides deliver it on the fourth.
const to_the_express = [276, 300, 54, 330]

test "an express that's delivered just when it's due has no fine" {
  var round = Round(special_bag(1))
  for bearing in to_the_express {
    expect not round.is_late(2)
    _ = round.put_down(bearing)
  }

  expect round.is_delivered(2) and round.score() == 4 and not round.is_late(2)
}

test "a splash or a sinking uses up the express's time, and the fine comes once, on delivery" {
  var round = Round(special_bag(1))
  if round.put_down(each(140, 265)) != :splash { _ = round.scramble_back() }
  wasted = round.score()
  for bearing in to_the_express[..3] { _ = round.put_down(bearing) }
  expect round.is_late(2) and round.score() == wasted + 3
  expect round.put_down(330) == :delivered(2) and round.score() == wasted + 7

  // Stepping out and in again is two plain strides.
  for bearing in [150, 330] { expect round.put_down(bearing) is :stood(_) }
  expect round.is_late(2) and round.score() == wasted + 9
}

test "the post office takes the reply only once it's in the bag, and it needn't go last" {
  var round = Round(special_parkland())
  _ = round.put_down(180)
  expect round.put_down(0) == :stood(:meadow) and round.waiting() == [0, 1, 2, 3, 4]
  expect round.put_down(115) == :delivered(4) and round.waiting() == [0, 1, 2, 3, 5]
  expect round.put_down(295) == :delivered(5) and round.waiting() == [0, 1, 2, 3]
}
