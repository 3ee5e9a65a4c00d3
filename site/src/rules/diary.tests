import random
import ./samples { disc, park, parkland, special_parkland }
import ./terrain { Terrain }

const meadows = parkland()

fn diary(moves: List<Move>, chosen: Int? = 1) -> Diary {
  Diary { moves, chosen, was_hinted: false }
}

test "a round comes back as it was left, from any moment of random play" (seed: u64) {
  _ = play_and_pick_up(meadows, seed)
}

test "so does a round of the special bag, with its fine and its reply" {
  bag = special_parkland()
  rounds = List.filled_by(300, seed => play_and_pick_up(bag, u64(seed)))
  expect rounds.any(round => round.fine() > 0) and rounds.any(round => round.is_delivered(5))
}

fn play_and_pick_up(bag: Frozen<Bag>, seed: u64) -> Round {
  var rng = random.new(seed), round = Round(bag), watch = Stopwatch()
  for _ in 0..40 {
    for _ in 0..rng.below(100) {
      watch.count_frame(rng.below(80_000), false)
      if round.swing().has_sunk_at(watch.ms()) { _ = watch.sink(edit round) }
    }

    _ = watch.press(edit round)
    var expected = copy round
    if round.ground() == :marsh and not round.is_finished() { _ = expected.scramble_back() }
    back = diary(round.moves, chosen: round.waiting().first()).pick_up(bag)?.round
      else panic("a real round was dropped")
    expect (back.trail, back.splashes, back.moves)
      == (expected.trail, expected.splashes, expected.moves)
    expect (back.delivered_on, back.fined_on) == (expected.delivered_on, expected.fined_on)
    if rng.below(5) == 0 { (round, watch) = (back, Stopwatch()) }
  }

  round
}

test "the strides back from a marsh count once, however often the round is picked up" {
  var moves: List<Move> = [:press(0), :press(90)]
  for _ in 0..3 {
    round = diary(moves).pick_up(meadows)?.round else panic("it was dropped")
    expect round.heel() == meadows.country.post_office and round.score() == 3
    moves = round.moves
  }
}

test "a round that finished in a marsh doesn't sink" {
  boggy = parkland(Terrain { ..park(), marsh: disc(11.6, 24.9, 0.5) })
  round = diary([:press(270), :press(190)], chosen: none).pick_up(boggy)?.round
    else panic("it was dropped")
  expect round.ground() == :marsh and round.score() == 2
}

test "nothing sinks on firm ground, and nothing follows the last delivery" {
  expect diary([:sinking]).pick_up(meadows) is none
  expect diary([:press(90), :sinking, :sinking]).pick_up(meadows) is none
  whole: List<Move> = [:press(270), :press(180)]
  expect diary(whole, chosen: none).pick_up(meadows) is not none
  expect diary(whole + [each(Move.press(0), Move.sinking)], chosen: none).pick_up(meadows) is none
}

test "the chosen village has to be one whose letter is in the bag" {
  expect diary([:press(270)], chosen: 1).pick_up(meadows) is not none
  expect diary([:press(270)], chosen: each(none, some(-1), some(0), some(2))).pick_up(meadows)
    is none
  expect diary([:press(270), :press(180)], chosen: 1).pick_up(meadows) is none
}

test "a press in a marsh has to come after the bounce, and before the sinking" {
  // The right boot sets off from 270 degrees, counterclockwise, at 10 ms a degree.
  for swung in 0..360 {
    moves: List<Move> = [:press(90), :press((270 - swung).floor_mod(360))]
    expect (diary(moves).pick_up(meadows) is not none) == (15 <= swung < 250)
  }
}

test "splashes from a marsh have to come in the swing's order, and a bounce apart" {
  wet = parkland(Terrain { ..park(), water: disc(34.0, 18.0, 3.0) })
  for (second, is_possible) in [(85, true), (86, false), (100, false), (115, false)] {
    expect (diary([:press(90), :press(100), :press(second)]).pick_up(wet) is not none)
      == is_possible
  }
}

test "a reply can't have been chosen before it was in the bag" {
  bag = special_parkland()
  expect diary([], chosen: 5).pick_up(bag) is none
  expect diary([:press(115)], chosen: 5).pick_up(bag) is not none
}

test "a diary is level with one that comes back the same, and an unplayed one with no round at all" {
  bag = parkland()
  unplayed = Diary { moves: [], chosen: 0, was_hinted: false }
  in_marsh = Diary { ..unplayed, moves: [:press(90)] }
  sunk = Diary { moves: [:press(90), :sinking], chosen: 1, was_hinted: true }
  impossible = Diary { ..unplayed, moves: [:sinking] }
  expect sunk.is_level_with(Diary { ..sunk, chosen: 0 }, bag)
  expect sunk.is_level_with(in_marsh, bag) and in_marsh.is_level_with(sunk, bag)
  expect not unplayed.is_level_with(sunk, bag) and not sunk.is_level_with(unplayed, bag)
  for dropped in [some(impossible), none] {
    expect unplayed.is_level_with(dropped, bag) and not sunk.is_level_with(dropped, bag)
  }
}
