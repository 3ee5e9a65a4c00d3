import random
import ./samples { parkland, special_bag }
import ./stopwatch { Stopwatch }

test "legs are in the order of delivery, and the crow flies from address to address" {
  var round = Round(parkland())
  expect legs(round).is_empty()
  for bearing in [0, 180, 270, 90, 270, 0] { _ = round.put_down(bearing) }

  [first, second] = legs(round) else panic("there aren't two legs")
  expect (first.village, first.strides) == ("Beeham", 3) and first.crow_leagues.is_near(9.9, 0.01)
  expect second == Leg { village: "Aby", crow_leagues: 7.0, strides: 3 }
}

const bag = parkland()

// Claims say nothing of a call that panics, so this also looks for one anywhere on the map.
test "a round of presses at random moments adds up to what was announced" (seed: u64) {
  var rng = random.new(seed), round = Round(bag), watch = Stopwatch()
  var announced = List<(Text, Int)>(), strides = 0, strides_this_leg = 0
  for _ in 0..200 {
    for _ in 0..rng.below(150) {
      watch.count_frame(rng.below(80_000), false)
      if round.swing().has_sunk_at(watch.ms()) { strides_this_leg += watch.sink(edit round) }
    }

    landing = watch.press(edit round) else continue
    strides_this_leg += 1
    if landing is :delivered(place) {
      announced.push((bag.letters[place].addressee, strides_this_leg))
      strides += replace(edit strides_this_leg, 0)
    }
  }

  expect legs(round).map(leg => (leg.village, leg.strides)) == announced
  expect round.score() == strides + strides_this_leg
  expect round.is_finished() == (announced.size == 2)
}

expect [12, 14, 15].map(score => against_par(score, 14))
  == ["2 under par", "level with par", "1 over par"]

test "a rank goes by strides over par" {
  expect rank(13, 14) == "Postmaster General" and rank(14, 14) == "Royal Courier"
  expect rank(each(15, 17), 14) == "First-class post"
  expect rank(each(18, 22), 14) == "Second-class post"
  expect rank(23, 14) == "The scenic route"
}

// A slow model of the special bag's terms in README.md, beside a player who is often astray.
test "random play of the special bag keeps to each letter's terms, and its legs add up" {
  special = special_bag(each(1, 2, 3))
  :express(due) = special.letters[2].terms else panic("the third letter isn't express")
  var rng = random.new(1), fines = 0
  for _ in 0..200 {
    var round = Round(special)
    var order = List<Int>()
    var scores: List<Int> = [0]
    var score = 0
    var is_left = true
    while order.size < 8 {
      expect not round.is_finished()
      chosen = round.waiting()[rng.below(round.waiting().size)]
      bearing = if rng.below(3) == 0 { rng.below(360) } else { round.advice(chosen).aim }
      heel = round.heel().stepped(bearing)
      landing = round.put_down(bearing)
      score += 1
      if landing == :splash { continue }

      site = special.letters.find_where(letter => heel.leagues_to(letter.address()) <= 1.5)
      is_allowed = match site {
        some(0) => is_left
        some(5) => not is_left
        some(7) => order.has(4)
        else => true
      }

      if site is some(place) and is_allowed and not order.has(place) {
        if place == 2 and score > due { score += 3 }
        order.push(place)
        scores.push(score)
        expect landing == :delivered(place)
      } else {
        expect landing is :stood(_)
      }

      is_left = not is_left
      if round.ground() == :marsh and order.size < 8 and rng.below(2) == 0 {
        back = round.scramble_back()
        score += back
        if back % 2 == 1 { is_left = not is_left }
      }

      expect round.score() == score
    }

    expect round.is_finished()
    expect legs(round).map(leg => (leg.village, leg.strides))
      == List.filled_by(8, i => (special.letters[order[i]].addressee, scores[i + 1] - scores[i]))
    if round.fine() > 0 { fines += 1 }
  }

  expect 0 < fines < 200
}
