import ./country { Country }
import ./geometry { Point, at_leagues }
import ./samples { ordinary_bag, parkland, press_at, special_bag }
import ./stopwatch { Stopwatch }

test "the official round takes the villages in the shorter order" {
  heels = [at_leagues(20.0, 18.0), at_leagues(13.0, 18.0), at_leagues(13.0, 25.0)]
  expect official_round(parkland()).trail.prints.map(print => print.heel) == heels
}

test "par can be played, on firm ground all the way" {
  bag = ordinary_bag(each(1, 2, 3))
  heels = official_round(bag).trail.prints.map(print => print.heel)
  var round = Round(bag)
  for heel in heels[1..] {
    expect not round.is_finished()
    _ = round.put_down(round.heel().bearing_to(heel))
    expect round.heel() == heel and round.ground().is_firm()
  }

  expect round.is_finished() and round.score() == heels.size - 1
}

// The fewest strides over every order of the letters that are left, with nothing cut short.
fn fewest_strides(country: Country, from: Point, left: [Int]) -> Int {
  totals = left.map(village => {
    chart = country.villages[village].chart
    var heel = from, strides = 0, rest = List<Int>()
    rest.extend(left)
    while rest.has(village) {
      heel = heel.stepped(chart.advice_at(heel).aim)
      strides += 1
      rest.retain(other => heel.leagues_to(country.villages[other].address()) > 1.5)
    }

    strides + fewest_strides(country, heel, rest)
  })

  totals.min() else 0
}

test "par is the least of all the orders that the letters could be taken in" {
  bag = ordinary_bag(each(1, 4, 5, 6))
  least = fewest_strides(bag.country.value, bag.country.post_office, [0, 1, 2, 3, 4, 5, 6])
  expect official_round(bag).score() == least
}

// The same for a special bag, with the terms that README.md gives spelled out. It's none if every
// order has a fine.
fn fewest_on_time(bag: Bag, from: Point, score: Int, left: [Int]) -> Int? {
  if left.is_empty() { return score }
  totals = left.filter_map(chosen => {
    if chosen == 7 and left.has(4) { return none }
    letter = bag.letters[chosen]
    var heel = from, strides = score, rest = List<Int>()
    rest.extend(left)
    while rest.has(chosen) {
      strides += 1
      is_left = strides % 2 == 1
      chart = if is_left { letter.for_left } else { letter.for_right }
      heel = heel.stepped(chart.advice_at(heel).aim)
      here = rest.first_where(other => heel.leagues_to(bag.letters[other].address()) <= 1.5)
        else continue
      if (here == 0 and not is_left) or (here == 5 and is_left) or (here == 7 and rest.has(4)) {
        continue
      }

      if bag.letters[here].terms is :express(due) and strides > due { return none }
      rest.retain(other => other != here)
    }

    fewest_on_time(bag, heel, strides, rest)
  })

  totals.min()
}

test "the special bag's par is the least of all the orders that have no fine" {
  bag = special_bag(each(1, 4, 5, 6))
  official = official_round(bag)
  expect official.score()
    == fewest_on_time(bag.value, bag.country.post_office, 0, [0, 1, 2, 3, 4, 5, 6, 7])
  expect official.is_finished() and official.score() == official.trail.strides()
}

test "the nearest village is one that still has a letter coming" {
  var round = Round(parkland())
  expect nearest_letter(round) == 0
  _ = round.put_down(270)
  expect nearest_letter(round) == 1
  _ = round.put_down(180)
  expect nearest_letter(round) is none
}

test "a hint gives the aim and the landings" {
  expect hint(Round(parkland()), Stopwatch(), 0)
    == Hint { aim: 270, prints: [Print { heel: at_leagues(13.0, 18.0), foot: :left }] }
}

// Walks from the park's post office into its marsh.
fn into_the_marsh(bearings: [Int]) -> (Round, Stopwatch) {
  var round = Round(parkland()), watch = Stopwatch()
  for bearing in bearings { press_at(edit round, edit watch, bearing) }
  expect round.ground() == :marsh
  (round, watch)
}

test "a hint in a marsh is given only if there's time to follow it" {
  // The right boot sets off from the west and swings through the south, so it has passed the way to
  // Beeham before a press is heard. From a little farther north, the way to Aby is nearly a whole
  // turn off.
  (round, watch) = into_the_marsh([90])
  expect hint(round, watch, 1) is none
  (northerly, northerly_watch) = into_the_marsh([78])
  expect hint(northerly, northerly_watch, 0) is none

  // Coming from the far side, both ways are less than half a turn off.
  (easterly, easterly_watch) = into_the_marsh([180, 45, 90, 300])
  expect [0, 1].all(village => hint(easterly, easterly_watch, village) is not none)
}

test "a marsh's hint lasts until a press would be more than 50 ms late" {
  (round, on_landing) = into_the_marsh([180, 45, 90, 300])
  way = hint(round, on_landing, 1) else panic("there's no hint")
  last = round.swing().first_reaches(way.aim) + 50
  var watch = copy on_landing
  while watch.ms() < 2500 {
    expect (hint(round, watch, 1) == way) == (watch.ms() <= last)
    watch.count_frame(1000, false)
  }
}

// Whether a press is heard, and lands on firm ground, when the clock reads `ms`.
fn can_step_at(take round: Round, take watch: Stopwatch, ms: Int) -> Bool {
  while watch.ms() < ms { watch.count_frame(10_000, false) }
  watch.press(edit round) is not none and round.ground().is_firm()
}

// Each way of stepping into a marsh from the post office, or from a spread of spots a stride away.
fn marsh_landings(bag: Frozen<Bag>) -> List<(Round, Stopwatch)> {
  var starts: List<Round> = [Round(bag)], landings = List<(Round, Stopwatch)>()
  for bearing in 0..360 by 30 {
    var round = Round(bag)
    if round.put_down(bearing) != :splash and round.ground().is_firm() { starts.push(round) }
  }

  for start in starts {
    for degrees in 0..360 {
      var round = start, watch = Stopwatch()
      for _ in 0..degrees {
        watch.count_frame(1000 * start.swing().ms_per_degree(), false)
      }

      if watch.press(edit round) == :stood(:marsh) { landings.push((round, watch)) }
    }
  }

  landings
}

test "a marsh gets a hint just when presses 50 ms early and late would both be heard" {
  var tried = Set<Int>()
  for bag in [ordinary_bag(2), ordinary_bag(3), parkland()] {
    for (round, watch) in marsh_landings(bag) {
      for i in round.waiting() {
        due = round.swing().first_reaches(round.advice(i).aim)
        can_follow = [due - 50, due + 50].all(ms => can_step_at(round, watch, ms))
        expect (due, hint(round, watch, i) is not none) == (due, can_follow)
        tried.add(due)
      }
    }
  }

  // These are the moments on each side of the two limits.
  expect [190, 200, 2440, 2450].all(due => tried.has(due))
}
