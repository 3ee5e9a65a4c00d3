import ./country { generate }
import ./geometry { at_leagues }
import ./samples { parkland }
import ./stopwatch { Stopwatch }

test "the official round takes the villages in the shorter order" {
  heels = [at_leagues(20.0, 18.0), at_leagues(13.0, 18.0), at_leagues(13.0, 25.0)]
  expect official_round(parkland().value) == heels
}

test "par can be played, on firm ground all the way" {
  country = generate(each(1, 2, 3))
  heels = official_round(country)
  var round = Round(Frozen.of(country))
  for heel in heels[1..] {
    expect not round.is_finished()
    _ = round.put_down(round.heel().bearing_to(heel))
    expect round.heel() == heel and round.ground().is_firm()
  }

  expect round.is_finished() and round.score() == heels.size - 1
}

// The fewest strides over every order of the letters that are left, with nothing cut short.
fn fewest_strides(country: Country, from: Point, left: [Int]) -> Int {
  totals = left.map(village => {
    chart = country.villages[village].chart
    var heel = from, strides = 0, rest = List<Int>()
    rest.extend(left)
    while rest.has(village) {
      heel = heel.stepped(chart.advice_at(heel).aim)
      strides += 1
      rest.retain(other => heel.leagues_to(country.villages[other].address()) > 1.5)
    }

    strides + fewest_strides(country, heel, rest)
  })

  totals.min() else 0
}

test "par is the least of all the orders that the letters could be taken in" {
  country = generate(each(1, 4, 5, 6))
  least = fewest_strides(country, country.post_office, [0, 1, 2, 3, 4, 5, 6])
  expect official_round(country).size - 1 == least
}

test "the nearest village is one that still has a letter coming" {
  var round = Round(parkland())
  expect nearest_village(round) == 0
  _ = round.put_down(270)
  expect nearest_village(round) == 1
  _ = round.put_down(180)
  expect nearest_village(round) is none
}

test "a hint gives the aim and the landings" {
  expect hint(Round(parkland()), 0) == Hint { aim: 270, heels: [at_leagues(13.0, 18.0)] }
}

test "a hint in a marsh is given only if there's time to follow it" {
  var round = Round(parkland())
  expect round.put_down(90) == :stood(:marsh)

  // The right boot sets off from the west and swings through the south, so it has passed the way to
  // Beeham before a press is heard. From a little farther north, the way to Aby is nearly a whole
  // turn off.
  expect hint(round, 1) is none
  var northerly = Round(parkland())
  expect northerly.put_down(78) == :stood(:marsh)
  expect hint(northerly, 0) is none

  // Coming from the far side, both ways are less than half a turn off.
  var easterly = Round(parkland())
  for bearing in [180, 45, 90] { _ = easterly.put_down(bearing) }
  expect easterly.put_down(300) == :stood(:marsh)
  expect hint(easterly, 0) is not none and hint(easterly, 1) is not none
}

// Whether a press is heard, and lands on firm ground, when the clock reads `ms`.
fn can_step_at(take round: Round, take watch: Stopwatch, ms: Int) -> Bool {
  while watch.ms() < ms { watch.count_frame(10_000, false) }
  watch.press(edit round) is not none and round.ground().is_firm()
}

// Each way of stepping into a marsh from the post office, or from a spread of spots a stride away.
fn marsh_landings(country: Frozen<Country>) -> List<(Round, Stopwatch)> {
  var starts: List<Round> = [Round(country)], landings = List<(Round, Stopwatch)>()
  for bearing in 0..360 by 30 {
    var round = Round(country)
    if round.put_down(bearing) != :splash and round.ground().is_firm() { starts.push(round) }
  }

  for start in starts {
    for degrees in 0..360 {
      var round = start, watch = Stopwatch()
      for _ in 0..degrees {
        watch.count_frame(1000 * start.swing().ms_per_degree(), false)
      }

      if watch.press(edit round) == :stood(:marsh) { landings.push((round, watch)) }
    }
  }

  landings
}

test "a marsh gets a hint just when presses 50 ms early and late would both be heard" {
  var tried = Set<Int>()
  for country in [Frozen.of(generate(2)), Frozen.of(generate(3)), parkland()] {
    for (round, watch) in marsh_landings(country) {
      for i, village in country.villages {
        due = round.swing().first_reaches(village.chart.advice_at(round.heel()).aim)
        can_follow = [due - 50, due + 50].all(ms => can_step_at(round, watch, ms))
        expect (due, hint(round, i) is not none) == (due, can_follow)
        tried.add(due)
      }
    }
  }

  // These are the moments on each side of the two limits.
  expect [190, 200, 2440, 2450].all(due => tried.has(due))
}
