import ./geometry { at_leagues }
import ./samples { ordinary_bag, parkland, press_at }

test "a hint gives the aim and the landings" {
  expect hint(Round(parkland()), Stopwatch(), 0)
    == Hint { aim: 270, prints: [Print { heel: at_leagues(13.0, 18.0), foot: :left }] }
}

// Walks from the park's post office into its marsh.
fn into_the_marsh(bearings: [Int]) -> (Round, Stopwatch) {
  var round = Round(parkland()), watch = Stopwatch()
  for bearing in bearings { press_at(edit round, edit watch, bearing) }
  expect round.ground() == :marsh
  (round, watch)
}

test "a hint in a marsh is given only if there's time to follow it" {
  // The right boot sets off from the west and swings through the south, so it has passed the way to
  // Beeham before a press is heard. From a little farther north, the way to Aby is nearly a whole
  // turn off.
  (round, watch) = into_the_marsh([90])
  expect hint(round, watch, 1) is none
  (northerly, northerly_watch) = into_the_marsh([78])
  expect hint(northerly, northerly_watch, 0) is none

  // Coming from the far side, both ways are less than half a turn off.
  (easterly, easterly_watch) = into_the_marsh([180, 45, 90, 300])
  expect [0, 1].all(village => hint(easterly, easterly_watch, village) is not none)
}

test "a marsh's hint lasts until a press would be more than 50 ms late" {
  (round, on_landing) = into_the_marsh([180, 45, 90, 300])
  way = hint(round, on_landing, 1) else panic("there's no hint")
  last = round.swing().first_reaches(way.aim) + 50
  var watch = copy on_landing
  while watch.ms() < 2500 {
    expect (hint(round, watch, 1) == way) == (watch.ms() <= last)
    watch.count_frame(1000, false)
  }
}

// Whether a press is heard, and lands on firm ground, when the clock reads `ms`.
fn can_step_at(take round: Round, take watch: Stopwatch, ms: Int) -> Bool {
  while watch.ms() < ms { watch.count_frame(10_000, false) }
  watch.press(edit round) is not none and round.ground().is_firm()
}

// Each way of stepping into a marsh from the post office, or from a spread of spots a stride away.
fn marsh_landings(bag: Frozen<Bag>) -> List<(Round, Stopwatch)> {
  var starts: List<Round> = [Round(bag)], landings = List<(Round, Stopwatch)>()
  for bearing in 0..360 by 30 {
    var round = Round(bag)
    if round.put_down(bearing) != :splash and round.ground().is_firm() { starts.push(round) }
  }

  for start in starts {
    for degrees in 0..360 {
      var round = start, watch = Stopwatch()
      for _ in 0..degrees {
        watch.count_frame(1000 * start.swing().ms_per_degree(), false)
      }

      if watch.press(edit round) == :stood(:marsh) { landings.push((round, watch)) }
    }
  }

  landings
}

test "a marsh gets a hint just when presses 50 ms early and late would both be heard" {
  var tried = Set<Int>()
  for bag in [ordinary_bag(2), ordinary_bag(3), parkland()] {
    for (round, watch) in marsh_landings(bag) {
      for i in round.waiting() {
        due = round.swing().first_reaches(round.advice(i).aim)
        can_follow = [due - 50, due + 50].all(ms => can_step_at(round, watch, ms))
        expect (due, hint(round, watch, i) is not none) == (due, can_follow)
        tried.add(due)
      }
    }
  }

  // These are the moments on each side of the two limits.
  expect [190, 200, 2440, 2450].all(due => tried.has(due))
}
