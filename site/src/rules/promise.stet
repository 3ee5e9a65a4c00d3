// The promise that every address can be reached with slightly imperfect timing, in a player's own
// terms. The page never calls these functions. They play by the same `hint`, `count_frame` and
// `press` that it does, so their claims join the charts' proof, which is in degrees, to the game.
import ./chart { a_charted_stride_gets_nearer, is_in_village, slack, there_is_a_stride_to_take }
import ./geometry { turned }
import ./round { Round }
import ./route { hint }
import ./stopwatch { Stopwatch }
import ./swing { leeway_is_within_slack }

// How many milliseconds late a press is, or early if it's negative.
pub type Lateness = Int where -50 <= it <= 50

// The most strides that the chart allows from here to a village.
pub spec fn strides_left(round: Round, village: Int) -> Int {
  round.country.villages[village].chart.advice_at(round.heel()).strides
}

// Any press that's heard within 50 ms of a moment when the boot points along the hint is a stride
// onto firm ground, and leaves fewer to go.
pub fn press_in_the_wedge(edit round: Round, edit watch: Stopwatch, village: Int, due: Size) {
  proved require 0 <= village < round.country.villages.size and not round.has_reached(village)
  proved require hint(round, watch, village) is some(way)
    and round.swing().bearing_at(due) == way.aim
  proved require -50 <= watch.ms() - due <= 50
  proved require watch.elapsed >= watch.ready_at and not round.swing().has_sunk_at(watch.ms())
  claim round.ground().is_firm() and round.score() == old round.score() + 1
  claim round.splashes == old round.splashes and round.country == old round.country
  claim strides_left(round, village) < old strides_left(round, village)

  spec chart = round.country.villages[village].chart
  spec next = round.heel().stepped(round.swing().bearing_at(watch.ms()))
  proof leeway_is_within_slack(round.swing(), due, watch.ms())
  prove every error in -slack..=slack {
    if next == round.heel().stepped(turned(chart.advice_at(round.heel()).aim, error)) {
      round.country.terrain.ground_at(next).is_firm()
        and chart.advice_at(next).strides < strides_left(round, village)
    }
  } by {
    a_charted_stride_gets_nearer(chart, round.country.terrain, round.heel(), error)
  }

  _ = watch.press(edit round)
}

// Follows the hints to a village, and is off by each of `errors` in turn. It may set out from
// anywhere, at any moment when a hint is showing.
pub fn follow_the_hints(
  edit round: Round,
  edit watch: Stopwatch,
  village: Int,
  errors: [Lateness],
) {
  proved require 0 <= village < round.country.villages.size
  proved require errors.size >= strides_left(round, village)
  proved require hint(round, watch, village) is not none
  claim terminates
  claim round.has_reached(village) and round.splashes == old round.splashes
  claim round.score() <= old round.score() + old strides_left(round, village)

  for taken, error in errors {
    invariant round.score() == old round.score() + taken
    invariant strides_left(round, village) + taken <= old strides_left(round, village)
    invariant round.ground().is_firm()
      or (identical(round, old round) and identical(watch, old watch))

    if round.delivered_on(village) is not none { return }
    way = hint(round, watch, village) else return
    swing = round.swing()

    // If the wedge comes too soon, this waits for another turn. A marsh has none, so there it
    // presses at once.
    var due = swing.first_reaches(way.aim)
    while swing.ground != :marsh and 1000 * (due + error) < max(watch.elapsed, watch.ready_at) {
      invariant swing.bearing_at(due) == way.aim
      invariant swing.ground != :marsh or due == swing.first_reaches(way.aim)

      due += 360 * swing.ms_per_degree()
    }

    while watch.ms() < due + error {
      decreases due + error - watch.ms()

      watch.count_frame(1000, false)
    }

    press_in_the_wedge(edit round, edit watch, village, due)
  }

  // A chart runs out of strides only inside its village.
  spec chart = round.country.villages[village].chart
  prove if not is_in_village(round.heel(), chart.address) { strides_left(round, village) > 0 } by {
    there_is_a_stride_to_take(chart, round.country.terrain, round.heel())
  }
}
