// The promise that every address can be reached with slightly imperfect timing, in a player's own
// terms. The page never calls these functions. They play by the same `hint`, `count_frame` and
// `press` that it does, so their claims join the charts' proof, which is in degrees, to the game.
import ./chart { is_in_village, slack, the_stride_gets_nearer, there_is_a_stride_to_take }
import ./geometry { turned }
import ./round { Round }
import ./route { hint }
import ./stopwatch { Stopwatch }
import ./swing { leeway_is_within_slack }

// How many milliseconds late a press is, or early if it's negative.
pub type Lateness = Int where -50 <= it <= 50

// The most strides that the chart allows from here to a village.
pub spec fn strides_left(round: Round, letter: Int) -> Int { round.advice(letter).strides }

// Any press that's heard within 50 ms of a moment when the boot points along the hint is a stride
// onto firm ground, and leaves fewer to go.
pub fn press_in_the_wedge(edit round: Round, edit watch: Stopwatch, letter: Int, due: Size) {
  proved require round.is_in_bag(letter)
  proved require hint(round, watch, letter) is some(way)
    and round.swing().bearing_at(due) == way.aim
  proved require -50 <= watch.ms() - due <= 50
  proved require watch.elapsed >= watch.ready_at and not round.swing().has_sunk_at(watch.ms())
  claim round.ground().is_firm() and round.score() == old round.score() + 1
  claim round.splashes == old round.splashes and round.bag == old round.bag
  claim strides_left(round, letter) < old strides_left(round, letter)

  spec chart = round.bag.letters[letter].chart.value
  spec next = round.heel().stepped(round.swing().bearing_at(watch.ms()))
  proof leeway_is_within_slack(round.swing(), due, watch.ms())
  prove every error in -slack..=slack {
    if next == round.heel().stepped(turned(chart.advice_at(round.heel()).aim, error)) {
      round.bag.country.terrain.ground_at(next).is_firm()
        and chart.advice_at(next).strides < strides_left(round, letter)
    }
  } by {
    the_stride_gets_nearer(chart, round.bag.country.terrain, chart, true, round.heel(), error)
  }

  _ = watch.press(edit round)
}

// Follows the hints to a village, and is off by each of `errors` in turn. It may set out from
// anywhere, at any moment when a hint is showing.
pub fn follow_the_hints(edit round: Round, edit watch: Stopwatch, letter: Int, errors: [Lateness]) {
  proved require round.is_in_bag(letter)
  proved require errors.size >= strides_left(round, letter)
  proved require hint(round, watch, letter) is not none
  claim terminates
  claim round.is_delivered(letter) and round.splashes == old round.splashes
  claim round.score() <= old round.score() + old strides_left(round, letter)

  for taken, error in errors {
    invariant round.score() == old round.score() + taken
    invariant strides_left(round, letter) + taken <= old strides_left(round, letter)
    invariant round.ground().is_firm()
      or (identical(round, old round) and identical(watch, old watch))

    if round.is_delivered(letter) { return }
    way = hint(round, watch, letter) else return
    swing = round.swing()

    // If the wedge comes too soon, this waits for another turn. A marsh has none, so there it
    // presses at once.
    var due = swing.first_reaches(way.aim)
    while swing.ground != :marsh and 1000 * (due + error) < max(watch.elapsed, watch.ready_at) {
      invariant swing.bearing_at(due) == way.aim
      invariant swing.ground != :marsh or due == swing.first_reaches(way.aim)

      due += 360 * swing.ms_per_degree()
    }

    while watch.ms() < due + error {
      decreases due + error - watch.ms()

      watch.count_frame(1000, false)
    }

    press_in_the_wedge(edit round, edit watch, letter, due)
  }

  // A chart runs out of strides only inside its village.
  spec chart = round.bag.letters[letter].chart.value
  prove if not is_in_village(round.heel(), chart.address) { strides_left(round, letter) > 0 } by {
    there_is_a_stride_to_take(chart, round.bag.country.terrain, chart, true, round.heel())
  }
}
