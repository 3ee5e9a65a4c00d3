// The promise that every letter can be delivered with slightly imperfect timing, in a player's own
// terms. The page never calls these functions. They play by the same `hint`, `count_frame` and
// `press` that it does, so their claims join the charts' proof, which is in degrees, to the game.
import ./bag { Bag, express_place }
import ./chart { slack }
import ./choice { chosen_after, preferred_letter }
import ./geometry { turned }
import ./letter { a_charted_stride_is_progress }
import ./par { can_go_next }
import ./round { Round }
import ./stopwatch { Stopwatch }
import ./swing { leeway_is_within_slack }
import ./way { hint }

// How many milliseconds late a press is, or early if it's negative.
pub type Lateness = Int where -50 <= it <= 50

// Any press that's heard within 50 ms of a moment when the boot points along the hint is a stride
// onto firm ground, and leaves fewer to go.
pub fn press_in_the_wedge(edit round: Round, edit watch: Stopwatch, place: Int, due: Size) {
  proved require round.is_in_bag(place)
  proved require hint(round, watch, place) is some(way) and round.swing().bearing_at(due) == way.aim
  proved require -50 <= watch.ms() - due <= 50
  proved require watch.elapsed >= watch.ready_at and not round.swing().has_sunk_at(watch.ms())
  claim round.ground().is_firm() and round.trail.strides() == old round.trail.strides() + 1
  claim round.splashes == old round.splashes and round.bag == old round.bag
  claim round.strides_left(place) < old round.strides_left(place)
  claim if can_go_next(old round, place) {
    round.fine() == old round.fine() and can_go_next(round, place)
  }

  spec charted = round.bag.letters[place]
  spec planted = round.trail.planted()
  spec next = planted.stepped(round.swing().bearing_at(watch.ms()))
  proof leeway_is_within_slack(round.swing(), due, watch.ms())
  prove every error in -slack..=slack {
    if next == planted.stepped(turned(round.advice(place).aim, error)) {
      round.bag.ground_at(next.heel).is_firm()
        and round.strides_left(place) > 0
        and (charted.suits(next) or charted.advice_at(next).strides < round.strides_left(place))
    }
  } by {
    a_charted_stride_is_progress(charted, round.bag.country.terrain, planted, error)
  }

  _ = watch.press(edit round)
}

// Waits for the wedge, and presses that many milliseconds off its middle.
fn follow_one_hint(edit round: Round, edit watch: Stopwatch, place: Int, error: Lateness) {
  proved require round.is_in_bag(place) and hint(round, watch, place) is not none
  claim terminates
  claim round.ground().is_firm() and round.trail.strides() == old round.trail.strides() + 1
  claim round.splashes == old round.splashes and round.bag == old round.bag
  claim round.strides_left(place) < old round.strides_left(place)
  claim if can_go_next(old round, place) {
    round.fine() == old round.fine() and can_go_next(round, place)
  }

  way = hint(round, watch, place) else return
  swing = round.swing()

  // If the wedge comes too soon, this waits for another turn. A marsh has none, so there it
  // presses at once.
  var due = swing.first_reaches(way.aim)
  while swing.ground != :marsh and 1000 * (due + error) < max(watch.elapsed, watch.ready_at) {
    invariant swing.bearing_at(due) == way.aim
    invariant swing.ground != :marsh or due == swing.first_reaches(way.aim)

    due += 360 * swing.ms_per_degree()
  }

  while watch.ms() < due + error {
    decreases due + error - watch.ms()

    watch.count_frame(1000, false)
  }

  press_in_the_wedge(edit round, edit watch, place, due)
}

// Follows the hints for a letter, and is off by each of `errors` in turn. It may set out from
// anywhere, on either foot, at any moment when a hint is showing.
pub fn follow_the_hints(edit round: Round, edit watch: Stopwatch, place: Int, errors: [Lateness]) {
  proved require round.is_in_bag(place)
  proved require errors.size >= round.strides_left(place)
  proved require hint(round, watch, place) is not none
  claim terminates
  claim round.is_delivered(place) and round.splashes == old round.splashes
  claim round.trail.strides() <= old round.trail.strides() + old round.strides_left(place)
  claim round.bag == old round.bag
  claim if can_go_next(old round, place) { round.fine() == old round.fine() }

  for taken, error in errors {
    invariant round.strides_left(place) + taken <= old round.strides_left(place)
    invariant round.ground().is_firm()
      or (identical(round, old round) and identical(watch, old watch))

    if round.is_delivered(place) { return }
    follow_one_hint(edit round, edit watch, place, error)
  }

  // A chart runs out of strides only once its letter is delivered.
  prove if not round.is_delivered(place) { round.strides_left(place) > 0 } by {
    a_charted_stride_is_progress(
      round.bag.letters[place],
      round.bag.country.terrain,
      round.trail.planted(),
      0,
    )
  }
}

// Following the hints straight from the post office gets the express there on time.
pub fn run_the_express(bag: Frozen<Bag>, place: Int, errors: [Lateness]) -> Round {
  proved require 0 <= place < bag.letters.size
  proved require bag.letters[place].terms is :express(due) and errors.size >= due
  claim result.is_delivered(place) and result.fine() == 0
  claim bag.letters[place].terms is :express(due) and result.score() < due

  var round = Round(bag), watch = Stopwatch()
  follow_the_hints(edit round, edit watch, place, errors)
  round
}

// Opens a bag, shows the way, and follows it to whichever letter the page chooses. It presses once
// for each of `errors`, or until the round is over, and is never fined.
pub fn follow_the_page(bag: Frozen<Bag>, errors: [Lateness]) -> Round {
  claim result.fine() == 0
  claim result.is_finished() or result.score() == errors.size

  var round = Round(bag), watch = Stopwatch()
  var chosen = preferred_letter(round)
  for error in errors {
    // A stride that's on course brings no fine, and the next choice is on course too.
    invariant is_on_course(round, chosen)

    place = chosen else break
    before = copy round
    follow_one_hint(edit round, edit watch, place, error)
    chosen = choose_on_course(before, round, place)
  }

  round
}

// Whether the chosen letter is in the bag, and making for it is sure to bring no fine.
spec fn is_on_course(round: Round, chosen: Int?) -> Bool {
  place = chosen else return round.is_finished()
  round.is_in_bag(place) and can_go_next(round, place)
}

fn choose_on_course(before: Round, round: Round, place: Int) -> Int? {
  proved require before.is_in_bag(place) and identical(round.bag, before.bag)
  proved require can_go_next(round, place) and (round.is_in_bag(place) or round.is_delivered(place))
  claim is_on_course(round, result)

  // An express that can still be reached in time isn't late, since that takes a stride at least.
  prove if round.is_in_bag(express_place) { round.strides_left(express_place) > 0 } by {
    a_charted_stride_is_progress(
      round.bag.letters[express_place],
      round.bag.country.terrain,
      round.trail.planted(),
      0,
    )
  }

  chosen_after(before, round, place, true)
}
