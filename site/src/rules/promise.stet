// The promise that every letter can be delivered with slightly imperfect timing, in a player's own
// terms. The page never calls these functions. They play by the same `hint`, `count_frame` and
// `press` that it does, so their claims join the charts' proof, which is in degrees, to the game.
import ./bag { Bag }
import ./chart { slack }
import ./choice { chosen_after, preferred_letter }
import ./geometry { turned }
import ./letter { a_charted_stride_is_progress }
import ./par { can_go_next }
import ./round { Round }
import ./stopwatch { Stopwatch }
import ./swing { leeway_is_within_slack }
import ./way { hint }

// How many milliseconds late a press is, or early if it's negative.
pub type Lateness = Int where -50 <= it <= 50

// Any press that's heard within 50 ms of a moment when the boot points along the hint is a stride
// onto firm ground, and leaves fewer to go.
pub fn press_in_the_wedge(edit round: Round, edit watch: Stopwatch, letter: Int, due: Size) {
  proved require round.is_in_bag(letter)
  proved require hint(round, watch, letter) is some(way)
    and round.swing().bearing_at(due) == way.aim
  proved require -50 <= watch.ms() - due <= 50
  proved require watch.elapsed >= watch.ready_at and not round.swing().has_sunk_at(watch.ms())
  claim round.ground().is_firm() and round.trail.strides() == old round.trail.strides() + 1
  claim round.splashes == old round.splashes and round.bag == old round.bag
  claim round.strides_left(letter) < old round.strides_left(letter)
  claim if can_go_next(old round, letter) {
    round.fine() == old round.fine() and can_go_next(round, letter)
  }

  spec charted = round.bag.letters[letter]
  spec planted = round.trail.planted()
  spec next = planted.stepped(round.swing().bearing_at(watch.ms()))
  proof leeway_is_within_slack(round.swing(), due, watch.ms())
  prove every error in -slack..=slack {
    if next == planted.stepped(turned(round.advice(letter).aim, error)) {
      round.bag.ground_at(next.heel).is_firm()
        and round.strides_left(letter) > 0
        and (charted.suits(next) or charted.advice_at(next).strides < round.strides_left(letter))
    }
  } by {
    a_charted_stride_is_progress(charted, round.bag.country.terrain, planted, error)
  }

  _ = watch.press(edit round)
}

// Waits for the wedge, and presses that many milliseconds off its middle.
fn follow_one_hint(edit round: Round, edit watch: Stopwatch, letter: Int, error: Lateness) {
  proved require round.is_in_bag(letter) and hint(round, watch, letter) is not none
  claim terminates
  claim round.ground().is_firm() and round.trail.strides() == old round.trail.strides() + 1
  claim round.splashes == old round.splashes and round.bag == old round.bag
  claim round.strides_left(letter) < old round.strides_left(letter)
  claim if can_go_next(old round, letter) {
    round.fine() == old round.fine() and can_go_next(round, letter)
  }

  way = hint(round, watch, letter) else return
  swing = round.swing()

  // If the wedge comes too soon, this waits for another turn. A marsh has none, so there it
  // presses at once.
  var due = swing.first_reaches(way.aim)
  while swing.ground != :marsh and 1000 * (due + error) < max(watch.elapsed, watch.ready_at) {
    invariant swing.bearing_at(due) == way.aim
    invariant swing.ground != :marsh or due == swing.first_reaches(way.aim)

    due += 360 * swing.ms_per_degree()
  }

  while watch.ms() < due + error {
    decreases due + error - watch.ms()

    watch.count_frame(1000, false)
  }

  press_in_the_wedge(edit round, edit watch, letter, due)
}

// Follows the hints for a letter, and is off by each of `errors` in turn. It may set out from
// anywhere, on either foot, at any moment when a hint is showing.
pub fn follow_the_hints(edit round: Round, edit watch: Stopwatch, letter: Int, errors: [Lateness]) {
  proved require round.is_in_bag(letter)
  proved require errors.size >= round.strides_left(letter)
  proved require hint(round, watch, letter) is not none
  claim terminates
  claim round.is_delivered(letter) and round.splashes == old round.splashes
  claim round.trail.strides() <= old round.trail.strides() + old round.strides_left(letter)
  claim round.bag == old round.bag
  claim if can_go_next(old round, letter) { round.fine() == old round.fine() }

  for taken, error in errors {
    invariant round.strides_left(letter) + taken <= old round.strides_left(letter)
    invariant round.ground().is_firm()
      or (identical(round, old round) and identical(watch, old watch))

    if round.is_delivered(letter) { return }
    follow_one_hint(edit round, edit watch, letter, error)
  }

  // A chart runs out of strides only once its letter is delivered.
  prove if not round.is_delivered(letter) { round.strides_left(letter) > 0 } by {
    a_charted_stride_is_progress(
      round.bag.letters[letter],
      round.bag.country.terrain,
      round.trail.planted(),
      0,
    )
  }
}

// Following the hints straight from the post office gets the express there on time.
pub fn run_the_express(bag: Frozen<Bag>, letter: Int, errors: [Lateness]) -> Round {
  proved require 0 <= letter < bag.letters.size
  proved require bag.letters[letter].terms is :express(due) and errors.size >= due
  claim result.is_delivered(letter) and result.fine() == 0
  claim bag.letters[letter].terms is :express(due) and result.score() < due

  var round = Round(bag), watch = Stopwatch()
  follow_the_hints(edit round, edit watch, letter, errors)
  round
}

// Opens a bag, shows the way, and follows it to whichever letter the page chooses. It presses once
// for each of `errors`, or until the round is over, and is never fined.
pub fn follow_the_page(bag: Frozen<Bag>, errors: [Lateness]) -> Round {
  claim result.fine() == 0
  claim result.is_finished() or result.score() == errors.size

  var round = Round(bag), watch = Stopwatch()
  var chosen = preferred_letter(round)
  for error in errors {
    // A stride that's on course brings no fine, and the next choice is on course too.
    invariant is_on_course(round, chosen)

    letter = chosen else break
    before = copy round
    follow_one_hint(edit round, edit watch, letter, error)
    chosen = choose_on_course(before, round, letter)
  }

  round
}

// Whether the chosen letter is in the bag, and making for it is sure to bring no fine.
spec fn is_on_course(round: Round, chosen: Int?) -> Bool {
  letter = chosen else return round.is_finished()
  round.is_in_bag(letter) and can_go_next(round, letter)
}

fn choose_on_course(before: Round, round: Round, letter: Int) -> Int? {
  proved require before.is_in_bag(letter) and identical(round.bag, before.bag)
  proved require can_go_next(round, letter)
    and (round.is_in_bag(letter) or round.is_delivered(letter))
  claim is_on_course(round, result)

  // An express that can still be reached in time isn't late, since that takes a stride at least.
  prove if round.is_in_bag(2) { round.strides_left(2) > 0 } by {
    a_charted_stride_is_progress(
      round.bag.letters[2],
      round.bag.country.terrain,
      round.trail.planted(),
      0,
    )
  }

  chosen_after(before, round, letter, true)
}
