// Par, which is the score of the best round that follows the charts.
import ./bag { Bag, express_place }
import ./letter { a_charted_stride_is_progress }
import ./round { Round }

pub spec fn has_kept_to_firm_ground(round: Round) -> Bool {
  round.splashes.is_empty()
    and every print in round.trail.prints { round.bag.ground_at(print.heel).is_firm() }
}

pub spec fn is_faultless_round(round: Round, bag: Frozen<Bag>) -> Bool {
  round.bag == bag and round.is_finished() and round.fine() == 0 and has_kept_to_firm_ground(round)
}

// The Post Office's own round, which takes the charted routes in whichever order is shortest and
// has no fine. Its score is par.
pub fn official_round(bag: Frozen<Bag>) -> Round {
  claim is_faultless_round(result, bag)

  var best: Round? = none
  search(Round(bag), edit best)

  // The express's own route leaves a stride to spare, so some order has no fine.
  prove best is not none
  best else panic("an express that goes first is on time")
}

fn search(so_far: Round, edit best: Round?) {
  proved require has_kept_to_firm_ground(so_far) and so_far.fine() == 0
  proved require if best is some(round) { is_faultless_round(round, so_far.bag) }
  claim if best is some(round) { is_faultless_round(round, so_far.bag) }
  claim if old best is not none or has_time_for_express(so_far) { best is not none }

  // Each letter takes a stride at least.
  if best is some(round) and so_far.score() + so_far.letters_to_go() >= round.score() { return }
  if so_far.is_finished() { best = so_far }
  waiting = so_far.waiting()

  // The express can go next if it's in the bag, and otherwise any letter can.
  spec has_express =
    so_far.is_in_bag(express_place) and so_far.bag.letters[express_place].terms is :express(_)
  prove if has_express { waiting.has(express_place) }
  prove if has_time_for_express(so_far) and not so_far.is_finished() {
    can_go_next(so_far, if has_express { express_place } else { waiting[0] })
  }

  for at, place in waiting {
    invariant if old best is not none or so_far.is_finished() { best is not none }
    invariant every tried in 0..at {
      if can_go_next(so_far, waiting[tried]) { best is not none }
    }

    next = after_delivering(copy so_far, place)
    if next.fine() == 0 { search(next, edit best) }
  }
}

fn after_delivering(take round: Round, place: Int) -> Round {
  proved require round.is_in_bag(place) and has_kept_to_firm_ground(round) and round.fine() == 0
  claim result.bag == old round.bag and has_kept_to_firm_ground(result)
  claim if can_go_next(old round, place) { result.fine() == 0 and has_time_for_express(result) }

  while not round.is_delivered(place) {
    invariant if can_go_next(old round, place) { round.fine() == 0 and can_go_next(round, place) }

    proof a_charted_stride_is_progress(
      round.bag.letters[place],
      round.bag.country.terrain,
      round.trail.planted(),
      0,
    )
    _ = round.put_down(round.advice(place).aim)
  }

  round
}

// Whether its own route would still get any express that's in the bag there on time.
spec fn has_time_for_express(round: Round) -> Bool {
  every place, letter in round.bag.letters {
    if letter.terms is :express(due) and not round.is_delivered(place) {
      round.score() + round.strides_left(place) <= due
    }
  }
}

// Whether making for this letter is sure to bring no fine.
pub spec fn can_go_next(round: Round, next: Int) -> Bool {
  has_time_for_express(round) and every place, letter in round.bag.letters {
    letter.terms is not :express(_) or round.is_delivered(place) or place == next
  }
}
