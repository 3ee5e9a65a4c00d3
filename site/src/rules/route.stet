// Routes that follow the charts, for the hints and for par.
import ./bag { Bag }
import ./geometry { Bearing, are_a_stride_apart }
import ./letter { a_charted_stride_is_progress }
import ./round { Round }
import ./stopwatch { Stopwatch }
import ./swing { leeway_ms }
import ./trail { Print }

// Whether each print after the first is on firm ground, and a stride from the one before.
pub spec fn is_firm_walk(bag: Bag, prints: [Print]) -> Bool {
  every i in 1..prints.size {
    are_a_stride_apart(prints[i - 1].heel, prints[i].heel)
      and prints[i].foot != prints[i - 1].foot
      and bag.ground_at(prints[i].heel).is_firm()
  }
}

// Where each stride lands if its timing is perfect.
fn follow(round: Round, index: Int) -> List<Print> {
  proved require round.is_in_bag(index)
  spec from = round.trail.planted()
  spec charted = round.bag.letters[index]
  claim terminates
  claim is_firm_walk(round.bag.value, [from] + result)
  claim 1 <= result.size <= charted.advice_at(from).strides
  claim result[0] == from.stepped(charted.advice_at(from).aim)
  claim charted.suits(result[result.size - 1])

  letter = round.bag.letters[index]
  var prints = List<Print>(), planted = round.trail.planted()
  loop {
    invariant planted == (prints.last() else from)
    invariant is_firm_walk(round.bag.value, [from] + prints)
    invariant prints.size + letter.advice_at(planted).strides <= letter.advice_at(from).strides
    decreases letter.advice_at(planted).strides

    proof a_charted_stride_is_progress(letter, round.bag.country.terrain, planted, 0)
    planted = planted.stepped(letter.advice_at(planted).aim)
    prints.push(planted)
    if letter.suits(planted) { return prints }
  }
}

pub spec fn has_kept_to_firm_ground(round: Round) -> Bool {
  round.splashes.is_empty()
    and every print in round.trail.prints { round.bag.ground_at(print.heel).is_firm() }
}

pub spec fn is_faultless_round(round: Round, bag: Frozen<Bag>) -> Bool {
  round.bag == bag and round.is_finished() and round.fine() == 0 and has_kept_to_firm_ground(round)
}

// The Post Office's own round, which takes the charted routes in whichever order is shortest and
// has no fine. Its score is par.
pub fn official_round(bag: Frozen<Bag>) -> Round {
  claim is_faultless_round(result, bag)

  var best: Round? = none
  search(Round(bag), edit best)

  // The express's own route leaves a stride to spare, so some order has no fine.
  prove best is not none
  best else panic("an express that goes first is on time")
}

fn search(so_far: Round, edit best: Round?) {
  proved require has_kept_to_firm_ground(so_far) and so_far.fine() == 0
  proved require if best is some(round) { is_faultless_round(round, so_far.bag) }
  claim if best is some(round) { is_faultless_round(round, so_far.bag) }
  claim if old best is not none or has_time_for_express(so_far) { best is not none }

  // Each letter takes a stride at least.
  if best is some(round) and so_far.score() + so_far.letters_to_go() >= round.score() { return }
  if so_far.is_finished() { best = so_far }
  waiting = so_far.waiting()

  // The express can go next if it's in the bag, and otherwise any letter can.
  spec has_express = so_far.is_in_bag(2) and so_far.bag.letters[2].terms is :express(_)
  prove if has_express { waiting.has(2) }
  prove if has_time_for_express(so_far) and not so_far.is_finished() {
    can_go_next(so_far, if has_express { 2 } else { waiting[0] })
  }

  for at, letter in waiting {
    invariant if old best is not none or so_far.is_finished() { best is not none }
    invariant every tried in 0..at {
      if can_go_next(so_far, waiting[tried]) { best is not none }
    }

    next = after_delivering(copy so_far, letter)
    if next.fine() == 0 { search(next, edit best) }
  }
}

fn after_delivering(take round: Round, letter: Int) -> Round {
  proved require round.is_in_bag(letter) and has_kept_to_firm_ground(round) and round.fine() == 0
  claim result.bag == old round.bag and has_kept_to_firm_ground(result)
  claim if can_go_next(old round, letter) { result.fine() == 0 and has_time_for_express(result) }

  while not round.is_delivered(letter) {
    invariant if can_go_next(old round, letter) { round.fine() == 0 and can_go_next(round, letter) }

    proof a_charted_stride_is_progress(
      round.bag.letters[letter],
      round.bag.country.terrain,
      round.trail.planted(),
      0,
    )
    _ = round.put_down(round.advice(letter).aim)
  }

  round
}

// Whether its own route would still get any express that's in the bag there on time.
spec fn has_time_for_express(round: Round) -> Bool {
  every i, letter in round.bag.letters {
    if letter.terms is :express(due) and not round.is_delivered(i) {
      round.score() + round.strides_left(i) <= due
    }
  }
}

// Whether making for this letter is sure to bring no fine.
pub spec fn can_go_next(round: Round, next: Int) -> Bool {
  has_time_for_express(round) and every i, letter in round.bag.letters {
    letter.terms is not :express(_) or round.is_delivered(i) or i == next
  }
}

// The letter in the bag whose address is nearest as the crow flies.
pub fn nearest_letter(round: Round) -> Int? {
  claim (result is none) == round.is_finished()
  claim if result is some(letter) { round.waiting().has(letter) }

  round.waiting().min_by(letter => {
    round.heel().leagues_to(round.bag.letters[letter].address()).ordered_bits()
  })
}

pub data Hint { aim: Bearing, prints: List<Print> }

// There's always a hint on firm ground. In a marsh there's one only if the whole of its leeway
// comes after the bounce and before the boot sinks, and only until that leeway is over.
pub fn hint(round: Round, watch: Stopwatch, letter: Int) -> Hint? {
  require round.is_in_bag(letter)
  spec charted = round.advice(letter).aim
  spec on_time = round.swing().first_reaches(charted)
  spec is_in_time = 1000 * (on_time - 50) >= watch.ready_at and watch.ms() <= on_time + 50 < 2500
  claim (result is not none) == (round.ground().is_firm() or is_in_time)
  claim if result is some(way) { way.aim == charted }

  // The marks are real strides on firm ground. They start in the wedge, and end in a delivery.
  claim if result is some(way) {
    way.prints.first() == round.trail.planted().stepped(way.aim)
      and is_firm_walk(round.bag.value, [round.trail.planted()] + way.prints)
      and round.bag.letters[letter].suits(way.prints[way.prints.size - 1])
  }

  aim = round.advice(letter).aim
  swing = round.swing()
  due = swing.first_reaches(aim)
  if not watch.can_reach(swing, due - leeway_ms, due + leeway_ms) { return none }
  Hint { aim, prints: follow(round, letter) }
}
