// Routes that follow the charts, for the hints and for par.
import ./bag { Bag }
import ./geometry { Bearing, are_a_stride_apart }
import ./letter { a_charted_stride_is_progress }
import ./round { Round }
import ./stopwatch { Stopwatch }
import ./swing { leeway_ms }
import ./trail { Print }

// Whether each print after the first is on firm ground, and a stride from the one before.
pub spec fn is_firm_walk(bag: Bag, prints: [Print]) -> Bool {
  every i in 1..prints.size {
    are_a_stride_apart(prints[i - 1].heel, prints[i].heel)
      and prints[i].foot != prints[i - 1].foot
      and bag.ground_at(prints[i].heel).is_firm()
  }
}

// Where each stride lands if its timing is perfect.
fn follow(round: Round, index: Int) -> List<Print> {
  proved require round.is_in_bag(index)
  spec from = round.trail.planted()
  spec charted = round.bag.letters[index]
  claim terminates
  claim is_firm_walk(round.bag.value, [from] + result)
  claim 1 <= result.size <= charted.advice_at(from).strides
  claim result[0] == from.stepped(charted.advice_at(from).aim)
  claim charted.suits(result[result.size - 1])

  letter = round.bag.letters[index]
  var prints = List<Print>(), planted = round.trail.planted()
  loop {
    invariant planted == (prints.last() else from)
    invariant is_firm_walk(round.bag.value, [from] + prints)
    invariant prints.size + letter.advice_at(planted).strides <= letter.advice_at(from).strides
    decreases letter.advice_at(planted).strides

    proof a_charted_stride_is_progress(letter, round.bag.country.terrain, planted, 0)
    planted = planted.stepped(letter.advice_at(planted).aim)
    prints.push(planted)
    if letter.suits(planted) { return prints }
  }
}

// Whether a round has kept to firm ground, and had no fine.
pub spec fn is_faultless(round: Round) -> Bool {
  round.splashes.is_empty()
    and round.fined_on is none
    and every print in round.trail.prints { round.bag.ground_at(print.heel).is_firm() }
}

// The Post Office's own round, which takes the charted routes in whichever order is shortest and
// has no fine. Its score is par.
pub fn official_round(bag: Frozen<Bag>) -> Round {
  claim result.bag == bag and result.is_finished() and is_faultless(result)

  var best: Round? = none
  search(Round(bag), edit best)
  best else panic("an express that goes first is on time")
}

fn search(so_far: Round, edit best: Round?) {
  proved require is_faultless(so_far)
  proved require if best is some(round) {
    round.bag == so_far.bag and round.is_finished() and is_faultless(round)
  }

  claim best is some(round)
    and round.bag == so_far.bag
    and round.is_finished()
    and is_faultless(round)

  // Each letter takes a stride at least.
  if best is some(round) and so_far.score() + so_far.letters_to_go() >= round.score() { return }
  if so_far.is_finished() { best = so_far }
  for letter in so_far.waiting() {
    next = after_delivering(copy so_far, letter)
    if next.fined_on is none { search(next, edit best) }
  }
}

fn after_delivering(take round: Round, letter: Int) -> Round {
  while not round.is_delivered(letter) { _ = round.put_down(round.advice(letter).aim) }
  round
}

// The letter in the bag whose address is nearest as the crow flies.
pub fn nearest_letter(round: Round) -> Int? {
  claim (result is none) == round.is_finished()
  claim if result is some(letter) { round.waiting().has(letter) }

  round.waiting().min_by(letter => {
    round.heel().leagues_to(round.bag.letters[letter].address()).ordered_bits()
  })
}

pub data Hint { aim: Bearing, prints: List<Print> }

// There's always a hint on firm ground. In a marsh there's one only if the whole of its leeway
// comes after the bounce and before the boot sinks, and only until that leeway is over.
pub fn hint(round: Round, watch: Stopwatch, letter: Int) -> Hint? {
  require round.is_in_bag(letter)
  spec charted = round.advice(letter).aim
  spec on_time = round.swing().first_reaches(charted)
  spec is_in_time = 1000 * (on_time - 50) >= watch.ready_at and watch.ms() <= on_time + 50 < 2500
  claim (result is not none) == (round.ground().is_firm() or is_in_time)
  claim if result is some(way) { way.aim == charted }

  // The marks are real strides on firm ground. They start in the wedge, and end in a delivery.
  claim if result is some(way) {
    way.prints.first() == round.trail.planted().stepped(way.aim)
      and is_firm_walk(round.bag.value, [round.trail.planted()] + way.prints)
      and round.bag.letters[letter].suits(way.prints[way.prints.size - 1])
  }

  aim = round.advice(letter).aim
  swing = round.swing()
  due = swing.first_reaches(aim)
  if not watch.can_reach(swing, due - leeway_ms, due + leeway_ms) { return none }
  Hint { aim, prints: follow(round, letter) }
}
