// The way to a letter, which follows its chart from where the courier stands. promise.stet proves
// that a player can follow it.
import ./bag { Bag }
import ./geometry { Bearing, are_a_stride_apart }
import ./letter { a_charted_stride_is_progress }
import ./round { Round }
import ./stopwatch { Stopwatch }
import ./swing { leeway_ms }
import ./trail { Print }

pub data Hint { aim: Bearing, prints: List<Print> }

// There's always a hint on firm ground. In a marsh there's one only if the whole of its leeway
// comes after the bounce and before the boot sinks, and only until that leeway is over.
pub fn hint(round: Round, watch: Stopwatch, place: Int) -> Hint? {
  require round.is_in_bag(place)
  spec charted = round.advice(place).aim
  spec on_time = round.swing().first_reaches(charted)
  spec is_in_time = 1000 * (on_time - 50) >= watch.ready_at and watch.ms() <= on_time + 50 < 2500
  claim (result is not none) == (round.ground().is_firm() or is_in_time)
  claim if result is some(way) { way.aim == charted }

  // The marks are real strides on firm ground. They start in the wedge, and end in a delivery.
  claim if result is some(way) {
    way.prints.first() == round.trail.planted().stepped(way.aim)
      and is_firm_walk(round.bag.value, [round.trail.planted()] + way.prints)
      and round.bag.letters[place].suits(way.prints[way.prints.size - 1])
  }

  aim = round.advice(place).aim
  swing = round.swing()
  due = swing.first_reaches(aim)
  if not watch.can_reach(swing, due - leeway_ms, due + leeway_ms) { return none }
  Hint { aim, prints: follow(round, place) }
}

// Whether each print after the first is on firm ground, and a stride from the one before.
pub spec fn is_firm_walk(bag: Bag, prints: [Print]) -> Bool {
  every i in 1..prints.size {
    are_a_stride_apart(prints[i - 1].heel, prints[i].heel)
      and prints[i].foot != prints[i - 1].foot
      and bag.ground_at(prints[i].heel).is_firm()
  }
}

// Where each stride lands if its timing is perfect.
fn follow(round: Round, place: Int) -> List<Print> {
  proved require round.is_in_bag(place)
  spec from = round.trail.planted()
  spec charted = round.bag.letters[place]
  claim terminates
  claim is_firm_walk(round.bag.value, [from] + result)
  claim 1 <= result.size <= charted.advice_at(from).strides
  claim result[0] == from.stepped(charted.advice_at(from).aim)
  claim charted.suits(result[result.size - 1])

  letter = round.bag.letters[place]
  var prints = List<Print>(), planted = round.trail.planted()
  loop {
    invariant planted == (prints.last() else from)
    invariant is_firm_walk(round.bag.value, [from] + prints)
    invariant prints.size + letter.advice_at(planted).strides <= letter.advice_at(from).strides
    decreases letter.advice_at(planted).strides

    proof a_charted_stride_is_progress(letter, round.bag.country.terrain, planted, 0)
    planted = planted.stepped(letter.advice_at(planted).aim)
    prints.push(planted)
    if letter.suits(planted) { return prints }
  }
}
