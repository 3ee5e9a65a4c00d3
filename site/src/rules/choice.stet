// Which letter is chosen for the player to make for: which may be, and which the page picks.
import ./bag { express_place }
import ./round { Round }

// A letter in the bag is chosen until the round is over, and then none is.
pub fn can_choose(round: Round, chosen: Int?) -> Bool {
  if chosen is some(place) { round.waiting().has(place) } else { round.is_finished() }
}

// The letter in the bag whose address is nearest as the crow flies.
pub fn nearest_letter(round: Round) -> Int? {
  claim (result is none) == round.is_finished()
  claim if result is some(place) { round.waiting().has(place) }

  round.waiting().min_by(place => {
    round.heel().leagues_to(round.bag.letters[place].address()).ordered_bits()
  })
}

// Whether this letter is an express that's in the bag, with a stride or more left.
spec fn is_urgent(round: Round, place: Int) -> Bool {
  round.is_in_bag(place) and round.bag.letters[place].terms is :express(due) and round.score() < due
}

// The express, while it's in the bag and isn't late.
fn urgent_letter(round: Round) -> Int? {
  claim every place: Int { (result == place) == is_urgent(round, place) }

  round.waiting().first_where(
    place => round.bag.letters[place].terms is :express(_) and not round.is_late(place)
  )
}

// What the page chooses whenever the choice falls to it.
pub fn preferred_letter(round: Round) -> Int? {
  claim if is_urgent(round, express_place) {
    result == express_place
  } else {
    result == nearest_letter(round)
  }

  claim can_choose(round, result)

  urgent_letter(round) else return nearest_letter(round)
}

// Whether a move used up the express's last stride, and left it in the bag.
pub fn has_turned_late(before: Round, after: Round) -> Bool {
  claim if identical(after.bag, before.bag) {
    result
      == (is_urgent(before, express_place)
        and after.is_in_bag(express_place)
        and not is_urgent(after, express_place))
  }

  express = urgent_letter(before) else return false
  after.is_in_bag(express) and after.is_late(express)
}

// The letter to make for after a stride, a splash or the way back from a marsh.
pub fn chosen_after(before: Round, after: Round, chosen: Int, is_hinting: Bool) -> Int? {
  claim if after.is_in_bag(chosen) or after.is_delivered(chosen) { can_choose(after, result) }

  // The way that's being shown never turns to another letter before its own is delivered.
  claim if is_hinting and not after.is_delivered(chosen) { result == chosen }

  // A move that delivers nothing leaves the choice alone, unless that's an express turning late
  // with the way hidden.
  spec is_overtaken = chosen == express_place and has_turned_late(before, after) and not is_hinting
  spec has_delivered_nothing = after.delivered_on == before.delivered_on
  claim if is_overtaken and identical(after.bag, before.bag) { result == nearest_letter(after) }
  claim if after.is_in_bag(chosen) and not is_overtaken and has_delivered_nothing {
    result == chosen
  }

  claim if after.is_delivered(chosen) or not (has_delivered_nothing or is_hinting) {
    result == preferred_letter(after)
  }

  if after.is_delivered(chosen) { return preferred_letter(after) }
  if is_hinting { return chosen }

  is_given_up = urgent_letter(before) == chosen and has_turned_late(before, after)
  has_delivered = after.delivered_on != before.delivered_on
  if has_delivered or is_given_up { preferred_letter(after) } else { chosen }
}
