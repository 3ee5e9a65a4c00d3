// Which letter the page chooses for the player to make for.
import ./round { Round }
import ./route { nearest_letter }

// The express, while it's in the bag and isn't late.
pub fn urgent_letter(round: Round) -> Int? {
  round.waiting().first_where(
    letter => round.bag.letters[letter].terms is :express(_) and not round.is_late(letter)
  )
}

// What the page chooses whenever the choice falls to it.
pub fn preferred_letter(round: Round) -> Int? {
  urgent_letter(round) else return nearest_letter(round)
}

// Whether a move used up the express's last stride, and left it in the bag.
pub fn has_turned_late(before: Round, after: Round) -> Bool {
  express = urgent_letter(before) else return false
  after.is_in_bag(express) and after.is_late(express)
}

// The letter to make for after a stride, a splash or the way back from a marsh.
pub fn chosen_after(before: Round, after: Round, chosen: Int, is_hinting: Bool) -> Int? {
  is_given_up = urgent_letter(before) == chosen and has_turned_late(before, after)
  if after.is_delivered(chosen) or is_given_up { return preferred_letter(after) }

  // The way that's being shown may pass through one village, and go on to the chosen one.
  has_delivered = after.delivered_on != before.delivered_on
  if has_delivered and not is_hinting { preferred_letter(after) } else { chosen }
}
