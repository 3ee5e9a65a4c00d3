// Which letter the page chooses for the player to make for.
import ./round { Round }
import ./route { nearest_letter }

// The express, while it's in the bag and isn't late.
pub fn urgent_letter(round: Round) -> Int? {
  round.waiting().first_where(
    letter => round.bag.letters[letter].terms is :express(_) and not round.is_late(letter)
  )
}

// What the page chooses whenever the choice falls to it.
pub fn preferred_letter(round: Round) -> Int? {
  urgent_letter(round) else return nearest_letter(round)
}
