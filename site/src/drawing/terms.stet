// The words for a letter's terms, which are the same in the bag and on the maps.
import ../rules/round { Round }

// Returns none for an ordinary letter.
pub fn describe(round: Round, place: Int) -> Text? {
  match round.bag.letters[place].terms {
    :ordinary => none
    :boot(:left) => "Left boot only"
    :boot(:right) => "Right boot only"
    :express(due) => "Express, due by {due} ({progress(round, place, due)})"
    :awaits_reply => "Awaits a reply"
    :reply(to) if round.is_delivered(to) => "Takes the reply"
    :reply(_) => "Takes the reply, later"
  }
}

fn progress(round: Round, place: Int, due: Int) -> Text {
  match (round.is_delivered(place), round.is_late(place)) {
    (false, false) => "{(due - round.score()).with_noun("stride", "strides")} left"
    (false, true) => "late"
    (true, false) => "on time"
    (true, true) => "late, fine of {round.fine()}"
  }
}
