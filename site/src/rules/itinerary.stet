// What is said about a round once it's over.
import fields
import ./round { Round }

// The part of a journey between one delivery and the next.
pub data Leg { village: Text, crow_leagues: F64, strides: Int }
pub Leg is fields.Fields

// The legs so far, in the order that they were walked.
pub fn legs(round: Round) -> List<Leg> {
  claim if round.is_finished() { result.sum(leg => leg.strides) == round.score() }

  var deliveries = List<(Int, Int)>()
  for village, _ in round.country.villages {
    if round.delivered_on(village) is some(stride) { deliveries.push((stride, village)) }
  }

  var found = List<Leg>(), from = round.country.post_office, strides_before = 0
  for (stride, index) in deliveries.sorted() {
    village = round.country.villages[index]
    crow_leagues = from.leagues_to(village.address())
    found.push(Leg { village: village.name, crow_leagues, strides: stride - strides_before })
    from = village.address()
    strides_before = stride
  }

  found
}

pub fn against_par(score: Int, par: Int) -> Text {
  if score == par { return "level with par" }
  "{(score - par).abs()} {if score < par { "under" } else { "over" }} par"
}

pub fn rank(score: Int, par: Int) -> Str {
  match score - par {
    over if over < 0 => "Postmaster General"
    0 => "Royal Courier"
    1..=3 => "First-class post"
    4..=8 => "Second-class post"
    else => "The scenic route"
  }
}
