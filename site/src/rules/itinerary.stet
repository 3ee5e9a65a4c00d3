// What is said about a round once it's over.
import fields
import ./round { Round }

// The part of a journey between one delivery and the next. Its strides include its splashes, and
// any fine.
pub data Leg { village: Text, crow_leagues: F64, strides: Int }
pub Leg is fields.Fields

// The legs so far, in the order that they were walked.
pub fn legs(round: Round) -> List<Leg> {
  claim if round.is_finished() { result.sum(leg => leg.strides) == round.score() }

  var deliveries = List<(Int, Int)>()
  for place, delivery in round.delivered_on {
    invariant every (stride, _) in deliveries { stride <= round.trail.strides() }
    invariant every earlier in 0..place {
      if round.delivered_on[earlier] is some(stride) { deliveries.has((stride, earlier)) }
    }

    if delivery is some(stride) { deliveries.push((stride, place)) }
  }

  deliveries.sort()

  // A finished round's last stride was a delivery, so the last leg leaves nothing over.
  prove if round.is_finished() and round.trail.strides() > 0 {
    any (stride, _) in deliveries { stride == round.trail.strides() }
  }

  var found = List<Leg>(), from = round.bag.country.post_office, score_before = 0
  for at, (stride, place) in deliveries {
    invariant found.sum(leg => leg.strides) == score_before
    invariant score_before == if at == 0 { 0 } else { round.score_after(deliveries[at - 1].0) }

    letter = round.bag.letters[place]
    crow_leagues = from.leagues_to(letter.address())
    score = round.score_after(stride)
    found.push(Leg { village: letter.addressee, crow_leagues, strides: score - score_before })
    from = letter.address()
    score_before = score
  }

  prove if round.is_finished() { score_before == round.score_after(round.trail.strides()) }
  found
}

pub fn against_par(score: Int, par: Int) -> Text {
  if score == par { return "level with par" }
  "{(score - par).abs()} {if score < par { "under" } else { "over" }} par"
}

pub fn rank(score: Int, par: Int) -> Str {
  match score - par {
    over if over < 0 => "Postmaster General"
    0 => "Royal Courier"
    1..=3 => "First-class post"
    4..=8 => "Second-class post"
    else => "The scenic route"
  }
}
