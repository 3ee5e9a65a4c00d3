// What's kept of a round that has been left. It holds the moves and not the prints, so a round can
// come back only by being played again under the rules.
import json { Json }
import ./country { Country }
import ./round { Move, Round }
import ./stopwatch { Stopwatch }

// `target` is the chosen village, and a finished round has none.
pub data Diary { moves: List<Move>, target: Int?, was_hinted: Bool }
pub Diary is Json { is_saved = true }

// The round as it comes back, or none if the rules couldn't have produced this diary.
pub fn Diary.pick_up(self, country: Frozen<Country>) -> Round? {
  spec rerun = replayed(country, @moves)
  claim (result is not none) == (rerun is some(left) and can_choose(left.round, @target))
  claim if result is some(back) and rerun is some(left) { comes_back_as(left.round, back) }
  claim if result is some(back) {
    replayed(country, back.moves) is some(again) and identical(again.round, back)
  }

  left = try replay(country, @moves)
  if not can_choose(left.round, @target) { return none }

  // Only an unfinished round in a marsh can sink.
  sunk = left.after(:sinking) else return left.round
  prove sunk.round.moves[..sunk.round.moves.size - 1] == @moves
  sunk.round
}

pub fn can_choose(round: Round, target: Int?) -> Bool {
  if target is some(village) { round.undelivered().has(village) } else { round.is_finished() }
}

// A round is just as it was left, unless it was under way in a marsh. Then it has paid for the way
// back to firm ground, and has the same letters to deliver.
pub spec fn comes_back_as(left: Round, back: Round) -> Bool {
  if left.ground().is_firm() or left.is_finished() { return identical(back, left) }
  back.ground().is_firm()
    and back.score() > left.score()
    and back.moves == left.moves + [Move.sinking]
    and back.splashes == left.splashes
    and back.trail.prints.starts_with(left.trail.prints)
    and every village in 0..left.country.villages.size {
      back.has_reached(village) == left.has_reached(village)
    }
}

// A round that's being played again.
pub data Rerun { round: Round, watch: Stopwatch }

pub fn Rerun.after(take self, move: Move) -> Rerun? {
  Rerun { round, watch } = take self
  var next = round, clock = watch
  if not clock.repeat(edit next, move) { return none }
  Rerun { round: next, watch: clock }
}

fn replay(country: Frozen<Country>, moves: [Move]) -> Rerun? {
  claim identical(result, replayed(country, moves))

  var rerun = Rerun { round: Round(country), watch: Stopwatch() }
  for at, move in moves {
    invariant identical(replayed(country, moves[..at]), some(rerun))

    proof a_refusal_is_final(country, moves, at + 1)
    rerun = try rerun.after(move)
  }

  rerun
}

// This is `replay` in the form that an induction needs.
pub spec fn replayed(country: Frozen<Country>, moves: [Move]) -> Rerun? {
  claim if result is some(rerun) {
    rerun.round.moves == moves and rerun.round.country == country
  }

  last = moves.last() else return Rerun { round: Round(country), watch: Stopwatch() }
  (try replayed(country, moves[..moves.size - 1])).after(last)
}

proof fn a_refusal_is_final(country: Frozen<Country>, moves: [Move], count: Size) {
  require count <= moves.size
  claim if replayed(country, moves[..count]) is none { replayed(country, moves) is none }

  if count < moves.size { a_refusal_is_final(country, moves[..moves.size - 1], count) }
}
