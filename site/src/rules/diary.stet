// What's kept of a round that has been left. It holds the moves and not the prints, so a round can
// come back only by being played again under the rules.
import json { Json }
import ./country { Country }
import ./round { Move, Round }
import ./stopwatch { Stopwatch }

// `target` is the chosen village, and a finished round has none.
pub data Diary { moves: List<Move>, target: Int?, was_hinted: Bool }
pub Diary is Json { is_saved = true }

// The round as it comes back, or none if the rules couldn't have produced this diary.
pub fn Diary.pick_up(self, country: Frozen<Country>) -> Round? {
  var round = try replay(country, @moves)
  can_be_chosen = if @target is some(village) {
    round.undelivered().has(village)
  } else {
    round.is_finished()
  }

  if not can_be_chosen { return none }
  if round.ground() == :marsh and not round.is_finished() { _ = round.scramble_back() }
  round
}

fn replay(country: Frozen<Country>, moves: [Move]) -> Round? {
  var round = Round(country), watch = Stopwatch()
  for move in moves {
    if not watch.repeat(edit round, move) { return none }
  }

  round
}
