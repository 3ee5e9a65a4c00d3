// What's kept of a round that has been left. It holds the moves and not the prints, so a round can
// come back only by being played again under the rules.
import json { Json }
import ./bag { Bag }
import ./choice { can_choose }
import ./round { Move, Round }
import ./stopwatch { Stopwatch }

// `chosen` is a letter's place in the bag, and a finished round has none. Browsers already hold it
// under another name.
pub data Diary { moves: List<Move>, chosen: Int?, was_hinted: Bool }

pub Diary is Json {
  is_saved = true
  chosen as "target"
}

pub fn Diary.has_moves(self) -> Bool { not @moves.is_empty() }

// A round as it comes back. If it has just paid for being left in a marsh, `before_sinking` is how
// it stood there.
pub data PickedUp { round: Round, before_sinking: Round? = none }

// Returns none if the rules couldn't have produced this diary.
pub fn Diary.pick_up(self, bag: Frozen<Bag>) -> PickedUp? {
  spec rerun = replayed(bag, @moves)
  claim (result is not none) == (rerun is some(left) and can_choose(left.round, @chosen))
  claim if result is some(back) and rerun is some(left) { comes_back_as(left.round, back.round) }
  claim if result is some(back) {
    replayed(bag, back.round.moves) is some(again) and identical(again.round, back.round)
  }

  claim if result is some(back) and rerun is some(left) {
    has_sunk = not left.round.ground().is_firm() and not left.round.is_finished()
    if back.before_sinking is some(before) {
      has_sunk and identical(before, left.round)
    } else {
      not has_sunk
    }
  }

  left = try replay(bag, @moves)
  if not can_choose(left.round, @chosen) { return none }

  // Only an unfinished round in a marsh can sink.
  sunk = left.after(:sinking) else return PickedUp { round: left.round }
  prove sunk.round.moves[..sunk.round.moves.size - 1] == @moves
  PickedUp { round: sunk.round, before_sinking: left.round }
}

// Whether this could take the place of what's kept, and neither add a stride nor take one away.
pub fn Diary.is_level_with(self, kept: Diary?, bag: Frozen<Bag>) -> Bool {
  claim if kept?.moves == @moves { result }
  claim if @pick_up(bag) is some(mine) {
    if kept is some(diary) {
      if diary.pick_up(bag) is some(theirs) { result == identical(mine.round, theirs.round) }
    } else {
      result == @moves.is_empty()
    }
  }

  other = kept else return @moves.is_empty()

  // The moves may differ only in the way back from a marsh, or the kept ones may be impossible.
  other.moves == @moves or other.moves_on_return(bag) == @moves_on_return(bag)
}

fn Diary.moves_on_return(self, bag: Frozen<Bag>) -> List<Move> {
  @pick_up(bag)?.round.moves else []
}

// A round is just as it was left, unless it was under way in a marsh. Then it has paid for the way
// back to firm ground, and has the same letters to deliver.
pub spec fn comes_back_as(left: Round, back: Round) -> Bool {
  if left.ground().is_firm() or left.is_finished() { return identical(back, left) }
  back.ground().is_firm()
    and back.score() > left.score()
    and back.moves == left.moves + [Move.sinking]
    and back.splashes == left.splashes
    and back.trail.prints.starts_with(left.trail.prints)
    and back.delivered_on == left.delivered_on
    and back.fined_on == left.fined_on
}

// A round that's being played again.
pub data Rerun { round: Round, watch: Stopwatch }

pub fn Rerun.after(take self, move: Move) -> Rerun? {
  Rerun { round, watch } = take self
  var next = round, clock = watch
  if not clock.repeat(edit next, move) { return none }
  Rerun { round: next, watch: clock }
}

fn replay(bag: Frozen<Bag>, moves: [Move]) -> Rerun? {
  claim identical(result, replayed(bag, moves))

  var rerun = Rerun { round: Round(bag), watch: Stopwatch() }
  for at, move in moves {
    invariant identical(replayed(bag, moves[..at]), some(rerun))

    proof a_refusal_is_final(bag, moves, at + 1)
    rerun = try rerun.after(move)
  }

  rerun
}

// This is `replay` in the form that an induction needs.
pub spec fn replayed(bag: Frozen<Bag>, moves: [Move]) -> Rerun? {
  claim if result is some(rerun) { rerun.round.moves == moves and rerun.round.bag == bag }

  last = moves.last() else return Rerun { round: Round(bag), watch: Stopwatch() }
  (try replayed(bag, moves[..moves.size - 1])).after(last)
}

proof fn a_refusal_is_final(bag: Frozen<Bag>, moves: [Move], count: Size) {
  require count <= moves.size
  claim if replayed(bag, moves[..count]) is none { replayed(bag, moves) is none }

  if count < moves.size { a_refusal_is_final(bag, moves[..moves.size - 1], count) }
}
