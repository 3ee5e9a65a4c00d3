// The promise that a round comes back as it was left. The page never calls these functions. They
// play by the same `count_frame`, `press`, `sink` and `pick_up` that it does.
import json
import ./bag { Bag }
import ./choice { can_choose }
import ./diary { Diary, Rerun, comes_back_as, replayed }
import ./round { Move, Round }
import ./stopwatch { Stopwatch }

pub type Event = frame(gap: u32, is_slow: Bool) | press | leave_and_return(chosen: Int?)

// Whatever has happened in a round, its diary is never refused, and brings back that round.
pub fn play(bag: Frozen<Bag>, events: [Event]) -> Round {
  claim every chosen: Int? {
    every was_hinted: Bool {
      if Diary { moves: result.moves, chosen, was_hinted }.pick_up(bag) returns found {
        if found is some(back) {
          comes_back_as(result, back.round)
        } else {
          not can_choose(result, chosen)
        }
      }
    }
  }

  var round = Round(bag), watch = Stopwatch()
  for event in events {
    invariant identical(round.bag, bag) and is_replayable(round, watch)

    match event {
      :frame(gap, is_slow) => {
        watch.count_frame(gap, is_slow)
        if round.swing().has_sunk_at(watch.ms()) and not round.is_finished() {
          sink(edit round, edit watch)
        }
      }
      :press => press(edit round, edit watch)
      :leave_and_return(chosen) => {
        diary = Diary { moves: copy round.moves, chosen, was_hinted: false }
        round = diary.pick_up(bag)?.round else continue
        watch = Stopwatch()
      }
    }
  }

  round
}

pub proof fn a_diary_reads_back(diary: Diary) {
  claim json.try_decode<Diary>(json.encode(diary)) == diary
}

// A rerun presses just as the boot reaches each degree. So in a marsh, where the time matters, it's
// ready for the next press no later than the player was.
spec fn is_replayable(round: Round, watch: Stopwatch) -> Bool {
  rerun = replayed(round.bag, round.moves) else return false
  is_ready_in_time = rerun.watch.ready_at <= watch.ready_at and rerun.watch.ready_at % 10_000 == 0
  identical(rerun.round, round)
    and (round.ground().is_firm() or round.is_finished() or is_ready_in_time)
}

fn press(edit round: Round, edit watch: Stopwatch) {
  proved require is_replayable(round, watch)
  claim is_replayable(round, watch) and identical(round.bag, old round.bag)

  spec left = round
  spec rerun = replayed(round.bag, round.moves) else Rerun { round, watch }
  spec aim = round.swing().bearing_at(watch.ms())
  spec due = round.swing().first_reaches(aim)
  if watch.press(edit round) is none { return }

  // The rerun hears the same press, and it has the same outcome.
  prove not left.is_finished()
  prove left.ground().is_firm() or (1000 * due >= rerun.watch.ready_at and due < 2500)
  prove round.moves == left.moves + [Move.press(aim)]
  prove round.moves[..round.moves.size - 1] == left.moves
  prove rerun.after(:press(aim)) is some(next) and identical(next.round, round)

  // The rerun's bounce starts no later than the player's.
  prove rerun.after(:press(aim)) is some(next)
    and next.watch.ready_at == 150_000 + if left.landing(aim) == :splash { 1000 * due } else { 0 }
  prove watch.ready_at == 150_000 + if left.landing(aim) == :splash { old watch.elapsed } else { 0 }
  prove 1000 * due <= old watch.elapsed
  prove if left.landing(aim) == :splash and not round.ground().is_firm() { due % 10 == 0 }
}

fn sink(edit round: Round, edit watch: Stopwatch) {
  proved require is_replayable(round, watch)
  proved require round.swing().has_sunk_at(watch.ms()) and not round.is_finished()
  claim is_replayable(round, watch) and identical(round.bag, old round.bag)

  spec left = round
  spec rerun = replayed(round.bag, round.moves) else Rerun { round, watch }
  _ = watch.sink(edit round)
  prove round.moves == left.moves + [Move.sinking]
  prove identical(replayed(round.bag, round.moves), rerun.after(:sinking))
}
