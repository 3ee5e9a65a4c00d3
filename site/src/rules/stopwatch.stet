// The game's clock, which says where the boot is, whether a press is heard, and when a marsh gives
// way. It's kept apart from the Round, since it changes with every frame. The claims spell out
// README.md's figures, so that changing a constant alone is noticed.
import ./round { Landing, Move, Round }
import ./swing { Swing, leeway_ms, sinking_ms }

// A press this soon after the last one is a bounce of the finger.
const bounce_ms = 150

// A press this soon after sinking was meant for the marsh, and would now land anywhere.
const recovery_ms = 600

// How many times as long everything really takes as the game's clock says.
pub fn slowness(is_slow: Bool) -> Int {
  if is_slow { 2 } else { 1 }
}

// Both are microseconds since the boot was planted. No press is heard before `ready_at`.
pub type Stopwatch { pub readonly elapsed: Size = 0, pub readonly ready_at: Size = 0 }

pub fn Stopwatch.new() -> Stopwatch { Stopwatch {} }

pub fn Stopwatch.ms(self) -> Size { @elapsed / 1000 }

// Whether there's still a chance to put the boot down where it is from `first` to `last` ms, on
// this turn or a later one. A marsh allows no later one, so there that time can't be over, and all
// of it has to come after the bounce and before the sinking.
pub fn Stopwatch.can_reach(self, swing: Swing, first: Int, last: Size) -> Bool {
  claim result == (swing.ground != :marsh or (1000 * first >= @ready_at and @ms() <= last < 2500))

  if swing.ground != :marsh { return true }
  1000 * first >= @ready_at and last >= @ms() and not swing.has_sunk_at(last)
}

// Counts a frame that came `gap` microseconds after the last. A hidden tab gets no frames. A long
// gap counts as a short one, so nobody sinks while away.
pub fn Stopwatch.count_frame(edit self, gap: Size, is_slow: Bool) {
  claim @elapsed - old @elapsed == min(gap, 50_000) / (if is_slow { 2 } else { 1 })
  claim @ready_at == old @ready_at

  // However slow the device, a frame is drawn in the first half of a route's leeway.
  claim every due: Size {
    if old @ms() < due - leeway_ms { @ms() < due }
  }

  @elapsed += min(gap, 1000 * leeway_ms) / slowness(is_slow)
}

// Puts the boot down where the clock has it. Returns none if the press is ignored.
pub fn Stopwatch.press(edit self, edit round: Round) -> Landing? {
  spec aim = old round.swing().bearing_at(old @ms())
  spec has_sunk = old round.ground() == :marsh and old @ms() >= 2500
  claim (result is none) == (old @elapsed < old @ready_at or has_sunk or old round.is_finished())
  claim if result is none { identical(self, old self) and identical(round, old round) }
  claim if result is some(landing) {
    landing == old round.landing(aim)
      and round.score() == old round.score() + 1 + (round.fine() - old round.fine())
      and @ready_at == @elapsed + 150_000
  }

  // A splash leaves the boot swinging and the marsh sinking. Only a stride starts them afresh.
  claim if result == :splash { @elapsed == old @elapsed and round.trail == old round.trail }
  claim if result is not none and result != :splash {
    @elapsed == 0
      and round.heel() == old round.heel().stepped(aim)
      and round.splashes == old round.splashes
  }

  swing = round.swing()
  if @elapsed < @ready_at or swing.has_sunk_at(@ms()) or round.is_finished() { return none }
  landing = round.put_down(swing.bearing_at(@ms()))
  if landing != :splash { @elapsed = 0 }
  @ready_at = @elapsed + 1000 * bounce_ms
  landing
}

// Takes the courier back from a marsh that has given way, and returns how many strides that took.
// allow(slow-guard): the way back looks through the prints anyway.
pub fn Stopwatch.sink(edit self, edit round: Round) -> Int {
  require round.swing().has_sunk_at(@ms()) and not round.is_finished()
  claim round.ground().is_firm() and result >= 1 and round.score() == old round.score() + result
  claim @elapsed == 0 and @ready_at == 600_000

  self = Stopwatch { ready_at: 1000 * recovery_ms }
  round.scramble_back()
}

// Makes a move again, at the first moment that suits it. Returns false if no moment does.
pub fn Stopwatch.repeat(edit self, edit round: Round, move: Move) -> Bool {
  claim round.bag == old round.bag
  claim if result { round.moves == old round.moves + [move] }
  claim if move == :sinking {
    result == (old round.ground() == :marsh and not old round.is_finished())
  }

  claim if move is :press(bearing) {
    due = old round.swing().first_reaches(bearing)
    is_in_time = old round.ground().is_firm() or (1000 * due >= old @ready_at and due < 2500)
    from = if old round.landing(bearing) == :splash { due } else { 0 }
    result == (is_in_time and not old round.is_finished())
      and (not result or @ready_at == 1000 * (from + 150))
  }

  match move {
    :press(bearing) => {
      // On firm ground the boot comes round again, so no bearing is too soon.
      if round.ground().is_firm() { @ready_at = 0 }
      @elapsed = 1000 * round.swing().first_reaches(bearing)
      @press(edit round) is not none
    }
    :sinking => {
      if round.ground().is_firm() or round.is_finished() { return false }
      @elapsed = 1000 * sinking_ms
      _ = @sink(edit round)
      true
    }
  }
}
