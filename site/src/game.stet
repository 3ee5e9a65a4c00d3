// The round that is being played, and the clock that swings the boot.
import ./rules/country { generate }
import ./rules/round { Landing, Round }

// A press this soon after the last one is a bounce of the finger.
const bounce_ms = 150.0

// A press this soon after sinking was meant for the marsh, and would now land anywhere.
const recovery_ms = 600.0

pub type News = set_out | landed(Landing) | sank(strides_back: Int)

pub var round = Round(Frozen.of(generate(1)))
pub var news = News.set_out

var clock_ms = 0.0
var accepts_presses_at = 0.0

pub live country = @round.country
pub live waiting = @round.undelivered()
pub live is_finished = @round.is_finished()
pub live swing = @round.swing()
pub live swung_ms: Size = @clock_ms.to_int_clamped(0, 1_000_000_000_000)
pub live bearing = @swing.bearing_at(@swung_ms)

task keep_swinging {
  run while not @is_finished

  var last_frame = await Window.next_frame()
  loop {
    now = await Window.next_frame()

    // A hidden tab gets no frames. A long gap counts as a short one, so nobody sinks while away,
    // and a slow device can't skip over the whole of a route's leeway.
    @clock_ms += min(now - last_frame, 50.0)
    last_frame = now
    if @swing.has_sunk_at(@swung_ms) { sink() }
  }
}

// The boot lands where it was last drawn.
pub fn put_down() {
  if @is_finished or @clock_ms < @accepts_presses_at { return }
  aim = @bearing
  landing = @round.put_down(aim)
  @news = :landed(landing)
  if landing != :splash { @clock_ms = 0.0 }
  @accepts_presses_at = @clock_ms + bounce_ms
}

fn sink() {
  strides = @round.trail.strides()
  @round.scramble_back()
  @news = :sank(@round.trail.strides() - strides)
  @clock_ms = 0.0
  @accepts_presses_at = recovery_ms
}
