// Taps and clicks that put the boot down. The second half of a double tap isn't one of them, if the
// first half uncovered the map.
import browser
import ./game

// Whether a finger or a mouse has been pressed since the last key.
var is_pointing = false

live is_map_covered = game.is_paused or game.outing.is_reporting

// These listen on the window, since a key that's pressed in the help never leaves it.
task notice_how_the_page_is_used {
  window.on_pointerdown(_ => @is_pointing = true, capture: true)
  window.on_keydown(_ => @is_pointing = false, capture: true)
}

task notice_the_map_uncovered {
  run while not @is_map_covered

  if @is_pointing { hold_off() }
}

// A new country can take a while to draw, and a second tap waits for that.
action hold_off() {
  restart if running

  await next_draw()
  await sleep(400ms)
}

pub fn hear(button: Int) {
  if button == 0 and not hold_off.running { game.put_down() }
}
