// The keyboard.
import widgets/shortcuts { Command }
import ./game

pub type Shortcut = next_letter | previous_letter | hints | help

pub const commands: List<Command<Shortcut>> = [
  Command { id: :next_letter, label: "Make for the next village in the bag", keys: "right" },
  Command { id: :previous_letter, label: "Make for the one before", keys: "left" },
  Command { id: :hints, label: "Show the way, or hide it", keys: "h" },
  Command { id: :help, label: "Pause, and open this page", keys: "p" },
]

var listener = shortcuts.Listener()

pub fn hear(event: KeyEvent) {
  // Space takes a stride wherever the focus is, since there's no time to go and find a button.
  if event.key == " " and not game.outing.is_reporting {
    event.prevent_default()
    if not event.repeat { game.put_down() }
    return
  }

  shortcut = @listener.press(event, commands) else return
  if event.repeat { return }
  match shortcut {
    :next_letter => game.choose_along(1)
    :previous_letter => game.choose_along(-1)
    :hints => game.toggle_hints()
    :help => game.pause()
  }
}
