import widgets/shortcuts { Command }
import widgets/toasts
import ./atlas
import ./dispatch { Dispatch }
import ./game
import ./logbook
import ./mailbag { Mailbag, Tally }
import ./report { Report }
import ./stage { Stage }
import ./toolbar { Toolbar }

type Shortcut = next_letter | previous_letter | hints

const commands: List<Command<Shortcut>> = [
  Command { id: :next_letter, label: "Make for the next village in the bag", keys: "right" },
  Command { id: :previous_letter, label: "Make for the one before", keys: "left" },
  Command { id: :hints, label: "Show the way, or hide it", keys: "h" },
]

var listener = shortcuts.Listener()

fn hear_key(event: KeyEvent) {
  // Space takes a stride wherever the focus is, since there's no time to go and find a button.
  if event.key == " " and not game.is_reporting {
    event.prevent_default()
    if not event.repeat { game.put_down() }
    return
  }

  shortcut = @listener.press(event, commands) else return
  match shortcut {
    :next_letter => game.choose_along(1)
    :previous_letter => game.choose_along(-1)
    :hints => game.toggle_hints()
  }
}

task mention_a_broken_link {
  if atlas.is_link_broken {
    toasts.show("That link doesn't name a country, so here is today's.")
  }
}

view Page() {
  <main class="light" class.is-over={game.is_reporting} on.keydown={hear_key(event)}>
    <Heading/>
    if game.is_reporting {
      <Report/>
    } else {
      <Stage/>
      <Dispatch/>
      <Mailbag/>
    }
    <Toolbar/>
    <toasts.ToastList/>
  </main>
}

view Heading() {
  <header class="heading">
    <div>
      <h1><em>"Exactly"</em>" Seven Leagues"</h1>
      <p>
        <span class="country">{game.country.name}</span>
        <small class="edition">
          if atlas.is_todays { "Today's country" } else { "No. {game.number}" }
          if logbook.best(game.number) is some(best) { " · your best is {best}" }
        </small>
      </p>
    </div>
    <Tally/>
  </header>
}
