import ./dispatch { Dispatch }
import ./game
import ./stage { Stage }

// Space takes a stride wherever the focus is, since there's no time to go and find a button.
fn hear_key(event: KeyEvent) {
  if event.key != " " or game.is_finished { return }
  event.prevent_default()
  if not event.repeat { game.put_down() }
}

view Page() {
  <main class="light" on.keydown={hear_key(event)}>
    <div class="table">
      <Stage/>
      <Dispatch/>
    </div>
  </main>
}
