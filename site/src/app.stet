import widgets/toasts
import ./atlas
import ./dispatch { Dispatch }
import ./game
import ./help { Help }
import ./keys
import ./logbook
import ./mailbag { Mailbag, Tally }
import ./report { Report }
import ./stage { Stage }
import ./toolbar { Toolbar }

task mention_a_broken_link {
  if atlas.is_link_broken {
    toasts.show("That link doesn't name a country, so here is today's.")
  }
}

view Page() {
  <main class="light" class.is-over={game.outing.is_reporting} on.keydown={keys.hear(event)}>
    <Heading/>
    if game.outing.is_reporting {
      <Report key={game.bag_id.name()}/>
    } else {
      <Stage/>
      <Dispatch/>
      <Mailbag/>
    }
    <Toolbar/>
    if game.is_paused { <Help/> }
    <toasts.ToastList/>
  </main>
}

view Heading() {
  <header class="heading">
    <div>
      <h1><em>"Exactly"</em>" Seven Leagues"</h1>
      <p>
        <span class="country">{game.country.name}</span>
        <small class="edition">
          if atlas.is_todays { "Today's country" } else { "No. {game.number}" }
          if game.bag.kind == :special { " · special bag" }
          if logbook.best(game.bag_id) is some(best) { " · your best is {best}" }
        </small>
      </p>
    </div>
    <Tally/>
  </header>
}
