// The score, and the letters that are to be delivered.
import icons { Icon }
import ./game

pub view Tally() {
  <dl class="tally">
    <div><dt>"Strides"</dt><dd>{game.round.score()}</dd></div>
    <div><dt>"Par"</dt><dd>{game.par}</dd></div>
    <div>
      <dt>"Delivered"</dt><dd>{game.delivered}<small>"/{game.country.villages.size}"</small></dd>
    </div>
  </dl>
}

pub view Mailbag() {
  // On a phone, the letters are in a row that scrolls.
  task show_chosen_letter {
    restart on game.target

    if game.target is some(village) { Window.scroll_into_view("letter-{village}") }
  }

  <ul class="mailbag" aria-label="Letters">
    for i, _ in game.country.villages key i { <li id="letter-{i}"><Letter village={i}/></li> }
  </ul>
}

view Letter(village: Int) {
  live addressee = game.country.villages[village]
  live delivered_on = game.round.delivered_on(village)
  live leagues = game.round.heel().leagues_to(@addressee.address())

  // This isn't made `disabled`, because a disabled button that has the focus can swallow Space.
  <button
    class="plain letter"
    aria-pressed={game.target == village}
    aria-disabled={@delivered_on is not none}
    on.click={game.choose(village)}
  >
    <Icon name={if @delivered_on is none { icons.mail } else { icons.check }}/>
    <b>{@addressee.name}</b>
    <span class="whereabouts">
      if @delivered_on is none { "{@leagues.to_fixed(1)} leagues" } else { "delivered" }
    </span>
    <i>{@addressee.letter}</i>
  </button>
}
