// The score, and the letters that are to be delivered.
import icons { Icon }
import ./game

pub view Tally() {
  <dl class="tally">
    <div><dt>"Strides"</dt><dd>{game.round.score()}</dd></div>
    <div><dt>"Par"</dt><dd>{game.par}</dd></div>
    <div>
      <dt>"Delivered"</dt><dd>{game.delivered}<small>"/{game.bag.letters.size}"</small></dd>
    </div>
  </dl>
}

pub view Mailbag() {
  // On a phone, the letters are in a row that scrolls.
  task show_chosen_letter {
    restart on game.target

    if game.target is some(place) { Window.scroll_into_view("letter-{place}") }
  }

  <ul class="mailbag" aria-label="Letters">
    for i, _ in game.bag.letters key i { <li id="letter-{i}"><Letter place={i}/></li> }
  </ul>
}

view Letter(place: Int) {
  live letter = game.bag.letters[place]
  live is_delivered = game.round.is_delivered(place)
  live leagues = game.round.heel().leagues_to(@letter.address())

  // This isn't made `disabled`, because a disabled button that has the focus can swallow Space.
  <button
    class="plain letter"
    aria-pressed={game.target == place}
    aria-disabled={@is_delivered}
    on.click={game.choose(place)}
  >
    <Icon name={if @is_delivered { icons.check } else { icons.mail }}/>
    <b>{@letter.addressee}</b>
    <span class="whereabouts">
      if @is_delivered { "delivered" } else { "{@leagues.to_fixed(1)} leagues" }
    </span>
    <i>{@letter.contents}</i>
  </button>
}
