// The score, and the letters that are to be delivered.
import browser
import icons { Icon }
import ./drawing/terms
import ./game

pub view Tally() {
  <dl class="tally">
    <div><dt>"Strides"</dt><dd>{game.outing.round.score()}</dd></div>
    <div><dt>"Par"</dt><dd>{game.par}</dd></div>
    <div>
      <dt>"Delivered"</dt><dd>{game.delivered}<small>"/{game.bag.letters.size}"</small></dd>
    </div>
  </dl>
}

pub view Mailbag() {
  // On a phone, the letters are in a row that scrolls. A new round may choose the same place in it
  // as the last, since the express is always third.
  task show_chosen_letter {
    restart on game.outing.chosen, game.outings_begun

    place = game.outing.chosen else return
    await next_draw()
    letter = document.query_selector("#letter-{place}") else return

    // Only the bag may scroll, or a delivery would take the map away.
    (left, top) = (window.scroll_x, window.scroll_y)
    letter.scroll_into_view(block: :nearest, inline: :nearest)
    window.scroll_to(left, top)
  }

  <ul class="mailbag" aria-label="Letters">
    for place, _ in game.bag.letters key place {
      <li id="letter-{place}"><Letter place={place}/></li>
    }
  </ul>
}

view Letter(place: Int) {
  live letter = game.bag.letters[place]
  live is_delivered = game.outing.round.is_delivered(place)
  live is_in_bag = game.outing.round.is_in_bag(place)
  live leagues = game.outing.round.heel().leagues_to(@letter.address())

  // This isn't made `disabled`, because a disabled button that has the focus can swallow Space.
  <button
    class="plain letter"
    aria-pressed={game.outing.chosen == place}
    class.delivered={@is_delivered}
    aria-disabled={not @is_in_bag}
    on.click={game.choose(place)}
  >
    <Icon
      name={
        if @is_delivered { icons.check } else if @is_in_bag { icons.mail } else { icons.hourglass }
      }
    />
    <b>{@letter.addressee}</b>
    <span class="whereabouts">
      if @is_delivered {
        "delivered"
      } else if @is_in_bag {
        "{@leagues.to_fixed(1)} leagues"
      } else {
        "not written yet"
      }
    </span>
    <i>{@letter.contents}</i>
    if terms.describe(game.outing.round, place) is some(words) { <strong>{words}</strong> }
  </button>
}
