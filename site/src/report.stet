// The end of a round: the map of the journey, and how each leg of it went.
import browser
import icons { Icon }
import extra/data_table
import extra/zoomable { Zoomable }
import widgets/toasts
import ./atlas
import ./drawing/keepsake { Keepsake }
import ./game
import ./rules/itinerary

live score = game.outing.round.score()
live standing = itinerary.against_par(@score, game.par)

live title = "{game.country.name}{if game.bag.kind == :special { " (special bag)" } else { "" }}"

live caption =
  "{@score} strides, {@standing}{if game.outing.was_hinted { ", with the way shown" } else { "" }}"

pub view Report() {
  var is_comparing = false

  <div class="journey">
    <Zoomable label="The map of your journey" fills={true} wheel_zooms={true}>
      <Keepsake
        round={game.outing.round}
        title={@title}
        caption={@caption}
        comparison={if @is_comparing { game.official_round.trail.prints } else { [] }}
      />
    </Zoomable>
  </div>
  <div class="actions">
    <label>
      <input type="checkbox" checked={edit @is_comparing}/>"Show the route that sets par"
    </label>
    <button on.click={save_map()}><Icon name={icons.download}/>"Save the map"</button>
    <button on.click={await copy_challenge()}><Icon name={icons.link}/>"Copy a challenge"</button>
    <button class="primary" on.click={atlas.go_somewhere_new()}>"Another country"</button>
  </div>
  <Summary/>
}

view Summary() {
  live legs = itinerary.legs(game.outing.round)
  live crow_leagues = @legs.sum(leg => leg.crow_leagues)
  live table = data_table.table(
    @legs,
    leg => leg.village,
    [
      data_table.column("village", "Village", sortable: false, cell_class: "wrap"),
      data_table.column("crow_leagues", "By crow", sortable: false, width: 72, numeric: true),
      data_table.column("strides", "Strides", sortable: false, width: 64, numeric: true),
    ],
    is_paged: false,
  )

  <div class="summary">
    <h2 tabindex="-1" autofocus>{itinerary.rank(@score, game.par)}</h2>
    <p>
      "You finished {@standing}, and walked {7 * game.outing.round.trail.strides()} leagues where a crow would have flown {@crow_leagues.to_fixed(0)}."
      if not game.outing.round.splashes.is_empty() {
        " Your strides include {game.outing.round.splashes.size.with_noun("splash", "splashes")}."
      }
      if game.outing.round.fine() > 0 {
        " The express was late, so your score includes a fine of {game.outing.round.fine()}."
      }
    </p>
    if game.outing.news is :picked_up(_) { <small>"Your round has been picked up again."</small> }
    <data_table.Table table={@table} label="The legs of your journey" cards={false}>
      view cell(leg, field) {
        if field == "crow_leagues" {
          {leg.crow_leagues.to_fixed(1)}
        } else {
          {@table.cell_text(leg, field)}
        }
      }
    </data_table.Table>
    if game.bag.kind == :ordinary {
      <button class="offer" on.click={atlas.switch_bag()}>
        <Icon name={icons.mails}/>"Try the special bag"
      </button>
    }
  </div>
}

fn save_map() {
  map = document.query_selector("#keepsake") else return
  markup = XMLSerializer().serialize_to_string(map)
  name = "seven-leagues-{game.bag_id.name()}.svg"
  Files.download(Files.from_bytes(name, "image/svg+xml", markup))
}

fn copy_challenge() {
  challenge = "Exactly Seven Leagues: {@title} in {@caption}. {atlas.link()}"
  if await Clipboard.write(challenge) {
    toasts.show("Copied, with a link to this country.", kind: :success)
  } else {
    toasts.show("This browser wouldn't copy it. The link is {atlas.link()}", kind: :error)
  }
}
