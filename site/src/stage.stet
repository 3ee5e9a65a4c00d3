// The map that is played on. A press anywhere on it puts the boot down.
import icons { Icon }
import page
import ./drawing/courier { Courier }
import ./drawing/footprints { Footprints }
import ./drawing/guides { HintedRoute, SteppingRing }
import ./drawing/orbit { Orbit }
import ./drawing/ornaments { Ornaments }
import ./drawing/paper
import ./drawing/places { Places }
import ./drawing/scenery { Scenery }
import ./drawing/signpost { Sight, Signpost }
import ./game
import ./taps

pub view Stage() {
  var shows_whole_map = false
  var sight: Sight? = none
  live heel = paper.spot(game.outing.round.heel())

  // The page may have to scroll, and may have been left at the foot of a report.
  task come_into_sight { Window.scroll_into_view("stage") }

  // The style sheet decides which part of the map shows.
  task watch_the_stage { await page.watch_rect("#stage", _ => @sight = measure()) }
  task watch_the_sheet { await page.watch_rect("#sheet", _ => @sight = measure()) }

  <div id="stage" class="stage" on.pointerdown={taps.hear(event.button)}>
    <div
      id="sheet"
      class="sheet"
      class.whole={@shows_whole_map}
      style.--east={@heel.x / paper.scale}
      style.--south={@heel.y / paper.scale}
    >
      // The moving parts have a picture of their own, so the scenery isn't repainted each frame.
      <svg
        viewBox="0 0 {paper.width} {paper.height}"
        role="img"
        aria-label="A map of {game.country.name}"
      >
        <Scenery country={game.country}/>
        <Ornaments/>
        if game.outing.chosen is some(place) {
          <SteppingRing letter={game.bag.letters[place]} sites={game.country.sites()}/>
        }
        <Places round={game.outing.round}/>
        <Footprints prints={game.outing.round.trail.prints}/>
      </svg>
      // This goes under the boot and its circle, so that it never hides where to press.
      if @sight is some(sight) and game.outing.chosen is some(place) {
        <Signpost sight={sight} heel={game.outing.round.heel()} letter={game.bag.letters[place]}/>
      }
      <svg class="moving" viewBox="0 0 {paper.width} {paper.height}" aria-hidden="true">
        <Orbit round={game.outing.round} watch={game.stopwatch}/>
        if game.hint is some(hint) {
          <HintedRoute from={game.outing.round.heel()} hint={hint}/>
        }
        <Ripples key={game.outing.round.score()}/>
        <Courier
          planted={@heel}
          free={paper.spot(game.outing.round.heel().stepped(game.bearing))}
          swing={game.swing}
          swung_ms={game.swung_ms}
        />
      </svg>
    </div>
    <button
      id="fit"
      class="icon fit"
      aria-label="Show the whole map"
      aria-pressed={@shows_whole_map}
      on.pointerdown={event.stop_propagation()}
      on.click={@shows_whole_map = not @shows_whole_map}
    >
      <Icon name={if @shows_whole_map { icons.zoom_in } else { icons.zoom_out }}/>
    </button>
  </div>
}

fn measure() -> Sight? {
  button = try page.rect("#fit")
  Sight {
    sheet: try page.rect("#sheet"),
    stage: try page.rect("#stage"),
    button: if button.width > 0.0 { button } else { none },
  }
}

// Rings spread from where a boot has just come down.
view Ripples() {
  touch = game.outing.last_touch else return

  <g
    class="ripples"
    class.splash={game.outing.news == :landed(:splash)}
    class.delivery={game.outing.news is :landed(:delivered(_))}
    transform={paper.spot(touch).translation()}
  >
    <circle r="20"/>
    <circle r="12"/>
  </g>
}
