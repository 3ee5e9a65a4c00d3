// The map that is played on. A press anywhere on it puts the boot down.
import icons { Icon }
import ./drawing/courier { Courier }
import ./drawing/footprints { Footprints }
import ./drawing/guides { HintedRoute, SteppingRing }
import ./drawing/orbit { Orbit }
import ./drawing/ornaments { Ornaments }
import ./drawing/paper
import ./drawing/places { Places }
import ./drawing/scenery { Scenery }
import ./game
import ./taps

pub view Stage() {
  var shows_whole_map = false
  live heel = paper.spot(game.round.heel())

  // The page may have to scroll, and may have been left at the foot of a report.
  task come_into_sight { Window.scroll_into_view("stage") }

  <div id="stage" class="stage" on.pointerdown={taps.hear(event.button)}>
    <div
      class="sheet"
      class.whole={@shows_whole_map}
      style.--east={@heel.x / paper.scale}
      style.--south={@heel.y / paper.scale}
    >
      // The moving parts have a picture of their own, so the scenery isn't repainted each frame.
      <svg
        viewBox="0 0 {paper.width} {paper.height}"
        role="img"
        aria-label="A map of {game.country.name}"
      >
        <Scenery country={game.country}/>
        <Ornaments/>
        if game.target is some(letter) {
          <SteppingRing letter={game.bag.letters[letter]} sites={game.country.sites()}/>
        }
        <Places round={game.round}/>
        <Footprints prints={game.round.trail.prints}/>
      </svg>
      <svg class="moving" viewBox="0 0 {paper.width} {paper.height}" aria-hidden="true">
        <Orbit round={game.round} watch={game.stopwatch}/>
        if game.hint is some(hint) { <HintedRoute from={game.round.heel()} hint={hint}/> }
        <Ripples key={game.round.score()}/>
        <Courier
          planted={@heel}
          free={paper.spot(game.round.heel().stepped(game.bearing))}
          swing={game.swing}
          swung_ms={game.swung_ms}
        />
      </svg>
    </div>
    <button
      class="icon fit"
      aria-label="Show the whole map"
      aria-pressed={@shows_whole_map}
      on.pointerdown={event.stop_propagation()}
      on.click={@shows_whole_map = not @shows_whole_map}
    >
      <Icon name={if @shows_whole_map { icons.zoom_in } else { icons.zoom_out }}/>
    </button>
  </div>
}

// Rings spread from where a boot has just come down.
view Ripples() {
  touch = game.last_touch else return

  <g
    class="ripples"
    class.splash={game.news == :landed(:splash)}
    class.delivery={game.news is :landed(:delivered(_))}
    transform={paper.spot(touch).translation()}
  >
    <circle r="20"/>
    <circle r="12"/>
  </g>
}
