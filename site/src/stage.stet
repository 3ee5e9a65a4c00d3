// The map that is played on. A press anywhere on it puts the boot down.
import ./drawing/courier { Courier }
import ./drawing/footprints { Footprints }
import ./drawing/guides { HintedRoute, SteppingRing }
import ./drawing/orbit { Orbit }
import ./drawing/ornaments { Ornaments }
import ./drawing/paper
import ./drawing/places { Places }
import ./drawing/scenery { Scenery }
import ./game

pub view Stage() {
  live heel = paper.spot(game.round.heel())

  <div class="stage" on.pointerdown={if event.button == 0 { game.put_down() }}>
    <div class="sheet" style.--east={@heel.x / paper.scale} style.--south={@heel.y / paper.scale}>
      // The moving parts have a picture of their own, so the scenery isn't repainted each frame.
      <svg
        viewBox="0 0 {paper.width} {paper.height}"
        role="img"
        aria-label="A map of {game.country.name}"
      >
        <Scenery country={game.country}/>
        <Ornaments/>
        if game.target is some(village) {
          <SteppingRing address={game.country.villages[village].address()}/>
        }
        <Places country={game.country} waiting={game.waiting}/>
        <Footprints prints={game.round.trail.prints}/>
      </svg>
      <svg class="moving" viewBox="0 0 {paper.width} {paper.height}" aria-hidden="true">
        <Orbit round={game.round}/>
        if game.hint is some(hint) { <HintedRoute from={game.round.heel()} hint={hint}/> }
        <Ripples key={game.round.score()}/>
        <Courier
          planted={@heel}
          free={paper.spot(game.round.heel().stepped(game.bearing))}
          swing={game.swing}
          swung_ms={game.swung_ms}
        />
      </svg>
    </div>
  </div>
}

// Rings spread from where a boot has just come down.
view Ripples() {
  touch = game.last_touch else return

  <g
    class="ripples"
    class.splash={game.news == :landed(:splash)}
    class.delivery={game.news is :landed(:delivered(_))}
    transform={paper.spot(touch).translation()}
  >
    <circle r="20"/>
    <circle r="12"/>
  </g>
}
