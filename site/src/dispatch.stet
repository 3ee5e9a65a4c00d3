// The line under the map that says what has just happened, and the button that takes a stride.
import ./game { News }
import ./rules/round { Round }

const welcome: (Text, Text) = (
  "Seven letters to deliver, seven leagues at a stride.",
  "Press Space or tap the map to put the boot down. Land on the dashed red ring, and its village is one stride away.",
)

pub view Dispatch() {
  live (headline, detail) = wording(game.news, game.round)
  live is_setback = game.news is :landed(:splash) | :sank(_)
  live advice = if game.hint is some(hint) {
    "Press in the green wedge. This way takes about {hint.prints.size.with_noun("stride", "strides")}."
  } else {
    @detail
  }

  <div class="dispatch">
    <div class="message">
      <p role="status">
        <strong>{@headline}</strong>" "
        <span>
          {if @is_setback { @detail } else { @advice }}
        </span>
      </p>
      // The longest message is always here, unseen, so the map doesn't jump when the words change.
      <p class="longest"><b>{welcome.0}</b>" {welcome.1}"</p>
    </div>
    // A click comes only as the button is let go, which is too late. So a pointer is heard as it
    // goes down, and a click counts only if it came from a key or from assistive software.
    <button
      id="stride"
      class="stride"
      disabled={game.is_finished}
      class.right={game.swing.foot == :right}
      on.pointerdown={if event.button == 0 { game.put_down() }}
      on.keydown.enter={if event.repeat { event.prevent_default() }}
      on.click={if event.click_count == 0 { game.put_down() }}
    >
      "Put the {game.swing.foot.name} boot down"
    </button>
  </div>
}

fn wording(news: News, round: Round) -> (Text, Text) {
  match news {
    :set_out => welcome
    :picked_up(has_sunk) => (
      "Your round has been picked up again.",
      if has_sunk {
        "You left it in a marsh, so you scrambled back to firm ground. Those strides count."
      } else {
        "{round.letters_to_go().with_noun("letter", "letters")} to go."
      },
    )
    :landed(:splash) => (
      "Splash!",
      "The boots won't stand in water. That cost a stride, and the same boot swings on.",
    )
    :landed(:stood(:marsh)) => ("Marsh!", "Step again before the boot sinks.")
    :landed(:stood(:hilltop)) => ("A hilltop.", "The swing is half as fast up here, so aim well.")
    :landed(:stood(_)) => (
      "Firm ground.",
      "Take your time. From anywhere on the dashed red ring, its village is one stride away.",
    )
    :landed(:delivered(_)) if round.is_finished() =>
      ("The bag is empty!", "Every letter is delivered.")
    :landed(:delivered(letter)) => (
      "Delivered to {round.bag.letters[letter].addressee}.",
      "{round.letters_to_go().with_noun("letter", "letters")} to go.",
    )
    :sank(strides) => (
      "Sunk!",
      "You scrambled back to firm ground, which took {strides.with_noun("stride", "strides")}.",
    )
  }
}
