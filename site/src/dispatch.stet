// The line under the map that says what has just happened, and the button that takes a stride.
import ./game
import ./outing { News }
import ./rules/bag { Bag }
import ./rules/letter { Terms }
import ./rules/round { Round }
import ./taps

// After the opening, these make the longest message.
const how_to_press = "Press Space or tap the map to put the boot down."
const any_boot = "Land on the dashed red ring, and its village is one stride away."

pub view Dispatch() {
  live terms = if game.outing.chosen is some(place) {
    game.bag.letters[place].terms
  } else {
    Terms.ordinary
  }

  live (headline, detail) = wording(game.outing.news, game.outing.round, @terms)
  live is_setback = game.outing.news is :landed(:splash) | :sank(_)
  live advice = if game.hint is some(hint) {
    "Press in the green wedge. This way takes about {hint.prints.size.with_noun("stride", "strides")}."
  } else {
    @detail
  }

  <div class="dispatch">
    <div class="message">
      <p role="status">
        <strong>
          {@headline}
          if game.outing.has_turned_late { " The express is late." }
        </strong>" "
        <span>
          {if @is_setback { @detail } else { @advice }}
        </span>
      </p>
      // The longest message is always here, unseen, so the map doesn't jump when the words change.
      <p class="longest"><b>{opening(game.bag)}</b>" {how_to_press} {any_boot}"</p>
    </div>
    // A click comes only as the button is let go, which is too late. So a pointer is heard as it
    // goes down, and a click counts only if it came from a key or from assistive software.
    <button
      id="stride"
      class="stride"
      disabled={game.is_finished}
      class.right={game.swing.foot == :right}
      on.pointerdown={taps.hear(event.button)}
      on.keydown.enter={if event.repeat { event.prevent_default() }}
      on.click={if event.click_count == 0 { game.put_down() }}
    >
      "Put the {game.swing.foot.name} boot down"
    </button>
  </div>
}

// `terms` are the chosen letter's, which the dashed ring is for.
fn wording(news: News, round: Round, terms: Terms) -> (Text, Text) {
  to_go = "{round.letters_to_go().with_noun("letter", "letters")} to go."
  refusal = wanted_boot(round)
  match news {
    :set_out => (opening(round.bag), "{how_to_press} {ring_advice(terms) else any_boot}")
    :picked_up(has_sunk) => (
      "Your round has been picked up again.",
      if has_sunk {
        "You left it in a marsh, so you scrambled back to firm ground. Those strides count."
      } else if refusal is some(words) {
        "{words} {to_go}"
      } else {
        to_go
      },
    )
    :landed(:splash) => (
      "Splash!",
      "The boots won't stand in water. That cost a stride, and the same boot swings on.",
    )
    :landed(:stood(:marsh)) => (
      if refusal is some(words) { "Marsh! {words}" } else { "Marsh!" },
      "Step again before the boot sinks.",
    )
    :landed(:stood(:hilltop)) =>
      (refusal else "A hilltop.", "The swing is half as fast up here, so aim well.")
    :landed(:stood(_)) => (
      refusal else "Firm ground.",
      "Take your time. "
        + (ring_advice(terms)
          else "From anywhere on the dashed red ring, its village is one stride away."),
    )
    :landed(:delivered(place)) if round.is_finished() =>
      ("The bag is empty!" + postscript(round, place), "Every letter is delivered.")
    :landed(:delivered(place)) if round.bag.letters[place].terms is :reply(_) =>
      ("Delivered to the post office.", to_go)
    :landed(:delivered(place)) =>
      ("Delivered to {round.bag.letters[place].addressee}." + postscript(round, place), to_go)
    :sank(strides) => (
      "Sunk!",
      "You scrambled back to firm ground, which took {strides.with_noun("stride", "strides")}.",
    )
  }
}

fn opening(bag: Frozen<Bag>) -> Text {
  count = if bag.letters.size == 8 { "Eight" } else { "Seven" }
  var words = "{count} letters to deliver, seven leagues at a stride."
  for letter in bag.letters {
    if letter.terms is :express(due) {
      words.add(" The express for {letter.addressee} is due by {due}.")
    }
  }

  words
}

// Returns none for a village that either boot will do for.
fn ring_advice(terms: Terms) -> Text? {
  match terms {
    :boot(wanted) =>
      "Land the {wanted.other().name} boot on the dashed ring, and the {wanted.name} delivers."
    :reply(_) => "From the dashed red ring, the post office is one stride away."
    else => none
  }
}

// This and the postscript go in the headline, since a hint takes the place of the rest.
fn wanted_boot(round: Round) -> Text? {
  letter = round.bag.letters[try round.wrong_footed()]
  "{letter.addressee} wants the {round.swing().foot.name} boot."
}

fn postscript(round: Round, place: Int) -> Text {
  if round.is_late(place) {
    return " The express was late, so there's a fine of {round.fine()}."
  }

  if round.bag.letters[place].terms == :awaits_reply {
    " There's a reply for the post office."
  } else {
    ""
  }
}
