// How to play. The boot stands still for as long as this is open.
import widgets/dialog
import widgets/shortcuts
import ./drawing/scenery { Swatch }
import ./game
import ./keys
import ./rules/round { late_fine }
import ./rules/stopwatch
import ./rules/swing { leeway_ms, sinking_ms }
import ./rules/terrain { Ground }
import ./settings

table describe(ground: Ground, sinking_seconds: F64) -> (Str, Text) {
  :meadow  | _ => ("Meadow", "Firm ground. Stand as long as you like.")
  :hilltop | _ => ("Hilltop", "Firm too, and the swing is half as fast.")
  :marsh   | _ => ("Marsh", "Sinks in {sinking_seconds} seconds, and the way back costs strides.")
  :water   | _ => ("Lake or sea", "Forbidden. A splash costs a stride.")
}

pub view Help() {
  live slowness = stopwatch.slowness(settings.is_slow)

  <dialog.Dialog aria-labelledby="help-title" class="help" on.close={game.resume()}>
    <h2 id="help-title" tabindex="-1" autofocus>"How to play"</h2>
    <p>
      "One boot stays planted while the other swings round it. Press Space or tap the map to put it down. A heel inside a village's red circle delivers its letter. Deliver them all, in any order, in as few strides as you can."
    </p>
    <p>
      "Next door is too close to step to, so go round by way of the "<b>"dashed red ring"</b>
      ". From anywhere on it, the chosen village is one stride away. The boot's circle turns gold wherever it would deliver."
    </p>
    <p>
      "If the chosen village is out of sight, a red arrow names it and points the way. On a small screen, the button with the magnifying glass in the map's corner will "
      <b>"show the whole map"</b>", and takes no stride."
    </p>
    <h3>"Only the ground under the heel counts"</h3>
    <ul>
      for ground in Ground.all {
        (name, effect) = describe(ground, F64(sinking_ms * @slowness) / 1000.0)
        <li><Swatch ground={ground}/><span><b>"{name}. "</b>{effect}</span></li>
      }
    </ul>
    <p>
      "From any firm ground, every village has a route that still works if each press is {leeway_ms * @slowness} ms early or late. "
      <b>"Show the way"</b>
      " draws it, but then the round sets no record. Par follows those careful routes, so bolder steps may beat it."
    </p>
    <h3>"The special bag"</h3>
    <p>
      <b>"One boot only. "</b>
      "The other heel in that village is a plain stride. Land that other boot on the dashed ring, and the proper one is next."
    </p>
    <p>
      <b>"Express. "</b>
      "It's due by a score, counting the stride that delivers it, so splashes and strides back use up its time. A late one is still delivered, with a fine of {late_fine}."
    </p>
    <p>
      <b>"Awaits a reply. "</b>
      "Delivering it puts an eighth letter in the bag, for the post office. An earlier visit there doesn't count."
    </p>
    <p>
      <b>"Which letter is chosen. "</b>
      "The page chooses the express until it's delivered or late, and after that the nearest letter. You can choose any other in the bag, or a late express. While the way is shown, the chosen letter stays chosen until it's delivered."
    </p>
    <shortcuts.Sheet commands={keys.commands} class="wide-only"/>
    <footer>
      <label>
        <input type="checkbox" checked={settings.is_slow} on.change={settings.set_slow(checked)}/>
        "Play at half speed"
      </label>
      <button class="primary" on.click={game.resume()}>"Back to the map"</button>
    </footer>
  </dialog.Dialog>
}
