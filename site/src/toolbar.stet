// The buttons under the mailbag.
import icons { Icon }
import ./game

pub view Toolbar() {
  <div class="toolbar">
    <Tool
      icon={icons.compass}
      label="Show the way"
      aria-pressed={game.is_hinting}
      disabled={game.is_finished}
      on.click={game.toggle_hints()}
    />
    <Tool icon={icons.rotate_ccw} label="Start again" on.click={game.start_again()}/>
  </div>
}

view Tool(icon: icons.Drawing, label: Str, ...button) {
  <button ...><Icon name={icon}/><span>{label}</span></button>
}
