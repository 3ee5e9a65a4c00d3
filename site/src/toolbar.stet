// The buttons under the mailbag.
import icons { Icon }
import ./atlas
import ./game
import ./settings

pub view Toolbar() {
  <div class="toolbar">
    <Tool
      icon={icons.mails}
      label="Special bag"
      aria-pressed={game.bag.kind == :special}
      on.click={atlas.switch_bag()}
    />
    <Tool
      icon={icons.compass}
      label="Show the way"
      aria-pressed={game.outing.is_hinting}
      disabled={game.is_finished}
      on.click={game.toggle_hints()}
    />
    <Tool icon={icons.rotate_ccw} label="Start again" on.click={game.start_again()}/>
    <Tool icon={icons.dices} label="New country" on.click={atlas.go_somewhere_new()}/>
    <Tool
      icon={icons.calendar}
      label="Today's"
      aria-disabled={atlas.is_todays}
      on.click={atlas.go_to_todays()}
    />
    <Tool icon={icons.book_open} label="How to play" on.click={game.pause()}/>
    <Tool
      icon={if settings.has_sound { icons.volume_2 } else { icons.volume_x }}
      label={if settings.has_sound { "Sound is on" } else { "Sound is off" }}
      on.click={settings.toggle_sound()}
    />
  </div>
}

view Tool(icon: icons.Drawing, label: Str, ...button) {
  <button ...><Icon name={icon}/><span>{label}</span></button>
}
