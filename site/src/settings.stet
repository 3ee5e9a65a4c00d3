// The player's choices, which this browser remembers.
import json { Json }
import storage

data Settings { is_slow: Bool = false, has_sound: Bool = true }
Settings is Json

live settings = storage.slot("seven-leagues.settings", Settings {})

pub live is_slow = @settings.value.is_slow
pub live has_sound = @settings.value.has_sound

pub fn set_slow(is_slow: Bool) { @settings.change(it => it.is_slow = is_slow) }
pub fn toggle_sound() { @settings.change(it => it.has_sound = not it.has_sound) }
