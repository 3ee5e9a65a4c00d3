// The player's choices, which this browser remembers.
import json { Json }
import storage

data Settings { is_slow: Bool = false }
Settings is Json

live settings = storage.slot("seven-leagues.settings", Settings {})

pub live is_slow = @settings.value.is_slow

pub fn set_slow(is_slow: Bool) { @settings.change(it => it.is_slow = is_slow) }
