// The player's choices, which are kept in the browser.
import json { Json }
import storage

data Preferences { is_muted: Bool = false, is_slow: Bool = false }
Preferences is Json

live saved = storage.slot("preferences", Preferences {})

pub live is_muted = @saved.value.is_muted
pub live is_slow = @saved.value.is_slow

pub fn toggle_sound() { @saved.change(it => it.is_muted = not it.is_muted) }

pub fn toggle_speed() { @saved.change(it => it.is_slow = not it.is_slow) }
