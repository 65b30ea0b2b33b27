// What this browser remembers between visits.
import json { Json }
import storage

data Settings { shows_hints: Bool = true }
Settings is Json

live settings = storage.slot("settings", Settings {})

pub live shows_hints = @settings.value.shows_hints

pub fn toggle_hints() { @settings.change(it => it.shows_hints = not it.shows_hints) }
