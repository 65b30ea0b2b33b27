// What this browser remembers between visits.
import json { Json }
import storage
import ./weddings { Wedding }

data Settings { shows_hints: Bool = true, has_sound: Bool = true }
Settings is Json

live settings = storage.slot("settings", Settings {})

pub live shows_hints = @settings.value.shows_hints
pub live has_sound = @settings.value.has_sound

pub fn toggle_hints() { @settings.change(it => it.shows_hints = not it.shows_hints) }
pub fn toggle_sound() { @settings.change(it => it.has_sound = not it.has_sound) }

// The most invitations that the player has delivered, by the wedding's name.
data Results { best: Map<Text, Int> = Map() }
Results is Json

live results = storage.slot("results", Results {})

pub fn best_at(wedding: Wedding) -> Int? { @results.value.best.get(wedding.name) }

pub fn record(wedding: Wedding, delivered: Int) {
  @results.change(it => it.best[wedding.name] = max(delivered, it.best.get(wedding.name) else 0))
}
