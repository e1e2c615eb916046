// What the browser remembers between visits.
import json { Json }
import storage

data Prefs { is_muted: Bool = false, has_hints: Bool = false, best: Int = 0 }
Prefs is Json

live saved = storage.slot("song-across-the-deep", Prefs {})

pub live is_muted = @saved.value.is_muted
pub live has_hints = @saved.value.has_hints

// The most notes that have ever crossed the ocean.
pub live best = @saved.value.best

pub fn set_muted(is_on: Bool) { @saved.change(it => it.is_muted = is_on) }

pub fn set_hints(is_on: Bool) { @saved.change(it => it.has_hints = is_on) }

pub fn record_crossing(notes: Int) { @saved.change(it => it.best = max(it.best, notes)) }
