// What the browser remembers between visits.
import json { Json }
import storage
import ./rules/song

data Prefs { is_muted: Bool = false, has_hints: Bool = false, best: Int = 0 }
Prefs is Json

data Switches { is_muted: Bool = false, has_hints: Bool = false }
Switches is Json

// A best that no journey could have earned counts as none, and the switches are kept.
fn parse(text: Str) -> Prefs? {
  if json.try_decode<Prefs>(text) is some(whole) and 0 <= whole.best <= song.full_length {
    return whole
  }

  switches = try json.try_decode<Switches>(text)
  Prefs { is_muted: switches.is_muted, has_hints: switches.has_hints }
}

live saved = storage.slot("song-across-the-deep", Prefs {}, from_text: parse)

pub live is_muted = @saved.value.is_muted
pub live has_hints = @saved.value.has_hints

// The most notes that have ever crossed the ocean.
pub live best = @saved.value.best

pub fn set_muted(is_on: Bool) { @saved.change(it => it.is_muted = is_on) }

pub fn set_hints(is_on: Bool) { @saved.change(it => it.has_hints = is_on) }

pub fn record_crossing(notes: Int) { @saved.change(it => it.best = max(it.best, notes)) }
