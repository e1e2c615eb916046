// The record that the browser keeps between visits: the two switches, and Classic's best.
import format { Flat }
import json { Json }
import storage
import ./rules/bests { Best }

data Switches { is_muted: Bool = false, has_hints: Bool = false }
Switches is Json

// This is the form that browsers already hold, as in {"is_muted":false,"has_hints":true,"best":9}.
// Any number may be saved there, so `best` is an Int, and the rest of the page gets it as a Best.
data Prefs { switches: Flat<Switches> = Flat(Switches {}), best: Int = 0 }
Prefs is Json

// The two parts are read apart, so that a damaged best doesn't cost the switches.
fn parse(text: Str) -> Prefs? {
  Prefs {
    switches: Flat(try json.try_decode<Switches>(text)),
    best: bests.from_saved(json.try_decode<Prefs>(text)?.best),
  }
}

// If the browser refuses a change, the slot shows its own notice, and holds on to the new value.
live saved = storage.slot("song-across-the-deep", Prefs {}, from_text: parse)

pub live is_muted = @saved.value.switches.value.is_muted
pub live has_hints = @saved.value.switches.value.has_hints
pub live classic_best: Best = @saved.value.best

pub fn set_muted(is_on: Bool) { @saved.change(it => it.switches.value.is_muted = is_on) }

pub fn set_hints(is_on: Bool) { @saved.change(it => it.switches.value.has_hints = is_on) }

pub fn raise_classic_best(notes: Best) { @saved.change(it => it.best = max(it.best, notes)) }
