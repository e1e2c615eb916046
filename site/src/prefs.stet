// What the browser remembers between visits.
import json { Json }
import storage

data Prefs { is_muted: Bool = false }
Prefs is Json

live saved = storage.slot("song-across-the-deep", Prefs {})

pub live is_muted = @saved.value.is_muted

pub fn set_muted(is_on: Bool) { @saved.change(it => it.is_muted = is_on) }
