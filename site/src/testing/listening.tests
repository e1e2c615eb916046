// A fake speaker, for tests of what the page plays.
import ../rules/noise { Racket }
import ../rules/song { Note }
import ../sound/speaker { Speaker, Voice }

pub data SilentSpeaker {}

pub SilentSpeaker is Speaker {
  fn wake(self) {}
  fn sing(self, _note: Note, _voice: Voice) {}
  fn thud(self) {}
  fn hush(self) {}
  fn set_din(self, _racket: Racket?, _excess: Int) {}
  fn set_muted(self, _is_muted: Bool) {}
}

// The notes that this voice has sung so far, by the numbers that the page gives them, from 1 to 12.
pub fn sung_by(voice: Voice) -> List<Int> {
  Speaker.sing.calls.filter(call => call.args.voice == voice).map(call => call.args.note.place + 1)
}

pub fn sung_during(voice: Voice, steps: fn()) -> List<Int> {
  before = sung_by(voice).size
  steps()
  sung_by(voice)[before..]
}
