// A fake speaker, for tests of what the page plays.
import ../rules/noise { Racket }
import ../rules/song { Note }
import ../sound/speaker { Speaker, Voice }

pub data SilentSpeaker {}

pub SilentSpeaker is Speaker {
  fn wake(self) {}
  fn sing(self, _note: Note, _voice: Voice) {}
  fn thud(self) {}
  fn hush(self) {}
  fn set_din(self, _racket: Racket?, _excess: Int) {}
  fn set_muted(self, _is_muted: Bool) {}
}
