// Plays songs back, with a rest for each note that's missing.
import ./audio
import ./rules/song { Note, Song }
import ./sound/speaker { Speaker }

// The original is on the left, and what crossed the ocean is on the right.
pub type Part = original | crossed | together

// A timer that's later than this has stalled, as it does in a tab that a phone has frozen.
const longest_lag = 50ms

// The part that's being played, and the note or the rest that it has reached.
pub var playing: (Part, Note)? = none

pub action play(parts: List<Part>, original: Song, crossed: Song) {
  restart if running

  audio.wake()
  for part in parts {
    var began = Clock.monotonic()
    for i, note in original.notes {
      @playing = (part, note)
      if part != :crossed { Speaker.sing(note, :singer) }
      if part != :original and crossed.notes.has(note) { Speaker.sing(note, :last_whale) }

      // Each wait is measured from the start, so that late timers don't add up. After a stall the
      // song goes on from where it was.
      end = Duration.from_ms(original.start_ms(i) + note.length_ms())
      await sleep(began + end - Clock.monotonic())
      began = max(began, Clock.monotonic() - end - longest_lag)
    }

    @playing = none
    await sleep(900ms)
  }
}

pub fn stop() {
  play.stop()
  @playing = none
}

pub fn is_playing(part: Part) -> Bool { @playing is some((current, _)) and current == part }

pub fn is_sounding(part: Part, note: Note) -> Bool {
  @playing == (part, note) or @playing == (Part.together, note)
}
