// Plays songs back, with a rest for each note that's missing.
import ./audio
import ./rules/song { Note, Song }
import ./sound/speaker { Speaker }

// The original is on the left, and what crossed the ocean is on the right.
pub type Part = original | crossed | together

// The part that's being played, and the note or the rest that it has reached.
pub var playing: (Part, Note)? = none

pub action play(parts: List<Part>, original: Song, crossed: Song) {
  restart if running

  audio.wake()
  for part in parts {
    began = Clock.now()
    for note in original.notes {
      @playing = (part, note)
      if part != :crossed { Speaker.sing(note, :singer) }
      if part != :original and crossed.notes.has(note) { Speaker.sing(note, :last_whale) }

      // Each wait is measured from the start, so that late timers don't add up.
      await sleep(began + Duration.from_ms(note.start_ms() + note.length_ms()) - Clock.now())
    }

    @playing = none
    await sleep(900ms)
  }
}

pub fn stop() {
  play.stop()
  @playing = none
}

pub fn is_playing(part: Part) -> Bool { @playing is some((current, _)) and current == part }

pub fn is_sounding(part: Part, note: Note) -> Bool {
  @playing == (part, note) or @playing == (Part.together, note)
}
