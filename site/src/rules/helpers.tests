import ./crossing { Crossing }
import ./dive { Dive, Fate }
import ./noise { Noise }
import ./sea { Sea }
import ./song { Note, Pitch, Rhythm, Song, Tune }

pub const scales: Tune = [0, 1, 2, 3, 4, 5, 6, 7, 7, 6, 5, 4]

pub const long_1_and_7: Rhythm = [2, 1, 1, 2, 1, 1, 2, 2, 1, 1, 1, 2]
pub const all_long: Rhythm = List.filled(12, 2)

// There are 512 rhythms. Each bit of the number makes one of the nine free notes long.
pub fn nth_rhythm(number: Int) -> Rhythm {
  List.filled_by(12, place => if place % 4 == 3 {
    2
  } else {
    1 + ((number >> (place - place / 4)) & 1)
  })
}

// A note's place and length make no difference to whether it's heard, so any will do.
pub fn any_note_of(pitch: Pitch) -> Note { Note { place: 0, pitch } }

// For ten seconds the whale stays in the middle of the channel, level with its listener.
pub fn easy_crossing(noises: List<Noise> = []) -> Crossing {
  water = Sea {
    seabed: sea.smooth([(0, 2150)]),
    channel: sea.smooth([(0, 800)]),
    listener_depth: 800,
  }

  Crossing { sea: water, dive: [(0, 800), (10_000, 800)], noises }
}

pub fn places(song: Song) -> List<Int> { song.notes.map(note => Int(note.place)) }

// What becomes of a note that's begun `ms` into a dive. This finds out by singing it, and owes
// nothing to the rules of the gold or the hoop.
pub fn fate_of_one_note(water: Crossing, ms: Int, pitch: Pitch = 0) -> Fate {
  var trial = Dive(water, Song(List.filled(12, pitch)))
  trial.advance(u16(ms), :up)
  trial.advance(0, :pressed)
  trial.advance(6000, :up)
  expect trial.fate(0) != :traveling
  trial.fate(0)
}
