import ./crossing { Crossing }
import ./noise { Noise }
import ./sea { Sea }
import ./song { Note, Pitch, Rhythm, Tune }

pub const scales: Tune = [0, 1, 2, 3, 4, 5, 6, 7, 7, 6, 5, 4]

pub const long_1_and_7: Rhythm = [2, 1, 1, 2, 1, 1, 2, 2, 1, 1, 1, 2]
pub const all_long: Rhythm = List.filled(12, 2)

// There are 512 rhythms. Each bit of the number makes one of the nine free notes long.
pub fn nth_rhythm(number: Int) -> Rhythm {
  List.filled_by(12, place => if place % 4 == 3 {
    2
  } else {
    1 + ((number >> (place - place / 4)) & 1)
  })
}

// A note's place and length make no difference to whether it's heard, so any will do.
pub fn any_note_of(pitch: Pitch) -> Note { Note { place: 0, pitch } }

// For ten seconds the whale stays in the middle of the channel, level with its listener.
pub fn easy_crossing(noises: List<Noise> = []) -> Crossing {
  water = Sea {
    seabed: sea.smooth([(0, 2150)]),
    channel: sea.smooth([(0, 800)]),
    listener_depth: 800,
  }

  Crossing { sea: water, dive: [(0, 800), (10_000, 800)], noises }
}
