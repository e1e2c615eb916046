// The songs to choose from, and how one is written in a link.
import ./song { Beats, Pitch, Rhythm, Tune }

pub data Preset { title: Text, tune: Tune }

pub const presets: List<Preset> = [
  Preset { title: "Homeward", tune: [1, 3, 4, 5, 6, 5, 4, 3, 4, 2, 1, 0] },
  Preset { title: "Lullaby", tune: [2, 0, 1, 2, 3, 1, 2, 0, 1, 3, 2, 1] },
  Preset { title: "Breach", tune: [1, 4, 5, 6, 7, 6, 4, 5, 3, 5, 7, 6] },
]

// A link has one digit for each note's pitch, and may have one for each note's length.
pub fn to_digits(tune: Tune) -> Text { tune.map(pitch => "{pitch}").join("") }

pub fn rhythm_to_digits(rhythm: Rhythm) -> Text { rhythm.map(beats => "{beats}").join("") }

pub fn from_digits(text: Str) -> Tune? {
  var pitches = List<Pitch>()
  for digit in text.bytes { pitches.push(try Pitch.of(Int(digit) - '0')) }
  Tune.of(pitches)
}

pub fn rhythm_from_digits(text: Str) -> Rhythm? {
  var lengths = List<Beats>()
  for digit in text.bytes { lengths.push(try Beats.of(Int(digit) - '0')) }
  Rhythm.of(lengths)
}

expect to_digits(presets[0].tune) == "134565434210"

test "a tune comes back from its link" (pitches: [Pitch; 12]) {
  tune = Tune.of(pitches.map(pitch => pitch)) else panic("there are twelve")
  expect from_digits(to_digits(tune)) == tune
}

test "a link that's short, long or out of range has no tune" {
  expect from_digits(
    each("", "13456543421", "1345654342100", "134565434218", "13456543421/", "é3456543421")
  ) is none
}
