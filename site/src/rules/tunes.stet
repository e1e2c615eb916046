// The songs to choose from, and how one is written in a link.
import ./song { Beats, Pitch, Rhythm, Tune }

pub data Preset { title: Text, tune: Tune }

pub const presets: List<Preset> = [
  Preset { title: "Homeward", tune: [1, 3, 4, 5, 6, 5, 4, 3, 4, 2, 1, 0] },
  Preset { title: "Lullaby", tune: [2, 0, 1, 2, 3, 1, 2, 0, 1, 3, 2, 1] },
  Preset { title: "Breach", tune: [1, 4, 5, 6, 7, 6, 4, 5, 3, 5, 7, 6] },
]

// A link has one digit for each note's pitch, and may have one for each note's length.
pub fn to_digits(numbers: [Int]) -> Text { numbers.map(number => "{number}").join("") }

pub fn tune_from_digits(text: Str) -> Tune? { Tune.of(try numbers_in(text, Pitch.of)) }

pub fn rhythm_from_digits(text: Str) -> Rhythm? { Rhythm.of(try numbers_in(text, Beats.of)) }

// It's none if `check` refuses any of the digits.
fn numbers_in<T>(text: Str, check: fn(Int) -> T?) -> List<T>? {
  var numbers = List<T>()
  for digit in text.bytes { numbers.push(try check(Int(digit) - '0')) }
  numbers
}

expect to_digits(presets[0].tune) == "134565434210"

test "a tune comes back from its link" (pitches: [Pitch; 12]) {
  tune = Tune.of(pitches.map(pitch => pitch)) else panic("there are twelve")
  expect tune_from_digits(to_digits(tune)) == tune
}

test "a link that's short, long or out of range has no tune" {
  expect tune_from_digits(
    each("", "13456543421", "1345654342100", "134565434218", "13456543421/", "é3456543421")
  ) is none
}
