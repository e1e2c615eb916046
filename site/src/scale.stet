// How each pitch is named, and how it sounds and looks. The scale is pentatonic, so notes that
// overlap never clash.
import ./rules/song { Pitch }

// `color` is red, green and blue.
pub table Tone | label: Str | hertz: F64 | color: Literal {
  low_a        | "low A"    | 220.0      | "255 128 140"
  low_c        | "low C"    | 261.63     | "255 162 112"
  low_d        | "low D"    | 293.66     | "255 208 112"
  e            | "E"        | 329.63     | "206 238 128"
  g            | "G"        | 392.0      | "122 238 178"
  high_a       | "high A"   | 440.0      | "110 220 250"
  high_c       | "high C"   | 523.25     | "146 176 255"
  high_d       | "high D"   | 587.33     | "212 160 255"
}

pub fn tone(pitch: Pitch) -> Tone { Tone.all[pitch] }
