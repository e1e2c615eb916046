// The noise at a listener, in decibels. It changes during a dive, and isn't the same at every
// pitch.
import ./song { Pitch }

pub const calm = 62

// A racket is loudest at one pitch, and quieter by `per_step` for each step of the scale from it.
pub table Racket | pitch: Pitch | per_step: Int | peak: Int | fade_per_second: Int {
  ship           | 0            | 2             | 102       | 8
  squall         | 7            | 2             | 102       | 8
  ice            | 0            | 0             | 98        | 20
}

// A racket that's at its peak `loudest_at` milliseconds into the dive.
pub data Noise { racket: Racket, loudest_at: u16 }

pub fn Noise.level(self, pitch: Pitch, ms: Int) -> Int {
  @racket.peak
    - @racket.per_step * (pitch - @racket.pitch).abs()
    - @racket.fade_per_second * (ms - @loudest_at).abs() / 1000
}

// Ships cover low notes best, rain covers high ones, and cracking ice covers them all alike.
pub proof fn covers_by_pitch(noise: Noise, low: Pitch, high: Pitch, ms: u32) {
  require low < high
  claim match noise.racket {
    :ship => noise.level(low, ms) > noise.level(high, ms)
    :squall => noise.level(low, ms) < noise.level(high, ms)
    :ice => noise.level(low, ms) == noise.level(high, ms)
  }
}

// The loudest sound covers the others, and the sea is never quieter than when it's calm.
pub fn level(noises: [Noise], pitch: Pitch, ms: Int) -> Int {
  claim result >= calm and every noise in noises { result >= noise.level(pitch, ms) }
  claim result == calm or any noise in noises { result == noise.level(pitch, ms) }

  max(calm, noises.map(noise => noise.level(pitch, ms)).max() else calm)
}

// What's making the noise. It's none if nothing is louder than the calm sea.
pub fn loudest(noises: [Noise], pitch: Pitch, ms: Int) -> Racket? {
  claim (result is none) == every noise in noises { noise.level(pitch, ms) <= calm }
  claim if result is some(racket) {
    any noise in noises {
      noise.racket == racket
        and every other in noises { other.level(pitch, ms) <= noise.level(pitch, ms) }
    }
  }

  found = try noises.max_by(noise => noise.level(pitch, ms))
  if found.level(pitch, ms) > calm { found.racket } else { none }
}
