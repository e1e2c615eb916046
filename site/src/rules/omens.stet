// The signs by which a player sees a noise coming: where a ship or a squall is, and how a floe
// glows. The canvas draws these, and the claims tie them to the noise that decides what's heard.
import ./noise { Noise }
import ./sea
import ./song { Pitch }

const drift_per_second = 300

// A floe glows for this long before it cracks, and for this long after.
const warning_ms = 4000
const afterglow_ms = 600

pub const full_strain = 1000

// Where a ship or a squall is.
pub fn drift_x(source: Noise, ms: Int) -> Int {
  claim if ms == source.loudest_at { result == sea.listener_x }
  claim if ms < source.loudest_at { result <= sea.listener_x } else { result >= sea.listener_x }

  sea.listener_x + (ms - source.loudest_at) * drift_per_second / 1000
}

// A ship or a squall is never quieter for being nearer the listener, and from 1,600 units away it
// can't be heard at all.
pub proof fn nearer_is_louder(source: Noise, pitch: Pitch, ms: u32, other_ms: u32) {
  claim if distance(source, ms) < distance(source, other_ms) {
    source.level(pitch, ms) >= source.level(pitch, other_ms)
  }

  claim if distance(source, ms) >= 1600 { source.level(pitch, ms) <= noise.calm }
}

spec fn distance(source: Noise, ms: u32) -> Int { (drift_x(source, ms) - sea.listener_x).abs() }

// How brightly a floe glows, from 0 to `full_strain`.
pub fn strain(source: Noise, ms: Int) -> Int {
  claim 0 <= result <= full_strain
  claim if ms == source.loudest_at { result == full_strain }

  since_crack = ms - source.loudest_at
  span = if since_crack < 0 { warning_ms } else { afterglow_ms }
  max(full_strain - since_crack.abs() * full_strain / span, 0)
}

// No crack comes unannounced: its floe has glowed for 2.2 s before it makes any noise.
pub proof fn a_floe_warns(source: Noise, pitch: Pitch, ms: u32, sooner_by: u16) {
  require source.racket == :ice and ms <= source.loudest_at and sooner_by <= 2200
  claim if source.level(pitch, ms) > noise.calm { strain(source, Int(ms) - sooner_by) > 0 }
}

// The glow only grows until the crack, and only fades after it.
pub proof fn a_floe_peaks_once(source: Noise, earlier: u32, later: u32) {
  require earlier <= later
  claim if later <= source.loudest_at { strain(source, earlier) <= strain(source, later) }
  claim if earlier >= source.loudest_at { strain(source, earlier) >= strain(source, later) }
}
