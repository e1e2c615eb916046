// A slice of ocean, seen from the side. Depths are in meters, and `x` runs from 0 to `width`.
import ./curve { Curve }

pub const column_width = 50
pub const last_column = 200
pub const width = last_column * column_width
pub const deepest = 2400

pub const listener_column = 184
pub const listener_x = listener_column * column_width

pub type Depth = Int where 0 <= it <= deepest

// A depth for each column.
pub type Profile = List<Depth> where it.size == last_column + 1

pub data Sea {
  seabed: Profile,
  // The depth at which sound is slowest, which is the middle of the sound channel.
  channel: Profile,
  listener_depth: Depth,
  // How many decibels a ray loses each time that it bounces off the surface.
  bounce_loss: u8 = 6,
}

pub fn nearest_depth(meters: F64) -> Depth { meters.round().to_int_clamped(0, deepest) }

pub fn smooth(shape: Curve) -> Profile {
  List.filled_by(
    last_column + 1,
    column => nearest_depth(curve.value_at(shape, column * column_width)),
  )
}

// The same shape with crags on it. They fade out at both ends, so that one sea's bed meets the
// next.
pub fn rocky(shape: Curve) -> Profile {
  List.filled_by(last_column + 1, column => {
    at = F64(column)
    crags = 22.0 * (at * 0.37).sin() + 13.0 * (at * 0.91).sin() + 8.0 * (at * 2.3).sin()
    fade = curve.ease(F64(min(column, last_column - column)) / 8.0)
    nearest_depth(curve.value_at(shape, column * column_width) + crags * fade)
  })
}
