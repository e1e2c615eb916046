// A smooth line through a few points. Seabeds, sound channels and dives are all shaped this way.

// Each knot is a position and the curve's value there, and they run from left to right.
pub type Curve = List<(Int, Int)> where it.size >= 1

// The curve is level at each knot, and beyond the first and the last.
pub fn value_at(curve: Curve, position: Int) -> F64 {
  next = curve.find_where(knot => position < knot.0) else return F64(curve[curve.size - 1].1)
  if next == 0 { return F64(curve[0].1) }

  (from, to) = (curve[next - 1], curve[next])
  mix(F64(from.1), F64(to.1), ease(F64(position - from.0) / F64(to.0 - from.0)))
}

pub fn mix(from: F64, to: F64, share: F64) -> F64 { from + (to - from) * share }

// Goes from 0 to 1 as `share` does, but starts and stops gently.
pub fn ease(share: F64) -> F64 {
  t = share.clamp(0.0, 1.0)
  t * t * (3.0 - 2.0 * t)
}

expect [-5, 0, 25, 50, 100, 200].map(x => value_at([(0, 10), (100, 330)], x))
  == [10.0, 10.0, 60.0, 170.0, 330.0, 330.0]
