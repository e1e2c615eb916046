// The rays of sound. These are drawn from the same traced paths that decide what's heard.
import browser
import ../rules/crossing { Call, Crossing }
import ../rules/curve
import ../rules/dive { Dive }
import ../rules/rays { Point, Ray }
import ../scale
import ./frame { Frame, tint }

pub const lost_color = "140 160 180"

const tail_ms = 420
const afterglow_ms = 1100

// The faint rays that show where a note would go if it were sung now.
pub fn paint_aim(frame: Frame, aim: [Ray]) {
  frame.pen.line_width = 1
  for ray in aim {
    frame.pen.stroke_style = tint("215 238 255", if ray.ending is :arrived(_) { 0.3 } else { 0.13 })
    stroke_between(frame, ray, 0, ray.end.ms)
  }
}

pub fn paint_calls(frame: Frame, dive: Dive) {
  for call in dive.calls {
    if call.is_spent(dive.now) { paint_trace(frame, dive.crossing, call) }
  }

  frame.pen.global_composite_operation = :lighter
  for call in dive.calls {
    color = scale.tone(call.note.pitch).color
    for ray in call.rays { paint_flight(frame, ray, dive.now - call.sung_at, color) }
  }

  frame.pen.global_composite_operation = :source_over
}

// What stays on the chart of a note: the ray that was heard first, or else one that shows its loss.
pub fn paint_trace(frame: Frame, crossing: Crossing, call: Call, is_bold: Bool = false) {
  pen = frame.pen
  if call.rays.filter(ray => crossing.is_audible(call, ray)).min_by(ray => ray.end.ms)
      is some(ray) {
    pen.stroke_style = tint(scale.tone(call.note.pitch).color, if is_bold { 1.0 } else { 0.6 })
    pen.line_width = if is_bold { 3.0 } else { 1.3 }
    stroke_between(frame, ray, 0, ray.end.ms)
    return
  }

  lost = call.lost_ray()
  pen.stroke_style = tint(lost_color, if is_bold { 1.0 } else { 0.35 })
  pen.line_width = if is_bold { 2.0 } else { 1.0 }
  pen.set_line_dash([2, 4])
  stroke_between(frame, lost, 0, lost.end.ms)
  pen.set_line_dash(List<Int>())
  if lost.ending != :astray { paint_cross(frame, F64(lost.end.x), F64(lost.end.depth)) }
}

pub fn paint_cross(frame: Frame, at_x: F64, depth: F64) {
  pen = frame.pen
  (x, y, arm) = (frame.x(at_x), frame.y(depth), 1.5 + 2.0 * frame.zoom())
  pen.stroke_style = tint(lost_color, 0.95)
  pen.line_width = 1.4
  pen.begin_path()
  pen.move_to(x - arm, y - arm)
  pen.line_to(x + arm, y + arm)
  pen.move_to(x + arm, y - arm)
  pen.line_to(x - arm, y + arm)
  pen.stroke()
}

// A ray that was sung `age` milliseconds ago has a bright head and a fading wake.
fn paint_flight(frame: Frame, ray: Ray, age: Int, color: Str) {
  pen = frame.pen
  since_end = age - ray.end.ms
  if since_end >= afterglow_ms { return }

  life = 1.0 - F64(max(since_end, 0)) / F64(afterglow_ms)
  pen.line_width = 1
  pen.stroke_style = tint(color, 0.16 * life)
  stroke_between(frame, ray, 0, age)
  for part in 1..=2 {
    pen.line_width = F64(part)
    pen.stroke_style = tint(color, 0.34)
    stroke_between(frame, ray, age - tail_ms / (part * part), age)
  }

  (x, y) = position_at(frame, ray, age)
  if since_end < 0 {
    frame.glow(x, y, 9.0 * frame.zoom(), color, 0.7)
  } else if ray.ending == :seabed {
    frame.glow(x, y, (34.0 - 22.0 * life) * frame.zoom(), color, 0.4 * life)
  }
}

// Strokes the part of a ray that sound covers between two moments.
fn stroke_between(frame: Frame, ray: Ray, from_ms: Int, to_ms: Int) {
  if from_ms >= ray.end.ms { return }
  pen = frame.pen
  (start, end) = (position_at(frame, ray, from_ms), position_at(frame, ray, to_ms))
  pen.begin_path()
  pen.move_to(start.0, start.1)
  for point in ray.path[points_passed(ray, from_ms)..points_passed(ray, to_ms)] {
    pen.line_to(frame.x(F64(point.x)), frame.y(F64(point.depth)))
  }

  pen.line_to(end.0, end.1)
  pen.stroke()
}

fn points_passed(ray: Ray, ms: Int) -> Size { ray.path.partition_point(point => point.ms <= ms) }

// The pixel that a ray has reached, `ms` after it was sung.
pub fn position_at(frame: Frame, ray: Ray, ms: Int) -> (F64, F64) {
  passed = max(points_passed(ray, ms), 1)
  from = ray.path[passed - 1]
  to: Point = ray.path.get(passed) else ray.end
  share = (F64(ms - from.ms) / F64(max(Int(to.ms) - from.ms, 1))).clamp(0.0, 1.0)
  x = curve.mix(F64(from.x), F64(to.x), share)
  (frame.x(x), frame.y(curve.mix(F64(from.depth), F64(to.depth), share)))
}
