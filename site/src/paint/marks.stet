// What's drawn around the two whales: the singer's track, and the listener's earshot.
import browser
import math
import ../rules/aim { Hoop }
import ../rules/crossing { Crossing }
import ../rules/dive { Dive }
import ../rules/rays
import ../rules/sea
import ../scale
import ./beams
import ./frame { Frame, tint }

const ripple_ms = 900

const warning_color = "255 160 40"
const sign_ink = "#04080f"

// The whole dive is dotted in, with a mark wherever a note was sung.
pub fn paint_track(frame: Frame, dive: Dive) {
  pen = frame.pen
  pen.stroke_style = tint("200 228 245", 0.4)
  pen.line_width = 1.2
  pen.set_line_dash([1.5, 6.0])
  stroke_track(frame, dive.crossing, 0, dive.crossing.dive_ms())
  pen.set_line_dash(List<Int>())

  for i, call in dive.calls {
    at = dive.crossing.singer_at(call.sung_at)
    if dive.fate(i) is :heard | :traveling {
      pen.fill_style = tint(scale.tone(call.note.pitch).color, 1.0)
      frame.fill_circle(frame.x(F64(at.x)), frame.y(F64(at.depth)), 1.5 + 2.0 * frame.zoom())
    } else {
      beams.paint_cross(frame, F64(at.x), F64(at.depth))
    }
  }
}

pub fn paint_gold(frame: Frame, crossing: Crossing, gold: [(Int, Int)]) {
  pen = frame.pen
  pen.save()
  (color, thickness) = (tint("255 214 102", 0.9), 1.5 + 2.0 * frame.zoom())
  pen.stroke_style = color
  pen.fill_style = color
  pen.line_width = thickness
  pen.line_cap = :round
  pen.line_join = :round
  for (from, to) in gold {
    stroke_track(frame, crossing, from, to)

    // A line with no length isn't drawn, so a single tenth of a second gets a dot.
    if from == to {
      at = crossing.singer_at(from)
      frame.fill_circle(frame.x(F64(at.x)), frame.y(F64(at.depth)), thickness / 2.0)
    }
  }

  pen.restore()
}

fn stroke_track(frame: Frame, crossing: Crossing, from_ms: Int, to_ms: Int) {
  frame.pen.begin_path()
  for ms in from_ms..=to_ms by 100 {
    at = crossing.singer_at(ms)
    frame.pen.line_to(frame.x(F64(at.x)), frame.y(F64(at.depth)))
  }

  frame.pen.stroke()
}

// A ray has to pass through this hoop.
pub fn paint_earshot(frame: Frame, crossing: Crossing, hoop: Hoop) {
  pen = frame.pen
  (x, y) = listener_at(frame, crossing)
  reach = frame.y(F64(rays.earshot)) - frame.y(0.0)
  if hoop == :lit { frame.glow(x, y, reach * 2.0, "170 255 240", 0.3) }
  pen.stroke_style = match hoop {
    :lit => tint("190 250 245", 0.95)
    :warning => tint(warning_color, 0.95)
    :dark => tint("190 250 245", 0.4)
  }

  pen.line_width = if hoop == :lit { 2.0 } else { 1.2 }
  pen.begin_path()
  pen.ellipse(x, y, 9.0 * frame.zoom(), reach, 0, 0, math.tau)
  pen.stroke()
  if hoop == :warning { paint_warning_sign(frame, x, y) }
}

// A triangle with an exclamation mark. It doesn't shrink on a phone, and its dark rim keeps it
// clear of a floe's glow.
fn paint_warning_sign(frame: Frame, x: F64, y: F64) {
  pen = frame.pen
  size = max(frame.zoom(), 1.0)
  pen.save()
  pen.translate(x, y)
  pen.scale(size, size)
  pen.begin_path()
  for (across, down) in [(0, -10), (11, 9), (-11, 9)] { pen.line_to(across, down) }
  pen.close_path()
  pen.stroke_style = sign_ink
  pen.line_width = 5
  pen.line_join = :round
  pen.stroke()
  pen.fill_style = tint(warning_color, 1.0)
  pen.fill()

  pen.fill_style = sign_ink
  pen.fill_rect(-1.3, -4, 2.6, 7)
  frame.fill_circle(0.0, 6.0, 1.5)
  pen.restore()
}

// A ring spreads from the singer as each note starts, and from the listener when it's first heard.
pub fn paint_ripples(frame: Frame, dive: Dive) {
  for call in dive.calls {
    color = scale.tone(call.note.pitch).color
    at = dive.crossing.singer_at(call.sung_at)
    paint_ripple(
      frame,
      (frame.x(F64(at.x)), frame.y(F64(at.depth))),
      dive.now - call.sung_at,
      color,
    )
    if dive.crossing.heard_at(call) is some(heard_at) {
      paint_ripple(frame, listener_at(frame, dive.crossing), dive.now - heard_at, color)
    }
  }
}

fn paint_ripple(frame: Frame, center: (F64, F64), age: Int, color: Str) {
  if not (0 <= age < ripple_ms) { return }
  spread = F64(age) / F64(ripple_ms)
  radius = (14.0 + 60.0 * spread.sqrt()) * frame.zoom()
  frame.glow(center.0, center.1, radius, color, 0.6 * (1.0 - spread))
  frame.pen.stroke_style = tint(color, 0.8 * (1.0 - spread))
  frame.pen.line_width = 1.5
  frame.pen.begin_path()
  frame.pen.arc(center.0, center.1, radius, 0, math.tau)
  frame.pen.stroke()
}

pub fn listener_at(frame: Frame, crossing: Crossing) -> (F64, F64) {
  (frame.x(F64(sea.listener_x)), frame.y(F64(crossing.sea.listener_depth)))
}
