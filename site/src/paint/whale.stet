// A humpback, drawn about 100 units long with its head to the right.
import browser
import ./frame { Frame, tint }

// `facing` goes from -1 for left to 1 for right, and passes through 0 as the whale turns around.
// `tilt` is in radians, with the head down for a positive one.
pub data Pose { x: F64, depth: F64, tilt: F64 = 0.0, facing: F64 = 1.0, stroke: F64 = 0.0 }

// Outlines are lists of points, which are joined by smooth curves.
const body = [
  (31.0, 0.5), (29.0, -3.5), (17.0, -8.0), (0.0, -11.0), (-16.0, -11.0), (-26.0, -9.5),
  (-31.0, -13.5), (-32.0, -8.0), (-44.0, -4.5), (-55.0, -2.0), (-61.0, -4.0), (-70.0, -11.0),
  (-69.0, -4.0), (-64.0, 0.0), (-69.0, 4.0), (-71.0, 10.0), (-61.0, 3.5), (-55.0, 2.0),
  (-42.0, 5.0), (-24.0, 10.5), (-4.0, 13.5), (15.0, 11.5), (28.0, 5.5),
]

const throat = [
  (30.5, 1.0), (22.0, 1.0), (11.0, 4.5), (-4.0, 7.5), (-28.0, 8.5), (-20.0, 11.0), (-4.0, 13.5),
  (15.0, 11.5), (28.0, 5.5),
]

const flipper = [
  (6.0, 4.0), (3.0, 14.0), (-8.0, 25.0), (-21.0, 31.0), (-12.0, 21.0), (-5.0, 11.0), (-3.0, 3.0),
]

pub fn paint(frame: Frame, pose: Pose) {
  pen = frame.pen
  pen.save()
  pen.translate(frame.x(pose.x), frame.y(pose.depth))
  pen.scale(frame.zoom() * pose.facing, frame.zoom())
  pen.rotate(pose.tilt)
  pen.translate(8, 0)
  beat = frame.seconds * 2.2 + pose.stroke

  skin = pen.create_linear_gradient(0, -12, 0, 12)
  skin.add_color_stop(0, "#7fa6c4")
  skin.add_color_stop(0.45, "#3f6286")
  skin.add_color_stop(1, "#2a4666")
  pen.fill_style = skin
  fill_outline(pen, body.map(point => flex(point, beat)))
  pen.fill_style = "#cfe2ee"
  fill_outline(pen, throat.map(point => flex(point, beat)))
  paint_face(frame)

  pen.rotate(0.12 * (beat * 0.5).sin())
  pen.fill_style = "#a9c6db"
  fill_outline(pen, flipper)
  pen.restore()
}

// A wave runs down the body, and grows toward the tail.
fn flex(point: (F64, F64), beat: F64) -> (F64, F64) {
  (x, y) = point
  back = max(10.0 - x, 0.0) / 80.0
  (x, y + 7.0 * back * back * (beat - back * 2.2).sin())
}

fn paint_face(frame: Frame) {
  pen = frame.pen
  pen.stroke_style = tint("42 70 102", 0.5)
  pen.line_width = 0.5
  for pleat in 0..3 {
    drop = F64(pleat) * 1.8
    pen.begin_path()
    pen.move_to(27.0 - drop, 2.8 + drop)
    pen.quadratic_curve_to(12, 6.0 + drop * 1.3, -8, 9.0 + drop * 0.7)
    pen.stroke()
  }

  pen.fill_style = "#08131f"
  frame.fill_circle(10.0, 1.0, 1.2)
}

// The curve passes through the middle of each side, and bends toward each corner.
fn fill_outline(pen: CanvasRenderingContext2D, points: [(F64, F64)]) {
  last = points[points.size - 1]
  pen.begin_path()
  pen.move_to((last.0 + points[0].0) / 2.0, (last.1 + points[0].1) / 2.0)
  for i, (x, y) in points {
    next = points[(i + 1) % points.size]
    pen.quadratic_curve_to(x, y, (x + next.0) / 2.0, (y + next.1) / 2.0)
  }

  pen.fill()
}
