// The sky, which goes from dawn over the first sea to polar night over the last.
import browser
import math
import ../rules/sea
import ./frame { Frame, scatter, tint }

const horizons: List<Text> = ["#f3a879", "#8cc4dd", "#d9806c", "#56657a", "#12304a"]

pub fn paint(frame: Frame) {
  pen = frame.pen
  pen.fill_style = frame.across_seas(horizons)
  pen.fill_rect(0, 0, frame.width, frame.surface() + 6.0)

  overhead = pen.create_linear_gradient(0, 0, 0, frame.surface())
  overhead.add_color_stop(0, tint("7 16 40", 0.96))
  overhead.add_color_stop(0.5, tint("16 32 70", 0.66))
  overhead.add_color_stop(1, tint("30 50 90", 0.0))
  pen.fill_style = overhead
  pen.fill_rect(0, 0, frame.width, frame.surface())

  paint_sun(frame.in_sea(0), 6900.0)
  paint_sun(frame.in_sea(2), 2700.0)
  if frame.is_showing(4) {
    paint_stars(frame.in_sea(4))
    paint_aurora(frame.in_sea(4))
  }
}

fn paint_sun(frame: Frame, x: F64) {
  frame.glow(frame.x(x), frame.surface(), 150.0 * frame.zoom(), "255 214 150", 0.7)
  frame.pen.fill_style = "#fff1cf"
  frame.fill_circle(frame.x(x), frame.surface() - 2.0, 17.0 * frame.zoom())
}

fn paint_stars(frame: Frame) {
  pen = frame.pen
  for star in 0..(frame.sea_width() / 16.0).to_int_clamped(0, 200) {
    pen.fill_style = tint("255 255 255", 0.45 + 0.3 * (frame.seconds + F64(star)).sin())
    x = frame.x(scatter(star, 1) * F64(sea.width))
    pen.fill_rect(x, scatter(star, 2) * frame.surface(), 1.2, 1.2)
  }
}

// The aurora is a row of thin curtains. They share one gradient, and each hangs at its own height.
fn paint_aurora(frame: Frame) {
  pen = frame.pen
  height = frame.surface() * 0.8
  curtain = pen.create_linear_gradient(0, 0, 0, height)
  curtain.add_color_stop(0, tint("150 110 255", 0.0))
  curtain.add_color_stop(0.75, tint("90 255 190", 0.55))
  curtain.add_color_stop(1, tint("90 255 190", 0.0))
  pen.fill_style = curtain
  for column in 0..sea.last_column {
    at = F64(column)
    sway = (at * 0.07 + frame.seconds * 0.4).sin() + 0.3 * (at * 0.19 - frame.seconds * 0.7).sin()
    shimmer = 0.8 + 0.2 * (at * 0.23 + frame.seconds).sin()
    left = frame.x(at * F64(sea.column_width)).round()
    right = frame.x((at + 1.0) * F64(sea.column_width)).round()
    pen.save()
    pen.translate(left, sway * height * 0.14)
    pen.global_alpha = shimmer * (at / F64(sea.last_column) * math.pi).sin()
    pen.fill_rect(0, 0, right - left, height)
    pen.restore()
  }
}
