// The water, the sound channel and the seabed.
import browser
import ../rules/sea { Profile, Sea }
import ./frame { Frame, scatter, tint }

// How brightly daylight comes down into each sea.
const daylight = [0.8, 1.0, 0.6, 0.3, 0.15]

pub fn paint(frame: Frame) {
  pen = frame.pen
  depths = pen.create_linear_gradient(0, frame.surface(), 0, frame.height)
  depths.add_color_stop(0, "#17688c")
  depths.add_color_stop(0.1, "#0e466e")
  depths.add_color_stop(0.35, "#082749")
  depths.add_color_stop(1, "#030c1f")
  pen.begin_path()
  for step in 0..=160 {
    x = F64(step) / 160.0 * (frame.width + 4.0) - 2.0
    pen.line_to(x, wave_at(frame, x))
  }

  pen.line_to(frame.width + 2.0, frame.height + 2.0)
  pen.line_to(-2, frame.height + 2.0)
  pen.fill_style = depths
  pen.fill()
  pen.fill_style = frame.across_seas(daylight.map(light => tint("4 14 34", 0.55 * (1.0 - light))))
  pen.fill()
  pen.stroke_style = tint("200 235 250", 0.45)
  pen.line_width = 1
  pen.stroke()
}

// The height of the surface at this pixel.
pub fn wave_at(frame: Frame, x: F64) -> F64 {
  swell = 1.6 * (x * 0.031 + frame.seconds * 1.1).sin() + (x * 0.073 - frame.seconds * 1.6).sin()
  frame.surface() + swell * frame.zoom()
}

// Everything in one sea that lies behind the sound and the whales.
pub fn paint_depths(frame: Frame, water: Sea) {
  paint_sunbeams(frame)
  paint_channel(frame, water.channel)
  paint_specks(frame)
  paint_far_hills(frame)
}

fn paint_sunbeams(frame: Frame) {
  pen = frame.pen
  light = pen.create_linear_gradient(0, frame.surface(), 0, frame.y(720.0))
  light.add_color_stop(0, tint("190 235 255", 0.075 * daylight[frame.leg]))
  light.add_color_stop(1, tint("190 235 255", 0.0))
  pen.fill_style = light
  for beam in 0..14 {
    x = 500.0 + 9000.0 * scatter(beam, frame.leg) + 70.0 * (frame.seconds * 0.3 + F64(beam)).sin()
    breadth = 60.0 + 200.0 * scatter(beam, 9)
    pen.begin_path()
    pen.move_to(frame.x(x), frame.surface() + 2.0)
    pen.line_to(frame.x(x + breadth), frame.surface() + 2.0)
    pen.line_to(frame.x(x + breadth * 2.0 - 420.0), frame.y(720.0))
    pen.line_to(frame.x(x - 480.0), frame.y(720.0))
    pen.fill()
  }
}

// Nested bands add up to a glow that's brightest where sound is slowest.
fn paint_channel(frame: Frame, channel: Profile) {
  pen = frame.pen
  pen.fill_style = tint("70 215 230", 0.018)
  for band in 1..=12 {
    reach = F64(band * (band + 10))
    pen.begin_path()
    for column in 0..=sea.last_column by 5 {
      pen.line_to(column_x(frame, column), frame.y(max(F64(channel[column]) - reach, 0.0)))
    }

    for back in 0..=sea.last_column by 5 {
      column = sea.last_column - back
      pen.line_to(column_x(frame, column), frame.y(F64(channel[column]) + reach * 1.3))
    }

    pen.fill()
  }
}

fn paint_specks(frame: Frame) {
  for speck in 0..90 {
    x = scatter(speck, 3) * F64(sea.width) + 40.0 * (frame.seconds * 0.4 + F64(speck)).sin()
    sunk = scatter(speck, 4) * 2300.0 + frame.seconds * (4.0 + 10.0 * scatter(speck, 5))
    size = (0.8 + 1.2 * scatter(speck, 6)) * frame.zoom()
    frame.pen.fill_style = tint("190 225 245", 0.08 + 0.25 * scatter(speck, 7))
    frame.pen.fill_rect(frame.x(x), frame.y(20.0 + sunk.floor_mod(2300.0)), size, size)
  }
}

// These are only scenery, so they're kept faint and low, where they can't be taken for an obstacle.
fn paint_far_hills(frame: Frame) {
  hills = List.filled_by(sea.last_column + 1, column => {
    at = F64(frame.leg * sea.last_column + column)
    1960.0 + 110.0 * (at * 0.071).sin() + 60.0 * (at * 0.19).sin() + 14.0 * (at * 0.63).sin()
  })

  frame.pen.fill_style = "#07182f"
  fill_below(frame, hills)
}

pub fn paint_seabed(frame: Frame, seabed: Profile) {
  pen = frame.pen
  depths = seabed.map(depth => F64(depth))
  rock = pen.create_linear_gradient(0, frame.y(600.0), 0, frame.height)
  rock.add_color_stop(0, "#22384c")
  rock.add_color_stop(0.6, "#0d1826")
  rock.add_color_stop(1, "#04080f")
  pen.fill_style = rock
  fill_below(frame, depths)

  // The top line is the seabed itself, and those under it are layers of rock.
  pen.line_width = 1.2
  for layer in 0..6 {
    trace_line(frame, depths.map(depth => depth + (2500.0 - depth) * F64(layer) * 0.14))
    pen.stroke_style = tint("120 175 205", if layer == 0 { 0.55 } else { 0.07 })
    pen.stroke()
  }
}

// On a narrow screen the labels would lie under the singer, so they're left out.
pub fn paint_depth_scale(frame: Frame) {
  if frame.sea_width() < 900.0 { return }
  for depth in 500..=2000 by 500 {
    y = frame.y(F64(depth))
    frame.label("{depth.with_commas()} m", 14.0, y + 4.0, tint("170 205 230", 0.6), align: :left)
    frame.pen.fill_rect(0, y, 8, 1)
  }
}

fn fill_below(frame: Frame, depths: [F64]) {
  trace_line(frame, depths)
  frame.pen.line_to(column_x(frame, sea.last_column), frame.height)
  frame.pen.line_to(column_x(frame, 0), frame.height)
  frame.pen.fill()
}

fn trace_line(frame: Frame, depths: [F64]) {
  frame.pen.begin_path()
  for column, depth in depths { frame.pen.line_to(column_x(frame, column), frame.y(depth)) }
}

// A sea's two edges are put on whole pixels, so that no seam shows where it meets the next.
fn column_x(frame: Frame, column: Int) -> F64 {
  x = frame.x(F64(column * sea.column_width))
  if column % sea.last_column == 0 { x.round() } else { x }
}
