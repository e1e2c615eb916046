// Ships, squalls and ice. Each is right over the listener at the moment when it's loudest.
import browser
import math
import ../rules/crossing { Crossing }
import ../rules/noise { Noise }
import ../rules/omens
import ../rules/sea
import ./frame { Frame, scatter, tint }
import ./marks
import ./water

const noise_color = "255 110 90"

pub fn paint(frame: Frame, crossing: Crossing, ms: Int) {
  if crossing.noises.any(source => source.racket == :ice) { paint_floes(frame) }
  frame.pen.save()
  for source in crossing.noises {
    x = F64(omens.drift_x(source, ms))

    // Whatever drifts out of this sea fades away, since it makes no noise in the next.
    frame.pen.global_alpha = ((F64(sea.width) + 700.0 - x) / 700.0).clamp(0.0, 1.0)
    match source.racket {
      :ship => {
        paint_din(frame, x, 1.0)
        paint_ship(frame, x)
      }
      :squall => {
        paint_din(frame, x, 1.0)
        paint_squall(frame, x)
      }
      :ice => paint_crack(frame, source, ms)
    }
  }

  frame.pen.restore()
}

// Static swarms around the listener, and thickens as the noise rises.
pub fn paint_static(frame: Frame, crossing: Crossing, decibels: Int) {
  excess = decibels - noise.calm
  (x, y) = marks.listener_at(frame, crossing)
  frame.glow(x, y, 100.0 * frame.zoom(), noise_color, F64(excess) / 80.0)
  frame.pen.fill_style = tint("255 190 170", 0.7)
  flicker = (frame.seconds * 12.0).to_int_clamped() % 100
  for grain in 0..excess * 4 {
    angle = scatter(grain, flicker) * math.tau
    reach = scatter(grain, flicker + 100).sqrt() * 72.0 * frame.zoom()
    frame.pen.fill_rect(x + reach * angle.cos(), y + reach * angle.sin(), 2.0 * frame.zoom(), 1)
  }
}

// Arcs of noise sink from the surface.
fn paint_din(frame: Frame, x: F64, strength: F64) {
  pen = frame.pen
  pen.line_width = 1.3
  for ring in 0..7 {
    spread = (F64(ring) / 7.0 + frame.seconds * 0.3).floor_mod(1.0)
    across = (frame.x(950.0) - frame.x(0.0)) * spread
    down = (frame.y(1150.0) - frame.surface()) * spread
    pen.stroke_style = tint(noise_color, 0.7 * strength * (1.0 - spread))
    pen.begin_path()
    pen.ellipse(frame.x(x), frame.surface() + 3.0, across, down, 0, 0.1, math.pi - 0.1)
    pen.stroke()
  }
}

const containers = ["#b4543f", "#3f7391", "#c7963f", "#56806a"]

fn paint_ship(frame: Frame, x: F64) {
  pen = frame.pen
  pen.save()
  pen.translate(frame.x(x), water.wave_at(frame, frame.x(x)))
  pen.scale(frame.zoom(), frame.zoom())
  for box in 0..13 {
    pen.fill_style = containers[(box * 3 + box / 4) % containers.size]
    pen.fill_rect(-24 + box % 7 * 9, -14 - box / 7 * 6, 8, 5)
  }

  pen.fill_style = "#e4e0d8"
  pen.fill_rect(-41, -26, 12, 18)
  pen.fill_style = "#161d2b"
  pen.fill_rect(-39, -32, 4, 6)
  pen.fill_rect(-39, -23, 10, 2)
  fill_polygon(pen, [(-47.0, -9.0), (52.0, -9.0), (42.0, 5.0), (-43.0, 5.0)])
  pen.restore()
}

fn paint_squall(frame: Frame, x: F64) {
  pen = frame.pen
  base = frame.surface() * 0.55
  pen.stroke_style = tint("205 220 240", 0.5)
  pen.line_width = 1
  pen.begin_path()
  for drop in 0..90 {
    fallen = (scatter(drop, 1) + frame.seconds * 1.7).floor_mod(1.0)
    left = frame.x(x + (scatter(drop, 2) - 0.5) * 1500.0) + fallen * 10.0 * frame.zoom()
    top = base + fallen * (frame.surface() - base - 6.0)
    pen.move_to(left, top)
    pen.line_to(left + 1.2, top + 6.0)
  }

  pen.stroke()
  for puff in 0..22 {
    along = F64(puff % 11) / 10.0
    is_front = puff >= 11
    radius = (9.0 + 14.0 * (along * math.pi).sin() + 7.0 * scatter(puff, 3)) * frame.zoom()
    left = frame.x(x + (along - 0.5) * 1500.0 + 120.0 * (scatter(puff, 4) - 0.5))
    pen.fill_style = if is_front { "#222c3e" } else { "#3b475c" }
    pen.begin_path()
    pen.ellipse(
      left,
      base - radius * if is_front { 0.2 } else { 0.55 },
      radius * 1.4,
      radius * 0.55,
      0,
      0,
      math.tau,
    )
    pen.fill()
  }
}

fn paint_floes(frame: Frame) {
  pen = frame.pen
  for floe in 0..16 {
    left = frame.x(2700.0 + F64(floe) * 465.0)
    breadth = (frame.x(300.0) - frame.x(0.0)) * (1.0 + 0.5 * scatter(floe, 1))
    waterline = water.wave_at(frame, left)
    top = waterline - (3.0 + 9.0 * scatter(floe, 2)) * frame.zoom()
    keel = waterline + (5.0 + 5.0 * scatter(floe, 3)) * frame.zoom()
    start = (left, waterline)
    end = (left + breadth, waterline)
    pen.fill_style = "#dcecf5"
    fill_polygon(pen, [
      start,
      (left + breadth * 0.15, top),
      (left + breadth * 0.85, top + 2.0),
      end,
    ])
    pen.fill_style = "#7fb6d0"
    fill_polygon(pen, [
      start,
      (left + breadth * 0.25, keel),
      (left + breadth * 0.8, keel - 2.0),
      end,
    ])
  }
}

// A split opens above the listener, and glows until the ice gives way.
fn paint_crack(frame: Frame, source: Noise, ms: Int) {
  x = F64(sea.listener_x)
  paint_din(frame, x, 1.0 - F64(ms - source.loudest_at).abs() / 1500.0)
  strain = F64(omens.strain(source, ms)) / F64(omens.full_strain)
  if strain <= 0.0 { return }

  pen = frame.pen
  frame.glow(frame.x(x), frame.surface(), 60.0 * strain * frame.zoom(), noise_color, strain)
  pen.stroke_style = tint("255 226 210", strain * 2.0)
  pen.line_width = 2
  pen.begin_path()
  for kink in -4..=4 {
    sideways = if kink % 2 == 0 { -3.0 } else { 3.0 }
    pen.line_to(
      frame.x(x) + sideways * frame.zoom(),
      frame.surface() + F64(kink) * 5.0 * strain * frame.zoom(),
    )
  }

  pen.stroke()
}

fn fill_polygon(pen: CanvasRenderingContext2D, corners: [(F64, F64)]) {
  pen.begin_path()
  for (x, y) in corners { pen.line_to(x, y) }
  pen.fill()
}
