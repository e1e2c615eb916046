// Where things go on the canvas. The five seas lie side by side, and a camera shows part of them.
import browser
import math
import ../rules/sea

// The camera's left edge and its width are both measured in seas.
pub data Camera { from: F64, span: F64 = 1.0 }

// Sizes are in CSS pixels. `seconds` drives whatever moves only for show, such as the waves.
pub data Frame {
  pen: CanvasRenderingContext2D,
  width: F64,
  height: F64,
  camera: Camera,
  seconds: F64,
  // The sea that `x` is measured in.
  leg: Int = 0,
}

pub fn Frame.in_sea(self, leg: Int) -> Frame { Frame { ..self, leg } }

pub fn Frame.is_showing(self, leg: Int) -> Bool {
  F64(leg + 1) > @camera.from and F64(leg) < @camera.from + @camera.span
}

pub fn Frame.sea_width(self) -> F64 { @width / @camera.span }

pub fn Frame.x(self, x: F64) -> F64 {
  (F64(@leg) + x / F64(sea.width) - @camera.from) * @sea_width()
}

// The sky takes the top fifth of the canvas.
pub fn Frame.surface(self) -> F64 { @height / 5.0 }

pub fn Frame.y(self, depth: F64) -> F64 {
  @surface() + depth / F64(sea.deepest) * (@height - @surface())
}

// How large to draw a whale or a ship, which aren't to scale.
pub fn Frame.zoom(self) -> F64 {
  min(@width / 1150.0, @height / 520.0).clamp(0.45, 1.5) / @camera.span.sqrt()
}

pub fn Frame.fill_circle(self, x: F64, y: F64, radius: F64) {
  @pen.begin_path()
  @pen.arc(x, y, radius, 0, math.tau)
  @pen.fill()
}

// A soft light. `color` is its red, green and blue, as in "255 200 80".
pub fn Frame.glow(self, x: F64, y: F64, radius: F64, color: Str, strength: F64) {
  light = @pen.create_radial_gradient(x, y, 0, x, y, radius)
  light.add_color_stop(0, tint(color, strength))
  light.add_color_stop(0.4, tint(color, strength * 0.35))
  light.add_color_stop(1, tint(color, 0.0))
  @pen.fill_style = light
  @fill_circle(x, y, radius)
}

// A gradient that has one color for each sea, and blends them where the seas meet.
pub fn Frame.across_seas(self, colors: [Text]) -> CanvasGradient {
  gradient = @pen.create_linear_gradient(@in_sea(0).x(0.0), 0, @in_sea(colors.size).x(0.0), 0)
  for leg, color in colors {
    gradient.add_color_stop((F64(leg) + 0.15) / F64(colors.size), color)
    gradient.add_color_stop((F64(leg) + 0.85) / F64(colors.size), color)
  }

  gradient
}

pub fn Frame.label(self, text: Str, x: F64, y: F64, color: Str, align: CanvasTextAlign = :center) {
  @pen.font = "{if @width < 600.0 { 10 } else { 12 }}px system-ui, sans-serif"
  @pen.text_align = align

  // A dark outline keeps the words clear of any rays behind them.
  @pen.stroke_style = tint("6 24 48", 0.6)
  @pen.line_width = 3
  @pen.line_join = :round
  @pen.stroke_text(text, x, y)
  @pen.fill_style = color
  @pen.fill_text(text, x, y)
}

pub fn tint(color: Str, opacity: F64) -> Text {
  "rgb({color} / {opacity.clamp(0.0, 1.0).to_fixed(3)})"
}

// A number from 0 to 1 that looks random, but is the same in every frame.
pub fn scatter(index: Int, salt: Int) -> F64 {
  ((F64(index) * 12.9898 + F64(salt) * 78.233).sin() * 43_758.5453).floor_mod(1.0)
}
