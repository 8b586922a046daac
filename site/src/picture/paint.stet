// Colors and strokes that the whole picture shares.
import browser
import math { tau }
import ../rules/geometry { Area, Point }

pub data Color { red: F64, green: F64, blue: F64 }

pub fn rgb(hex: Int) -> Color {
  Color { red: F64((hex >> 16) & 255), green: F64((hex >> 8) & 255), blue: F64(hex & 255) }
}

pub fn mix(from: F64, to: F64, share: F64) -> F64 { from + (to - from) * share }

pub fn Color.toward(self, other: Color, share: F64) -> Color {
  Color {
    red: mix(@red, other.red, share),
    green: mix(@green, other.green, share),
    blue: mix(@blue, other.blue, share),
  }
}

pub fn Color.darker(self, share: F64) -> Color { @toward(rgb(0x120a10), share) }

pub fn Color.lighter(self, share: F64) -> Color { @toward(rgb(0xfffaf0), share) }

pub fn Color.css(self, alpha: F64 = 1.0) -> Text {
  "rgb({@red.round()} {@green.round()} {@blue.round()} / {alpha.to_fixed(3)})"
}

// The color at `share` of the way along evenly spaced stops.
pub fn ramp(stops: [Int], share: F64) -> Color {
  position = share.clamp(0.0, 1.0) * F64(stops.size - 1)
  index = position.floor().to_int_clamped(0, stops.size - 2)
  rgb(stops[index]).toward(rgb(stops[index + 1]), position - F64(index))
}

// How brightly something glows at this temperature, from 0 to 1.
pub fn glow(degrees: F64) -> F64 { ((degrees - 200.0) / 760.0).clamp(0.0, 1.0) }

pub fn glow_color(brightness: F64) -> Color {
  ramp([0x3d2a28, 0x6e1810, 0xc2300e, 0xf5701a, 0xffb347], brightness)
}

// A number from 0 to 1 that looks random, but is the same in every frame.
pub fn noise(item: Int, aspect: Int) -> F64 {
  ((F64(item) * 12.9898 + F64(aspect) * 78.233 + 1.7).sin() * 43758.5453).floor_mod(1.0)
}

pub fn ease(share: F64) -> F64 {
  within = share.clamp(0.0, 1.0)
  within * within * (3.0 - 2.0 * within)
}

// Each `trace_` function begins a new path, which `fill` and `stroke` then paint.
pub fn trace_area(pen: CanvasRenderingContext2D, area: Area, radius: F64) {
  pen.begin_path()
  pen.round_rect(area.left, area.bottom, area.width, area.height, radius)
}

pub fn trace_line(pen: CanvasRenderingContext2D, points: [(F64, F64)]) {
  pen.begin_path()
  for (x, y) in points { pen.line_to(x, y) }
}

pub fn stroke(pen: CanvasRenderingContext2D, color: Str, width: F64) {
  pen.stroke_style = color
  pen.line_width = width
  pen.stroke()
}

pub fn fill(pen: CanvasRenderingContext2D, color: Str) {
  pen.fill_style = color
  pen.fill()
}

// This replaces the pen's path. To outline an area too, trace it, and then fill and stroke that.
pub fn fill_area(pen: CanvasRenderingContext2D, area: Area, color: Str, radius: F64 = 0.0) {
  trace_area(pen, area, radius)
  fill(pen, color)
}

pub fn fill_box(
  pen: CanvasRenderingContext2D,
  x: F64,
  y: F64,
  width: F64,
  height: F64,
  color: Str,
) {
  pen.fill_style = color
  pen.fill_rect(x, y, width, height)
}

pub fn fill_oval(pen: CanvasRenderingContext2D, x: F64, y: F64, across: F64, up: F64, color: Str) {
  pen.fill_style = color
  pen.begin_path()
  pen.ellipse(x, y, across, up, 0, 0, tau)
  pen.fill()
}

// A soft patch of light, which fades to nothing at its radius.
pub fn fill_halo(pen: CanvasRenderingContext2D, at: Point, radius: F64, color: Color, alpha: F64) {
  light = pen.create_radial_gradient(at.x, at.y, 0, at.x, at.y, radius)
  light.add_color_stop(0, color.css(alpha: alpha))
  light.add_color_stop(0.45, color.css(alpha: alpha * 0.4))
  light.add_color_stop(1, color.css(alpha: 0.0))
  pen.fill_style = light
  pen.fill_rect(at.x - radius, at.y - radius, radius * 2.0, radius * 2.0)
}

// A few words on a dark plate, centered on `at`.
pub fn draw_tag(pen: CanvasRenderingContext2D, at: Point, words: Str, color: Color) {
  pen.save()
  pen.translate(at.x, at.y)

  // Text needs y to count downward, and browsers draw very small fonts badly.
  pen.scale(0.02, -0.02)
  pen.font = "600 19px system-ui, sans-serif"
  pen.text_align = :center
  pen.text_baseline = :middle
  width = pen.measure_text(words).width + 18.0
  plate = Area { left: -width / 2.0, bottom: -14.0, width, height: 28.0 }
  fill_area(pen, plate, "rgb(24 15 19 / 0.85)", radius: 14.0)
  pen.fill_style = color.css()
  pen.fill_text(words, 0, 1)
  pen.restore()
}
