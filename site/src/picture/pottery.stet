// Pots, each drawn with the middle of its foot at the pen's origin.
import browser
import ../rules/firings { Form, Glaze }
import ../rules/kiln { Ware }
import ./paint { Color, fill_box, fill_oval, glow_color, noise, rgb, stroke, trace_line }

// A form's outline from foot to rim, as (radius, height).
fn profile(form: Form) -> List<(F64, F64)> {
  match form {
    :cup => [(0.38, 0.0), (0.38, 0.12), (0.66, 0.35), (0.62, 1.1), (0.68, 1.4)]
    :bowl => [(0.5, 0.0), (0.45, 0.18), (1.15, 0.45), (1.32, 1.15), (1.4, 1.35)]
    :jug => [(0.5, 0.0), (0.85, 0.7), (0.7, 1.4), (0.32, 1.9), (0.5, 2.5)]
    :bottle => [(0.6, 0.0), (0.95, 0.5), (0.85, 1.3), (0.18, 1.65), (0.18, 2.4), (0.3, 2.6)]
    :vase => [(0.45, 0.0), (0.45, 0.4), (1.05, 1.6), (0.6, 2.05), (0.22, 2.2), (0.52, 2.6)]
    :teapot => [(0.55, 0.0), (1.0, 0.4), (0.95, 1.15), (0.4, 1.42), (0.05, 1.48), (0.16, 1.72)]
    :crock => [(0.95, 0.0), (1.3, 0.6), (1.35, 1.8), (0.92, 2.2), (1.08, 2.45)]
    :urn => [(0.7, 0.0), (0.35, 0.3), (1.2, 1.0), (1.3, 1.9), (0.5, 2.25), (0.85, 2.65)]
  }
}

// Handles and spouts, each a curve from its first point to its last that bends toward the two
// between.
fn limbs(form: Form) -> List<List<(F64, F64)>> {
  match form {
    :cup => [[(0.6, 1.1), (1.05, 1.2), (1.05, 0.5), (0.58, 0.45)]]
    :jug => [[(0.4, 2.15), (1.05, 2.4), (1.05, 1.5), (0.68, 1.2)]]
    :teapot => [
      [(0.8, 1.1), (1.55, 1.45), (1.55, 0.45), (0.85, 0.45)],
      [(-0.85, 0.5), (-1.3, 0.55), (-1.1, 1.1), (-1.4, 1.28)],
    ]
    :urn => [
      [(0.65, 2.3), (1.5, 2.7), (1.5, 2.0), (1.15, 1.7)],
      [(-0.65, 2.3), (-1.5, 2.7), (-1.5, 2.0), (-1.15, 1.7)],
    ]
    :bowl | :bottle | :vase | :crock => []
  }
}

table glaze_hex(glaze: Glaze) -> Int {
  :celadon => 0x86b9a0
  :cobalt  => 0x3560b8
  :oxblood => 0xa32430
  :honey   => 0xd6962f
  :ivory   => 0xeadfc8
  :tenmoku => 0x5c3a26
}

fn height_of(form: Form) -> F64 { profile(form).last()?.1 else 0.0 }

fn trace_side(pen: CanvasRenderingContext2D, points: [(F64, F64)]) {
  pen.line_to(points[0].0, points[0].1)
  for i in 1..points.size - 1 {
    ((x, y), (next_x, next_y)) = (points[i], points[i + 1])
    share = if i == points.size - 2 { 1.0 } else { 0.5 }
    pen.quadratic_curve_to(x, y, x + (next_x - x) * share, y + (next_y - y) * share)
  }
}

pub fn trace_pot(pen: CanvasRenderingContext2D, form: Form) {
  right_side = profile(form)
  pen.begin_path()
  trace_side(pen, right_side)
  trace_side(pen, right_side.reversed().map(((radius, height)) => (-radius, height)))
  pen.close_path()
}

pub fn trace_limbs(pen: CanvasRenderingContext2D, form: Form) {
  pen.begin_path()
  for limb in limbs(form) {
    [from, first_bend, second_bend, to] = limb else continue
    pen.move_to(from.0, from.1)
    pen.bezier_curve_to(first_bend.0, first_bend.1, second_bend.0, second_bend.1, to.0, to.1)
  }
}

// A hot pot takes the color of its own glow, and its glaze comes through as it cools.
pub fn draw_pot(pen: CanvasRenderingContext2D, ware: Ware, brightness: F64) {
  form = ware.piece.form
  fire = glow_color(0.45 + brightness * 0.55).lighter(0.3 * brightness)
  glaze = rgb(glaze_hex(ware.piece.glaze)).toward(fire, min(1.0, brightness * 1.6))
  trace_limbs(pen, form)
  stroke(pen, glaze.darker(0.2).css(), 0.17)
  pen.save()
  trace_pot(pen, form)
  pen.clip()
  draw_glaze(pen, form, glaze, rgb(0xb98a62).toward(fire, brightness))
  draw_damage(pen, ware, glaze.red + glaze.green + glaze.blue < 330.0)
  pen.restore()
}

fn draw_glaze(pen: CanvasRenderingContext2D, form: Form, glaze: Color, clay: Color) {
  (radius, height) = (profile(form).map(point => point.0).max() else 0.0, height_of(form))
  fill_box(pen, -2.0, 0.0, 4.0, height, glaze.css())
  fill_box(pen, -2.0, 0.0, 4.0, 0.2, clay.css())
  for drip in 0..9 {
    fill_oval(pen, F64(drip) * 0.3 - 1.2, 0.24, 0.13, 0.06 + 0.1 * noise(drip, 11), glaze.css())
  }

  for share in [0.58, 0.64] {
    fill_box(pen, -2.0, height * share, 4.0, 0.05, glaze.lighter(0.4).css())
  }

  fill_box(pen, -2.0, height - 0.09, 4.0, 0.09, glaze.lighter(0.35).css())
  shade = pen.create_linear_gradient(-radius, 0, radius, 0)
  shade.add_color_stop(0, "rgb(20 8 12 / 0.3)")
  shade.add_color_stop(0.28, "rgb(255 255 255 / 0.22)")
  shade.add_color_stop(0.55, "rgb(20 8 12 / 0)")
  shade.add_color_stop(1, "rgb(20 8 12 / 0.5)")
  pen.fill_style = shade
  pen.fill_rect(-2, 0, 4, height)
  fill_oval(pen, -radius * 0.45, height * 0.44, 0.07, height * 0.1, "rgb(255 255 255 / 0.5)")
}

// Draws whatever harm has come to the pot. The pen has to be clipped to its body.
pub fn draw_damage(pen: CanvasRenderingContext2D, ware: Ware, is_on_dark: Bool) {
  if ware.pot.condition == :whole { return }
  draw_crazing(pen, if is_on_dark { "rgb(255 240 220 / 0.6)" } else { "rgb(40 20 15 / 0.6)" })
  if ware.pot.condition == :cracked { draw_crack(pen, height_of(ware.piece.form)) }
}

// A net of hairlines, made by shaking the corners of a grid.
fn draw_crazing(pen: CanvasRenderingContext2D, color: Str) {
  pen.begin_path()
  for row in 0..9 {
    for column in 0..9 {
      (x, y) = net_corner(row, column)
      for (to_x, to_y) in [net_corner(row + 1, column), net_corner(row, column + 1)] {
        pen.move_to(x, y)
        pen.line_to(to_x, to_y)
      }
    }
  }

  stroke(pen, color, 0.025)
}

fn net_corner(row: Int, column: Int) -> (F64, F64) {
  corner = row * 10 + column
  (
    F64(column) * 0.36 - 1.7 + noise(corner, 12) * 0.3,
    F64(row) * 0.34 - 0.2 + noise(corner, 13) * 0.3,
  )
}

fn draw_crack(pen: CanvasRenderingContext2D, height: F64) {
  zigzag = List.filled_by(8, i => {
    side = if i % 2 == 0 { 0.12 } else { -0.14 }
    (side * (0.5 + noise(i, 14)), height * (1.0 - F64(i) / 7.0))
  })

  branch = [zigzag[3], (0.4, height * 0.45), (0.55, height * 0.52), (1.3, height * 0.25)]
  for (color, spread) in [("#f3e2c8", 0.07), ("#140a0c", 0.0)] {
    trace_line(pen, zigzag)
    stroke(pen, color, 0.13 + spread)
    trace_line(pen, branch)
    stroke(pen, color, 0.06 + spread)
  }
}
