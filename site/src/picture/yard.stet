// The sky, the village and the ground. `dawn` runs from 0, at night, to 1, at market time.
import browser
import ../rules/geometry { Area, Point }
import ./paint { Color, fill, fill_box, fill_halo, fill_oval, noise, ramp, rgb, trace_line }

pub fn draw_yard(pen: CanvasRenderingContext2D, frame: Area, dawn: F64) {
  horizon = ramp([0x33305a, 0x9a5470, 0xf09a62, 0xfbe0a8], dawn)
  draw_sky(pen, frame, horizon, dawn)
  draw_hills(pen, frame, 5.2, horizon.toward(rgb(0x252a4a), 0.5))
  draw_village(pen, horizon.toward(rgb(0x1c1c32), 0.72), dawn)
  draw_hills(pen, frame, 2.3, ramp([0x151c24, 0x4a5a3c], dawn))
  ground = pen.create_linear_gradient(0, 0.6, 0, -5)
  ground.add_color_stop(0, ramp([0x2b2228, 0x7d6450], dawn).css())
  ground.add_color_stop(1, ramp([0x161116, 0x40322b], dawn).css())
  pen.fill_style = ground
  pen.fill_rect(frame.left, frame.bottom, frame.width, 0.6 - frame.bottom)
  for i in 0..90 {
    (x, y, size) = (noise(i, 1) * 44.0 - 16.0, -noise(i, 2) * 5.5, 0.1 + noise(i, 3) * 0.3)
    fill_oval(pen, x, y, size, size * 0.3, "rgb(0 0 0 / 0.13)")
  }
}

fn draw_sky(pen: CanvasRenderingContext2D, frame: Area, horizon: Color, dawn: F64) {
  sky = pen.create_linear_gradient(0, 4, 0, 16)
  sky.add_color_stop(0, horizon.css())
  sky.add_color_stop(1, ramp([0x0b0e24, 0x1d2450, 0x45568c, 0x7fb0d6], dawn).css())
  pen.fill_style = sky
  pen.fill_rect(frame.left, frame.bottom, frame.width, frame.height)
  for i in 0..120 {
    (x, y, size) = (noise(i, 4) * 44.0 - 16.0, 7.0 + noise(i, 5) * 13.0, 0.02 + noise(i, 6) * 0.035)
    fill_oval(pen, x, y, size, size, rgb(0xfff6e0).css(alpha: max(0.0, 0.9 - dawn * 1.4)))
  }

  sun = Point { x: 15.6, y: dawn * 15.0 - 4.0 }
  fill_halo(pen, sun, 7.0, rgb(0xffd58a), 0.65 * dawn)
  fill_oval(pen, sun.x, sun.y, 0.85, 0.85, "#fff3cf")
}

fn draw_hills(pen: CanvasRenderingContext2D, frame: Area, height: F64, color: Color) {
  pen.begin_path()
  pen.move_to(frame.left, 0)
  for i in 0..=60 {
    x = frame.left + frame.width * F64(i) / 60.0
    pen.line_to(x, height + height * (0.13 * (x * 0.31 + height).sin() + 0.05 * (x * 0.83).sin()))
  }

  pen.line_to(frame.right(), 0)
  fill(pen, color.css())
}

// The village wakes as market time comes, and its windows light one by one.
fn draw_village(pen: CanvasRenderingContext2D, color: Color, dawn: F64) {
  houses = [
    (-9.0, 3.4), (-7.2, 3.9), (-5.4, 3.3), (14.2, 3.5), (17.2, 3.8), (18.9, 3.2), (20.8, 3.6),
  ]
  for i, (left, eaves) in houses {
    draw_house(pen, left, 1.5, eaves, 0.7, color)
    if dawn > noise(i, 7) * 0.6 {
      fill_box(pen, left + 0.55, eaves - 0.6, 0.3, 0.38, "#f7c469")
    }
  }

  draw_house(pen, 15.9, 1.0, 5.8, 1.9, color)
  fill_oval(pen, 16.4, 5.2, 0.26, 0.26, "#f3dfae")
}

fn draw_house(
  pen: CanvasRenderingContext2D,
  left: F64,
  width: F64,
  eaves: F64,
  roof: F64,
  color: Color,
) {
  fill_box(pen, left, 1.0, width, eaves - 0.95, color.css())
  trace_line(pen, [
    (left - 0.12, eaves),
    (left + width / 2.0, eaves + roof),
    (left + width + 0.12, eaves),
  ])
  pen.fill()
}
