// The gloved hand, the brick that it would pull, the marked gap and the route that it's about to
// take.
import browser
import ../rules/geometry { Area, Point, area_of }
import ../rules/hand { Hand }
import ../rules/kiln { Forecast }
import ../rules/wall { Wall }
import ./paint { fill, fill_area, fill_oval, mix, stroke, trace_area, trace_line }
import ./signals

const leather = "#e9b44c"
const seam = "#4a2c12"

pub fn draw_route(pen: CanvasRenderingContext2D, hand: Hand) {
  var from = hand.position()
  for i, stop in hand.route {
    chalk = signals.chalk.css(alpha: 0.9 - 0.28 * F64(i))

    // The dots are counted back from the stop, so that they keep still as the hand eats them up.
    length = stop.distance_to(from)
    for dot in 1..(length / 0.32).ceil().to_int_clamped(0, 60) {
      at = stop.toward(from, F64(dot) * 0.32 / length)
      fill_oval(pen, at.x, at.y, 0.045, 0.045, chalk)
    }

    fill_oval(pen, stop.x, stop.y, 0.12, 0.12, chalk)
    from = stop
  }
}

pub fn draw_aim(pen: CanvasRenderingContext2D, wall: Wall, brick: Int, forecast: Forecast) {
  for falling in forecast.falling {
    place = area_of(wall.bricks[falling].slot)
    fill_area(pen, place, signals.falling.css(alpha: 0.45), radius: 0.1)
    at = place.middle()
    trace_line(pen, [(at.x - 0.22, at.y + 0.12), (at.x, at.y - 0.14), (at.x + 0.22, at.y + 0.12)])
    stroke(pen, "#ffffff", 0.09)
  }

  outline = if not forecast.falling.is_empty() {
    signals.danger
  } else if not forecast.shocked.is_empty() {
    signals.caution
  } else {
    signals.chalk
  }

  trace_area(pen, area_of(wall.bricks[brick].slot), 0.1)
  fill(pen, signals.chalk.css(alpha: 0.25))
  stroke(pen, outline.css(), 0.1)
}

// The dashes lie inside the gap, clear of the outline of any brick beside it. The gap is tinted
// while a press would fill it.
pub fn draw_mark(pen: CanvasRenderingContext2D, wall: Wall, gap: Int, is_offered: Bool) {
  Area { left, bottom, width, height } = area_of(wall.bricks[gap].slot)
  inside = Area { left: left + 0.1, bottom: bottom + 0.1, width: width - 0.2, height: height - 0.2 }
  trace_area(pen, inside, 0.06)
  if is_offered { fill(pen, signals.marked.css(alpha: 0.6)) }
  stroke(pen, "#1c1216", 0.18)
  pen.save()
  pen.line_cap = :butt
  pen.set_line_dash([0.26, 0.14])
  stroke(pen, signals.marked.css(), 0.13)
  pen.restore()
}

// The fingertips rest on `at`. `grip` runs from 0, for an open hand, to 1, for a fist.
pub fn draw_glove(pen: CanvasRenderingContext2D, at: Point, grip: F64) {
  pen.save()
  pen.translate(at.x, at.y)
  pen.rotate(0.5 - at.x * 0.02)
  pen.scale(0.8, 0.8)
  pen.save()
  pen.translate(0.1, -0.22)
  stroke_hand(pen, grip, "rgb(0 0 0 / 0.12)", 0.14)
  pen.restore()
  stroke_hand(pen, grip, seam, 0.12)
  stroke_hand(pen, grip, leather, 0.0)
  for x in [-0.3, 0.0, 0.3] {
    trace_line(pen, [(x, -0.95), (x * 0.7, -1.4)])
    stroke(pen, "#b9822c", 0.05)
  }

  draw_cuff(pen)
  pen.restore()
}

// The hand is all thick lines, so that drawing it again with more `spread` makes its outline.
fn stroke_hand(pen: CanvasRenderingContext2D, grip: F64, color: Str, spread: F64) {
  for (x, reach) in [(-0.42, -0.1), (-0.14, 0.05), (0.14, -0.03), (0.42, -0.28)] {
    trace_line(pen, [(x * 0.9, -1.0), (x * mix(1.25, 1.0, grip), mix(reach, -0.55, grip))])
    stroke(pen, color, 0.27 + spread)
  }

  trace_line(pen, [(-0.3, -1.5), (-0.75, -1.2), (mix(-0.98, -0.62, grip), -0.82)])
  stroke(pen, color, 0.31 + spread)
  trace_line(pen, [(0.0, -1.15), (0.0, -1.4)])
  stroke(pen, color, 1.06 + spread)
}

fn draw_cuff(pen: CanvasRenderingContext2D) {
  trace_line(pen, [(-0.46, -1.72), (0.46, -1.72), (0.66, -2.5), (-0.66, -2.5)])
  pen.close_path()
  fill(pen, "#b5482f")
  stroke(pen, seam, 0.07)
  trace_line(pen, [(-0.52, -2.3), (0.52, -2.3)])
  stroke(pen, leather, 0.05)
}
