// The pots on their shelves, and the marks that tell how each one is faring behind the wall.
import browser
import ../rules/geometry { Point, area_of }
import ../rules/kiln { Forecast, Kiln, Ware }
import ../rules/pot { cracking_strain }
import ./paint { Color, draw_tag, fill, fill_box, glow, glow_color, rgb, stroke, trace_line }
import ./pottery { draw_damage, draw_pot, trace_pot, trace_limbs }
import ./signals

pub fn foot_of(ware: Ware) -> Point {
  area = ware.piece.area()
  Point { x: area.middle().x, y: area.bottom }
}

pub fn draw_shelved_pots(pen: CanvasRenderingContext2D, kiln: Kiln) {
  for ware in kiln.wares {
    if ware.is_out { continue }
    pen.save()
    pen.translate(foot_of(ware).x, foot_of(ware).y)
    draw_pot(pen, ware, glow(F64(ware.pot.degrees())))
    pen.restore()
  }
}

// The potter knows where each pot was packed, so its shape shows through the bricks that hide it.
pub fn draw_hidden_pots(pen: CanvasRenderingContext2D, kiln: Kiln) {
  pen.save()
  pen.begin_path()
  for brick in kiln.wall.bricks {
    place = area_of(brick.slot)
    if brick.fate == :standing {
      pen.rect(place.left, place.bottom, place.width, place.height)
    }
  }

  pen.clip()
  for ware in kiln.wares {
    if not ware.is_out { draw_silhouette(pen, ware) }
  }

  pen.restore()
}

fn draw_silhouette(pen: CanvasRenderingContext2D, ware: Ware) {
  light = if ware.pot.is_cool() {
    rgb(0x2f6f66)
  } else {
    glow_color(0.3 + 0.5 * glow(F64(ware.pot.degrees())))
  }

  pen.save()
  pen.translate(foot_of(ware).x, foot_of(ware).y)
  trace_limbs(pen, ware.piece.form)
  stroke(pen, light.lighter(0.5).css(alpha: 0.75), 0.11)
  trace_pot(pen, ware.piece.form)
  fill(pen, light.css(alpha: 0.58))
  stroke(pen, light.lighter(0.6).css(), 0.05)
  pen.clip()
  draw_damage(pen, ware, false)
  pen.restore()
}

// Outlines and tags, which go over the wall but under the hand.
pub fn draw_pot_marks(pen: CanvasRenderingContext2D, kiln: Kiln, forecast: Forecast) {
  for i, ware in kiln.wares {
    if ware.is_out { continue }
    tag_place = Point { x: foot_of(ware).x, y: foot_of(ware).y - 0.12 }
    if ware.pot.is_warning() {
      // This one hangs lower, to clear the warning that's drawn over it.
      draw_tag(pen, Point { ..tag_place, y: tag_place.y - 0.22 }, "strained!", signals.danger)
    } else if forecast.shocked.has(i) {
      draw_outline(pen, ware, signals.caution, 0.1)
      draw_tag(pen, tag_place, "at risk", signals.caution)
    } else if kiln.can_lift(i) {
      draw_outline(pen, ware, signals.cool, 0.07)
      draw_tag(pen, tag_place, "ready", signals.cool)
    } else {
      color = if ware.pot.is_cool() { signals.cool } else { signals.plain }
      draw_tag(pen, tag_place, "{ware.pot.thickness} mm · {ware.pot.degrees()}°", color)
    }
  }
}

fn draw_outline(pen: CanvasRenderingContext2D, ware: Ware, color: Color, width: F64) {
  pen.save()
  pen.translate(foot_of(ware).x, foot_of(ware).y)
  trace_pot(pen, ware.piece.form)
  stroke(pen, color.css(alpha: 0.3), width * 3.0)
  stroke(pen, color.css(), width)
  pen.restore()
}

// These go over the hand too, so that neither it nor a brick can hide a warning.
pub fn draw_warnings(pen: CanvasRenderingContext2D, kiln: Kiln, ms: F64) {
  for ware in kiln.wares {
    if not ware.is_out and ware.pot.is_warning() { draw_warning(pen, ware, ms) }
  }
}

// The pot throbs, and a bar fills with its strain. It crazes at the notch, and cracks at the end.
fn draw_warning(pen: CanvasRenderingContext2D, ware: Ware, ms: F64) {
  draw_outline(pen, ware, signals.danger, 0.11 + 0.04 * (ms / 90.0).sin())
  (left, bottom) = (foot_of(ware).x - 0.8, foot_of(ware).y + 0.3)
  fill_box(pen, left - 0.06, bottom - 0.06, 1.72, 0.34, "#1c1216")
  fill_box(
    pen,
    left,
    bottom,
    1.6 * F64(ware.pot.strain) / F64(cracking_strain),
    0.22,
    signals.danger.css(),
  )
  fill_box(pen, left + 0.78, bottom - 0.06, 0.04, 0.34, "#ffffff")
}

// A chalk cross marks each brick that still keeps a cool pot from being lifted.
pub fn draw_chalk_marks(pen: CanvasRenderingContext2D, kiln: Kiln) {
  for brick in kiln.wall.bricks {
    is_in_the_way = kiln.wares.any(ware => ware.pot.is_cool() and ware.is_behind(brick.slot))
    if brick.fate != :standing or not is_in_the_way { continue }
    at = area_of(brick.slot).middle()
    for slant in [-0.17, 0.17] {
      trace_line(pen, [(at.x - 0.17, at.y - slant), (at.x + 0.17, at.y + slant)])
      stroke(pen, signals.cool.css(), 0.07)
    }
  }
}
