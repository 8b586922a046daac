// The kiln's body, the chamber inside it, and the bricks of its door.
import browser
import math { pi }
import ../rules/firings { Shelf }
import ../rules/geometry { Area, Point, area_of }
import ../rules/wall { Wall, courses, door_width, last_full_course }
import ./paint {
  Color, fill, fill_area, fill_box, fill_halo, fill_oval, glow_color, noise, ramp, rgb, stroke,
  trace_line,
}

// The arch over the door is part of a circle, which meets the jambs at the top of the last full
// course.
const arch_middle = Point { x: 6.0, y: 4.5 }
const arch_radius = 7.5
const arch_start = (4.5).atan2(6.0)
const arch_depth = 1.0
const body_radius = 9.3

fn trace_kiln(pen: CanvasRenderingContext2D) {
  half_width = body_radius * arch_start.cos()
  pen.begin_path()
  pen.move_to(arch_middle.x + half_width, -0.1)
  pen.arc(arch_middle.x, arch_middle.y, body_radius, arch_start, pi - arch_start)
  pen.line_to(arch_middle.x - half_width, -0.1)
  pen.close_path()
}

// The doorway's top corners step in with the courses.
pub fn trace_door(pen: CanvasRenderingContext2D) {
  var left_side: List<(F64, F64)> = [(0.0, 0.0)]
  for course in last_full_course..courses {
    (inset, top) = (F64(course - last_full_course), F64(course + 1))
    left_side.extend([(inset, top - 1.0), (inset, top)])
  }

  trace_line(pen, left_side + left_side.reversed().map(((x, y)) => (F64(door_width) - x, y)))
  pen.close_path()
}

pub fn draw_body(pen: CanvasRenderingContext2D, dawn: F64) {
  clay = ramp([0x4a2a28, 0x96523c], dawn)
  pen.save()
  pen.begin_path()
  pen.rect(0.4, 10.0, 2.1, 3.9)
  draw_brickwork(pen, clay.darker(0.25))
  pen.restore()
  fill_box(pen, 0.2, 13.8, 2.5, 0.4, clay.darker(0.4).css())
  fill_oval(pen, 6.0, -0.1, 9.0, 0.55, "rgb(0 0 0 / 0.3)")
  pen.save()
  trace_kiln(pen)
  draw_brickwork(pen, clay)
  pen.restore()
  draw_voussoirs(pen, clay.lighter(0.14))
  for x in [-0.95, 12.45] { draw_buckstay(pen, x) }
}

// Fills the current path with mortared bricks, and leaves the pen clipped to it.
fn draw_brickwork(pen: CanvasRenderingContext2D, clay: Color) {
  fill(pen, clay.darker(0.5).css())
  pen.clip()
  for row in 0..24 {
    for column in 0..14 {
      (x, y) = (F64(column) * 1.3 - 2.9 + F64(row % 2) * 0.65, F64(row) * 0.6 - 0.1)
      is_behind_door = 0.0 < x < 10.7 and y < 8.4
      if is_behind_door { continue }
      fill_box(pen, x, y, 1.23, 0.53, clay.darker(noise(row * 14 + column, 8) * 0.35).css())
    }
  }
}

fn draw_voussoirs(pen: CanvasRenderingContext2D, clay: Color) {
  step = (pi - 2.0 * arch_start) / 21.0
  for i in 0..21 {
    from = arch_start + step * F64(i)
    pen.begin_path()
    pen.arc(arch_middle.x, arch_middle.y, arch_radius, from, from + step)
    pen.arc(arch_middle.x, arch_middle.y, arch_radius + arch_depth, from + step, from, true)
    pen.close_path()
    fill(pen, clay.darker(noise(i, 9) * 0.3).css())
    stroke(pen, clay.darker(0.65).css(), 0.07)
  }
}

// One of the iron uprights that keep the arch from spreading.
fn draw_buckstay(pen: CanvasRenderingContext2D, x: F64) {
  fill_box(pen, x, -0.15, 0.5, 9.9, "#221d22")
  fill_box(pen, x, -0.15, 0.08, 9.9, "#403840")
  for y in [0.8, 3.5, 6.2, 8.9] { fill_oval(pen, x + 0.27, y, 0.11, 0.11, "#5a4f52") }
}

pub fn draw_chamber(pen: CanvasRenderingContext2D, brightness: F64) {
  // The chamber is kept dimmer than the pots, so that they and the gaps both stand out.
  light = glow_color(brightness * 0.55)
  fill_box(pen, 0.0, 0.0, 12.0, 12.0, light.darker(0.6).css())
  fill_halo(pen, Point { x: 6.0, y: 5.0 }, 10.0, light, 0.9)
  for shelf in Shelf.all {
    top = F64(shelf.course)
    for x in [0.25, 11.4] {
      fill_box(pen, x, top - 3.0, 0.35, 3.0, light.darker(0.68).css())
    }

    fill_box(pen, 0.0, top - 0.22, 12.0, 0.22, light.toward(rgb(0x8a7668), 0.4).darker(0.3).css())
  }
}

// A brick that's still flying back to its place is left out.
pub fn draw_wall(pen: CanvasRenderingContext2D, wall: Wall, in_flight: [Int], dawn: F64) {
  for i, brick in wall.bricks {
    if brick.fate == :standing and not in_flight.has(i) {
      draw_brick(pen, area_of(brick.slot), i, dawn)
    }
  }
}

// The bricks are drawn a little small, so that the fire shows through their dry joints.
pub fn draw_brick(pen: CanvasRenderingContext2D, place: Area, index: Int, dawn: F64) {
  face = ramp([0xa08468, 0xbd9e78], dawn).toward(rgb(0x6a4438), noise(index, 10) * 0.5)
  (left, bottom) = (place.left + 0.03, place.bottom + 0.03)
  (width, height) = (place.width - 0.06, place.height - 0.06)
  fill_area(pen, Area { left, bottom, width, height }, face.darker(0.35).css(), radius: 0.09)
  lit = Area { left, bottom: bottom + height * 0.1, width: width * 0.975, height: height * 0.9 }
  fill_area(pen, lit, face.css(), radius: 0.09)
  fill_box(
    pen,
    left + 0.08,
    bottom + height * 0.93,
    width - 0.2,
    height * 0.05,
    face.lighter(0.2).css(),
  )
  for pit in 0..4 {
    x = left + width * (0.1 + 0.8 * noise(index, 20 + pit))
    y = bottom + height * (0.2 + 0.6 * noise(index, 30 + pit))
    fill_box(pen, x, y, height * 0.08, height * 0.05, face.darker(0.22).css())
  }
}
