// Everything that has left the kiln: the stacked bricks, the rubble and the pots on the bench.
import browser
import ../journal { Journal }
import ../rules/geometry { Area, Point, area_of }
import ../rules/kiln { Kiln, Ware }
import ./masonry { draw_brick }
import ./paint { draw_tag, ease, fill_box, fill_halo, fill_oval, mix, noise, rgb }
import ./pottery { draw_pot }
import ./signals
import ./stack { Pose, Stack }
import ./wares { foot_of }

const bench_top = -3.25
const gravity = 34.0

pub fn draw_foreground(
  pen: CanvasRenderingContext2D,
  kiln: Kiln,
  journal: Journal,
  stack: Stack,
  dawn: F64,
) {
  for entry in journal.entries {
    :fell(brick) = entry.event else continue
    draw_fallen(
      pen,
      area_of(kiln.wall.bricks[brick].slot),
      brick,
      journal.seconds_since(entry),
      dawn,
    )
  }

  for toss in stack.stacked + stack.returning {
    Pose { at, size, turn } = toss.pose(journal.now_ms)
    draw_loose_brick(
      pen,
      at,
      area_of(kiln.wall.bricks[toss.brick].slot).width,
      size,
      turn,
      toss.brick,
      dawn,
    )
  }

  draw_bench(pen)
  for entry in journal.entries {
    if entry.event is :lifted(index) {
      place = Point { x: 6.0 + (F64(index) - F64(kiln.wares.size - 1) / 2.0) * 2.1, y: bench_top }
      draw_lifted(pen, kiln.wares[index], place, journal.seconds_since(entry))
    }
  }
}

fn draw_loose_brick(
  pen: CanvasRenderingContext2D,
  at: Point,
  width: F64,
  size: F64,
  turn: F64,
  brick: Int,
  dawn: F64,
) {
  pen.save()
  pen.translate(at.x, at.y)
  pen.rotate(turn)
  pen.scale(size, size)
  draw_brick(pen, Area { left: -width / 2.0, bottom: -0.5, width, height: 1.0 }, brick, dawn)
  pen.restore()
}

// A fallen brick drops to the ground, and breaks there in a puff of dust.
fn draw_fallen(pen: CanvasRenderingContext2D, from: Area, brick: Int, seconds: F64, dawn: F64) {
  start = from.middle()
  rest = Point { x: start.x + (noise(brick, 51) - 0.5) * 2.0, y: -0.35 - noise(brick, 52) * 0.6 }
  fall_seconds = (2.0 * (start.y - rest.y) / gravity).sqrt()
  turn = (noise(brick, 53) - 0.5) * 1.6
  if seconds < fall_seconds {
    share = seconds / fall_seconds
    at = Point { x: mix(start.x, rest.x, share), y: mix(start.y, rest.y, share * share) }
    draw_loose_brick(pen, at, from.width, mix(1.0, 0.7, share), turn * share, brick, dawn)
    return
  }

  settling = min(1.0, (seconds - fall_seconds) / 0.7)
  for side in [-1.0, 1.0] {
    at = Point { x: rest.x + side * (0.3 + 0.2 * settling.sqrt()), y: rest.y }
    draw_loose_brick(
      pen,
      at,
      from.width / 2.0,
      0.7,
      turn + side * 0.4 * settling,
      brick,
      dawn * 0.3,
    )
  }

  if settling < 1.0 {
    fill_halo(pen, rest, 1.0 + 1.6 * settling, rgb(0xcdb59a), 0.8 * (1.0 - settling))
  }
}

fn draw_bench(pen: CanvasRenderingContext2D) {
  for x in [-0.7, 12.2] { fill_box(pen, x, bench_top - 1.6, 0.5, 1.6, "#3a2418") }
  fill_box(pen, -1.6, bench_top - 0.62, 15.2, 0.5, "#5d3a22")
  fill_box(pen, -1.6, bench_top - 0.14, 15.2, 0.42, "#8a5c36")
  fill_box(pen, -1.6, bench_top - 0.17, 15.2, 0.05, "#b07c4c")
}

// A lifted pot is held up for a look on its way to the bench.
fn draw_lifted(pen: CanvasRenderingContext2D, ware: Ware, place: Point, seconds: F64) {
  share = ease((seconds - 0.55) / 0.6)
  at = foot_of(ware).toward(place, share)
  size = mix(1.0 + 0.3 * ease(seconds / 0.25), 0.7, share)
  color = signals.of_condition(ware.pot.condition)
  if share < 1.0 {
    fill_halo(pen, Point { x: at.x, y: at.y + size }, 3.0, color, 0.6 * (1.0 - share))
  }

  fill_oval(pen, place.x, place.y, 0.7 * share, 0.12 * share, "rgb(0 0 0 / 0.35)")
  pen.save()
  pen.translate(at.x, at.y)
  pen.scale(size, size)
  draw_pot(pen, ware, 0.0)
  pen.restore()
  draw_tag(pen, Point { x: at.x, y: at.y - 0.42 }, ware.pot.condition.name, color)
}

// Words that float up from a pot when something happens to it.
pub fn draw_captions(pen: CanvasRenderingContext2D, kiln: Kiln, journal: Journal) {
  for entry in journal.entries {
    seconds = journal.seconds_since(entry)
    if seconds > 1.6 { continue }
    (index, words, color) = match entry.event {
      :harmed(ware, condition) => (ware, "{condition.name}!", signals.of_condition(condition))
      :too_hot(ware) => (ware, "too hot to hold", signals.hot)
      :hemmed_in(ware) => (ware, "bricks in the way", signals.plain)
      else => continue
    }

    at = kiln.wares[index].piece.area().middle()
    pen.global_alpha = min(1.0, (1.6 - seconds) * 3.0)
    draw_tag(pen, Point { x: at.x, y: at.y + 0.3 + seconds * 0.7 }, words, color)
    pen.global_alpha = 1
  }
}
