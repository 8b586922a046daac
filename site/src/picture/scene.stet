// Puts the picture together, from the back to the front.
import browser
import ../journal { Journal }
import ../rules/game { Game }
import ../rules/geometry { Area, Point }
import ../rules/kiln { Forecast, Kiln }
import ./air { draw_draft }
import ./camera { frame_for }
import ./foreground { draw_captions, draw_foreground }
import ./glove { draw_aim, draw_glove, draw_mark, draw_route }
import ./masonry { draw_body, draw_chamber, draw_wall, trace_door }
import ./paint { ease, fill_halo, glow, glow_color, stroke }
import ./stack { Stack }
import ./wares {
  draw_chalk_marks, draw_hidden_pots, draw_pot_marks, draw_shelved_pots, draw_warnings,
}
import ./yard { draw_yard }

// The sky begins to lighten this many minutes before market time.
const dawn_minutes = 160.0

fn dawn_at(minutes_left: Int) -> F64 { max(0.0, 1.0 - F64(minutes_left) / dawn_minutes) }

// Sets the pen to draw in the wall's own units, with y counting upward, and returns what's in view.
fn aim_camera(pen: CanvasRenderingContext2D) -> Area {
  (width, height) = (F64(pen.canvas.width), F64(pen.canvas.height))
  frame = frame_for(width, height)
  scale = width / frame.width
  pen.set_transform(scale, 0, 0, -scale, -frame.left * scale, frame.top() * scale)
  pen.line_cap = :round
  pen.line_join = :round
  frame
}

// The part of the picture that changes only with the time of day.
pub fn draw_backdrop(pen: CanvasRenderingContext2D, minutes_left: Int) {
  draw_yard(pen, aim_camera(pen), dawn_at(minutes_left))
  draw_body(pen, dawn_at(minutes_left))
}

pub fn draw_scene(pen: CanvasRenderingContext2D, game: Game, forecast: Forecast, journal: Journal) {
  frame = aim_camera(pen)
  pen.clear_rect(frame.left - 1.0, frame.bottom - 1.0, frame.width + 2.0, frame.height + 2.0)
  dawn = dawn_at(game.kiln.minutes_left())
  stack = Stack(game.kiln.wall, journal)
  draw_doorway(pen, game.kiln, stack, dawn, journal.now_ms)
  draw_foreground(pen, game.kiln, journal, stack, dawn)
  draw_pot_marks(pen, game.kiln, forecast)
  if game.kiln.ending() is none { draw_hand(pen, game, forecast, journal) }
  draw_warnings(pen, game.kiln, journal.now_ms)
  draw_captions(pen, game.kiln, journal)
}

fn draw_hand(pen: CanvasRenderingContext2D, game: Game, forecast: Forecast, journal: Journal) {
  target = game.target()
  if game.marked_gap is some(gap) { draw_mark(pen, game.kiln.wall, gap, target is :gap(_)) }
  if target is :brick(brick) { draw_aim(pen, game.kiln.wall, brick, forecast) }
  draw_route(pen, game.hand)
  grip = journal.seconds_since_press().map(seconds => 1.0 - ease(seconds / 0.35)) else 0.0
  draw_glove(pen, game.hand.position(), grip)
}

fn draw_doorway(pen: CanvasRenderingContext2D, kiln: Kiln, stack: Stack, dawn: F64, ms: F64) {
  brightness =
    glow(F64(kiln.wares.filter(it => not it.is_out).map(it => it.pot.degrees()).max() else 0))
  fill_halo(pen, Point { x: 6.0, y: 4.0 }, 13.0, glow_color(brightness), 0.55 * brightness)
  pen.save()
  trace_door(pen)
  stroke(pen, "#24141a", 0.2)
  pen.clip()
  draw_chamber(pen, brightness)
  draw_shelved_pots(pen, kiln)
  draw_wall(pen, kiln.wall, stack.returning.map(toss => toss.brick), dawn)
  pen.restore()
  draw_hidden_pots(pen, kiln)
  draw_draft(pen, kiln.draft, brightness, ms)
  draw_chalk_marks(pen, kiln)
}
