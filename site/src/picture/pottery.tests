import test_tabs { TestColor, css }
import ../rules/game { Game }
import ../rules/geometry { Point, area_of }
import ../rules/pot { Condition }
import ../seeds { Seeds }
import ../twin { KnownSeed, Twin }
import ./wares { foot_of }

with test_tabs, Seeds = KnownSeed {}

// Judges a pot by a row of pixels across its belly, where a whole one is smoothly shaded.
// `color_of` takes a place that's measured from the middle of the pot's foot.
fn look_of(form: Form, color_of: fn(Point) -> TestColor) -> Condition {
  row = List.filled_by(23, i => color_of(Point { x: F64(i - 11) * 0.04, y: 0.3 * height_of(form) }))
  levels = row.map(color => color.r + color.g + color.b)

  // Even behind the blue of the draft, a crack is darker than the darkest glaze, which is
  // about 160.
  if levels.any(level => level < 110) { return :cracked }
  for i in 1..levels.size {
    if (levels[i] - levels[i - 1]).abs() > 60 { return :crazed }
  }

  :whole
}

fn look_in_kiln(twin: Twin, index: Int) -> Condition {
  ware = twin.game.kiln.wares[index]
  look_of(ware.piece.form, at => twin.color_near(foot_of(ware), dx: at.x, dy: at.y))
}

fn is_belly_hidden(game: Game, index: Int) -> Bool {
  area = game.kiln.wares[index].piece.area()
  belly = Point { x: area.left + 1.5, y: area.bottom + 0.5 }
  game.kiln.wall.bricks.any(brick => brick.fate == :standing and area_of(brick.slot).has(belly))
}

// There the pots stand in a row, at 0.7 of their size.
fn looks_on_bench(twin: Twin) -> List<Condition> {
  wares = twin.game.kiln.wares
  List.filled_by(wares.size, i => {
    foot = Point { x: 6.0 + 1.05 * F64(2 * i + 1 - wares.size), y: -3.25 }
    look_of(wares[i].piece.form, at => twin.color_near(foot, dx: 0.7 * at.x, dy: 0.7 * at.y))
  })
}

// A portrait is 3.1 units square.
fn looks_in_list(twin: Twin, list: Str) -> List<Condition> {
  wares = twin.game.kiln.wares
  List.filled_by(wares.size, i => {
    portrait = css("{list} li:nth-child({i + 1}) canvas")
    scale = twin.tab.bounding_box(portrait).width / 3.1
    look_of(wares[i].piece.form, at => {
      twin.tab.color_at(portrait, (1.55 + at.x) * scale, (2.95 - at.y) * scale)
    })
  })
}

const bottle = 4

test "harm shows as it comes, in the list and on the shelf" {
  set_time_limit(120s)
  var twin = Twin(:overslept)
  expect looks_in_list(twin, ".wares") == [:whole, :whole, :whole, :whole, :whole]

  // Its glaze is dark, so its crazing has to be drawn pale.
  twin.play_hastily_until(game => game.kiln.wares[bottle].pot.condition == :crazed)
  expect looks_in_list(twin, ".wares") == [:whole, :whole, :whole, :whole, :crazed]
  twin.play_hastily_until(game => game.kiln.wares[bottle].pot.condition == :cracked)
  expect looks_in_list(twin, ".wares")[bottle] == :cracked
  expect not is_belly_hidden(twin.game, bottle) and look_in_kiln(twin, bottle) == :cracked
}

const crock = 0

test "a crack shows through the bricks that hide a pot" {
  set_time_limit(120s)
  var twin = Twin(:top_heavy)
  twin.pass_frames(1)
  expect look_in_kiln(twin, crock) != :cracked
  twin.play_hastily_until(game => game.kiln.wares[crock].pot.is_warning())
  twin.pass_until(game => game.kiln.wares[crock].pot.condition == :cracked)
  expect is_belly_hidden(twin.game, crock) and look_in_kiln(twin, crock) == :cracked
}

test "each pot looks whole, crazed or cracked, as it is, on the bench and at market" {
  set_time_limit(180s)
  var twin = Twin(:overslept)

  // A small window is quicker to play in, and a large one shows the hairlines.
  twin.tab.resize(640, 400)
  twin.play_hastily_until(game => game.kiln.ending() is not none)
  twin.tab.resize(1000, 700)
  conditions = twin.game.kiln.wares.map(ware => ware.pot.condition)
  expect conditions == [:whole, :crazed, :whole, :whole, :cracked]
  twin.pass_frames(15)
  expect looks_on_bench(twin) == conditions
  twin.pass_frames(10)
  expect looks_in_list(twin, ".stall") == conditions
}
