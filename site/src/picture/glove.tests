import test_tabs { TestColor }
import ../rules/game { Game }
import ../rules/helpers { is_resting }
import ../pixels { is_color }
import ../seeds { Seeds }
import ../twin { KnownSeed, Twin }
import ./wares { foot_of }

with test_tabs, Seeds = KnownSeed {}

fn is_leather(color: TestColor) -> Bool { is_color(color, 0xe9b44c) }

// The glove and its cuff hang down from the fingertips.
fn may_be_under_glove(spot: Point, game: Game) -> Bool {
  place = game.hand.position()
  place.distance_to(spot) < 2.5 and spot.y < place.y + 0.3
}

test "the glove's fingertips are on the place that a press would act on, even on the move" {
  set_time_limit(120s)
  var twin = Twin(:first_light), frames_between_stops = 0
  for _ in 0..40 {
    twin.pass_frames(2)
    place = twin.game.hand.position()

    // The two middle fingers end on either side of it.
    expect is_leather(twin.color_near(place, dx: -0.14))
      and is_leather(twin.color_near(place, dx: 0.14))
    expect not is_leather(twin.color_near(place, dx: -0.14, dy: 0.3))
    if place.distance_to(twin.game.hand.route[0]) > 1.0 { frames_between_stops += 1 }
  }

  expect frames_between_stops >= 10
}

fn is_chalk(color: TestColor) -> Bool { color.r > 200 and color.g > 190 and color.b > 170 }

test "a dot marks each of the next two places where the hand will stop" {
  set_time_limit(120s)
  var twin = Twin(:first_light), dots_seen = [0, 0]
  for _ in 0..30 {
    twin.pass_frames(2)
    for i, stop in twin.game.hand.route[..2] {
      if may_be_under_glove(stop, twin.game) { continue }
      expect is_chalk(twin.color_near(stop))
      dots_seen[i] += 1
    }
  }

  expect dots_seen.all(count => count >= 5)
}

table Outline | hex: Int {
  white       | 0xfffaeb
  yellow      | 0xffd23f
  red         | 0xff4d5e
}

// The commonest outline color around a brick's edge. The glove may hide much of it.
fn outline_of(twin: Twin, brick: Int) -> Outline? {
  place = area_of(twin.game.kiln.wall.bricks[brick].slot)
  x = place.width / 2.0
  edge = [-1.0, 1.0].flat_map(side => {
    [(side * x, 0.25), (side * x, -0.25), (side * (x - 0.2), 0.5), (side * (x - 0.2), -0.5)]
  })

  colors = edge.map(((dx, dy)) => twin.color_near(place.middle(), dx: dx, dy: dy))
  found = colors.filter_map(color => Outline.all.first_where(it => is_color(color, it.hex)))
  found.max_by(outline => found.count(it => it == outline))
}

// Whether the brick's top edge has this outline all the way along, but for the glove and its dots.
fn is_top_clear(twin: Twin, brick: Int, outline: Outline) -> Bool {
  place = area_of(twin.game.kiln.wall.bricks[brick].slot)
  spots =
    [0.2, 0.5, 0.8].map(share => Point { x: place.left + share * place.width, y: place.top() })
  spots.all(spot => {
    color = twin.color_near(spot)
    is_color(color, outline.hex) or is_chalk(color) or may_be_under_glove(spot, twin.game)
  })
}

// Tries the pull on a copy of the game, and sees what comes of it.
fn outline_due(game: Game) -> Outline {
  var after = copy game
  _ = after.press()
  if after.kiln.wall.tally().fallen > game.kiln.wall.tally().fallen { return :red }
  for i in 0..game.kiln.wares.size {
    if after.kiln.pace(i) > 100 { return :yellow }
  }

  :white
}

test "a brick's outline is red if others would fall, yellow if a pot would suffer, or else white" {
  set_time_limit(120s)
  var twin = Twin(:kitchen_ware), seen = Set<Outline>()

  // With one gap at the top, any low one would make a draft.
  twin.press()
  for _ in 0..50 {
    twin.pass_frames(4)
    :brick(brick) = twin.game.target() else continue
    due = outline_due(twin.game)
    expect outline_of(twin, brick) == some(due) and is_top_clear(twin, brick, due)
    seen.add(due)
  }

  expect seen.size == 3
}

test "a pot's tag doesn't hide the outline of the brick that it hangs over" {
  set_time_limit(120s)
  var twin = Twin(:great_fair)
  twin.pass_until(game => is_resting(game) and is_behind_a_tag(game.hand.position(), game))
  expect is_color(twin.color_near(twin.game.hand.position(), dy: 0.5), outline_due(twin.game).hex)
}

fn is_behind_a_tag(place: Point, game: Game) -> Bool {
  game.kiln.wares.any(ware => foot_of(ware).distance_to(Point { ..place, y: place.y + 0.5 }) <= 0.5)
}

// A gap is darker than any brick, or bluer if air comes in by it, wherever no wisp is passing.
fn looks_open(twin: Twin, brick: Int) -> Bool {
  middle = area_of(twin.game.kiln.wall.bricks[brick].slot).middle()
  colors = [-0.35, 0.0, 0.35].map(dx => twin.color_near(middle, dx: dx, dy: 0.3))
  colors.any(color => color.g < 60 or color.b > color.g)
}

test "the bricks that are tinted red are those that fall, and they leave gaps" {
  set_time_limit(120s)
  var twin = Twin(:first_light)
  twin.pass_until(game => is_resting(game) and not game.forecast().falling.is_empty())
  :brick(pulled) = twin.game.target() else panic("the hand is over no brick")
  [falling] = twin.game.forecast().falling else panic("more than one brick would fall")
  tint = twin.color_near(area_of(twin.game.kiln.wall.bricks[falling].slot).middle(), dy: 0.3)
  expect tint.r > 2 * tint.g - 30 and not looks_open(twin, falling) and not looks_open(twin, pulled)
  twin.press()
  twin.pass_frames(20)
  expect looks_open(twin, falling) and looks_open(twin, pulled)
}
