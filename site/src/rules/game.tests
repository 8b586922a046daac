import random
import ./helpers { counts, kiln_without, lower_to, nth_brick, pass_minutes, pull_all }

pub fn game_at(kiln: Kiln, x: F64, y: F64) -> Game {
  Game { marked_gap: kiln.marked_gap(), kiln, hand: Hand(Point { x, y }, 0, []) }
}

test "a press pulls the brick beneath the hand, and a second press there finds nothing" {
  var game = Game(:first_light, 1)
  expect game.press() == [:pulled(nth_brick(11, 2))]
  expect game.press() == [:missed]
  expect game.kiln.wall.tally().removed == 1
}

test "a press reports the bricks that it brings down" {
  var game = game_at(Kiln(:first_light), 0.5, 2.5)
  expect game.press() == [:pulled(nth_brick(3, 1)), :fell(nth_brick(4, 1))]
}

test "a press on a pot lifts it, or says why it can't" {
  var kiln = kiln_without(:first_light, [(9, 3)])
  var game = game_at(kiln, 4.5, 8.5)
  expect game.press() == [:hemmed_in(0)]
  lower_to(edit game.kiln, 7)
  expect game.press() == [:too_hot(0)]
  pass_minutes(edit game.kiln, 100)
  expect game.press() == [:lifted(0)]
  expect game.press() == [:missed]
}

test "the clock runs a minute a second at any frame rate" {
  frames = each(10, 25, 125)
  var game = Game(:first_light, 1)
  for _ in 0..frames * 7 { _ = game.advance(1000.0 / F64(frames)) }
  expect game.kiln.minutes_left() == 113
}

test "nothing changes after the market bell" {
  var game = Game(:first_light, 1)
  _ = game.advance(500_000.0)
  expect game.kiln.ticks_left == 0
  expect game.press().is_empty() and game.advance(1000.0).is_empty()
  expect game.kiln.wall.tally().standing == 67
}

test "a pot's troubles are reported in order" {
  var kiln = Kiln(:top_heavy)
  lower_to(edit kiln, 0)
  var game = game_at(kiln, 0.0, 0.0)
  of_the_vase =
    game.advance(120_000.0).filter(event => event is :warned(1) | :harmed(1, _) | :cooled(1))
  expect of_the_vase == [:warned(1), :harmed(1, :crazed), :harmed(1, :cracked), :cooled(1)]
}

test "the hand never jumps or leaves the door" (seed: u32) {
  var game = Game(:great_fair, seed)
  for _ in 0..600 {
    before = game.hand.position()
    game.wander(16.0)
    after = game.hand.position()
    expect before.distance_to(after) < 0.4 and 0.0 < after.x < 12.0 and 0.0 < after.y < 11.0
  }
}

test "the hand comes to rest at each stop of its route in turn" (seed: u32) {
  var game = Game(:great_fair, seed)
  route = copy game.hand.route
  for i, stop in route {
    // Once in a long while it chooses to stay where it is, which makes one rest of two.
    if i > 0 and stop == route[i - 1] { continue }
    var resting_ms = 0
    while game.hand.route[0] == stop and resting_ms < 1000 {
      if game.hand.position().distance_to(stop) < 0.001 { resting_ms += 10 }
      game.wander(10.0)
    }

    // That's long enough for a player to press there.
    expect 300 <= resting_ms < 1000
  }
}

test "the hand hovers over the hot pots when every brick has gone" {
  var kiln = Kiln(:first_light)
  lower_to(edit kiln, 0)

  // At first one of them cools too fast, and the hand would make for the marked gap.
  while kiln.marked_gap() is not none { kiln.tick() }
  expect kiln.wares.any(ware => not ware.pot.is_cool())
  var game = game_at(kiln, 3.0, 3.0)
  for _ in 0..50 { game.wander(100.0) }
  expect game.hand.route.all(stop => kiln.wares.any(ware => ware.piece.area().has(stop)))
}

fn middle_of(brick: Int) -> Point { area_of(Kiln(:first_light).wall.bricks[brick].slot).middle() }

// Takes the hand off the door, and brings it afresh to a brick's place.
fn bring_hand(edit game: Game, brick: Int) {
  for place in [Point { x: -1.0, y: -1.0 }, middle_of(brick)] {
    game.hand = Hand(place, 0, [])
    game.wander(0.0)
  }
}

fn press_on(edit game: Game, brick: Int) -> List<Event> {
  bring_hand(edit game, brick)
  game.press()
}

test "a press on the marked gap puts its brick back, three times and no more" {
  (top, low) = (nth_brick(11, 1), nth_brick(1, 3))
  var game = Game(:top_heavy, 1)
  expect press_on(edit game, top) == [:pulled(top)] and press_on(edit game, top) == [:missed]
  for _ in 0..3 {
    expect press_on(edit game, low) == [:pulled(low)]
    expect press_on(edit game, low) == [:put_back(low)] and counts(game.kiln) == (66, 1, 0)
  }

  expect press_on(edit game, low) == [:pulled(low)] and game.kiln.pace(0) == 219
  expect press_on(edit game, low) == [:missed] and counts(game.kiln) == (65, 2, 0)
}

test "a press on a gap that helps, but isn't the marked one, puts nothing back" {
  var game = game_at(kiln_without(:kitchen_ware, [(3, 2), (8, 4), (2, 4)]), 0.0, 0.0)
  expect press_on(edit game, nth_brick(3, 2)) == [:hemmed_in(4)] and counts(game.kiln) == (64, 3, 0)

  // The bowl is behind this one, but isn't ready.
  expect press_on(edit game, nth_brick(8, 4)) == [:put_back(nth_brick(8, 4))]
}

test "a second press can't reverse the first until the hand has left the brick's place" {
  low = nth_brick(1, 3)
  var game = game_at(kiln_without(:top_heavy, [(11, 1)]), 0.0, 0.0)
  expect press_on(edit game, low) == [:pulled(low)]
  _ = game.advance(100.0)
  expect game.kiln.marked_gap() == low and game.target() == :nothing and game.press() == [:missed]
  expect press_on(edit game, low) == [:put_back(low)]

  // Moving about within the place isn't leaving it.
  game.hand = Hand(Point { x: 4.0, y: 0.99 }, 0, [])
  _ = game.advance(100.0)
  expect game.target() == :nothing and game.forecast().shocked.is_empty()
  expect game.press() == [:missed] and counts(game.kiln) == (66, 1, 0)
  expect press_on(edit game, low) == [:pulled(low)]
}

test "over the marked gap, a ready pot is lifted first, but only if it's beneath the hand" {
  (bottle, gap) = (2, nth_brick(5, 3))
  var kiln = kiln_without(:top_heavy, [(7, 4), (7, 3), (6, 4), (5, 4), (5, 3), (2, 3)])
  while not kiln.can_lift(bottle) { kiln.tick() }
  pull_all(edit kiln, [(8, 2), (11, 4)])
  expect kiln.marked_gap() == gap

  // The bottle is behind the right half of the gap.
  var on_the_pot = game_at(kiln, 5.5, 4.5), beside_it = game_at(kiln, 4.5, 4.5)
  expect on_the_pot.press() == [:lifted(bottle)] and on_the_pot.press() == [:put_back(gap), :marked]
  expect beside_it.press() == [:put_back(gap), :marked] and not beside_it.kiln.can_lift(bottle)
}

// Lets the hand wander, with the clock stopped, until it has chosen a new stop.
fn next_route(edit game: Game) -> List<Point> {
  route = copy game.hand.route
  while game.hand.route == route { game.wander(50.0) }
  game.hand.route
}

test "the hand keeps to its dots, and then makes for the marked gap, every third stop" (seed: u32) {
  gap = middle_of(nth_brick(1, 3))
  var game = game_at(kiln_without(:top_heavy, [(11, 1), (1, 3)]), 0.0, 0.0)
  game.hand = Game(:top_heavy, seed).hand
  for _ in 0..7 {
    ahead = copy game.hand.route[1..]
    route = next_route(edit game)
    expect route[..2] == ahead and (route[2] == gap) == not ahead.has(gap)
  }
}

test "the hand wanders as before while no gap is marked" {
  var game = game_at(kiln_without(:top_heavy, [(11, 1)]), 0.0, 0.0)
  game.hand = Game(:top_heavy, 1).hand
  stops = List.filled_by(5, _ => next_route(edit game)[2]).map(stop => (stop.x, stop.y))

  // These are from before a brick could be put back.
  expect stops == [(2.0, 9.5), (0.5, 7.5), (11.5, 7.5), (8.0, 3.5), (4.0, 1.5)]
}

test "a mark is news with the warning that it comes with, and again as it goes" {
  var game = game_at(kiln_without(:top_heavy, [(11, 1), (1, 3)]), 0.0, 0.0)
  expect game.advance(50.0).is_empty() and game.advance(50.0) == [:warned(0), :marked]
  expect game.advance(5800.0) == [:harmed(0, :crazed)]
  expect game.advance(100.0) == [:harmed(0, :cracked), :unmarked]
}

test "after a brick has gone back, the mark is news only if there's another" {
  var game = game_at(kiln_without(:top_heavy, [(11, 1), (1, 3)]), 0.0, 0.0)
  _ = game.advance(100.0)
  expect press_on(edit game, nth_brick(1, 3)) == [:put_back(nth_brick(1, 3))]
  expect not game.advance(100.0).has(:unmarked)

  game = game_at(kiln_without(:great_fair, [(2, 4), (5, 2), (10, 4)]), 0.0, 0.0)
  _ = game.advance(100.0)
  expect press_on(edit game, nth_brick(5, 2)) == [:put_back(nth_brick(5, 2)), :marked]
}

fn hurried(take game: Game) -> Game {
  game.toggle_hurry()
  game
}

// Returns how many ticks the clock moves on by, in this many frames.
fn pass_frames(edit game: Game, frames: Int, ms: F64) -> Int {
  before = copy game.kiln.ticks_left
  for _ in 0..frames { _ = game.advance(ms) }
  before - game.kiln.ticks_left
}

test "hurried, the clock runs four minutes a second at any frame rate, and the hand as usual" {
  frames = each(10, 25, 125)
  var game = hurried(Game(:great_fair, 1)), unhurried = Game(:great_fair, 1)
  expect pass_frames(edit game, frames * 5, 1000.0 / F64(frames)) == 200
  expect pass_frames(edit unhurried, frames * 5, 1000.0 / F64(frames)) == 50
  expect game.hand.position() == unhurried.hand.position()
  expect game.hand.route == unhurried.hand.route
}

test "turning hurrying on and off between ticks neither gains time nor loses any" {
  var game = Game(:first_light, 1)
  for _ in 0..200 {
    _ = game.advance(70.0)
    game.toggle_hurry()
  }

  // That's seven seconds at each pace.
  expect game.kiln.ticks_left == 1200 - 70 - 280
}

test "hurrying stops at the market bell" {
  var game = hurried(Game(:overslept, 1))
  expect pass_frames(edit game, 300, 90.0) == 1000 and not game.is_running_fast()
}

test "a hurried clock slows for the first three seconds of a warning, and no longer" {
  var game = hurried(game_at(kiln_without(:top_heavy, [(11, 1), (1, 3)]), 0.0, 0.0))
  expect game.is_running_fast() and game.advance(100.0) == [:warned(0), :marked]
  expect game.is_hurrying and not game.is_running_fast()
  expect pass_frames(edit game, 29, 100.0) == 29 and game.kiln.wares[0].pot.condition == :whole
  expect game.advance(100.0) == [:harmed(0, :crazed)] and game.is_running_fast()
  expect pass_frames(edit game, 10, 100.0) == 40 and game.kiln.wares[0].pot.condition == :cracked
}

test "a hurried clock speeds up as soon as a short warning has passed" {
  var game = hurried(game_at(kiln_without(:top_heavy, [(11, 1), (1, 3)]), 0.0, 0.0))
  expect pass_frames(edit game, 5, 100.0) == 5
  expect press_on(edit game, nth_brick(1, 3)) == [:put_back(nth_brick(1, 3))]
  expect pass_frames(edit game, 10, 100.0) == 10 and pass_frames(edit game, 10, 100.0) == 40
}

test "a pot that's lifted out in its first seconds of warning doesn't hold the clock back" {
  urn = 3
  var kiln = kiln_without(:great_fair, [(11, 2), (5, 2)])
  while kiln.wares[urn].pot.degrees() > 202 { kiln.tick() }
  lower_to(edit kiln, 0)
  while not kiln.can_lift(urn) { kiln.tick() }
  var game = hurried(game_at(kiln, 5.5, 5.5))
  expect not game.is_running_fast() and game.press() == [:lifted(urn)]

  // By now the other pots have had their three seconds.
  _ = game.advance(3000.0)
  expect game.kiln.wares[urn].pot.is_newly_warning() and game.is_running_fast()
}

// Plays in uneven frames, and works Hurry and presses at random. Beside it is a kiln that's only
// given the same presses and the same minutes, and a stopwatch for each pot's warning.
test "hurrying changes no pot's fate, and none is harmed without three real seconds of warning" (
  firing: Firing,
  seed: u32,
) {
  var game = hurried(Game(firing, seed)), plain = Kiln(firing), rng = random.new(seed)
  var warned_ms = plain.wares.map(_ => 0)
  while game.kiln.ending() is none {
    if rng.below(if game.is_hurrying { 60 } else { 10 }) == 0 { game.toggle_hurry() }
    if rng.below(10) == 0 {
      for event in game.press() {
        match event {
          :pulled(brick) => plain.pull(brick)
          :put_back(brick) => plain.put_back(brick)
          :lifted(ware) => plain.lift(ware)
          else => {}
        }
      }
    }

    ms = 1 + rng.below(100)
    for i, ware in plain.wares {
      warned_ms[i] = if ware.pot.is_warning() { warned_ms[i] + ms } else { 0 }
    }

    for event in game.advance(F64(ms)) {
      // A warning is first drawn at the end of the frame in which it began.
      if event is :harmed(ware, _) { expect warned_ms[ware] > 3000 - 100 }
    }

    while plain.ticks_left > game.kiln.ticks_left { plain.tick() }
    expect game.kiln.wares == plain.wares
  }
}
