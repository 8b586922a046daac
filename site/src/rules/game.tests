import ./helpers { brick_at, lower_to, pass_minutes, pull_all }

fn game_at(kiln: Kiln, x: F64, y: F64) -> Game { Game { kiln, hand: Hand(Point { x, y }, 0, []) } }

test "a press pulls the brick beneath the hand, and a second press there finds nothing" {
  var game = Game(:first_light, 1)
  expect game.press() == [:pulled(brick_at(game.kiln.wall, 10, 4))]
  expect game.press() == [:missed]
  expect game.kiln.wall.tally().removed == 1
}

test "a press reports the bricks that it brings down" {
  var game = game_at(Kiln(:first_light), 0.5, 2.5)
  wall = Kiln(:first_light).wall
  expect game.press() == [:pulled(brick_at(wall, 2, 0)), :fell(brick_at(wall, 3, 0))]
}

test "a press on a pot lifts it, or says why it can't" {
  var kiln = Kiln(:first_light)
  pull_all(edit kiln, [(8, 4)])
  var game = game_at(kiln, 4.5, 8.5)
  expect game.press() == [:hemmed_in(0)]
  lower_to(edit game.kiln, 7)
  expect game.press() == [:too_hot(0)]
  pass_minutes(edit game.kiln, 100)
  expect game.press() == [:lifted(0)]
  expect game.press() == [:missed]
}

test "the clock runs a minute a second at any frame rate" {
  frames = each(10, 25, 125)
  var game = Game(:first_light, 1)
  for _ in 0..frames * 7 { _ = game.advance(1000.0 / F64(frames)) }
  expect game.kiln.minutes_left() == 113
}

test "nothing changes after the market bell" {
  var game = Game(:first_light, 1)
  _ = game.advance(500_000.0)
  expect game.kiln.ticks_left == 0
  expect game.press().is_empty() and game.advance(1000.0).is_empty()
  expect game.kiln.wall.tally().standing == 67
}

test "a pot's troubles are reported in order" {
  var kiln = Kiln(:top_heavy)
  lower_to(edit kiln, 0)
  var game = game_at(kiln, 0.0, 0.0)
  of_the_vase =
    game.advance(120_000.0).filter(event => event is :warned(1) | :harmed(1, _) | :cooled(1))
  expect of_the_vase == [:warned(1), :harmed(1, :crazed), :harmed(1, :cracked), :cooled(1)]
}

test "the hand never jumps or leaves the door" (seed: u32) {
  var game = Game(:great_fair, seed)
  for _ in 0..600 {
    before = game.hand.position()
    game.wander(16.0)
    after = game.hand.position()
    expect before.distance_to(after) < 0.4 and 0.0 < after.x < 12.0 and 0.0 < after.y < 11.0
  }
}

test "the hand comes to rest at each stop of its route in turn" (seed: u32) {
  var game = Game(:great_fair, seed)
  route = copy game.hand.route
  for i, stop in route {
    // Once in a long while it chooses to stay where it is, which makes one rest of two.
    if i > 0 and stop == route[i - 1] { continue }
    var resting_ms = 0
    while game.hand.route[0] == stop and resting_ms < 1000 {
      if game.hand.position().distance_to(stop) < 0.001 { resting_ms += 10 }
      game.wander(10.0)
    }

    // That's long enough for a player to press there.
    expect 300 <= resting_ms < 1000
  }
}

test "the hand hovers over the hot pots when every brick has gone" {
  var kiln = Kiln(:first_light)
  lower_to(edit kiln, 0)
  var game = game_at(kiln, 3.0, 3.0)
  for _ in 0..50 { game.wander(100.0) }
  expect game.hand.route.all(stop => kiln.wares.any(ware => ware.piece.area().has(stop)))
}
