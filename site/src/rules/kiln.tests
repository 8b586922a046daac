import ./helpers { brick_at, lower_to, pass_minutes, pull_all }

test "a kiln that's left shut is still too hot at market time, but nothing is harmed" {
  firing = each(Firing.all)
  var kiln = Kiln(firing)
  pass_minutes(edit kiln, firing.minutes - 1)
  expect kiln.ending() is none and kiln.minutes_left() == 1
  pass_minutes(edit kiln, 1)
  expect kiln.ending() == some(:market)
  expect kiln.wares.all(ware => ware.pot.condition == :whole and not ware.pot.is_cool())
}

test "a pot can be lifted only once it's both uncovered and cool" {
  var kiln = Kiln(:first_light)
  expect kiln.bricks_in_front(0) == 4
  lower_to(edit kiln, 7)
  expect kiln.bricks_in_front(0) == 0 and not kiln.can_lift(0)
  pass_minutes(edit kiln, 110)
  expect kiln.can_lift(0)
  expect kiln.bricks_in_front(2) == 4 and not kiln.can_lift(2)
  kiln.lift(0)
  expect not kiln.can_lift(0) and kiln.ending() is none
}

test "lifting the last pot empties the kiln" {
  var kiln = Kiln(:first_light)
  lower_to(edit kiln, 4)
  pass_minutes(edit kiln, 100)
  for i in 0..3 { kiln.lift(i) }
  expect kiln.ending() == some(:emptied)
}

test "an early draft cracks the thick crock in its path, and spares it from the other side" {
  var rash = Kiln(:kitchen_ware), careful = Kiln(:kitchen_ware)
  pull_all(edit rash, [(10, 2), (9, 1), (0, 2), (1, 1)])
  pull_all(edit careful, [(10, 8), (9, 9), (0, 8), (1, 9)])
  pass_minutes(edit rash, 30)
  pass_minutes(edit careful, 30)
  expect rash.wares[4].pot.condition == :cracked
  expect careful.wares[4].pot.condition == :whole
}

test "a tick cools each pot by the air that reaches its own place" {
  var kiln = Kiln(:kitchen_ware)
  pull_all(edit kiln, [(10, 8), (0, 8)])
  kiln.tick()

  // Each is 800° above the air, and loses that times its exposure over 10,000 * (mm + 12). The jug
  // is right in the draft, at 596, and the teapot and the crock are out of its reach, at 90.
  losses = kiln.wares.map(ware => 820_000 - ware.pot.heat)
  expect losses[2..] == [400, 2804, 313]
}

test "the tenth fallen brick is a collapse" {
  var kiln = Kiln(:first_light)
  pull_all(edit kiln, [(0, 2), (0, 4), (0, 6), (0, 8), (8, 0)])
  expect kiln.wall.tally().fallen == 6 and kiln.ending() is none
  pull_all(edit kiln, [(4, 0), (6, 10), (4, 10)])
  expect kiln.wall.tally().fallen == 9 and kiln.ending() is none
  pull_all(edit kiln, [(2, 10)])
  expect kiln.wall.tally().fallen == 10 and kiln.ending() == some(:collapse)
}

test "the forecast names the bricks that would fall and the pots that would be shocked" {
  var kiln = Kiln(:kitchen_ware)
  pull_all(edit kiln, [(10, 2)])

  // The teapot and the crock are on the left, and so is the cup, which is thin enough to bear it.
  expect kiln.forecast(brick_at(kiln.wall, 0, 2)) == Forecast { falling: [], shocked: [2, 4] }

  // From the far corner, the draft slants across the jug.
  expect kiln.forecast(brick_at(kiln.wall, 0, 10))
    == Forecast { falling: [brick_at(kiln.wall, 1, 11)], shocked: [3] }
}

test "the forecast warns against making a bad draft worse, but not against leaving it as it is" {
  var kiln = Kiln(:first_light)
  pull_all(edit kiln, [(10, 6), (0, 6)])
  expect kiln.pace(2) > 100
  expect kiln.forecast(brick_at(kiln.wall, 1, 5)).shocked == [2]
  expect kiln.forecast(brick_at(kiln.wall, 8, 0)).shocked.is_empty()
}

test "the forecast warns of a pull that adds a little to a strained pot's draft, and so crazes it" {
  jug = 2
  var kiln = Kiln(:great_fair)
  for (ticks, place) in [(27, (1, 1)), (28, (6, 0)), (25, (4, 2))] {
    for _ in 0..ticks { kiln.tick() }
    pull_all(edit kiln, [place])
  }

  pass_minutes(edit kiln, 2)
  brick = brick_at(kiln.wall, 3, 0)
  var left_alone = copy kiln, pulled = copy kiln
  pulled.pull(brick)

  // The difference is too small to show in a whole percent.
  expect left_alone.pace(jug) == 121 and pulled.pace(jug) == 121
  pass_minutes(edit left_alone, 30)
  pass_minutes(edit pulled, 30)
  expect left_alone.wares[jug].pot.condition == :whole
  expect pulled.wares[jug].pot.condition == :crazed
  expect kiln.forecast(brick).shocked.has(jug)
}

test "a pot is behind just the bricks that cover some part of its place" {
  for ware in Kiln(each(Firing.all)).wares {
    Piece { left, form, shelf, .. } = ware.piece
    for brick in Wall().bricks {
      is_level = shelf.course <= brick.slot.course < shelf.course + form.height
      is_across = brick.slot.left < left + form.width and left < brick.slot.right
      expect ware.is_behind(brick.slot) == (is_level and is_across)
    }
  }
}
