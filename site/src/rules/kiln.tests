import random
import ./helpers { counts, kiln_without, lower_to, nth_brick, pass_minutes, pull_all }
import ./sale { sell }

test "a kiln that's left shut is still too hot at market time, but nothing is harmed" {
  firing = each(Firing.all)
  var kiln = Kiln(firing)
  pass_minutes(edit kiln, firing.minutes - 1)
  expect kiln.ending() is none and kiln.minutes_left() == 1
  pass_minutes(edit kiln, 1)
  expect kiln.ending() == some(:market)
  expect kiln.wares.all(ware => ware.pot.condition == :whole and not ware.pot.is_cool())
}

test "a pot can be lifted only once it's both uncovered and cool" {
  var kiln = Kiln(:first_light)
  expect kiln.bricks_in_front(0) == 4
  lower_to(edit kiln, 7)
  expect kiln.bricks_in_front(0) == 0 and not kiln.can_lift(0)
  pass_minutes(edit kiln, 110)
  expect kiln.can_lift(0)
  expect kiln.bricks_in_front(2) == 4 and not kiln.can_lift(2)
  kiln.lift(0)
  expect not kiln.can_lift(0) and kiln.ending() is none
}

test "lifting the last pot empties the kiln" {
  var kiln = Kiln(:first_light)
  lower_to(edit kiln, 4)
  pass_minutes(edit kiln, 100)
  for i in 0..3 { kiln.lift(i) }
  expect kiln.ending() == some(:emptied)
}

test "an early draft cracks the thick crock in its path, and spares it from the other side" {
  var rash = Kiln(:kitchen_ware), careful = Kiln(:kitchen_ware)
  pull_all(edit rash, [(11, 1), (10, 1), (1, 2), (2, 2)])
  pull_all(edit careful, [(11, 4), (10, 5), (1, 5), (2, 6)])
  pass_minutes(edit rash, 30)
  pass_minutes(edit careful, 30)
  expect rash.wares[4].pot.condition == :cracked
  expect careful.wares[4].pot.condition == :whole
}

test "a tick cools each pot by the air that reaches its own place" {
  var kiln = kiln_without(:kitchen_ware, [(11, 4), (1, 5)])
  kiln.tick()

  // Each is 800° above the air, and loses that times its exposure over 10,000 * (mm + 12). The jug
  // is right in the draft, at 596, and the teapot and the crock are out of its reach, at 90.
  losses = kiln.wares.map(ware => 820_000 - ware.pot.heat)
  expect losses[2..] == [400, 2804, 313]
}

test "the tenth fallen brick is a collapse" {
  var kiln = kiln_without(:first_light, [(1, 2), (1, 3), (1, 4), (1, 5), (9, 1)])
  expect kiln.wall.tally().fallen == 6 and kiln.ending() is none
  pull_all(edit kiln, [(5, 1), (7, 6), (5, 6)])
  expect kiln.wall.tally().fallen == 9 and kiln.ending() is none
  pull_all(edit kiln, [(3, 6)])
  expect kiln.wall.tally().fallen == 10 and kiln.ending() == some(:collapse)
}

test "the forecast names the bricks that would fall and the pots that would be shocked" {
  var kiln = kiln_without(:kitchen_ware, [(11, 1)])

  // The teapot and the crock are on the left, and so is the cup, which is thin enough to bear it.
  expect kiln.forecast(nth_brick(1, 2)) == Forecast { falling: [], shocked: [2, 4] }

  // From the far corner, the draft slants across the jug.
  expect kiln.forecast(nth_brick(1, 6)) == Forecast { falling: [nth_brick(2, 7)], shocked: [3] }
}

test "the forecast warns against making a bad draft worse, but not against leaving it as it is" {
  var kiln = kiln_without(:first_light, [(11, 3), (1, 4)])
  expect kiln.pace(2) > 100
  expect kiln.forecast(nth_brick(2, 4)).shocked == [2]
  expect kiln.forecast(nth_brick(9, 1)).shocked.is_empty()
}

test "the forecast warns of a pull that adds a little to a strained pot's draft, and so crazes it" {
  jug = 2
  var kiln = Kiln(:great_fair)
  for (ticks, place) in [(27, (2, 2)), (28, (7, 1)), (25, (5, 2))] {
    for _ in 0..ticks { kiln.tick() }
    pull_all(edit kiln, [place])
  }

  pass_minutes(edit kiln, 2)
  brick = nth_brick(4, 1)
  var left_alone = copy kiln, pulled = copy kiln
  pulled.pull(brick)

  // The difference is too small to show in a whole percent.
  expect left_alone.pace(jug) == 121 and pulled.pace(jug) == 121
  pass_minutes(edit left_alone, 30)
  pass_minutes(edit pulled, 30)
  expect left_alone.wares[jug].pot.condition == :whole
  expect pulled.wares[jug].pot.condition == :crazed
  expect kiln.forecast(brick).shocked.has(jug)
}

test "a pot is behind just the bricks that cover some part of its place" {
  for ware in Kiln(each(Firing.all)).wares {
    Piece { left, form, shelf, .. } = ware.piece
    for brick in Wall().bricks {
      is_level = shelf.course <= brick.slot.course < shelf.course + form.height
      is_across = brick.slot.left < left + form.width and left < brick.slot.right
      expect ware.is_behind(brick.slot) == (is_level and is_across)
    }
  }
}

fn put_back_marked(edit kiln: Kiln) {
  gap = kiln.marked_gap() else panic("no gap is marked")
  kiln.put_back(gap)
}

// The pace that a pot would have with this gap closed, whether or not it's marked.
fn pace_if_closed(kiln: Kiln, index: Int, gap: Int) -> Int {
  Ware { pot, piece, .. } = kiln.wares[index]
  pace(pot.thickness, pot.loss(draft_through(kiln.wall.with_back(gap)).exposure(piece.area())))
}

test "a gap is marked once a pot cools too fast, until that pot has cracked" {
  crock = 0
  expect kiln_without(:top_heavy, [(11, 1)]).marked_gap() is none
  var kiln = kiln_without(:top_heavy, [(11, 1), (1, 3)])
  expect kiln.pace(crock) == 219
  for tick in 1..=60 {
    expect kiln.marked_gap() == nth_brick(1, 3)
    kiln.tick()
    expect kiln.wares[crock].pot.condition
      == if tick < 31 { :whole } else if tick < 60 { :crazed } else { :cracked }
  }

  expect kiln.pace(crock) > 100 and kiln.marked_gap() is none
}

test "a brick that's put back in time saves the pot, whose strain then drains as usual" {
  crock = 0
  var kiln = kiln_without(:top_heavy, [(11, 1), (1, 3)])
  pass_minutes(edit kiln, 2)
  put_back_marked(edit kiln)
  expect counts(kiln) == (66, 1, 0) and kiln.put_backs_left() == 2 and kiln.marked_gap() is none
  expect kiln.pace(crock) == 32
  for _ in 0..40 {
    expect kiln.wares[crock].pot.is_warning()
    kiln.tick()
  }

  expect not kiln.wares[crock].pot.is_warning()
  pass_minutes(edit kiln, 134)
  expect kiln.wares[crock].pot.condition == :whole
}

test "a brick that's put back late leaves the pot crazed, but it never cracks" {
  var kiln = kiln_without(:top_heavy, [(11, 1), (1, 3)])
  pass_minutes(edit kiln, 4)
  put_back_marked(edit kiln)
  pass_minutes(edit kiln, 136)
  expect kiln.wares[0].pot.condition == :crazed
}

test "nothing is marked once three bricks have gone back" {
  var kiln = kiln_without(:top_heavy, [(11, 1)])
  for left in [3, 2, 1] {
    kiln.pull(nth_brick(1, 3))
    expect kiln.put_backs_left() == left
    put_back_marked(edit kiln)
  }

  kiln.pull(nth_brick(1, 3))
  expect kiln.pace(0) == 219 and kiln.put_backs_left() == 0 and kiln.marked_gap() is none
}

test "of the gaps that help, the one that was pulled last is marked" {
  crock = 4
  var kiln = kiln_without(:kitchen_ware, [(3, 2), (8, 4), (2, 4)])
  expect kiln.pace(crock) == 132 and pace_if_closed(kiln, crock, nth_brick(2, 4)) == 153
  expect kiln.pulls.map(gap => kiln.would_help(gap)) == [true, true, false]
  expect kiln.marked_gap() == nth_brick(8, 4)
  expect kiln_without(:kitchen_ware, [(8, 4), (3, 2), (2, 4)]).marked_gap() == nth_brick(3, 2)
  put_back_marked(edit kiln)
  expect kiln.pace(crock) == 91
}

test "a gap isn't marked if closing it would save two pots at the cost of a third" {
  (vase, urn, crock) = (1, 3, 5)
  var kiln = kiln_without(:great_fair, [(2, 4), (5, 2), (10, 4)])
  expect [vase, urn, crock].map(i => kiln.pace(i)) == [176, 198, 32]
  expect [vase, urn].all(i => pace_if_closed(kiln, i, nth_brick(10, 4)) <= 100)
  expect pace_if_closed(kiln, crock, nth_brick(10, 4)) == 121
  expect kiln.marked_gap() == nth_brick(5, 2)
  put_back_marked(edit kiln)
  expect [vase, urn].map(i => kiln.pace(i)) == [173, 184]
}

test "a gap isn't marked if it has no support, or closing it would take a pot just over its limit" {
  (crock, vase) = (0, 1)
  kiln = kiln_without(:top_heavy, [(10, 5), (6, 1), (5, 1)])
  expect kiln.pace(vase) == 148 and kiln.pace(crock) == 99
  expect pace_if_closed(kiln, crock, nth_brick(5, 1)) == 105
  expect not kiln.wall.can_put_back(nth_brick(6, 1))
  expect kiln.marked_gap() == nth_brick(10, 5)
}

test "a brick that fell stays on the ground when its support goes back, and still costs two coins" {
  teapot = 2
  var kiln = kiln_without(:first_light, [(8, 3), (6, 5), (1, 6)])
  expect counts(kiln) == (63, 3, 1) and kiln.pace(teapot) == 119
  expect kiln.marked_gap() == nth_brick(1, 6)
  put_back_marked(edit kiln)
  expect counts(kiln) == (64, 2, 1) and kiln.pace(teapot) == 88
  expect kiln.wall.bricks[nth_brick(2, 7)].fate == :fallen and sell(kiln).breakage == 2
}

test "nothing is marked once the game has ended" {
  var kiln = kiln_without(:top_heavy, [(11, 1), (1, 3)])
  kiln.ticks_left = 1
  expect kiln.marked_gap() is not none
  kiln.tick()
  expect kiln.pace(0) > 100 and kiln.marked_gap() is none
}

// A slow model of the mark, which tries every gap, and uses nothing that the kiln keeps.
// `pulled_at` has the turn on which each brick was last pulled.
fn modeled_mark(kiln: Kiln, pulled_at: [Int]) -> Int? {
  bricks = kiln.wall.bricks
  pots = kiln.wares.filter(it => not it.is_out and it.pot.condition != :cracked)
  now = draft_through(kiln.wall)
  var helping = List<Int>()
  for gap, brick in bricks {
    is_held = brick.slot.course == 0
      or bricks.any(lower => lower.fate == :standing and brick.slot.rests_on(lower.slot))
    if brick.fate != :removed or not is_held { continue }
    closed = draft_through(kiln.wall.with_back(gap))
    var eased = 0, worsened = 0
    for Ware { pot, piece, .. } in pots {
      (air, air_then) = (now.exposure(piece.area()), closed.exposure(piece.area()))
      if pot.loss(air) * pot.thickness > 12_000 and air_then < air { eased += 1 }
      if pot.loss(air_then) * pot.thickness > 12_000 and air_then > air { worsened += 1 }
    }

    if eased > 0 and worsened == 0 { helping.push(gap) }
  }

  helping.max_by(gap => pulled_at[gap])
}

test "the mark is that of a slow model, as the wall and the pots change" (
  firing: Firing,
  seed: u32,
) {
  var kiln = Kiln(firing), rng = random.new(seed), pulled_at = List.filled(67, 0), spent = 0
  for turn in 1..=30 {
    brick = rng.below(67)
    if kiln.marked_gap() is some(gap) and rng.below(4) == 0 {
      kiln.put_back(gap)
      spent += 1
    } else if kiln.wall.is_standing(brick) and rng.below(3) > 0 {
      kiln.pull(brick)
      pulled_at[brick] = turn
    } else {
      pass_minutes(edit kiln, rng.below(4))
    }

    is_allowed = spent < 3 and kiln.ending() is none
    expect kiln.marked_gap() == if is_allowed { modeled_mark(kiln, pulled_at) } else { none }
  }
}
