import ./firings { Firing }
import ./kiln { Kiln }
import ./wall { Wall }

// The index of the brick in `course` that covers the half brick starting at `x`.
pub fn brick_at(wall: Wall, course: Int, x: Int) -> Int {
  wall.bricks.find_where(it => it.slot.course == course and it.slot.left <= x < it.slot.right)
    else panic("there is no brick there")
}

// A new wall, less the bricks at each (course, x).
pub fn wall_without(places: [(Int, Int)]) -> Wall {
  var wall = Wall()
  for (course, x) in places { wall.pull(brick_at(wall, course, x)) }
  wall
}

pub fn pull_all(edit kiln: Kiln, places: [(Int, Int)]) {
  for (course, x) in places { kiln.pull(brick_at(kiln.wall, course, x)) }
}

// The index of a brick by its course and its place from the left, both counted from 1.
pub fn nth_brick(course: Int, nth: Int) -> Int {
  brick_at(Wall(), course - 1, max(0, course - 9)) + nth - 1
}

// A new kiln, less the bricks at each (course, nth).
pub fn kiln_without(firing: Firing, bricks: [(Int, Int)]) -> Kiln {
  var kiln = Kiln(firing)
  for (course, nth) in bricks { kiln.pull(nth_brick(course, nth)) }
  kiln
}

// How many bricks are standing, removed and fallen.
pub fn counts(kiln: Kiln) -> (Int, Int, Int) {
  tally = kiln.wall.tally()
  (tally.standing, tally.removed, tally.fallen)
}

pub fn pass_minutes(edit kiln: Kiln, minutes: Int) {
  for _ in 0..minutes * 10 { kiln.tick() }
}

// Takes the wall down from the top, until only `courses` courses are left.
pub fn lower_to(edit kiln: Kiln, courses: Int) {
  for i in reverse 0..kiln.wall.bricks.size {
    if kiln.wall.is_standing(i) and kiln.wall.bricks[i].slot.course >= courses { kiln.pull(i) }
  }
}
