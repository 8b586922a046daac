import ./kiln { Kiln }
import ./wall { Wall }

// The index of the brick in `course` that covers the half brick starting at `x`.
pub fn brick_at(wall: Wall, course: Int, x: Int) -> Int {
  wall.bricks.find_where(it => it.slot.course == course and it.slot.left <= x < it.slot.right)
    else panic("there is no brick there")
}

// A new wall, less the bricks at each (course, x).
pub fn wall_without(places: [(Int, Int)]) -> Wall {
  var wall = Wall()
  for (course, x) in places { wall.pull(brick_at(wall, course, x)) }
  wall
}

pub fn pull_all(edit kiln: Kiln, places: [(Int, Int)]) {
  for (course, x) in places { kiln.pull(brick_at(kiln.wall, course, x)) }
}

pub fn pass_minutes(edit kiln: Kiln, minutes: Int) {
  for _ in 0..minutes * 10 { kiln.tick() }
}

// Takes the wall down from the top, until only `courses` courses are left.
pub fn lower_to(edit kiln: Kiln, courses: Int) {
  for i in reverse 0..kiln.wall.bricks.size {
    if kiln.wall.is_standing(i) and kiln.wall.bricks[i].slot.course >= courses { kiln.pull(i) }
  }
}
