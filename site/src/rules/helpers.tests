import ./wall { Wall }

// The index of the brick in `course` that covers the half brick starting at `x`.
pub fn brick_at(wall: Wall, course: Int, x: Int) -> Int {
  wall.bricks.find_where(it => it.slot.course == course and it.slot.left <= x < it.slot.right)
    else panic("there is no brick there")
}

// A new wall, less the bricks at each (course, x).
pub fn wall_without(places: [(Int, Int)]) -> Wall {
  var wall = Wall()
  for (course, x) in places { wall.pull(brick_at(wall, course, x)) }
  wall
}
