// Helpers for the tests of the rules. A brick is named by its course, from the floor, and its place
// in that course, from the left. Both count from 1, so (11, 1) is the top left brick.
import ./firings { Firing }
import ./game { Game }
import ./kiln { Kiln }
import ./wall { Wall }

// The brick's index in the wall.
pub fn nth_brick(course: Int, nth: Int) -> Int {
  bricks = Wall().bricks
  first = bricks.count(it => it.slot.course < course - 1)
  if not (1 <= nth <= bricks.count(it => it.slot.course == course - 1)) {
    panic("there is no such brick")
  }

  first + nth - 1
}

pub fn wall_without(bricks: [(Int, Int)]) -> Wall {
  var wall = Wall()
  for (course, nth) in bricks { wall.pull(nth_brick(course, nth)) }
  wall
}

pub fn pull_all(edit kiln: Kiln, bricks: [(Int, Int)]) {
  for (course, nth) in bricks { kiln.pull(nth_brick(course, nth)) }
}

pub fn kiln_without(firing: Firing, bricks: [(Int, Int)]) -> Kiln {
  var kiln = Kiln(firing)
  pull_all(edit kiln, bricks)
  kiln
}

// How many bricks are standing, removed and fallen.
pub fn counts(kiln: Kiln) -> (Int, Int, Int) {
  tally = kiln.wall.tally()
  (tally.standing, tally.removed, tally.fallen)
}

pub fn pass_minutes(edit kiln: Kiln, minutes: Int) {
  for _ in 0..minutes * 10 { kiln.tick() }
}

// Takes the wall down from the top, until only `courses` courses are left.
pub fn lower_to(edit kiln: Kiln, courses: Int) {
  for i in reverse 0..kiln.wall.bricks.size {
    if kiln.wall.is_standing(i) and kiln.wall.bricks[i].slot.course >= courses { kiln.pull(i) }
  }
}

// Whether the hand has reached its stop.
pub fn is_resting(game: Game) -> Bool {
  game.hand.position().distance_to(game.hand.route[0]) < 0.001
}
