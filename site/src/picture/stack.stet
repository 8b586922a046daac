// Where each brick that has been pulled is: on the stack, or on its way there or back.
import math { pi }
import ../journal { Journal }
import ../rules/geometry { Point, area_of }
import ../rules/wall { Wall }
import ./paint { ease, mix, noise }

const toss_ms = 600.0

pub data Pose { at: Point, size: F64, turn: F64 = 0.0 }

// A brick's latest flight, which began at `ms`, and may be long over.
pub data Toss { brick: Int, from: Pose, to: Pose, ms: F64 }

pub fn Toss.pose(self, now_ms: F64) -> Pose {
  share = ease((now_ms - @ms) / toss_ms)
  at = @from.at.toward(@to.at, share)
  lift = (share * pi).sin()
  Pose {
    at: Point { x: at.x, y: at.y + lift * 1.5 },
    size: mix(@from.size, @to.size, share) + 0.25 * lift,
    turn: mix(@from.turn, @to.turn, share) + lift * 0.5,
  }
}

// Sends the brick somewhere else, from wherever it has got to.
fn Toss.redirected(self, to: Pose, ms: F64) -> Toss {
  Toss { brick: @brick, from: @pose(ms), to, ms }
}

// The stack is in two halves, one on each side of the kiln, which take bricks in turn.
fn on_stack(place: Int) -> Pose {
  (column, row) = (F64(place / 2 % 3), F64(place / 6))
  out = 7.6 + column * 1.02 + noise(place, 50) * 0.1
  Pose {
    at: Point { x: if place % 2 == 0 { 6.0 - out } else { 6.0 + out }, y: row * 0.48 - 0.7 },
    size: 0.5,
  }
}

fn in_wall(wall: Wall, brick: Int) -> Pose {
  Pose { at: area_of(wall.bricks[brick].slot).middle(), size: 1.0 }
}

// The bricks that are `returning` already count as standing, but haven't reached the wall.
pub data Stack { stacked: List<Toss> = [], returning: List<Toss> = [] }

pub fn Stack.new(wall: Wall, journal: Journal) -> Stack {
  var stack = Stack {}
  for entry in journal.entries {
    match entry.event {
      :pulled(brick) => {
        to = on_stack(stack.stacked.size)
        stack.stacked.push(Toss { brick, from: in_wall(wall, brick), to, ms: entry.ms })
      }
      :put_back(brick) => stack.send_back(brick, in_wall(wall, brick), entry.ms)
      else => {}
    }
  }

  stack.returning.retain(
    toss => journal.now_ms - toss.ms < toss_ms and wall.is_standing(toss.brick)
  )
  stack
}

// The last brick on the stack is tossed into the hole that this one leaves.
fn Stack.send_back(edit self, brick: Int, to: Pose, ms: F64) {
  hole = @stacked.find_where(toss => toss.brick == brick) else panic("that brick was never pulled")
  @returning.push(@stacked.swap_remove(hole).redirected(to, ms))
  if hole < @stacked.size {
    @stacked[hole] = @stacked[hole].redirected(on_stack(hole), ms)
  }
}
