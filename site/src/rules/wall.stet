// The dry-stacked wall that closes the kiln's door.
//
// Lengths are in half bricks, from the door's bottom left corner. A course is one unit high.

pub const door_width = 12
pub const courses = 11

// The courses above this one step in, to fit under the arch.
pub const last_full_course = 8

pub type Fate = standing | removed | fallen
pub data Slot { course: u8, left: u8, right: u8 } where left < right
pub data Brick { slot: Slot, fate: Fate = :standing }
pub data Tally { standing: Int, removed: Int, fallen: Int }

spec fn covers(slot: Slot, x: Int) -> Bool { slot.left <= x < slot.right }

// One brick bears another if it's in the course just below, and they share a half brick's length.
spec fn bears(lower: Slot, upper: Slot) -> Bool {
  upper.course - lower.course == 1 and any x in 0..256 { covers(lower, x) and covers(upper, x) }
}

pub fn Slot.rests_on(self, lower: Slot) -> Bool {
  claim result == bears(lower, self)

  // If the two share any half brick, they share the first that both of them reach.
  spec first = max(@left, lower.left)
  prove (covers(lower, first) and covers(self, first))
    == (lower.left < @right and @left < lower.right)
  Int(lower.course) + 1 == @course and lower.left < @right and @left < lower.right
}

// A brick is supported by the floor, or by any standing brick that it rests on.
pub fn is_supported(slot: Slot, bricks: [Brick]) -> Bool {
  claim result
    == (slot.course == 0
      or any lower in bricks { lower.fate == :standing and bears(lower.slot, slot) })

  slot.course == 0 or bricks.any(lower => lower.fate == :standing and slot.rests_on(lower.slot))
}

pub type Wall { pub readonly bricks: List<Brick> }
  // No brick hangs in the air.
  claim every brick in @bricks {
    if brick.fate == :standing { is_supported(brick.slot, @bricks) }
  }
  // The bricks are listed from the floor up.
  claim every later in 0..@bricks.size {
    every earlier in 0..later { @bricks[earlier].slot.course <= @bricks[later].slot.course }
  }

// Lays the door in running bond, so that each brick straddles a joint in the course below.
fn lay_bricks() -> List<Brick> {
  var bricks = List<Brick>()
  for course in 0..courses {
    inset = max(0, course - last_full_course)
    var left = inset
    while left < door_width - inset {
      next_joint = if (left + course) % 2 == 0 { left + 2 } else { left + 1 }
      right = min(next_joint, door_width)
      bricks.push(Brick { slot: Slot { course: u8(course), left: u8(left), right: u8(right) } })
      left = right
    }
  }

  bricks
}

fn is_well_laid(bricks: [Brick]) -> Bool {
  bricks.all(brick => brick.fate == :standing and is_supported(brick.slot, bricks))
    and bricks.is_sorted_by(brick => brick.slot.course)
}

pub fn Wall.new() -> Wall {
  claim every brick in result.bricks { brick.fate == :standing }

  bricks = lay_bricks()
  if not is_well_laid(bricks) { panic("the door was badly laid") }
  Wall { bricks }
}

pub fn Wall.is_standing(self, index: Int) -> Bool {
  0 <= index < @bricks.size and @bricks[index].fate == :standing
}

// Takes out one standing brick, and lets fall whatever that leaves without support.
pub fn Wall.pull(edit self, pulled: Int) {
  require @is_standing(pulled)
  claim @bricks.size == old @bricks.size
  claim every i in 0..@bricks.size { @bricks[i].slot == (old @bricks)[i].slot }
  claim @bricks[pulled].fate == :removed

  // Any other brick is as it was, unless it stood in a higher course and has now fallen.
  claim every i in 0..@bricks.size {
    was = (old @bricks)[i]
    i == pulled
      or @bricks[i].fate == was.fate
      or (was.fate == :standing
        and @bricks[i].fate == :fallen
        and was.slot.course > @bricks[pulled].slot.course)
  }

  // A brick falls only when it loses its support.
  claim every i, was in old @bricks {
    if was.fate == :standing and @bricks[i].fate == :fallen { not is_supported(was.slot, @bricks) }
  }

  @bricks[pulled].fate = :removed

  // One pass is enough, since a brick's supports come before it in the list.
  for i in 0..@bricks.size {
    if @bricks[i].fate == :standing and not is_supported(@bricks[i].slot, @bricks) {
      @bricks[i].fate = :fallen
    }
  }
}

// The wall as it would be after a pull. Claims use this, since they can't call a method that edits.
pub fn Wall.without(self, pulled: Int) -> Wall {
  require @is_standing(pulled)

  var wall = copy self
  wall.pull(pulled)
  wall
}

// A fallen brick is broken, so only one that was removed can go back.
pub fn Wall.can_put_back(self, gap: Int) -> Bool {
  0 <= gap < @bricks.size
    and @bricks[gap].fate == :removed
    and is_supported(@bricks[gap].slot, @bricks)
}

pub fn Wall.put_back(edit self, gap: Int) {
  require @can_put_back(gap)
  claim (old @bricks)[gap].fate == :removed and is_supported(@bricks[gap].slot, old @bricks)

  // It stands in its own place again. No other brick comes down, or gets up from the ground.
  claim @bricks.size == old @bricks.size
  claim every i, was in old @bricks {
    @bricks[i] == if i == gap { Brick { slot: was.slot, fate: :standing } } else { was }
  }

  @bricks[gap].fate = :standing
}

// The wall as it would be with a brick put back.
pub fn Wall.with_back(self, gap: Int) -> Wall {
  require @can_put_back(gap)

  var wall = copy self
  wall.put_back(gap)
  wall
}

// The bricks that have fallen since the wall was `earlier`.
pub fn Wall.fallen_since(self, earlier: Wall) -> List<Int> {
  claim result == range_list(0, @bricks.size)
    .filter(i => @bricks[i].fate == :fallen and earlier.is_standing(i))

  var fallen = List<Int>()
  for i, brick in @bricks {
    if brick.fate == :fallen and earlier.is_standing(i) { fallen.push(i) }
  }

  fallen
}

pub fn Wall.tally(self) -> Tally {
  claim result.standing + result.removed + result.fallen == @bricks.size
  claim result.standing == @bricks.count(brick => brick.fate == :standing)
  claim result.removed == @bricks.count(brick => brick.fate == :removed)
  claim result.fallen == @bricks.count(brick => brick.fate == :fallen)

  var tally = Tally { standing: 0, removed: 0, fallen: 0 }
  for brick in @bricks {
    match brick.fate {
      :standing => tally.standing += 1
      :removed => tally.removed += 1
      :fallen => tally.fallen += 1
    }
  }

  tally
}
