import ./helpers { nth_brick, wall_without }

test "the door is 67 bricks, which fill each course from side to side" {
  wall = Wall()
  expect wall.tally() == Tally { standing: 67, removed: 0, fallen: 0 }
  widths = List.filled_by(courses, course => {
    wall.bricks.filter(it => it.slot.course == course).sum(it => Int(it.slot.right - it.slot.left))
  })

  expect widths == [12, 12, 12, 12, 12, 12, 12, 12, 12, 10, 8]
}

test "no two bricks share a place, and each whole one straddles a joint in the course below" {
  slots = Wall().bricks.map(it => it.slot)
  for i, slot in slots {
    expect slots[..i].all(earlier => earlier.course < slot.course or earlier.right <= slot.left)
    if slot.course > 0 {
      expect slots.count(lower => slot.rests_on(lower)) == slot.right - slot.left
    }
  }
}

test "a brick rests only on those that it overlaps in the course just below" {
  upper = Slot { course: 2, left: 2, right: 4 }
  beneath = [0, 1, 3, 4].map(left => Slot { course: 1, left: u8(left), right: u8(left + 2) })
  expect beneath.map(lower => upper.rests_on(lower)) == [false, true, true, false]
  expect not upper.rests_on(Slot { course: 0, left: 2, right: 4 })
}

test "one brick beneath is enough to stand on" {
  expect wall_without([(1, 3)]).tally() == Tally { standing: 66, removed: 1, fallen: 0 }
}

test "a brick falls when both of the bricks beneath it have gone" {
  wall = wall_without([(1, 3), (1, 4)])
  expect wall.fallen_since(Wall()) == [nth_brick(2, 4)]
}

test "a half brick falls with the only brick that it rests on" {
  wall = wall_without([(3, 1)])
  expect wall.fallen_since(Wall()) == [nth_brick(4, 1)]
}

test "a fall spreads upward" {
  before = wall_without([(1, 2), (1, 4)])
  wall = wall_without([(1, 2), (1, 4), (1, 3)])
  expect wall.fallen_since(before) == [nth_brick(2, 3), nth_brick(2, 4), nth_brick(3, 3)]
}

test "nothing falls if the wall is taken down from the top" {
  var wall = Wall()
  for i in reverse 0..67 { wall.pull(i) }
  expect wall.tally() == Tally { standing: 0, removed: 67, fallen: 0 }
}

test "only a removed brick with support can go back" {
  wall = wall_without([(2, 4), (1, 3), (1, 4), (3, 1)])
  places = [(1, 3), (3, 1), (2, 4), (4, 1), (6, 4)]
  expect places.map(((course, nth)) => wall.can_put_back(nth_brick(course, nth)))
    == [true, true, false, false, false]
  expect wall.with_back(nth_brick(1, 3)).can_put_back(nth_brick(2, 4))
}

test "a fallen brick stays fallen when one goes back beneath it, and its gap can't be filled" {
  var wall = wall_without([(3, 1)])
  wall.put_back(nth_brick(3, 1))
  expect wall.tally() == Tally { standing: 66, removed: 0, fallen: 1 }
  expect not wall.can_put_back(nth_brick(4, 1))
}

test "a brick that was put back gives support, and can fall" {
  var wall = wall_without([(2, 4)])
  wall.put_back(nth_brick(2, 4))
  wall.pull(nth_brick(2, 3))
  expect wall.tally().fallen == 0
  for nth in [3, 4] { wall.pull(nth_brick(1, nth)) }
  expect wall.fallen_since(Wall()) == [nth_brick(2, 4), nth_brick(3, 3)]
}

// A slow model, which looks for a path of unpulled bricks down to the floor, half brick by half
// brick.
fn reaches_floor(slot: Slot, unpulled: [Slot]) -> Bool {
  if slot.course == 0 { return true }
  for x in slot.left..slot.right {
    beneath = unpulled.first_where(it => it.course == slot.course - 1 and it.left <= x < it.right)
    if beneath is some(lower) and reaches_floor(lower, unpulled) { return true }
  }

  false
}

test "a brick stands just when it has a path to the floor" (choices: List<u8>) {
  var wall = Wall()
  for choice in choices {
    if wall.is_standing(choice % 67) { wall.pull(choice % 67) }
  }

  unpulled = wall.bricks.filter(it => it.fate != :removed).map(it => it.slot)
  for brick in wall.bricks {
    if brick.fate != :removed {
      expect (brick.fate == :standing) == reaches_floor(brick.slot, unpulled)
    }
  }
}

test "with bricks going back too, one falls just when it loses its last path to the floor" (
  choices: List<u8>,
) {
  var wall = Wall()
  for choice in choices {
    // Keeping to the lowest three courses makes it likely that a brick is chosen again.
    chosen: Int = choice % 19
    was = copy wall.bricks
    if wall.is_standing(chosen) {
      wall.pull(chosen)
    } else if wall.can_put_back(chosen) {
      wall.put_back(chosen)
    }

    standing = wall.bricks.filter(it => it.fate == :standing).map(it => it.slot)
    for i, brick in wall.bricks {
      if was[i].fate == :fallen {
        expect brick.fate == :fallen
      } else if brick.fate != :removed {
        expect (brick.fate == :standing) == reaches_floor(brick.slot, standing)
      }
    }
  }
}
