fn places(tosses: [Toss], ms: F64) -> List<Point> { tosses.map(toss => toss.pose(ms).at) }

fn are_near(some_places: [Point], others: [Point]) -> Bool {
  some_places.size == others.size
    and some_places.all(place => others.any(other => place.distance_to(other) < 0.001))
}

test "whichever brick goes back, it flies from the stack to its gap, and leaves no hole" {
  pulled = [66, 65, 64, 63, 1, 3, 30]
  (brick, ms_after_pull) = (each(66, 63, 30), each(300.0, 5000.0))
  var wall = Wall(), journal = Journal {}
  for it in pulled { wall.pull(it) }
  journal.record(pulled.map(it => :pulled(it)))
  journal.now_ms = ms_after_pull
  before = Stack(wall, journal)
  wall.put_back(brick)
  journal.record([:put_back(brick)])

  // No brick jumps, even one that was still in the air.
  leaving = Stack(wall, journal)
  expect are_near(
    places(before.stacked, journal.now_ms),
    places(leaving.stacked + leaving.returning, journal.now_ms),
  )
  expect leaving.returning.map(toss => toss.brick) == [brick]

  journal.now_ms += 600.0
  after = Stack(wall, journal)
  expect are_near(places(leaving.returning, journal.now_ms), [
    area_of(wall.bricks[brick].slot).middle(),
  ])
  expect after.returning.is_empty()
  expect after.stacked.map(toss => toss.brick).sorted() == pulled.filter(it => it != brick).sorted()
  expect are_near(
    places(after.stacked, journal.now_ms),
    places(before.stacked[..6], journal.now_ms),
  )
}

test "a brick that's pulled again on its way back is only drawn once" {
  var wall = Wall(), journal = Journal {}
  wall.pull(66)
  journal.record([:pulled(66), :put_back(66), :pulled(66)])
  stack = Stack(wall, journal)
  expect stack.stacked.size == 1 and stack.returning.is_empty()
}
