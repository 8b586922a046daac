import ./firings { Firing, Piece }
import ./helpers { wall_without }
import ./wall { Slot }

// Three pots on the middle shelf, and one on the bottom shelf.
const left_pot = Area { left: 0.0, bottom: 4.0, width: 2.0, height: 2.0 }
const middle_pot = Area { left: 4.0, bottom: 4.0, width: 2.0, height: 2.0 }
const right_pot = Area { left: 10.0, bottom: 4.0, width: 2.0, height: 2.0 }
const low_pot = Area { left: 4.0, bottom: 1.0, width: 2.0, height: 2.0 }

fn draft_without(bricks: [(Int, Int)]) -> Draft { draft_through(wall_without(bricks)) }

test "a sealed kiln only leaks a little" {
  expect draft_without([]).streams.is_empty()
  expect draft_without([]).exposure(middle_pot) == 90
}

test "gaps at one height make no draft" {
  expect draft_without([(1, 3)]).streams.is_empty()
  expect draft_without([(11, 1), (11, 2), (11, 4)]).streams.is_empty()
}

test "air comes in at the low gap and leaves by the high one" {
  expect draft_without([(11, 2), (1, 3)]).streams == [
    Stream { inlet: Point { x: 5.0, y: 0.5 }, outlet: Point { x: 5.0, y: 10.5 }, strength: 10.0 },
  ]
}

test "the draft crosses the pot between the gaps, and not those to either side" {
  draft = draft_without([(11, 2), (1, 3)])
  expect [left_pot, middle_pot, right_pot].map(pot => draft.flow_across(pot)) == [0.0, 10.0, 0.0]
  expect draft.exposure(middle_pot) == 596  // 90 + 160 * sqrt(10)
}

test "a slanting draft follows its gaps" {
  draft = draft_without([(3, 5), (9, 6)])
  expect draft.flow_across(right_pot) > 0.0 and draft.flow_across(middle_pot) == 0.0
}

test "a pot beneath both gaps is out of the draft, however near it is" {
  expect draft_without([(4, 3), (11, 2)]).flow_across(low_pot) == 0.0
  expect draft_without([(3, 3), (11, 2)]).flow_across(low_pot) > 0.0
}

test "a gap in front of a pot cools it even with no draft" {
  expect draft_without([(5, 3)]).exposure(middle_pot) == 175  // 90 + 170 / 2
}

test "a fallen brick leaves a gap too" { expect draft_without([(1, 3), (1, 4)]).gaps.size == 3 }

test "every stream climbs, and no gap is both an inlet and an outlet" (choices: List<u8>) {
  var wall = Wall()
  for choice in choices {
    if wall.is_standing(choice % 67) { wall.pull(choice % 67) }
  }

  streams = draft_through(wall).streams
  highest_inlet = streams.map(stream => stream.inlet.y).max() else 0.0
  expect streams.all(stream => stream.outlet.y > highest_inlet and stream.strength > 0.0)
}

// A slow model of a pot's exposure, which counts half bricks where the real one measures areas.
fn modeled_exposure(wall: Wall, piece: Piece) -> F64 {
  gaps = wall.bricks.filter(it => it.fate != :standing).map(it => it.slot)
  halves = gaps.flat_map(
    gap => List.filled_by(gap.right - gap.left, i => (Int(gap.left) + i, Int(gap.course)))
  )
  (bottom, top) = (piece.shelf.course, piece.shelf.course + piece.form.height)
  open =
    halves.count(((x, y)) => piece.left <= x < piece.left + piece.form.width and bottom <= y < top)
  total_height = halves.sum(half => half.1)
  inlets = gaps.filter(gap => Int(gap.course) * halves.size <= total_height)
  outlets = gaps.filter(gap => not inlets.has(gap))
  var flow = 0.0
  for low in inlets.filter(gap => gap.course < top) {
    for high in outlets.filter(gap => gap.course >= bottom) {
      size = Int(high.course - low.course) * Int(low.right - low.left) * Int(high.right - high.left)
      nearness = 1.0 - least_squared_distance(low, high, piece) / (2.4 * 2.4)
      flow += F64(size) / F64(halves.size) * max(0.0, nearness)
    }
  }

  90.0 + 170.0 * F64(open) / F64(piece.form.width * piece.form.height) + 160.0 * flow.sqrt()
}

// From the pot's middle to the line between two gaps. It closes in on the nearest point by thirds.
fn least_squared_distance(low: Slot, high: Slot, piece: Piece) -> F64 {
  var from = 0.0, to = 1.0
  for _ in 0..30 {
    third = (to - from) / 3.0
    if squared_distance(low, high, from + third, piece)
        < squared_distance(low, high, to - third, piece) {
      to -= third
    } else {
      from += third
    }
  }

  squared_distance(low, high, from, piece)
}

fn squared_distance(low: Slot, high: Slot, share: F64, piece: Piece) -> F64 {
  x = (F64(low.left + low.right) * (1.0 - share) + F64(high.left + high.right) * share) / 2.0
  y = F64(low.course) * (1.0 - share) + F64(high.course) * share + 0.5
  (x - F64(2 * piece.left + piece.form.width) / 2.0).powi(2)
    + (y - F64(2 * piece.shelf.course + piece.form.height) / 2.0).powi(2)
}

test "each pot's exposure is that of a slow model" (firing: Firing, choices: List<u8>) {
  var wall = Wall()
  for choice in choices {
    if wall.is_standing(choice % 67) { wall.pull(choice % 67) }
  }

  draft = draft_through(wall)
  for piece in firing.pieces() {
    // The real one is rounded to a whole number.
    expect (F64(draft.exposure(piece.area())) - modeled_exposure(wall, piece)).abs() < 0.6
  }
}
