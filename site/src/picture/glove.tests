import test_tabs { TestColor }
import ../rules/firings { Shelf }
import ../seeds { Seeds }
import ../twin { KnownSeed, Twin, is_color }

with test_tabs, Seeds = KnownSeed {}

fn is_leather(color: TestColor) -> Bool { is_color(color, 0xe9b44c) }

// The pots' tags hang from the shelves, in front of the glove.
fn may_be_hidden(place: Point) -> Bool {
  Shelf.all.any(shelf => (place.y - F64(shelf.course) + 0.12).abs() < 0.4)
}

test "the glove's fingertips are on the place that a press would act on, even on the move" {
  var twin = Twin(:first_light), frames_between_stops = 0
  for _ in 0..80 {
    twin.next_frame()
    place = twin.game.hand.position()
    if may_be_hidden(place) { continue }

    // The two middle fingers end on either side of it.
    expect is_leather(twin.color_near(place, dx: -0.14))
      and is_leather(twin.color_near(place, dx: 0.14))
    expect not is_leather(twin.color_near(place, dx: -0.14, dy: 0.3))
    if place.distance_to(twin.game.hand.route[0]) > 1.0 { frames_between_stops += 1 }
  }

  expect frames_between_stops >= 10
}

fn is_chalk(color: TestColor) -> Bool { color.r > 200 and color.g > 190 and color.b > 170 }

test "a dot marks each of the next two places where the hand will stop" {
  var twin = Twin(:first_light), dots_seen = [0, 0]
  for _ in 0..60 {
    twin.next_frame()
    for i, stop in twin.game.hand.route[..2] {
      // The glove and its cuff hang down from the fingertips.
      place = twin.game.hand.position()
      is_under_glove = place.distance_to(stop) < 2.5 and stop.y < place.y + 0.3
      if is_under_glove or may_be_hidden(stop) { continue }
      expect is_chalk(twin.color_near(stop))
      dots_seen[i] += 1
    }
  }

  expect dots_seen.all(count => count >= 5)
}
