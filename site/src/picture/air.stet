// The draft, drawn as wisps that come in blue at the low gaps and leave orange at the high ones.
import browser
import math { pi }
import ../rules/draft { Draft, Stream }
import ../rules/geometry { Point }
import ./paint { fill_halo, noise, ramp, rgb, stroke, trace_line }

const wisp_ms = 1900.0
const most_wisps = 70

pub fn draw_draft(pen: CanvasRenderingContext2D, draft: Draft, brightness: F64, ms: F64) {
  total = draft.streams.sum(stream => stream.strength)
  for wisp in 0..(total.sqrt() * 7.0).ceil().to_int_clamped(0, most_wisps) {
    // Each time that a wisp starts over, it picks a stream by strength.
    age = ms / wisp_ms + noise(wisp, 40)
    trip = wisp + most_wisps * age.floor().to_int_clamped(0, 1_000_000)
    stream = stream_at(draft.streams, total * noise(trip, 41)) else continue
    draw_wisp(pen, stream, trip, age.floor_mod(1.0))
  }

  draw_escaping_heat(pen, draft, brightness, ms)
}

fn stream_at(streams: [Stream], strength: F64) -> Stream? {
  var passed = 0.0
  for stream in streams {
    passed += stream.strength
    if passed >= strength { return stream }
  }

  none
}

fn draw_wisp(pen: CanvasRenderingContext2D, stream: Stream, trip: Int, progress: F64) {
  tail = 1.3 / stream.inlet.distance_to(stream.outlet)
  points =
    List.filled_by(6, i => wisp_point(stream, trip, max(0.0, progress - tail * F64(i) / 5.0)))
  color = ramp([0x6fd0ff, 0xa8e2ff, 0xfff0d0, 0xffa040], progress)
  alpha = min(1.0, 2.5 * (progress * pi).sin())
  trace_line(pen, points)
  stroke(pen, color.css(alpha: 0.16 * alpha), 0.22)
  stroke(pen, color.css(alpha: 0.75 * alpha), 0.055)
}

fn wisp_point(stream: Stream, trip: Int, progress: F64) -> (F64, F64) {
  at = stream.inlet.toward(stream.outlet, progress)
  sway = (progress * 7.0 + noise(trip, 42) * 6.0).sin() * 0.16
  (at.x + sway + (noise(trip, 43) - 0.5) * 1.1, at.y + (noise(trip, 44) - 0.5) * 0.5)
}

// Sparks drift up from any gap while the kiln still glows.
fn draw_escaping_heat(pen: CanvasRenderingContext2D, draft: Draft, brightness: F64, ms: F64) {
  for i, gap in draft.gaps {
    if draft.streams.any(stream => stream.inlet == gap.middle()) {
      fill_halo(pen, gap.middle(), 1.0, rgb(0x4fb4ff), 0.4 / F64(draft.gaps.size).sqrt() + 0.08)
      continue
    }

    age = (ms / 2600.0 + noise(i, 45)).floor_mod(1.0)
    x = gap.left + gap.width * noise(i, 46) + (age * 9.0).sin() * 0.15
    fill_halo(
      pen,
      Point { x, y: gap.bottom + 0.5 + age * 3.0 },
      0.16,
      rgb(0xffc870),
      (1.0 - age) * min(1.0, brightness * 2.0),
    )
  }
}
