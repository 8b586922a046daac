// The draft, drawn as wisps that come in blue at the low gaps and leave orange at the high ones.
import browser
import math { pi }
import ../rules/draft { Draft, Stream }
import ../rules/geometry { Point }
import ./paint { ease, fill, fill_halo, mix, noise, ramp, rgb }

const wisp_ms = 2200.0
const most_wisps = 36

pub fn draw_draft(pen: CanvasRenderingContext2D, draft: Draft, brightness: F64, ms: F64) {
  total = draft.streams.sum(stream => stream.strength)

  // The wisps fade as the kiln cools, since the draft then matters less.
  pen.global_alpha = min(1.0, 0.45 + brightness)
  for wisp in 0..(total.sqrt() * 5.0).ceil().to_int_clamped(0, most_wisps) {
    // Each time that a wisp starts over, it picks a stream by strength.
    age = ms / wisp_ms + noise(wisp, 40)
    trip = wisp + most_wisps * age.floor().to_int_clamped(0, 1_000_000)
    stream = stream_at(draft.streams, total * noise(trip, 41)) else continue
    draw_wisp(pen, stream, trip, age.floor_mod(1.0))
  }

  pen.global_alpha = 1
  draw_escaping_heat(pen, draft, brightness, ms)
}

fn stream_at(streams: [Stream], strength: F64) -> Stream? {
  var passed = 0.0
  for stream in streams {
    passed += stream.strength
    if passed >= strength { return stream }
  }

  none
}

// A wisp is a ribbon along its stream, which tapers at both ends.
fn draw_wisp(pen: CanvasRenderingContext2D, stream: Stream, trip: Int, progress: F64) {
  length = 2.6 / stream.inlet.distance_to(stream.outlet)
  spine = List.filled_by(11, i => {
    wisp_point(stream, trip, (progress * (1.0 + length) - length * F64(i) / 10.0).clamp(0.0, 1.0))
  })

  color = ramp([0x4fc0ff, 0x8fdaff, 0xffe0b0, 0xff9a3a], progress)
  for (width, alpha) in [(0.24, 0.1), (0.04, 0.6)] {
    pen.begin_path()
    for i, (x, y) in spine { pen.line_to(x - width * (F64(i) * pi / 10.0).sin(), y) }
    for i, (x, y) in reverse spine { pen.line_to(x + width * (F64(i) * pi / 10.0).sin(), y) }
    fill(pen, color.css(alpha: alpha * min(1.0, 2.0 * (progress * pi).sin())))
  }
}

fn wisp_point(stream: Stream, trip: Int, progress: F64) -> (F64, F64) {
  x = mix(stream.inlet.x, stream.outlet.x, ease(progress))
  y = mix(stream.inlet.y - 0.3, stream.outlet.y + 0.5, progress)
  (x + (y * 1.9 + noise(trip, 42) * 6.0).sin() * 0.16 + (noise(trip, 43) - 0.5) * 1.1, y)
}

// Sparks drift up from any gap while the kiln still glows.
fn draw_escaping_heat(pen: CanvasRenderingContext2D, draft: Draft, brightness: F64, ms: F64) {
  for i, gap in draft.gaps {
    if draft.streams.any(stream => stream.inlet == gap.middle()) {
      fill_halo(pen, gap.middle(), 1.0, rgb(0x4fb4ff), 0.4 / F64(draft.gaps.size).sqrt() + 0.08)
      continue
    }

    age = (ms / 2600.0 + noise(i, 45)).floor_mod(1.0)
    x = gap.left + gap.width * noise(i, 46) + (age * 9.0).sin() * 0.15
    fill_halo(
      pen,
      Point { x, y: gap.bottom + 0.5 + age * 3.0 },
      0.16,
      rgb(0xffc870),
      (1.0 - age) * min(1.0, brightness * 2.0),
    )
  }
}
