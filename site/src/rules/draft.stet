// The air that moves through the gaps in the wall.
//
// Hot air rises. So the gaps above the average height of all the gaps let heat out, and the rest
// draw cold air in. A stream runs from each inlet to each outlet, and is stronger the further it
// climbs.
import ./geometry { Area, Point, area_of }
import ./pot { Exposure, most_exposure }
import ./wall { Wall }

// A stream is felt by a pot whose middle is within this distance of it.
const stream_reach = 2.4

// The exposure that a pot gets in a sealed kiln, with no bricks in front of it, and from a draft.
const sealed_exposure = 90.0
const open_exposure = 170.0
const draft_exposure = 160.0

pub data Stream { inlet: Point, outlet: Point, strength: F64 }
pub data Draft { gaps: List<Area>, streams: List<Stream> }

pub fn draft_through(wall: Wall) -> Draft {
  // Air passes wherever a brick has been removed or has fallen, and nowhere else.
  claim identical(
    result.gaps,
    wall.bricks.filter(it => it.fate is :removed | :fallen).map(it => area_of(it.slot)),
  )

  gaps = wall.bricks.filter(brick => brick.fate != :standing).map(brick => area_of(brick.slot))
  Draft { streams: streams_between(gaps), gaps }
}

fn streams_between(gaps: [Area]) -> List<Stream> {
  var streams = List<Stream>()
  if gaps.is_empty() { return streams }
  total_width = gaps.sum(gap => gap.width)
  neutral_height = gaps.sum(gap => gap.bottom * gap.width) / total_width
  outlets = gaps.filter(gap => gap.bottom > neutral_height)
  for inlet in gaps.filter(gap => gap.bottom <= neutral_height) {
    for outlet in outlets {
      climb = outlet.bottom - inlet.bottom
      strength = climb * inlet.width * outlet.width / total_width
      streams.push(Stream { inlet: inlet.middle(), outlet: outlet.middle(), strength })
    }
  }

  streams
}

// How much of this stream passes over a pot. That's none unless the pot lies between its ends.
fn Stream.flow_across(self, pot: Area) -> F64 {
  if @inlet.y > pot.top() or @outlet.y < pot.bottom { return 0.0 }
  distance = pot.middle().distance_to_segment(@inlet, @outlet) / stream_reach
  @strength * max(0.0, 1.0 - distance * distance)
}

pub fn Draft.flow_across(self, pot: Area) -> F64 { @streams.sum(stream => stream.flow_across(pot)) }

pub fn Draft.exposure(self, pot: Area) -> Exposure {
  open_share = @gaps.sum(gap => gap.overlap(pot)) / (pot.width * pot.height)

  // The square root is there because doubling a wind doesn't double the heat that it carries off.
  total = sealed_exposure + open_exposure * open_share + draft_exposure * @flow_across(pot).sqrt()
  total.round().to_int_clamped(0, most_exposure)
}
