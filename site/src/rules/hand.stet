// The gloved hand, which wanders from stop to stop by itself and lingers a moment at each.
import random
import ./geometry { Point }

const stops_ahead = 3
const linger_ms = 360.0
const set_off_ms = 170.0
const ms_per_unit = 65.0

// After this many stops elsewhere, a place is as tempting as it will ever be.
const longest_memory = 12

// Somewhere that the hand might stop, and how much it's drawn there.
pub data Lure { place: Point, appeal: F64 }

pub type Hand {
  // The stops to come, beginning with the one that the hand is moving to or lingering at.
  pub readonly route: List<Point>,
  from: Point,
  elapsed_ms: F64 = 0.0,
  // The latest stops that were chosen, with the newest first.
  memory: List<Point> = [],
  rng: random.Rng,
}
  claim @route.size > 0

pub fn Hand.new(start: Point, seed: Int, lures: [Lure]) -> Hand {
  var hand = Hand { route: [start], from: start, memory: [start], rng: random.new(seed) }
  for _ in 1..stops_ahead {
    stop = hand.pick_stop(lures)
    hand.add_stop(stop)
  }

  hand
}

fn Hand.travel_ms(self) -> F64 { set_off_ms + ms_per_unit * @from.distance_to(@route[0]) }

pub fn Hand.position(self) -> Point {
  share = min(@elapsed_ms / @travel_ms(), 1.0)
  @from.toward(@route[0], share * share * (3.0 - 2.0 * share))
}

pub fn Hand.advance(edit self, ms: F64) { @elapsed_ms += ms }

// Whether the hand has reached its stop, and lingered there long enough.
pub fn Hand.is_restless(self) -> Bool { @elapsed_ms >= @travel_ms() + linger_ms }

// The new stop is `wanted`, unless that's already ahead. The stop that the hand is leaving isn't.
pub fn Hand.move_on(edit self, lures: [Lure], wanted: Point?) {
  // It keeps to the stops that it has shown.
  claim @route.size == old @route.size
  claim every i in 1..@route.size { identical(@route[i - 1], (old @route)[i]) }
  claim if wanted is some(place) and not (old @route)[1..].has(place) {
    identical(@route[@route.size - 1], place)
  }

  stop = if wanted is some(place) and not @route[1..].has(place) {
    place
  } else {
    @pick_stop(lures)
  }

  @add_stop(stop)
  @elapsed_ms = max(0.0, @elapsed_ms - @travel_ms() - linger_ms)
  @from = @route.remove(0)
}

// The hand prefers places that are near, and those that it hasn't been to lately.
fn Hand.pick_stop(edit self, lures: [Lure]) -> Point {
  claim identical(@route, old @route)

  last = @route[@route.size - 1]
  weights = lures.map(lure => {
    freshness = F64(@memory.find(lure.place) else longest_memory) + 0.01
    lure.appeal * freshness * freshness / (2.0 + last.distance_to(lure.place)).powi(2)
  })

  if @rng.weighted(weights) is some(chosen) { lures[chosen].place } else { last }
}

fn Hand.add_stop(edit self, stop: Point) {
  claim @route.size == old @route.size + 1

  @route.push(stop)
  @memory.insert(0, stop)
  @memory.truncate(longest_memory)
}
