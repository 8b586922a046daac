// Places on the door, in the wall's units, with y counting upward from the floor.
import ./wall { Slot }

pub data Point { x: F64, y: F64 }
pub data Area { left: F64, bottom: F64, width: F64, height: F64 }

pub fn Point.distance_to(self, other: Point) -> F64 { (other.x - @x).hypot(other.y - @y) }

// The point that lies `share` of the way to `other`.
pub fn Point.toward(self, other: Point, share: F64) -> Point {
  Point { x: @x + (other.x - @x) * share, y: @y + (other.y - @y) * share }
}

pub fn Point.distance_to_segment(self, from: Point, to: Point) -> F64 {
  (dx, dy) = (to.x - from.x, to.y - from.y)
  if dx == 0.0 and dy == 0.0 { return @distance_to(from) }
  share = ((@x - from.x) * dx + (@y - from.y) * dy) / (dx * dx + dy * dy)
  @distance_to(from.toward(to, share.clamp(0.0, 1.0)))
}

pub fn area_of(slot: Slot) -> Area {
  claim result.left == F64(slot.left) and result.right() == F64(slot.right)
  claim result.bottom == F64(slot.course) and result.top() == F64(slot.course) + 1.0

  width = F64(slot.right - slot.left)
  Area { left: F64(slot.left), bottom: F64(slot.course), width, height: 1.0 }
}

pub fn Area.right(self) -> F64 { @left + @width }

pub fn Area.top(self) -> F64 { @bottom + @height }

pub fn Area.middle(self) -> Point {
  Point { x: @left + @width / 2.0, y: @bottom + @height / 2.0 }
}

// The right and top edges are left out, so that a point on a joint is in just one brick.
pub fn Area.has(self, point: Point) -> Bool {
  @left <= point.x < @right() and @bottom <= point.y < @top()
}

// The size of the part that two areas share.
pub fn Area.overlap(self, other: Area) -> F64 {
  width = min(@right(), other.right()) - max(@left, other.left)
  height = min(@top(), other.top()) - max(@bottom, other.bottom)
  max(width, 0.0) * max(height, 0.0)
}
