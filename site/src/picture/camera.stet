// Fits the scene to a canvas of any shape.
import ../rules/geometry { Area }

// This much is always in view. A wider or a taller canvas shows more of the yard.
const subject = Area { left: -1.9, bottom: -4.3, width: 15.8, height: 19.0 }

// The part of the scene that a canvas of this size shows.
pub fn frame_for(width: F64, height: F64) -> Area {
  scale = min(width / subject.width, height / subject.height)
  middle = subject.middle()
  (across, up) = (width / scale, height / scale)
  Area { left: middle.x - across / 2.0, bottom: middle.y - up / 2.0, width: across, height: up }
}
