// The sizes of window that the layout is measured in. README.md promises that all that the player
// needs is in view in any window from 360 by 640, or 640 by 360, up.
//
// These are for the usual size of text. The scripts in test/ try larger text, in a list of their
// own that's in test/support/in_view.mjs.

// Where the promise is likeliest to break. Each has the least room of its kind, or lies on one side
// of a limit in the styles.
pub const tight_windows: List<(Int, Int)> = [
  (360, 640), (360, 900), (412, 732), (600, 640), (601, 640), (640, 640), (641, 640), (601, 900),
  (601, 901), (900, 900), (901, 901), (1024, 1366), (640, 360), (640, 480), (640, 520), (640, 521),
  (1920, 360), (1280, 720), (1920, 1080),
]

// What people really play on, for checks that are too slow or too particular to make everywhere.
// `least_course` is the pixels to a course of bricks, below which the panel mustn't squeeze the
// kiln.
pub table Device   | size: (Int, Int) | least_course: F64 {
  small_phone      | (360, 640)       | 18.1
  small_phone_wide | (640, 360)       | 17.2
  phone_wide       | (800, 380)       | 20.0
  tablet           | (768, 1024)      | 29.1
  laptop           | (1366, 650)      | 34.2
}

pub const device_windows: List<(Int, Int)> = Device.all.map(device => device.size)

// Where the game has to stay playable, even beyond the promise. These run from a laptop's window at
// 400% zoom, and pair widths and heights from both sides of the styles' limits.
pub const playable_windows: List<(Int, Int)> = [320, 390, 480, 568, 600, 601, 800, 1280].flat_map(
  width => {
    [256, 330, 400, 480, 481, 521, 600, 1000].map(height => (width, height))
  }
)

// Where the panel is narrowest, so that one more button or word would be the first to move another.
pub const narrow_windows: List<(Int, Int)> = [
  (320, 256), (320, 481), (390, 380), (360, 640), (640, 360),
]
