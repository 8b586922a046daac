// Helpers for the page tests that read the canvas's pixels.
import test_tabs { BrowserTab, TestColor, css }

// How many pixels high a course of bricks is drawn.
pub fn course_pixels(tab: BrowserTab) -> F64 {
  box = tab.bounding_box(css("#kiln"))
  min(box.width / 15.8, box.height / 19.0)
}

// The color at a place on the door, in half bricks from the left and courses from the floor.
pub fn color_at(tab: BrowserTab, x: F64, y: F64) -> TestColor {
  (box, scale) = (tab.bounding_box(css("#kiln")), course_pixels(tab))
  tab.color_at(
    css("#kiln"),
    box.width / 2.0 + (x - 6.0) * scale,
    box.height / 2.0 - (y - 5.2) * scale,
  )
}

pub fn is_color(color: TestColor, hex: Int) -> Bool {
  wanted = [hex >> 16, (hex >> 8) & 255, hex & 255]
  (color.r - wanted[0]).abs() + (color.g - wanted[1]).abs() + (color.b - wanted[2]).abs() <= 12
}

pub fn is_brick(color: TestColor) -> Bool { color.a == 255 and color.r > color.g > color.b > 60 }
