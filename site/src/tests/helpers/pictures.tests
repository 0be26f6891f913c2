// Helpers for tests that look at what the page draws.
import shading { Vec2, direction, vec2 }
import test_tabs { BrowserTab, TestColor, css, wait }
import ./pixels { pixel_of_point }
import ./tabs { layout }

// Draws a frame to look at.
pub fn develop(tab: BrowserTab) {
  tab.set_gpu_drawing(true)
  wait(400ms)
  tab.set_gpu_drawing(false)
}

pub fn color_at_pixel(tab: BrowserTab, pixel: Vec2) -> TestColor {
  tab.color_at(css("canvas"), F64(pixel.x), F64(pixel.y))
}

pub fn color_at_point(tab: BrowserTab, point: Vec2) -> TestColor {
  color_at_pixel(tab, pixel_of_point(point, layout))
}

// The colors of a square of 25 pixels around a point, which are `spacing` pixels apart.
pub fn colors_near(tab: BrowserTab, point: Vec2, spacing: F32 = 1) -> List<TestColor> {
  List.filled_by(25, k => {
    color_at_point(tab, point + vec2(F32(k % 5 - 2), F32(k / 5 - 2)) * (spacing * layout.pixel))
  })
}

// The colors of the top of a plant, where its flowers are.
pub fn crown_colors(tab: BrowserTab, point: Vec2) -> List<TestColor> {
  colors_near(tab, point - vec2(0, 2), spacing: 4)
    + colors_near(tab, point - vec2(0.5, 5.5), spacing: 4)
}

// The colors of twenty points on the ring round a place.
fn ring_colors(tab: BrowserTab, at: Vec2) -> List<TestColor> {
  develop(tab)
  List.filled_by(20, k => color_at_point(tab, layout.point_of(at) + direction(F32(k)) * 5.5))
}

pub fn pink_around(tab: BrowserTab, at: Vec2) -> Int {
  ring_colors(tab, at).count(color => color.r > color.g + 10 and color.b > color.g)
}

pub fn red_around(tab: BrowserTab, at: Vec2) -> Int {
  ring_colors(tab, at)
    .count(color => color.r > 200 and color.r > color.g + 60 and color.r > color.b + 60)
}

// How many of three points that are eight inches from a place have a dot on them.
pub fn reach_marks(tab: BrowserTab, at: Vec2) -> Int {
  develop(tab)
  [vec2(8, 0), vec2(0, 8), vec2(-8, 0)].count(offset => {
    colors_near(tab, layout.point_of(at + offset), spacing: 0.5).any(is_pale)
  })
}

pub fn is_green(color: TestColor) -> Bool { color.g > color.r + 10 and color.g > color.b + 10 }

pub fn is_blue(color: TestColor) -> Bool { color.b > color.r + 30 and color.b > color.g }

pub fn is_pink(color: TestColor) -> Bool {
  color.r > color.g + 50 and color.b > color.g + 10 and color.r > color.b + 30
}

pub fn is_violet(color: TestColor) -> Bool { color.b > color.r + 15 and color.r > color.g + 25 }

pub fn is_white(color: TestColor) -> Bool { min(color.r, min(color.g, color.b)) > 180 }

pub fn is_orange(color: TestColor) -> Bool {
  color.r > color.g + 25 and color.g > color.b + 30 and color.r > 170
}

pub fn is_brown(color: TestColor) -> Bool { 170 > color.r > color.g > color.b }

pub fn is_pale(color: TestColor) -> Bool { min(color.r, min(color.g, color.b)) > 120 }

pub fn is_lemon(color: TestColor) -> Bool {
  color.r > 190 and color.g > color.r - 8 and color.b < color.g - 45
}
