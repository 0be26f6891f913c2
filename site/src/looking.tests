// Helpers for tests that open the page and look at what it draws.
import shading { Vec2, vec2 }
import test_tabs { BrowserTab, TestColor, css, open_blank_tab, wait }
import ./draw/daylight { Daylight }
import ./draw/stage { Stage }
import ./sim/game { Game }
import ./tests/helpers/games { place_of }

const width = 720
const height = 464
pub const layout = Stage(vec2(width, height), 0, Daylight.after(0.0))

// Drawing in software is slow, so it's off except in `develop`.
pub fn open_meadow() -> BrowserTab {
  tab = open_blank_tab()
  tab.add_gpu()
  tab.resize(width, height)
  tab.set_frame_rate(5)
  tab.set_gpu_drawing(false)
  tab.visit("/")
  tab
}

// Draws a frame to look at.
pub fn develop(tab: BrowserTab) {
  tab.set_gpu_drawing(true)
  wait(400ms)
  tab.set_gpu_drawing(false)
}

pub fn pixel_of(point: Vec2) -> (F64, F64) {
  pixel = (point - layout.camera.top_left) / layout.pixel
  (F64(pixel.x), F64(pixel.y))
}

pub fn color_at(tab: BrowserTab, point: Vec2) -> TestColor {
  (x, y) = pixel_of(point)
  tab.color_at(css("canvas"), x, y)
}

// The colors of a square of 25 pixels around a point, which are `spacing` pixels apart.
pub fn colors_near(tab: BrowserTab, point: Vec2, spacing: F32 = 1) -> List<TestColor> {
  List.filled_by(25, k => {
    color_at(tab, point + vec2(F32(k % 5 - 2), F32(k / 5 - 2)) * (spacing * layout.pixel))
  })
}

pub fn is_green(color: TestColor) -> Bool { color.g > color.r + 10 and color.g > color.b + 10 }

pub fn is_blue(color: TestColor) -> Bool { color.b > color.r + 30 and color.b > color.g }

pub fn is_pink(color: TestColor) -> Bool {
  color.r > color.g + 50 and color.b > color.g + 10 and color.r > color.b + 30
}

pub fn is_violet(color: TestColor) -> Bool { color.b > color.r + 15 and color.r > color.g + 25 }

pub fn is_white(color: TestColor) -> Bool { min(color.r, min(color.g, color.b)) > 180 }

// Where one of a game's plants is in the picture.
pub fn host_point(game: Game, host: Size) -> Vec2 { layout.point_of(place_of(game, host)) }

// The colors of the top of a plant, where its flowers are.
pub fn crown_colors(tab: BrowserTab, point: Vec2) -> List<TestColor> {
  colors_near(tab, point - vec2(0, 2), spacing: 4)
    + colors_near(tab, point - vec2(0.5, 5.5), spacing: 4)
}

pub fn is_orange(color: TestColor) -> Bool {
  color.r > color.g + 25 and color.g > color.b + 30 and color.r > 170
}

pub fn is_brown(color: TestColor) -> Bool { 170 > color.r > color.g > color.b }

pub fn point_at(tab: BrowserTab, point: Vec2) {
  (x, y) = pixel_of(point)
  tab.point_at(css("canvas"), x, y)
}

pub fn is_pale(color: TestColor) -> Bool { min(color.r, min(color.g, color.b)) > 120 }

pub fn tap(tab: BrowserTab, at: Vec2) {
  point_at(tab, layout.point_of(at))
  tab.pointer_down()
  tab.pointer_up()
  wait(400ms)
}

pub fn is_lemon(color: TestColor) -> Bool {
  color.r > 190 and color.g > color.r - 8 and color.b < color.g - 45
}

// Players' browsers have their levels under this key, so it mustn't change.
pub const level_key = "rootless-vine.level"

pub fn level_after_reload(tab: BrowserTab) -> Text {
  tab.reload()
  wait(1s)
  tab.texts(css("h1 small"))[0]
}

pub fn open_second_meadow() -> BrowserTab {
  tab = open_meadow()
  tab.store(:local, level_key, "2")
  expect level_after_reload(tab) == "Meadow 2"
  tab
}
