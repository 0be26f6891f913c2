// Helpers for tests that open the page and play on it.
import shading { Vec2, vec2 }
import test_tabs { BrowserTab, css, open_blank_tab, wait }
import ../../draw/stage { Stage }
import ../../sim/game { Game }
import ./games { place_of }
import ./pixels { pixel_of_place, pixel_of_point, stage_in }

const width = 720
const height = 464

// The stage of a tab that hasn't been resized.
pub const layout = stage_in(vec2(width, height))

// Players' browsers have their levels under this key, so it mustn't change.
pub const level_key = "rootless-vine.level"

// The meadow that a reload opens. Past the first level, it has been open for a second. Drawing in
// software is slow, so it's off except in `develop`.
pub fn open_meadow(level: Size = 1) -> BrowserTab {
  tab = open_blank_tab()
  tab.add_gpu()
  tab.resize(width, height)
  tab.set_frame_rate(5)
  tab.set_gpu_drawing(false)
  tab.visit("/")
  if level > 1 {
    tab.store(:local, level_key, "{level}")
    expect level_after_reload(tab) == "Meadow {level}"
  }

  tab
}

pub fn level_after_reload(tab: BrowserTab) -> Text {
  tab.reload()
  wait(1s)
  tab.texts(css("h1 small"))[0]
}

// Where one of a game's plants is in the picture.
pub fn host_point(game: Game, host: Size) -> Vec2 { layout.point_of(place_of(game, host)) }

pub fn mouse_to_pixel(tab: BrowserTab, pixel: Vec2) {
  tab.point_at(css("canvas"), F64(pixel.x), F64(pixel.y))
}

pub fn mouse_to_point(tab: BrowserTab, point: Vec2) {
  mouse_to_pixel(tab, pixel_of_point(point, layout))
}

pub fn click_place(tab: BrowserTab, at: Vec2) {
  mouse_to_pixel(tab, pixel_of_place(at, layout))
  tab.pointer_down()
  tab.pointer_up()
  wait(400ms)
}

// This fails if anything that would take the tap is in the way.
pub fn touch_pixel(tab: BrowserTab, pixel: Vec2) {
  tab.finger_down(css("canvas"), F64(pixel.x), F64(pixel.y))
  tab.finger_up()
  wait(200ms)
}

pub fn touch_place(tab: BrowserTab, stage: Stage, at: Vec2) {
  touch_pixel(tab, pixel_of_place(at, stage))
}

pub fn press_keys(tab: BrowserTab, letters: Str) {
  for key in letters.split(' ') { tab.press(key) }
  wait(400ms)
}

// The left arrow alone wins the very first meadow.
pub fn win_on_page(tab: BrowserTab) {
  wait(1s)
  tab.press("h")
  for _ in 0..250 {
    if tab.count(css(".outcome")) > 0 { break }
    tab.press("left")
    wait(200ms)
  }

  expect tab.has_text(css(".outcome"), "The vine has reached the hedge")
}
