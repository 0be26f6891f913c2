// Tests of what the page shows of an orchid.
import shading { Vec2, direction, vec2 }
import test_tabs { BrowserTab, TestColor, becomes_true, css, wait }
import ./draw/daylight { Daylight }
import ./draw/stage { Stage }
import ./fitting { fit, pixel_at }
import ./looking {
  color_at, colors_near, develop, is_orange, is_pale, layout, open_second_meadow, point_at, tap,
}
import ./sim/game { Game }
import ./tests/helpers/meadow_two { orchid_at }
import ./world { first_seed }

with test_tabs

test "an orchid has a note, it can't be moved, and the guide has it and the tussock" {
  set_time_limit(20m)
  tab = open_second_meadow()
  tab.press("2")
  point_at(tab, layout.point_of(orchid_at) - vec2(0, 8))
  wait(400ms)
  expect tab.texts(css(".note h3")) == ["Fragrant orchid Gymnadenia conopsea"]
  expect tab.is_visible("Free, with 300 sap and a scent of 120.")

  tab.pointer_down()
  point_at(tab, layout.point_of(vec2(6, 10)))
  tab.pointer_up()
  wait(400ms)
  expect tab.is_visible("An orchid can't be moved. It needs the fungus in its soil.")
  expect tab.texts(css(".left")) == ["6", "10", "8"]

  tab.click("Guide")
  expect tab.texts(css(".entries h3"))
    == ["Fragrant orchid Gymnadenia conopsea", "Tussock Deschampsia cespitosa"]
  expect tab.has_text(css(".entries"), "To free one, snip anywhere on it: inside its ring,")
  expect tab.has_text(css(".entries"), "Choose the tussock and tap inside the orchid's ring")
}

fn is_orchid_pink(color: TestColor) -> Bool {
  color.r > 225 and color.b > 215 and color.g < color.b - 25
}

// How many pixels are an orchid's bright pink, in the column above the place where a plant stands.
fn pink_above(tab: BrowserTab, stage: Stage, at: Vec2) -> Int {
  foot = pixel_at(stage, stage.point_of(at))
  List
    .filled_by(
      60,
      k => tab.color_at(css("canvas"), foot.x + F64(k % 3 - 1), foot.y - F64(k / 3 + 6)),
    )
    .count(is_orchid_pink)
}

test "on a phone, by day and at full night, an orchid can be told from the clover and the thyme" {
  set_time_limit(20m)
  tab = open_second_meadow()
  stage = fit(tab, 375, 600)
  game = Game(2, first_seed)
  others = game.meadow.vine.hosts.filter(host => host.species is :clover | :thyme)
  expect Daylight.after(205.0).night == 1 and others.size > 10
  for is_night in [false, true] {
    if is_night {
      tab.press("h")
      wait(70s)
    }

    develop(tab)
    expect pink_above(tab, stage, orchid_at) > 25
    expect others.all(host => pink_above(tab, stage, host.at.inches()) < 5)
  }
}

// The colors of twenty points on the ring round a place.
fn ring_colors(tab: BrowserTab, at: Vec2) -> List<TestColor> {
  develop(tab)
  List.filled_by(20, k => color_at(tab, layout.point_of(at) + direction(F32(k)) * 5.5))
}

fn pink_around(tab: BrowserTab, at: Vec2) -> Int {
  ring_colors(tab, at).count(color => color.r > color.g + 10 and color.b > color.g)
}

fn red_around(tab: BrowserTab, at: Vec2) -> Int {
  ring_colors(tab, at)
    .count(color => color.r > 200 and color.r > color.g + 60 and color.r > color.b + 60)
}

test "an orchid that's gripped is marked and warned of, and its death ends the game" {
  set_time_limit(20m)
  tab = open_second_meadow()
  expect red_around(tab, orchid_at) == 0 and tab.count(css(".alarm")) == 0
  tab.press("g")
  expect becomes_true(60s, () => tab.has_text(css(".advice"), "The vine has hold of an orchid!"))
  expect red_around(tab, orchid_at) > 10 and tab.count(css(".alarm")) == 1
  wait(40s)
  expect tab.is_visible("An orchid has died") and tab.is_visible("Another meadow")
  expect tab.has_text(css(".outcome"), "The vine killed") and tab.count(css(".stars")) == 0
  expect red_around(tab, orchid_at) > 10
}

const warning =
  "The vine has hold of an orchid! Snip the coil in the middle of its ring to free it."

// Wakes the vine at once, and pauses with the shears chosen once it has gripped the orchid. It has
// slept for a second since the reload, so the meadow is restarted first.
fn pause_at_the_grip(tab: BrowserTab) {
  for key in ["r", "g", "3"] { tab.press(key) }
  wait(31s)
  expect not tab.is_visible(warning) and becomes_true(1s, () => tab.is_visible(warning))
  tab.press("p")
}

test "a snip frees an orchid and ends the warning, until another tip grips it" {
  set_time_limit(20m)
  tab = open_second_meadow()
  pause_at_the_grip(tab)
  tap(tab, orchid_at)
  expect tab.texts(css(".left")) == ["6", "9", "8"] and tab.count(css(".alarm")) == 0
  expect tab.is_visible("Free, with 300 sap and a scent of 120.")
  tab.press("q")
  expect red_around(tab, orchid_at) == 0 and pink_around(tab, orchid_at) > 10

  tab.press("p")
  wait(1s)
  expect tab.has_text(css(".advice"), "Lead the dodder to the hedge")
  wait(8s)
  expect tab.is_visible(warning)
  expect red_around(tab, orchid_at) > 10 and tab.count(css(".alarm")) == 1
  wait(40s)
  expect tab.is_visible("An orchid has died")
}

test "pausing leaves the warning, until the orchid is freed" {
  set_time_limit(20m)
  tab = open_second_meadow()
  pause_at_the_grip(tab)
  wait(400ms)
  expect tab.texts(css(".advice")) == ["Paused. {warning}"]
  tap(tab, orchid_at)
  tab.press("q")
  wait(400ms)
  expect tab.texts(css(".advice")) == ["Paused. You can still plant, move and snip."]
}

// How many of four points that are the shears' reach from a point are pale.
fn shears_marks(tab: BrowserTab, center: Vec2) -> Int {
  develop(tab)
  [1, 3, 5, 7].count(eighths => {
    colors_near(tab, center + direction(F32(eighths) * 0.785) * 2.6, spacing: 0.5).any(is_pale)
  })
}

test "on a held orchid's flower or foot, the shears' ring is round its coil, and a click frees it" {
  set_time_limit(20m)
  tab = open_second_meadow()
  center = layout.point_of(orchid_at)
  pause_at_the_grip(tab)
  point_at(tab, center - vec2(9, 2))
  expect shears_marks(tab, center) < 2
  for offset in [vec2(0, 3.4), vec2(-3.7, -0.3), vec2(0, -8.4)] {
    point_at(tab, center + offset)
    expect shears_marks(tab, center) == 4
  }

  tab.pointer_down()
  tab.pointer_up()
  wait(400ms)
  expect tab.texts(css(".left")) == ["6", "9", "8"] and tab.count(css(".alarm")) == 0
}

// How many pixels are the vine's orange, where a coil's upper turns would be on a plant.
fn coil_pixels(tab: BrowserTab, at: Vec2) -> Int {
  develop(tab)
  colors_near(tab, layout.point_of(at) - vec2(0, 1.5)).count(is_orange)
}

test "no coil is drawn on an orchid that has been freed" {
  set_time_limit(20m)
  tab = open_second_meadow()
  pause_at_the_grip(tab)

  // A coil takes two seconds to wind up the stalk.
  tab.press("p")
  wait(2s)
  tab.press("p")
  expect coil_pixels(tab, orchid_at) > 5
  tap(tab, orchid_at)
  tab.press("q")
  expect coil_pixels(tab, orchid_at) == 0
}
