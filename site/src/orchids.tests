// Tests of what the page shows of an orchid.
import shading { Vec2, vec2 }
import test_tabs { BrowserTab, TestColor, becomes_true, css, wait }
import ./draw/daylight { Daylight }
import ./draw/stage { Stage }
import ./sim/game { Game }
import ./tests/helpers/boxes { fit }
import ./tests/helpers/meadow_two { orchid_at, pause_at_the_grip, warning }
import ./tests/helpers/pictures {
  color_at_pixel, colors_near, develop, is_orange, pink_around, red_around,
}
import ./tests/helpers/pixels { pixel_of_place }
import ./tests/helpers/tabs { click_place, layout, mouse_to_point, open_meadow }
import ./world { first_seed }

with test_tabs

test "an orchid has a note, it can't be moved, and the guide has it and the tussock" {
  set_time_limit(20m)
  tab = open_meadow(level: 2)
  tab.press("2")
  mouse_to_point(tab, layout.point_of(orchid_at) - vec2(0, 8))
  wait(400ms)
  expect tab.texts(css(".note h3")) == ["Fragrant orchid Gymnadenia conopsea"]
  expect tab.is_visible("Free, with 300 sap and a scent of 120.")

  tab.pointer_down()
  mouse_to_point(tab, layout.point_of(vec2(6, 10)))
  tab.pointer_up()
  wait(400ms)
  expect tab.is_visible("An orchid can't be moved. It needs the fungus in its soil.")
  expect tab.texts(css(".left")) == ["6", "10", "8"]

  tab.click("Guide")
  expect tab.texts(css(".entries h3"))
    == ["Fragrant orchid Gymnadenia conopsea", "Tussock Deschampsia cespitosa"]
  expect tab.has_text(css(".entries"), "To free one, snip anywhere on it: inside its ring,")
  expect tab.has_text(css(".entries"), "Choose the tussock and tap inside the orchid's ring")
}

fn is_orchid_pink(color: TestColor) -> Bool {
  color.r > 225 and color.b > 215 and color.g < color.b - 25
}

// How many pixels are an orchid's bright pink, in the column above the place where a plant stands.
fn pink_above(tab: BrowserTab, stage: Stage, at: Vec2) -> Int {
  foot = pixel_of_place(at, stage)
  List
    .filled_by(60, k => color_at_pixel(tab, foot + vec2(F32(k % 3 - 1), -F32(k / 3 + 6))))
    .count(is_orchid_pink)
}

test "on a phone, by day and at full night, an orchid can be told from the clover and the thyme" {
  set_time_limit(20m)
  tab = open_meadow(level: 2)
  stage = fit(tab, 375, 600)
  game = Game(2, first_seed)
  others = game.meadow.vine.hosts.filter(host => host.species is :clover | :thyme)
  expect Daylight.after(205.0).night == 1 and others.size > 10
  for is_night in [false, true] {
    if is_night {
      tab.press("h")
      wait(70s)
    }

    develop(tab)
    expect pink_above(tab, stage, orchid_at) > 25
    expect others.all(host => pink_above(tab, stage, host.at.inches()) < 5)
  }
}

test "an orchid that's gripped is marked and warned of, and its death ends the game" {
  set_time_limit(20m)
  tab = open_meadow(level: 2)
  expect red_around(tab, orchid_at) == 0 and tab.count(css(".alarm")) == 0
  tab.press("g")
  expect becomes_true(60s, () => tab.has_text(css(".advice"), "The vine has hold of an orchid!"))
  expect red_around(tab, orchid_at) > 10 and tab.count(css(".alarm")) == 1
  wait(40s)
  expect tab.is_visible("An orchid has died") and tab.is_visible("Another meadow")
  expect tab.has_text(css(".outcome"), "The vine killed") and tab.count(css(".stars")) == 0
  expect red_around(tab, orchid_at) > 10
}

test "a snip frees an orchid and ends the warning, until another tip grips it" {
  set_time_limit(20m)
  tab = open_meadow(level: 2)
  pause_at_the_grip(tab)
  click_place(tab, orchid_at)
  expect tab.texts(css(".left")) == ["6", "9", "8"] and tab.count(css(".alarm")) == 0
  expect tab.is_visible("Free, with 300 sap and a scent of 120.")
  tab.press("q")
  expect red_around(tab, orchid_at) == 0 and pink_around(tab, orchid_at) > 10

  tab.press("p")
  wait(1s)
  expect tab.has_text(css(".advice"), "Lead the dodder to the hedge")
  wait(8s)
  expect tab.is_visible(warning)
  expect red_around(tab, orchid_at) > 10 and tab.count(css(".alarm")) == 1
  wait(40s)
  expect tab.is_visible("An orchid has died")
}

test "pausing leaves the warning, until the orchid is freed" {
  set_time_limit(20m)
  tab = open_meadow(level: 2)
  pause_at_the_grip(tab)
  wait(400ms)
  expect tab.texts(css(".advice")) == ["Paused. {warning}"]
  click_place(tab, orchid_at)
  tab.press("q")
  wait(400ms)
  expect tab.texts(css(".advice")) == ["Paused. You can still plant, move and snip."]
}

// How many pixels are the vine's orange, where a coil's upper turns would be on a plant.
fn coil_pixels(tab: BrowserTab, at: Vec2) -> Int {
  develop(tab)
  colors_near(tab, layout.point_of(at) - vec2(0, 1.5)).count(is_orange)
}

test "no coil is drawn on an orchid that has been freed" {
  set_time_limit(20m)
  tab = open_meadow(level: 2)
  pause_at_the_grip(tab)

  // A coil takes two seconds to wind up the stalk.
  tab.press("p")
  wait(2s)
  tab.press("p")
  expect coil_pixels(tab, orchid_at) > 5
  click_place(tab, orchid_at)
  tab.press("q")
  expect coil_pixels(tab, orchid_at) == 0
}
