// Tests of what the page shows of a tussock.
import shading { vec2 }
import test_tabs { css, wait }
import ./tests/helpers/boxes { fit }
import ./tests/helpers/meadow_two { orchid_at }
import ./tests/helpers/pictures { colors_near, crown_colors, is_pale, reach_marks }
import ./tests/helpers/tabs { click_place, layout, mouse_to_point, open_meadow, touch_place }

with test_tabs

test "a tussock's reach shows while it's placed, pointed at or carried, and at no other time" {
  set_time_limit(20m)
  tab = open_meadow()
  wait(1s)
  tab.click("Pause")
  (first, second) = (vec2(6, 10), vec2(6, 60))
  tab.click("Daisy")
  mouse_to_point(tab, layout.point_of(first))
  expect reach_marks(tab, first) == 0
  tab.press("9")
  expect reach_marks(tab, first) == 3 and tab.attribute("Tussock", "aria-pressed") == "true"

  click_place(tab, first)
  tab.press("2")
  expect reach_marks(tab, first) == 3
  expect tab.texts(css(".note h3")) == ["Tussock Deschampsia cespitosa"]
  expect tab.is_visible("No sap. It catches any scent within eight inches.")

  tab.pointer_down()
  mouse_to_point(tab, layout.point_of(second))
  expect reach_marks(tab, second) == 3
  tab.pointer_up()
  tab.press("q")
  expect reach_marks(tab, second) == 0
  expect tab.texts(css(".left")) == ["5", "10", "7"] and tab.is_visible("0 of 20")

  // Its plumes are paler than any grass.
  expect crown_colors(tab, layout.point_of(second)).count(is_pale) > 5
  expect crown_colors(tab, layout.point_of(first)).count(is_pale) == 0
}

test "inside an orchid's ring, a tussock's reach shows where a tap then plants it" {
  set_time_limit(20m)
  tab = open_meadow(level: 2)
  (aim, landing) = (vec2(49, 24.5), vec2(52.54, 26.3))
  tab.click("Pause")
  tab.click("Clover")
  click_place(tab, aim)
  expect tab.is_visible("That's too close to another plant.")
  expect reach_marks(tab, landing) == 0

  tab.click("Tussock")
  mouse_to_point(tab, layout.point_of(aim))
  expect reach_marks(tab, landing) == 3

  // There's no reach round the pointer. On its other sides, the two plants' rings are pale too.
  expect not colors_near(tab, layout.point_of(aim + vec2(0, 8)), spacing: 0.5).any(is_pale)
  click_place(tab, aim)
  expect tab.texts(css(".left")) == ["6", "10", "7"]

  // Its reach shows round the place where it stands, when it's pointed at.
  tab.click("Fan")
  mouse_to_point(tab, layout.point_of(landing))
  expect reach_marks(tab, landing) == 3
  expect tab.texts(css(".note h3")) == ["Tussock Deschampsia cespitosa"]
}

test "on an orchid's flower, a tussock's reach shows beside the orchid" {
  set_time_limit(20m)
  tab = open_meadow(level: 2)
  tab.press("9")
  mouse_to_point(tab, layout.point_of(orchid_at) - vec2(0, 8.4))
  expect reach_marks(tab, vec2(47, 18)) == 3
}

test "on the smallest phone, a finger on the orchid plants a tussock" {
  set_time_limit(20m)
  tab = open_meadow(level: 2)
  stage = fit(tab, 320, 568)
  tab.tap("Tussock")
  touch_place(tab, stage, orchid_at)
  expect tab.texts(css(".left")) == ["6", "10", "7"]
}
