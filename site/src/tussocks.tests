// Tests of what the page shows of a tussock.
import shading { vec2 }
import test_tabs { css, wait }
import ./tests/helpers/pictures { crown_colors, is_pale, reach_marks }
import ./tests/helpers/tabs { click_place, layout, mouse_to_point, open_meadow }

with test_tabs

test "a tussock's reach shows while it's placed, pointed at or carried, and at no other time" {
  set_time_limit(20m)
  tab = open_meadow()
  wait(1s)
  tab.click("Pause")
  (first, second) = (vec2(6, 10), vec2(6, 60))
  tab.click("Daisy")
  mouse_to_point(tab, layout.point_of(first))
  expect reach_marks(tab, first) == 0
  tab.press("9")
  expect reach_marks(tab, first) == 3 and tab.attribute("Tussock", "aria-pressed") == "true"

  click_place(tab, first)
  tab.press("2")
  expect reach_marks(tab, first) == 3
  expect tab.texts(css(".note h3")) == ["Tussock Deschampsia cespitosa"]
  expect tab.is_visible("No sap. It catches any scent within eight inches.")

  tab.pointer_down()
  mouse_to_point(tab, layout.point_of(second))
  expect reach_marks(tab, second) == 3
  tab.pointer_up()
  tab.press("q")
  expect reach_marks(tab, second) == 0
  expect tab.texts(css(".left")) == ["5", "10", "7"] and tab.is_visible("0 of 20")

  // Its plumes are paler than any grass.
  expect crown_colors(tab, layout.point_of(second)).count(is_pale) > 5
  expect crown_colors(tab, layout.point_of(first)).count(is_pale) == 0
}
