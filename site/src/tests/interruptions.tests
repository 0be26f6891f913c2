// Tests of a GPU that's missing or lost, and of whatever else can cut a drag short.
import shading { vec2 }
import test_tabs { BrowserTab, css, open_tab, wait }
import ./helpers/games { first_game, place_of }
import ./helpers/pictures { colors_near, develop, is_orange }
import ./helpers/pixels { pixel_of_place }
import ./helpers/tabs { host_point, layout, mouse_to_point, open_meadow }

with test_tabs

test "a browser without a GPU is told so" {
  tab = open_tab("/")
  wait(1s)
  expect tab.is_visible("This page needs WebGPU.")
}

test "a game waits while the GPU is away, and then carries on" {
  set_time_limit(20m)
  tab = open_meadow()
  wait(15s)
  expect not tab.is_visible("0%")
  tab.lose_gpu()
  wait(3s)
  expect tab.is_visible("This page needs WebGPU.")
  wait(5s)
  develop(tab)
  expect tab.count(css(".figure")) == 2 and not tab.is_visible("0%")
  expect colors_near(tab, host_point(first_game(), 0)).any(is_orange)
}

test "a flower that's let go while the GPU is away doesn't stick to the pointer" {
  set_time_limit(20m)
  tab = open_meadow()
  wait(1s)
  tab.press("2")
  mouse_to_point(tab, host_point(first_game(), 40))
  tab.pointer_down()
  mouse_to_point(tab, layout.point_of(vec2(6, 10)))
  wait(400ms)
  expect tab.count(css(".note")) == 1

  tab.lose_gpu()
  wait(1s)
  tab.pointer_up()
  wait(8s)
  mouse_to_point(tab, layout.point_of(vec2(6, 70)))
  wait(400ms)
  expect tab.count(css(".note")) == 0 and tab.texts(css(".left")) == ["6", "10", "8"]
}

type Interruption = lost_gpu | guide | second_finger | canceled_touch

// Whatever gets in the way, the finger is up by the end of this.
fn interrupt(tab: BrowserTab, interruption: Interruption) {
  match interruption {
    :lost_gpu => tab.lose_gpu(missing_for: 1s)
    :guide => tab.press_in("Guide", "enter")
    :second_finger => tab.finger_down(css("canvas"), 300.0, 200.0, finger: 2)
    :canceled_touch => return tab.cancel_touch()
  }

  wait(400ms)
  tab.finger_up()
  if interruption == :guide { tab.click("Back to the meadow") }
  if interruption == :second_finger { tab.finger_up(finger: 2) }
  wait(3s)
}

test "the hand is empty after a drag, whatever interrupted it" {
  set_time_limit(20m)
  tab = open_meadow()
  wait(1s)
  tab.press("2")
  flower = pixel_of_place(place_of(first_game(), 40), layout)
  tab.finger_down(css("canvas"), F64(flower.x), F64(flower.y))
  tab.finger_move(css("canvas"), 100.0, 150.0)
  wait(400ms)
  expect tab.count(css(".note")) == 1

  interrupt(tab, each(Interruption.all))
  mouse_to_point(tab, layout.point_of(vec2(6, 70)))
  wait(400ms)
  expect tab.count(css(".note")) == 0
}
