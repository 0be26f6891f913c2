// Tests of the message that says why something was refused.
import shading { vec2 }
import test_tabs { BoundingBox, BrowserTab, becomes_true, css, wait }
import ../draw/stage { Stage }
import ./helpers/boxes { covers, fit, is_inside, windows }
import ./helpers/meadow_two { orchid_at }
import ./helpers/tabs { open_meadow, touch_pixel, touch_place }

with test_tabs

const bare_grass = vec2(130, 72)

fn expect_no_button_covered(tab: BrowserTab) {
  buttons = tab.bounding_boxes(css("button, summary"))
  for message in tab.bounding_boxes(css(".toast")) {
    expect not buttons.any(button => button.overlaps(message))
  }
}

fn expect_one_whole_message(tab: BrowserTab, text: Str) {
  expect_no_button_covered(tab)
  expect tab.texts(css(".toast")) == [text] and not tab.overflows_horizontally(css(".toast"))
  expect is_inside(tab.bounding_box(css(".toast")), tab.bounding_box(css("canvas")))
}

test "on the smallest phone, a message covers no button, and goes after three seconds" {
  set_time_limit(20m)
  tab = open_meadow(level: 2)
  stage = fit(tab, 320, 568)
  tab.tap("Clover")
  touch_place(tab, stage, orchid_at)
  expect_one_whole_message(tab, "That's too close to another plant.")
  tab.tap("Snip")
  wait(2600ms)
  expect tab.attribute("Snip", "aria-pressed") == "true" and tab.count(css(".toast")) == 1
  wait(600ms)
  expect tab.count(css(".toast")) == 0
}

test "missed snips show one message, and taps reach the orchid and the meadow under it" {
  set_time_limit(20m)
  tab = open_meadow(level: 2)
  for key in ["r", "g", "3"] { tab.press(key) }
  wait(33s)
  tab.press("p")
  (width, height) = each((375, 600), (568, 320))
  stage = fit(tab, width, height)
  for _ in 0..3 { touch_place(tab, stage, bare_grass) }
  expect_one_whole_message(tab, "There's no stem to snip there.")
  touch_place(tab, stage, orchid_at)
  expect tab.texts(css(".left")) == ["6", "9", "8"] and tab.count(css(".alarm")) == 0

  message = tab.bounding_box(css(".toast"))
  through_message = plant_clover(tab, message)
  tab.press("r")
  wait(4s)
  expect tab.count(css(".toast")) == 0 and plant_clover(tab, message) == through_message
}

// Taps the middle of a box, and says that a clover was planted, or else why not.
fn plant_clover(tab: BrowserTab, box: BoundingBox) -> Text {
  tab.press("4")
  touch_pixel(tab, vec2(F32(box.x + box.width / 2.0), F32(box.y + box.height / 2.0)))
  if tab.texts(css(".left"))[2] == "7" { "Planted" } else { tab.texts(css(".toast"))[0] }
}

// The longest message that there is.
const needs_fungus = "An orchid can't be moved. It needs the fungus in its soil."

fn try_moving_orchid(tab: BrowserTab, stage: Stage) {
  tab.press("2")
  touch_place(tab, stage, orchid_at)
}

const orchid_places = List.filled_by(18 * 11, k => vec2(F32(45 + k % 18 * 5), F32(18 + k / 18 * 4)))

test "in any window, just the latest message shows, over no button or orchid, and takes no tap" {
  set_time_limit(20m)
  tab = open_meadow(level: 2)
  for (width, height) in windows {
    stage = fit(tab, width, height)
    tab.press("3")
    for _ in 0..3 { touch_place(tab, stage, bare_grass) }
    try_moving_orchid(tab, stage)
    expect_one_whole_message(tab, needs_fungus)
    expect tab.texts(css("[aria-live=polite]")) == [needs_fungus]

    message = tab.bounding_box(css(".toast", text: needs_fungus))
    expect not orchid_places.any(at => covers(message, at, stage))
    for share in [0.05, 0.5, 0.95] {
      tab.point_at(
        css("canvas"),
        message.x + message.width * share,
        message.y + message.height * share,
      )
    }

    // It goes even though the pointer is resting on it, and no earlier one comes back.
    wait(3s)
    expect tab.count(css(".toast")) == 0
  }
}

test "a message is hidden while the guide is open, so it covers no button there" {
  set_time_limit(20m)
  tab = open_meadow(level: 2)
  try_moving_orchid(tab, fit(tab, 320, 568))
  for button in ["Guide", "Start over", "Keep them"] {
    tab.click(button)
    expect tab.count(css(".toast")) == 1 and not tab.is_visible(css(".toast"))
  }

  tab.click("Back to the meadow")
  expect_one_whole_message(tab, needs_fungus)
}

test "a message covers no button of the result, if the game ends while it shows" {
  set_time_limit(20m)
  tab = open_meadow(level: 2)
  (width, height) = each((320, 568), (568, 320), (1280, 720))
  stage = fit(tab, width, height)
  for key in ["r", "g"] { tab.press(key) }
  wait(53s)
  try_moving_orchid(tab, stage)
  expect becomes_true(2600ms, () => tab.is_visible("An orchid has died"))
  expect_one_whole_message(tab, needs_fungus)
}
