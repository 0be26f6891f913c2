// Tests of the note on a plant, and of the field guide.
import shading { vec2 }
import test_tabs { css, wait }
import ./helpers/boxes { is_inside }
import ./helpers/games { first_game }
import ./helpers/meadow_two { orchid_at }
import ./helpers/tabs { host_point, layout, mouse_to_point, open_meadow }

with test_tabs

test "pointing at a plant shows a note on it, and the meadow waits while the guide is open" {
  set_time_limit(20m)
  tab = open_meadow()
  wait(1s)
  game = first_game()
  clover =
    game.meadow.vine.hosts.find_where(host => host.species == :clover) else panic("it has all")
  mouse_to_point(tab, host_point(game, clover))
  wait(400ms)
  expect tab.texts(css(".note h3")) == ["Clover Trifolium pratense"]
  expect tab.is_visible("Free, with 620 sap and a scent of 60.")
  mouse_to_point(tab, host_point(game, 0))
  wait(400ms)
  expect tab.has_text(css(".note"), "In the vine's grip")

  tab.click("Guide")
  ledger = tab.texts(css(".ledger"))
  wait(5s)
  expect tab.count(css(".hosts h3")) == 6 and tab.texts(css(".ledger")) == ledger
  expect tab.has_text(
    css(".guide"),
    "a third of the number that the meadow began with, rounded down",
  )
  expect tab.is_visible(
    "Every drained flower counts, including your seedlings and the vine's first host."
  )
  tab.click("Back to the meadow")
  wait(5s)
  expect tab.texts(css(".ledger")) != ledger
}

test "an orchid has a note, it can't be moved, and the guide has it and the tussock" {
  set_time_limit(20m)
  tab = open_meadow(level: 2)
  tab.press("2")
  mouse_to_point(tab, layout.point_of(orchid_at) - vec2(0, 8))
  wait(400ms)
  expect tab.texts(css(".note h3")) == ["Fragrant orchid Gymnadenia conopsea"]
  expect tab.is_visible("Free, with 300 sap and a scent of 120.")

  tab.pointer_down()
  mouse_to_point(tab, layout.point_of(vec2(6, 10)))
  tab.pointer_up()
  wait(400ms)
  expect tab.is_visible("An orchid can't be moved. It needs the fungus in its soil.")
  expect tab.texts(css(".left")) == ["6", "10", "8"]

  tab.click("Guide")
  expect tab.texts(css(".entries h3"))
    == ["Fragrant orchid Gymnadenia conopsea", "Tussock Deschampsia cespitosa"]
  expect tab.has_text(css(".entries"), "To free one, snip anywhere on it: inside its ring,")
  expect tab.has_text(css(".entries"), "Choose the tussock and tap inside the orchid's ring")
}

test "the guide opens at its top, though it's taller than the window" {
  set_time_limit(20m)
  tab = open_meadow()
  wait(1s)
  tab.click("Guide")
  wait(1s)
  expect is_inside(tab.bounding_boxes(css(".guide h2"))[0], tab.bounding_box(css("canvas")))
}
