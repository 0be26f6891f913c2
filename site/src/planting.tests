// Tests of planting seedlings and moving flowers.
import shading { vec2 }
import test_tabs { css, wait }
import ./report { Report }
import ./sim/game { Refusal }
import ./tests/helpers/tabs { open_meadow }
import ./tests/helpers/worlds { click, open_world }
import ./ui/words

test "a click with Move that doesn't drag does nothing to a flower, and is refused on the hedge" {
  var world = open_world(1)
  before = world.game.meadow.vine
  world.handle(:choose(:trowel))
  expect click(edit world, vec2(467, 285)) succeeds
  expect Report.of(world).specimen?.species == :thyme and world.game.meadow.vine == before
  world.pass_time(0.5)
  expect world.game.meadow.breeze.gusts.is_empty()
  expect world.game.supplies.moves == 6 and not world.game.is_tended

  expect click(edit world, vec2(1106, 397)) fails Refusal.deep_rooted
  expect words.excuse(:deep_rooted) == "The hedge is too deeply rooted to move."
}

test "the right button plants nothing, and gets no message" with test_tabs {
  set_time_limit(20m)
  tab = open_meadow(level: 2)
  tab.resize(1280, 720)
  tab.click("Clover")
  tab.point_at(css("canvas"), 640.0, 360.0)
  tab.right_click(css("canvas"))
  wait(400ms)
  expect tab.texts(css(".left")) == ["6", "10", "8"] and tab.count(css(".toast")) == 0

  tab.pointer_down()
  tab.pointer_up()
  wait(400ms)
  expect tab.texts(css(".toast")) == ["That's too close to another plant."]
}
