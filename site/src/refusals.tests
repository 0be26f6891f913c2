// Tests of what follows a press that's refused.
import shading { vec2 }
import test_tabs { css, wait }
import ./report { Report }
import ./sim/game { Refusal }
import ./tests/helpers/games { place_of }
import ./tests/helpers/pixels { pixel_of_place }
import ./tests/helpers/tabs { open_meadow }
import ./tests/helpers/worlds { drag, open_world, point_at, stage_of }

test "a refused drag of the first nettle leaves the crossing as if it were only watched" {
  set_time_limit(2m)
  var world = open_world(1)
  world.handle(:move_on)
  world.handle(:choose(:trowel))
  world.pass_time(0.5)
  expect drag(edit world, vec2(178, 410), each(vec2(0, 30), vec2(-30, 0))) == :held
  expect world.game.meadow.breeze.gusts.is_empty() and world.game.supplies.moves == 6

  while world.game.ending is none { world.pass_time(0.25) }
  expect world.game.ending?.verdict == :crossed and world.game.ending?.tick == 1009
  expect world.game.meadow.vine.ledger().taken == 16_318 and world.earned == 1
}

test "dragging an orchid sends no gust, and the next drag, from bare grass, fans" {
  var world = open_world(2)
  world.handle(:choose(:trowel))
  expect drag(edit world, vec2(437, 310), vec2(0, 30)) == :needs_fungus
  expect world.game.meadow.breeze.gusts.is_empty() and not world.game.is_tended
  expect drag(edit world, vec2(640, 640), vec2(0, 30)) is none
  expect not world.game.meadow.breeze.gusts.is_empty() and world.game.is_tended
}

test "a refused drag doesn't steer a fan that was started with X" {
  var world = open_world(2)
  point_at(edit world, vec2(640, 640))
  world.handle(:use_tool)
  world.handle(:choose(:trowel))
  expect drag(edit world, vec2(437, 310), vec2(0, 30)) == :needs_fungus
  expect world.game.meadow.breeze.gusts.is_empty()
}

test "when X can't set down a plant that's being dragged, the rest of the drag doesn't fan" {
  var world = open_world(2)
  world.handle(:choose(:trowel))
  point_at(edit world, pixel_of_place(place_of(world.game, 20), stage_of(world)))
  world.handle(:press)
  point_at(edit world, vec2(5, 360))
  expect world.handle(:use_tool) fails Refusal.blocked(:edge)
  world.handle(:drag)
  point_at(edit world, vec2(640, 640))
  world.handle(:lift(false))
  expect world.game.meadow.breeze.gusts.is_empty() and world.game.supplies.moves == 6
}

test "a flower that X can't set down goes back, and the note then names what's pointed at" {
  var world = open_world(2)
  before = world.game.meadow.vine
  world.handle(:choose(:trowel))
  point_at(edit world, vec2(767, 351))
  world.handle(:use_tool)
  point_at(edit world, vec2(437, 310))
  expect Report.of(world).specimen?.species == :daisy
  expect world.handle(:use_tool) fails Refusal.blocked(:neighbor)
  expect Report.of(world).specimen?.species == :orchid
  expect world.game.meadow.vine == before and world.game.supplies.moves == 6
}

test "X works straight after it's refused, and after a drag that was" {
  var world = open_world(2)
  world.handle(:choose(:trowel))
  expect drag(edit world, vec2(437, 310), vec2(0, 1)) == :needs_fungus
  expect world.handle(:use_tool) fails Refusal.needs_fungus
  world.handle(:choose(:fan))
  for _ in 0..2 { world.handle(:use_tool) }
  expect world.game.meadow.breeze.gusts.size == 1
}

test "on the page, a refused drag doesn't earn the next meadow" with test_tabs {
  set_time_limit(20m)
  tab = open_meadow()
  tab.resize(1280, 720)
  wait(1s)
  for key in ["n", "2"] { tab.press(key) }
  tab.point_at(css("canvas"), 178.0, 410.0)
  tab.pointer_down()
  tab.point_at(css("canvas"), 163.0, 410.0)
  wait(250ms)
  tab.point_at(css("canvas"), 148.0, 410.0)
  tab.pointer_up()
  wait(400ms)
  expect tab.is_visible("The vine has hold of that one.")
  expect tab.texts(css(".left")) == ["6", "10", "8"]

  tab.press("h")
  wait(36s)
  expect tab.is_visible("The vine has reached the hedge") and tab.is_visible("Another meadow")
  expect tab.texts(css(".ledger b"))[0] == "16,318"
}
