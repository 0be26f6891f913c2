// Tests of planting seedlings and moving flowers.
import shading { vec2 }
import test_tabs { css, wait }
import ../report { Report }
import ../sim/game { Game, Refusal }
import ../sim/land
import ../ui/words
import ./helpers/games { aim_at, place_of }
import ./helpers/pictures { crown_colors, develop, is_blue }
import ./helpers/tabs { click_place, layout, mouse_to_point, open_meadow }
import ./helpers/worlds { click, open_world }

test "there are eight seedlings, and one that's refused isn't used up" {
  var game = Game(1, 1)
  expect game.plant(:thyme, aim_at(land.start)) fails Refusal.blocked(:neighbor)
  for k in 0..8 { game.plant(:thyme, aim_at(vec2(0, F32(k) * 10 + 5))) }
  expect game.meadow.vine.hosts.last()?.at.inches() == vec2(0, 75)
  expect game.plant(:thyme, aim_at(vec2(6, 0))) fails Refusal.used_up
}

test "a free flower can be moved, but not the hedge or a plant that the vine holds" {
  var game = Game(1, 1)
  expect game.transplant(0, vec2(2, 2)) fails Refusal.held
  expect game.transplant(1, vec2(2, 2)) fails Refusal.deep_rooted
  game.transplant(20, vec2(2, 2))
  expect place_of(game, 20) == vec2(2, 2) and game.supplies.moves == 5
  expect not game.meadow.air.wafts.any(waft => waft.host == 20)
}

test "a flower can't be moved into the brook, onto another plant or out of the meadow" {
  var game = Game(1, 1)
  before = game.meadow.vine
  across = List.filled_by(150, x => vec2(F32(x), 40))
  water = across.first_where(at => game.meadow.brook.distance(at) < 0) else panic("it has a brook")
  expect game.transplant(20, water) fails Refusal.blocked(:brook)
  expect game.plant(:daisy, aim_at(water)) fails Refusal.blocked(:brook)
  expect game.transplant(20, land.start + vec2(0, 5.4)) fails Refusal.blocked(:neighbor)
  expect game.transplant(20, before.hosts[21].at.inches()) fails Refusal.blocked(:neighbor)
  expect game.transplant(20, vec2(151, 2)) fails Refusal.blocked(:edge)
  expect game.meadow.vine == before and game.supplies.moves == 6
}

test "there are six moves, and a flower isn't in its own way" {
  var game = Game(1, 1)
  for k in 0..6 { game.transplant(20, vec2(2, F32(k))) }
  expect game.transplant(20, vec2(2, 6)) fails Refusal.used_up
}

test "a click with Move that doesn't drag does nothing to a flower, and is refused on the hedge" {
  var world = open_world(1)
  before = world.game.meadow.vine
  world.handle(:choose(:trowel))
  expect click(edit world, vec2(467, 285)) succeeds
  expect Report.of(world).specimen?.species == :thyme and world.game.meadow.vine == before
  world.pass_time(0.5)
  expect world.game.meadow.breeze.gusts.is_empty()
  expect world.game.supplies.moves == 6 and not world.game.is_tended

  expect click(edit world, vec2(1106, 397)) fails Refusal.deep_rooted
  expect words.excuse(:deep_rooted) == "The hedge is too deeply rooted to move."
}

test "the right button plants nothing, and gets no message" with test_tabs {
  set_time_limit(20m)
  tab = open_meadow(level: 2)
  tab.resize(1280, 720)
  tab.click("Clover")
  tab.point_at(css("canvas"), 640.0, 360.0)
  tab.right_click(css("canvas"))
  wait(400ms)
  expect tab.texts(css(".left")) == ["6", "10", "8"] and tab.count(css(".toast")) == 0

  tab.pointer_down()
  tab.pointer_up()
  wait(400ms)
  expect tab.texts(css(".toast")) == ["That's too close to another plant."]
}

test "while it's paused, flowers can be planted and moved, and each is counted" with test_tabs {
  set_time_limit(20m)
  tab = open_meadow()
  wait(1s)
  tab.click("Pause")
  tab.click("Cornflower")
  click_place(tab, vec2(6, 10))
  expect tab.texts(css(".left")) == ["6", "10", "7"]
  click_place(tab, vec2(8, 10))
  expect tab.is_visible("That's too close to another plant.")

  tab.press("2")
  tab.pointer_down()
  mouse_to_point(tab, layout.point_of(vec2(6, 58)))
  tab.pointer_up()
  develop(tab)
  expect tab.texts(css(".left")) == ["5", "10", "7"]
  expect tab.texts(css("[aria-pressed=true] span")) == ["Move", "Pause"]
  expect crown_colors(tab, layout.point_of(vec2(6, 58))).count(is_blue) > 2
  expect crown_colors(tab, layout.point_of(vec2(6, 10))).count(is_blue) == 0
}
