// Tests of a tap that's on an orchid.
import shading { Vec2, vec2 }
import ./pointing { click, open, paused_at, point_at }
import ./sim/game { Refusal }
import ./world { World }

// The second meadow's orchid, and some pixels on it and off it.
const orchid = 12
const foot = vec2(437, 331)
const flower = vec2(437, 258)
const on_the_stem = vec2(414, 308)
const up_the_stem = vec2(385, 300)

fn cut_stems(world: World) -> Int {
  world.game.meadow.vine.stems.count(stem => not stem.is_whole())
}

fn newest(world: World) -> Vec2 {
  (world.game.meadow.vine.hosts.last() else panic("a meadow has plants")).at.inches()
}

test "a snip on a held orchid's foot, its flower or a stem in its ring frees it, by click or by X" {
  set_time_limit(2m)
  var world = paused_at(316)
  world.handle(:choose(:shears))
  expect world.game.meadow.vine.holds(orchid)
  pixel = each(foot, flower, on_the_stem)
  if each(false, true) {
    click(edit world, pixel)
  } else {
    point_at(edit world, pixel)
    world.handle(:use_tool)
  }

  vine = world.game.meadow.vine
  expect not vine.holds(orchid) and vine.hosts[orchid].sap == 300 and world.game.supplies.snips == 9
}

test "a snip outside a held orchid's ring cuts one stem, and leaves it held" {
  var world = paused_at(316)
  world.handle(:choose(:shears))
  click(edit world, up_the_stem)
  expect cut_stems(world) == 1 and world.game.meadow.vine.holds(orchid)
}

test "a snip on a free orchid cuts only where it's tapped" {
  var world = paused_at(310)
  world.handle(:choose(:shears))
  expect click(edit world, flower) fails Refusal.nothing_there
  click(edit world, on_the_stem)
  expect cut_stems(world) == 1 and world.game.supplies.snips == 9
}

test "a tussock that's tapped on an orchid's flower lands beside it" {
  var world = open(2)
  world.handle(:choose(:seedling(:tussock)))
  click(edit world, flower)
  expect newest(world) == vec2(47, 18) and world.game.supplies.seedlings == 7
}

test "a clover that's tapped on an orchid's flower lands where it's tapped" {
  var world = open(2)
  world.handle(:choose(:seedling(:clover)))
  click(edit world, flower)
  expect (newest(world) - vec2(47, 24)).length().to_fixed(1) == "8.5"
}

test "a tussock that's tapped just inside the ring, as it's drawn, lands beside the orchid" {
  var world = open(6)
  world.handle(:choose(:seedling(:tussock)))
  click(edit world, vec2(527.6, 261))
  expect (newest(world) - vec2(67, 18)).length().to_fixed(1) == "6.0"
}

test "a tussock on the flower of an orchid with no room round it is refused" {
  var world = open(2)
  world.handle(:choose(:seedling(:daisy)))
  for side in [vec2(4, 4), vec2(-4, 4), vec2(-4, -4), vec2(4, -4)] {
    click(edit world, pointing.pixel_of(vec2(47, 24) + side))
  }

  // There's room for a seedling at the very top of the flower.
  top = flower - vec2(0, 20)
  world.handle(:choose(:seedling(:tussock)))
  expect click(edit world, top) fails Refusal.blocked(:neighbor)
  world.handle(:choose(:seedling(:daisy)))
  expect click(edit world, top) succeeds
}
