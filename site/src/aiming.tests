// Tests of a tap that's on an orchid.
import shading { Vec2, direction, vec2 }
import ./draw/sparks
import ./sim/game { Game, Refusal }
import ./sim/hiding { least_distance }
import ./tests/helpers/games { newest, orchid_ids, place_of }
import ./tests/helpers/meadow_two { orchid_at, orchid_id, paused_at }
import ./tests/helpers/pixels { pixel_of_place, pixel_of_point }
import ./tests/helpers/worlds { click, open_world, point_at, stage_of }
import ./ui/words
import ./world { World, playing }

// Some pixels on Meadow 2's orchid, and one that's off it.
const foot = vec2(437, 331)
const flower = vec2(437, 258)
const on_the_stem = vec2(414, 308)
const up_the_stem = vec2(385, 300)

fn cut_stems(world: World) -> Int {
  world.game.meadow.vine.stems.count(stem => not stem.is_whole())
}

test "a snip on a held orchid's foot, its flower or a stem in its ring frees it, by click or by X" {
  set_time_limit(2m)
  var world = paused_at(316)
  world.handle(:choose(:shears))
  expect world.game.meadow.vine.holds(orchid_id)
  pixel = each(foot, flower, on_the_stem)
  if each(false, true) {
    click(edit world, pixel)
  } else {
    point_at(edit world, pixel)
    world.handle(:use_tool)
  }

  vine = world.game.meadow.vine
  expect not vine.holds(orchid_id)
    and vine.hosts[orchid_id].sap == 300
    and world.game.supplies.snips == 9
}

test "a snip outside a held orchid's ring cuts one stem, and leaves it held" {
  var world = paused_at(316)
  world.handle(:choose(:shears))
  click(edit world, up_the_stem)
  expect cut_stems(world) == 1 and world.game.meadow.vine.holds(orchid_id)
}

test "a snip on a free orchid cuts only where it's tapped" {
  var world = paused_at(310)
  world.handle(:choose(:shears))
  expect click(edit world, flower) fails Refusal.nothing_there
  click(edit world, on_the_stem)
  expect cut_stems(world) == 1 and world.game.supplies.snips == 9
}

test "a tussock that's tapped on an orchid's flower lands beside it" {
  var world = open_world(2)
  world.handle(:choose(:seedling(:tussock)))
  click(edit world, flower)
  expect newest(world.game).at.inches() == vec2(47, 18) and world.game.supplies.seedlings == 7
}

test "a clover that's tapped on an orchid's flower lands where it's tapped" {
  var world = open_world(2)
  world.handle(:choose(:seedling(:clover)))
  click(edit world, flower)
  expect (newest(world.game).at.inches() - orchid_at).length().to_fixed(1) == "8.5"
}

test "a tussock that's tapped just inside the ring, as it's drawn, lands beside the orchid" {
  var world = open_world(6)
  world.handle(:choose(:seedling(:tussock)))
  click(edit world, vec2(527.6, 261))
  expect (newest(world.game).at.inches() - vec2(67, 18)).length().to_fixed(1) == "6.0"
}

test "a tussock on the flower of an orchid with no room round it is refused" {
  var world = open_world(2)
  world.handle(:choose(:seedling(:thyme)))
  for side in [vec2(4, 4), vec2(-4, 4), vec2(-4, -4), vec2(4, -4)] {
    click(edit world, pixel_of_place(orchid_at + side, stage_of(world)))
  }

  // There's room for a seedling at the very top of the flower.
  top = flower - vec2(0, 12)
  world.handle(:choose(:seedling(:tussock)))
  point_at(edit world, top)
  expect world.plant_under_hand() == orchid_id
  expect click(edit world, top) fails Refusal.blocked(:neighbor)
  world.handle(:choose(:seedling(:thyme)))
  expect click(edit world, top) succeeds
}

fn to_hundredths(at: Vec2) -> Text { "{at.x.to_fixed(2)}, {at.y.to_fixed(2)}" }

test "a tussock that's too near to an orchid lands beside it, even from just outside its ring" {
  var world = open_world(3)
  (pixel, center) = (vec2(452, 510), vec2(57, 54))
  expect orchid_ids(world.game).map(id => place_of(world.game, id)) == [center]
  point_at(edit world, pixel)
  expect world.hand.at is some(at) and 5.3 < (at - center).length() < 5.4
  expect world.plant_under_hand() is not none
  expect seen_under_hand(world).is_empty()

  world.handle(:choose(:seedling(:clover)))
  expect click(edit world, pixel) fails Refusal.blocked(:neighbor)
  world.handle(:choose(:seedling(:tussock)))
  click(edit world, pixel)
  expect to_hundredths(newest(world.game).at.inches()) == "51.46, 51.70"
    and world.game.supplies.seedlings == 7
}

test "tussocks fill the room round an orchid by the brook, and then the tap's own place says why not" {
  var world = open_world(4)
  expect orchid_ids(world.game).any(id => place_of(world.game, id) == vec2(65, 30))
  world.handle(:choose(:seedling(:tussock)))
  for landing in ["67.30, 24.46", "65.00, 36.00", "60.76, 25.76", "59.46, 32.30"] {
    click(edit world, vec2(563, 348))
    expect to_hundredths(newest(world.game).at.inches()) == landing
  }

  expect click(edit world, vec2(563, 348)) fails Refusal.blocked(:brook)
  expect words.excuse(:blocked(:brook)) == "It's too wet there."
  expect click(edit world, vec2(543, 348)) fails Refusal.blocked(:neighbor)
  expect world.game.supplies.seedlings == 4
}

// The orchids that the player sees under the hand, going by the rings that are drawn and the note.
fn seen_under_hand(world: World) -> List<Size> {
  stage = stage_of(world)
  point = stage.point_of(world.hand.at else panic("it's pointing"))
  drawn = sparks.of_orchids(world.game.meadow, stage)
  orchid_ids(world.game).filter(id => {
    center = stage.point_of(place_of(world.game, id))
    ring =
      drawn.first_where(spark => spark.is_ring and spark.center == center) else panic("has one")
    world.plant_under_hand() == id or (point - center).length() < ring.radius
  })
}

fn expect_snip(take world: World, seen: [Size]) {
  var model = copy world.game
  held = seen.first_where(id => model.meadow.vine.holds(id))
  at = held.map(id => place_of(model, id)) else world.hand.at else return
  _ = model.snip(at) catch :nothing_there {}
  world.handle(:choose(:shears))
  _ = world.handle(:use_tool) catch :nothing_there {}
  expect world.game.meadow.vine == model.meadow.vine and world.game.supplies == model.supplies
  if held is some(id) { expect not world.game.meadow.vine.holds(id) }
}

fn expect_tussock(take world: World, seen: [Size]) {
  var model = copy world.game
  tap = world.hand.at else return
  world.handle(:choose(:seedling(:tussock)))
  _ = world.handle(:use_tool) catch :blocked(_) {}
  if seen.is_empty() {
    _ = model.plant(:tussock, tap) catch :blocked(_) {}
    expect world.game.meadow.vine == model.meadow.vine
    return
  }

  at = newest(world.game).at.inches()
  expect seen.any(id => {
    center = place_of(model, id)
    least = least_distance(model, center, tap) else return false
    ((at - center).length() - 6).abs() < 0.01 and ((at - tap).length() - least).abs() < 0.01
  })
}

// A spiral that covers an orchid and the grass round it, and then each side of its ring's edge.
const offsets = List.filled_by(150, k => {
  direction(F32(k) * 2.4) * if k < 90 { F32(k).sqrt() * 1.8 } else { 5.45 + F32(k % 2) * 0.1 }
})

test "wherever an orchid is seen a tap is on it, and anywhere else it's just where it's tapped" {
  set_time_limit(5m)
  var game = Game(7, each(1..=4))
  game.wake()
  while not orchid_ids(game).any(id => game.meadow.vine.holds(id)) and game.ending is none {
    game.step()
  }

  expect game.ending is none
  (width, height) = each((1280, 720), (320, 568))
  var world = playing(game)
  world.resize(width, height)
  stage = stage_of(world)
  for id in orchid_ids(game) {
    for offset in offsets {
      point = stage.point_of(place_of(game, id)) + offset
      point_at(edit world, pixel_of_point(point, stage))
      seen = seen_under_hand(world)
      expect_snip(world, seen)
      expect_tussock(world, seen)
    }
  }
}
