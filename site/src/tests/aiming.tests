// Tests of where a tap lands, when it's on an orchid or near one: first with the shears, then with
// a seedling, and last with both, all over each orchid. "The ring" is always the one that's drawn.
import shading { Vec2, direction, vec2 }
import test_tabs { BrowserTab, css, wait }
import ../draw/sparks
import ../rules/host { Host, wildflowers }
import ../rules/spot { Spot }
import ../sim/game { Game, Refusal }
import ../sim/land
import ../ui/words
import ../world { World, playing }
import ./helpers/boxes { fit }
import ./helpers/games { aim_at, newest, orchid_ids, place_of }
import ./helpers/meadow_two {
  at_the_first_grip, orchid_at, orchid_id, pause_at_the_grip, paused_at,
}
import ./helpers/pictures { colors_near, develop, is_pale, reach_marks }
import ./helpers/pixels { pixel_of_place, pixel_of_point }
import ./helpers/tabs { click_place, layout, mouse_to_point, open_meadow, touch_place }
import ./helpers/worlds { click, open_world, point_at, stage_of }

// Some pixels on Meadow 2's orchid, and one that's off it.
const foot = vec2(437, 331)
const flower = vec2(437, 258)
const on_the_stem = vec2(414, 308)
const up_the_stem = vec2(385, 300)

// This place is less than 5.5 inches from it.
const near_orchid = orchid_at + vec2(2, 0.5)

fn cut_stems(world: World) -> Int {
  world.game.meadow.vine.stems.count(stem => not stem.is_whole())
}

test "a snip on a held orchid's foot, its flower or a stem in its ring frees it, by click or by X" {
  set_time_limit(2m)
  var world = paused_at(316)
  world.handle(:choose(:shears))
  expect world.game.meadow.vine.holds(orchid_id)
  pixel = each(foot, flower, on_the_stem)
  if each(false, true) {
    click(edit world, pixel)
  } else {
    point_at(edit world, pixel)
    world.handle(:use_tool)
  }

  vine = world.game.meadow.vine
  expect not vine.holds(orchid_id)
    and vine.hosts[orchid_id].sap == 300
    and world.game.supplies.snips == 9
}

test "a snip outside a held orchid's ring cuts one stem, and leaves it held" {
  var world = paused_at(316)
  world.handle(:choose(:shears))
  click(edit world, up_the_stem)
  expect cut_stems(world) == 1 and world.game.meadow.vine.holds(orchid_id)
}

test "a snip on a free orchid cuts only where it's tapped" {
  var world = paused_at(310)
  world.handle(:choose(:shears))
  expect click(edit world, flower) fails Refusal.nothing_there
  click(edit world, on_the_stem)
  expect cut_stems(world) == 1 and world.game.supplies.snips == 9
}

// How many of four points that are the shears' reach from a point are pale.
fn shears_marks(tab: BrowserTab, center: Vec2) -> Int {
  develop(tab)
  [1, 3, 5, 7].count(eighths => {
    colors_near(tab, center + direction(F32(eighths) * 0.785) * 2.6, spacing: 0.5).any(is_pale)
  })
}

test "on a held orchid's flower or foot, the shears' ring is round its coil, and a click frees it"
    with test_tabs {
  set_time_limit(20m)
  tab = open_meadow(level: 2)
  center = layout.point_of(orchid_at)
  pause_at_the_grip(tab)
  mouse_to_point(tab, center - vec2(9, 2))
  expect shears_marks(tab, center) < 2
  for offset in [vec2(0, 3.4), vec2(-3.7, -0.3), vec2(0, -8.4)] {
    mouse_to_point(tab, center + offset)
    expect shears_marks(tab, center) == 4
  }

  tab.pointer_down()
  tab.pointer_up()
  wait(400ms)
  expect tab.texts(css(".left")) == ["6", "9", "8"] and tab.count(css(".alarm")) == 0
}

test "a tussock that's tapped on an orchid's flower lands beside it" {
  var world = open_world(2)
  world.handle(:choose(:seedling(:tussock)))
  click(edit world, flower)
  expect newest(world.game).at.inches() == vec2(47, 18) and world.game.supplies.seedlings == 7
}

test "a clover that's tapped on an orchid's flower lands where it's tapped" {
  var world = open_world(2)
  world.handle(:choose(:seedling(:clover)))
  click(edit world, flower)
  expect (newest(world.game).at.inches() - orchid_at).length().to_fixed(1) == "8.5"
}

test "a tussock that's tapped just inside the ring, as it's drawn, lands beside the orchid" {
  var world = open_world(6)
  world.handle(:choose(:seedling(:tussock)))
  click(edit world, vec2(527.6, 261))
  expect (newest(world.game).at.inches() - vec2(67, 18)).length().to_fixed(1) == "6.0"
}

test "a tussock on the flower of an orchid with no room round it is refused" {
  var world = open_world(2)
  world.handle(:choose(:seedling(:thyme)))
  for side in [vec2(4, 4), vec2(-4, 4), vec2(-4, -4), vec2(4, -4)] {
    click(edit world, pixel_of_place(orchid_at + side, stage_of(world)))
  }

  // There's room for a seedling at the very top of the flower.
  top = flower - vec2(0, 12)
  world.handle(:choose(:seedling(:tussock)))
  point_at(edit world, top)
  expect world.plant_under_hand() == orchid_id
  expect click(edit world, top) fails Refusal.blocked(:neighbor)
  world.handle(:choose(:seedling(:thyme)))
  expect click(edit world, top) succeeds
}

fn to_hundredths(at: Vec2) -> Text { "{at.x.to_fixed(2)}, {at.y.to_fixed(2)}" }

test "a tussock that's too near to an orchid lands beside it, even from just outside its ring" {
  var world = open_world(3)
  (pixel, center) = (vec2(452, 510), vec2(57, 54))
  expect orchid_ids(world.game).map(id => place_of(world.game, id)) == [center]
  point_at(edit world, pixel)
  expect world.hand.at is some(at) and 5.3 < (at - center).length() < 5.4
  expect world.plant_under_hand() is not none
  expect seen_under_hand(world).is_empty()

  world.handle(:choose(:seedling(:clover)))
  expect click(edit world, pixel) fails Refusal.blocked(:neighbor)
  world.handle(:choose(:seedling(:tussock)))
  click(edit world, pixel)
  expect to_hundredths(newest(world.game).at.inches()) == "51.46, 51.70"
    and world.game.supplies.seedlings == 7
}

test "tussocks fill the room round an orchid by the brook, and then the tap's own place says why not" {
  var world = open_world(4)
  expect orchid_ids(world.game).any(id => place_of(world.game, id) == vec2(65, 30))
  world.handle(:choose(:seedling(:tussock)))
  for landing in ["67.30, 24.46", "65.00, 36.00", "60.76, 25.76", "59.46, 32.30"] {
    click(edit world, vec2(563, 348))
    expect to_hundredths(newest(world.game).at.inches()) == landing
  }

  expect click(edit world, vec2(563, 348)) fails Refusal.blocked(:brook)
  expect words.excuse(:blocked(:brook)) == "It's too wet there."
  expect click(edit world, vec2(543, 348)) fails Refusal.blocked(:neighbor)
  expect world.game.supplies.seedlings == 4
}

test "X inside an orchid's ring plants the tussock beside it, even while it's paused" {
  var world = World(earned: 2)
  world.handle(:toggle(:paused))
  world.handle(:choose(:seedling(:tussock)))
  point_at(edit world, pixel_of_place(orchid_at - vec2(0, 2), stage_of(world)))
  world.handle(:use_tool)
  expect world.game.meadow.vine.hosts.last()?.at.inches() == vec2(47, 18) and world.game.is_tended
}

test "a tussock that's tapped near an orchid lands six inches from it, and hides it" {
  var game = Game(2, 1)
  game.plant(:tussock, aim_at(near_orchid))
  expect newest(game) == Host(:tussock, Spot { x: 5254, y: 2630 }) and game.supplies.seedlings == 7
  for _ in 0..80 { game.step() }
  expect game.is_asleep and not game.meadow.air.wafts.any(waft => waft.species == :orchid)
}

test "any other seedling is refused there, and so is a tussock that's being moved" {
  var game = Game(2, 1)
  for species in wildflowers {
    expect game.plant(species, aim_at(near_orchid)) fails Refusal.blocked(:neighbor)
  }

  game.plant(:tussock, aim_at(vec2(2, 2)))
  expect game.transplant(game.meadow.sown, near_orchid) fails Refusal.blocked(:neighbor)
  expect game.supplies.seedlings == 7 and game.supplies.moves == 6
}

test "a tussock passes over the compass points that a daisy crowds" {
  var game = Game(2, 1)
  game.plant(:daisy, aim_at(vec2(53, 24)))
  game.plant(:tussock, aim_at(near_orchid))
  expect newest(game).at == Spot { x: 4930, y: 2954 }
}

test "with a daisy on each side of the orchid, the tap is refused" {
  var game = Game(2, 1)
  for side in [vec2(6, 0), vec2(0, 6), vec2(-6, 0), vec2(0, -6)] {
    game.plant(:daisy, aim_at(orchid_at + side))
  }

  expect game.plant(:tussock, aim_at(near_orchid)) fails Refusal.blocked(:neighbor)
  expect game.supplies.seedlings == 4
}

test "a tussock that's tapped 5.5 inches from an orchid goes right there, but not from any nearer" {
  var clear = Game(2, 1), near = Game(2, 1)
  clear.plant(:tussock, aim_at(orchid_at + vec2(5.5, 0)))
  near.plant(:tussock, aim_at(orchid_at + vec2(5.49, 0)))
  expect newest(clear).at == Spot { x: 5250, y: 2400 }
    and newest(near).at == Spot { x: 5300, y: 2400 }
}

test "a tap on the orchid's very foot plants a tussock, even while the vine holds it" {
  var game = if each(false, true) { at_the_first_grip() } else { Game(2, 1) }
  game.plant(:tussock, aim_at(orchid_at))
  expect ((newest(game).at.inches() - orchid_at).length() - 6).abs() < 0.01
}

// How far a tap is from the nearest of an orchid's sixteen compass points that has room. It's a
// model of where a tussock lands, so it's worked out by angles, apart from the game's own code.
fn least_distance(game: Game, center: Vec2, tap: Vec2) -> F32? {
  var least: F32? = none
  for k in 0..16 {
    angle = F32(k) * 22.5 * 0.017453292
    at = center + vec2(angle.cos(), angle.sin()) * 6
    is_crowded = game.meadow.vine.hosts.any(host => (host.at.inches() - at).length() < 5.5)
    if is_crowded or game.meadow.brook.distance(at) < 3 { continue }
    least = min(least else 99, (at - tap).length())
  }

  least
}

test "in any meadow, a first tap within 5.5 inches hides an orchid, and later ones fill the room" (
  seed: u32,
  bearing: u8,
  reach: u8,
) {
  set_time_limit(5m)
  fresh = Game(7, seed)
  for id in orchid_ids(fresh) {
    var game = copy fresh
    center = place_of(game, id)
    tap = center + direction(F32(bearing)) * (F32(reach) / 256 * 5.5)
    while least_distance(game, center, tap) is some(least) {
      game.plant(:tussock, aim_at(tap))
      at = newest(game).at.inches()
      expect ((at - center).length() - 6).abs() < 0.01
        and ((at - tap).length() - least).abs() < 0.01
    }

    expect game.supplies.seedlings < 8
    excuse: land.Obstacle = if game.meadow.brook.distance(tap) < 3 { :brook } else { :neighbor }
    expect game.plant(:tussock, aim_at(tap)) fails Refusal.blocked(excuse)
    for _ in 0..4 { game.step() }
    expect not game.meadow.air.wafts.any(waft => waft.host == id and waft.born > 0)
  }
}

test "inside an orchid's ring, a tussock's reach shows where a tap then plants it" with test_tabs {
  set_time_limit(20m)
  tab = open_meadow(level: 2)
  (aim, landing) = (vec2(49, 24.5), vec2(52.54, 26.3))
  tab.click("Pause")
  tab.click("Clover")
  click_place(tab, aim)
  expect tab.is_visible("That's too close to another plant.")
  expect reach_marks(tab, landing) == 0

  tab.click("Tussock")
  mouse_to_point(tab, layout.point_of(aim))
  expect reach_marks(tab, landing) == 3

  // There's no reach round the pointer. On its other sides, the two plants' rings are pale too.
  expect not colors_near(tab, layout.point_of(aim + vec2(0, 8)), spacing: 0.5).any(is_pale)
  click_place(tab, aim)
  expect tab.texts(css(".left")) == ["6", "10", "7"]

  // Its reach shows round the place where it stands, when it's pointed at.
  tab.click("Fan")
  mouse_to_point(tab, layout.point_of(landing))
  expect reach_marks(tab, landing) == 3
  expect tab.texts(css(".note h3")) == ["Tussock Deschampsia cespitosa"]
}

test "on an orchid's flower, a tussock's reach shows beside the orchid" with test_tabs {
  set_time_limit(20m)
  tab = open_meadow(level: 2)
  tab.press("9")
  mouse_to_point(tab, layout.point_of(orchid_at) - vec2(0, 8.4))
  expect reach_marks(tab, vec2(47, 18)) == 3
}

test "on the smallest phone, a finger on the orchid plants a tussock" with test_tabs {
  set_time_limit(20m)
  tab = open_meadow(level: 2)
  stage = fit(tab, 320, 568)
  tab.tap("Tussock")
  touch_place(tab, stage, orchid_at)
  expect tab.texts(css(".left")) == ["6", "10", "7"]
}

// The orchids that the player sees under the hand, going by the rings that are drawn and the note.
fn seen_under_hand(world: World) -> List<Size> {
  stage = stage_of(world)
  point = stage.point_of(world.hand.at else panic("it's pointing"))
  drawn = sparks.of_orchids(world.game.meadow, stage)
  orchid_ids(world.game).filter(id => {
    center = stage.point_of(place_of(world.game, id))
    ring =
      drawn.first_where(spark => spark.is_ring and spark.center == center) else panic("has one")
    world.plant_under_hand() == id or (point - center).length() < ring.radius
  })
}

fn expect_snip(take world: World, seen: [Size]) {
  var model = copy world.game
  held = seen.first_where(id => model.meadow.vine.holds(id))
  at = held.map(id => place_of(model, id)) else world.hand.at else return
  _ = model.snip(aim_at(at)) catch :nothing_there {}
  world.handle(:choose(:shears))
  _ = world.handle(:use_tool) catch :nothing_there {}
  expect world.game.meadow.vine == model.meadow.vine and world.game.supplies == model.supplies
  if held is some(id) { expect not world.game.meadow.vine.holds(id) }
}

fn expect_tussock(take world: World, seen: [Size]) {
  var model = copy world.game
  tap = world.hand.at else return
  world.handle(:choose(:seedling(:tussock)))
  _ = world.handle(:use_tool) catch :blocked(_) {}
  if seen.is_empty() {
    _ = model.plant(:tussock, aim_at(tap)) catch :blocked(_) {}
    expect world.game.meadow.vine == model.meadow.vine
    return
  }

  at = newest(world.game).at.inches()
  expect seen.any(id => {
    center = place_of(model, id)
    least = least_distance(model, center, tap) else return false
    ((at - center).length() - 6).abs() < 0.01 and ((at - tap).length() - least).abs() < 0.01
  })
}

// A spiral that covers an orchid and the grass round it, and then each side of its ring's edge.
const offsets = List.filled_by(150, k => {
  direction(F32(k) * 2.4) * if k < 90 { F32(k).sqrt() * 1.8 } else { 5.45 + F32(k % 2) * 0.1 }
})

test "wherever an orchid is seen a tap is on it, and anywhere else it's just where it's tapped" {
  set_time_limit(5m)
  var game = Game(7, each(1..=4))
  game.wake()
  while not orchid_ids(game).any(id => game.meadow.vine.holds(id)) and game.ending is none {
    game.step()
  }

  expect game.ending is none
  (width, height) = each((1280, 720), (320, 568))
  var world = playing(game)
  world.resize(width, height)
  stage = stage_of(world)
  for id in orchid_ids(game) {
    for offset in offsets {
      point = stage.point_of(place_of(game, id)) + offset
      point_at(edit world, pixel_of_point(point, stage))
      seen = seen_under_hand(world)
      expect_snip(world, seen)
      expect_tussock(world, seen)
    }
  }
}
