// Tests of where orchids stand, and of what the page shows of one.
import shading { Vec2, vec2 }
import test_tabs { BrowserTab, TestColor, becomes_true, css, wait }
import ../draw/daylight { Daylight }
import ../draw/stage { Stage }
import ../sim/game { Game, Refusal }
import ../world { World, first_seed }
import ./helpers/boxes { fit }
import ./helpers/games { orchid_ids, places_beside }
import ./helpers/meadow_two { orchid_at, orchid_id }
import ./helpers/pictures { color_at_pixel, develop, red_around }
import ./helpers/pixels { pixel_of_place }
import ./helpers/tabs { open_meadow }
import ./helpers/worlds { pass }

test "each level has its orchids, in the vine's way, and each has room for a seedling beside it" (
  seed: u32,
) {
  set_time_limit(5m)
  (level, count) = each((1, 0), (2, 1), (3, 1), (4, 2), (5, 2), (6, 3), (7, 3), (9, 3))
  game = Game(level, seed)
  hosts = game.meadow.vine.hosts
  expect orchid_ids(game).size == count and game.fatal == (hosts.size - 11) / 3
  for id in orchid_ids(game) {
    at = hosts[id].at.inches()
    expect hosts[id].sap == 300 and 45 <= at.x <= 130 and 18 <= at.y <= 76 - 18
    expect game.meadow.brook.distance(at) >= 3 and not places_beside(game, id).is_empty()
    for other_id, other in hosts {
      distance = (other.at.inches() - at).length()
      expect other_id == id or distance >= if other.species == :orchid { 20 } else { 5.5 }
    }
  }
}

test "a flower isn't sown so near to an orchid that rounding its place would crowd it" {
  game = Game(5, 142_467_606)
  hosts = game.meadow.vine.hosts
  for id in orchid_ids(game) {
    expect hosts.count(other => (other.at.inches() - hosts[id].at.inches()).length() < 5.5) == 1
  }
}

test "trying again puts the orchids in the same places" {
  var world = World(earned: each(2, 4, 9))
  world.handle(:move_on)
  sown = world.game.meadow.vine.hosts
  world.handle(:wake)
  pass(edit world, 5)
  world.handle(:retry)
  expect world.game.meadow.vine.hosts == sown and sown.any(host => host.species == :orchid)
}

test "an orchid can't be moved" {
  var game = Game(2, 1)
  expect game.transplant(orchid_id, vec2(2, 2)) fails Refusal.needs_fungus
  expect game.meadow.vine == Game(2, 1).meadow.vine and game.supplies.moves == 6
}

fn is_orchid_pink(color: TestColor) -> Bool {
  color.r > 225 and color.b > 215 and color.g < color.b - 25
}

// How many pixels are an orchid's bright pink, in the column above the place where a plant stands.
fn pink_above(tab: BrowserTab, stage: Stage, at: Vec2) -> Int {
  foot = pixel_of_place(at, stage)
  List
    .filled_by(60, k => color_at_pixel(tab, foot + vec2(F32(k % 3 - 1), -F32(k / 3 + 6))))
    .count(is_orchid_pink)
}

test "on a phone, by day and at full night, an orchid can be told from the clover and the thyme"
    with test_tabs {
  set_time_limit(20m)
  tab = open_meadow(level: 2)
  stage = fit(tab, 375, 600)
  game = Game(2, first_seed)
  others = game.meadow.vine.hosts.filter(host => host.species is :clover | :thyme)
  expect Daylight.after(205.0).night == 1 and others.size > 10
  for is_night in [false, true] {
    if is_night {
      tab.press("h")
      wait(70s)
    }

    develop(tab)
    expect pink_above(tab, stage, orchid_at) > 25
    expect others.all(host => pink_above(tab, stage, host.at.inches()) < 5)
  }
}

test "an orchid that's gripped is marked and warned of, and its death ends the game"
    with test_tabs {
  set_time_limit(20m)
  tab = open_meadow(level: 2)
  expect red_around(tab, orchid_at) == 0 and tab.count(css(".alarm")) == 0
  tab.press("g")
  expect becomes_true(60s, () => tab.has_text(css(".advice"), "The vine has hold of an orchid!"))
  expect red_around(tab, orchid_at) > 10 and tab.count(css(".alarm")) == 1
  wait(40s)
  expect tab.is_visible("An orchid has died") and tab.is_visible("Another meadow")
  expect tab.has_text(css(".outcome"), "The vine killed") and tab.count(css(".stars")) == 0
  expect red_around(tab, orchid_at) > 10
}
