// Tests of cutting stems. freeing.tests has what a snip does to an orchid.
import shading { vec2 }
import test_tabs { css, wait }
import ../sim/game { Game, Refusal }
import ../sim/land
import ./helpers/games { aim_at, first_game, run }
import ./helpers/pictures { colors_near, develop, is_orange, is_pale }
import ./helpers/tabs { click_place, layout, open_meadow }

test "a snip stops a tip, and a snip at nothing is free" {
  var game = Game(1, 1)
  run(edit game, 5)
  expect game.snip(aim_at(vec2(2, 2))) fails Refusal.nothing_there
  game.snip(aim_at(game.meadow.vine.stems[0].path[5].inches()))
  stem = game.meadow.vine.stems[0]
  run(edit game, 2)
  expect stem.cut_at == 5 and game.meadow.vine.stems[0] == stem and game.supplies.snips == 9
}

test "a snip in a tangle cuts every stem that it reaches, where it's closest, and no other" {
  set_time_limit(2m)
  var tangled = Game(1, 1)
  run(edit tangled, 40)
  expect tangled.meadow.tips.size > 5
  for aimed_at in tangled.meadow.vine.stems {
    at = aimed_at.path[aimed_at.path.size / 2].inches() + vec2(0, 2.5)
    var game = copy tangled
    game.snip(aim_at(at))
    for id, stem in tangled.meadow.vine.stems {
      distances = stem.path.map(joint => (joint.inches() - at).length())
      if game.meadow.vine.stems[id].cut_at is some(cut) {
        expect distances[cut] < 2.6 and distances.all(distance => distance >= distances[cut])
      } else {
        expect distances.all(distance => distance >= 2.6)
      }
    }

    expect game.meadow.tips
      == tangled.meadow.tips.filter(tip => game.meadow.vine.stems[tip.stem].is_whole())
  }
}

test "there are ten snips, and a stem that's already cut doesn't use one up" {
  var game = Game(1, 1)
  run(edit game, 5)
  joint = game.meadow.vine.stems[0].end().inches()
  game.snip(aim_at(joint))
  expect game.snip(aim_at(joint)) fails Refusal.nothing_there
  for _ in 0..9 {
    while game.meadow.tips.is_empty() { game.step() }
    game.snip(aim_at(land.start))
  }

  expect game.snip(aim_at(land.start)) fails Refusal.used_up
}

test "a snip at the foot of the first nettle cuts its stem, but the coil stays on and buds again" {
  var game = Game(1, 1)
  run(edit game, 5)
  expect game.meadow.vine.stems.size == 1
  game.snip(aim_at(land.start))
  expect not game.meadow.vine.stems[0].is_whole() and game.meadow.vine.holds(0)
  expect game.snip(aim_at(land.start)) fails Refusal.nothing_there
  run(edit game, 4)
  expect game.meadow.tips.map(tip => game.meadow.vine.stems[tip.stem].coil) == [0]
}

test "the shears show their reach, and leave a gap in the stem" with test_tabs {
  set_time_limit(20m)
  tab = open_meadow()
  wait(6s)
  tab.press("p")
  tab.press("3")
  joint = first_game(ticks: 55).meadow.vine.stems[0].path[5].inches()
  develop(tab)
  expect colors_near(tab, layout.point_of(joint)).any(is_orange)

  click_place(tab, joint)
  develop(tab)
  expect tab.texts(css(".left")) == ["6", "9", "8"]
  expect not colors_near(tab, layout.point_of(joint), spacing: 0.5).any(is_orange)
  expect colors_near(tab, layout.point_of(joint) + vec2(0, 2.6), spacing: 0.6).any(is_pale)
}
