// Tests of what's in the picture, by day and by night.
import shading { Vec2, vec2 }
import test_tabs { BrowserTab, TestColor, css, wait }
import ../draw/butterflies
import ../draw/daylight { Daylight }
import ../draw/stage { Stage, to_ground }
import ../rules/host { Species, wildflowers }
import ../world { World }
import ./helpers/games { first_game }
import ./helpers/pictures {
  color_at_point, colors_near, crown_colors, develop, is_blue, is_brown, is_green, is_lemon,
  is_orange, is_pink, is_violet, is_white,
}
import ./helpers/tabs { host_point, layout, open_meadow }

with test_tabs

test "there's sky above, blades of grass below, and water where the brook is" {
  set_time_limit(20m)
  tab = open_meadow()
  develop(tab)
  expect colors_near(tab, vec2(0, -61), spacing: 4).any(is_blue)

  grass = colors_near(tab, layout.point_of(vec2(0, 70)))
  greens = grass.map(color => color.g).sorted()
  expect grass.all(is_green) and greens[24] - greens[0] > 20

  brook = first_game().meadow.brook
  across = List.filled_by(150, x => vec2(F32(x), 76))
  middle = across.min_by(at => brook.distance(at).to_int_clamped()) else panic("it isn't empty")
  expect is_blue(color_at_point(tab, layout.point_of(middle) + to_ground))
}

test "each kind of flower blooms in its own color, the hedge is in blossom, and butterflies visit" {
  set_time_limit(20m)
  tab = open_meadow()
  wait(200ms)
  tab.press("p")
  develop(tab)
  game = first_game()
  kinds: List<Species> = [:clover, :thyme, :daisy, :cornflower, :nettle]
  crowns = kinds.map(kind => {
    host = game.meadow.vine.hosts.find_where(host => host.species == kind) else panic("it has all")
    crown_colors(tab, host_point(game, host))
  })

  expect crowns[0].count(is_pink) > 2 and crowns[1].count(is_violet) > 2
  expect crowns[2].count(is_white) > 2 and crowns[3].count(is_blue) > 2
  expect crowns[4].count(color => is_green(color) and color.g > 150) > 10

  hedge = List.filled_by(4, k => layout.point_of(vec2(161, F32(k) * 14)))
  expect hedge.flat_map(point => colors_near(tab, point, spacing: 7)).count(color => color.b > 140)
    > 2

  brimstones =
    [2, 5, 8].map(k => butterflies.flight(k, game.meadow, Stage { ..layout, time: 0.2 }).point)
  expect brimstones.count(point => colors_near(tab, point, spacing: 2).any(is_lemon)) >= 2
}

test "the vine is drawn along its stems and round its hosts, and a drained plant turns brown" {
  set_time_limit(20m)
  tab = open_meadow()
  wait(75s)
  develop(tab)
  game = first_game(ticks: 740)
  for coil in game.meadow.vine.coils[..4] {
    expect colors_near(tab, host_point(game, coil.host)).any(is_orange)
    path = game.meadow.vine.stems[coil.stem else continue].path
    expect colors_near(tab, layout.point_of(path[path.size / 2].inches())).any(is_orange)
  }

  expect not colors_near(tab, layout.point_of(vec2(130, 40)), spacing: 3).any(is_orange)
  expect game.meadow.vine.hosts[0].is_drained()
  dead = colors_near(tab, host_point(game, 0) + vec2(-2, 1.5), spacing: 2)
  expect dead.count(is_brown) > 12
}

test "scent trails downwind of a thyme, and a tip shines and points the way to its plant" {
  set_time_limit(20m)
  tab = open_meadow()
  wait(3s)
  develop(tab)
  game = first_game(ticks: 32)
  thyme = game.meadow.vine.hosts.filter(host => host.species == :thyme).min_by(host => host.at.y)
  plume = game.meadow.air.wafts.filter(
    waft => game.meadow.vine.hosts[waft.host] == thyme and 20 < waft.age < 40
  )
  misted = plume.flat_map(waft => colors_near(tab, layout.point_of(waft.at), spacing: 2))
  expect misted.count(color => color.b > color.g) > misted.size / 4

  tip = game.meadow.tips[0]
  point = layout.point_of(game.meadow.vine.stems[tip.stem].end().inches())
  expect colors_near(tab, point, spacing: 2).any(color => color.r > 240 and color.g > 200)
  plant = host_point(game, tip.quarry else panic("the first patch is just upwind"))
  expect List
      .filled_by(25, k => color_at_point(tab, point.mix(plant, 0.2 + F32(k) * 0.012)))
      .count(color => color.r > 180)
    > 2
}

// These places have only grass, both in the first meadow and in the one that night falls on.
const bare_places: List<Vec2> = [vec2(-4, 4), vec2(-2, 60), vec2(48, 70), vec2(134, 72)]

fn grass_colors(tab: BrowserTab) -> List<TestColor> {
  bare_places.flat_map(at => colors_near(tab, layout.point_of(at), spacing: 3))
}

fn brightness(color: TestColor) -> Int { color.r + color.g + color.b }

// The colors that are well away from that of every blade of grass.
fn unlike(grass: [TestColor], colors: [TestColor]) -> List<TestColor> {
  colors.filter(color => grass.all(blade => {
    (color.r - blade.r).abs() + (color.g - blade.g).abs() + (color.b - blade.b).abs() > 30
  }))
}

test "night is darker than day, but the vine, flowers, brook and hedge stand out from the grass" {
  set_time_limit(20m)
  tab = open_meadow()
  develop(tab)
  by_day = grass_colors(tab).sum(brightness)
  wait(199.2s)
  develop(tab)

  var world = World()
  for _ in 0..800 { world.pass_time(0.25) }
  meadow = world.game.meadow
  expect Daylight.after(200.0).night == 1 and tab.count(css("#toolbar")) == 1

  grass = grass_colors(tab)
  expect by_day / 3 < grass.sum(brightness) < by_day * 3 / 4

  for coil in meadow.vine.coils[1..7] {
    path = meadow.vine.stems[coil.stem else panic("only the first coil has no stem")].path
    stem = colors_near(tab, layout.point_of(path[path.size / 2].inches()))
    expect unlike(grass, stem).count(color => color.r > color.g > color.b) > 8
  }

  for species in wildflowers {
    free = meadow.vine.hosts.filter(host => host.species == species and host.given() == 0)
    flower = free.min_by(host => host.at.y) else panic("the vine has spared some of each")
    expect unlike(grass, crown_colors(tab, layout.point_of(flower.at.inches()))).size > 10
  }

  across = List.filled_by(150, x => vec2(F32(x), 16))
  middle =
    across.min_by(at => meadow.brook.distance(at).to_int_clamped()) else panic("it isn't empty")
  expect unlike(grass, colors_near(tab, layout.point_of(middle) + to_ground)).count(is_blue) > 15

  bushes = List.filled_by(6, k => layout.point_of(vec2(163, F32(k) * 8)))
  expect unlike(grass, bushes.flat_map(point => colors_near(tab, point, spacing: 5))).size > 15
}
