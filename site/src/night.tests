// Tests that there's enough light to play by at night.
import shading { Vec2, vec2 }
import test_tabs { BrowserTab, TestColor, css, wait }
import ./draw/daylight { Daylight }
import ./draw/stage { to_ground }
import ./sim/land
import ./tests/helpers/pictures { colors_near, crown_colors, develop, is_blue }
import ./tests/helpers/tabs { layout, open_meadow }
import ./world { World }

with test_tabs

// These places have only grass, both in the first meadow and in the one that night falls on.
const bare_places: List<Vec2> = [vec2(-4, 4), vec2(-2, 60), vec2(48, 70), vec2(134, 72)]

fn grass_colors(tab: BrowserTab) -> List<TestColor> {
  bare_places.flat_map(at => colors_near(tab, layout.point_of(at), spacing: 3))
}

fn brightness(color: TestColor) -> Int { color.r + color.g + color.b }

// The colors that are well away from that of every blade of grass.
fn unlike(grass: [TestColor], colors: [TestColor]) -> List<TestColor> {
  colors.filter(color => grass.all(blade => {
    (color.r - blade.r).abs() + (color.g - blade.g).abs() + (color.b - blade.b).abs() > 30
  }))
}

test "night is darker than day, but the vine, flowers, brook and hedge stand out from the grass" {
  set_time_limit(20m)
  tab = open_meadow()
  develop(tab)
  by_day = grass_colors(tab).sum(brightness)
  wait(199.2s)
  develop(tab)

  var world = World()
  for _ in 0..800 { world.pass_time(0.25) }
  meadow = world.game.meadow
  expect Daylight.after(200.0).night == 1 and tab.count(css("#toolbar")) == 1

  grass = grass_colors(tab)
  expect by_day / 3 < grass.sum(brightness) < by_day * 3 / 4

  for coil in meadow.vine.coils[1..7] {
    path = meadow.vine.stems[coil.stem else panic("only the first coil has no stem")].path
    stem = colors_near(tab, layout.point_of(path[path.size / 2].inches()))
    expect unlike(grass, stem).count(color => color.r > color.g > color.b) > 8
  }

  for species in land.wildflowers {
    free = meadow.vine.hosts.filter(host => host.species == species and host.given() == 0)
    flower = free.min_by(host => host.at.y) else panic("the vine has spared some of each")
    expect unlike(grass, crown_colors(tab, layout.point_of(flower.at.inches()))).size > 10
  }

  across = List.filled_by(150, x => vec2(F32(x), 16))
  middle =
    across.min_by(at => meadow.brook.distance(at).to_int_clamped()) else panic("it isn't empty")
  expect unlike(grass, colors_near(tab, layout.point_of(middle) + to_ground)).count(is_blue) > 15

  bushes = List.filled_by(6, k => layout.point_of(vec2(163, F32(k) * 8)))
  expect unlike(grass, bushes.flat_map(point => colors_near(tab, point, spacing: 5))).size > 15
}
