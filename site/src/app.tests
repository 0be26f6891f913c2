import shading { vec2 }
import test_tabs { BrowserTab, css, wait }
import ./draw/butterflies
import ./draw/stage { Stage, to_ground }
import ./rules/host { Species }
import ./sim/land
import ./tests/helpers/games { first_game }
import ./tests/helpers/pictures {
  color_at_pixel, color_at_point, colors_near, crown_colors, develop, is_blue, is_brown, is_green,
  is_lemon, is_orange, is_pink, is_violet, is_white,
}
import ./tests/helpers/pixels { pixel_of_place, stage_in }
import ./tests/helpers/tabs { host_point, layout, mouse_to_point, open_meadow }

with test_tabs

test "there's sky above, blades of grass below, and water where the brook is" {
  set_time_limit(20m)
  tab = open_meadow()
  develop(tab)
  expect colors_near(tab, vec2(0, -61), spacing: 4).any(is_blue)

  grass = colors_near(tab, layout.point_of(vec2(0, 70)))
  greens = grass.map(color => color.g).sorted()
  expect grass.all(is_green) and greens[24] - greens[0] > 20

  brook = first_game().meadow.brook
  across = List.filled_by(150, x => vec2(F32(x), 76))
  middle = across.min_by(at => brook.distance(at).to_int_clamped()) else panic("it isn't empty")
  expect is_blue(color_at_point(tab, layout.point_of(middle) + to_ground))
}

test "each kind of flower blooms in its own color, the hedge is in blossom, and butterflies visit" {
  set_time_limit(20m)
  tab = open_meadow()
  wait(200ms)
  tab.press("p")
  develop(tab)
  game = first_game()
  kinds: List<Species> = [:clover, :thyme, :daisy, :cornflower, :nettle]
  crowns = kinds.map(kind => {
    host = game.meadow.vine.hosts.find_where(host => host.species == kind) else panic("it has all")
    crown_colors(tab, host_point(game, host))
  })

  expect crowns[0].count(is_pink) > 2 and crowns[1].count(is_violet) > 2
  expect crowns[2].count(is_white) > 2 and crowns[3].count(is_blue) > 2
  expect crowns[4].count(color => is_green(color) and color.g > 150) > 10

  hedge = List.filled_by(4, k => layout.point_of(vec2(161, F32(k) * 14)))
  expect hedge.flat_map(point => colors_near(tab, point, spacing: 7)).count(color => color.b > 140)
    > 2

  brimstones =
    [2, 5, 8].map(k => butterflies.flight(k, game.meadow, Stage { ..layout, time: 0.2 }).point)
  expect brimstones.count(point => colors_near(tab, point, spacing: 2).any(is_lemon)) >= 2
}

test "the vine is drawn along its stems and round its hosts, and a drained plant turns brown" {
  set_time_limit(20m)
  tab = open_meadow()
  wait(75s)
  develop(tab)
  game = first_game(ticks: 740)
  for coil in game.meadow.vine.coils[..4] {
    expect colors_near(tab, host_point(game, coil.host)).any(is_orange)
    path = game.meadow.vine.stems[coil.stem else continue].path
    expect colors_near(tab, layout.point_of(path[path.size / 2].inches())).any(is_orange)
  }

  expect not colors_near(tab, layout.point_of(vec2(130, 40)), spacing: 3).any(is_orange)
  expect game.meadow.vine.hosts[0].is_drained()
  dead = colors_near(tab, host_point(game, 0) + vec2(-2, 1.5), spacing: 2)
  expect dead.count(is_brown) > 12
}

test "scent trails downwind of a thyme, and a tip shines and points the way to its plant" {
  set_time_limit(20m)
  tab = open_meadow()
  wait(3s)
  develop(tab)
  game = first_game(ticks: 32)
  thyme = game.meadow.vine.hosts.filter(host => host.species == :thyme).min_by(host => host.at.y)
  plume = game.meadow.air.wafts.filter(
    waft => game.meadow.vine.hosts[waft.host] == thyme and 20 < waft.age < 40
  )
  misted = plume.flat_map(waft => colors_near(tab, layout.point_of(waft.at), spacing: 2))
  expect misted.count(color => color.b > color.g) > misted.size / 4

  tip = game.meadow.tips[0]
  point = layout.point_of(game.meadow.vine.stems[tip.stem].end().inches())
  expect colors_near(tab, point, spacing: 2).any(color => color.r > 240 and color.g > 200)
  plant = host_point(game, tip.quarry else panic("the first patch is just upwind"))
  expect List
      .filled_by(25, k => color_at_point(tab, point.mix(plant, 0.2 + F32(k) * 0.012)))
      .count(color => color.r > 180)
    > 2
}

test "the panels follow a neglected meadow to its end, and it can be tried again" {
  set_time_limit(20m)
  tab = open_meadow()
  wait(1s)
  tab.click("Hurry")
  wait(25s)
  tab.click("Pause")
  wait(1s)

  // The page's figures are those of the same game, at whichever tick it has paused on.
  shown = tab.texts(css(".tally b"))
  var game = first_game(ticks: 740)
  while game.meadow.vine.ledger().spent.with_commas() != shown[4] and game.meadow.tick < 780 {
    game.step()
  }

  ledger = game.meadow.vine.ledger()
  dead = game.meadow.vine.hosts.count(host => host.sap == 0)
  percent = (game.progress() * 100).to_int_clamped()
  expect shown[..2] == ["{percent}%", "{dead} of 20"] and dead > 0
  expect shown[2..] == [ledger.taken, ledger.stored, ledger.spent].map(sap => sap.with_commas())

  tab.click("Hurry")
  wait(15s)
  expect tab.is_visible("The meadow is smothered") and tab.is_visible("20 of 20")
  tab.click("Try again")
  wait(1s)
  expect not tab.is_visible("The meadow is smothered") and tab.is_visible("0 of 20")
}

test "left alone, the first meadow tangles, drains its first nettle, and is smothered" {
  set_time_limit(20m)
  tab = open_meadow()
  tab.resize(1280, 720)
  wait(45s)
  expect tab.has_text(css(".advice"), "Lead the dodder to the hedge")
  wait(25s)
  expect tab.has_text(css(".advice"), "It's getting tangled.")
  tab.point_at(css("canvas"), 178.0, 410.0)
  wait(400ms)
  expect tab.texts(css(".note h3 span")) == ["Nettle"]
  expect tab.is_visible("Drained. It has nothing more to give.")

  wait(25s)
  expect tab.has_text(css(".advice"), "The meadow is dying.")
  wait(5s)
  expect tab.is_visible("The meadow is smothered")
  expect tab.texts(css(".ledger")) == ["24,451 sap taken = 635 stored + 23,816 in stem"]
}

test "pointing at a plant shows a note on it, and the meadow waits while the guide is open" {
  set_time_limit(20m)
  tab = open_meadow()
  wait(1s)
  game = first_game()
  clover =
    game.meadow.vine.hosts.find_where(host => host.species == :clover) else panic("it has all")
  mouse_to_point(tab, host_point(game, clover))
  wait(400ms)
  expect tab.texts(css(".note h3")) == ["Clover Trifolium pratense"]
  expect tab.is_visible("Free, with 620 sap and a scent of 60.")
  mouse_to_point(tab, host_point(game, 0))
  wait(400ms)
  expect tab.has_text(css(".note"), "In the vine's grip")

  tab.click("Guide")
  ledger = tab.texts(css(".ledger"))
  wait(5s)
  expect tab.count(css(".hosts h3")) == 6 and tab.texts(css(".ledger")) == ledger
  expect tab.has_text(
    css(".guide"),
    "a third of the number that the meadow began with, rounded down",
  )
  expect tab.is_visible(
    "Every drained flower counts, including your seedlings and the vine's first host."
  )
  tab.click("Back to the meadow")
  wait(5s)
  expect tab.texts(css(".ledger")) != ledger
}

test "on a phone, the vine starts at the bottom, clear of the tools" {
  set_time_limit(20m)
  tab = open_meadow()
  tab.resize(390, 800)
  wait(1s)
  develop(tab)
  start = pixel_of_place(land.start, stage_in(vec2(390, 800)))
  coil = List.filled_by(9, k => color_at_pixel(tab, start + vec2(0, F32(k - 4))))
  expect coil.any(is_orange) and start.y > 600
  tools = tab.bounding_box(css("main > footer"))
  expect tools.y > F64(start.y) + 10.0 and tools.y + tools.height <= 800.0
}

// If a seedling can't go just above the tools, then the meadow ends before they begin.
fn expect_meadow_above_tools(tab: BrowserTab, width: Int, height: Int) {
  // The last message mustn't be taken for the next.
  tab.resize(width, height)
  wait(4s)
  expect tab.count(css(".toast")) == 0
  tab.press("4")
  tab.point_at(css("canvas"), F64(width / 2), tab.bounding_box(css("main > footer")).y - 1.5)
  tab.pointer_down()
  tab.pointer_up()
  wait(400ms)
  expect tab.is_visible("That's outside the meadow.")
}

test "on a short phone, the tools don't hide the vine's first host" {
  set_time_limit(20m)
  expect_meadow_above_tools(open_meadow(), 375, 600)
}

test "the tools are clear of the meadow in windows of every shape" {
  set_time_limit(20m)
  tab = open_meadow()
  for width in [320, 390, 568, 700, 950] {
    for height in [320, 480, 660] { expect_meadow_above_tools(tab, width, height) }
  }
}
