// Tests of how a level is earned, and of which meadow comes next.
import shading { vec2 }
import test_tabs { css, wait }
import ../sim/game { Game, Refusal }
import ../sim/land
import ../world { World, seeded }
import ./helpers/games { Move, aim_at, first_game, make, run }
import ./helpers/pictures { colors_near, develop, is_white }
import ./helpers/tabs { host_point, level_after_reload, open_meadow, press_keys, win_on_page }
import ./helpers/worlds {
  after_the_last_sip, easy_world, fan_to_the_end, pass, watch_to_the_end, win,
}

test "any tool that's used tends the meadow, but waiting or being refused doesn't" {
  var game = Game(1, 1)
  run(edit game, 5)
  expect game.plant(:thyme, aim_at(land.start)) fails Refusal.blocked(:neighbor)
  expect not game.is_tended
  make(
    edit game,
    each(Move.fan(9, 9, 1, 1), Move.plant(:thyme, 3, 3), Move.move(20, 3, 3), Move.snip(0)),
  )
  expect game.is_tended
}

test "the arrow keys alone can win the very first meadow, which leads to Meadow 2" {
  var world = World()
  win(edit world)
  world.handle(:move_on)
  expect world.game.level == 2
}

test "trying a meadow again doesn't give up the level that it earned" {
  var world = World()
  win(edit world)
  world.handle(:retry)
  expect world.game.level == 1
  world.handle(:move_on)
  expect world.game.level == 2
}

test "a replay leads to Meadow 2, whether it's lost or won" {
  var world = World()
  win(edit world)
  world.handle(:retry)
  if each(false, true) {
    win(edit world)
  } else {
    watch_to_the_end(edit world)
    expect world.game.ending?.verdict == :smothered
  }

  world.handle(:move_on)
  expect world.game.level == 2
}

test "starting over opens the very first meadow, and the next has to be earned again" {
  var world = World(earned: 5)
  world.handle(:move_on)
  expect world.game.level == 5
  world.handle(:start_over)
  expect world.game.meadow.vine == World().game.meadow.vine
  world.handle(:move_on)
  expect world.game.level == 1
}

test "a crossing that was only watched doesn't lead to a harder meadow" {
  var world = easy_world()
  watch_to_the_end(edit world)
  expect world.game.ending?.verdict == :crossed
  if each(false, true) { world.handle(:move_on) } else { pass(edit world, 17) }
  expect world.game.ending is none and world.game.level == 1
}

test "hurrying a crossing, or fanning once it's over, is still only watching" {
  var world = easy_world()
  world.handle(:toggle(:hurried))
  watch_to_the_end(edit world)
  world.handle(:point(vec2(0.5, 0.5)))
  world.handle(:press)
  pass(edit world, 30)
  expect world.game.ending?.verdict == :crossed and not world.game.meadow.breeze.gusts.is_empty()
  world.handle(:move_on)
  expect world.game.level == 1
}

// The vine gets across this meadow with no help.
test "waking doesn't make a crossing the player's own, but work that's done beforehand does" {
  var world = seeded(2, 18)
  work = each("none", "plant", "fan")
  world.handle(:choose(:seedling(:tussock)))
  if work == "plant" {
    for _ in 0..20 { world.handle(:nudge(vec2(-1, -1))) }
    world.handle(:use_tool)
  }

  if work == "fan" { world.handle(:blow(vec2(0, 0.001))) }
  watch_to_the_end(edit world)
  expect world.game.ending?.verdict == :crossed
    and world.earned == if work == "none" { 2 } else { 3 }
}

test "a crossing earns no level if an orchid dies as it ends, but does if that has 1 sap left" {
  (lost, won) = (after_the_last_sip(true), after_the_last_sip(false))
  expect lost.game.ending?.verdict == :orchid_died and lost.earned == 2
  expect won.game.meadow.vine.hosts[3].sap == 1 and won.earned == 3
}

test "a meadow that's lost, or left unfinished, leads to another of the same level" (
  is_lost: Bool,
) {
  var world = World()
  pass(edit world, 3)
  world.handle(:blow(vec2(0, 1)))
  if is_lost { watch_to_the_end(edit world) }
  expect world.game.ending?.verdict == if is_lost { some(:smothered) } else { none }
  world.handle(:move_on)
  expect world.game.level == 1 and world.game.meadow.brook != World().game.meadow.brook
}

test "with nobody playing, one meadow follows another" {
  var world = World()
  world.handle(:point(vec2(0.5, 0.5)))
  watch_to_the_end(edit world)
  pass(edit world, 15)
  expect world.game.ending is not none
  pass(edit world, 2)
  expect world.game.ending is none and world.game.level == 1
  expect world.game.meadow.brook != World().game.meadow.brook
}

test "a player's meadow waits for them, and can be tried again" {
  var world = World()
  world.handle(:choose(:shears))
  watch_to_the_end(edit world)
  pass(edit world, 30)
  expect world.game.ending is not none and world.hand.tool == :fan
  world.handle(:retry)
  expect world.game.meadow.vine == World().game.meadow.vine and world.hand.tool == :fan
}

type Play = fanned | watched | left_running | abandoned

// Each round is a game, and whether it's then tried again.
test "a new meadow is always of the highest level earned, however the games before it went" (
  is_easy: Bool,
  rounds: [(Play, Bool); 3],
) {
  set_time_limit(10m)
  var world = if is_easy { easy_world() } else { World() }
  var earned = 1
  for (play, is_retried) in rounds {
    level = world.game.level
    match play {
      :fanned => fan_to_the_end(edit world)
      :watched | :left_running => watch_to_the_end(edit world)
      :abandoned => {}
    }

    if play == :fanned and world.game.ending?.verdict == :crossed { earned = level + 1 }
    if play == :left_running { pass(edit world, 17) }
    world.handle(if is_retried { :retry } else { :move_on })
    expect world.game.level == if is_retried { level } else { earned }
  }
}

test "a vine that's fanned across the meadow earns stars, blooms, and opens the next meadow"
    with test_tabs {
  set_time_limit(20m)
  tab = open_meadow()
  win_on_page(tab)
  wait(3s)
  develop(tab)
  expect tab.is_visible("The vine has reached the hedge") and tab.count(css(".earned")) > 0
  expect colors_near(tab, host_point(first_game(), 0)).count(is_white) > 5
  tab.click("Next meadow")
  wait(400ms)
  expect tab.is_visible("Meadow 2")

  // That one waits, until G wakes it and ends a pause.
  wait(60s)
  expect tab.texts(css(".ledger b")) == ["0", "0", "0"] and tab.is_visible("Wake the vine")
  expect tab.has_text(css(".advice"), "Protect each orchid by planting a tussock")
  expect tab.has_text(css(".advice"), "tap inside the orchid's ring")
  press_keys(tab, "p")
  expect tab.attribute("Pause", "aria-pressed") == "true"
  tab.press("g")
  wait(1s)
  expect tab.attribute("Pause", "aria-pressed") == "false" and not tab.is_visible("Wake the vine")
  expect tab.texts(css(".ledger b"))[0] != "0"
}

test "a replay that's lost still offers the next meadow" with test_tabs {
  set_time_limit(20m)
  tab = open_meadow()
  win_on_page(tab)
  tab.click("Try again")
  tab.press("h")
  wait(40s)
  expect tab.is_visible("The meadow is smothered") and tab.is_visible("Meadow 1")
  tab.click("Next meadow")
  wait(400ms)
  expect tab.is_visible("Meadow 2")
}

test "a crossing that was only watched offers another meadow, and not the next" with test_tabs {
  set_time_limit(20m)
  tab = open_meadow()
  wait(1s)

  // N opens another Meadow 1, which the vine gets across with no help.
  tab.press("n")

  // The arrows are no help while it's paused.
  wait(3s)
  tab.press("p")
  for _ in 0..60 { tab.press("left") }
  tab.press("p")
  tab.press("h")
  wait(45s)
  expect tab.is_visible("The vine has reached the hedge")
  tab.click("Another meadow")
  wait(400ms)
  expect tab.is_visible("Meadow 1") and tab.is_visible("0%")
  expect level_after_reload(tab) == "Meadow 1"
}
