import ./tests/helpers/pixels { pixel_of_place }
import ./tests/helpers/worlds {
  after_the_last_sip, click, easy_world, fan_to_the_end, pass, stage_of, watch_to_the_end, win,
}

// A world in which the player is in the middle of a game.
pub fn playing(game: Game) -> World {
  World { game, earned: game.level, is_attended: true, is_waiting: true }
}

// A world that has just opened by itself, on any of a level's meadows.
pub fn seeded(level: Size, seed: Int) -> World {
  World { game: Game(level, seed), earned: level, seed }
}

pub fn window_of(world: World) -> Vec2 { world.pixels }

test "with nobody playing, one meadow follows another" {
  var world = World()
  world.handle(:point(vec2(0.5, 0.5)))
  watch_to_the_end(edit world)
  pass(edit world, 15)
  expect world.game.ending is not none
  pass(edit world, 2)
  expect world.game.ending is none and world.game.level == 1
  expect world.game.meadow.brook != World().game.meadow.brook
}

test "a player's meadow waits for them, and can be tried again" {
  var world = World()
  world.handle(:choose(:shears))
  watch_to_the_end(edit world)
  pass(edit world, 30)
  expect world.game.ending is not none and world.hand.tool == :fan
  world.handle(:retry)
  expect world.game.meadow.vine == World().game.meadow.vine and world.hand.tool == :fan
}

test "the arrow keys alone can win the first meadow, which leads to the second" {
  var world = World()
  win(edit world)
  world.handle(:move_on)
  expect world.game.level == 2
}

test "trying a meadow again doesn't give up the level that it earned" {
  var world = World()
  win(edit world)
  world.handle(:retry)
  expect world.game.level == 1
  world.handle(:move_on)
  expect world.game.level == 2
}

test "a replay leads to the second meadow, whether it's lost or won" {
  var world = World()
  win(edit world)
  world.handle(:retry)
  if each(false, true) {
    win(edit world)
  } else {
    watch_to_the_end(edit world)
    expect world.game.ending?.verdict == :smothered
  }

  world.handle(:move_on)
  expect world.game.level == 2
}

test "starting over opens the very first meadow, and the next has to be earned again" {
  var world = World(earned: 5)
  world.handle(:move_on)
  expect world.game.level == 5
  world.handle(:start_over)
  expect world.game.meadow.vine == World().game.meadow.vine
  world.handle(:move_on)
  expect world.game.level == 1
}

test "a crossing that was only watched doesn't lead to a harder meadow" {
  var world = easy_world()
  watch_to_the_end(edit world)
  expect world.game.ending?.verdict == :crossed
  if each(false, true) { world.handle(:move_on) } else { pass(edit world, 17) }
  expect world.game.ending is none and world.game.level == 1
}

test "hurrying a crossing, or fanning once it's over, is still only watching" {
  var world = easy_world()
  world.handle(:toggle(:hurried))
  watch_to_the_end(edit world)
  world.handle(:point(vec2(0.5, 0.5)))
  world.handle(:press)
  pass(edit world, 30)
  expect world.game.ending?.verdict == :crossed and not world.game.meadow.breeze.gusts.is_empty()
  world.handle(:move_on)
  expect world.game.level == 1
}

test "a meadow that's lost, or left unfinished, leads to another of the same level" (
  is_lost: Bool,
) {
  var world = World()
  pass(edit world, 3)
  world.handle(:blow(vec2(0, 1)))
  if is_lost { watch_to_the_end(edit world) }
  expect world.game.ending?.verdict == if is_lost { some(:smothered) } else { none }
  world.handle(:move_on)
  expect world.game.level == 1 and world.game.meadow.brook != World().game.meadow.brook
}

type Play = fanned | watched | left_running | abandoned

// Each round is a game, and whether it's then tried again.
test "a new meadow is always of the highest level earned, however the games before it went" (
  is_easy: Bool,
  rounds: [(Play, Bool); 3],
) {
  set_time_limit(10m)
  var world = if is_easy { easy_world() } else { World() }
  var earned = 1
  for (play, is_retried) in rounds {
    level = world.game.level
    match play {
      :fanned => fan_to_the_end(edit world)
      :watched | :left_running => watch_to_the_end(edit world)
      :abandoned => {}
    }

    if play == :fanned and world.game.ending?.verdict == :crossed { earned = level + 1 }
    if play == :left_running { pass(edit world, 17) }
    world.handle(if is_retried { :retry } else { :move_on })
    expect world.game.level == if is_retried { level } else { earned }
  }
}

// Changes if any joint of any stem does.
fn fingerprint(game: Game) -> Int {
  game.meadow.vine.stems.sum(stem => stem.path.sum(joint => joint.x * 7 + joint.y))
}

// These figures are from before there were orchids, tussocks or a sleeping vine.
test "the first meadow sets off at once, and the left arrow wins it just as it always did" {
  var world = World()
  world.pass_time(0.5)
  expect world.game.meadow.vine.ledger().taken == 10
  win(edit world)
  expect world.game.ending?.tick == 960 and fingerprint(world.game) == 263_666_585
}

test "other meadows of the first level grow the vines that they always did" {
  vines = [2, 3, 4].map(seed => {
    var game = Game(1, seed)
    game.plant(:thyme, vec2(14, 46))
    var world = playing(game)
    watch_to_the_end(edit world)
    fingerprint(world.game)
  })

  expect vines == [260_937_410, 279_662_084, 226_013_292]
}

test "trying again puts the orchids in the same places" {
  var world = World(earned: each(2, 4, 9))
  world.handle(:move_on)
  sown = world.game.meadow.vine.hosts
  world.handle(:wake)
  pass(edit world, 5)
  world.handle(:retry)
  expect world.game.meadow.vine.hosts == sown and sown.any(host => host.species == :orchid)
}

test "a crossing earns no level if an orchid dies as it ends, but does if that has 1 sap left" {
  (lost, won) = (after_the_last_sip(true), after_the_last_sip(false))
  expect lost.game.ending?.verdict == :orchid_died and lost.earned == 2
  expect won.game.meadow.vine.hosts[3].sap == 1 and won.earned == 3
}

fn sap_taken(world: World) -> Int { world.game.meadow.vine.ledger().taken }

test "a meadow that's asked for waits while its scent drifts, and waking it ends a pause" {
  var world = World(earned: 2)
  if each(false, true) { pass(edit world, 15) }
  world.handle(each(Input.move_on, Input.retry))
  pass(edit world, 60)
  expect sap_taken(world) == 0 and world.game.meadow.vine.stems.is_empty()
  expect world.game.meadow.air.wafts.size > 500
  expect world.game.meadow.air.wafts.all(waft => waft.born > 500)

  world.handle(:toggle(:paused))
  world.handle(:wake)
  pass(edit world, 1)
  expect world.pace == :steady and sap_taken(world) > 0 and not world.game.is_tended
}

test "waking leaves a hurry alone, and does nothing to a vine that's awake" {
  var world = World(earned: 2)
  world.handle(:toggle(:hurried))
  world.handle(:wake)
  expect world.pace == :hurried
  world.handle(:toggle(:paused))
  world.handle(:wake)
  expect world.pace == :paused
}

test "a meadow that opened by itself wakes after ten seconds, even if it's pointed at" {
  var world = World(earned: 2)
  if each(false, true) {
    // A key that does nothing was pressed in the meadow before, which was otherwise left alone.
    pass(edit world, 11)
    world.handle(:stay)
    brook = world.game.meadow.brook
    while world.game.meadow.brook == brook { world.pass_time(0.25) }
  }

  world.handle(:point(vec2(0.5, 0.5)))
  world.handle(:let_go)
  pass(edit world, 9)
  expect sap_taken(world) == 0
  pass(edit world, 2)
  expect sap_taken(world) > 0 and not world.game.is_tended
}

test "any press keeps a meadow that opened by itself waiting" {
  var world = World(earned: 2)
  pass(edit world, 2)
  world.handle(each(Input.choose(:fan), Input.stay, Input.press, Input.toggle(:hurried)))
  pass(edit world, 60)
  expect world.game.is_asleep and sap_taken(world) == 0
}

// The vine gets across this meadow with no help.
test "waking doesn't make a crossing the player's own, but work that's done beforehand does" {
  var world = seeded(2, 18)
  work = each("none", "plant", "fan")
  world.handle(:choose(:seedling(:tussock)))
  if work == "plant" {
    for _ in 0..20 { world.handle(:nudge(vec2(-1, -1))) }
    world.handle(:use_tool)
  }

  if work == "fan" { world.handle(:blow(vec2(0, 0.001))) }
  watch_to_the_end(edit world)
  expect world.game.ending?.verdict == :crossed
    and world.earned == if work == "none" { 2 } else { 3 }
}

// These figures are from before a snip could free an orchid.
test "in the first meadow, snips at the feet of held plants leave the vines that they always did" {
  set_time_limit(2m)
  vines = [1, 2, 3].map(seed => {
    var game = Game(1, seed)
    game.plant(:tussock, vec2(2, 46))
    var world = playing(game)
    world.handle(:choose(:shears))
    for _ in 0..6 {
      pass(edit world, 9)
      vine = world.game.meadow.vine
      foot = vine.hosts[vine.coils[vine.coils.size - 1].host].at.inches()
      _ = click(edit world, pixel_of_place(foot, stage_of(world))) catch _ { continue }
    }

    watch_to_the_end(edit world)
    (world.game.supplies.snips, fingerprint(world.game))
  })

  expect vines == [(4, 306_901_564), (4, 291_746_056), (4, 272_124_716)]
}
