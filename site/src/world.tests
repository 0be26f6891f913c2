import shading { direction }
import ./sim/game { Refusal }
import ./tests/helpers/games { place_of }
import ./tests/helpers/meadow_two { orchid_id }
import ./tests/helpers/pixels { pixel_of_place }
import ./tests/helpers/worlds {
  after_the_last_sip, click, drag, easy_world, fan_to_the_end, pass, point_at, stage_of,
  watch_to_the_end, win,
}

// A world in which the player is in the middle of a game.
pub fn playing(game: Game) -> World {
  World { game, earned: game.level, is_attended: true, is_waiting: true }
}

// A world that has just opened by itself, on any of a level's meadows.
pub fn seeded(level: Size, seed: Int) -> World {
  World { game: Game(level, seed), earned: level, seed }
}

pub fn window_of(world: World) -> Vec2 { world.pixels }

test "time stops while it's paused, and runs three times as fast when it's hurried" {
  var world = World()
  world.handle(:toggle(:paused))
  pass(edit world, 2)
  expect world.game.meadow.tick == 0
  world.handle(:toggle(:hurried))
  pass(edit world, 2)
  expect 59 <= world.game.meadow.tick <= 60
  world.handle(:toggle(:hurried))
  expect world.pace == :steady
}

test "an arrow key blows the way that it points on the screen" (is_tall: Bool) {
  var world = World()
  if is_tall { world.resize(400, 800) }
  pass(edit world, 3)
  world.handle(:blow(vec2(0, 1)))
  expect world.game.meadow.breeze.gusts.map(gust => gust.velocity)
    == [if is_tall { vec2(-9, 0) } else { vec2(0, 9) }]
}

test "a slow drag to the right blows to the right, even in a hurry" {
  var world = World()
  world.handle(:toggle(:hurried))
  window = window_of(world)
  expect drag(edit world, window / 2, window * vec2(0.12, 0), frames: 120) is none
  gusts = world.game.meadow.breeze.gusts
  expect gusts.size > 20 and gusts.all(gust => gust.velocity.x > 0)
}

test "a flick that's over within one tick still blows" {
  var world = World()
  window = window_of(world)
  expect drag(edit world, window / 2, window * vec2(0.2, 0), frames: 4) is none
  expect world.game.meadow.breeze.gusts.map(gust => gust.velocity) == [vec2(9, 0)]
}

type Tenths = Int where 0 <= it <= 9

test "any drag ends up blowing the way that it went, and none blows while it's paused" (
  pace: Pace,
  has_shears: Bool,
  is_tall: Bool,
  bearing: u8,
  length: Tenths,
  frames: u8,
  into_tick: Tenths,
) {
  set_time_limit(2m)
  var world = World()
  if is_tall { world.resize(400, 800) }
  world.pass_time(F32(into_tick) / 100)
  world.handle(:toggle(pace))
  if has_shears { world.handle(:choose(:shears)) }
  across = direction(F32(bearing)) * (0.02 + F32(length) * 0.02) * window_of(world)
  expect drag(edit world, window_of(world) / 2, across, frames: Int(frames) / 2 + 1) is none

  gusts = world.game.meadow.breeze.gusts
  expect gusts.is_empty() == (pace == :paused) and world.game.is_tended == (pace != :paused)
  expect gusts.all(gust => gust.velocity.length() > 1)
  blown = stage_of(world).turn((gusts.last() else return).velocity).normalize_or_zero()
  expect blown.dot(across.normalize_or_zero()) > 0.98
}

test "the keys fan wherever the hand is, the way that it's moved on the screen" (is_tall: Bool) {
  var world = World()
  if is_tall { world.resize(400, 800) }
  for _ in 0..6 { world.handle(:nudge(vec2(0, -1))) }
  world.handle(:use_tool)
  world.handle(:nudge(vec2(1, 0)))
  pass(edit world, 1)
  world.handle(:use_tool)
  gusts = world.game.meadow.breeze.gusts
  expect gusts.last()?.from == if is_tall { vec2(17, 42) } else { vec2(9, 30) }
  expect gusts.last()?.velocity == if is_tall { vec2(0, 1.4) } else { vec2(1.4, 0) }
  pass(edit world, 4)
  expect world.game.meadow.breeze.gusts.is_empty()
}

test "the keys can't lose the hand off the edge of the meadow" {
  var world = World()
  for _ in 0..100 { world.handle(:nudge(vec2(1, -1))) }
  expect world.hand.at == vec2(156, 0)
}

test "with nobody playing, one meadow follows another" {
  var world = World()
  world.handle(:point(vec2(0.5, 0.5)))
  watch_to_the_end(edit world)
  pass(edit world, 15)
  expect world.game.ending is not none
  pass(edit world, 2)
  expect world.game.ending is none and world.game.level == 1
  expect world.game.meadow.brook != World().game.meadow.brook
}

test "a player's meadow waits for them, and can be tried again" {
  var world = World()
  world.handle(:choose(:shears))
  watch_to_the_end(edit world)
  pass(edit world, 30)
  expect world.game.ending is not none and world.hand.tool == :fan
  world.handle(:retry)
  expect world.game.meadow.vine == World().game.meadow.vine and world.hand.tool == :fan
}

test "the arrow keys alone can win the first meadow, which leads to the second" {
  var world = World()
  win(edit world)
  world.handle(:move_on)
  expect world.game.level == 2
}

test "trying a meadow again doesn't give up the level that it earned" {
  var world = World()
  win(edit world)
  world.handle(:retry)
  expect world.game.level == 1
  world.handle(:move_on)
  expect world.game.level == 2
}

test "a replay leads to the second meadow, whether it's lost or won" {
  var world = World()
  win(edit world)
  world.handle(:retry)
  if each(false, true) {
    win(edit world)
  } else {
    watch_to_the_end(edit world)
    expect world.game.ending?.verdict == :smothered
  }

  world.handle(:move_on)
  expect world.game.level == 2
}

test "starting over opens the very first meadow, and the next has to be earned again" {
  var world = World(earned: 5)
  world.handle(:move_on)
  expect world.game.level == 5
  world.handle(:start_over)
  expect world.game.meadow.vine == World().game.meadow.vine
  world.handle(:move_on)
  expect world.game.level == 1
}

test "a crossing that was only watched doesn't lead to a harder meadow" {
  var world = easy_world()
  watch_to_the_end(edit world)
  expect world.game.ending?.verdict == :crossed
  if each(false, true) { world.handle(:move_on) } else { pass(edit world, 17) }
  expect world.game.ending is none and world.game.level == 1
}

test "hurrying a crossing, or fanning once it's over, is still only watching" {
  var world = easy_world()
  world.handle(:toggle(:hurried))
  watch_to_the_end(edit world)
  world.handle(:point(vec2(0.5, 0.5)))
  world.handle(:press)
  pass(edit world, 30)
  expect world.game.ending?.verdict == :crossed and not world.game.meadow.breeze.gusts.is_empty()
  world.handle(:move_on)
  expect world.game.level == 1
}

test "arrows that are pressed while it's paused leave a crossing just as if it were watched" {
  var world = easy_world(), watched = easy_world()
  pass(edit world, 3)
  world.handle(:toggle(:paused))
  for _ in 0..60 { world.handle(:blow(vec2(-1, 0))) }
  world.handle(:toggle(:paused))
  expect world.game.meadow.breeze.gusts.size == 0

  watch_to_the_end(edit world)
  watch_to_the_end(edit watched)
  expect world.game.meadow.vine == watched.game.meadow.vine
  expect world.game.ending?.verdict == :crossed and not world.game.is_tended
}

test "a meadow that's lost, or left unfinished, leads to another of the same level" (
  is_lost: Bool,
) {
  var world = World()
  pass(edit world, 3)
  world.handle(:blow(vec2(0, 1)))
  if is_lost { watch_to_the_end(edit world) }
  expect world.game.ending?.verdict == if is_lost { some(:smothered) } else { none }
  world.handle(:move_on)
  expect world.game.level == 1 and world.game.meadow.brook != World().game.meadow.brook
}

type Play = fanned | watched | left_running | abandoned

// Each round is a game, and whether it's then tried again.
test "a new meadow is always of the highest level earned, however the games before it went" (
  is_easy: Bool,
  rounds: [(Play, Bool); 3],
) {
  set_time_limit(10m)
  var world = if is_easy { easy_world() } else { World() }
  var earned = 1
  for (play, is_retried) in rounds {
    level = world.game.level
    match play {
      :fanned => fan_to_the_end(edit world)
      :watched | :left_running => watch_to_the_end(edit world)
      :abandoned => {}
    }

    if play == :fanned and world.game.ending?.verdict == :crossed { earned = level + 1 }
    if play == :left_running { pass(edit world, 17) }
    world.handle(if is_retried { :retry } else { :move_on })
    expect world.game.level == if is_retried { level } else { earned }
  }
}

type Step =
  | point(i8, i8)
  | press
  | drag
  | lift(Bool)
  | let_go
  | nudge(u8)
  | use_tool
  | choose(Tool)
  | toggle(Pace)
  | blow(u8)
  | wake
  | stay
  | retry
  | move_on
  | start_over
  | resize(u8, u8)
  | wait(Tenths)

fn take_step(edit world: World, step: Step) {
  input: Input = match step {
    :point(x, y) => :point(vec2(0.5, 0.5) + vec2(F32(x), F32(y)) / 200)
    :press => :press
    :drag => :drag
    :lift(is_tap) => :lift(is_tap)
    :let_go => :let_go
    :nudge(bearing) => :nudge(direction(F32(bearing)))
    :use_tool => :use_tool
    :choose(tool) => :choose(tool)
    :toggle(pace) => :toggle(pace)
    :blow(bearing) => :blow(direction(F32(bearing)))
    :wake => :wake
    :stay => :stay
    :retry => :retry
    :move_on => :move_on
    :start_over => :start_over
    :resize(width, height) => return world.resize(Int(width) * 10, Int(height) * 10)
    :wait(tenths) => return world.pass_time(F32(tenths) / 10)
  }

  world.handle(input)
}

test "input in any order never panics, and a refusal leaves the game as it was" (
  steps: List<Step>,
  has_orchids: Bool,
) {
  set_time_limit(2m)
  var world = World(earned: if has_orchids { 6 } else { 1 })
  for step in steps {
    before = world.game
    _ = take_step(edit world, step) catch _ {
      expect world.game.meadow.vine == before.meadow.vine and world.game.supplies == before.supplies
    }

    if world.plant_under_hand() is some(host) { expect host < world.game.meadow.vine.hosts.size }
  }
}

// Every reason that there is to refuse a press.
type Reason = Refusal where it is not :blocked(_) | :nothing_there

// The trowel is on a plant that it can't pick up.
fn about_to_be_refused(reason: Reason) -> World {
  var world = if reason == :game_over { after_the_last_sip(true) } else { World(earned: 2) }
  if reason == :used_up {
    var game = copy world.game
    for k in 0..6 { game.transplant(20, vec2(2, F32(k))) }
    world = playing(game)
  }

  host = match reason {
    :deep_rooted => 1
    :needs_fungus => orchid_id
    :used_up => 20
    else => 0
  }

  world.handle(:choose(:trowel))
  point_at(edit world, pixel_of_place(place_of(world.game, host), stage_of(world)))
  world
}

// The keys, the clock and a second finger can all get in before the pointer is next pressed.
test "after a press that's refused, a game goes just as if the pointer had only hovered" (
  reason: Reason,
  steps: List<Step>,
  is_tap: Bool,
) {
  set_time_limit(5m)
  var pressed = about_to_be_refused(reason), hovered = copy pressed
  expect pressed.handle(:press) fails reason
  hovered.handle(:stay)
  last_steps: List<Step> = [:point(0, 0), :drag, :point(9, 9), :wait(2), :lift(is_tap)]
  for step in steps + last_steps {
    if step is :press { continue }
    _ = take_step(edit pressed, step) catch _ { expect step is :use_tool }
    if step is not :drag | :lift(_) {
      _ = take_step(edit hovered, step) catch _ {}
    }

    (game, model) = (pressed.game, hovered.game)
    expect game.meadow.breeze.gusts == model.meadow.breeze.gusts
    expect game.meadow.vine == model.meadow.vine
    expect game.supplies == model.supplies and game.is_tended == model.is_tended
  }
}

// Changes if any joint of any stem does.
fn fingerprint(game: Game) -> Int {
  game.meadow.vine.stems.sum(stem => stem.path.sum(joint => joint.x * 7 + joint.y))
}

// These figures are from before there were orchids, tussocks or a sleeping vine.
test "the first meadow sets off at once, and the left arrow wins it just as it always did" {
  var world = World()
  world.pass_time(0.5)
  expect world.game.meadow.vine.ledger().taken == 10
  win(edit world)
  expect world.game.ending?.tick == 960 and fingerprint(world.game) == 263_666_585
}

test "other meadows of the first level grow the vines that they always did" {
  vines = [2, 3, 4].map(seed => {
    var game = Game(1, seed)
    game.plant(:thyme, vec2(14, 46))
    var world = playing(game)
    watch_to_the_end(edit world)
    fingerprint(world.game)
  })

  expect vines == [260_937_410, 279_662_084, 226_013_292]
}

test "trying again puts the orchids in the same places" {
  var world = World(earned: each(2, 4, 9))
  world.handle(:move_on)
  sown = world.game.meadow.vine.hosts
  world.handle(:wake)
  pass(edit world, 5)
  world.handle(:retry)
  expect world.game.meadow.vine.hosts == sown and sown.any(host => host.species == :orchid)
}

test "a crossing earns no level if an orchid dies as it ends, but does if that has 1 sap left" {
  (lost, won) = (after_the_last_sip(true), after_the_last_sip(false))
  expect lost.game.ending?.verdict == :orchid_died and lost.earned == 2
  expect won.game.meadow.vine.hosts[3].sap == 1 and won.earned == 3
}

fn sap_taken(world: World) -> Int { world.game.meadow.vine.ledger().taken }

test "a meadow that's asked for waits while its scent drifts, and waking it ends a pause" {
  var world = World(earned: 2)
  if each(false, true) { pass(edit world, 15) }
  world.handle(each(Input.move_on, Input.retry))
  pass(edit world, 60)
  expect sap_taken(world) == 0 and world.game.meadow.vine.stems.is_empty()
  expect world.game.meadow.air.wafts.size > 500
  expect world.game.meadow.air.wafts.all(waft => waft.born > 500)

  world.handle(:toggle(:paused))
  world.handle(:wake)
  pass(edit world, 1)
  expect world.pace == :steady and sap_taken(world) > 0 and not world.game.is_tended
}

test "waking leaves a hurry alone, and does nothing to a vine that's awake" {
  var world = World(earned: 2)
  world.handle(:toggle(:hurried))
  world.handle(:wake)
  expect world.pace == :hurried
  world.handle(:toggle(:paused))
  world.handle(:wake)
  expect world.pace == :paused
}

test "a meadow that opened by itself wakes after ten seconds, even if it's pointed at" {
  var world = World(earned: 2)
  if each(false, true) {
    // A key that does nothing was pressed in the meadow before, which was otherwise left alone.
    pass(edit world, 11)
    world.handle(:stay)
    brook = world.game.meadow.brook
    while world.game.meadow.brook == brook { world.pass_time(0.25) }
  }

  world.handle(:point(vec2(0.5, 0.5)))
  world.handle(:let_go)
  pass(edit world, 9)
  expect sap_taken(world) == 0
  pass(edit world, 2)
  expect sap_taken(world) > 0 and not world.game.is_tended
}

test "any press keeps a meadow that opened by itself waiting" {
  var world = World(earned: 2)
  pass(edit world, 2)
  world.handle(each(Input.choose(:fan), Input.stay, Input.press, Input.toggle(:hurried)))
  pass(edit world, 60)
  expect world.game.is_asleep and sap_taken(world) == 0
}

// The vine gets across this meadow with no help.
test "waking doesn't make a crossing the player's own, but work that's done beforehand does" {
  var world = seeded(2, 18)
  work = each("none", "plant", "fan")
  world.handle(:choose(:seedling(:tussock)))
  if work == "plant" {
    for _ in 0..20 { world.handle(:nudge(vec2(-1, -1))) }
    world.handle(:use_tool)
  }

  if work == "fan" { world.handle(:blow(vec2(0, 0.001))) }
  watch_to_the_end(edit world)
  expect world.game.ending?.verdict == :crossed
    and world.earned == if work == "none" { 2 } else { 3 }
}

test "the arrow keys blow over a sleeping vine" {
  var world = World(earned: 2)
  world.handle(:blow(vec2(-1, 0)))
  expect world.game.meadow.breeze.gusts.map(gust => (gust.from, gust.velocity))
    == [(vec2(19, 40), vec2(-9, 0))]
  expect world.game.is_tended and world.game.is_asleep
}

// These figures are from before a snip could free an orchid.
test "in the first meadow, snips at the feet of held plants leave the vines that they always did" {
  set_time_limit(2m)
  vines = [1, 2, 3].map(seed => {
    var game = Game(1, seed)
    game.plant(:tussock, vec2(2, 46))
    var world = playing(game)
    world.handle(:choose(:shears))
    for _ in 0..6 {
      pass(edit world, 9)
      vine = world.game.meadow.vine
      foot = vine.hosts[vine.coils[vine.coils.size - 1].host].at.inches()
      _ = click(edit world, pixel_of_place(foot, stage_of(world))) catch _ { continue }
    }

    watch_to_the_end(edit world)
    (world.game.supplies.snips, fingerprint(world.game))
  })

  expect vines == [(4, 306_901_564), (4, 291_746_056), (4, 272_124_716)]
}
