// Tests of the fan: a tap, a drag, and the keys.
import shading { direction, vec2 }
import test_tabs { css, wait }
import ../world { Pace, World, window_of }
import ./helpers/pictures { color_at_point, develop, is_pale }
import ./helpers/tabs { mouse_to_point, open_meadow }
import ./helpers/worlds {
  Tenths, click, drag, easy_world, open_world, pass, point_at, stage_of, watch_to_the_end,
}

const grass = vec2(640, 600)
const from_hedge = vec2(-1.4, 0)

test "a click between two ticks sends one gust from the hedge, and makes the crossing the player's" {
  var world = open_world(1)
  click(edit world, grass)
  world.pass_time(0.5)
  expect world.game.meadow.breeze.gusts.map(gust => gust.velocity) == [from_hedge]
  expect world.game.is_tended
}

test "a press that's held still through two ticks sends two gusts" {
  var world = open_world(1)
  point_at(edit world, grass)
  world.handle(:press)
  world.pass_time(0.25)
  world.handle(:lift(true))
  expect world.game.meadow.breeze.gusts.map(gust => gust.velocity) == [from_hedge, from_hedge]
}

test "while it's paused no click sends a gust, and none blows afterward" {
  var world = open_world(1)
  world.handle(:toggle(:paused))
  point_at(edit world, grass)
  world.handle(:press)
  if each(false, true) { world.pass_time(0.25) }
  world.handle(:lift(true))
  world.handle(:toggle(:paused))
  world.pass_time(0.5)
  expect world.game.meadow.breeze.gusts.is_empty() and not world.game.is_tended
}

type Frames = Int where 0 <= it <= 15

// A finger that taps can slip by a few pixels.
test "any tap with the fan blows once for each tick that it lasts, or else once from the hedge" (
  pace: Pace,
  is_tall: Bool,
  is_asleep: Bool,
  before: Frames,
  held: Frames,
  slip: (i8, i8),
) {
  set_time_limit(2m)
  var world = open_world(if is_asleep { 2 } else { 1 })
  if is_tall { world.resize(320, 568) }
  world.pass_time(F32(before) / 60)
  world.handle(:toggle(pace))
  pressed_at = world.game.meadow.tick
  pixel = window_of(world) * vec2(0.5, 0.8)
  point_at(edit world, pixel)
  world.handle(:press)
  point_at(edit world, pixel + vec2(F32(slip.0), F32(slip.1)) / 16)
  for _ in 0..held { world.pass_time(1.0 / 60) }
  world.handle(:lift(true))

  (gusts, ticks) = (world.game.meadow.breeze.gusts, world.game.meadow.tick - pressed_at)
  expect gusts.size == if pace == :paused { 0 } else { max(ticks, 1) }
  expect world.game.is_tended == (pace != :paused)
  if ticks == 0 { expect gusts.all(gust => gust.velocity == from_hedge) }
}

// The vine gets across the meadow that N opens with no help.
test "on the page, one quick tap with the fan earns the next meadow" with test_tabs {
  set_time_limit(20m)
  tab = open_meadow()
  wait(1s)
  tab.press("n")
  tab.finger_down(css("canvas"), 700.0, 380.0)
  tab.finger_up()
  tab.press("h")
  wait(45s)
  expect tab.is_visible("The vine has reached the hedge") and tab.is_visible("Next meadow")
}

test "a slow drag to the right blows to the right, even in a hurry" {
  var world = World()
  world.handle(:toggle(:hurried))
  window = window_of(world)
  expect drag(edit world, window / 2, window * vec2(0.12, 0), frames: 120) is none
  gusts = world.game.meadow.breeze.gusts
  expect gusts.size > 20 and gusts.all(gust => gust.velocity.x > 0)
}

test "a flick that's over within one tick still blows" {
  var world = World()
  window = window_of(world)
  expect drag(edit world, window / 2, window * vec2(0.2, 0), frames: 4) is none
  expect world.game.meadow.breeze.gusts.map(gust => gust.velocity) == [vec2(9, 0)]
}

test "any drag ends up blowing the way that it went, and none blows while it's paused" (
  pace: Pace,
  has_shears: Bool,
  is_tall: Bool,
  bearing: u8,
  length: Tenths,
  frames: u8,
  into_tick: Tenths,
) {
  set_time_limit(2m)
  var world = World()
  if is_tall { world.resize(400, 800) }
  world.pass_time(F32(into_tick) / 100)
  world.handle(:toggle(pace))
  if has_shears { world.handle(:choose(:shears)) }
  across = direction(F32(bearing)) * (0.02 + F32(length) * 0.02) * window_of(world)
  expect drag(edit world, window_of(world) / 2, across, frames: Int(frames) / 2 + 1) is none

  gusts = world.game.meadow.breeze.gusts
  expect gusts.is_empty() == (pace == :paused) and world.game.is_tended == (pace != :paused)
  expect gusts.all(gust => gust.velocity.length() > 1)
  blown = stage_of(world).turn((gusts.last() else return).velocity).normalize_or_zero()
  expect blown.dot(across.normalize_or_zero()) > 0.98
}

test "dragging sends pale streaks of wind across the grass" with test_tabs {
  set_time_limit(20m)
  tab = open_meadow()
  across = List.filled_by(90, k => vec2(-86 + F32(k) * 0.25, -28))
  develop(tab)
  expect not across.any(point => is_pale(color_at_point(tab, point)))

  mouse_to_point(tab, vec2(-75, -40))
  tab.pointer_down()
  mouse_to_point(tab, vec2(-75, -34))
  wait(2s)
  develop(tab)
  expect across.count(point => is_pale(color_at_point(tab, point))) > 2
}

test "an arrow key blows the way that it points on the screen" (is_tall: Bool) {
  var world = World()
  if is_tall { world.resize(400, 800) }
  pass(edit world, 3)
  world.handle(:blow(vec2(0, 1)))
  expect world.game.meadow.breeze.gusts.map(gust => gust.velocity)
    == [if is_tall { vec2(-9, 0) } else { vec2(0, 9) }]
}

test "the arrow keys blow over a sleeping vine" {
  var world = World(earned: 2)
  world.handle(:blow(vec2(-1, 0)))
  expect world.game.meadow.breeze.gusts.map(gust => (gust.from, gust.velocity))
    == [(vec2(19, 40), vec2(-9, 0))]
  expect world.game.is_tended and world.game.is_asleep
}

test "arrows that are pressed while it's paused leave a crossing just as if it were watched" {
  var world = easy_world(), watched = easy_world()
  pass(edit world, 3)
  world.handle(:toggle(:paused))
  for _ in 0..60 { world.handle(:blow(vec2(-1, 0))) }
  world.handle(:toggle(:paused))
  expect world.game.meadow.breeze.gusts.size == 0

  watch_to_the_end(edit world)
  watch_to_the_end(edit watched)
  expect world.game.meadow.vine == watched.game.meadow.vine
  expect world.game.ending?.verdict == :crossed and not world.game.is_tended
}

test "the keys fan wherever the hand is, the way that it's moved on the screen" (is_tall: Bool) {
  var world = World()
  if is_tall { world.resize(400, 800) }
  for _ in 0..6 { world.handle(:nudge(vec2(0, -1))) }
  world.handle(:use_tool)
  world.handle(:nudge(vec2(1, 0)))
  pass(edit world, 1)
  world.handle(:use_tool)
  gusts = world.game.meadow.breeze.gusts
  expect gusts.last()?.from == if is_tall { vec2(17, 42) } else { vec2(9, 30) }
  expect gusts.last()?.velocity == if is_tall { vec2(0, 1.4) } else { vec2(1.4, 0) }
  pass(edit world, 4)
  expect world.game.meadow.breeze.gusts.is_empty()
}
