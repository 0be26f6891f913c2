// Tests of a click or a tap with the fan.
import shading { vec2 }
import test_tabs { css, wait }
import ./tests/helpers/tabs { open_meadow }
import ./tests/helpers/worlds { click, open_world, point_at }
import ./world { Pace, window_of }

const grass = vec2(640, 600)
const from_hedge = vec2(-1.4, 0)

test "a click between two ticks sends one gust from the hedge, and makes the crossing the player's" {
  var world = open_world(1)
  click(edit world, grass)
  world.pass_time(0.5)
  expect world.game.meadow.breeze.gusts.map(gust => gust.velocity) == [from_hedge]
  expect world.game.is_tended
}

test "a press that's held still through two ticks sends two gusts" {
  var world = open_world(1)
  point_at(edit world, grass)
  world.handle(:press)
  world.pass_time(0.25)
  world.handle(:lift(true))
  expect world.game.meadow.breeze.gusts.map(gust => gust.velocity) == [from_hedge, from_hedge]
}

test "while it's paused no click sends a gust, and none blows afterward" {
  var world = open_world(1)
  world.handle(:toggle(:paused))
  point_at(edit world, grass)
  world.handle(:press)
  if each(false, true) { world.pass_time(0.25) }
  world.handle(:lift(true))
  world.handle(:toggle(:paused))
  world.pass_time(0.5)
  expect world.game.meadow.breeze.gusts.is_empty() and not world.game.is_tended
}

type Frames = Int where 0 <= it <= 15

// A finger that taps can slip by a few pixels.
test "any tap with the fan blows once for each tick that it lasts, or else once from the hedge" (
  pace: Pace,
  is_tall: Bool,
  is_asleep: Bool,
  before: Frames,
  held: Frames,
  slip: (i8, i8),
) {
  set_time_limit(2m)
  var world = open_world(if is_asleep { 2 } else { 1 })
  if is_tall { world.resize(320, 568) }
  world.pass_time(F32(before) / 60)
  world.handle(:toggle(pace))
  pressed_at = world.game.meadow.tick
  pixel = window_of(world) * vec2(0.5, 0.8)
  point_at(edit world, pixel)
  world.handle(:press)
  point_at(edit world, pixel + vec2(F32(slip.0), F32(slip.1)) / 16)
  for _ in 0..held { world.pass_time(1.0 / 60) }
  world.handle(:lift(true))

  (gusts, ticks) = (world.game.meadow.breeze.gusts, world.game.meadow.tick - pressed_at)
  expect gusts.size == if pace == :paused { 0 } else { max(ticks, 1) }
  expect world.game.is_tended == (pace != :paused)
  if ticks == 0 { expect gusts.all(gust => gust.velocity == from_hedge) }
}

// The vine gets across this meadow with no help.
test "on the page, one quick tap with the fan earns the next meadow" with test_tabs {
  set_time_limit(20m)
  tab = open_meadow()
  wait(1s)
  tab.press("n")
  tab.finger_down(css("canvas"), 700.0, 380.0)
  tab.finger_up()
  tab.press("h")
  wait(45s)
  expect tab.is_visible("The vine has reached the hedge") and tab.is_visible("Next meadow")
}
