// Tests of what follows a press that's refused. messages.tests has what the page then says.
import shading { direction, vec2 }
import test_tabs { css, wait }
import ../report { Report }
import ../sim/game { Refusal }
import ../sim/hand { Tool }
import ../world { Input, Pace, World, playing }
import ./helpers/games { place_of }
import ./helpers/meadow_two { orchid_id }
import ./helpers/pixels { pixel_of_place }
import ./helpers/tabs { open_meadow }
import ./helpers/worlds { Tenths, after_the_last_sip, drag, open_world, point_at, stage_of }

test "a refused drag of the first nettle leaves the crossing as if it were only watched" {
  set_time_limit(2m)
  var world = open_world(1)
  world.handle(:move_on)
  world.handle(:choose(:trowel))
  world.pass_time(0.5)
  expect drag(edit world, vec2(178, 410), each(vec2(0, 30), vec2(-30, 0))) == :held
  expect world.game.meadow.breeze.gusts.is_empty() and world.game.supplies.moves == 6

  while world.game.ending is none { world.pass_time(0.25) }
  expect world.game.ending?.verdict == :crossed and world.game.ending?.tick == 1009
  expect world.game.meadow.vine.ledger().taken == 16_318 and world.earned == 1
}

test "dragging an orchid sends no gust, and the next drag, from bare grass, fans" {
  var world = open_world(2)
  world.handle(:choose(:trowel))
  expect drag(edit world, vec2(437, 310), vec2(0, 30)) == :needs_fungus
  expect world.game.meadow.breeze.gusts.is_empty() and not world.game.is_tended
  expect drag(edit world, vec2(640, 640), vec2(0, 30)) is none
  expect not world.game.meadow.breeze.gusts.is_empty() and world.game.is_tended
}

test "a refused drag doesn't steer a fan that was started with X" {
  var world = open_world(2)
  point_at(edit world, vec2(640, 640))
  world.handle(:use_tool)
  world.handle(:choose(:trowel))
  expect drag(edit world, vec2(437, 310), vec2(0, 30)) == :needs_fungus
  expect world.game.meadow.breeze.gusts.is_empty()
}

test "when X can't set down a plant that's being dragged, the rest of the drag doesn't fan" {
  var world = open_world(2)
  world.handle(:choose(:trowel))
  point_at(edit world, pixel_of_place(place_of(world.game, 20), stage_of(world)))
  world.handle(:press)
  point_at(edit world, vec2(5, 360))
  expect world.handle(:use_tool) fails Refusal.blocked(:edge)
  world.handle(:drag)
  point_at(edit world, vec2(640, 640))
  world.handle(:lift(false))
  expect world.game.meadow.breeze.gusts.is_empty() and world.game.supplies.moves == 6
}

test "a flower that X can't set down goes back, and the note then names what's pointed at" {
  var world = open_world(2)
  before = world.game.meadow.vine
  world.handle(:choose(:trowel))
  point_at(edit world, vec2(767, 351))
  world.handle(:use_tool)
  point_at(edit world, vec2(437, 310))
  expect Report.of(world).specimen?.species == :daisy
  expect world.handle(:use_tool) fails Refusal.blocked(:neighbor)
  expect Report.of(world).specimen?.species == :orchid
  expect world.game.meadow.vine == before and world.game.supplies.moves == 6
}

test "X works straight after it's refused, and after a drag that was" {
  var world = open_world(2)
  world.handle(:choose(:trowel))
  expect drag(edit world, vec2(437, 310), vec2(0, 1)) == :needs_fungus
  expect world.handle(:use_tool) fails Refusal.needs_fungus
  world.handle(:choose(:fan))
  for _ in 0..2 { world.handle(:use_tool) }
  expect world.game.meadow.breeze.gusts.size == 1
}

test "on the page, a refused drag doesn't earn the next meadow" with test_tabs {
  set_time_limit(20m)
  tab = open_meadow()
  tab.resize(1280, 720)
  wait(1s)
  for key in ["n", "2"] { tab.press(key) }
  tab.point_at(css("canvas"), 178.0, 410.0)
  tab.pointer_down()
  tab.point_at(css("canvas"), 163.0, 410.0)
  wait(250ms)
  tab.point_at(css("canvas"), 148.0, 410.0)
  tab.pointer_up()
  wait(400ms)
  expect tab.is_visible("The vine has hold of that one.")
  expect tab.texts(css(".left")) == ["6", "10", "8"]

  tab.press("h")
  wait(36s)
  expect tab.is_visible("The vine has reached the hedge") and tab.is_visible("Another meadow")
  expect tab.texts(css(".ledger b"))[0] == "16,318"
}

type Step =
  | point(i8, i8)
  | press
  | drag
  | lift(Bool)
  | let_go
  | nudge(u8)
  | use_tool
  | choose(Tool)
  | toggle(Pace)
  | blow(u8)
  | wake
  | stay
  | retry
  | move_on
  | start_over
  | resize(u8, u8)
  | wait(Tenths)

fn take_step(edit world: World, step: Step) {
  input: Input = match step {
    :point(x, y) => :point(vec2(0.5, 0.5) + vec2(F32(x), F32(y)) / 200)
    :press => :press
    :drag => :drag
    :lift(is_tap) => :lift(is_tap)
    :let_go => :let_go
    :nudge(bearing) => :nudge(direction(F32(bearing)))
    :use_tool => :use_tool
    :choose(tool) => :choose(tool)
    :toggle(pace) => :toggle(pace)
    :blow(bearing) => :blow(direction(F32(bearing)))
    :wake => :wake
    :stay => :stay
    :retry => :retry
    :move_on => :move_on
    :start_over => :start_over
    :resize(width, height) => return world.resize(Int(width) * 10, Int(height) * 10)
    :wait(tenths) => return world.pass_time(F32(tenths) / 10)
  }

  world.handle(input)
}

test "input in any order never panics, and a refusal leaves the game as it was" (
  steps: List<Step>,
  has_orchids: Bool,
) {
  set_time_limit(2m)
  var world = World(earned: if has_orchids { 6 } else { 1 })
  for step in steps {
    before = world.game
    _ = take_step(edit world, step) catch _ {
      expect world.game.meadow.vine == before.meadow.vine and world.game.supplies == before.supplies
    }

    if world.plant_under_hand() is some(host) { expect host < world.game.meadow.vine.hosts.size }
  }
}

// Every reason that there is to refuse a press.
type Reason = Refusal where it is not :blocked(_) | :nothing_there

// The trowel is on a plant that it can't pick up.
fn about_to_be_refused(reason: Reason) -> World {
  var world = if reason == :game_over { after_the_last_sip(true) } else { World(earned: 2) }
  if reason == :used_up {
    var game = copy world.game
    for k in 0..6 { game.transplant(20, vec2(2, F32(k))) }
    world = playing(game)
  }

  host = match reason {
    :deep_rooted => 1
    :needs_fungus => orchid_id
    :used_up => 20
    else => 0
  }

  world.handle(:choose(:trowel))
  point_at(edit world, pixel_of_place(place_of(world.game, host), stage_of(world)))
  world
}

// The keys, the clock and a second finger can all get in before the pointer is next pressed.
test "after a press that's refused, a game goes just as if the pointer had only hovered" (
  reason: Reason,
  steps: List<Step>,
  is_tap: Bool,
) {
  set_time_limit(5m)
  var pressed = about_to_be_refused(reason), hovered = copy pressed
  expect pressed.handle(:press) fails reason
  hovered.handle(:stay)
  last_steps: List<Step> = [:point(0, 0), :drag, :point(9, 9), :wait(2), :lift(is_tap)]
  for step in steps + last_steps {
    if step is :press { continue }
    _ = take_step(edit pressed, step) catch _ { expect step is :use_tool }
    if step is not :drag | :lift(_) {
      _ = take_step(edit hovered, step) catch _ {}
    }

    (game, model) = (pressed.game, hovered.game)
    expect game.meadow.breeze.gusts == model.meadow.breeze.gusts
    expect game.meadow.vine == model.meadow.vine
    expect game.supplies == model.supplies and game.is_tended == model.is_tended
  }
}
