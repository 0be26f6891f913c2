// Helpers for tests that play a World, sending it what the canvas and the keys would.
import shading { Vec2, vec2 }
import ../../draw/stage { Stage }
import ../../sim/game { Refusal }
import ../../world { World, playing, seeded, window_of }
import ./games { at_the_last_sip }
import ./pixels { stage_in }

pub type Tenths = Int where 0 <= it <= 9

// The meadow that a reload opens, in a window of 1280 by 720.
pub fn open_world(level: Size) -> World {
  var world = World(earned: level)
  world.resize(1280, 720)
  world
}

// The meadow that N opens after the very first. It's still Meadow 1, and the vine gets across it
// with no help.
pub fn easy_world() -> World { seeded(1, 2) }

pub fn after_the_last_sip(is_last: Bool) -> World {
  var world = playing(at_the_last_sip(is_last))
  world.pass_time(0.15)
  world
}

pub fn stage_of(world: World) -> Stage { stage_in(window_of(world)) }

pub fn point_at(edit world: World, pixel: Vec2) { world.handle(:point(pixel / window_of(world))) }

pub fn click(edit world: World, pixel: Vec2) {
  point_at(edit world, pixel)
  world.handle(:press)
  world.handle(:lift(true))
}

// Drags at sixty frames a second, and lifts. As on the page, the drag goes on after a press that's
// refused, so that refusal is returned.
pub fn drag(edit world: World, from: Vec2, across: Vec2, frames: Int = 15) -> Refusal? {
  var refusal: Refusal? = none
  point_at(edit world, from)
  _ = world.handle(:press) catch reason { refusal = reason }
  for frame in 1..=frames {
    world.pass_time(1.0 / 60)
    world.handle(:drag)
    point_at(edit world, from + across * (F32(frame) / F32(frames)))
  }

  world.handle(:lift(false))
  refusal
}

pub fn pass(edit world: World, seconds: Int) {
  for _ in 0..seconds * 4 { world.pass_time(0.25) }
}

pub fn watch_to_the_end(edit world: World) {
  if world.game.is_asleep { world.handle(:wake) }
  while world.game.ending is none { world.pass_time(0.25) }
}

// Presses the left arrow four times a second, which wins the very first meadow.
pub fn fan_to_the_end(edit world: World) {
  world.handle(:wake)
  while world.game.ending is none {
    world.handle(:blow(vec2(-1, 0)))
    world.pass_time(0.25)
  }
}

pub fn win(edit world: World) {
  fan_to_the_end(edit world)
  expect world.game.ending?.verdict == :crossed
}
