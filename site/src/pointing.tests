// Helpers for tests that play a World by the pixel, sending it what the canvas would.
import shading { Vec2, vec2 }
import ./draw/daylight { Daylight }
import ./draw/stage { Stage }
import ./sim/game { Refusal }
import ./world { World }

const window = vec2(1280, 720)
const layout = Stage(window, 0, Daylight.after(0.0))

pub fn pixel_of(at: Vec2) -> Vec2 {
  (layout.point_of(at) - layout.camera.top_left) / layout.pixel
}

// The meadow that a reload opens.
pub fn open(level: Size) -> World {
  var world = World(earned: level)
  world.resize(1280, 720)
  world
}

pub fn point_at(edit world: World, pixel: Vec2) { world.handle(:point(pixel / window)) }

// Drags for a quarter of a second. As on the page, the drag goes on after a press that's refused.
pub fn drag(edit world: World, from: Vec2, across: Vec2) -> Refusal? {
  var refusal: Refusal? = none
  point_at(edit world, from)
  _ = world.handle(:press) catch reason { refusal = reason }
  for frame in 1..=15 {
    world.pass_time(1.0 / 60)
    world.handle(:drag)
    point_at(edit world, from + across * (F32(frame) / 15))
  }

  world.handle(:lift(false))
  refusal
}

pub fn click(edit world: World, pixel: Vec2) {
  point_at(edit world, pixel)
  world.handle(:press)
  world.handle(:lift(true))
}
