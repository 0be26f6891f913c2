// The game as the page sees it: it's given the time, and it draws itself.
import browser
import shading { Vec2, vec2 }
import ./draw/daylight { Daylight }
import ./draw/scene
import ./draw/stage { Stage }
import ./sim/clock
import ./sim/game { Game }

// Everyone starts in the same meadow.
pub const first_seed = 1

// `unspent` is the part of a tick that has passed since the last one, and `age` is all the time
// that has passed. Both are in seconds.
pub type World { game: Game, pixels: Vec2 = vec2(1280, 800), unspent: F32 = 0, age: F64 = 0.0 }

pub fn World.new() -> World { World { game: Game(1, first_seed) } }

pub fn World.resize(edit self, width: Int, height: Int) {
  @pixels = vec2(F32(max(width, 1)), F32(max(height, 1)))
}

pub fn World.pass_time(edit self, seconds: F32) {
  @age += seconds
  @unspent += seconds
  while @unspent >= clock.tick_seconds {
    @unspent -= clock.tick_seconds
    @game.step()
  }
}

fn World.stage(self) -> Stage {
  Stage(@pixels, clock.seconds(@game.meadow.tick) + @unspent, Daylight.after(@age))
}

pub fn World.draw(self, canvas: HTMLCanvasElement) { scene.draw(canvas, @game, @stage()) }
