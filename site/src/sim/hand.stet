// The player's hand, which turns taps and drags into work in the meadow. A tap uses the tool that's
// held, and a drag fans the breeze unless the trowel has picked up a plant.
import shading { Vec2, vec2 }
import ../rules/host { Seedling }
import ./aim { Aim }
import ./clock
import ./game { Game }
import ./land

// A fan that's held still keeps blowing the way that it last moved, with this many inches a second.
const gentlest_gust: F32 = 1.4

// That's the way that it blows until it has moved.
const from_hedge = vec2(-1, 0)

// The fan turns to follow the pointer once that has gone this many inches, however slowly.
const turning_distance: F32 = 0.4

// A key moves the hand by this many inches, so that the shears can't step over a stem.
const key_step: F32 = 2

pub type Tool = fan | trowel | shears | seedling(Seedling)

// `from` is where the fan was at its last gust, and `turned_at` is where it took its `way`. A drag
// with another tool has no way until it has gone somewhere.
data Sweep { from: Vec2, turned_at: Vec2, way: Vec2?, has_blown: Bool = false }

pub type Task = idle | fanning(Sweep) | carrying(host: Size)

// `at` is none while the pointer is away from the meadow.
pub type Hand { pub tool: Tool = :fan, pub at: Vec2? = none, pub readonly task: Task = :idle }

pub fn Hand.new() -> Hand { Hand {} }

// `plant` is the one that's under the pointer, which only the picture can say.
pub fn Hand.press(edit self, game: Game, plant: Size?) {
  at = @at else return
  if @tool == :trowel and plant is some(host) {
    // Whatever a key had started ends here, even if the press is refused.
    @task = :idle
    game.check_movable(host)
    @task = :carrying(host)
  } else if @tool == :fan {
    @task = :fanning(Sweep { from: at, turned_at: at, way: from_hedge })
  }
}

pub fn Hand.drag(edit self) {
  if @task is :idle and @at is some(at) {
    @task = :fanning(Sweep { from: at, turned_at: at, way: none })
  }
}

pub fn Hand.lift(edit self, edit game: Game, is_tap: Bool, aimed: Aim?) {
  task = replace(edit @task, :idle)
  aim = aimed else return
  if task is :carrying(host) and not is_tap { game.transplant(host, aim.at) }
  if not is_tap { return }
  match @tool {
    :seedling(species) => game.plant(species, aim)
    :shears => game.snip(aim)
    :fan | :trowel => {}
  }
}

// Moves it a step without a pointer. If it was away, it starts where the vine did.
pub fn Hand.nudge(edit self, way: Vec2) {
  to = @at.map(at => at + way * key_step) else land.start
  @at = vec2(to.x.clamp(0, land.length), to.y.clamp(0, land.breadth))
}

pub fn Hand.let_go(edit self) { (@at, @task) = (none, :idle) }

// Sends off one tick's gust, which is stronger for a faster sweep.
pub fn Hand.wave(edit self, edit game: Game) {
  :fanning(last) = @task else return
  at = @at else return
  sweep = last.moved_to(at)
  speed = (at - last.from).length() / clock.tick_seconds
  if sweep.way is some(way) {
    game.fan(last.from.mix(at, 0.5), way * (gentlest_gust + speed * 0.15))
  }

  @task = :fanning(Sweep { ..sweep, has_blown: sweep.way is not none })
}

// A flick or a tap can be over before the next tick. So the last stretch of a drag blows too, and
// a tap with the fan that hasn't blown yet does so now, from the hedge even if the finger slipped.
pub fn Hand.wave_last(edit self, edit game: Game, is_tap: Bool) {
  if not is_tap { return @wave(edit game) }
  if @tool == :fan and @task is :fanning(sweep) and not sweep.has_blown {
    game.fan(sweep.from, from_hedge * gentlest_gust)
  }
}

fn Sweep.moved_to(self, at: Vec2) -> Sweep {
  if (at - @turned_at).length() <= turning_distance { return Sweep { ..self, from: at } }
  Sweep { from: at, turned_at: at, way: (at - @turned_at).normalize_or_zero() }
}
