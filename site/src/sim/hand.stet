// The player's hand, which turns each press into work in the meadow. A tap uses the tool that's
// held, and a drag fans the breeze unless the trowel has picked up a plant. To follow one press
// from start to end, read on from `Hand.make`.
import shading { Vec2, vec2 }
import ../rules/host { Seedling }
import ./aim { Aim }
import ./clock
import ./game { Game }
import ./land

// A fan that's held still keeps blowing the way that it last moved, with this many inches a second.
const gentlest_gust: F32 = 1.4

// That's the way that it blows until it has moved.
const from_hedge = vec2(-1, 0)

// The fan turns to follow the pointer once that has gone this many inches, however slowly.
const turning_distance: F32 = 0.4

// A key moves the hand by this many inches, so that the shears can't step over a stem.
const key_step: F32 = 2

pub type Tool = fan | trowel | shears | seedling(Seedling)

// `from` is where the fan was at its last gust, and `turned_at` is where it took its `way`. A drag
// with another tool has no way until it has gone somewhere.
data Sweep { from: Vec2, turned_at: Vec2, way: Vec2?, has_blown: Bool = false }

pub type Task = idle | fanning(Sweep) | carrying(host: Size)

// The pointer's `press` ends in a `tap`, or else it goes on as a `drag` and ends in a `release`.
// `key` is X, which stands in for all four. An Aim is none while the hand is away.
pub type Motion = press(Aim?) | drag | tap(Aim?) | release | key(Aim?)

// `at` is none while the pointer is away from the meadow. The pointer `is_refused` from any refusal
// until its next press, whatever the keys do meanwhile.
pub type Hand {
  pub tool: Tool = :fan,
  pub at: Vec2? = none,
  pub readonly task: Task = :idle,
  pub readonly is_refused: Bool = false,
}
  // Only a motion starts or ends a refusal.
  claim every pub method except [make] { @is_refused == old @is_refused }

pub fn Hand.new() -> Hand { Hand {} }

// Fails with a Refusal if the motion asks for something that can't be done. That empties the hand,
// even of what X had started, and the rest of the drag is ignored.
pub fn Hand.make(edit self, motion: Motion, edit game: Game, is_paused: Bool = false) {
  if motion is :press(_) { @is_refused = false }
  if @is_refused and motion is :drag | :tap(_) | :release { return }

  {
    match motion {
      :press(aim) => @press(game, aim)
      :drag => @drag()
      :tap(aim) => @tap(edit game, aim, is_paused)
      :release => @release(edit game, is_paused)
      :key(aim) => @key(edit game, aim, is_paused)
    }
  } catch refusal {
    (@task, @is_refused) = (:idle, true)
    fail refusal
  }
}

// The trowel and the fan start work at once. The other tools wait to see whether it's a tap.
fn Hand.press(edit self, game: Game, aimed: Aim?) {
  aim = aimed else return
  if @tool == :trowel and aim.plant is some(host) {
    game.check_movable(host)
    @task = :carrying(host)
  } else if @tool == :fan {
    @task = :fanning(Sweep { from: aim.at, turned_at: aim.at, way: from_hedge })
  }
}

fn Hand.drag(edit self) {
  if @task is :idle and @at is some(at) {
    @task = :fanning(Sweep { from: at, turned_at: at, way: none })
  }
}

// The world calls this on each tick. A hand that's fanning sends off a gust, which is stronger for
// a faster sweep.
pub fn Hand.wave(edit self, edit game: Game) {
  :fanning(last) = @task else return
  at = @at else return
  sweep = last.moved_to(at)
  speed = (at - last.from).length() / clock.tick_seconds
  if sweep.way is some(way) {
    game.fan(last.from.mix(at, 0.5), way * (gentlest_gust + speed * 0.15))
  }

  @task = :fanning(Sweep { ..sweep, has_blown: sweep.way is not none })
}

// A tap can be over before the next tick. So a fan that hasn't blown yet does so now, from the
// hedge even if the finger slipped.
fn Hand.tap(edit self, edit game: Game, aim: Aim?, is_paused: Bool) {
  task = replace(edit @task, :idle)
  match @tool {
    :fan => if task is :fanning(sweep) and not sweep.has_blown and not is_paused {
      game.fan(sweep.from, from_hedge * gentlest_gust)
    }
    :seedling(species) => game.plant(species, aim else return)
    :shears => game.snip(aim else return)
    :trowel => {}
  }
}

// A flick can be over before the next tick too, so the last stretch of a drag blows now.
fn Hand.release(edit self, edit game: Game, is_paused: Bool) {
  if not is_paused { @wave(edit game) }
  task = replace(edit @task, :idle)
  if task is :carrying(host) and @at is some(at) { game.transplant(host, at) }
}

// X is a press and a tap, unless the press starts fanning or carrying. The next X releases that.
fn Hand.key(edit self, edit game: Game, aim: Aim?, is_paused: Bool) {
  if @task is not :idle { return @release(edit game, is_paused) }
  @press(game, aim)
  if @task is :idle { @tap(edit game, aim, is_paused) }
}

// Moves it a step without a pointer. If it was away, it starts where the vine did.
pub fn Hand.nudge(edit self, way: Vec2) {
  to = @at.map(at => at + way * key_step) else land.start
  @at = vec2(to.x.clamp(0, land.length), to.y.clamp(0, land.breadth))
}

pub fn Hand.let_go(edit self) { (@at, @task) = (none, :idle) }

// A fresh meadow starts with the fan, and with the hand away. A refusal lasts, since the pointer
// may still be down.
pub fn Hand.start_afresh(edit self) {
  @let_go()
  @tool = :fan
}

fn Sweep.moved_to(self, at: Vec2) -> Sweep {
  if (at - @turned_at).length() <= turning_distance { return Sweep { ..self, from: at } }
  Sweep { from: at, turned_at: at, way: (at - @turned_at).normalize_or_zero() }
}
