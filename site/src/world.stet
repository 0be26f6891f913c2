// The game as the page sees it: it's given the player's input and the time, and it draws itself.
import browser
import shading { Vec2, vec2 }
import ./draw/daylight { Daylight }
import ./draw/picking
import ./draw/scene
import ./draw/stage { Margins, Stage }
import ./sim/aim { Aim }
import ./sim/clock
import ./sim/game { Game }
import ./sim/hand { Hand, Motion, Tool }

// Everyone starts in the same meadow.
pub const first_seed = 1

// If nobody is playing, a new meadow follows this many ticks after the last one ends.
const ticks_to_linger = 160

// A vine that nobody is keeping waiting wakes after this many ticks.
const ticks_to_doze = 100

pub table Pace | speed: F32 {
  paused       | 0
  steady       | 1
  hurried      | 3
}

// `point` runs from (0, 0) to (1, 1) across the window, and `way` is a direction on the screen.
// `stay` is a press that may do nothing but show that someone is there.
pub type Input =
  | point(Vec2)
  | press
  | drag
  | lift(is_tap: Bool)
  | let_go
  | nudge(way: Vec2)
  | use_tool
  | choose(Tool)
  | toggle(Pace)
  | blow(way: Vec2)
  | wake
  | stay
  | retry
  | move_on
  | start_over

// `earned` is the highest level that the player has earned. `unspent` is the part of a tick that
// has passed since the last one, and `age` is all the time that has passed. Both are in seconds.
//
// A page that's left alone plays by itself, in two ways. A sleeping vine `wakes_by_itself`, unless
// the player asked for this meadow or has pressed anything at all in it. The meadow
// `is_replaced_when_over`, unless they've pressed something in it that's more than a `stay`.
pub type World {
  pub readonly game: Game,
  pub readonly earned: Size = 1,
  pub readonly hand: Hand = Hand(),
  pub readonly pace: Pace = :steady,
  pub margins: Margins = Margins {},
  seed: Int = first_seed,
  wakes_by_itself: Bool = true,
  is_replaced_when_over: Bool = true,
  pixels: Vec2 = vec2(1280, 800),
  unspent: F32 = 0,
  age: F64 = 0.0,
}
  // Only an input changes the level, so a page that's left running never gets harder.
  claim every pub method except [handle] { @game.level == old @game.level }
  // A crossing of the player's own earns the next level as soon as it ends, and never a later one.
  claim @game.level <= @earned <= @game.level + 1
  claim if @game.is_tended and @game.ending?.verdict == :crossed { @earned == @game.level + 1 }
  // Nothing else earns a level, and only an input can take one away.
  claim every pub method except [handle] {
    @earned == old @earned
      or (@earned == old @earned + 1 and @game.is_tended and @game.ending?.verdict == :crossed)
  }
  // A meadow that's left to play by itself is one that nobody has tended, or is working in.
  claim if @is_replaced_when_over { not @game.is_tended and @hand.task is :idle }
  claim if @wakes_by_itself { @is_replaced_when_over }
  // Time doesn't end a refusal.
  claim every pub method except [handle] { @hand.is_refused == old @hand.is_refused }

pub fn World.new(earned: Size = 1) -> World {
  claim result.earned == earned and result.game.level == earned and result.wakes_by_itself

  World { game: Game(earned, first_seed), earned }
}

pub fn World.resize(edit self, width: Int, height: Int) {
  @pixels = vec2(F32(max(width, 1)), F32(max(height, 1)))
}

// Fails with a Refusal if the player has asked for something that can't be done.
pub fn World.handle(edit self, input: Input) {
  spec before = old @game
  spec is_tap = (input is :lift(true) and not old @hand.is_refused)
    or (input is :use_tool and old @hand.task is :idle)

  // A refusal changes nothing, and nor does the rest of its drag.
  claim if fails { identical(@game, before) and @hand.task is :idle }
  claim @hand.is_refused == (fails or (old @hand.is_refused and input is not :press))
  claim if old @hand.is_refused and input is :drag | :lift(_) {
    succeeds and identical(@game, before) and identical(@hand, old @hand)
  }

  // A snip on a held orchid frees it, if the game is on and there's one left.
  claim if is_tap
      and old @hand.tool == :shears
      and old @aim() is some(aim)
      and aim.orchid is some(orchid) {
    if before.meadow.vine.holds(orchid) and before.ending is none and before.supplies.snips > 0 {
      succeeds and not @game.meadow.vine.holds(orchid)
    }
  }

  // A level is the player's until they start over, and moving on leads to it, however the last game
  // went.
  claim if input is :start_over {
    @earned == 1 and @game.level == 1 and @seed == first_seed
  } else {
    @earned == old @earned and @game.level == if input is :move_on { @earned } else { before.level }
  }

  // Only asking for a meadow afresh loses the one that's being played.
  claim if input is not :retry | :move_on | :start_over {
    @seed == old @seed
      and @game.meadow.tick == before.meadow.tick
      and (@game.is_tended or not before.is_tended)
  }

  // Pointing, choosing a tool, pausing and hurrying do nothing to the meadow, so they don't tend
  // it.
  claim if input is :point(_) | :let_go | :nudge(_) | :choose(_) | :toggle(_) | :stay {
    identical(@game, before)
  }

  // Waking ends a pause, and does nothing else to the meadow. No other input wakes the vine, and a
  // meadow that's asked for starts asleep from the second on.
  claim if input is :wake {
    not @game.is_asleep
      and identical(@game.meadow, before.meadow)
      and @game.is_tended == before.is_tended
      and @game.supplies == before.supplies
      and @pace == if before.is_asleep and old @pace == :paused { :steady } else { old @pace }
  } else if input is :retry | :move_on | :start_over {
    @game.is_asleep == (@game.level >= 2)
  } else {
    @game.is_asleep == before.is_asleep
  }

  // Any press keeps a sleeping vine waiting, and so does asking for its meadow.
  claim if @game.is_asleep {
    @wakes_by_itself == (old @wakes_by_itself and input is :point(_) | :let_go)
  }

  // While it's paused, nothing stirs the air, and only planting, moving or snipping tends a meadow.
  claim if old @pace == :paused and input is not :retry | :move_on | :start_over {
    identical(@game.meadow.breeze, before.meadow.breeze)
      and (@game.supplies != before.supplies or input is :wake or identical(@game, before))
  }

  if input is not :point(_) | :let_go { @wakes_by_itself = false }
  if input is not :point(_) | :let_go | :stay { @is_replaced_when_over = false }
  match input {
    :point(uv) => @hand.at = @stage().place_at(@stage().from_window(uv))
    :press => @move_hand(:press(@aim()))
    :drag => @move_hand(:drag)
    :lift(true) => @move_hand(:tap(@aim()))
    :lift(false) => @move_hand(:release)
    :use_tool => @move_hand(:key(@aim()))
    :let_go => @hand.let_go()
    :nudge(way) => @hand.nudge(@stage().turn_back(way))
    :choose(tool) => @hand.tool = tool
    :toggle(pace) => @pace = if @pace == pace { :steady } else { pace }
    :blow(way) => if @pace != :paused { @game.fan_lead_tip(@stage().turn_back(way)) }
    :wake => @wake()
    :stay => {}
    :retry => @begin(@game.level, @seed, @earned)
    :move_on => @begin(@earned, @seed + 1, @earned)
    :start_over => @start_over()
  }
}

fn World.move_hand(edit self, motion: Motion) {
  proved require not @is_replaced_when_over

  @hand.make(motion, edit @game, is_paused: @pace == :paused)
}

fn World.wake(edit self) {
  if @game.is_asleep and @pace == :paused { @pace = :steady }
  @game.wake()
}

// Opens a fresh meadow.
fn World.begin(edit self, level: Size, seed: Int, earned: Size) {
  proved require level <= earned <= level + 1

  (@game, @seed, @earned, @is_replaced_when_over) = (Game(level, seed), seed, earned, true)
  @hand.start_afresh()
  if @pace == :hurried { @pace = :steady }
}

// Unlike the other ways to a fresh meadow, this ends a pause, and leaves no part of a tick over.
fn World.start_over(edit self) {
  @begin(1, first_seed, 1)
  (@pace, @unspent) = (:steady, 0)
}

pub fn World.pass_time(edit self, seconds: F32) {
  // A meadow that the player has worked in is never swept away by the next one.
  claim if old @game.is_tended { @game.is_tended and @seed == old @seed }

  // Waiting doesn't tend a meadow, unless the fan is held.
  claim if old @hand.task is not :fanning(_) { old @game.is_tended or not @game.is_tended }

  // A vine that's waiting for the player sleeps on, however much time passes.
  claim if old (@game.is_asleep and not @wakes_by_itself) {
    @game.is_asleep and not @wakes_by_itself
  }

  // No vine wakes by itself in its first ten seconds.
  claim if old @game.is_asleep and @seed == old @seed and @game.meadow.tick <= 100 {
    @game.is_asleep
  }

  @age += seconds * @pace.speed
  @unspent += seconds * @pace.speed
  while @unspent >= clock.tick_seconds {
    @unspent -= clock.tick_seconds
    @hand.wave(edit @game)
    if @wakes_by_itself and @game.meadow.tick >= ticks_to_doze { @game.wake() }
    @game.step()
  }

  if @game.earns_next_level() { @earned = @game.level + 1 }

  // Once it's over, only the fan is of any use.
  ending = @game.ending else return
  @hand.tool = :fan
  if @is_replaced_when_over and @game.meadow.tick - ending.tick > ticks_to_linger {
    @begin(@game.level, @seed + 1, @earned)
    @wakes_by_itself = true
  }
}

pub fn World.plant_under_hand(self) -> Size? { picking.plant_under(@hand, @game, @stage()) }

fn World.aim(self) -> Aim? { picking.aim_of(@hand, @game, @stage()) }

fn World.stage(self) -> Stage {
  Stage(
    @pixels,
    clock.seconds(@game.meadow.tick) + @unspent,
    Daylight.after(@age),
    margins: @margins,
  )
}

pub fn World.draw(self, canvas: HTMLCanvasElement) { scene.draw(canvas, @game, @hand, @stage()) }
