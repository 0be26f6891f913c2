// What each plant looks like, and how it wilts as it's drained.
import shading { Rgb, Vec2, direction, random, rgb, sin, smoothstep, vec2 }
import ../rules/host { Host, Species }
import ./part { Part, Shape }
import ./stage { Stage, to_ground }

const straw = rgb(0.24, 0.17, 0.09)

// A plant has several shoots that fan out from its root, with leaves along them and a flower on
// top. `leaf_size` is a leaf's length and half its width.
data Habit {
  shoots: Int,
  height: F32,
  spread: F32,
  leaves: Int,
  leaf: Shape = :leaf,
  leaf_size: Vec2,
  green: Rgb,
  flower: Shape,
  flower_radius: F32,
  petals: Rgb,
}

fn habit_of(species: Species) -> Habit {
  match species {
    :clover => Habit {
      shoots: 5,
      height: 7,
      spread: 0.72,
      leaves: 2,
      leaf: :trefoil,
      leaf_size: vec2(1.2, 1.35),
      green: rgb(0.09, 0.3, 0.09),
      flower: :globe,
      flower_radius: 1.15,
      petals: rgb(0.95, 0.1, 0.32),
    }
    :thyme => Habit {
      shoots: 10,
      height: 5.4,
      spread: 1.05,
      leaves: 4,
      leaf_size: vec2(1.1, 0.32),
      green: rgb(0.14, 0.28, 0.14),
      flower: :florets,
      flower_radius: 0.95,
      petals: rgb(0.5, 0.16, 0.95),
    }
    :nettle => Habit {
      shoots: 3,
      height: 11,
      spread: 0.5,
      leaves: 6,
      leaf: :toothed_leaf,
      leaf_size: vec2(3.3, 0.95),
      green: rgb(0.13, 0.38, 0.09),
      flower: :florets,
      flower_radius: 0.55,
      petals: rgb(0.45, 0.62, 0.22),
    }
    :daisy => Habit {
      shoots: 4,
      height: 9,
      spread: 0.58,
      leaves: 3,
      leaf: :toothed_leaf,
      leaf_size: vec2(2.3, 0.42),
      green: rgb(0.13, 0.32, 0.07),
      flower: :rays,
      flower_radius: 1.7,
      petals: rgb(1.05, 1.05, 1.05),
    }
    :cornflower => Habit {
      shoots: 4,
      height: 10,
      spread: 0.52,
      leaves: 4,
      leaf_size: vec2(2.7, 0.22),
      green: rgb(0.19, 0.34, 0.19),
      flower: :fringe,
      flower_radius: 1.5,
      petals: rgb(0.07, 0.2, 1.3),
    }
    :orchid => Habit {
      shoots: 1,
      height: 9.5,
      spread: 0,
      leaves: 5,
      leaf_size: vec2(5, 0.45),
      green: rgb(0.16, 0.42, 0.12),
      flower: :spike,
      flower_radius: 4.2,
      petals: rgb(1.7, 0.25, 1.35),
    }
    :tussock => Habit {
      shoots: 14,
      height: 7.5,
      spread: 0.85,
      leaves: 3,
      leaf_size: vec2(3.8, 0.15),
      green: rgb(0.3, 0.46, 0.3),
      flower: :plume,
      flower_radius: 1.7,
      petals: rgb(0.95, 0.85, 0.6),
    }
    :hawthorn => panic("a hawthorn is only drawn as part of the hedge, by hedge.stet")
  }
}

// One shoot's curve. It leaves the root at `lean`, and bows further over by `bow`, in radians.
data Shoot { root: Vec2, length: F32, lean: F32, bow: F32 }

fn Shoot.way(self, share: F32) -> Vec2 { upward(@lean + @bow * share * share) }

fn Shoot.point(self, share: F32) -> Vec2 {
  @root + (@way(share * 0.2) + @way(share * 0.8)) * (@length * share / 2)
}

fn upward(angle: F32) -> Vec2 { direction(angle).rotate(vec2(0, -1)) }

// `point` is where the vine would grip it, `seed` makes it unlike its neighbors, and `wilt` runs
// from 0 to 1.
pub data Plant { species: Species, point: Vec2, seed: Int, wilt: F32 = 0, wind: Vec2 = Vec2.zero() }

// A plant fades as it's drained, but the last of its color goes only when it dies.
pub fn wilt_of(host: Host) -> F32 {
  if host.species == :tussock { return 0 }
  if host.is_drained() { 1 } else { (F32(host.given()) / F32(host.species.sap)).powi(2) * 0.8 }
}

pub fn Plant.add_parts(self, edit parts: List<Part>, stage: Stage) {
  habit = habit_of(@species)
  scale = @scale(stage)
  for k in reverse 0..habit.shoots {
    shoot = @shoot(k, habit, scale, stage.time)
    @add_stalk(edit parts, shoot, habit)
    for leaf in 0..habit.leaves { parts.push(@leaf(shoot, leaf + k % 2, leaf, habit, scale)) }
    parts.push(Part {
      shape: habit.flower,
      base: shoot.point(1),
      span: shoot.way(1),
      radius: habit.flower_radius * scale * (0.8 + @luck(k + 40) * 0.3 - @wilt * 0.4),
      color: habit.petals.mix(straw * 0.8, smoothstep(0.1, 0.95, @wilt)),
    })
  }
}

fn Plant.scale(self, stage: Stage) -> F32 { stage.scale(@point) * (1.05 + @luck(99) * 0.25) }

// How far a point in the picture is from the nearest of its flowers, or from where it's gripped.
pub fn Plant.distance(self, point: Vec2, stage: Stage) -> F32 {
  habit = habit_of(@species)
  var nearest = (point - @point).length()
  for k in 0..habit.shoots {
    nearest = min(nearest, (point - @shoot(k, habit, @scale(stage), 0).point(1)).length())
  }

  nearest
}

fn Plant.luck(self, k: Int) -> F32 { random(@seed * 100 + k) }

// Shoot 0 stands straight up through the vine's coil, and the rest lean out on alternate sides.
fn Plant.shoot(self, k: Int, habit: Habit, scale: F32, time: F32) -> Shoot {
  side: F32 = if (k + @seed) % 2 == 0 { 1 } else { -1 }
  outward = F32((k + 1) / 2) / F32(max(habit.shoots / 2, 1))
  nod = sin(time * (1.3 + @luck(k)) + F32(@seed + k)) * (0.04 + @wind.length() * 0.012)
  Shoot {
    root: @point + to_ground,
    length: habit.height * scale * (1 - outward * (0.05 + @luck(k + 20) * 0.35)),
    lean: side * outward * habit.spread * (0.8 + @luck(k) * 0.4),
    bow: (@wind.x * 0.07).tanh() + nod + side * @wilt * (1.6 + @luck(k)),
  }
}

fn Plant.add_stalk(self, edit parts: List<Part>, shoot: Shoot, habit: Habit) {
  for k in 0..3 {
    (from, to) = (shoot.point(F32(k) / 3), shoot.point(F32(k + 1) / 3))
    color = habit.green.mix(straw, @wilt) * (0.55 + F32(k) * 0.25)
    parts.push(Part { shape: :stalk, base: from, span: to - from, radius: 0.13, color })
  }
}

// Leaves take turns on each side, get smaller toward the top, and hang down as the plant wilts.
fn Plant.leaf(self, shoot: Shoot, turn: Int, k: Int, habit: Habit, scale: F32) -> Part {
  share = 0.2 + 0.72 * F32(k) / F32(habit.leaves)
  side: F32 = if turn % 2 == 0 { 1 } else { -1 }
  size = habit.leaf_size * (scale * (1.15 - share * 0.55) * (1 - @wilt * 0.3))
  span = shoot.way(share).rotate(direction(side * (1.25 - share * 0.4 + @wilt * 1.3))) * size.x
  Part {
    shape: habit.leaf,
    base: shoot.point(share) + (if habit.leaf == :trefoil { span } else { Vec2.zero() }),
    span,
    radius: size.y,
    color: habit.green.mix(straw, @wilt) * (0.6 + share * 0.7 + @luck(k + turn + 60) * 0.2),
  }
}
