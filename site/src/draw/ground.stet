// Everything that lies flat or far away: the sky, the hills, the turf and the brook.
import shading { Rgb, Vec2, abs, floor, noise, random, rgb, saturate, sin, smoothstep, vec2 }
import ../sim/brook { Brook }
import ./stage { Stage, to_ground }

pub fn color_at(point: Vec2, stage: Stage, brook: Brook) -> Rgb {
  height = stage.horizon() - point.y
  if height > 0 { return distance_color(point, height, stage) }

  at = stage.place_at(point - to_ground)
  from_water = shore_distance(point, stage, brook) + (noise(at * 0.7) - 0.5) * 0.7
  if from_water > 1.8 { return stage.lit(turf(point) * 0.62, point) }

  bank = rgb(0.045, 0.045, 0.025).mix(rgb(0.17, 0.17, 0.13), pebble(point))
  earth = bank.mix(turf(point) * 0.62, smoothstep(0.6, 1.8, from_water))
  dry = stage.lit(earth, point)
  if from_water > 0.5 { return dry }
  dry.mix(water(at, point, -from_water, stage), smoothstep(0.25, -0.15, from_water))
}

// How far a point on the ground is from the water. Beyond the meadow, the brook dwindles into the
// distance.
pub fn shore_distance(point: Vec2, stage: Stage, brook: Brook) -> F32 {
  dwindling = smoothstep(stage.horizon() + 12, stage.horizon() - 2, point.y)
  brook.distance(stage.place_at(point - to_ground)) + dwindling * (brook.half_width * 1.2 + 1)
}

// Stones lie in a grid of squares, each with its own size and place, and are lit from above.
fn pebble(point: Vec2) -> F32 {
  grid = point.rotate(vec2(0.8, 0.6))
  square = grid.map(floor)
  seed = (square.x * 131 + square.y * 7919).to_int_clamped()
  offset = grid - square - 0.35 - vec2(random(seed), random(seed +% 50)) * 0.3
  size = random(seed +% 99) * 0.4
  smoothstep(size + 0.06, size - 0.06, offset.length()) * (0.8 - offset.y * 2)
}

// The green of the grass, which varies in broad drifts.
pub fn turf(point: Vec2) -> Rgb {
  drift = noise(point * vec2(0.035, 0.07)) * 0.7 + noise(point * vec2(0.13, 0.24)) * 0.3
  rgb(0.014, 0.07, 0.04).mix(rgb(0.07, 0.15, 0.035), smoothstep(0.2, 0.8, drift))
}

fn water(at: Vec2, point: Vec2, depth: F32, stage: Stage) -> Rgb {
  flow = vec2(at.x, at.y - stage.time * 3)
  ripple =
    noise(flow * vec2(0.8, 0.33)) * 0.6 + noise(flow * vec2(1.9, 0.9) + stage.time * 0.4) * 0.4
  bed = (rgb(0.12, 0.15, 0.08) * (0.6 + pebble(point + ripple * 0.5))).mix(
    rgb(0.01, 0.075, 0.1),
    saturate(depth / 2),
  )
  sky = stage.day.zenith.mix(stage.day.horizon, ripple * ripple)
  glint = smoothstep(0.035, 0, abs(ripple - 0.66)) * smoothstep(0.4, 0.8, noise(flow * 0.5))
  stage.lit(bed + glint * rgb(0.6, 0.65, 0.65), point) + sky * (0.17 * smoothstep(0, 2, depth))
}

// Above the horizon there's a line of trees, then two ranges of hills, and then the sky.
fn distance_color(point: Vec2, height: F32, stage: Stage) -> Rgb {
  var color = sky(point, height, stage)
  for range in 0..3 {
    nearness = F32(range) / 2
    rolling = noise(vec2(point.x * (0.016 + nearness * 0.03), F32(range) * 9 + 2))
    crowns = abs(noise(vec2(point.x * 0.35, 3)) - 0.5) * 2 + noise(point * 1.4) * 0.7
    top = 4.5 - nearness * 4 + rolling * (6 - nearness * 3) + crowns * nearness * nearness
    green = rgb(0.1, 0.26, 0.12).mix(rgb(0.015, 0.06, 0.035), nearness) * stage.day.light
      * (0.8 + noise(point * 0.8) * 0.5 * nearness)
    misted = green.mix(stage.day.horizon.mix(stage.day.zenith, 0.6), 0.48 - nearness.sqrt() * 0.44)
    color = color.mix(misted, stage.coverage(height - top))
  }

  color
}

fn sky(point: Vec2, height: F32, stage: Stage) -> Rgb {
  clear = stage.day.horizon.mix(stage.day.zenith, smoothstep(0, 19, height))
  drifted = vec2(point.x * 0.03 + stage.time * 0.012, height * 0.16)
  billow = noise(drifted) * 0.6 + noise(drifted * 2.7) * 0.27 + noise(drifted * 7) * 0.13
  cloud = (stage.day.horizon + stage.day.light * 0.3) * (0.5 + billow * 0.6)
  (clear + rgb(1, 1, 1) * stars(point, stage)).mix(cloud, smoothstep(0.5, 0.72, billow) * 0.85)
}

// Each square of the sky has one star, somewhere near its middle.
fn stars(point: Vec2, stage: Stage) -> F32 {
  square = (point / 3).map(floor)
  seed = (square.x * 131 + square.y * 7919).to_int_clamped()
  star = (square + vec2(random(seed), random(seed +% 50)) * 0.7 + 0.15) * 3
  twinkle = 0.7 + 0.3 * sin(stage.time * 2 + star.x * 9)
  smoothstep(0.22, 0, (point - star).length()) * random(seed +% 99).powi(4) * twinkle
    * stage.day.night * 2
}
