// Scent, made visible. Each puff is a faint mist of the size that a tip can smell, with a few
// bright specks that show which way it's going.
import gpu
import graphics { Fragment, RenderPass }
import math { tau }
import shading { Quad, Rgb, Rgba, Vec2, direction, noise, random, rgb, smoothstep, vec2 }
import ../rules/host { Species }
import ../rules/spot
import ../sim/air { Waft, puff_ticks }
import ../sim/clock
import ../sim/meadow { Meadow }
import ./stage { Stage }

const specks_in_a_puff = 2

pub table color_of(species: Species) -> Rgb {
  :clover     => rgb(1, 0.13, 0.45)
  :thyme      => rgb(0.55, 0.16, 1)
  :nettle     => rgb(0.4, 1, 0.3)
  :daisy      => rgb(1, 0.95, 0.4)
  :cornflower => rgb(0.1, 0.42, 1)
  :orchid     => rgb(1, 0.55, 0.85)
  :tussock    => rgb(0, 0, 0)
  :hawthorn   => rgb(0.6, 0.9, 0.85)
}

// `age` runs from 0 to 1.
data Cloud {
  center: Vec2,
  velocity: Vec2,
  radius: F32,
  color: Rgb,
  density: F32,
  age: F32,
  seed: Int,
}

pub fn clouds(meadow: Meadow, stage: Stage) -> List<Cloud> {
  since_tick = stage.time - clock.seconds(meadow.tick)
  meadow.air.wafts.map(waft => Cloud.of(waft, since_tick, stage))
}

pub fn draw_mist(edit pass: RenderPass, all: [Cloud], stage: Stage) {
  pass.draw_quads(
    gpu.Buffer.of(all),
    :alpha,
    cloud => Quad.square(cloud.center, cloud.radius),
    (pixel, cloud) => cloud.color_at(pixel, stage),
  )
}

pub fn draw_specks(edit pass: RenderPass, all: [Cloud], stage: Stage) {
  pass.draw_quads(
    gpu.Buffer.filled_by(all.size * specks_in_a_puff, k => {
      all[k / specks_in_a_puff].speck(k % specks_in_a_puff, stage)
    }),
    :add,
    speck => Quad.stroke(speck.tail, speck.head, speck.radius),
    (pixel, speck) => speck.color.with_alpha(smoothstep(0.5, 0.1, (pixel.uv - 0.5).length())),
  )
}

fn Cloud.of(waft: Waft, since_tick: F32, stage: Stage) -> Cloud {
  puff = waft.puff()
  age = (F32(waft.age) + since_tick / clock.tick_seconds) / puff_ticks
  Cloud {
    center: stage.point_of(waft.at + waft.velocity * since_tick),
    velocity: stage.turn(waft.velocity),
    radius: spot.in_inches(puff.radius),
    color: color_of(waft.species),
    density: (F32(puff.strength) / 150).sqrt() * smoothstep(0, 0.12, age) * smoothstep(1, 0.8, age),
    age,
    seed: (waft.born * 97 + waft.host) * 8,
  }
}

fn Cloud.color_at(self, pixel: Fragment, stage: Stage) -> Rgba {
  offset = pixel.uv - 0.5
  wisps = noise(offset * vec2(2.5, 4.5) + random(@seed) * 90 + @age * 2)
  (@color * (0.8 - stage.day.night * 0.35)).with_alpha(
    smoothstep(0.5, 0.1, offset.length()) * wisps * wisps * @density * 0.22
  )
}

data Speck { tail: Vec2, head: Vec2, radius: F32, color: Rgb }

// A speck circles its puff's center, and is drawn out into a streak by a strong wind.
fn Cloud.speck(self, k: Int, stage: Stage) -> Speck {
  (luck, reach) = (random(@seed +% k), random(@seed +% k +% 4))
  orbit = direction(luck * F32(tau) + @age * (reach - 0.5) * 5)
  head = @center + orbit * (@radius * reach.sqrt() * (0.3 + @age * 0.5))
  Speck {
    tail: head - @velocity * (0.03 + @velocity.length() * 0.011),
    head,
    radius: max(0.17 + luck * luck * 0.2, stage.pixel),
    color: @color * (@density * 1.7),
  }
}
