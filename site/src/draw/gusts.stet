// The player's gusts, drawn as pale streaks that sweep forward and curl away.
import gpu
import graphics { Fragment, RenderPass }
import shading { Quad, Rgba, abs, random, rgb, saturate, sin, smoothstep }
import ../sim/breeze { Breeze, Gust }
import ./stage { Stage }

const streaks_in_a_gust = 2
const streak_seconds: F32 = 1.3

// `curl` is how far the streak bends to one side, from -1 to 1.
data Streak { quad: Quad, curl: F32, age: F32 }

pub fn draw(edit pass: RenderPass, breeze: Breeze, stage: Stage) {
  fresh = breeze.gusts.filter(gust => stage.time - gust.born < streak_seconds)
  streaks =
    fresh.flat_map(gust => List.filled_by(streaks_in_a_gust, k => Streak.of(gust, k, stage)))
  pass.draw_quads(
    gpu.Buffer.of(streaks),
    :alpha,
    streak => streak.quad,
    (pixel, streak) => streak.color_at(pixel),
  )
}

fn Streak.of(gust: Gust, k: Int, stage: Stage) -> Streak {
  seed = (gust.born * 100).to_int_clamped() * 7 + k * 2
  way = stage.turn(gust.velocity).normalize_or_zero()
  side = (F32(k) + random(seed)) / streaks_in_a_gust * 2 - 1
  center = stage.point_of(gust.from)
    + way.perpendicular() * (side * 10)
    + way * (2 + random(seed + 1) * 10)
  Streak {
    quad: Quad { center, across: way * 13, down: way.perpendicular() * 6 },
    curl: side,
    age: (stage.time - gust.born) / streak_seconds,
  }
}

// The streak's whole path is in its quad, and a short, bright stretch runs along it.
fn Streak.color_at(self, pixel: Fragment) -> Rgba {
  along = pixel.uv.x
  off_path = abs(
    pixel.uv.y - 0.5 - @curl * (along.powi(4) * 0.8 - 0.38) - sin(along * 8 + @curl * 20) * 0.05
  )
  stretch =
    saturate(1 - abs(along - (@age * 1.4 - 0.1)) * 3.5) * smoothstep(0.5, 0.3, abs(along - 0.5))
  rgb(0.9, 1, 1).with_alpha(smoothstep(0.02, 0.002, off_path) * stretch * stretch * 0.65)
}
