// The grass, which dodder can't live on. It bends with the wind, so it shows where the air is
// going. Each frame's blades are worked out afresh on the GPU.
import gpu
import graphics { Fragment, RenderPass }
import shading { Quad, Rgb, Rgba, Vec2, abs, noise, random, rgb, saturate, sin, smoothstep, vec2 }
import ../sim/breeze { Breeze, wind }
import ../sim/brook { Brook }
import ./ground
import ./stage { Stage, to_ground }

const blade_count = 30_000
const half_width: F32 = 0.2

// A blade rises by `height` and curves sideways by `lean`.
data Blade { root: Vec2, height: F32, lean: F32, color: Rgb }

pub fn draw(edit pass: RenderPass, stage: Stage, brook: Brook, breeze: Breeze) {
  (weather, gusts) = (breeze.weather, breeze.gusts)
  blades = gpu.Buffer.filled_by(blade_count, k => {
    root = root_of(k, stage)
    at = stage.place_at(root - to_ground)
    blowing = stage.turn(wind(weather, gusts, at, stage.time))
    Blade.grown(k, root, ground.shore_distance(root, stage, brook), blowing, stage)
  })

  pass.draw_quads(
    blades,
    :alpha,
    blade => blade.quad(),
    (pixel, blade) => blade.color_at(pixel, stage),
  )
}

// The blades are numbered from the horizon forward, so that near ones cover far ones.
fn root_of(k: Int, stage: Stage) -> Vec2 {
  corner = stage.from_window(vec2(random(k), 1))
  vec2(corner.x, stage.horizon() + (corner.y + 5 - stage.horizon()) * F32(k) / blade_count)
}

fn Blade.grown(k: Int, root: Vec2, from_water: F32, wind: Vec2, stage: Stage) -> Blade {
  (luck, tilt) = (random(k +% 100_000), random(k +% 200_000) - 0.5)
  tussock = noise(root * 0.22)
  height = (1.2 + luck * 1.3 + tussock * luck * 2.2) * stage.scale(root).powi(3)
    * smoothstep(0, 1.4, from_water)

  // Waves run through the grass, and a bent blade shows its paler side.
  wave = noise(root * 0.09 + stage.turn(vec2(stage.time * 0.55, 0)))
  push = wind * (0.03 + wave * 0.07)
  flutter = sin(stage.time * (2 + luck * 2) + F32(k)) * 0.06
  sheen = saturate(push.length() - 0.2)
  green = ground.turf(root) * (0.8 + luck * 0.75) + rgb(0.07, 0.12, 0.07) * sheen
  Blade {
    root,
    height: height
      * (1 - saturate(push.y * 0.5 + abs(push.x) * 0.25) * 0.7 - min(push.y, 0) * 0.15),
    lean: height * (tilt * 0.8 + push.x.tanh() + flutter),
    color: stage.lit(green, root),
  }
}

fn Blade.quad(self) -> Quad {
  Quad {
    center: @root + vec2(@lean * 0.375, -@height / 2),
    across: vec2(half_width * 1.5 + abs(@lean) * 0.125, 0),
    down: vec2(-@lean, @height) / 2,
  }
}

fn Blade.color_at(self, pixel: Fragment, stage: Stage) -> Rgba? {
  up = 1 - pixel.uv.y
  off_center = abs(pixel.position_2d().x - @root.x - @lean * up * up)
  coverage = stage.coverage(off_center - half_width * (1 - up * up))
  if coverage == 0 { return none }
  (@color * (0.6 + up * 0.85)).with_alpha(coverage * saturate(up * 5) * saturate(6 - up * 6))
}
