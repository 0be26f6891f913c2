// The far hedge: a row of hawthorns in blossom, whose leaves are placed by the GPU.
import gpu
import graphics { RenderPass }
import math { tau }
import shading { Quad, Vec2, black, direction, noise, random, rgb, saturate, sin, smoothstep, vec2 }
import ../sim/land
import ./part { Part }
import ./stage { Stage }

const bush_count = 24
const bush_spacing: F32 = 9.5
const parts_in_a_bush = 360

data Bush { center: Vec2, radius: F32 }

pub fn draw(edit pass: RenderPass, stage: Stage) {
  row = bushes(stage)
  pass.draw_quads(
    gpu.Buffer.of(row),
    :alpha,
    bush => Quad.square(bush.center + vec2(-1, 4), bush.radius * 1.6),
    (pixel, _) => black.with_alpha(smoothstep(0.5, 0.2, (pixel.uv - 0.5).length()) * 0.55),
  )

  pass.draw_quads(
    gpu.Buffer.filled_by(row.size * parts_in_a_bush, k => row[k / parts_in_a_bush].part(k, stage)),
    :alpha,
    part => part.quad(stage),
    (pixel, part) => part.color_at(pixel, stage),
  )
}

// The hedge goes on past both sides of the meadow, as far as the horizon or the window's edge.
fn bushes(stage: Stage) -> List<Bush> {
  row = List.filled_by(bush_count, k => {
    across = land.breadth / 2 + (F32(k) - bush_count / 2) * bush_spacing
    point = stage.point_of(vec2(land.length + 6 + F32(k % 2) * 2 + random(k), across))
    Bush {
      center: point - vec2(0, 1),
      radius: (7.2 + random(k + 50) * 2) * stage.scale(point).powi(2),
    }
  })

  row.filter(bush => bush.center.y > stage.horizon() - 3)
}

// The first parts are the bush's dark inside. The rest spiral in from its rim to its middle, and
// are brighter where they face the sun.
fn Bush.part(self, k: Int, stage: Stage) -> Part {
  depth = F32(k % parts_in_a_bush) / parts_in_a_bush
  if depth == 0 {
    span = vec2(0, -0.01)
    return Part {
      shape: :stalk,
      base: @center,
      span,
      radius: @radius,
      color: rgb(0.01, 0.03, 0.015),
    }
  }

  outward = direction(random(k) * F32(tau)) * (1 - depth).sqrt()
  base = @center + outward * @radius
  sunlit = saturate(0.4 - outward.y * 0.6 - outward.x * 0.2).powi(2) + random(k +% 70_000) * 0.15
  rustle = sin(stage.time * 2.2 + base.x + base.y) * 0.16
  way = (outward + direction(random(k +% 90_000) * F32(tau) + rustle)).normalize_or_zero()
  if k % 3 == 0 and noise(base * 0.4) + sunlit * 0.25 > 0.66 {
    color = rgb(1, 0.88, 0.84) * (0.3 + sunlit * 0.8)
    return Part { shape: :florets, base, span: vec2(0.3, -1), radius: 0.85, color }
  }

  color = rgb(0.015, 0.06, 0.03).mix(rgb(0.13, 0.3, 0.05), sunlit)
  Part { shape: :toothed_leaf, base, span: way * 2.1, radius: 0.75, color }
}
