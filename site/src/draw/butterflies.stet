// Butterflies, which fade away at night, and wherever the flowers are dying. They have no state,
// since the time says where each one is.
import gpu
import graphics { Fragment, RenderPass }
import shading {
  Quad, Rgb, Rgba, Vec2, abs, cos, floor, fract, mix, random, rgb, sin, smoothstep, vec2,
}
import ../rules/host { Host }
import ../sim/meadow { Meadow }
import ../sim/sowing
import ./flora
import ./stage { Stage }

const butterfly_count = 9
const seconds_between_visits: F32 = 11
const wing_colors: [Rgb; 3] = [rgb(1.1, 1.1, 0.95), rgb(0.3, 0.55, 1.3), rgb(1.05, 1.1, 0.25)]

// Each butterfly has a run of nine flowers, which starts among the first 44 so that it fits in most
// meadows. The stride has no factor in common with 44, so the runs are scattered and all differ.
const run_length = 9
const run_starts = 44
const run_stride = 19

// `presence` fades to 0 as the flowers that it's flying between die.
pub data Flight { point: Vec2, presence: F32, is_perched: Bool }

// `spread` is how far open its wings are.
data Butterfly { point: Vec2, tilt: F32, spread: F32, color: Rgb, presence: F32 }

pub fn draw(edit pass: RenderPass, meadow: Meadow, stage: Stage) {
  butterflies =
    List.filled_by(butterfly_count, k => Butterfly.of(k, flight(k, meadow, stage), stage))
  pass.draw_quads(
    gpu.Buffer.of(butterflies),
    :alpha,
    butterfly => Quad.rectangle(butterfly.point, vec2(3.2 * butterfly.spread, 3), butterfly.tilt),
    (pixel, butterfly) => butterfly.color_at(pixel, stage),
  )
}

// A butterfly wanders from one flower to the next, and rests there for a moment.
pub fn flight(k: Int, meadow: Meadow, stage: Stage) -> Flight {
  visits = stage.time / seconds_between_visits + random(k)
  visit = floor(visits).to_int_clamped()
  (from, to) = (flower(k, visit, meadow), flower(k, visit + 1, meadow))
  share = smoothstep(0.15, 1, fract(visits))
  wander = vec2(sin(stage.time * 1.3 + F32(k)), cos(stage.time * 2.9 + F32(k * 2)))
  Flight {
    point: stage.point_of(from.at.inches().mix(to.at.inches(), share))
      - vec2(0, 4)
      + wander * (share * (1 - share) * 12),
    presence: smoothstep(0.8, 0.4, mix(flora.wilt_of(from), flora.wilt_of(to), share)),
    is_perched: share == 0,
  }
}

// A butterfly visits a run of flowers that were sown one after another, so it keeps to its own
// corner. In a sparse meadow, a run wraps round to the first plants. It leaves out seedlings, or
// the butterfly would jump whenever one was planted.
fn flower(k: Int, visit: Int, meadow: Meadow) -> Host {
  run_start = sowing.first_free_flower + (k * run_stride) % run_starts
  choice = run_start + (random(k * 1000 + visit) * run_length).to_int_clamped(0, run_length)
  meadow.vine.hosts[choice % meadow.sown]
}

fn Butterfly.of(k: Int, now: Flight, stage: Stage) -> Butterfly {
  beat = stage.time * (if now.is_perched { 1.5 } else { 13 }) + F32(k)
  Butterfly {
    point: now.point,
    tilt: sin(stage.time * 0.9 + F32(k)) * 0.6,
    spread: 0.3 + abs(cos(beat)) * 0.7,
    color: wing_colors[k % 3],
    presence: now.presence * smoothstep(0.6, 0.2, stage.day.night),
  }
}

// Each side has a forewing and a smaller hindwing, with a dark border.
fn Butterfly.color_at(self, pixel: Fragment, stage: Stage) -> Rgba {
  wing = vec2(abs(pixel.uv.x - 0.5), pixel.uv.y - 0.5) * 2
  forewing = (wing - vec2(0.5, -0.28)).rotate(vec2(0.8, 0.6)) / vec2(0.56, 0.38)
  from_middle = min(forewing.length(), (wing - vec2(0.33, 0.3)).length() / 0.36)
  dark = max(smoothstep(0.72, 0.95, from_middle), smoothstep(0.14, 0.06, wing.x))
  stage.lit(@color.mix(rgb(0.03, 0.025, 0.03), dark), @point)
    .with_alpha(smoothstep(1.08, 0.92, from_middle) * @presence)
}
