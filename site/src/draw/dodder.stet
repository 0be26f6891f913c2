// The vine: its stems, the sap that runs along them, and its coils.
import gpu
import graphics { Fragment, RenderPass }
import shading { Quad, Rgb, Rgba, Vec2, abs, black, fract, rgb, saturate, sin, smoothstep, vec2 }
import ../rules/stem { Stem }
import ../sim/clock
import ../sim/meadow { Meadow }
import ../sim/tip { Tip, beat_ticks }
import ./stage { Stage, to_ground }

const gold = rgb(1.45, 0.34, 0.012)
const orange = rgb(1, 0.17, 0.008)
const withered = rgb(0.66, 0.33, 0.035)
const sap = rgb(1.2, 0.9, 0.25)

// A short, straight piece of vine. `joint` counts segments from the start of its stem, and `flow`
// is 1 while sap is running through it.
data Strand { from: Vec2, to: Vec2, radius: F32, color: Rgb, joint: F32 = 0, flow: F32 = 0 }

pub fn strands(meadow: Meadow, stage: Stage) -> gpu.Buffer<Strand> {
  var all = List<Strand>()
  for id in 0..meadow.vine.stems.size { add_stem(edit all, meadow, id, stage) }
  for id, coil in meadow.vine.coils {
    if coil.is_on { add_coil(edit all, meadow, id, stage) }
  }

  gpu.Buffer.of(all)
}

// These have square ends, so that they don't darken each other where they meet.
pub fn draw_shadows(edit pass: RenderPass, all: gpu.Buffer<Strand>) {
  pass.draw_quads(
    all,
    :alpha,
    strand => {
      half = (strand.to - strand.from) / 2
      down = half.perpendicular().normalize_or_zero() * 0.45
      Quad { center: strand.from + half + to_ground * 0.7, across: half, down }
    },
    (pixel, _) => black.with_alpha(smoothstep(0.5, 0, abs(pixel.uv.y - 0.5)) * 0.4),
  )
}

pub fn draw(edit pass: RenderPass, all: gpu.Buffer<Strand>, stage: Stage) {
  pass.draw_quads(
    all,
    :alpha,
    strand => Quad.stroke(strand.from, strand.to, strand.radius * 1.5 + stage.pixel),
    (pixel, strand) => strand.color_at(pixel, stage),
  )
}

// Beads of sap run out toward the tips. The vine keeps some of its color at night.
fn Strand.color_at(self, pixel: Fragment, stage: Stage) -> Rgba? {
  (span, offset) = (@to - @from, pixel.position_2d() - @from)
  along = saturate(offset.dot(span) / max(span.length_squared(), 0.0001))
  bead = smoothstep(0.08, 0, abs(fract((@joint + along - stage.time * 9) / 13) - 0.5)) * @flow
  coverage = stage.coverage((offset - span * along).length() - @radius * (1 + bead * 0.5))
  if coverage == 0 { return none }

  way = span.normalize_or_zero()
  underside = (way.cross(offset) * way.x / @radius).clamp(-1, 1)
  color = @color * (0.92 - underside * 0.38)
  (stage.lit(color, @from).mix(color, 0.3 + @flow * 0.4) + sap * bead).with_alpha(coverage)
}

fn add_stem(edit all: List<Strand>, meadow: Meadow, id: Size, stage: Stage) {
  stem = meadow.vine.stems[id]
  tip = meadow.tips.first_where(tip => tip.stem == id)
  idle = stage.time - clock.seconds(meadow.fed_at[id])
  flow = if stem.is_whole() { smoothstep(1.2, 0.5, idle) } else { 0 }
  resting = if stem.is_coiled { orange } else { withered }
  color = gold.mix(resting, smoothstep(0.5, 5, idle))

  var from = stage.point_of(stem.path[0].inches())
  for joint in 1..stem.path.size {
    var to = joint_point(stem, id, joint, stage)
    if joint == stem.path.size - 1 and tip is some(growing) { to = tip_point(stem, growing, stage) }
    is_gap = stem.cut_at is some(cut) and cut - 1 < joint <= cut + 1
    if not is_gap {
      taper = if stem.is_coiled {
        1
      } else {
        0.6 + saturate(F32(stem.path.size - joint) / 14) * 0.3
      }

      radius = max(0.2 * taper * stage.scale(to), stage.pixel * 0.6)
      all.push(Strand { from, to, radius, color, joint: F32(joint + id * 4), flow })
    }

    from = to
  }
}

// A stem trembles a little, except where it leaves its coil.
fn joint_point(stem: Stem, id: Size, joint: Size, stage: Stage) -> Vec2 {
  tremble = sin(stage.time * 1.7 - F32(joint) * 0.16 + F32(id)) * saturate(F32(joint) / 10)
  stage.point_of(stem.path[joint].inches()) + vec2(0.1, 0.22) * tremble
}

// A tip glides along its newest segment, and gets to the end just as the next one is added.
pub fn tip_point(stem: Stem, tip: Tip, stage: Stage) -> Vec2 {
  last = stem.path.size - 1
  grown = saturate((stage.time - clock.seconds(tip.grew_at)) / clock.seconds(beat_ticks))
  joint_point(stem, tip.stem, max(last - 1, 0), stage)
    .mix(joint_point(stem, tip.stem, last, stage), grown)
}

// A coil winds up its host's stalk a turn at a time, and swells with the sap that it's storing.
fn add_coil(edit all: List<Strand>, meadow: Meadow, id: Size, stage: Stage) {
  coil = meadow.vine.coils[id]
  host = meadow.vine.hosts[coil.host]
  center = stage.point_of(host.at.inches())
  age = stage.time - clock.seconds(meadow.buddings[id].wound_at)
  color = if host.is_drained() { orange * 0.8 } else { gold }
  if coil.stem is some(stem) {
    from = joint_point(meadow.vine.stems[stem], stem, meadow.vine.stems[stem].path.size - 1, stage)
    all.push(Strand { from, to: from.mix(center, saturate(age * 3)), radius: 0.2, color })
  }

  for turn in 0..5 {
    wound = saturate(age * 2.5 - F32(turn))
    if wound == 0 { return }
    from = center + vec2(-0.5, 1.7 - F32(turn) * 0.85)
    radius = 0.15 + F32(coil.stored) * 0.0014
    all.push(Strand { from, to: from + vec2(1, -0.6) * wound, radius, color })
  }
}
