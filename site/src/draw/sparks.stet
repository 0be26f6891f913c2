// Small lights that explain what's going on: where the tips are, which plant each is making for,
// and which plant has just been caught.
import gpu
import graphics { RenderPass }
import shading { Quad, Rgb, Vec2, abs, exp, fract, rgb, smoothstep, vec2 }
import ../rules/host { Host }
import ../sim/clock
import ../sim/land
import ../sim/meadow { Meadow }
import ../sim/tip { Tip }
import ./dodder
import ./stage { Stage }
import ./wafts

const amber = rgb(1.6, 0.9, 0.2)
const orchid_pink = rgb(1.1, 0.4, 1.05)
const alarm_red = rgb(3, 0.02, 0.02)
const dot_spacing: F32 = 1.5

// A soft point of light, or else a thin ring.
pub data Spark { center: Vec2, radius: F32, color: Rgb, is_ring: Bool = false }

pub fn draw(edit pass: RenderPass, sparks: List<Spark>, stage: Stage) {
  pass.draw_quads(
    gpu.Buffer.of(sparks),
    :add,
    spark => Quad.square(spark.center, spark.radius + 0.5),
    (pixel, spark) => spark.color.with_alpha(spark.brightness(pixel.position_2d(), stage)),
  )
}

fn Spark.brightness(self, point: Vec2, stage: Stage) -> F32 {
  distance = (point - @center).length()
  if @is_ring { return stage.coverage(abs(distance - @radius) - 0.1) }
  exp(-distance / @radius * 4) * smoothstep(@radius, @radius * 0.6, distance) * 2
}

pub fn of_vine(meadow: Meadow, stage: Stage) -> List<Spark> {
  var sparks = List<Spark>()
  for tip in meadow.tips { add_tip(edit sparks, tip, meadow, stage) }
  for id, coil in meadow.vine.coils {
    age = stage.time - clock.seconds(meadow.buddings[id].wound_at)
    if age > 1 or not coil.is_on { continue }
    host = meadow.vine.hosts[coil.host]
    color = wafts.color_of(host.species) * (1 - age)
    center = stage.point_of(host.at.inches())
    sparks.push(Spark { center, radius: age.sqrt() * 6, color, is_ring: true })
  }

  // At first the vine is only one small coil, so rings close in on it to catch the eye.
  if stage.time < 4 or meadow.vine.stems.is_empty() {
    center = stage.point_of(land.start)
    color = amber * fract(stage.time)
    sparks.push(Spark { center, radius: 9 - fract(stage.time) * 7, color, is_ring: true })
  }

  sparks
}

// A tap inside an orchid's ring is on that orchid.
pub fn ring_of(orchid: Host, stage: Stage) -> Spark {
  center = stage.point_of(orchid.at.inches())
  Spark { center, radius: land.elbow_room, color: orchid_pink * 0.7, is_ring: true }
}

// A glow and a ring pick each orchid out from the other flowers. One that the vine holds has red
// rings, which spread out from it.
pub fn of_orchids(meadow: Meadow, stage: Stage) -> List<Spark> {
  var sparks = List<Spark>()
  for id, host in meadow.vine.hosts {
    if host.species != :orchid { continue }
    ring = ring_of(host, stage)
    glow = Spark { center: ring.center - vec2(0, 7), radius: 11, color: orchid_pink * 0.2 }
    if not host.is_drained() { sparks.push(glow) }
    if not meadow.vine.holds(id) {
      sparks.push(ring)
      continue
    }

    sparks.push(Spark { ..ring, color: alarm_red })
    for k in 0..3 {
      spread = fract(stage.time * 0.7 + F32(k) / 3)
      sparks.push(Spark {
        ..ring,
        radius: ring.radius + spread * 5,
        color: alarm_red * (1 - spread),
      })
    }
  }

  sparks
}

// A tip dims as it goes hungry. If it has caught a scent, it wears that scent's color, and a line
// of dots runs from it to the plant.
fn add_tip(edit sparks: List<Spark>, tip: Tip, meadow: Meadow, stage: Stage) {
  point = dodder.tip_point(meadow.vine.stems[tip.stem], tip, stage)
  vigor = 1 / (1 + F32(tip.hungry_for) * 0.5)
  sparks.push(Spark { center: point, radius: 1.5, color: amber * vigor })

  host = meadow.vine.hosts[tip.quarry else return]
  color = wafts.color_of(host.species) * vigor
  sparks.push(Spark { center: point, radius: 1.1, color, is_ring: true })
  way = stage.point_of(host.at.inches()) - point
  for k in 1..(way.length() / dot_spacing).to_int_clamped(0, 40) {
    center = point + way.normalize_or_zero() * ((F32(k) + fract(stage.time * 1.5)) * dot_spacing)
    sparks.push(Spark { center, radius: 0.5, color: color * 1.1 + amber * 0.25 })
  }
}
