// Draws the meadow's wildflowers, from the farthest to the nearest.
import gpu
import graphics { RenderPass }
import shading { Quad, Vec2, noise, rgb, smoothstep, vec2 }
import ../rules/host { Host }
import ../sim/meadow { Meadow }
import ./flora { Plant }
import ./part { Part }
import ./stage { Stage, to_ground }

// A plant can be pointed at from this many inches away.
const pointing_reach: F32 = 5

pub fn draw(edit pass: RenderPass, meadow: Meadow, stage: Stage) {
  plants = plants_of(meadow, stage)
  draw_shadows(edit pass, plants, stage)
  var parts = List<Part>()
  for plant in plants { plant.add_parts(edit parts, stage) }
  draw_parts(edit pass, parts, stage)
}

// A dying plant's shadow gives way to a patch of its own dead leaves.
fn draw_shadows(edit pass: RenderPass, plants: [Plant], stage: Stage) {
  pass.draw_quads(
    gpu.Buffer.of(plants.map(plant => (plant.point + to_ground, plant.wilt))),
    :alpha,
    ((root, wilt)) => Quad.rectangle(root + vec2(0.8, -0.6), vec2(13, 7) * (1 + wilt * 0.5), 0),
    (pixel, shadow) => {
      litter = rgb(0.07, 0.04, 0.018) * (shadow.1 * (0.4 + noise(pixel.position_2d() * 1.6)))
      stage.lit(litter, shadow.0)
        .with_alpha(smoothstep(0.5, 0.05, (pixel.uv - 0.5).length()) * (0.55 + shadow.1 * 0.35))
    },
  )
}

pub fn draw_parts(edit pass: RenderPass, parts: List<Part>, stage: Stage) {
  pass.draw_quads(
    gpu.Buffer.of(parts),
    :alpha,
    part => part.quad(stage),
    (pixel, part) => part.color_at(pixel, stage),
  )
}

fn plants_of(meadow: Meadow, stage: Stage) -> List<Plant> {
  var plants = List<Plant>()
  for id, host in meadow.vine.hosts {
    if host.species == :hawthorn { continue }
    wind = stage.turn(meadow.breeze.at(host.at.inches(), stage.time))
    plants.push(Plant { ..in_still_air(id, host, stage), wind })
  }

  plants.sorted_by(plant => (plant.point.y * 100).to_int_clamped())
}

fn in_still_air(id: Size, host: Host, stage: Stage) -> Plant {
  point = stage.point_of(host.at.inches())
  Plant { species: host.species, point, seed: id, wilt: flora.wilt_of(host) }
}

// The plant that's drawn nearest to a point. Their swaying is left out, so that the answer doesn't
// flicker while the pointer rests.
pub fn plant_at(point: Vec2, meadow: Meadow, stage: Stage) -> Size? {
  var nearest: Size? = none, reach = pointing_reach
  for id, host in meadow.vine.hosts {
    distance = if host.species == :hawthorn {
      (point - stage.point_of(host.at.inches())).length()
    } else {
      in_still_air(id, host, stage).distance(point, stage)
    }

    if distance < reach { (nearest, reach) = (id, distance) }
  }

  nearest
}
