// Draws the meadow's wildflowers, from the farthest to the nearest.
import gpu
import graphics { RenderPass }
import shading { Quad, noise, rgb, smoothstep, vec2 }
import ../sim/meadow { Meadow }
import ./flora { Plant }
import ./part { Part }
import ./stage { Stage, to_ground }

pub fn draw(edit pass: RenderPass, meadow: Meadow, stage: Stage) {
  plants = plants_of(meadow, stage)
  draw_shadows(edit pass, plants, stage)
  var parts = List<Part>()
  for plant in plants { plant.add_parts(edit parts, stage) }
  draw_parts(edit pass, parts, stage)
}

// A dying plant's shadow gives way to a patch of its own dead leaves.
fn draw_shadows(edit pass: RenderPass, plants: [Plant], stage: Stage) {
  pass.draw_quads(
    gpu.Buffer.of(plants.map(plant => (plant.point + to_ground, plant.wilt))),
    :alpha,
    ((root, wilt)) => Quad.rectangle(root + vec2(0.8, -0.6), vec2(13, 7) * (1 + wilt * 0.5), 0),
    (pixel, shadow) => {
      litter = rgb(0.07, 0.04, 0.018) * (shadow.1 * (0.4 + noise(pixel.position_2d() * 1.6)))
      stage.lit(litter, shadow.0)
        .with_alpha(smoothstep(0.5, 0.05, (pixel.uv - 0.5).length()) * (0.55 + shadow.1 * 0.35))
    },
  )
}

pub fn draw_parts(edit pass: RenderPass, parts: List<Part>, stage: Stage) {
  pass.draw_quads(
    gpu.Buffer.of(parts),
    :alpha,
    part => part.quad(stage),
    (pixel, part) => part.color_at(pixel, stage),
  )
}

fn plants_of(meadow: Meadow, stage: Stage) -> List<Plant> {
  var plants = List<Plant>()
  for id, host in meadow.vine.hosts {
    if host.species == :hawthorn { continue }
    plants.push(Plant {
      species: host.species,
      point: stage.point_of(host.at.inches()),
      seed: id,
      wilt: flora.wilt_of(host),
      wind: stage.turn(meadow.breeze.at(host.at.inches(), stage.time)),
    })
  }

  plants.sorted_by(plant => (plant.point.y * 100).to_int_clamped())
}
