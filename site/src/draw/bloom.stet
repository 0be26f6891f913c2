// When the vine reaches the hedge it comes into flower, in a wave that runs back to where it began.
import graphics { RenderPass }
import shading { Vec2, random, rgb, smoothstep, vec2 }
import ../sim/clock
import ../sim/game { Game }
import ../sim/land
import ./flowers
import ./part { Part }
import ./sparks { Spark }
import ./stage { Stage }

const joints_between_flowers = 7
const wave_speed: F32 = 32
const cream = rgb(1.35, 1.2, 0.9)

pub fn draw(edit pass: RenderPass, game: Game, stage: Stage) {
  ending = game.ending else return
  if ending.verdict != :crossed { return }

  var blossoms = List<Part>(), glints = List<Spark>()
  for k, at in places(game) {
    age = stage.time
      - clock.seconds(ending.tick)
      - (land.length - at.x) / wave_speed
      - random(k) * 0.6
    if age <= 0 { continue }
    base = stage.point_of(at)
    radius = smoothstep(0, 0.7, age) * (0.7 + random(k + 9000) * 0.55) + 0.01
    blossoms.push(Part {
      shape: :florets,
      base,
      span: vec2(random(k) - 0.5, -1),
      radius,
      color: cream,
    })

    glow = smoothstep(3, 0, age) * smoothstep(0, 0.2, age)
    glints.push(Spark {
      center: base - vec2(0, age * 3),
      radius: 1.3,
      color: rgb(1.3, 0.8, 0.25) * glow,
    })
  }

  flowers.draw_parts(edit pass, blossoms, stage)
  sparks.draw(edit pass, glints, stage)
}

// Only the stems that found a host have flowers.
fn places(game: Game) -> List<Vec2> {
  var found = List<Vec2>()
  for stem in game.meadow.vine.stems {
    if not stem.is_coiled { continue }
    for joint in 0..stem.path.size by joints_between_flowers {
      found.push(stem.path[joint].inches())
    }
  }

  found
}
