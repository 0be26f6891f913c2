import shading { Vec2 }
import ../report { Report }
import ../rules/host { Species }
import ../world { World }
import ./daylight { Daylight }

const wide = vec2(1280, 800)

fn point_at(edit world: World, point: Vec2, stage: Stage) {
  world.handle(:point((point - stage.camera.top_left) / stage.camera.size))
}

// The first meadow, with a seedling that stands well away from everything else.
fn with_seedling(species: Species, pixels: Vec2) -> (World, Stage) {
  var world = World()
  world.resize(pixels.x.to_int_clamped(), pixels.y.to_int_clamped())
  stage = Stage(pixels, 0, Daylight.after(0.0))
  world.handle(:choose(:seedling(species)))
  point_at(edit world, stage.point_of(vec2(3, 12)), stage)
  world.handle(:lift(true))
  (world, stage)
}

test "pointing at a cornflower's blossom shows its note" {
  var (world, stage) = with_seedling(:cornflower, wide)
  point_at(edit world, stage.point_of(vec2(3, 12)) - vec2(0, 7), stage)
  expect Report.of(world).specimen?.species == :cornflower
}
