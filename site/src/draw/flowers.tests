import ../report { Report }
import ../rules/host { Seedling, seedlings }
import ../tests/helpers/pixels { pixel_of_place, pixel_of_point }
import ../tests/helpers/worlds { point_at, stage_of }
import ../world { World }

const wide = vec2(1280, 800)

// The first meadow, with a seedling that stands well away from everything else.
fn with_seedling(species: Seedling, pixels: Vec2) -> (World, Stage) {
  var world = World()
  world.resize(pixels.x.to_int_clamped(), pixels.y.to_int_clamped())
  stage = stage_of(world)
  world.handle(:choose(:seedling(species)))
  point_at(edit world, pixel_of_place(vec2(3, 12), stage))
  world.handle(:lift(true))
  (world, stage)
}

test "pointing at a cornflower's blossom shows its note" {
  var (world, stage) = with_seedling(:cornflower, wide)
  point_at(edit world, pixel_of_point(stage.point_of(vec2(3, 12)) - vec2(0, 7), stage))
  expect Report.of(world).specimen?.species == :cornflower
}

fn parts_of(plant: Plant, stage: Stage) -> List<Part> {
  var parts = List<Part>()
  plant.add_parts(edit parts, stage)
  parts
}

test "the trowel picks a plant up by any part of it that's drawn" {
  set_time_limit(2m)
  var (world, stage) = with_seedling(each(seedlings), each(wide, vec2(400, 800)))
  seedling =
    plants_of(world.game.meadow, stage).max_by(plant => plant.seed) else panic("it's there")
  world.handle(:choose(:trowel))
  for part in parts_of(seedling, stage) {
    point_at(edit world, pixel_of_point(part.base, stage))
    world.handle(:press)
    expect world.hand.task is :carrying(host) and host == seedling.seed
    world.handle(:let_go)
  }
}

test "in a crowd, a blossom brings up its own plant's note, unless another's is as close" {
  set_time_limit(2m)
  var (world, stage) = with_seedling(:daisy, each(wide, vec2(400, 800)))
  plants = plants_of(world.game.meadow, stage)
  targets = plants.flat_map(plant => {
    heads = parts_of(plant, stage).filter(part => part.shape is :globe | :rays | :fringe | :florets)
    heads.map(head => (head.base, plant.species)) + [(plant.point, plant.species)]
  })

  for (point, _) in targets {
    point_at(edit world, pixel_of_point(point, stage))
    named = Report.of(world).specimen?.species
    expect targets.any(((other, species)) => named == species and (other - point).length() < 2)
  }
}
