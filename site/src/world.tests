import ./tests/helpers/pixels { pixel_of_place }
import ./tests/helpers/worlds { click, pass, stage_of, watch_to_the_end, win }

// A world in which the player is in the middle of a game.
pub fn playing(game: Game) -> World {
  World { game, earned: game.level, is_attended: true, is_waiting: true }
}

// A world that has just opened by itself, on any of a level's meadows.
pub fn seeded(level: Size, seed: Int) -> World {
  World { game: Game(level, seed), earned: level, seed }
}

pub fn window_of(world: World) -> Vec2 { world.pixels }

// Changes if any joint of any stem does.
fn fingerprint(game: Game) -> Int {
  game.meadow.vine.stems.sum(stem => stem.path.sum(joint => joint.x * 7 + joint.y))
}

// These figures are from before there were orchids, tussocks or a sleeping vine.
test "the first meadow sets off at once, and the left arrow wins it just as it always did" {
  var world = World()
  world.pass_time(0.5)
  expect world.game.meadow.vine.ledger().taken == 10
  win(edit world)
  expect world.game.ending?.tick == 960 and fingerprint(world.game) == 263_666_585
}

test "other meadows of the first level grow the vines that they always did" {
  vines = [2, 3, 4].map(seed => {
    var game = Game(1, seed)
    game.plant(:thyme, vec2(14, 46))
    var world = playing(game)
    watch_to_the_end(edit world)
    fingerprint(world.game)
  })

  expect vines == [260_937_410, 279_662_084, 226_013_292]
}

// These figures are from before a snip could free an orchid.
test "in the first meadow, snips at the feet of held plants leave the vines that they always did" {
  set_time_limit(2m)
  vines = [1, 2, 3].map(seed => {
    var game = Game(1, seed)
    game.plant(:tussock, vec2(2, 46))
    var world = playing(game)
    world.handle(:choose(:shears))
    for _ in 0..6 {
      pass(edit world, 9)
      vine = world.game.meadow.vine
      foot = vine.hosts[vine.coils[vine.coils.size - 1].host].at.inches()
      _ = click(edit world, pixel_of_place(foot, stage_of(world))) catch _ { continue }
    }

    watch_to_the_end(edit world)
    (world.game.supplies.snips, fingerprint(world.game))
  })

  expect vines == [(4, 306_901_564), (4, 291_746_056), (4, 272_124_716)]
}
