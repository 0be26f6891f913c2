import ../sim/game { Game }
import ../tests/helpers/games { aim_at }
import ../tests/helpers/plots { plot }
import ./daylight { Daylight }

test "a butterfly keeps near its flowers, and is gone once they're drained" {
  stage = Stage(vec2(1280, 800), 5, Daylight.after(0.0))
  var meadow = plot(:thyme, [])
  living = flight(each(0..9), meadow, stage)
  expect living.presence == 1
  expect (living.point - stage.point_of(meadow.vine.hosts[0].at.inches())).length() < 9
  for _ in 0..400 { meadow.step() }
  expect flight(0, meadow, stage).presence == 0
}

fn flights(game: Game, seconds: F32) -> List<Flight> {
  stage = Stage(vec2(1280, 800), seconds, Daylight.after(0.0))
  List.filled_by(butterfly_count, k => flight(k, game.meadow, stage))
}

test "planting in a sparse meadow doesn't send a butterfly across it" {
  sizes = List.filled_by(40, seed => (Game(7, seed).meadow.vine.hosts.size, seed))
  var game = Game(7, sizes.sorted()[0].1)
  before = flights(game, 5)
  game.plant(:thyme, aim_at(vec2(1, 1)))
  expect flights(game, 5) == before
}

test "no seedling ever moves a butterfly" (seed: u8, seconds: u8) {
  set_time_limit(2m)
  var game = Game(each(1, 7), seed)
  before = flights(game, F32(seconds))
  for k in 0..8 {
    game.plant(:daisy, aim_at(vec2(0, F32(k) * 10 + 5)))
    expect flights(game, F32(seconds)) == before
  }
}
