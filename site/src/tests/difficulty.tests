// Tests of how each level's meadows differ from the last one's.
import shading { vec2 }
import ../sim/game { Game }

// The square inches of water in a meadow.
fn water(game: Game) -> Int {
  List
    .filled_by(76, y => {
      List.filled_by(150, x => vec2(F32(x), F32(y))).count(at => game.meadow.brook.distance(at) < 0)
    })
    .sum()
}

// The farthest that the breeze swings in ten minutes, in degrees from straight off the hedge.
fn swing(game: Game) -> Int {
  List
      .filled_by(600, second => {
        wind = game.meadow.breeze.weather.prevailing(F32(second))
        (wind.y.atan2(-wind.x).abs() * 57.3).to_int_clamped()
      })
      .max()
    else 0
}

test "each meadow up to the seventh has a wider brook and a more fickle breeze than the last" {
  (level, seed) = (each(1..7), each(0..3))
  (easier, harder) = (Game(level, seed), Game(level + 1, seed + 1))
  expect water(harder) > water(easier) and swing(harder) > swing(easier)
}

test "after the seventh, meadows get no harder" {
  (seventh, later) = (Game(7, 1).meadow, Game(each(8, 1000), 1).meadow)
  expect later.brook.half_width == seventh.brook.half_width
  expect later.breeze.weather.veer == seventh.breeze.weather.veer
  expect later.vine.hosts.size > 45
}

test "later meadows have fewer flowers, on the whole" {
  set_time_limit(2m)
  flowers = [1, 3, 5, 7].map(level => List.filled_by(20, seed => Game(level, seed).fatal).sum())
  expect flowers[0] > flowers[1] > flowers[2] > flowers[3]
}

test "every meadow begins with a hedge at its far end, a limit that isn't met, and no ending" (
  level: u8,
  seed: u32,
) {
  set_time_limit(2m)
  var game = Game(Int(level) + 1, seed)
  game.wake()
  hosts = game.meadow.vine.hosts
  expect hosts.all(host => (host.species == :hawthorn) == (host.at.x == 15_600))
  game.step()
  expect game.fatal >= 10 and game.ending is none
}
