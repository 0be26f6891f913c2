// Tests of hiding an orchid with one tap.
import shading { Vec2, direction, vec2 }
import ../rules/host { Host }
import ../rules/spot { Spot }
import ../tests/helpers/games { newest, orchid_ids, place_of }
import ../tests/helpers/meadow_two { at_the_first_grip, orchid_at }
import ./game { Game, Refusal }
import ./land

const near_orchid = orchid_at + vec2(2, 0.5)

test "a tussock that's tapped inside an orchid's ring lands six inches from it, and hides it" {
  var game = Game(2, 1)
  game.plant(:tussock, near_orchid)
  expect newest(game) == Host(:tussock, Spot { x: 5254, y: 2630 }) and game.supplies.seedlings == 7
  for _ in 0..80 { game.step() }
  expect game.is_asleep and not game.meadow.air.wafts.any(waft => waft.species == :orchid)
}

test "any other seedling is refused there, and so is a tussock that's being moved" {
  var game = Game(2, 1)
  for species in land.wildflowers {
    expect game.plant(species, near_orchid) fails Refusal.blocked(:neighbor)
  }

  game.plant(:tussock, vec2(2, 2))
  expect game.transplant(game.meadow.sown, near_orchid) fails Refusal.blocked(:neighbor)
  expect game.supplies.seedlings == 7 and game.supplies.moves == 6
}

test "a tussock passes over the compass points that a daisy crowds" {
  var game = Game(2, 1)
  game.plant(:daisy, vec2(53, 24))
  game.plant(:tussock, near_orchid)
  expect newest(game).at == Spot { x: 4930, y: 2954 }
}

test "with a daisy on each side of the orchid, the tap is refused" {
  var game = Game(2, 1)
  for side in [vec2(6, 0), vec2(0, 6), vec2(-6, 0), vec2(0, -6)] {
    game.plant(:daisy, orchid_at + side)
  }

  expect game.plant(:tussock, near_orchid) fails Refusal.blocked(:neighbor)
  expect game.supplies.seedlings == 4
}

test "a tap on the ring itself plants the tussock right there, and one just inside doesn't" {
  var on = Game(2, 1), inside = Game(2, 1)
  on.plant(:tussock, orchid_at + vec2(5.5, 0))
  inside.plant(:tussock, orchid_at + vec2(5.49, 0))
  expect newest(on).at == Spot { x: 5250, y: 2400 }
    and newest(inside).at == Spot { x: 5300, y: 2400 }
}

test "a tap on the orchid's very foot plants a tussock, even while the vine holds it" {
  var game = if each(false, true) { at_the_first_grip() } else { Game(2, 1) }
  game.plant(:tussock, orchid_at)
  expect ((newest(game).at.inches() - orchid_at).length() - 6).abs() < 0.01
}

// The ticket's rule, worked out by angles: the places that have room, and then the nearest of them.
pub fn least_distance(game: Game, center: Vec2, aim: Vec2) -> F32? {
  var least: F32? = none
  for k in 0..16 {
    angle = F32(k) * 22.5 * 0.017453292
    at = center + vec2(angle.cos(), angle.sin()) * 6
    is_crowded = game.meadow.vine.hosts.any(host => (host.at.inches() - at).length() < 5.5)
    if is_crowded or game.meadow.brook.distance(at) < 3 { continue }
    least = min(least else 99, (at - aim).length())
  }

  least
}

test "in any meadow, a first tap inside any orchid's ring hides it, and later ones fill the room" (
  seed: u32,
  bearing: u8,
  reach: u8,
) {
  set_time_limit(5m)
  fresh = Game(7, seed)
  for id in orchid_ids(fresh) {
    var game = copy fresh
    center = place_of(game, id)
    aim = center + direction(F32(bearing)) * (F32(reach) / 256 * 5.5)
    while least_distance(game, center, aim) is some(least) {
      game.plant(:tussock, aim)
      at = newest(game).at.inches()
      expect ((at - center).length() - 6).abs() < 0.01
        and ((at - aim).length() - least).abs() < 0.01
    }

    expect game.supplies.seedlings < 8
    excuse: land.Obstacle = if game.meadow.brook.distance(aim) < 3 { :brook } else { :neighbor }
    expect game.plant(:tussock, aim) fails Refusal.blocked(excuse)
    for _ in 0..4 { game.step() }
    expect not game.meadow.air.wafts.any(waft => waft.host == id and waft.born > 0)
  }
}
