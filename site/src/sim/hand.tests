import ../rules/host { Host }
import ../rules/spot { Spot }
import ../tests/helpers/games { aim_at, place_of }
import ./game { Refusal }

const open_ground = vec2(5, 10)

fn drag_between(edit hand: Hand, edit game: Game, from: Vec2, to: Vec2, plant: Size? = none) {
  hand.at = from
  hand.make(:press(Aim { at: from, plant }), edit game)
  hand.make(:drag, edit game)
  hand.at = to
  hand.make(:release, edit game)
}

fn tap_at(edit hand: Hand, edit game: Game, at: Vec2) {
  hand.at = at
  hand.make(:press(aim_at(at)), edit game)
  hand.make(:tap(aim_at(at)), edit game)
}

test "a drag fans the way that it goes, whichever tool is held" {
  var game = Game(1, 1)
  var hand = Hand { tool: each(Tool.fan, Tool.trowel, Tool.shears, Tool.seedling(:daisy)) }
  drag_between(edit hand, edit game, open_ground, open_ground + vec2(0, 10))
  expect game.meadow.breeze.gusts.map(gust => gust.velocity) == [vec2(0, 9)]
  expect game.supplies == Game(1, 1).supplies
}

test "a fan that's held still goes on blowing until it's lifted" {
  var game = Game(1, 1), hand = Hand { at: open_ground }
  hand.make(:press(aim_at(open_ground)), edit game)
  hand.at = open_ground + vec2(0, -5)
  for _ in 0..3 { hand.wave(edit game) }
  expect game.meadow.breeze.gusts.size == 3
  expect game.meadow.breeze.gusts[2].velocity == vec2(0, -1.4)

  // The last stretch blows too, and then no more.
  hand.make(:release, edit game)
  hand.wave(edit game)
  expect game.meadow.breeze.gusts.size == 4
}

test "a tap plants the seedling that's held" {
  var game = Game(1, 1), hand = Hand { tool: :seedling(:daisy) }
  tap_at(edit hand, edit game, open_ground)
  expect game.meadow.vine.hosts.last() == Host(:daisy, Spot.nearest(open_ground))
}

test "the trowel carries a free plant, and won't pick up one that the vine holds" {
  var game = Game(1, 1), hand = Hand { tool: :trowel }
  drag_between(edit hand, edit game, place_of(game, 20) + 1, open_ground, plant: 20)
  expect place_of(game, 20) == open_ground and game.meadow.breeze.gusts.is_empty()
  expect drag_between(edit hand, edit game, land.start, vec2(5, 60), plant: 0) fails Refusal.held
}

test "a plant that's dropped in a bad place stays where it was" {
  var game = Game(1, 1), hand = Hand { tool: :trowel }
  before = game.meadow.vine
  expect drag_between(
    edit hand,
    edit game,
    before.hosts[20].at.inches(),
    vec2(-9, 0),
    plant: 20,
  ) fails Refusal.blocked(:edge)
  expect game.meadow.vine == before and hand.task == :idle
}

test "a tap with the shears cuts a stem, and a tap with the fan doesn't" (has_shears: Bool) {
  var game = Game(1, 1), hand = Hand { tool: if has_shears { :shears } else { :fan } }
  for _ in 0..50 { game.step() }
  end = game.meadow.vine.stems[0].end().inches()
  tap_at(edit hand, edit game, end)
  expect game.meadow.vine.stems[0].is_whole() == not has_shears
}
