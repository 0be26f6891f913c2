import shading { vec2 }
import ../tests/helpers/games {
  Move, at_the_last_sip, hide_orchids, make, orchid_ids, play_out, run,
}

// A game of the second level, in a meadow that a test has laid out.
pub fn game_in(meadow: Meadow, fatal: Size, is_tended: Bool = false) -> Game {
  Game { level: 2, meadow, fatal, is_tended }
}

pub fn with_snips(game: Game, snips: Size) -> Game {
  Game { ..game, supplies: Supplies { ..game.supplies, snips } }
}

// A simple player, who keeps a breeze on the leading tip and snips the hindmost.
fn tend(edit game: Game) {
  ends = game.meadow.tips.map(tip => game.meadow.vine.stems[tip.stem].end())
  leader = ends.max_by(end => end.x) else return
  if game.meadow.tick % 20 < 8 { game.fan(leader.inches() + vec2(16, 0), vec2(-9, 0)) }
  if game.meadow.tick % 60 == 0
      and ends.min_by(end => end.x) is some(last)
      and last.x < leader.x - 2500 {
    _ = game.snip(last.inches()) catch _ { return }
  }
}

// The same player, who also snips any tip that comes within three inches of an orchid.
fn guard(edit game: Game) {
  tend(edit game)
  ends = game.meadow.tips.map(tip => game.meadow.vine.stems[tip.stem].end())
  places = orchid_ids(game).map(id => game.meadow.vine.hosts[id].at)
  intruder = ends.first_where(end => places.any(at => end.is_within(300, at))) else return
  _ = game.snip(intruder.inches()) catch _ { return }
}

test "left alone, the vine smothers more meadows than it crosses, or kills an orchid first" {
  set_time_limit(2m)
  level = each(1, 2)
  endings = List.filled_by(6, seed => {
    var game = Game(level, seed)
    play_out(edit game, (edit _) => {})
  })

  expect endings.all(ending => ending is not none)
  expect endings.count(ending => ending is some(:smothered | :orchid_died)) > 3
}

test "with a little help, the vine crosses a meadow that has no orchid" {
  set_time_limit(2m)
  var game = Game(1, each(0..3))
  expect game.progress() == 0
  expect play_out(edit game, (edit same) => tend(edit same)) == :crossed
  expect game.progress() == 1
}

test "with its orchids hidden and guarded, the vine crosses at least half of the meadows" {
  set_time_limit(5m)
  level = each(2, 7)
  endings = List.filled_by(12, seed => {
    var game = Game(level, seed)
    hide_orchids(edit game)
    play_out(edit game, (edit same) => guard(edit same))
  })

  expect endings.count(ending => ending == :crossed) >= 6
}

test "a vine whose tips are all snipped starves, and then nothing more can be done" {
  var game = with_snips(Game(1, 1), 999)
  ending = play_out(edit game, (edit same) => {
    tip = same.meadow.tips.first() else return
    stem = same.meadow.vine.stems[tip.stem]
    if stem.path.size > 6 { same.snip(stem.end().inches()) }
  })

  expect ending == :starved and verdict.killed(game.meadow.vine) == 1
  expect game.plant(:thyme, vec2(2, 2)) fails Refusal.game_over
}

test "the first meadow has 61 flowers and can lose 20, however many seedlings are planted" {
  var game = Game(1, 1)
  expect game.meadow.vine.hosts.size == 61 + 11 and game.fatal == 20
  for k in 0..8 { game.plant(:thyme, vec2(0, F32(k) * 10 + 5)) }
  run(edit game, 1)
  expect game.fatal == 20
}

test "drained seedlings and the vine's first host count toward the limit" {
  var game = Game(1, 1)
  first_count = game.meadow.vine.hosts.size

  // These go in the first gaps that there are, just upwind of the vine.
  for x in 13..40 {
    for y in 28..52 {
      _ = game.plant(:thyme, vec2(F32(x), F32(y))) catch _ { continue }
    }
  }

  expect game.supplies.seedlings == 0
  expect play_out(edit game, (edit _) => {}) == :smothered
  hosts = game.meadow.vine.hosts
  first_dead = hosts[..first_count].count(host => host.sap == 0)
  seedlings_dead = hosts[first_count..].count(host => host.sap == 0)
  expect hosts[0].sap == 0 and seedlings_dead > 0 and first_dead + seedlings_dead == 20
}

test "progress is measured to the farthest coil, and never goes back" {
  var game = Game(1, 1)
  for _ in 0..60 {
    before = game.progress()
    run(edit game, 1)
    expect game.progress() >= before
  }

  farthest = game.meadow.vine.coils.map(coil => game.meadow.vine.hosts[coil.host].at.x).max() else 0
  expect farthest > 700 and (game.progress() - F32(farthest - 700) / 14_900).abs() < 0.001
}

test "the vine stands still once the game is over" {
  var game = Game(1, 1)
  run(edit game, 10)
  game.ending = Ending { verdict: :crossed, tick: 100 }
  ledger = game.meadow.vine.ledger()
  run(edit game, 5)
  expect game.meadow.vine.ledger() == ledger and game.meadow.tips.is_empty()
}

test "whatever the player does, no plant gains sap and no stem shrinks" (moves: List<Move>) {
  set_time_limit(2m)
  var game = Game(6, 1)
  game.wake()
  for move in moves {
    before = game.meadow.vine
    _ = make(edit game, move) catch _ { expect game.meadow.vine == before }
    for id, host in before.hosts { expect game.meadow.vine.hosts[id].sap <= host.sap }
    for id, stem in before.stems {
      expect game.meadow.vine.stems[id].path[..stem.path.size] == stem.path
    }
  }
}

test "an orchid's death comes before the crossing and the meadow's own, on the same tick" {
  var game = at_the_last_sip(true, fatal: each(4, 12))
  expect verdict.killed(game.meadow.vine) == 3 and game.meadow.vine.hosts[3].sap == 5
  game.step()
  expect game.meadow.vine.holds(4) and game.meadow.vine.hosts[4].species == :hawthorn
  expect game.ending == Ending { verdict: :orchid_died, tick: 1 }
}

fn tended_endings(level: Size, seeds: Int, are_hidden: Bool) -> List<Verdict?> {
  List.filled_by(seeds, seed => {
    var game = Game(level, seed)
    if are_hidden { hide_orchids(edit game) }
    play_out(edit game, (edit same) => tend(edit same))
  })
}

test "hiding the orchids wins more of thirty meadows, and loses fewer to a dead orchid" {
  set_time_limit(5m)
  (open, hidden) = (tended_endings(4, 30, false), tended_endings(4, 30, true))
  expect hidden.count(ending => ending == :crossed) > open.count(ending => ending == :crossed)
  expect hidden.count(ending => ending == :orchid_died)
    < open.count(ending => ending == :orchid_died)
}
