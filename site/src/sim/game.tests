import shading { direction, vec2 }
import ../tests/helpers/games {
  Move, at_the_last_sip, hide_orchids, make, orchid_ids, place_of, places_beside, play_out, run,
}
import ../tests/helpers/meadow_two { orchid_at, orchid_id }

// A game of the second level, in a meadow that a test has laid out.
pub fn game_in(meadow: Meadow, fatal: Size, is_tended: Bool = false) -> Game {
  Game { level: 2, meadow, fatal, is_tended }
}

pub fn with_snips(game: Game, snips: Size) -> Game {
  Game { ..game, supplies: Supplies { ..game.supplies, snips } }
}

// A simple player, who keeps a breeze on the leading tip and snips the hindmost.
fn tend(edit game: Game) {
  ends = game.meadow.tips.map(tip => game.meadow.vine.stems[tip.stem].end())
  leader = ends.max_by(end => end.x) else return
  if game.meadow.tick % 20 < 8 { game.fan(leader.inches() + vec2(16, 0), vec2(-9, 0)) }
  if game.meadow.tick % 60 == 0
      and ends.min_by(end => end.x) is some(last)
      and last.x < leader.x - 2500 {
    _ = game.snip(last.inches()) catch _ { return }
  }
}

// The same player, who also snips any tip that comes within three inches of an orchid.
fn guard(edit game: Game) {
  tend(edit game)
  ends = game.meadow.tips.map(tip => game.meadow.vine.stems[tip.stem].end())
  places = orchid_ids(game).map(id => game.meadow.vine.hosts[id].at)
  intruder = ends.first_where(end => places.any(at => end.is_within(300, at))) else return
  _ = game.snip(intruder.inches()) catch _ { return }
}

test "left alone, the vine smothers more meadows than it crosses, or kills an orchid first" {
  set_time_limit(2m)
  level = each(1, 2)
  endings = List.filled_by(6, seed => {
    var game = Game(level, seed)
    play_out(edit game, (edit _) => {})
  })

  expect endings.all(ending => ending is not none)
  expect endings.count(ending => ending is some(:smothered | :orchid_died)) > 3
}

test "with a little help, the vine crosses a meadow that has no orchid" {
  set_time_limit(2m)
  var game = Game(1, each(0..3))
  expect game.progress() == 0
  expect play_out(edit game, (edit same) => tend(edit same)) == :crossed
  expect game.progress() == 1
}

test "with its orchids hidden and guarded, the vine crosses at least half of the meadows" {
  set_time_limit(5m)
  level = each(2, 7)
  endings = List.filled_by(12, seed => {
    var game = Game(level, seed)
    hide_orchids(edit game)
    play_out(edit game, (edit same) => guard(edit same))
  })

  expect endings.count(ending => ending == :crossed) >= 6
}

test "a vine whose tips are all snipped starves, and then nothing more can be done" {
  var game = with_snips(Game(1, 1), 999)
  ending = play_out(edit game, (edit same) => {
    tip = same.meadow.tips.first() else return
    stem = same.meadow.vine.stems[tip.stem]
    if stem.path.size > 6 { same.snip(stem.end().inches()) }
  })

  expect ending == :starved and verdict.killed(game.meadow.vine) == 1
  expect game.plant(:thyme, vec2(2, 2)) fails Refusal.game_over
}

test "the first meadow has 61 flowers and can lose 20, however many seedlings are planted" {
  var game = Game(1, 1)
  expect game.meadow.vine.hosts.size == 61 + 11 and game.fatal == 20
  for k in 0..8 { game.plant(:thyme, vec2(0, F32(k) * 10 + 5)) }
  run(edit game, 1)
  expect game.fatal == 20
}

test "drained seedlings and the vine's first host count toward the limit" {
  var game = Game(1, 1)
  first_count = game.meadow.vine.hosts.size

  // These go in the first gaps that there are, just upwind of the vine.
  for x in 13..40 {
    for y in 28..52 {
      _ = game.plant(:thyme, vec2(F32(x), F32(y))) catch _ { continue }
    }
  }

  expect game.supplies.seedlings == 0
  expect play_out(edit game, (edit _) => {}) == :smothered
  hosts = game.meadow.vine.hosts
  first_dead = hosts[..first_count].count(host => host.sap == 0)
  seedlings_dead = hosts[first_count..].count(host => host.sap == 0)
  expect hosts[0].sap == 0 and seedlings_dead > 0 and first_dead + seedlings_dead == 20
}

test "progress is measured to the farthest coil, and never goes back" {
  var game = Game(1, 1)
  for _ in 0..60 {
    before = game.progress()
    run(edit game, 1)
    expect game.progress() >= before
  }

  farthest = game.meadow.vine.coils.map(coil => game.meadow.vine.hosts[coil.host].at.x).max() else 0
  expect farthest > 700 and (game.progress() - F32(farthest - 700) / 14_900).abs() < 0.001
}

test "the vine stands still once the game is over" {
  var game = Game(1, 1)
  run(edit game, 10)
  game.ending = Ending { verdict: :crossed, tick: 100 }
  ledger = game.meadow.vine.ledger()
  run(edit game, 5)
  expect game.meadow.vine.ledger() == ledger and game.meadow.tips.is_empty()
}

test "there are eight seedlings, and one that's refused isn't used up" {
  var game = Game(1, 1)
  expect game.plant(:thyme, land.start) fails Refusal.blocked(:neighbor)
  for k in 0..8 { game.plant(:thyme, vec2(0, F32(k) * 10 + 5)) }
  expect game.meadow.vine.hosts.last()?.at.inches() == vec2(0, 75)
  expect game.plant(:thyme, vec2(6, 0)) fails Refusal.used_up
}

test "a free flower can be moved, but not the hedge or a plant that the vine holds" {
  var game = Game(1, 1)
  expect game.transplant(0, vec2(2, 2)) fails Refusal.held
  expect game.transplant(1, vec2(2, 2)) fails Refusal.deep_rooted
  game.transplant(20, vec2(2, 2))
  expect place_of(game, 20) == vec2(2, 2) and game.supplies.moves == 5
  expect not game.meadow.air.wafts.any(waft => waft.host == 20)
}

test "a flower can't be moved into the brook, onto another plant or out of the meadow" {
  var game = Game(1, 1)
  before = game.meadow.vine
  across = List.filled_by(150, x => vec2(F32(x), 40))
  water = across.first_where(at => game.meadow.brook.distance(at) < 0) else panic("it has a brook")
  expect game.transplant(20, water) fails Refusal.blocked(:brook)
  expect game.plant(:daisy, water) fails Refusal.blocked(:brook)
  expect game.transplant(20, land.start + vec2(0, 5.4)) fails Refusal.blocked(:neighbor)
  expect game.transplant(20, before.hosts[21].at.inches()) fails Refusal.blocked(:neighbor)
  expect game.transplant(20, vec2(151, 2)) fails Refusal.blocked(:edge)
  expect game.meadow.vine == before and game.supplies.moves == 6
}

test "there are six moves, and a flower isn't in its own way" {
  var game = Game(1, 1)
  for k in 0..6 { game.transplant(20, vec2(2, F32(k))) }
  expect game.transplant(20, vec2(2, 6)) fails Refusal.used_up
}

test "a snip stops a tip, and a snip at nothing is free" {
  var game = Game(1, 1)
  run(edit game, 5)
  expect game.snip(vec2(2, 2)) fails Refusal.nothing_there
  game.snip(game.meadow.vine.stems[0].path[5].inches())
  stem = game.meadow.vine.stems[0]
  run(edit game, 2)
  expect stem.cut_at == 5 and game.meadow.vine.stems[0] == stem and game.supplies.snips == 9
}

test "a snip in a tangle cuts every stem that it reaches, where it's closest, and no other" {
  set_time_limit(2m)
  var tangled = Game(1, 1)
  run(edit tangled, 40)
  expect tangled.meadow.tips.size > 5
  for aimed_at in tangled.meadow.vine.stems {
    at = aimed_at.path[aimed_at.path.size / 2].inches() + vec2(0, 2.5)
    var game = copy tangled
    game.snip(at)
    for id, stem in tangled.meadow.vine.stems {
      distances = stem.path.map(joint => (joint.inches() - at).length())
      if game.meadow.vine.stems[id].cut_at is some(cut) {
        expect distances[cut] < 2.6 and distances.all(distance => distance >= distances[cut])
      } else {
        expect distances.all(distance => distance >= 2.6)
      }
    }

    expect game.meadow.tips
      == tangled.meadow.tips.filter(tip => game.meadow.vine.stems[tip.stem].is_whole())
  }
}

test "there are ten snips, and a stem that's already cut doesn't use one up" {
  var game = Game(1, 1)
  run(edit game, 5)
  joint = game.meadow.vine.stems[0].end().inches()
  game.snip(joint)
  expect game.snip(joint) fails Refusal.nothing_there
  for _ in 0..9 {
    while game.meadow.tips.is_empty() { game.step() }
    game.snip(land.start)
  }

  expect game.snip(land.start) fails Refusal.used_up
}

test "whatever the player does, no plant gains sap and no stem shrinks" (moves: List<Move>) {
  set_time_limit(2m)
  var game = Game(6, 1)
  game.wake()
  for move in moves {
    before = game.meadow.vine
    _ = make(edit game, move) catch _ { expect game.meadow.vine == before }
    for id, host in before.hosts { expect game.meadow.vine.hosts[id].sap <= host.sap }
    for id, stem in before.stems {
      expect game.meadow.vine.stems[id].path[..stem.path.size] == stem.path
    }
  }
}

test "each level has its orchids, in the vine's way, and each has room for a seedling beside it" (
  seed: u32,
) {
  set_time_limit(5m)
  (level, count) = each((1, 0), (2, 1), (3, 1), (4, 2), (5, 2), (6, 3), (7, 3), (9, 3))
  game = Game(level, seed)
  hosts = game.meadow.vine.hosts
  expect orchid_ids(game).size == count and game.fatal == (hosts.size - 11) / 3
  for id in orchid_ids(game) {
    at = hosts[id].at.inches()
    expect hosts[id].sap == 300 and 45 <= at.x <= 130 and 18 <= at.y <= 76 - 18
    expect game.meadow.brook.distance(at) >= 3 and not places_beside(game, id).is_empty()
    for other_id, other in hosts {
      distance = (other.at.inches() - at).length()
      expect other_id == id or distance >= if other.species == :orchid { 20 } else { 5.5 }
    }
  }
}

test "an orchid can't be moved" {
  var game = Game(2, 1)
  expect game.transplant(orchid_id, vec2(2, 2)) fails Refusal.needs_fungus
  expect game.meadow.vine == Game(2, 1).meadow.vine and game.supplies.moves == 6
}

test "a flower isn't sown so near to an orchid that rounding its place would crowd it" {
  game = Game(5, 142_467_606)
  hosts = game.meadow.vine.hosts
  for id in orchid_ids(game) {
    expect hosts.count(other => (other.at.inches() - hosts[id].at.inches()).length() < 5.5) == 1
  }
}

test "a tussock costs a seedling or a move, keeps the usual distances, and is never a flower" {
  var game = Game(1, 1)
  expect game.plant(:tussock, land.start + vec2(0, 5.4)) fails Refusal.blocked(:neighbor)
  game.plant(:tussock, vec2(2, 2))
  expect game.plant(:daisy, vec2(2, 7.4)) fails Refusal.blocked(:neighbor)
  game.transplant(game.meadow.sown, vec2(2, 70))
  run(edit game, 1)
  expect game.supplies == Supplies { seedlings: 7, moves: 5 } and game.is_tended
  expect verdict.killed(game.meadow.vine) == 0 and game.fatal == 20
}

test "an orchid's death comes before the crossing and the meadow's own, on the same tick" {
  var game = at_the_last_sip(true, fatal: each(4, 12))
  expect verdict.killed(game.meadow.vine) == 3 and game.meadow.vine.hosts[3].sap == 5
  game.step()
  expect game.meadow.vine.holds(4) and game.meadow.vine.hosts[4].species == :hawthorn
  expect game.ending == Ending { verdict: :orchid_died, tick: 1 }
}

fn tended_endings(level: Size, seeds: Int, are_hidden: Bool) -> List<Verdict?> {
  List.filled_by(seeds, seed => {
    var game = Game(level, seed)
    if are_hidden { hide_orchids(edit game) }
    play_out(edit game, (edit same) => tend(edit same))
  })
}

test "hiding the orchids wins more of thirty meadows, and loses fewer to a dead orchid" {
  set_time_limit(5m)
  (open, hidden) = (tended_endings(4, 30, false), tended_endings(4, 30, true))
  expect hidden.count(ending => ending == :crossed) > open.count(ending => ending == :crossed)
  expect hidden.count(ending => ending == :orchid_died)
    < open.count(ending => ending == :orchid_died)
}

test "a tussock hides an orchid while the vine sleeps, until it's moved away" {
  var game = Game(2, 1)
  fatal = game.fatal
  beside = places_beside(game, orchid_id).first_where(place => (place - orchid_at).length() == 6)
  game.plant(:tussock, beside else panic("a place is kept free"))
  expect game.supplies.seedlings == 7 and game.fatal == fatal
  expect verdict.killed(game.meadow.vine) == 0
  run(edit game, 8)
  expect not game.meadow.air.wafts.any(waft => waft.host == orchid_id)

  far_off = List.filled_by(60, k => orchid_at + direction(F32(k)) * 30).first_where(place => {
    land.obstacle(place, game.meadow.brook, game.meadow.vine) is none
  })

  game.transplant(game.meadow.sown, far_off else panic("the meadow isn't full"))
  run(edit game, 1)
  expect game.supplies.moves == 5 and game.meadow.air.wafts.any(waft => waft.host == orchid_id)
}

test "snipping a gripped orchid whenever a stem leaves it saves it" {
  set_time_limit(2m)
  var game = Game(2, 1)
  is_snipped = each(false, true)
  ending = play_out(edit game, (edit same) => {
    vine = same.meadow.vine
    is_leaving =
      same.meadow.tips.any(tip => vine.coils[vine.stems[tip.stem].coil].host == orchid_id)
    if is_snipped and is_leaving { same.snip(orchid_at) }
  })

  expect game.meadow.vine.coils.any(coil => coil.host == orchid_id)
  expect (ending == :orchid_died) == not is_snipped
}

test "a snip at the foot of the first nettle cuts its stem, but the coil stays on and buds again" {
  var game = Game(1, 1)
  run(edit game, 5)
  expect game.meadow.vine.stems.size == 1
  game.snip(land.start)
  expect not game.meadow.vine.stems[0].is_whole() and game.meadow.vine.holds(0)
  expect game.snip(land.start) fails Refusal.nothing_there
  run(edit game, 4)
  expect game.meadow.tips.map(tip => game.meadow.vine.stems[tip.stem].coil) == [0]
}
