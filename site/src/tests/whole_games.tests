// Tests that play whole games: that a neglected meadow is usually lost, that a tended one can be
// won, and that the same play still grows the same vine.
import shading { vec2 }
import test_tabs { css, wait }
import ../rules/verdict { Verdict }
import ../sim/game { Game }
import ../world { World, playing }
import ./helpers/games { Move, aim_at, hide_orchids, make, orchid_ids, play_out }
import ./helpers/pixels { pixel_of_place }
import ./helpers/tabs { open_meadow, press_keys }
import ./helpers/worlds { click, pass, stage_of, watch_to_the_end, win }

// A simple player, who keeps a breeze on the leading tip and snips the hindmost.
fn tend(edit game: Game) {
  ends = game.meadow.tips.map(tip => game.meadow.vine.stems[tip.stem].end())
  leader = ends.max_by(end => end.x) else return
  if game.meadow.tick % 20 < 8 { game.fan(leader.inches() + vec2(16, 0), vec2(-9, 0)) }
  if game.meadow.tick % 60 == 0
      and ends.min_by(end => end.x) is some(last)
      and last.x < leader.x - 2500 {
    _ = game.snip(aim_at(last.inches())) catch _ { return }
  }
}

// The same player, who also snips any tip that comes within three inches of an orchid.
fn guard(edit game: Game) {
  tend(edit game)
  ends = game.meadow.tips.map(tip => game.meadow.vine.stems[tip.stem].end())
  places = orchid_ids(game).map(id => game.meadow.vine.hosts[id].at)
  intruder = ends.first_where(end => places.any(at => end.is_within(300, at))) else return
  _ = game.snip(aim_at(intruder.inches())) catch _ { return }
}

test "left alone, the vine smothers more meadows than it crosses, or kills an orchid first" {
  set_time_limit(2m)
  level = each(1, 2)
  endings = List.filled_by(6, seed => {
    var game = Game(level, seed)
    play_out(edit game, (edit _) => {})
  })

  expect endings.all(ending => ending is not none)
  expect endings.count(ending => ending is some(:smothered | :orchid_died)) > 3
}

test "with a little help, the vine crosses a meadow that has no orchid" {
  set_time_limit(2m)
  var game = Game(1, each(0..3))
  expect game.progress() == 0
  expect play_out(edit game, (edit same) => tend(edit same)) == :crossed
  expect game.progress() == 1
}

test "with its orchids hidden and guarded, the vine crosses at least half of the meadows" {
  set_time_limit(5m)
  level = each(2, 7)
  endings = List.filled_by(12, seed => {
    var game = Game(level, seed)
    hide_orchids(edit game)
    play_out(edit game, (edit same) => guard(edit same))
  })

  expect endings.count(ending => ending == :crossed) >= 6
}

fn tended_endings(level: Size, seeds: Int, are_hidden: Bool) -> List<Verdict?> {
  List.filled_by(seeds, seed => {
    var game = Game(level, seed)
    if are_hidden { hide_orchids(edit game) }
    play_out(edit game, (edit same) => tend(edit same))
  })
}

test "hiding the orchids wins more of thirty meadows, and loses fewer to a dead orchid" {
  set_time_limit(5m)
  (open, hidden) = (tended_endings(4, 30, false), tended_endings(4, 30, true))
  expect hidden.count(ending => ending == :crossed) > open.count(ending => ending == :crossed)
  expect hidden.count(ending => ending == :orchid_died)
    < open.count(ending => ending == :orchid_died)
}

test "whatever the player does, no plant gains sap and no stem shrinks" (moves: List<Move>) {
  set_time_limit(2m)
  var game = Game(6, 1)
  game.wake()
  for move in moves {
    before = game.meadow.vine
    _ = make(edit game, move) catch _ { expect game.meadow.vine == before }
    for id, host in before.hosts { expect game.meadow.vine.hosts[id].sap <= host.sap }
    for id, stem in before.stems {
      expect game.meadow.vine.stems[id].path[..stem.path.size] == stem.path
    }
  }
}

// Changes if any joint of any stem does.
fn fingerprint(game: Game) -> Int {
  game.meadow.vine.stems.sum(stem => stem.path.sum(joint => joint.x * 7 + joint.y))
}

// These figures are from before there were orchids, tussocks or a sleeping vine.
test "the first meadow sets off at once, and the left arrow wins it just as it always did" {
  var world = World()
  world.pass_time(0.5)
  expect world.game.meadow.vine.ledger().taken == 10
  win(edit world)
  expect world.game.ending?.tick == 960 and fingerprint(world.game) == 263_666_585
}

test "other meadows of the first level grow the vines that they always did" {
  vines = [2, 3, 4].map(seed => {
    var game = Game(1, seed)
    game.plant(:thyme, aim_at(vec2(14, 46)))
    var world = playing(game)
    watch_to_the_end(edit world)
    fingerprint(world.game)
  })

  expect vines == [260_937_410, 279_662_084, 226_013_292]
}

// These figures are from before a snip could free an orchid.
test "in the first meadow, snips at the feet of held plants leave the vines that they always did" {
  set_time_limit(2m)
  vines = [1, 2, 3].map(seed => {
    var game = Game(1, seed)
    game.plant(:tussock, aim_at(vec2(2, 46)))
    var world = playing(game)
    world.handle(:choose(:shears))
    for _ in 0..6 {
      pass(edit world, 9)
      vine = world.game.meadow.vine
      foot = vine.hosts[vine.coils[vine.coils.size - 1].host].at.inches()
      _ = click(edit world, pixel_of_place(foot, stage_of(world))) catch _ { continue }
    }

    watch_to_the_end(edit world)
    (world.game.supplies.snips, fingerprint(world.game))
  })

  expect vines == [(4, 306_901_564), (4, 291_746_056), (4, 272_124_716)]
}

test "README.md's first crossing goes just as it says" with test_tabs {
  set_time_limit(20m)
  tab = open_meadow()
  wait(3s)
  press_keys(tab, "p r")
  press_keys(tab, "4 d d d d x")
  expect tab.texts(css(".note h3 span")) == ["Clover"]
  press_keys(tab, "h")
  wait(34s)
  expect tab.is_visible("The vine has reached the hedge") and tab.is_visible("19 of 20")
  expect tab.count(css(".earned")) == 1
  tab.click("Next meadow")
  wait(400ms)
  expect tab.is_visible("Meadow 2")
}
