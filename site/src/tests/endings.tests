// Tests of how a game ends, and of the figures that lead up to that.
import shading { vec2 }
import test_tabs { css, wait }
import ../rules/verdict
import ../sim/game { Ending, Game, Refusal, with_ending, with_snips }
import ./helpers/games { aim_at, at_the_last_sip, first_game, play_out, run }
import ./helpers/tabs { open_meadow }

test "the first meadow has 61 flowers and can lose 20, however many seedlings are planted" {
  var game = Game(1, 1)
  expect game.meadow.vine.hosts.size == 61 + 11 and game.fatal == 20
  for k in 0..8 { game.plant(:thyme, aim_at(vec2(0, F32(k) * 10 + 5))) }
  run(edit game, 1)
  expect game.fatal == 20
}

test "drained seedlings and the vine's first host count toward the limit" {
  var game = Game(1, 1)
  first_count = game.meadow.vine.hosts.size

  // These go in the first gaps that there are, just upwind of the vine.
  for x in 13..40 {
    for y in 28..52 {
      _ = game.plant(:thyme, aim_at(vec2(F32(x), F32(y)))) catch _ { continue }
    }
  }

  expect game.supplies.seedlings == 0
  expect play_out(edit game, (edit _) => {}) == :smothered
  hosts = game.meadow.vine.hosts
  first_dead = hosts[..first_count].count(host => host.sap == 0)
  seedlings_dead = hosts[first_count..].count(host => host.sap == 0)
  expect hosts[0].sap == 0 and seedlings_dead > 0 and first_dead + seedlings_dead == 20
}

test "an orchid's death comes before the crossing and the meadow's own, on the same tick" {
  var game = at_the_last_sip(true, fatal: each(4, 12))
  expect verdict.killed(game.meadow.vine) == 3 and game.meadow.vine.hosts[3].sap == 5
  game.step()
  expect game.meadow.vine.holds(4) and game.meadow.vine.hosts[4].species == :hawthorn
  expect game.ending == Ending { verdict: :orchid_died, tick: 1 }
}

test "a vine whose tips are all snipped starves, and then nothing more can be done" {
  var game = with_snips(Game(1, 1), 999)
  ending = play_out(edit game, (edit same) => {
    tip = same.meadow.tips.first() else return
    stem = same.meadow.vine.stems[tip.stem]
    if stem.path.size > 6 { same.snip(aim_at(stem.end().inches())) }
  })

  expect ending == :starved and verdict.killed(game.meadow.vine) == 1
  expect game.plant(:thyme, aim_at(vec2(2, 2))) fails Refusal.game_over
}

test "the vine stands still once the game is over" {
  var game = Game(1, 1)
  run(edit game, 10)
  game = with_ending(game, Ending { verdict: :crossed, tick: 100 })
  ledger = game.meadow.vine.ledger()
  run(edit game, 5)
  expect game.meadow.vine.ledger() == ledger and game.meadow.tips.is_empty()
}

test "progress is measured to the farthest coil, and never goes back" {
  var game = Game(1, 1)
  for _ in 0..60 {
    before = game.progress()
    run(edit game, 1)
    expect game.progress() >= before
  }

  farthest = game.meadow.vine.coils.map(coil => game.meadow.vine.hosts[coil.host].at.x).max() else 0
  expect farthest > 700 and (game.progress() - F32(farthest - 700) / 14_900).abs() < 0.001
}

test "the panels follow a neglected meadow to its end, and it can be tried again" with test_tabs {
  set_time_limit(20m)
  tab = open_meadow()
  wait(1s)
  tab.click("Hurry")
  wait(25s)
  tab.click("Pause")
  wait(1s)

  // The page's figures are those of the same game, at whichever tick it has paused on.
  shown = tab.texts(css(".tally b"))
  var game = first_game(ticks: 740)
  while game.meadow.vine.ledger().spent.with_commas() != shown[4] and game.meadow.tick < 780 {
    game.step()
  }

  ledger = game.meadow.vine.ledger()
  dead = game.meadow.vine.hosts.count(host => host.sap == 0)
  percent = (game.progress() * 100).to_int_clamped()
  expect shown[..2] == ["{percent}%", "{dead} of 20"] and dead > 0
  expect shown[2..] == [ledger.taken, ledger.stored, ledger.spent].map(sap => sap.with_commas())

  tab.click("Hurry")
  wait(15s)
  expect tab.is_visible("The meadow is smothered") and tab.is_visible("20 of 20")
  tab.click("Try again")
  wait(1s)
  expect not tab.is_visible("The meadow is smothered") and tab.is_visible("0 of 20")
}

test "left alone, the first meadow tangles, drains its first nettle, and is smothered"
    with test_tabs {
  set_time_limit(20m)
  tab = open_meadow()
  tab.resize(1280, 720)
  wait(45s)
  expect tab.has_text(css(".advice"), "Lead the dodder to the hedge")
  wait(25s)
  expect tab.has_text(css(".advice"), "It's getting tangled.")
  tab.point_at(css("canvas"), 178.0, 410.0)
  wait(400ms)
  expect tab.texts(css(".note h3 span")) == ["Nettle"]
  expect tab.is_visible("Drained. It has nothing more to give.")

  wait(25s)
  expect tab.has_text(css(".advice"), "The meadow is dying.")
  wait(5s)
  expect tab.is_visible("The meadow is smothered")
  expect tab.texts(css(".ledger")) == ["24,451 sap taken = 635 stored + 23,816 in stem"]
}
