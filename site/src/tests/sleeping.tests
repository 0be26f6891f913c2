// Tests of a sleeping vine, and of when it wakes.
import shading { vec2 }
import test_tabs { BrowserTab, css, wait }
import ../sim/game { Game }
import ../world { Input, World }
import ./helpers/games { Move, hide_orchids, make }
import ./helpers/tabs { open_meadow }
import ./helpers/worlds { pass }

test "whatever is done while the vine sleeps, it takes nothing, and tussocks keep their air clear" (
  moves: List<Move>,
) {
  set_time_limit(2m)
  var game = Game(6, 1)
  hide_orchids(edit game)
  for move in moves {
    _ = make(edit game, move) catch _ { continue }
    expect game.meadow.vine.ledger().taken == 0 and game.meadow.vine.stems.is_empty()
    for tussock in game.meadow.vine.hosts.filter(host => host.species == :tussock) {
      expect game.meadow.air.wafts.all(waft => (waft.at - tussock.at.inches()).length() > 7.99)
    }
  }

  expect game.is_asleep and game.ending is none
}

fn sap_taken(world: World) -> Int { world.game.meadow.vine.ledger().taken }

test "a meadow that's asked for waits while its scent drifts, and waking it ends a pause" {
  var world = World(earned: 2)
  if each(false, true) { pass(edit world, 15) }
  world.handle(each(Input.move_on, Input.retry))
  pass(edit world, 60)
  expect sap_taken(world) == 0 and world.game.meadow.vine.stems.is_empty()
  expect world.game.meadow.air.wafts.size > 500
  expect world.game.meadow.air.wafts.all(waft => waft.born > 500)

  world.handle(:toggle(:paused))
  world.handle(:wake)
  pass(edit world, 1)
  expect world.pace == :steady and sap_taken(world) > 0 and not world.game.is_tended
}

test "waking leaves a hurry alone, and does nothing to a vine that's awake" {
  var world = World(earned: 2)
  world.handle(:toggle(:hurried))
  world.handle(:wake)
  expect world.pace == :hurried
  world.handle(:toggle(:paused))
  world.handle(:wake)
  expect world.pace == :paused
}

test "a meadow that opened by itself wakes after ten seconds, even if it's pointed at" {
  var world = World(earned: 2)
  if each(false, true) {
    // A key that does nothing was pressed in the meadow before, which was otherwise left alone.
    pass(edit world, 11)
    world.handle(:stay)
    brook = world.game.meadow.brook
    while world.game.meadow.brook == brook { world.pass_time(0.25) }
  }

  world.handle(:point(vec2(0.5, 0.5)))
  world.handle(:let_go)
  pass(edit world, 9)
  expect sap_taken(world) == 0
  pass(edit world, 2)
  expect sap_taken(world) > 0 and not world.game.is_tended
}

test "any press keeps a meadow that opened by itself waiting" {
  var world = World(earned: 2)
  pass(edit world, 2)
  world.handle(each(Input.choose(:fan), Input.stay, Input.press, Input.toggle(:hurried)))
  pass(edit world, 60)
  expect world.game.is_asleep and sap_taken(world) == 0
}

fn has_fed(tab: BrowserTab) -> Bool { tab.texts(css(".ledger b"))[0] != "0" }

test "after a reload, a vine that's left alone sleeps for ten seconds" with test_tabs {
  set_time_limit(20m)
  tab = open_meadow(level: 2)
  wait(8s)
  expect not has_fed(tab) and tab.is_visible("Wake the vine")
  wait(3s)
  expect has_fed(tab) and not tab.is_visible("Wake the vine")
}

test "any key, or a look at the guide, keeps the vine asleep until its button is pressed"
    with test_tabs {
  set_time_limit(20m)
  tab = open_meadow(level: 2)
  wait(1s)
  key = each(some("1"), some("q"), none)
  if key is some(name) {
    tab.press(name)
  } else {
    tab.click("Guide")
    tab.click("Back to the meadow")
  }

  wait(60s)
  expect not has_fed(tab)
  tab.click("Wake the vine")
  wait(1s)
  expect has_fed(tab) and not tab.is_visible("Wake the vine")

  // The keys are still heard, though the button that had the focus has gone.
  tab.press("r")
  wait(15s)
  expect not has_fed(tab) and tab.is_visible("Wake the vine")
}
