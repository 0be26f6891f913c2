// The Meadow 2 that a reload opens, which most tests of orchids use.
import shading { vec2 }
import test_tabs { BrowserTab, becomes_true, wait }
import ../../sim/game { Game }
import ../../world { World, first_seed }
import ./worlds { open_world }

// Its one orchid.
pub const orchid_id = 12
pub const orchid_at = vec2(47, 24)

// The vine was woken at once, and left alone until it gripped the orchid, on tick 316.
pub fn at_the_first_grip() -> Game {
  var game = Game(2, first_seed)
  game.wake()
  while not game.meadow.vine.holds(orchid_id) { game.step() }
  game
}

// That same game, as a World that's paused on any tick.
pub fn paused_at(tick: Int) -> World {
  var world = open_world(2)
  world.handle(:wake)
  while world.game.meadow.tick < tick { world.pass_time(0.05) }
  world.handle(:toggle(:paused))
  world
}

pub const warning =
  "The vine has hold of an orchid! Snip the coil in the middle of its ring to free it."

// That same game on the page, paused with the shears chosen once the orchid is gripped. The vine
// has slept for a second since the reload, so the meadow is restarted first.
pub fn pause_at_the_grip(tab: BrowserTab) {
  for key in ["r", "g", "3"] { tab.press(key) }
  wait(31s)
  expect not tab.is_visible(warning) and becomes_true(1s, () => tab.is_visible(warning))
  tab.press("p")
}
