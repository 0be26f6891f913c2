// Tests of pausing and hurrying.
import test_tabs { css, wait }
import ../world { World }
import ./helpers/tabs { open_meadow }
import ./helpers/worlds { pass }

test "time stops while it's paused, and runs three times as fast when it's hurried" {
  var world = World()
  world.handle(:toggle(:paused))
  pass(edit world, 2)
  expect world.game.meadow.tick == 0
  world.handle(:toggle(:hurried))
  pass(edit world, 2)
  expect 59 <= world.game.meadow.tick <= 60
  world.handle(:toggle(:hurried))
  expect world.pace == :steady
}

test "R and N choose the fan, and keep a pause but not a hurry" with test_tabs {
  set_time_limit(20m)
  tab = open_meadow()
  wait(1s)
  for key in ["r", "n"] {
    for pace in ["Pause", "Hurry"] {
      tab.click("Snip")
      tab.click(pace)
      wait(400ms)
      expect tab.texts(css("[aria-pressed=true] span")) == ["Snip", pace]
      tab.press(key)
      wait(400ms)
      expect tab.texts(css("[aria-pressed=true] span")).join(", ")
        == if pace == "Pause" { "Fan, Pause" } else { "Fan" }
    }
  }
}

test "starting over ends a pause" {
  var world = World(earned: 3)
  world.handle(:toggle(:paused))
  world.handle(:start_over)
  expect world.pace == :steady
}
