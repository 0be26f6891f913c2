// Tests of when the page's vine wakes.
import test_tabs { BrowserTab, css, wait }
import ./tests/helpers/tabs { open_meadow }

with test_tabs

fn has_fed(tab: BrowserTab) -> Bool { tab.texts(css(".ledger b"))[0] != "0" }

test "after a reload, a vine that's left alone sleeps for ten seconds" {
  set_time_limit(20m)
  tab = open_meadow(level: 2)
  wait(8s)
  expect not has_fed(tab) and tab.is_visible("Wake the vine")
  wait(3s)
  expect has_fed(tab) and not tab.is_visible("Wake the vine")
}

test "any key, or a look at the guide, keeps the vine asleep until its button is pressed" {
  set_time_limit(20m)
  tab = open_meadow(level: 2)
  wait(1s)
  key = each(some("1"), some("q"), none)
  if key is some(name) {
    tab.press(name)
  } else {
    tab.click("Guide")
    tab.click("Back to the meadow")
  }

  wait(60s)
  expect not has_fed(tab)
  tab.click("Wake the vine")
  wait(1s)
  expect has_fed(tab) and not tab.is_visible("Wake the vine")

  // The keys are still heard, though the button that had the focus has gone.
  tab.press("r")
  wait(15s)
  expect not has_fed(tab) and tab.is_visible("Wake the vine")
}
