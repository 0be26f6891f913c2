// Tests of pausing and hurrying.
import test_tabs { css, wait }
import ./tests/helpers/tabs { open_meadow }

test "R and N choose the fan, and keep a pause but not a hurry" with test_tabs {
  set_time_limit(20m)
  tab = open_meadow()
  wait(1s)
  for key in ["r", "n"] {
    for pace in ["Pause", "Hurry"] {
      tab.click("Snip")
      tab.click(pace)
      wait(400ms)
      expect tab.texts(css("[aria-pressed=true] span")) == ["Snip", pace]
      tab.press(key)
      wait(400ms)
      expect tab.texts(css("[aria-pressed=true] span")).join(", ")
        == if pace == "Pause" { "Fan, Pause" } else { "Fan" }
    }
  }
}
