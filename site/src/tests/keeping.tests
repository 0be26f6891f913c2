// Tests of the level that the browser keeps, and of starting over.
import test_tabs { css, wait }
import ./helpers/tabs { level_after_reload, level_key, open_meadow, press_keys, win_on_page }

with test_tabs

test "a reload straight after a win opens a fresh meadow of the next level" {
  set_time_limit(20m)
  tab = open_meadow()
  win_on_page(tab)
  expect level_after_reload(tab) == "Meadow 2"
  expect tab.texts(css(".left")) == ["6", "10", "8"] and tab.is_visible("0%")
}

test "the page opens on the level that's kept, or on the first meadow if that's nonsense" {
  set_time_limit(20m)
  tab = open_meadow()
  tab.store(:local, level_key, "9")
  expect level_after_reload(tab) == "Meadow 9"
  for nonsense in ["moss", "0", "-3"] {
    tab.store(:local, level_key, nonsense)
    expect level_after_reload(tab) == "Meadow 1" and tab.is_visible("0 of 20")
  }
}

test "a win in one tab doesn't lower what another has earned meanwhile" {
  set_time_limit(20m)
  tab = open_meadow()
  wait(400ms)
  tab.store(:local, level_key, "5")
  win_on_page(tab)
  expect level_after_reload(tab) == "Meadow 5"
}

test "play goes on in a browser that won't keep anything" {
  set_time_limit(20m)
  tab = open_meadow()
  tab.set_storage_full(true)
  win_on_page(tab)
  tab.click("Next meadow")
  wait(400ms)
  expect tab.is_visible("Meadow 2") and tab.stored(:local, level_key) is none
}

test "starting over asks first, and then forgets the level" {
  set_time_limit(20m)
  tab = open_meadow(level: 2)
  tab.press("g")
  wait(5s)
  press_keys(tab, "p")
  figures = tab.texts(css(".tally b"))
  tab.click("Guide")
  tab.click("Start over")
  tab.click("Keep them")
  tab.click("Back to the meadow")
  wait(1s)
  expect tab.is_visible("Meadow 2") and tab.texts(css(".tally b")) == figures
  expect tab.stored(:local, level_key) == "2"

  tab.click("Guide")
  tab.click("Start over")
  tab.click("Forget them")
  wait(1s)
  expect tab.is_visible("Meadow 1") and tab.is_visible("0 of 20") and tab.count(css(".guide")) == 0
  expect level_after_reload(tab) == "Meadow 1"
}

test "starting over works with the storage full and the GPU away" {
  set_time_limit(20m)
  tab = open_meadow(level: 2)
  tab.click("Guide")
  tab.set_storage_full(true)
  tab.lose_gpu()
  wait(1s)
  tab.click("Start over")
  tab.click("Forget them")
  wait(8s)
  expect tab.is_visible("Meadow 1") and level_after_reload(tab) == "Meadow 1"
}

test "a tab that's left open on a win doesn't undo starting over in another" {
  set_time_limit(20m)
  first = open_meadow()
  win_on_page(first)
  second = open_meadow()
  wait(1s)
  expect second.is_visible("Meadow 2")
  second.click("Guide")
  second.click("Start over")
  second.click("Forget them")
  wait(1s)
  press_keys(first, "n")
  expect first.is_visible("Meadow 2") and level_after_reload(second) == "Meadow 1"
}

test "a win in an old tab is kept, even after starting over in another" {
  set_time_limit(20m)
  old_tab = open_meadow()
  wait(400ms)
  other = open_meadow(level: 5)
  for button in ["Guide", "Start over", "Forget them"] { other.click(button) }
  wait(1s)
  expect other.stored(:local, level_key) is none
  other.close()
  win_on_page(old_tab)
  expect level_after_reload(old_tab) == "Meadow 2"
}
