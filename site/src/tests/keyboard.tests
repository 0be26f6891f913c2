// Tests of playing without a pointer, and of keys that are held down.
import shading { vec2 }
import test_tabs { BrowserTab, css, wait }
import ../rules/host { wildflowers }
import ../ui/keys
import ../ui/words
import ../world { World }
import ./helpers/tabs { open_meadow, press_keys }

test "a seedling can be planted with the keyboard alone" with test_tabs {
  set_time_limit(20m)
  tab = open_meadow()
  wait(1s)
  press_keys(tab, "5 a a w w w w x")
  expect tab.texts(css(".left")) == ["6", "10", "7"]
}

test "every tool that's counted can be used with the keys, and a note can be read" with test_tabs {
  set_time_limit(20m)
  tab = open_meadow()
  wait(6s)

  // The hand starts on the vine's first host, and each step is two inches.
  press_keys(tab, "p a")
  expect tab.texts(css(".note h3")) == ["Nettle Urtica dioica"]
  press_keys(tab, "3 x")
  expect tab.texts(css(".left")) == ["6", "9", "8"]

  press_keys(tab, "a w")
  for k, species in wildflowers {
    press_keys(tab, "w w w {k + 4} x")
    expect tab.texts(css(".note h3 span")) == [words.name(species)]
  }

  press_keys(tab, "2 x w w q")
  expect tab.texts(css(".left")) == ["6", "9", "3"]
  press_keys(tab, "a a w w w w x a a x")
  expect tab.texts(css(".left")) == ["5", "9", "3"]
}

test "the keys can't lose the hand off the edge of the meadow" {
  var world = World()
  for _ in 0..100 { world.handle(:nudge(vec2(1, -1))) }
  expect world.hand.at == vec2(156, 0)
}

test "holding the P key down pauses the game, and leaves it paused" with test_tabs {
  set_time_limit(20m)
  tab = open_meadow()
  wait(1s)
  tab.key_down("p")
  tab.key_repeat("p")
  tab.key_up("p")
  wait(400ms)
  expect tab.attribute("Pause", "aria-pressed") == "true"
}

// The tool and the pace, and the limit, which tells one meadow from another.
fn choices(tab: BrowserTab) -> List<Text> {
  tab.texts(css("[aria-pressed=true] span")) + tab.texts(css(".figure"))[1..]
}

test "no shortcut chooses anything more for being held down" with test_tabs {
  set_time_limit(20m)
  tab = open_meadow()
  wait(1s)
  for command in keys.commands {
    tab.key_down(command.keys)
    wait(400ms)
    chosen = choices(tab)
    for _ in 0..2 {
      tab.key_repeat(command.keys)
      wait(200ms)
      expect choices(tab) == chosen
    }

    tab.key_up(command.keys)
  }
}
