// Tests that the panels and the meadow keep out of each other's way.
import shading { Vec2, vec2 }
import test_tabs { BrowserTab, becomes_true, css, wait }
import ../draw/stage { Stage }
import ../rules/host { Species }
import ../sim/land
import ../ui/words
import ./helpers/boxes { covers, fit, is_inside, windows }
import ./helpers/games { first_game }
import ./helpers/meadow_two { orchid_at }
import ./helpers/pictures { color_at_pixel, develop, is_orange }
import ./helpers/pixels { pixel_of_place, pixel_of_point, stage_in }
import ./helpers/tabs { mouse_to_pixel, open_meadow }

with test_tabs

test "on a phone, the vine starts at the bottom, clear of the tools" {
  set_time_limit(20m)
  tab = open_meadow()
  tab.resize(390, 800)
  wait(1s)
  develop(tab)
  start = pixel_of_place(land.start, stage_in(vec2(390, 800)))
  coil = List.filled_by(9, k => color_at_pixel(tab, start + vec2(0, F32(k - 4))))
  expect coil.any(is_orange) and start.y > 600
  tools = tab.bounding_box(css("main > footer"))
  expect tools.y > F64(start.y) + 10.0 and tools.y + tools.height <= 800.0
}

// If a seedling can't go just above the tools, then the meadow ends before they begin.
fn expect_meadow_above_tools(tab: BrowserTab, width: Int, height: Int) {
  // The last message mustn't be taken for the next.
  tab.resize(width, height)
  wait(4s)
  expect tab.count(css(".toast")) == 0
  tab.press("4")
  tab.point_at(css("canvas"), F64(width / 2), tab.bounding_box(css("main > footer")).y - 1.5)
  tab.pointer_down()
  tab.pointer_up()
  wait(400ms)
  expect tab.is_visible("That's outside the meadow.")
}

test "on a short phone, the tools don't hide the vine's first host" {
  set_time_limit(20m)
  expect_meadow_above_tools(open_meadow(), 375, 600)
}

test "the tools are clear of the meadow in windows of every shape" {
  set_time_limit(20m)
  tab = open_meadow()
  for width in [320, 390, 568, 700, 950] {
    for height in [320, 480, 660] { expect_meadow_above_tools(tab, width, height) }
  }
}

fn expect_uncovered(tab: BrowserTab, stage: Stage, places: [Vec2]) {
  panels = tab.bounding_boxes(css(".panel"))
  covered = places.count(at => panels.any(panel => covers(panel, at, stage)))
  expect panels.size >= 5 and covered == 0
}

fn expect_whole_ledger(tab: BrowserTab) {
  tally = tab.bounding_box(css(".tally"))
  expect not tab.overflows_horizontally(css(".ledger")) and tab.has_text(css(".ledger"), "in stem")
  expect is_inside(tab.bounding_box(css(".ledger")), tally)
  expect is_inside(tally, tab.bounding_box(css("canvas")))
}

fn expect_whole_buttons(tab: BrowserTab) {
  buttons = tab.bounding_boxes(css("#toolbar button"))
  window = tab.bounding_box(css("canvas"))
  expect buttons.size == 13 and buttons.all(button => is_inside(button, window))
}

fn expect_whole_note(tab: BrowserTab) {
  note = tab.bounding_box(css(".note"))
  lines = tab.bounding_boxes(css(".note > *"))
  expect lines.size == 3 and lines.all(line => is_inside(line, note))
  expect is_inside(note, tab.bounding_box(css("canvas")))
  expect not tab.bounding_boxes(css("h1, .advice, .tally")).any(other => other.overlaps(note))
}

// The name on the note, if pointing there brings one up.
fn name_at(tab: BrowserTab, stage: Stage, point: Vec2) -> List<Text> {
  mouse_to_pixel(tab, pixel_of_point(point, stage))
  wait(200ms)
  tab.texts(css(".note h3 span"))
}

// A hawthorn can be pointed at from five inches away, which shows just where the page has put it.
// Each side of that line is tried both with a note showing and without.
fn expect_meadow_on(tab: BrowserTab, stage: Stage) {
  topmost = stage.point_of(vec2(land.length, 0))
  inches: List<F32> = [4.6, 4.6, 5.4, 5.4, 4.6]
  for above in inches {
    expect (name_at(tab, stage, topmost - vec2(0, above)) == ["Hawthorn"]) == (above < 5)
  }
}

test "on a phone, the first nettle's note hides no plant, and none of the ledger" {
  set_time_limit(20m)
  tab = open_meadow()
  (width, height) = each((375, 600), (667, 300))
  stage = fit(tab, width, height)
  wait(60s)
  tab.press("d")
  wait(400ms)
  expect tab.texts(css(".note h3")) == ["Nettle Urtica dioica"]
  expect_uncovered(tab, stage, first_game().meadow.vine.hosts.map(host => host.at.inches()))
  expect_whole_ledger(tab)
  expect_whole_note(tab)

  header = tab.bounding_box(css("main > header"))
  tab.press("q")
  wait(400ms)
  expect tab.count(css(".note")) == 0 and tab.count(css(".advice")) == 1
  expect tab.bounding_box(css("main > header")) == header
  expect_meadow_on(tab, stage)
}

const places_all_over = List.filled_by(21 * 21, k => {
  vec2(F32(k % 21) * land.length, F32(k / 21) * land.breadth) / 20
})

test "in any window, any note is whole, covers no part of the meadow and doesn't move it" {
  set_time_limit(20m)
  tab = open_meadow()

  // By now the ledger has five figures, and most kinds of plant have the longer note of one that's
  // held.
  wait(1s)
  tab.press("h")
  wait(28s)
  tab.press("p")
  vine = first_game(ticks: 830).meadow.vine
  specimens = Species.all.filter_map(species => {
    vine.hosts.filter(host => host.species == species and host.sap > 50).min_by(host => host.sap)
  })

  expect specimens.size == 6 and vine.ledger().spent > 10_000
  for (width, height) in windows {
    stage = fit(tab, width, height)
    expect_meadow_on(tab, stage)
    expect_whole_ledger(tab)
    expect_whole_buttons(tab)
    for host in specimens {
      expect name_at(tab, stage, stage.point_of(host.at.inches())) == [words.name(host.species)]
      expect_whole_note(tab)
      expect_uncovered(tab, stage, places_all_over)
    }
  }
}

test "in any window, an orchid's note and a tussock's are whole" {
  set_time_limit(20m)
  tab = open_meadow(level: 2)
  for key in "9 a s s s s s s s s s s x 1".split(' ') { tab.press(key) }

  // An orchid has a longer note once it's held.
  if each(false, true) {
    tab.press("g")
    expect becomes_true(60s, () => tab.count(css(".alarm")) == 1)
    tab.press("p")
  }

  for (width, height) in windows {
    stage = fit(tab, width, height)
    expect_whole_ledger(tab)
    for (name, at) in [("Tussock", vec2(7, 60)), ("Fragrant orchid", orchid_at)] {
      expect name_at(tab, stage, stage.point_of(at)) == [name]
      expect_whole_note(tab)
      expect_uncovered(tab, stage, places_all_over)
    }
  }
}

test "in any window, the button that wakes the vine hides no figure, and takes no room" {
  set_time_limit(20m)
  tab = open_meadow(level: 2)
  for (width, height) in windows {
    tab.press("r")
    _ = fit(tab, width, height)
    button = tab.bounding_box("Wake the vine")
    expect is_inside(button, tab.bounding_box(css(".tally"))) and button.height >= 30.0
    expect not tab.bounding_boxes(css(".ledger, .figure")).any(other => other.overlaps(button))
    expect not tab.overflows_horizontally("Wake the vine")

    panels = tab.bounding_boxes(css(".panel"))
    tab.click("Wake the vine")
    wait(400ms)
    expect not tab.is_visible("Wake the vine") and tab.bounding_boxes(css(".panel")) == panels
  }
}

test "in any window, the advice on hiding an orchid and on freeing one is whole" {
  set_time_limit(20m)
  tab = open_meadow(level: 2)
  tab.press("r")
  (is_gripped, is_paused) = each((false, false), (true, false), (true, true))
  if is_gripped {
    tab.press("g")
    wait(33s)

    // The meadow waits while the guide is open too.
    tab.click(if is_paused { "Pause" } else { "Guide" })
  }

  for (width, height) in windows {
    tab.resize(width, height)
    wait(400ms)
    expect tab.has_text(css(".advice"), if is_gripped { "to free it" } else { "tap inside" })
    expect tab.has_text(css(".advice"), "Paused.") == is_paused
    expect is_inside(tab.bounding_box(css(".advice span")), tab.bounding_box(css(".advice")))
  }
}
