// Tests that the panels and the meadow keep out of each other's way.
import shading { Vec2, vec2 }
import test_tabs { BoundingBox, BrowserTab, css, wait }
import ./draw/stage { Margins, Stage }
import ./looking { first_game, layout, open_meadow }

with test_tabs

// Resizes the window, and gives the stage that fits between its panels while there's no note.
fn fit(tab: BrowserTab, width: Int, height: Int) -> Stage {
  tab.resize(width, height)
  tab.press("q")
  wait(400ms)
  (header, tools) = (tab.bounding_box(css("main > header")), tab.bounding_box(css("#toolbar")))
  margins = Margins {
    top: F32(header.y + header.height) / F32(height),
    bottom: 1 - F32(tools.y - 3.0) / F32(height),
  }

  Stage(vec2(F32(width), F32(height)), 0, layout.day, margins: margins)
}

fn pixel_at(stage: Stage, point: Vec2) -> BoundingBox {
  pixel = (point - stage.camera.top_left) / stage.pixel
  BoundingBox { x: F64(pixel.x), y: F64(pixel.y), width: 1.0, height: 1.0 }
}

fn is_inside(inner: BoundingBox, outer: BoundingBox) -> Bool {
  outer.x <= inner.x <= outer.x + outer.width - inner.width
    and outer.y <= inner.y <= outer.y + outer.height - inner.height
}

fn expect_uncovered(tab: BrowserTab, stage: Stage, places: [Vec2]) {
  panels = tab.bounding_boxes(css(".panel"))
  covered = places.count(at => {
    panels.any(panel => panel.overlaps(pixel_at(stage, stage.point_of(at))))
  })

  expect panels.size >= 5 and covered == 0
}

fn expect_whole_ledger(tab: BrowserTab) {
  tally = tab.bounding_box(css(".tally"))
  expect not tab.overflows_horizontally(css(".ledger")) and tab.has_text(css(".ledger"), "in stem")
  expect is_inside(tab.bounding_box(css(".ledger")), tally)
  expect is_inside(tally, tab.bounding_box(css("canvas")))
}

test "on a phone, the first nettle's note hides no plant, and none of the ledger" {
  set_time_limit(20m)
  tab = open_meadow()
  (width, height) = each((375, 600), (667, 300))
  stage = fit(tab, width, height)
  wait(60s)
  tab.press("d")
  wait(400ms)
  expect tab.texts(css(".note h3")) == ["Nettle Urtica dioica"]
  expect_uncovered(tab, stage, first_game().meadow.vine.hosts.map(host => host.at.inches()))
  expect_whole_ledger(tab)
}
