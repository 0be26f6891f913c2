// Helpers for tests of where the page puts its panels.
import shading { Vec2, vec2 }
import test_tabs { BoundingBox, BrowserTab, css, wait }
import ../../draw/stage { Margins, Stage }
import ./pixels { pixel_of_place, stage_in }

// The smallest windows, those on each side of a change in the layout, and some common ones.
pub const windows: List<(Int, Int)> = [
  (320, 568), (568, 568), (569, 568), (568, 320),
  (375, 600), (375, 900), (539, 600), (600, 600), (601, 600), (667, 300), (667, 375), (667, 561),
  (700, 900), (701, 900), (741, 561), (768, 1024), (901, 561), (1199, 561), (1200, 300),
  (1200, 561), (1920, 1080),
]

// Resizes the window, and gives the stage that fits between its panels while there's no note.
pub fn fit(tab: BrowserTab, width: Int, height: Int) -> Stage {
  tab.resize(width, height)
  tab.press("q")
  wait(400ms)
  (header, tools) = (tab.bounding_box(css("main > header")), tab.bounding_box(css("#toolbar")))
  margins = Margins {
    top: F32(header.y + header.height + 3.0) / F32(height),
    bottom: 1 - F32(tools.y - 3.0) / F32(height),
  }

  stage_in(vec2(F32(width), F32(height)), margins: margins)
}

pub fn is_inside(inner: BoundingBox, outer: BoundingBox) -> Bool {
  outer.x <= inner.x <= outer.x + outer.width - inner.width
    and outer.y <= inner.y <= outer.y + outer.height - inner.height
}

pub fn covers(box: BoundingBox, at: Vec2, stage: Stage) -> Bool {
  pixel = pixel_of_place(at, stage)
  box.overlaps(BoundingBox { x: F64(pixel.x), y: F64(pixel.y), width: 1.0, height: 1.0 })
}
