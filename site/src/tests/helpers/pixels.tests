// Where things are in the window. As in draw/stage.stet, a place (`at`) is in the meadow and a
// `point` is in the picture, both in inches. A `pixel` counts from the window's top left.
import shading { Vec2 }
import ../../draw/daylight { Daylight }
import ../../draw/stage { Margins, Stage }

pub fn stage_in(window: Vec2, margins: Margins = Margins {}) -> Stage {
  Stage(window, 0, Daylight.after(0.0), margins: margins)
}

pub fn pixel_of_point(point: Vec2, stage: Stage) -> Vec2 {
  (point - stage.camera.top_left) / stage.pixel
}

pub fn pixel_of_place(at: Vec2, stage: Stage) -> Vec2 { pixel_of_point(stage.point_of(at), stage) }
