fn stage_sized(width: u8, height: u8) -> Stage {
  Stage(vec2(F32(width) + 30, F32(height) + 30) * 10, 0, Daylight.after(0.0))
}

test "the whole meadow is in view, in any window" (width: u8, height: u8) {
  stage = stage_sized(width, height)
  corner = vec2(each(0, 1) * land.length, each(0, 1) * land.breadth)
  uv = (stage.point_of(corner) - stage.camera.top_left) / stage.camera.size
  expect 0 < uv.x < 1 and 0.1 < uv.y < 0.9
}

test "the whole meadow is between the panels, however much room they take" (
  width: u8,
  height: u8,
  top: u8,
  bottom: u8,
) {
  margins = Margins { top: F32(top) / 255 * 0.4, bottom: F32(bottom) / 255 * 0.5 }
  pixels = vec2(F32(width) + 30, F32(height) + 30) * 10
  stage = Stage(pixels, 0, Daylight.after(0.0), margins: margins)
  corner = vec2(each(0, 1) * land.length, each(0, 1) * land.breadth)
  uv = (stage.point_of(corner) - stage.camera.top_left) / stage.camera.size
  expect 0 < uv.x < 1 and margins.top - 0.0001 < uv.y < 1.0001 - margins.bottom
}

test "pointing at a thing finds its place in the meadow" (width: u8, height: u8, x: u8, y: u8) {
  stage = stage_sized(width, height)
  at = vec2(F32(x), F32(y) / 3)
  expect (stage.place_at(stage.point_of(at)) - at).length() < 0.01
}

test "the hedge is on the right of a wide window, and at the top of a tall one" {
  hedge = vec2(land.length, 38)
  expect stage_sized(130, 70).point_of(hedge).x > 70 and stage_sized(10, 50).point_of(hedge).y < -70
}
