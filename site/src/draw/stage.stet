// How the meadow is laid out in the window, and how it's lit.
//
// A place in the meadow is called `at`, and one in the picture `point`. Both are in inches, and the
// picture's y runs down. The rules play out at the height where the vine grips, and the ground is
// drawn a little below that.
import shading { Camera2d, Rgb, Vec2, clamp, noise, rgb, smoothstep, vec2 }
import ../sim/land
import ./daylight { Daylight }

pub const to_ground = vec2(0, 3.4)
const middle = vec2(land.length / 2 + 3, land.breadth / 2)

// In a tall window, the meadow is turned so that the hedge is at the top. `pixel` is the size of
// one, in inches. `time` is the meadow's, in seconds.
pub data Stage { camera: Camera2d, is_tall: Bool, pixel: F32, time: F32, day: Daylight }

// The shares of the window's height that are behind the page's panels.
pub data Margins { top: F32 = 0, bottom: F32 = 0 }

pub fn Stage.new(pixels: Vec2, time: F32, day: Daylight, margins: Margins = Margins {}) -> Stage {
  is_tall = pixels.x < pixels.y * 0.9

  // There's room for the sky above the meadow, and for the tools below it.
  needed = if is_tall { vec2(94, 244) } else { vec2(180, 116) }
  center: F32 = if is_tall { -8 } else { -6 }

  // In a short window the panels need more than that, so the meadow shifts and shrinks to fit
  // between them. However small the window is, they don't get all of it.
  (above, below) = (min(margins.top, 0.4), min(margins.bottom, 0.5))
  edge = half_depth(is_tall)
  pixel = max(needed.x / pixels.x, max(needed.y, edge * 2 / (1 - above - below)) / pixels.y)
  size = pixels * pixel
  top = min(max(center - size.y / 2, edge - size.y * (1 - below)), -edge - size.y * above)
  Stage { camera: Camera2d { top_left: vec2(-size.x / 2, top), size }, is_tall, pixel, time, day }
}

// How far the meadow reaches above and below the picture's origin.
fn half_depth(is_tall: Bool) -> F32 {
  if is_tall { middle.x } else { middle.y }
}

pub fn Stage.horizon(self) -> F32 { -half_depth(@is_tall) - 8 }

// Things are a little larger toward the bottom of the picture, where they're nearer.
pub fn Stage.scale(self, point: Vec2) -> F32 {
  1 + clamp(point.y / half_depth(@is_tall), -1.5, 3) * 0.1
}

// A direction in the meadow, as a direction in the picture.
pub fn Stage.turn(self, way: Vec2) -> Vec2 {
  if @is_tall { vec2(way.y, -way.x) } else { way }
}

pub fn Stage.turn_back(self, way: Vec2) -> Vec2 {
  if @is_tall { vec2(-way.y, way.x) } else { way }
}

pub fn Stage.point_of(self, at: Vec2) -> Vec2 {
  flat = @turn(at - middle)
  vec2(flat.x * @scale(flat), flat.y)
}

pub fn Stage.place_at(self, point: Vec2) -> Vec2 {
  middle + @turn_back(vec2(point.x / @scale(point), point.y))
}

// `uv` runs from (0, 0) to (1, 1) across the window.
pub fn Stage.from_window(self, uv: Vec2) -> Vec2 { @camera.top_left + uv * @camera.size }

// How much of a pixel a shape covers, given how far outside its edge the pixel's center is.
pub fn Stage.coverage(self, outside: F32) -> F32 {
  smoothstep(@pixel * 0.7, @pixel * -0.7, outside)
}

// How a color looks at a point, under the shadows of clouds and through the distant haze.
pub fn Stage.lit(self, color: Rgb, point: Vec2) -> Rgb {
  cloud = smoothstep(0.45, 0.8, noise(point * vec2(0.016, 0.026) + vec2(@time * 0.03, 4)))
  shaded = color * @day.light * rgb(1, 1, 1).mix(rgb(0.62, 0.7, 0.82), cloud)
  shaded.mix(@day.horizon * 0.6, smoothstep(@horizon() + 26, @horizon() - 12, point.y) * 0.09)
}
