// The pieces that plants are made of. Each is a shape that a shader cuts out of one quad.
import graphics { Fragment }
import math { pi }
import shading {
  Quad, Rgb, Rgba, Vec2, abs, cos, direction, fract, noise, rgb, saturate, sin, smoothstep, vec2,
}
import ./stage { Stage }

pub type Shape =
  | stalk
  | leaf
  | toothed_leaf
  | trefoil
  | globe
  | rays
  | fringe
  | florets
  | spike
  | plume

// A stalk or a leaf runs from `base` along `span`, and `radius` is half its width. A flower is
// centered on `base`, and `span` is the way that it faces.
pub data Part { shape: Shape, base: Vec2, span: Vec2, radius: F32, color: Rgb }

// How far a pixel is outside a shape, in inches, and the color there.
data Paint { outside: F32, color: Rgb }

pub fn Part.quad(self, stage: Stage) -> Quad {
  margin = @radius + stage.pixel * 2
  match @shape {
    :stalk | :leaf | :toothed_leaf => Quad.stroke(@base, @base + @span, margin)
    else => Quad.square(@base, margin)
  }
}

pub fn Part.color_at(self, pixel: Fragment, stage: Stage) -> Rgba? {
  // x runs along the span, and y across it.
  forward = @span.normalize_or_zero()
  offset = pixel.position_2d() - @base
  paint = @paint(vec2(offset.dot(forward), forward.cross(offset)))
  coverage = stage.coverage(paint.outside)
  if coverage == 0 { return none }

  // An orchid keeps most of its color at night.
  glow: F32 = if @shape == :spike { 0.8 } else { 0 }
  stage.lit(paint.color, @base).mix(paint.color, glow).with_alpha(coverage)
}

fn Part.paint(self, local: Vec2) -> Paint {
  match @shape {
    :stalk => @stalk(local)
    :leaf => @leaf(local, 0)
    :toothed_leaf => @leaf(local, 0.28)
    :trefoil => @trefoil(local)
    :globe => @globe(local)
    :rays => @rays(local)
    :fringe => @fringe(local)
    :florets => @florets(local)
    :spike => @spike(local)
    :plume => @plume(local)
  }
}

fn Part.stalk(self, local: Vec2) -> Paint {
  beyond = local.x - local.x.clamp(0, @span.length())
  Paint {
    outside: vec2(beyond, local.y).length() - @radius,
    color: @color * (1 - local.y / @radius * 0.3),
  }
}

// One half of a leaf is in the shade of the other, and its veins run forward from the midrib.
fn Part.leaf(self, local: Vec2, teeth: F32) -> Paint {
  along = saturate(local.x / @span.length())
  swell = max(sin(along.pow(0.7) * F32(pi)), 0) * (1 - teeth * fract(-along * 7))
  veins = smoothstep(0.6, 1, cos((along - abs(local.y) / @span.length()) * 36))
  shade = (if local.y > 0 { 0.7 } else { 1.1 }) * (0.65 + along * 0.55 + veins * 0.18)
  Paint {
    outside: max(abs(local.y) - @radius * swell, max(-local.x, local.x - @span.length())),
    color: @color * shade,
  }
}

// A clover's three leaflets each have a pale band.
fn Part.trefoil(self, local: Vec2) -> Paint {
  side = if local.y > 0 { 1 } else { -1 }
  axis = if local.x > local.length() * 0.5 { vec2(1, 0) } else { direction(F32(side) * 2.09) }
  leaflet = vec2(local.dot(axis) / @radius - 0.52, axis.cross(local) / @radius * 1.25)
  band = smoothstep(0.12, 0.03, abs(leaflet.x + abs(leaflet.y) * 0.6 - 0.05))
  Paint {
    outside: (leaflet.length() - 0.47) * @radius,
    color: @color * (0.95 + axis.x * 0.2 + leaflet.y * 0.4 + band * 0.8),
  }
}

// A head of clover is a ball of narrow florets, which point up and outward.
fn Part.globe(self, local: Vec2) -> Paint {
  unit = local / @radius
  spikes = noise(vec2(unit.y.atan2(unit.x + 1.2) * 13, unit.x * 3.2 + @radius * 40))
  Paint {
    outside: (vec2(unit.x, unit.y * 1.1).length() - 0.8 - spikes * 0.2) * @radius,
    color: @color * (0.75 + unit.x * 0.4)
      + rgb(0.3, 0.22, 0.26) * (spikes * spikes * @color.r * 1.6),
  }
}

// A daisy is seen from a little above, so it's wider than it's tall.
fn Part.rays(self, local: Vec2) -> Paint {
  unit = vec2(local.x * 1.35, local.y) / @radius
  petal = abs(cos(unit.y.atan2(unit.x) * 6.5))
  eye = smoothstep(0.34, 0.28, (unit - vec2(0.08, 0)).length())
  petals = @color * (0.55 + petal * 0.25 + unit.length() * 0.25)
  Paint {
    outside: (unit.length() - 0.62 - petal.sqrt() * 0.38) * @radius,
    color: petals.mix(rgb(1, 0.72, 0.03) * (@color.g * (0.85 + unit.x)), eye),
  }
}

// A cornflower has a ring of ragged trumpets around a darker heart.
fn Part.fringe(self, local: Vec2) -> Paint {
  unit = vec2(local.x * 1.2, local.y) / @radius
  angle = unit.y.atan2(unit.x)
  trumpet = smoothstep(-0.9, -0.1, cos(angle * 7))
  edge = 0.5 + trumpet * (0.38 + abs(sin(angle * 10.5)) * 0.12)
  heart = @color * rgb(1.6, 0.3, 0.4)
  Paint {
    outside: (unit.length() - edge) * @radius,
    color: heart.mix(@color * (0.7 + unit.length() * 0.6), smoothstep(0.2, 0.45, unit.length())),
  }
}

// A cluster of tiny, round flowers.
fn Part.florets(self, local: Vec2) -> Paint {
  var paint = Paint { outside: 1, color: @color }
  for k in 0..7 {
    center = direction(F32(k) * 2.4) * (@radius * 0.26 * F32(6 - k).sqrt())
    from_center = (local - center).length() / (@radius * 0.36)
    if from_center < 1.1 {
      paint.color = @color * (1.35 - from_center * 0.55 - F32(k % 3) * 0.1)
    }

    paint.outside = min(paint.outside, (from_center - 1) * @radius * 0.36)
  }

  paint
}

// An orchid's small flowers are packed in rows up a spike, which tapers to darker buds. Each has a
// pale throat.
fn Part.spike(self, local: Vec2) -> Paint {
  unit = local / @radius
  half_width = 0.33 * smoothstep(1.25, -0.3, unit.x) * smoothstep(-1.25, -0.75, unit.x)
  row = unit.x * 5
  floret = vec2(fract(row), fract(unit.y * 5 + (row - fract(row)) * 0.5)) - 0.5
  ragged = abs(unit.y) - half_width * (1.2 - abs(floret.x) * 0.7)
  petals = @color * (1.25 - floret.length() * 1.4) * (1 - smoothstep(0.4, 1, unit.x) * 0.45)
  Paint {
    outside: max(ragged, abs(unit.x) - 0.97) * @radius,
    color: petals + rgb(0.4, 0.6, 0.4) * (smoothstep(0.25, 0.1, floret.length()) * @color.b),
  }
}

// A grass's plume is a loose cone of hair-thin branches, which slant up from its stalk.
fn Part.plume(self, local: Vec2) -> Paint {
  unit = local / @radius
  from_branch = abs(fract((unit.x - abs(unit.y) * 1.2) * 2.6) - 0.5) * 0.25
  cone = max(abs(unit.y) - (1 - unit.x) * 0.3, unit.length() - 0.95)
  Paint {
    outside: max(cone, min(from_branch, abs(unit.y)) - 0.045) * @radius,
    color: @color * (0.8 + unit.x * 0.3),
  }
}
