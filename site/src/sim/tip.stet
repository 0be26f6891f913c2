// The growing end of a stem, and how it steers.
import shading { Vec2, clamp, direction, mix, noise, saturate, sin, vec2 }
import ./land

// A tip adds one segment, this many inches long, once in each beat.
pub const stride: F32 = 0.8
pub const beat_ticks = 4

// `quarry` is the host whose scent it's following. `lost_for` and `hungry_for` count the beats
// since it last smelled anything and since it last grew. `hand` is 1 or -1, for the way that it
// circles.
pub data Tip {
  stem: Size,
  heading: F32,
  hand: F32,
  grew_at: Int,
  quarry: Size? = none,
  lost_for: Size = 0,
  hungry_for: Size = 0,
}

pub fn Tip.next_place(self, from: Vec2) -> Vec2 { from + direction(@heading) * stride }

// Bends toward a host. From far off a tip weaves a little, and close up it can turn sharply enough
// that it never goes into orbit.
pub fn Tip.head_for(edit self, from: Vec2, host: Vec2, segments: Size) {
  distance = (host - from).length()
  weave = sin(F32(segments) * 0.4 + F32(@stem)) * 0.4 * saturate(distance / 8 - 0.4)
  sharpest = 0.2 + 1.2 / max(distance, 1)
  @heading += clamp(@turn_toward(host - from) + weave, -sharpest, sharpest)
  @lost_for = 0
}

// With nothing to smell, a tip coasts for a while and then casts about in loops. It turns back from
// the edges of the meadow.
pub fn Tip.search(edit self, from: Vec2, segments: Size) {
  @lost_for += 1
  if not land.is_in_meadow(from) {
    @heading += clamp(@turn_toward(vec2(land.length, land.breadth) / 2 - from), -0.25, 0.25)
    return
  }

  whim = noise(vec2(F32(segments) * 0.11, F32(@stem) * 7.3))
  curl = saturate(F32(@lost_for) / 14 - 0.3)
  @heading += @hand * mix((whim - 0.5) * 0.25, 0.07 + whim * 0.28, curl)
}

// The shortest turn that would point it this way.
fn Tip.turn_toward(self, way: Vec2) -> F32 {
  facing = direction(@heading)
  facing.cross(way).atan2(facing.dot(way))
}
