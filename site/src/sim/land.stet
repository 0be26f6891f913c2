// The lie of the land: the meadow's size, and where there's room for a plant.
import math { tau }
import shading { Vec2, direction, vec2 }
import ../rules/host { Seedling }
import ../rules/spot { Spot }
import ../rules/vine { Vine }
import ./brook { Brook }

// These are in inches. The hedge runs along the far end of the meadow's length.
pub const length: F32 = 156
pub const breadth: F32 = 76
pub const start = vec2(7, 40)
pub const elbow_room: F32 = 5.5

// The sixteen compass points, six inches out, from which a tussock hides the orchid in their
// middle.
const compass_points = List.filled_by(16, k => direction(F32(k) / 16 * F32(tau)) * 6)

pub fn is_in_meadow(at: Vec2) -> Bool { 0 <= at.x <= length - 6 and 0 <= at.y <= breadth }

pub type Obstacle = edge | brook | neighbor

// Whether a place is in the meadow, three inches from the water, and five and a half from every
// plant but the one that's being `moved`.
pub spec fn has_room(at: Vec2, brook: Brook, vine: Vine, moved: Size?) -> Bool {
  0 <= at.x <= 150
    and 0 <= at.y <= 76
    and not (brook.distance(at) < 3)
    and every id, host in vine.hosts { moved == id or not ((host.at.inches() - at).length() < 5.5) }
}

// What stops a plant from growing at a place, if anything does. A plant that's being `moved` isn't
// in its own way.
pub fn obstacle(at: Vec2, brook: Brook, vine: Vine, moved: Size? = none) -> Obstacle? {
  claim (result is none) == has_room(at, brook, vine, moved)

  if not is_in_meadow(at) { return :edge }
  if brook.distance(at) < 3 { return :brook }
  for id, host in vine.hosts {
    if moved != id and (host.at.inches() - at).length() < elbow_room { return :neighbor }
  }

  none
}

// Where a seedling goes when a place is tapped. `on` is where the orchid stands that the tap is on.
// A tussock that's on an orchid, or too near to one, goes to the nearest compass point round it
// that has room, and nowhere if none has. Otherwise it's the place itself, room or not.
pub fn landing(species: Seedling, tap: Vec2, on: Vec2?, brook: Brook, vine: Vine) -> Vec2? {
  spec target = if on is none { orchid_near(tap, vine) } else { on }

  claim if species == :tussock and target is some(orchid) {
    if result is some(place) {
      has_room(place, brook, vine, none)
        and (any offset in compass_points { identical(place, orchid + offset) })
        and every offset in compass_points {
          not has_room(orchid + offset, brook, vine, none)
            or not ((orchid + offset - tap).length() < (place - tap).length())
        }
    } else {
      every offset in compass_points { not has_room(orchid + offset, brook, vine, none) }
    }
  } else {
    identical(result, some(tap))
  }

  // Unless it's on an orchid, a seedling is never taken from a place that has room for it.
  claim if on is none and has_room(tap, brook, vine, none) { identical(result, some(tap)) }

  if species != :tussock { return tap }
  orchid = on else orchid_near(tap, vine) else return tap
  var nearest: Vec2? = none
  for k, offset in compass_points {
    invariant if nearest is some(best) {
      has_room(best, brook, vine, none)
        and any j in 0..k { identical(best, orchid + compass_points[j]) }
    }

    invariant every j in 0..k {
      other = orchid + compass_points[j]
      not has_room(other, brook, vine, none)
        or (nearest is some(best) and not ((other - tap).length() < (best - tap).length()))
    }

    at = orchid + offset
    if obstacle(at, brook, vine) is not none { continue }
    if nearest is some(best) and not ((at - tap).length() < (best - tap).length()) { continue }
    nearest = at
  }

  nearest
}

// Where the orchid stands that's too near to a place for a seedling. No two are that near to one.
fn orchid_near(at: Vec2, vine: Vine) -> Vec2? {
  claim if result is some(place) {
    any host in vine.hosts {
      host.species == :orchid and identical(place, host.at.inches()) and (place - at).length() < 5.5
    }
  } else {
    every host in vine.hosts {
      host.species != :orchid or not ((host.at.inches() - at).length() < 5.5)
    }
  }

  for host in vine.hosts {
    if host.species == :orchid and (host.at.inches() - at).length() < elbow_room {
      return host.at.inches()
    }
  }

  none
}
