// Where a tap takes effect. That's the place under the hand, unless it's a snip or a tussock that's
// meant for an orchid. The tools and their previews both ask here, so they always agree.
import math { tau }
import shading { Vec2, direction }
import ../rules/host { Seedling }
import ../rules/vine { Vine }
import ./brook { Brook }
import ./land { Obstacle, has_room }

// The sixteen compass points, six inches out, from which a tussock hides the orchid in their
// middle.
const compass_points = List.filled_by(16, k => direction(F32(k) / 16 * F32(tau)) * 6)

// What a tap or X is aimed at. `at` is the place under the hand. `plant` is the one that the note
// names, and `orchid` is the one that the tap is on. Only the picture can say which those are, so
// draw/picking.stet finds them.
pub data Aim { at: Vec2, plant: Size? = none, orchid: Size? = none }

// Where the shears would close.
pub fn Aim.snipping_place(self, vine: Vine) -> Vec2 {
  // The shears always reach an orchid that's held.
  claim if @orchid is some(id) and vine.holds(id) {
    (vine.hosts[id].at.inches() - result).length() < 2.6
  } else {
    identical(result, @at)
  }

  if @orchid is some(id) and vine.holds(id) { vine.hosts[id].at.inches() } else { @at }
}

// Where a plant would be set down, and why it can't be, if it can't.
pub data Landing { at: Vec2, obstacle: Obstacle? }

// Where a seedling would be planted. A tussock that's meant for an orchid goes to the compass point
// round it that's nearest to the tap and has room. Any other seedling goes where it's tapped.
pub fn Aim.landing(self, species: Seedling, brook: Brook, vine: Vine) -> Landing {
  claim if species == :tussock and @orchid_to_hide(vine) is some(id) {
    center = vine.hosts[id].at.inches()
    if result.obstacle is none {
      is_nearest_with_room(result.at, center, @at, brook, vine)
    } else {
      every offset in compass_points { not has_room(center + offset, brook, vine, none) }
    }
  } else {
    identical(result.at, @at) and (result.obstacle is none) == has_room(@at, brook, vine, none)
  }

  // Unless it's on an orchid, a seedling is never taken from a place that has room for it.
  claim if @orchid is none and has_room(@at, brook, vine, none) {
    identical(result.at, @at) and result.obstacle is none
  }

  if species == :tussock and @orchid_to_hide(vine) is some(id) {
    if nearest_compass_point(vine.hosts[id].at.inches(), @at, brook, vine) is some(at) {
      return Landing { at, obstacle: none }
    }

    // The player is told what's wrong with the place that they tapped. The top of an orchid's
    // flower can be over clear ground, and then it's the plants round the orchid that are blamed.
    return Landing { at: @at, obstacle: land.obstacle(@at, brook, vine) else :neighbor }
  }

  Landing { at: @at, obstacle: land.obstacle(@at, brook, vine) }
}

// The orchid that a tussock is meant for: the one that the tap is on, or else one that it's too
// near to for a seedling. It takes both, since the ring is a circle in the picture and the meadow
// is in perspective. So a tap just outside the ring can be less than 5.5 inches from the orchid,
// where a tussock would only be refused. No two orchids are that near to one place.
fn Aim.orchid_to_hide(self, vine: Vine) -> Size? {
  claim if @orchid is not none {
    result == @orchid
  } else if result is some(id) {
    id < vine.hosts.size
      and vine.hosts[id].species == :orchid
      and (vine.hosts[id].at.inches() - @at).length() < 5.5
  } else {
    every host in vine.hosts {
      host.species != :orchid or not ((host.at.inches() - @at).length() < 5.5)
    }
  }

  if @orchid is not none { return @orchid }
  for id, host in vine.hosts {
    if host.species == :orchid and (host.at.inches() - @at).length() < land.elbow_room { return id }
  }

  none
}

// Whether a place is a compass point round `center` that has room, and none that has is nearer to
// the tap.
spec fn is_nearest_with_room(
  place: Vec2,
  center: Vec2,
  tap: Vec2,
  brook: Brook,
  vine: Vine,
) -> Bool {
  has_room(place, brook, vine, none)
    and (any offset in compass_points { identical(place, center + offset) })
    and every offset in compass_points {
      not has_room(center + offset, brook, vine, none)
        or not ((center + offset - tap).length() < (place - tap).length())
    }
}

fn nearest_compass_point(center: Vec2, tap: Vec2, brook: Brook, vine: Vine) -> Vec2? {
  claim if result is some(place) {
    is_nearest_with_room(place, center, tap, brook, vine)
  } else {
    every offset in compass_points { not has_room(center + offset, brook, vine, none) }
  }

  var nearest: Vec2? = none
  for k, offset in compass_points {
    invariant if nearest is some(best) {
      has_room(best, brook, vine, none)
        and any j in 0..k { identical(best, center + compass_points[j]) }
    }

    invariant every j in 0..k {
      other = center + compass_points[j]
      not has_room(other, brook, vine, none)
        or (nearest is some(best) and not ((other - tap).length() < (best - tap).length()))
    }

    at = center + offset
    if land.obstacle(at, brook, vine) is not none { continue }
    if nearest is some(best) and not ((at - tap).length() < (best - tap).length()) { continue }
    nearest = at
  }

  nearest
}
