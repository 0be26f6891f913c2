// The lie of the land: the meadow's size, its brook, and where its plants first grow.
import math { tau }
import random { Rng }
import shading { Vec2, direction, sin, vec2 }
import ../rules/host { Seedling, Wildflower }
import ../rules/spot { Spot }
import ../rules/vine { Vine }

// These are in inches. The hedge runs along the far end of the meadow's length.
pub const length: F32 = 156
pub const breadth: F32 = 76
pub const start = vec2(7, 40)
pub const elbow_room: F32 = 5.5
const hawthorn_count = 11

// No wild flower starts this near to the place that's kept beside an orchid, so a seedling needn't
// be aimed exactly.
const clearing_radius: F32 = 8
const orchid_spacing: F32 = 20

// The sixteen compass points, six inches out, from which a tussock hides the orchid in their
// middle.
const compass_points = List.filled_by(16, k => direction(F32(k) / 16 * F32(tau)) * 6)

pub const wildflowers: List<Wildflower> = [:clover, :thyme, :nettle, :daisy, :cornflower]
pub const seedlings: List<Seedling> = [:clover, :thyme, :nettle, :daisy, :cornflower, :tussock]

// The brook winds across the meadow. `middle` is how far along it is, on average.
pub data Brook { middle: F32, half_width: F32, phase: F32 }

// How far a place is from the water's edge. It's negative in the water.
pub fn Brook.distance(self, at: Vec2) -> F32 {
  bend = sin(at.y * 0.062 + @phase) * 8 + sin(at.y * 0.15 + @phase * 2.3) * 2.2
  (at.x - @middle - bend).abs() - @half_width * (1 + sin(at.y * 0.11 + @phase * 5) * 0.2)
}

pub fn is_in_meadow(at: Vec2) -> Bool { 0 <= at.x <= length - 6 and 0 <= at.y <= breadth }

pub type Obstacle = edge | brook | neighbor

// Whether a place is in the meadow, three inches from the water, and five and a half from every
// plant but the one that's being `moved`.
pub spec fn has_room(at: Vec2, brook: Brook, vine: Vine, moved: Size?) -> Bool {
  0 <= at.x <= 150
    and 0 <= at.y <= 76
    and not (brook.distance(at) < 3)
    and every id, host in vine.hosts { moved == id or not ((host.at.inches() - at).length() < 5.5) }
}

// What stops a plant from growing at a place, if anything does. A plant that's being `moved` isn't
// in its own way.
pub fn obstacle(at: Vec2, brook: Brook, vine: Vine, moved: Size? = none) -> Obstacle? {
  claim (result is none) == has_room(at, brook, vine, moved)

  if not is_in_meadow(at) { return :edge }
  if brook.distance(at) < 3 { return :brook }
  for id, host in vine.hosts {
    if moved != id and (host.at.inches() - at).length() < elbow_room { return :neighbor }
  }

  none
}

// Where a seedling goes when a place is tapped. `on` is where the orchid stands that the tap is on.
// A tussock that's on an orchid, or too near to one, goes to the nearest compass point round it
// that has room, and nowhere if none has. Otherwise it's the place itself, room or not.
pub fn landing(species: Seedling, tap: Vec2, on: Vec2?, brook: Brook, vine: Vine) -> Vec2? {
  spec target = if on is none { orchid_near(tap, vine) } else { on }

  claim if species == :tussock and target is some(orchid) {
    if result is some(place) {
      has_room(place, brook, vine, none)
        and (any offset in compass_points { identical(place, orchid + offset) })
        and every offset in compass_points {
          not has_room(orchid + offset, brook, vine, none)
            or not ((orchid + offset - tap).length() < (place - tap).length())
        }
    } else {
      every offset in compass_points { not has_room(orchid + offset, brook, vine, none) }
    }
  } else {
    identical(result, some(tap))
  }

  // Unless it's on an orchid, a seedling is never taken from a place that has room for it.
  claim if on is none and has_room(tap, brook, vine, none) { identical(result, some(tap)) }

  if species != :tussock { return tap }
  orchid = on else orchid_near(tap, vine) else return tap
  var nearest: Vec2? = none
  for k, offset in compass_points {
    invariant if nearest is some(best) {
      has_room(best, brook, vine, none)
        and any j in 0..k { identical(best, orchid + compass_points[j]) }
    }

    invariant every j in 0..k {
      other = orchid + compass_points[j]
      not has_room(other, brook, vine, none)
        or (nearest is some(best) and not ((other - tap).length() < (best - tap).length()))
    }

    at = orchid + offset
    if obstacle(at, brook, vine) is not none { continue }
    if nearest is some(best) and not ((at - tap).length() < (best - tap).length()) { continue }
    nearest = at
  }

  nearest
}

// Where the orchid stands that's too near to a place for a seedling. No two are that near to one.
fn orchid_near(at: Vec2, vine: Vine) -> Vec2? {
  claim if result is some(place) {
    any host in vine.hosts {
      host.species == :orchid and identical(place, host.at.inches()) and (place - at).length() < 5.5
    }
  } else {
    every host in vine.hosts {
      host.species != :orchid or not ((host.at.inches() - at).length() < 5.5)
    }
  }

  for host in vine.hosts {
    if host.species == :orchid and (host.at.inches() - at).length() < elbow_room {
      return host.at.inches()
    }
  }

  none
}

// A vine on its first nettle, in a meadow of flowers that mostly grow in patches of one kind.
pub fn sow(brook: Brook, patch_count: Size, edit rng: Rng, orchid_count: Size = 0) -> Vine {
  claim result.stems.is_empty()
  claim result.hosts.count(host => host.species == :orchid) == orchid_count

  var vine = Vine(:nettle, Spot.nearest(start))
  for k in 0..hawthorn_count {
    vine.plant(:hawthorn, Spot.nearest(vec2(length, breadth * F32(k) / (hawthorn_count - 1))))
  }

  sites = orchid_sites(brook, orchid_count, edit rng)
  for k, site in sites {
    invariant vine.hosts.count(host => host.species == :orchid) == k

    vine.plant(:orchid, Spot.nearest(site.orchid))
  }

  first_kind = rng.below(wildflowers.size)
  for k, center in patch_centers(brook, patch_count, edit rng) {
    invariant vine.hosts.count(host => host.species == :orchid) == orchid_count

    kind = wildflowers[(first_kind + k) % wildflowers.size]
    for _ in 0..14 {
      at = center + direction(share(edit rng) * F32(tau)) * (share(edit rng).sqrt() * 9.5)
      species = if rng.chance(0.2) { wildflowers[rng.below(wildflowers.size)] } else { kind }
      if sites.any(site => site.is_crowded_by(Spot.nearest(at))) { continue }
      if obstacle(at, brook, vine) is none { vine.plant(species, Spot.nearest(at)) }
    }
  }

  vine
}

// Where an orchid stands, and a place six inches from it that's kept free for a seedling.
data Site { orchid: Vec2, clearing: Vec2 }

fn Site.is_crowded_by(self, flower: Spot) -> Bool {
  (@clearing - flower.inches()).length() < clearing_radius
    or (@orchid - flower.inches()).length() < elbow_room
}

// Orchids stand in the vine's way, 45 to 130 inches along and 18 from either side. They're a
// multiple of two inches from its start, so the keys can bring the hand right to each clearing.
fn orchid_sites(brook: Brook, count: Size, edit rng: Rng) -> List<Site> {
  claim result.size == count

  var sites = List<Site>()
  for _ in 0..count {
    aside = [vec2(6, 0), vec2(0, 6), vec2(-6, 0), vec2(0, -6)][rng.below(4)]
    var choices = List<Site>()
    for x in 45..=130 by 2 {
      for y in 18..=58 by 2 {
        orchid = vec2(F32(x), F32(y))
        is_dry = brook.distance(orchid) >= 3 and brook.distance(orchid + aside) >= 4
        if is_dry and sites.all(other => (other.orchid - orchid).length() >= orchid_spacing) {
          choices.push(Site { orchid, clearing: orchid + aside })
        }
      }
    }

    sites.push(rng.choice(choices) else panic("the brook and two orchids can't fill the meadow"))
  }

  sites
}

// The first patch is just upwind of the vine, so that it always has somewhere to leap. Each later
// one is the loneliest of several tries, which spreads them out.
fn patch_centers(brook: Brook, count: Size, edit rng: Rng) -> List<Vec2> {
  var centers: List<Vec2> = [start + vec2(21, 0)]
  for _ in 1..count {
    tries = List.filled_by(12, _ => vec2(20 + share(edit rng) * 120, 6 + share(edit rng) * 64))
    loneliest = tries.max_by(at => room_around(at, centers, brook)) else panic("there are twelve")
    centers.push(loneliest)
  }

  centers
}

fn room_around(at: Vec2, centers: [Vec2], brook: Brook) -> Int {
  var room = brook.distance(at) * 3
  for center in centers { room = min(room, (center - at).length()) }
  room.to_int_clamped()
}

// A random number from 0 to 1.
pub fn share(edit rng: Rng) -> F32 { F32(rng.float()) }
