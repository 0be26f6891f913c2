// Where a fresh meadow's plants stand.
import math { tau }
import random { Rng }
import shading { Vec2, direction, vec2 }
import ../rules/host { wildflowers }
import ../rules/spot { Spot }
import ../rules/vine { Vine }
import ./brook { Brook }
import ./land
import ./luck

const hawthorn_count = 11

// Plants are numbered as they're sown: the vine's first host, the hedge, any orchids, and then each
// patch in turn. So the flowers that start free begin here, and neighbors have numbers close
// together.
pub const first_free_flower = 1 + hawthorn_count

// No wild flower starts this near to the place that's kept beside an orchid, so a seedling needn't
// be aimed exactly.
const clearing_radius: F32 = 8
const orchid_spacing: F32 = 20

// A vine on its first nettle, in a meadow of flowers that mostly grow in patches of one kind.
pub fn sow(brook: Brook, patch_count: Size, edit rng: Rng, orchid_count: Size = 0) -> Vine {
  claim result.stems.is_empty()
  claim result.hosts.count(host => host.species == :orchid) == orchid_count

  var vine = Vine(:nettle, Spot.nearest(land.start))
  for k in 0..hawthorn_count {
    at = vec2(land.length, land.breadth * F32(k) / (hawthorn_count - 1))
    vine.plant(:hawthorn, Spot.nearest(at))
  }

  sites = orchid_sites(brook, orchid_count, edit rng)
  for k, site in sites {
    invariant vine.hosts.count(host => host.species == :orchid) == k

    vine.plant(:orchid, Spot.nearest(site.orchid))
  }

  first_kind = rng.below(wildflowers.size)
  for k, center in patch_centers(brook, patch_count, edit rng) {
    invariant vine.hosts.count(host => host.species == :orchid) == orchid_count

    kind = wildflowers[(first_kind + k) % wildflowers.size]
    for _ in 0..14 {
      at = center + direction(luck.share(edit rng) * F32(tau)) * (luck.share(edit rng).sqrt() * 9.5)
      species = if rng.chance(0.2) { wildflowers[rng.below(wildflowers.size)] } else { kind }
      if sites.any(site => site.is_crowded_by(Spot.nearest(at))) { continue }
      if land.obstacle(at, brook, vine) is none { vine.plant(species, Spot.nearest(at)) }
    }
  }

  vine
}

// Where an orchid stands, and a place six inches from it that's kept free for a seedling.
data Site { orchid: Vec2, clearing: Vec2 }

fn Site.is_crowded_by(self, flower: Spot) -> Bool {
  (@clearing - flower.inches()).length() < clearing_radius
    or (@orchid - flower.inches()).length() < land.elbow_room
}

// Orchids stand in the vine's way, 45 to 130 inches along and 18 from either side. They're a
// multiple of two inches from its start, so the keys can bring the hand right to each clearing.
fn orchid_sites(brook: Brook, count: Size, edit rng: Rng) -> List<Site> {
  claim result.size == count

  var sites = List<Site>()
  for _ in 0..count {
    aside = [vec2(6, 0), vec2(0, 6), vec2(-6, 0), vec2(0, -6)][rng.below(4)]
    var choices = List<Site>()
    for x in 45..=130 by 2 {
      for y in 18..=58 by 2 {
        orchid = vec2(F32(x), F32(y))
        is_dry = brook.distance(orchid) >= 3 and brook.distance(orchid + aside) >= 4
        if is_dry and sites.all(other => (other.orchid - orchid).length() >= orchid_spacing) {
          choices.push(Site { orchid, clearing: orchid + aside })
        }
      }
    }

    sites.push(rng.choice(choices) else panic("the brook and two orchids can't fill the meadow"))
  }

  sites
}

// The first patch is just upwind of the vine, so that it always has somewhere to leap. Each later
// one is the loneliest of several tries, which spreads them out.
fn patch_centers(brook: Brook, count: Size, edit rng: Rng) -> List<Vec2> {
  var centers: List<Vec2> = [land.start + vec2(21, 0)]
  for _ in 1..count {
    tries =
      List.filled_by(12, _ => vec2(20 + luck.share(edit rng) * 120, 6 + luck.share(edit rng) * 64))
    loneliest = tries.max_by(at => room_around(at, centers, brook)) else panic("there are twelve")
    centers.push(loneliest)
  }

  centers
}

fn room_around(at: Vec2, centers: [Vec2], brook: Brook) -> Int {
  var room = brook.distance(at) * 3
  for center in centers { room = min(room, (center - at).length()) }
  room.to_int_clamped()
}
