// The lie of the land: the meadow's size, its brook, and where its plants first grow.
import math { tau }
import random { Rng }
import shading { Vec2, direction, sin, vec2 }
import ../rules/host { Wildflower }
import ../rules/spot { Spot }
import ../rules/vine { Vine }

// These are in inches. The hedge runs along the far end of the meadow's length.
pub const length: F32 = 156
pub const breadth: F32 = 76
pub const start = vec2(7, 40)
pub const elbow_room: F32 = 5.5
const hawthorn_count = 11

pub const wildflowers: List<Wildflower> = [:clover, :thyme, :nettle, :daisy, :cornflower]

// The brook winds across the meadow. `middle` is how far along it is, on average.
pub data Brook { middle: F32, half_width: F32, phase: F32 }

// How far a place is from the water's edge. It's negative in the water.
pub fn Brook.distance(self, at: Vec2) -> F32 {
  bend = sin(at.y * 0.062 + @phase) * 8 + sin(at.y * 0.15 + @phase * 2.3) * 2.2
  (at.x - @middle - bend).abs() - @half_width * (1 + sin(at.y * 0.11 + @phase * 5) * 0.2)
}

pub fn is_in_meadow(at: Vec2) -> Bool { 0 <= at.x <= length - 6 and 0 <= at.y <= breadth }

pub type Obstacle = edge | brook | neighbor

// Whether a place is in the meadow, three inches from the water, and five and a half from every
// plant but the one that's being `moved`.
pub spec fn has_room(at: Vec2, brook: Brook, vine: Vine, moved: Size?) -> Bool {
  0 <= at.x <= 150
    and 0 <= at.y <= 76
    and not (brook.distance(at) < 3)
    and every id, host in vine.hosts { moved == id or not ((host.at.inches() - at).length() < 5.5) }
}

// What stops a plant from growing at a place, if anything does. A plant that's being `moved` isn't
// in its own way.
pub fn obstacle(at: Vec2, brook: Brook, vine: Vine, moved: Size? = none) -> Obstacle? {
  claim (result is none) == has_room(at, brook, vine, moved)

  if not is_in_meadow(at) { return :edge }
  if brook.distance(at) < 3 { return :brook }
  for id, host in vine.hosts {
    if moved != id and (host.at.inches() - at).length() < elbow_room { return :neighbor }
  }

  none
}

// A vine on its first nettle, in a meadow of flowers that mostly grow in patches of one kind.
pub fn sow(brook: Brook, patch_count: Size, edit rng: Rng) -> Vine {
  claim result.stems.is_empty()

  var vine = Vine(:nettle, Spot.nearest(start))
  for k in 0..hawthorn_count {
    vine.plant(:hawthorn, Spot.nearest(vec2(length, breadth * F32(k) / (hawthorn_count - 1))))
  }

  first_kind = rng.below(wildflowers.size)
  for k, center in patch_centers(brook, patch_count, edit rng) {
    kind = wildflowers[(first_kind + k) % wildflowers.size]
    for _ in 0..14 {
      at = center + direction(share(edit rng) * F32(tau)) * (share(edit rng).sqrt() * 9.5)
      species = if rng.chance(0.2) { wildflowers[rng.below(wildflowers.size)] } else { kind }
      if obstacle(at, brook, vine) is none { vine.plant(species, Spot.nearest(at)) }
    }
  }

  vine
}

// The first patch is just upwind of the vine, so that it always has somewhere to leap. Each later
// one is the loneliest of several tries, which spreads them out.
fn patch_centers(brook: Brook, count: Size, edit rng: Rng) -> List<Vec2> {
  var centers: List<Vec2> = [start + vec2(21, 0)]
  for _ in 1..count {
    tries = List.filled_by(12, _ => vec2(20 + share(edit rng) * 120, 6 + share(edit rng) * 64))
    loneliest = tries.max_by(at => room_around(at, centers, brook)) else panic("there are twelve")
    centers.push(loneliest)
  }

  centers
}

fn room_around(at: Vec2, centers: [Vec2], brook: Brook) -> Int {
  var room = brook.distance(at) * 3
  for center in centers { room = min(room, (center - at).length()) }
  room.to_int_clamped()
}

// A random number from 0 to 1.
pub fn share(edit rng: Rng) -> F32 { F32(rng.float()) }
