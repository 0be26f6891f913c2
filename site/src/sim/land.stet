// The lie of the land: the meadow's size, and where there's room for a plant.
import shading { Vec2, vec2 }
import ../rules/vine { Vine }
import ./brook { Brook }

// These are in inches. The hedge runs along the far end of the meadow's length.
pub const length: F32 = 156
pub const breadth: F32 = 76
pub const start = vec2(7, 40)
pub const elbow_room: F32 = 5.5

pub fn is_in_meadow(at: Vec2) -> Bool { 0 <= at.x <= length - 6 and 0 <= at.y <= breadth }

pub type Obstacle = edge | brook | neighbor

// Whether a place is in the meadow, three inches from the water, and five and a half from every
// plant but the one that's being `moved`.
pub spec fn has_room(at: Vec2, brook: Brook, vine: Vine, moved: Size?) -> Bool {
  0 <= at.x <= 150
    and 0 <= at.y <= 76
    and not (brook.distance(at) < 3)
    and every id, host in vine.hosts { moved == id or not ((host.at.inches() - at).length() < 5.5) }
}

// What stops a plant from growing at a place, if anything does. A plant that's being `moved` isn't
// in its own way.
pub fn obstacle(at: Vec2, brook: Brook, vine: Vine, moved: Size? = none) -> Obstacle? {
  claim (result is none) == has_room(at, brook, vine, moved)

  if not is_in_meadow(at) { return :edge }
  if brook.distance(at) < 3 { return :brook }
  for id, host in vine.hosts {
    if moved != id and (host.at.inches() - at).length() < elbow_room { return :neighbor }
  }

  none
}
