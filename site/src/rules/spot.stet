// Places in the meadow. The rules keep them in whole hundredths of an inch, so that what touches
// what is exact. Whatever drifts, steers or is drawn uses a Vec2 in inches.
import shading { Vec2, vec2 }

const per_inch = 100
const farthest = 100_000

pub type Coordinate = Int where -farthest <= it <= farthest
pub type Distance = Int where 0 <= it <= farthest

// x runs from the near edge of the meadow to the hedge, and y runs across it.
pub data Spot { x: Coordinate, y: Coordinate }

pub fn Spot.nearest(inches: Vec2) -> Spot {
  Spot { x: hundredths(inches.x), y: hundredths(inches.y) }
}

fn hundredths(inches: F32) -> Coordinate {
  (inches * per_inch).round().to_int_clamped(-farthest, farthest)
}

pub fn Spot.inches(self) -> Vec2 { vec2(F32(@x), F32(@y)) / per_inch }

pub fn in_inches(distance: Distance) -> F32 { F32(distance) / per_inch }

pub fn Spot.is_within(self, distance: Distance, other: Spot) -> Bool {
  // Every claim about touching or smelling relies on this.
  claim result
    == ((@x - other.x) * (@x - other.x) + (@y - other.y) * (@y - other.y) <= distance * distance)

  (along, across) = (@x - other.x, @y - other.y)
  along * along + across * across <= distance * distance
}

// Unlike `is_within`, this leaves out the circle itself.
pub fn Spot.is_nearer_than(self, distance: Distance, other: Spot) -> Bool {
  (along, across) = (@x - other.x, @y - other.y)
  along * along + across * across < distance * distance
}

test "distance is measured in a straight line" {
  corner = Spot { x: 10, y: -20 }
  expect corner.is_within(500, Spot { x: 310, y: 380 })
  expect not corner.is_within(499, Spot { x: 310, y: 380 })
}

test "a spot survives the trip to inches and back" (spot: Spot) {
  expect Spot.nearest(spot.inches()) == spot
}
