// A small meadow that a test lays out by hand.
import random
import shading { Vec2, vec2 }
import ../../rules/host { Species }
import ../../rules/spot { Spot }
import ../../rules/vine { Vine }
import ../../sim/breeze { Weather }
import ../../sim/brook { Brook }
import ../../sim/meadow { Meadow }

pub const home = vec2(40, 38)

// A vine on one plant, in a steady breeze, with other plants at these offsets from it.
pub fn plot(first: Species, others: [(Species, Vec2)]) -> Meadow {
  var vine = Vine(first, Spot.nearest(home))
  for (species, offset) in others { vine.plant(species, Spot.nearest(home + offset)) }
  brook = Brook { middle: 120, half_width: 3, phase: 0 }
  Meadow(vine, brook, Weather { veer: 0, phase: 0 }, random.new(1))
}
