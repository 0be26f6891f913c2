// The scent in the air. Plants let off puffs, which the breeze carries away as they spread and
// fade.
import shading { Vec2 }
import ../rules/host { Species }
import ../rules/scent { Puff }
import ../rules/spot { Spot }
import ./breeze { Breeze }
import ./clock

pub const puff_ticks = 70
const first_radius = 260
const spread_each_tick = 5

// A tussock catches any puff whose middle is nearer to it than this.
pub const tussock_reach = 800

// A puff, with what's needed to move and draw it. `age` is in ticks. A tussock has no scent.
pub data Waft { host: Size, species: Species, at: Vec2, velocity: Vec2, born: Int, age: Int = 0 }
  where 0 <= age < puff_ticks and species != :tussock

pub fn Waft.puff(self) -> Puff {
  claim result.host == @host and result.at == Spot.nearest(@at)

  Puff {
    host: @host,
    at: Spot.nearest(@at),
    radius: first_radius + @age * spread_each_tick,
    strength: (@species.scent * (puff_ticks - @age)).ceil_div(puff_ticks),
  }
}

pub type Air { pub readonly wafts: List<Waft> = [] }

pub fn Air.new() -> Air { Air {} }

pub fn Air.puffs(self) -> List<Puff> {
  claim result.size == @wafts.size
  claim every k, waft in @wafts { result[k] == waft.puff() }

  @wafts.map(waft => waft.puff())
}

pub fn Air.release(edit self, host: Size, species: Species, at: Vec2, tick: Int) {
  proved require species != :tussock

  @wafts.push(Waft { host, species, at, velocity: Vec2.zero(), born: tick })
}

// Takes all of one host's scent out of the air.
pub fn Air.clear(edit self, host: Size) {
  claim identical(@wafts, (old @wafts).filter(waft => waft.host != host))

  @wafts.retain(waft => waft.host != host)
}

// Takes every puff that's within a tussock's reach out of the air, whatever its scent.
pub fn Air.comb(edit self, tussock: Spot) {
  claim identical(@wafts, (old @wafts).filter(waft => not is_caught(waft, tussock)))

  @wafts.retain(waft => not Spot.nearest(waft.at).is_nearer_than(tussock_reach, tussock))
}

// Whether a puff's middle is less than eight inches from a place.
pub spec fn is_caught(waft: Waft, tussock: Spot) -> Bool {
  middle = Spot.nearest(waft.at)
  (middle.x - tussock.x) * (middle.x - tussock.x) + (middle.y - tussock.y) * (middle.y - tussock.y)
    < 800 * 800
}

pub fn Air.drift(edit self, breeze: Breeze, tick: Int) {
  claim every waft in @wafts {
    any before in old @wafts { before.host == waft.host and before.species == waft.species }
  }

  @wafts.retain(waft => waft.age + 1 < puff_ticks)
  for edit waft in @wafts {
    waft.at += waft.velocity * clock.tick_seconds
    waft.velocity = breeze.at(waft.at, clock.seconds(tick))
    waft.age += 1
  }
}
