// What a tip can smell. Scent travels in puffs, and only the puffs that cover a spot count there.
import ./spot { Distance, Spot }

pub type Strength = Int where 1 <= it <= 1000

// `host` is the plant that let it off.
pub data Puff { host: Size, at: Spot, radius: Distance, strength: Strength }

// How much of a host's scent actually reaches a spot.
pub spec fn scent_of(host: Int, at: Spot, puffs: [Puff]) -> Int {
  puffs.sum(puff => if puff.host == host and at.is_within(puff.radius, puff.at) {
    puff.strength
  } else {
    0
  })
}

// The host whose scent is strongest at a spot, or none if no scent reaches it. A tie goes to the
// host that was planted first.
pub fn strongest(puffs: [Puff], at: Spot, host_count: Size) -> Size? {
  require puffs.all(puff => puff.host < host_count)
  claim if result is some(chosen) {
    chosen < host_count
      and scent_of(chosen, at, puffs) > 0
      and every other in 0..host_count { scent_of(other, at, puffs) <= scent_of(chosen, at, puffs) }
  }

  claim (result is none) == (every host in 0..host_count { scent_of(host, at, puffs) == 0 })

  // A tip is never drawn to a plant that it has had no whiff of.
  claim if result is some(chosen) {
    any puff in puffs {
      puff.host == chosen
        and (at.x - puff.at.x) * (at.x - puff.at.x) + (at.y - puff.at.y) * (at.y - puff.at.y)
          <= puff.radius * puff.radius
    }
  }

  totals = sniff(puffs, at, host_count)
  var chosen: Size? = none, most = 0
  for host, total in totals {
    invariant every earlier in 0..host { totals[earlier] <= most }
    invariant if chosen is some(best) {
      best < host and totals[best] == most > 0
    } else {
      most == 0
    }

    if total > most { (chosen, most) = (host, total) }
  }

  chosen
}

fn sniff(puffs: [Puff], at: Spot, host_count: Size) -> List<Int> {
  require puffs.all(puff => puff.host < host_count)
  claim result.size == host_count
  claim every host in 0..host_count { result[host] == scent_of(host, at, puffs) >= 0 }

  var totals = List.filled(host_count, 0)
  for puff in puffs {
    if at.is_within(puff.radius, puff.at) { totals[puff.host] += puff.strength }
  }

  totals
}
