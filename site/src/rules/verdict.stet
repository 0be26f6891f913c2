// How a crossing ends.
import ./vine { Vine }

pub type Verdict = crossed | orchid_died | smothered | starved

// How many of the meadow's flowers the vine has killed. The hedge and the tussocks aren't flowers.
pub fn killed(vine: Vine) -> Size {
  claim result
    == vine.hosts.count(host => host.species is not :hawthorn | :tussock and host.sap == 0)

  vine.hosts.count(host => host.species is not :hawthorn | :tussock and host.is_drained())
}

// The meadow dies once `fatal` of its flowers have, and an orchid's death comes before even that.
// It's none while the crossing goes on.
pub fn judge(vine: Vine, fatal: Size, is_starved: Bool) -> Verdict? {
  spec dead = vine.hosts.count(host => host.species is not :hawthorn | :tussock and host.sap == 0)
  spec is_on_hedge = any coil in vine.coils { vine.hosts[coil.host].species == :hawthorn }
  spec are_orchids_alive = every host in vine.hosts { host.species != :orchid or host.sap > 0 }

  claim (result == :orchid_died) == not are_orchids_alive
  claim (result == :crossed) == (are_orchids_alive and is_on_hedge and dead < fatal)
  claim (result == :smothered) == (are_orchids_alive and dead >= fatal)
  claim (result is none)
    == (are_orchids_alive and dead < fatal and not is_on_hedge and not is_starved)

  if vine.hosts.any(host => host.species == :orchid and host.is_drained()) { return :orchid_died }
  if killed(vine) >= fatal { return :smothered }
  if vine.coils.any(coil => vine.hosts[coil.host].species == :hawthorn) { return :crossed }
  if is_starved { :starved } else { none }
}
