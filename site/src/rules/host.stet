// The meadow's plants. The vine can live on all of them but the tussock, which is a grass.
import ./spot { Spot }

// `sap` is all that a plant will ever have, `flow` is the most that it gives up in one sip, and
// `scent` is the strength of each puff that it lets off.
pub table Species | sap: Size | flow: Size | scent: Size {
  clover          | 620       | 7          | 60
  thyme           | 260       | 6          | 150
  nettle          | 1200      | 10         | 25
  daisy           | 440       | 6          | 35
  cornflower      | 440       | 7          | 45
  orchid          | 300       | 5          | 120
  tussock         | 0         | 0          | 0
  hawthorn        | 1500      | 12         | 70
}

// Only these can be planted. A hawthorn beside the vine would win the game at once, and an orchid
// needs the fungus in its own soil.
pub type Seedling = Species where it != :hawthorn and it != :orchid

// These grow in patches, in every meadow.
pub type Wildflower = Species where it != :hawthorn and it != :orchid and it != :tussock

pub const wildflowers: List<Wildflower> = [:clover, :thyme, :nettle, :daisy, :cornflower]
pub const seedlings: List<Seedling> = [:clover, :thyme, :nettle, :daisy, :cornflower, :tussock]

pub type Host { pub readonly species: Species, pub at: Spot, pub readonly sap: Size }
  claim @sap <= @species.sap

pub fn Host.new(species: Species, at: Spot) -> Host { Host { species, at, sap: species.sap } }

pub fn Host.is_drained(self) -> Bool { @sap == 0 }

// All the sap that has been taken from it.
pub fn Host.given(self) -> Int { @species.sap - @sap }

// Gives up one sip, of no more than is wanted. Nothing else changes a host's sap.
pub fn Host.give(edit self, wanted: Size) -> Size {
  claim result == min(wanted, min(old @sap, @species.flow))
  claim identical(self, Host { ..old self, sap: old @sap - result })

  // A drained host gives nothing more.
  claim if old @is_drained() { result == 0 and @is_drained() }

  sip = min(wanted, min(@sap, @species.flow))
  @sap -= sip
  sip
}

test "a host gives all of its sap, a sip at a time, and then no more" {
  var thyme = Host(:thyme, Spot { x: 0, y: 0 })
  sips = List.filled_by(46, _ => thyme.give(100))
  expect sips[..43].all(sip => sip == 6) and sips[43..] == [2, 0, 0]
  expect thyme.is_drained() and thyme.given() == 260
}
