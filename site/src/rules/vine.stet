// The vine and its hosts, and every drop of sap that has passed between them. Other modules can
// only change a Vine through these methods, so its claims hold whatever they do.
import ./host { Host, Species }
import ./spot { Spot }
import ./stem { Stem, longest_segment, segment_price }

pub const coil_capacity = 60
pub const grip_reach = 160

// A coil is where the vine is wound round a host, and where it stores what it drinks. `stem` is the
// one that ends there. The first coil has none, since the seedling's root has withered. It
// `is_on` its host until it's snipped off.
pub data Coil { host: Size, stem: Size?, stored: Size = 0, is_on: Bool = true }
  where stored <= coil_capacity

// Hosts, coils and stems are never removed, so each is known by its place in its list.
pub type Vine {
  pub readonly hosts: List<Host>,
  pub readonly coils: List<Coil>,
  pub readonly stems: List<Stem> = [],
}
  // Sap taken from hosts equals sap stored plus sap spent on stem.
  claim @hosts.sum(host => host.given())
    == @coils.sum(coil => coil.stored) + @stems.sum(stem => stem.cost())
  claim every coil in @coils { coil.host < @hosts.size }
  // The vine never holds a tussock.
  claim every coil in @coils { @hosts[coil.host].species != :tussock }
  // No coil ever comes off any plant but an orchid.
  claim every coil in @coils { coil.is_on or @hosts[coil.host].species == :orchid }
  // A coil that has come off feeds nothing, since no whole stem leaves it.
  claim every stem in @stems {
    stem.coil < @coils.size and (@coils[stem.coil].is_on or not stem.is_whole())
  }
  // A plant that the vine has never gripped has lost nothing.
  claim every id, host in @hosts {
    host.sap == host.species.sap or any coil in @coils { coil.host == id }
  }
  // No host is drunk from twice over.
  claim every later in 0..@coils.size {
    every earlier in 0..later {
      @coils[earlier].host != @coils[later].host or not @coils[earlier].is_on
    }
  }
  // Every stem starts at its coil's host.
  claim every stem in @stems {
    stem.coil < @coils.size and stem.path[0] == @hosts[@coils[stem.coil].host].at
  }
  // Every later coil is on a host within 1.6 inches of its stem's end, and that stem came from an
  // older coil.
  claim every id, coil in @coils {
    if coil.stem is some(stem) {
      stem < @stems.size
        and @stems[stem].is_coiled
        and @stems[stem].coil < id
        and @stems[stem].end().is_within(160, @hosts[coil.host].at)
    } else {
      id == 0
    }
  }
  // Whatever is done to the vine, no plant gains sap or changes its kind, no stem moves, no cut
  // ever heals, and a coil that has come off stays just as it was.
  claim every method { @follows(old self) }
  // A coil never lets go by itself.
  claim every method except [uncoil] {
    every id, coil in old @coils { @coils[id].is_on == coil.is_on }
  }

// Whether this could be that vine at a later time.
pub spec fn Vine.follows(self, before: Vine) -> Bool {
  @hosts.size >= before.hosts.size
    and @coils.size >= before.coils.size
    and @stems.size >= before.stems.size
    and (every id, host in before.hosts {
      @hosts[id].species == host.species and @hosts[id].sap <= host.sap
    })
    and (every id, coil in before.coils {
      @coils[id].host == coil.host
        and @coils[id].stem == coil.stem
        and (coil.is_on or @coils[id] == coil)
    })
    and (every id, stem in before.stems {
      @stems[id].coil == stem.coil
        and @stems[id].path.size >= stem.path.size
        and @stems[id].path[..stem.path.size] == stem.path
        and (stem.cut_at is none or @stems[id] == stem)
    })
}

// The vine begins as one empty coil on its first host. It has no sap of its own.
pub fn Vine.new(species: Species, at: Spot) -> Vine {
  require species != :tussock
  claim result.hosts.size == 1 and result.hosts[0].sap == species.sap
  claim result.coils == [Coil { host: 0, stem: none, stored: 0 }] and result.stems.is_empty()

  Vine { hosts: [Host(species, at)], coils: [Coil { host: 0, stem: none }] }
}

pub fn Vine.holds(self, host: Size) -> Bool { @coils.any(coil => coil.host == host and coil.is_on) }

// How many stems have sprung from a coil.
pub spec fn Vine.stems_from(self, coil: Int) -> Int { @stems.count(stem => stem.coil == coil) }

pub fn Vine.plant(edit self, species: Species, at: Spot) {
  claim @hosts == old @hosts + [Host(species, at)]
  claim @coils == old @coils and @stems == old @stems

  @hosts.push(Host(species, at))
}

// Digs up a plant and sets it down elsewhere, with the sap that it had, unless the vine holds it.
pub fn Vine.transplant(edit self, host: Size, to: Spot) -> Bool {
  require host < @hosts.size and @hosts[host].species != :orchid
  claim result == not old @holds(host)
  claim if result { @hosts[host].at == to } else { identical(self, old self) }
  claim @hosts.size == old @hosts.size
  claim every id, before in old @hosts { @hosts[id].sap == before.sap }
  claim every id, other in old @hosts { id == host or @hosts[id] == other }
  claim @coils == old @coils and @stems == old @stems

  if @holds(host) { return false }
  @hosts[host].at = to
  true
}

// A coil takes one sip from the host that it's wound round, if it has room for it.
pub fn Vine.drink(edit self, coil: Size) {
  require coil < @coils.size
  proved require @coils[coil].is_on
  spec host = old @coils[coil].host
  spec before = (old @hosts)[host]
  spec sip = min(coil_capacity - old @coils[coil].stored, min(before.sap, before.species.flow))

  claim @hosts[host].sap == before.sap - sip
  claim @coils[coil].stored == old @coils[coil].stored + sip
  claim @hosts.size == old @hosts.size and @coils.size == old @coils.size and @stems == old @stems
  claim every id, other in old @hosts { id == host or @hosts[id] == other }
  claim every id, other in old @coils { id == coil or @coils[id] == other }

  // A drained host gives nothing more.
  claim if before.is_drained() { @hosts == old @hosts and @coils == old @coils }

  taken = @hosts[@coils[coil].host].give(coil_capacity - @coils[coil].stored)
  @coils[coil].stored += taken
}

// Starts a stem, which has no length yet and so costs nothing.
pub fn Vine.sprout(edit self, coil: Size) -> Size {
  require coil < @coils.size
  proved require @coils[coil].is_on
  claim result == old @stems.size and @stems[result].coil == coil
  claim @hosts == old @hosts and @coils == old @coils

  @stems.push(Stem(coil, @hosts[@coils[coil].host].at))
  @stems.size - 1
}

// Whether unbroken stem leads back from this stem's end to that coil.
pub spec fn Vine.is_connected(self, stem: Size, coil: Size) -> Bool {
  require stem < @stems.size
  decreases @stems[stem].coil

  // Sap only runs outward, so the nearer that a connected coil is to a tip, the newer it is.
  claim if result { coil <= @stems[stem].coil }

  start = @stems[stem].coil
  @stems[stem].cut_at is none
    and (start == coil or (@coils[start].stem is some(older) and @is_connected(older, coil)))
}

// The nearest coil behind a stem that can pay for a segment of it.
pub fn Vine.larder(self, stem: Size) -> Size? {
  require stem < @stems.size
  decreases @stems[stem].coil
  claim terminates
  claim if result is some(coil) {
    coil < @coils.size and @is_connected(stem, coil) and @coils[coil].stored >= segment_price
  }

  claim if result is some(coil) { @coils[coil].is_on }

  claim every id in 0..@coils.size {
    if @is_connected(stem, id) and @coils[id].stored >= segment_price {
      result is some(nearest) and id <= nearest
    }
  }

  if not @stems[stem].is_whole() { return none }
  coil = @stems[stem].coil
  if @coils[coil].stored >= segment_price { return coil }
  @larder(try @coils[coil].stem)
}

// Adds a segment to a stem, and returns the coil that paid for it. A stem that has run out of food
// stops where it is.
pub fn Vine.grow(edit self, stem: Size, to: Spot) -> Size? {
  require stem < @stems.size and not @stems[stem].is_coiled
  require to.is_within(longest_segment, @stems[stem].end())
  spec has_food = any id in 0..(old @coils.size) {
    (old self).is_connected(stem, id) and (old @coils)[id].stored >= segment_price
  }

  claim (result is not none) == has_food
  claim if has_food {
    @stems[stem].path == old @stems[stem].path + [to]
  } else {
    identical(self, old self)
  }

  claim @hosts == old @hosts and @coils.size == old @coils.size and @stems.size == old @stems.size
  claim every id, other in old @stems { id == stem or @stems[id] == other }

  // A tip draws only on what it's connected to.
  claim every id in 0..@coils.size {
    (old self).is_connected(stem, id) or @coils[id] == (old @coils)[id]
  }

  // The nearest coil that can pay for the segment does, and no other gives anything.
  claim result == old @larder(stem)
  claim every id, coil in old @coils {
    @coils[id].stored == coil.stored - (if result == id { segment_price } else { 0 })
  }

  // No stem ever grows across a cut.
  claim if old @stems[stem].cut_at is not none { identical(self, old self) }

  coil = try @larder(stem)
  @coils[coil].stored -= segment_price
  @stems[stem].lengthen(to)
  coil
}

// Winds the end of a stem round a host, if it's touching one that the vine doesn't hold yet and
// can live on.
pub fn Vine.grip(edit self, stem: Size, host: Size) -> Bool {
  require stem < @stems.size and host < @hosts.size
  claim result
    == old (@stems[stem].is_whole()
      and not @stems[stem].is_coiled
      and @stems[stem].end().is_within(grip_reach, @hosts[host].at)
      and not @holds(host)
      and @hosts[host].species != :tussock)
  claim if result {
    @coils == old @coils + [Coil { host, stem }]
  } else {
    identical(self, old self)
  }

  claim every id, other in old @stems { @stems[id].cut_at == other.cut_at }
  claim @hosts == old @hosts

  if not @stems[stem].is_whole() or @stems[stem].is_coiled { return false }
  if not @stems[stem].end().is_within(grip_reach, @hosts[host].at) or @holds(host) { return false }
  if @hosts[host].species == :tussock { return false }
  @stems[stem].is_coiled = true
  @coils.push(Coil { host, stem })
  true
}

// Cuts through a stem, so that no sap passes along it again.
pub fn Vine.cut(edit self, stem: Size, at: Size) {
  require stem < @stems.size
  claim every coil in 0..@coils.size { not @is_connected(stem, coil) }
  claim every id, other in old @stems { id == stem or @stems[id] == other }
  claim @hosts == old @hosts and @coils == old @coils

  if @stems[stem].is_whole() { @stems[stem].cut_at = at }
}

// Takes a coil off an orchid, once every stem that leaves it has been cut. It keeps what it stored.
pub fn Vine.uncoil(edit self, coil: Size) {
  proved require coil < @coils.size and @hosts[@coils[coil].host].species == :orchid
  proved require @stems.all(stem => stem.coil != coil or not stem.is_whole())
  claim @coils[coil] == Coil { ..(old @coils)[coil], is_on: false }
  claim every id, other in old @coils { id == coil or @coils[id] == other }
  claim @hosts == old @hosts and @stems == old @stems and @coils.size == old @coils.size

  @coils[coil].is_on = false
}

// The three figures that the page shows.
pub data Ledger { taken: Int, stored: Int, spent: Int }

pub fn Vine.ledger(self) -> Ledger {
  claim result.taken == @hosts.sum(host => host.species.sap - host.sap)
  claim result.stored == @coils.sum(coil => coil.stored)
  claim result.spent == @stems.sum(stem => (stem.path.size - 1) * segment_price)
  claim result.taken == result.stored + result.spent

  Ledger {
    taken: @hosts.sum(host => host.given()),
    stored: @coils.sum(coil => coil.stored),
    spent: @stems.sum(stem => stem.cost()),
  }
}
