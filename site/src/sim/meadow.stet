// The living meadow. At each tick the plants give off scent, the air moves, the coils drink and
// bud, and the tips grow.
import math { tau }
import random { Rng }
import shading { Vec2, direction }
import ../rules/host { Host, Species }
import ../rules/scent { Puff }
import ../rules/spot { Spot }
import ../rules/vine { Coil, Vine, grip_reach }
import ./air { Air, is_caught, puff_ticks }
import ./breeze { Breeze, Weather }
import ./brook { Brook }
import ./clock
import ./luck
import ./tip { Tip, beat_ticks }

const ticks_between_puffs = 4
const buds_on_a_coil = 4
const sap_to_bud = 40
const ticks_to_first_bud = 20
const ticks_between_buds = 70

// A tip withers once it has gone without food for this many beats in a row.
const beats_to_wither = 12

// There's one of these for each of the vine's coils.
pub data Budding { wound_at: Int, next_at: Int, count: Size = 0 }

// `fed_at` has the last tick at which sap ran along each of the vine's stems. `sown` is how many
// plants it began with.
pub type Meadow {
  pub readonly brook: Brook,
  pub readonly vine: Vine,
  pub readonly sown: Size,
  pub readonly air: Air = Air(),
  pub readonly breeze: Breeze,
  pub readonly tips: List<Tip> = [],
  pub readonly buddings: List<Budding>,
  pub readonly fed_at: List<Int> = [],
  pub readonly tick: Int = -puff_ticks,
  rng: Rng,
}
  // All of the scent in the air comes from plants that the vine doesn't hold.
  claim every waft in @air.wafts {
    waft.host < @vine.hosts.size
      and waft.species == @vine.hosts[waft.host].species
      and not @vine.holds(waft.host)
  }
  // No puff's middle is ever less than eight inches from a tussock.
  claim every host in @vine.hosts {
    host.species != :tussock or every waft in @air.wafts { not is_caught(waft, host.at) }
  }
  // No tip is ever making for a plant that the vine holds.
  claim every tip in @tips {
    if tip.quarry is some(host) { host < @vine.hosts.size and not @vine.holds(host) }
  }
  // Each tip is the end of a different stem, and that stem hasn't been cut.
  claim every tip in @tips {
    tip.stem < @vine.stems.size and @vine.stems[tip.stem].is_whole()
  }
  claim every later in 0..@tips.size {
    every earlier in 0..later { @tips[earlier].stem < @tips[later].stem }
  }
  // Every stem is counted among its coil's buds.
  claim @buddings.size == @vine.coils.size and @fed_at.size == @vine.stems.size
  claim every id, budding in @buddings { budding.count == @vine.stems_from(id) }
  // Only a tick, a cut or the end of the game takes a tip away.
  claim every pub method except [step, cut, rest] {
    every tip in old @tips { @has_tip(tip.stem) }
  }
  // A coil never lets go by itself.
  claim every method except [uncoil] {
    every id, coil in old @vine.coils { @vine.coils[id].is_on == coil.is_on }
  }
  // A coil that has come off never buds again.
  claim every method {
    every id, coil in old @vine.coils {
      coil.is_on or @buddings[id].count == (old @buddings)[id].count
    }
  }
  // A stem that has lost its tip never gets another.
  claim every method {
    every tip in @tips {
      tip.stem >= old @vine.stems.size or (old self).has_tip(tip.stem)
    }
  }

pub spec fn Meadow.has_tip(self, stem: Int) -> Bool {
  any tip in @tips { tip.stem == stem }
}

pub fn Meadow.new(take vine: Vine, brook: Brook, weather: Weather, rng: Rng) -> Meadow {
  proved require vine.stems.is_empty()
  claim result.vine == old vine and identical(result.brook, brook)

  buddings = vine.coils.map(_ => Budding { wound_at: -puff_ticks, next_at: 0 })
  var meadow = Meadow { brook, sown: vine.hosts.size, vine, breeze: Breeze(weather), buddings, rng }

  // The air is already full of scent when the meadow opens, at tick 0.
  while meadow.tick < 0 { meadow.move_air() }
  meadow
}

pub fn Meadow.step(edit self) {
  // A tip is lost only by gripping a plant, or on its twelfth hungry beat in a row.
  claim every tip in old @tips {
    @has_tip(tip.stem) == (@hunger(tip, old @vine) < 12 and not @vine.stems[tip.stem].is_coiled)
  }

  // Each coil that's on sips once in every four ticks, and its host loses just that.
  claim every id, coil in old @vine.coils {
    if coil.is_on {
      @vine.hosts[coil.host].sap == sap_after_tick(old @vine, id, @tick)
    }
  }

  // A plant that's free, even one that was freed, loses no sap.
  claim every id, host in old @vine.hosts {
    (old @vine).holds(id) or @vine.hosts[id].sap == host.sap
  }

  // A coil that has a bud left, and had the sap for it, opens it as soon as it's due.
  claim every id, budding in old @buddings {
    if budding.count < 4 and @tick >= budding.next_at and can_bud((old @vine.coils)[id]) {
      @buddings[id].count == budding.count + 1
    }
  }

  // A vine with no tip isn't left waiting, if a coil is ready to bud.
  claim if (old self).has_coil_ready() and old @tips.is_empty() {
    @vine.stems.size > old @vine.stems.size
  }

  // No tip passes a free plant by, but for a tussock: one that touches any at the end of its beat
  // has gripped it.
  claim every tip in @tips {
    (@tick + tip.stem) % 4 != 0 or not touches_free_plant(@vine, tip.stem)
  }

  // Nothing is lost by ending the game when the vine has starved, since it would never grow again.
  claim if old @is_starved() { @is_starved() and @vine.stems == old @vine.stems }

  @move_air()
  @drink_and_bud()
  @grow_tips()
}

// What a coil's host has left after a tick, given the vine as it was before.
spec fn sap_after_tick(vine: Vine, coil: Size, tick: Int) -> Int {
  require coil < vine.coils.size

  host = vine.hosts[vine.coils[coil].host]
  sip = min(60 - vine.coils[coil].stored, min(host.sap, host.species.flow))
  if (tick + coil) % 4 == 0 { host.sap - sip } else { host.sap }
}

spec fn touches_free_plant(vine: Vine, stem: Size) -> Bool {
  require stem < vine.stems.size

  any id, host in vine.hosts {
    vine.stems[stem].end().is_within(160, host.at)
      and not vine.holds(id)
      and host.species != :tussock
  }
}

spec fn can_bud(coil: Coil) -> Bool { coil.is_on and coil.stored >= 40 }

// Whether a coil has the sap for a bud, and is due one.
spec fn Meadow.has_coil_ready(self) -> Bool {
  any id, budding in @buddings { @tick >= budding.next_at and can_bud(@vine.coils[id]) }
}

// A tick in which the vine does nothing, as it does while it sleeps and once the game is over.
pub fn Meadow.rest(edit self) {
  claim @vine == old @vine and @tips.is_empty()

  @tips.clear()
  @move_air()
}

// The vine has no tips left, and nothing to make another from.
pub fn Meadow.is_starved(self) -> Bool {
  claim result
    == (@tips.size == 0 and every coil in @vine.coils {
      not coil.is_on or coil.stored + @vine.hosts[coil.host].sap < 40
    })

  @tips.is_empty()
    and @vine.coils.all(
      coil => not coil.is_on or coil.stored + @vine.hosts[coil.host].sap < sap_to_bud
    )
}

pub fn Meadow.plant(edit self, species: Species, at: Vec2) {
  @vine.plant(species, Spot.nearest(at))
  catch_scent(edit @air, @vine.hosts)
}

// The scent that a plant left behind doesn't lead to it any more, so it's cleared.
pub fn Meadow.transplant(edit self, host: Size, to: Vec2) -> Bool {
  claim if result {
    every waft in @air.wafts { waft.host != host }
  }

  claim if result { @tips.all(tip => tip.quarry != host) }

  is_moved = @vine.transplant(host, Spot.nearest(to))
  if is_moved {
    @air.clear(host)
    catch_scent(edit @air, @vine.hosts)
    lose_track(edit @tips, host)
  }

  is_moved
}

// Every tussock takes the puffs in its reach out of the air.
fn catch_scent(edit air: Air, hosts: [Host]) {
  claim every waft in air.wafts {
    any before in old air.wafts { before.host == waft.host and before.species == waft.species }
  }

  claim every host in hosts {
    host.species != :tussock or every waft in air.wafts { not is_caught(waft, host.at) }
  }

  // A puff that no tussock reaches is left as it was.
  claim every before in old air.wafts {
    hosts.any(host => host.species == :tussock and is_caught(before, host.at))
      or any waft in air.wafts { identical(waft, before) }
  }

  for host in hosts {
    if host.species == :tussock { air.comb(host.at) }
  }
}

// The tips that were making for a host have nothing to follow until they next sniff.
fn lose_track(edit tips: List<Tip>, host: Size) {
  claim tips.size == old tips.size
  claim every k, tip in old tips {
    identical(tips[k], if tip.quarry == host { Tip { ..tip, quarry: none } } else { tip })
  }

  for edit tip in tips {
    if tip.quarry == host { tip.quarry = none }
  }
}

pub fn Meadow.cut(edit self, stem: Size, at: Size) {
  claim not @vine.stems[stem].is_whole() and not @has_tip(stem)

  // Every other stem keeps its tip.
  claim every id: Size { id == stem or @has_tip(id) == (old self).has_tip(id) }

  @vine.cut(stem, at)
  @tips.retain(tip => tip.stem != stem)
}

pub fn Meadow.uncoil(edit self, coil: Size) {
  proved require coil < @vine.coils.size and @vine.hosts[@vine.coils[coil].host].species == :orchid
  proved require @vine.stems.all(stem => stem.coil != coil or not stem.is_whole())

  @vine.uncoil(coil)
}

pub fn Meadow.fan(edit self, from: Vec2, velocity: Vec2) {
  @breeze.fan(from, velocity, clock.seconds(@tick))
}

// A plant that the vine holds isn't a likely host any more, so it gives off no scent.
fn Meadow.move_air(edit self) {
  claim @vine == old @vine and identical(@tips, old @tips)
  claim @tick == old @tick + 1 and @buddings == old @buddings

  @tick += 1
  for id, host in @vine.hosts {
    if (@tick + id) % ticks_between_puffs != 0 or @vine.holds(id) { continue }
    if host.species == :tussock { continue }
    scatter = direction(luck.share(edit @rng) * F32(tau)) * 0.8
    @air.release(id, host.species, host.at.inches() + scatter, @tick)
  }

  @breeze.forget_old_gusts(clock.seconds(@tick))
  @air.drift(@breeze, @tick)
  catch_scent(edit @air, @vine.hosts)
}

// Each coil sips from its host, and opens a bud if one is due. A coil has only a few buds, unless
// the whole vine is left without a tip.
fn Meadow.drink_and_bud(edit self) {
  // A coil that has a bud left, and the sap for it, uses it as soon as it's due.
  claim every id, budding in old @buddings {
    if budding.count < 4 and @tick >= budding.next_at and can_bud(@vine.coils[id]) {
      @buddings[id].count == budding.count + 1
    }
  }

  claim every id, coil in old @vine.coils {
    if coil.is_on {
      @vine.hosts[coil.host].sap == sap_after_tick(old @vine, id, @tick)
    }
  }

  claim if (old self).has_coil_ready() and old @tips.is_empty() {
    @vine.stems.size > old @vine.stems.size
  }

  claim every id, host in old @vine.hosts {
    (old @vine).holds(id) or @vine.hosts[id].sap == host.sap
  }

  claim if old @is_starved() { @is_starved() and @vine.stems == old @vine.stems }
  claim every id, coil in old @vine.coils { @vine.coils[id].stored >= coil.stored }
  claim @tips.size >= old @tips.size and @vine.stems.size >= old @vine.stems.size
  claim every k, tip in old @tips { identical(@tips[k], tip) }
  claim every id, stem in old @vine.stems { @vine.stems[id] == stem }

  // The newest coil goes first. A vine with no tip gets just one extra bud, since that's then a
  // tip, and a newer coil is likelier to be near the hedge.
  for coil in reverse 0..@vine.coils.size {
    invariant every id, before in old @vine.coils {
      @vine.coils[id].host == before.host
        and @vine.coils[id].is_on == before.is_on
        and if not before.is_on {
          @vine.coils[id] == before
        } else if id >= coil {
          @vine.hosts[before.host].sap == sap_after_tick(old @vine, id, @tick)
        } else {
          @vine.coils[id] == before and @vine.hosts[before.host] == (old @vine.hosts)[before.host]
        }
    }

    invariant @vine.stems.size > old @vine.stems.size
      or (@tips.size == old @tips.size
        and @buddings == old @buddings
        and every id, budding in old @buddings {
          id < coil
            or old @tips.size > 0
            or @tick < budding.next_at
            or not can_bud((old @vine.coils)[id])
        })

    if not @vine.coils[coil].is_on { continue }
    if (@tick + coil) % beat_ticks == 0 { @vine.drink(coil) }
    has_bud = @buddings[coil].count < buds_on_a_coil or @tips.is_empty()
    if has_bud and @tick >= @buddings[coil].next_at and @vine.coils[coil].stored >= sap_to_bud {
      @bud(coil)
    }
  }
}

fn Meadow.bud(edit self, coil: Size) {
  // A coil has four buds, and gets more only if the whole vine has no tip left.
  proved require coil < @vine.coils.size and (@vine.stems_from(coil) < 4 or @tips.is_empty())
  proved require @vine.coils[coil].is_on
  claim @vine.hosts == old @vine.hosts and @vine.coils == old @vine.coils and @tick == old @tick
  claim @vine.stems.size == old @vine.stems.size + 1

  @buddings[coil].count += 1
  @buddings[coil].next_at = @tick + ticks_between_buds
  @fed_at.push(@tick)
  @tips.push(Tip {
    stem: @vine.sprout(coil),
    heading: (luck.share(edit @rng) - 0.5) * 4.4,
    hand: if @rng.chance(0.5) { 1 } else { -1 },
    grew_at: @tick,
  })
}

// How many beats in a row a tip has gone without food, given how it and the vine were a tick ago.
spec fn Meadow.hunger(self, tip: Tip, before: Vine) -> Int {
  require tip.stem < before.stems.size <= @vine.stems.size

  if @vine.stems[tip.stem].path.size > before.stems[tip.stem].path.size { return 0 }
  if (@tick + tip.stem) % 4 == 0 { tip.hungry_for + 1 } else { tip.hungry_for }
}

fn Meadow.grow_tips(edit self) {
  claim if old @tips.is_empty() { identical(self, old self) }
  claim @vine.stems.size == old @vine.stems.size and @vine.hosts == old @vine.hosts
  claim every id, budding in old @buddings { @buddings[id] == budding }

  claim every tip in old @tips {
    @has_tip(tip.stem) == (@hunger(tip, old @vine) < 12 and not @vine.stems[tip.stem].is_coiled)
  }

  claim every tip in @tips {
    any before in old @tips {
      before.stem == tip.stem and tip.hungry_for == @hunger(before, old @vine)
    }
  }

  claim every tip in @tips {
    (@tick + tip.stem) % 4 != 0 or not touches_free_plant(@vine, tip.stem)
  }

  // A stem that has no tip stays as it is.
  claim every id, stem in old @vine.stems { (old self).has_tip(id) or @vine.stems[id] == stem }

  var puffs = @air.puffs()
  for k in 0..@tips.size {
    // A grip changes the air, so the puffs have to be taken afresh after one.
    invariant puffs == @air.puffs()

    invariant every j, tip in old @tips {
      @tips[j].stem == tip.stem
        and if j < k {
          @tips[j].hungry_for == @hunger(tip, old @vine)
        } else {
          @tips[j].hungry_for == tip.hungry_for
            and @vine.stems[tip.stem] == (old @vine.stems)[tip.stem]
        }
    }

    invariant every j in 0..k {
      stem = @tips[j].stem
      (@tick + stem) % 4 != 0 or @vine.stems[stem].is_coiled or not touches_free_plant(@vine, stem)
    }

    if (@tick + @tips[k].stem) % beat_ticks != 0 { continue }
    @advance(k, puffs)
    if @grip(@tips[k].stem) { puffs = @air.puffs() }
  }

  @tips.retain(tip => tip.hungry_for < beats_to_wither and not @vine.stems[tip.stem].is_coiled)
}

// A tip sniffs, steers, and grows by a segment if the vine can pay for one.
fn Meadow.advance(edit self, k: Size, puffs: [Puff]) {
  // What it sniffs is the air as it is now, and not as it was before another tip's grip.
  proved require puffs == @air.puffs()
  spec id = old @tips[k].stem
  spec before = (old @vine.stems)[id]
  spec is_fed = (old @vine).larder(id) is not none

  claim @tips[k].quarry == scent.strongest(puffs, before.end(), @vine.hosts.size)
  claim @vine.stems[id].path.size == before.path.size + (if is_fed { 1 } else { 0 })
  claim @tips[k].hungry_for == if is_fed { 0 } else { old @tips[k].hungry_for + 1 }
  claim @tick == old @tick and identical(@air, old @air) and @tips[k].stem == id
  claim @tips.size == old @tips.size and @vine.stems.size == old @vine.stems.size
  claim every j, other in old @tips { j == k or identical(@tips[j], other) }
  claim every j, other in old @vine.stems { j == id or @vine.stems[j] == other }
  claim every host in 0..@vine.hosts.size { @vine.holds(host) == (old @vine).holds(host) }

  var tip = copy @tips[k]
  (end, segments) = (@vine.stems[tip.stem].end(), @vine.stems[tip.stem].path.size)
  tip.quarry = scent.strongest(puffs, end, @vine.hosts.size)
  match tip.quarry {
    some(host) => tip.head_for(end.inches(), @vine.hosts[host].at.inches(), segments)
    none => tip.search(end.inches(), segments)
  }

  if @vine.grow(tip.stem, Spot.nearest(tip.next_place(end.inches()))) is some(payer) {
    @tips[k] = Tip { ..tip, grew_at: @tick, hungry_for: 0 }
    @trace_sap(tip.stem, payer)
  } else {
    @tips[k].quarry = tip.quarry
    @tips[k].hungry_for += 1
  }
}

// Notes that sap has run along each stem between the coil that paid and the tip.
fn Meadow.trace_sap(edit self, tip_stem: Size, payer: Size) {
  var stem = tip_stem
  loop {
    @fed_at[stem] = @tick
    coil = @vine.stems[stem].coil
    if coil == payer { return }
    stem = @vine.coils[coil].stem else panic("sap came from a coil that isn't behind the tip")
  }
}

// Winds the end of a stem round any free host that it has touched.
fn Meadow.grip(edit self, stem: Size) -> Bool {
  claim result or identical(self, old self)
  claim if old (@vine.stems[stem].is_whole() and touches_free_plant(@vine, stem)) {
    @vine.stems[stem].is_coiled
  }

  claim @vine.hosts == old @vine.hosts
  claim every id in 0..@vine.hosts.size { @vine.holds(id) or not (old @vine).holds(id) }
  claim @tick == old @tick and @tips.size == old @tips.size
  claim every k, tip in old @tips {
    @tips[k].stem == tip.stem and @tips[k].hungry_for == tip.hungry_for
  }

  claim @vine.stems.size == old @vine.stems.size
    and @vine.stems[stem].path == old @vine.stems[stem].path
  claim every id, other in old @vine.stems { id == stem or @vine.stems[id] == other }

  end = @vine.stems[stem].end()
  host = @free_host_at(end) else return false
  if not @vine.grip(stem, host) { return false }
  @air.clear(host)
  lose_track(edit @tips, host)
  @buddings.push(Budding { wound_at: @tick, next_at: @tick + ticks_to_first_bud })
  true
}

fn Meadow.free_host_at(self, end: Spot) -> Size? {
  for id, host in @vine.hosts {
    if host.species == :tussock { continue }
    if end.is_within(grip_reach, host.at) and not @vine.holds(id) { return id }
  }

  none
}
