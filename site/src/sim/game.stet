// One crossing: a meadow, what the player has left to work with, and how it all ended.
import math { tau }
import random
import shading { Vec2 }
import ../rules/host { Host, Seedling }
import ../rules/spot { Spot }
import ../rules/stem { Stem }
import ../rules/verdict { Verdict }
import ../rules/vine { Coil, Vine }
import ./aim { Aim }
import ./breeze { Weather }
import ./brook { Brook }
import ./difficulty { Difficulty }
import ./land
import ./luck
import ./meadow { Meadow }
import ./sowing

// The shears cut whatever is within this many inches.
pub const shears_reach: F32 = 2.6

// At any level, the brook's middle is at least this many inches along, and up to so many more.
const nearest_brook: F32 = 68
const brook_leeway: F32 = 36

pub data Supplies { seedlings: Size = 8, moves: Size = 6, snips: Size = 10 }

pub type Refusal =
  | blocked(land.Obstacle)
  | held
  | deep_rooted
  | needs_fungus
  | used_up
  | nothing_there
  | game_over

pub data Ending { verdict: Verdict, tick: Int }

// The meadow dies when `fatal` flowers have been drained, whether it began with them or not. It
// `is_tended` if the player has fanned, planted, moved or snipped before the end.
pub type Game {
  pub readonly level: Size,
  pub readonly meadow: Meadow,
  pub readonly fatal: Size,
  pub readonly supplies: Supplies = Supplies {},
  pub readonly ending: Ending? = none,
  pub readonly is_tended: Bool = false,
  pub readonly is_asleep: Bool = false,
}
  // A sleeping vine has taken no sap and grown no stem, and the game can't end.
  claim if @is_asleep {
    @meadow.vine.hosts.all(host => host.sap == host.species.sap)
      and @meadow.vine.stems.is_empty()
      and @ending is none
  }
  // It's only woken on purpose, and never goes back to sleep.
  claim every method except [wake] { @is_asleep == old @is_asleep }
  // Nothing that the player does changes how many deaths the meadow can bear.
  claim every method { @fatal == old @fatal and @level == old @level }
  // Nothing that has been used up comes back.
  claim every method {
    @supplies.seedlings <= old @supplies.seedlings
      and @supplies.moves <= old @supplies.moves
      and @supplies.snips <= old @supplies.snips
  }
  // No tool takes sap from a plant or a coil. Only the passing of time does.
  claim every method except [step] {
    @meadow.tick == old @meadow.tick
      and @meadow.vine.coils.size == old @meadow.vine.coils.size
      and (every id, coil in old @meadow.vine.coils {
        @meadow.vine.coils[id].stored == coil.stored
      })
      and every id, host in old @meadow.vine.hosts { @meadow.vine.hosts[id].sap == host.sap }
  }
  // No tool but the shears does anything to a coil.
  claim every pub method except [step, snip] { @meadow.vine.coils == old @meadow.vine.coils }
  // Only a snip takes a coil off, and none ever goes back on.
  claim every pub method except [snip] {
    every id, coil in old @meadow.vine.coils { @meadow.vine.coils[id].is_on == coil.is_on }
  }
  // A plant that's free loses no sap, so a freed orchid loses none until a tip has gripped it
  // again.
  claim every pub method {
    every id, host in old @meadow.vine.hosts {
      (old @meadow.vine).holds(id) or @meadow.vine.hosts[id].sap == host.sap
    }
  }
  // The hedge stays where it is, and there's never any more of it.
  claim every method {
    every id, host in @meadow.vine.hosts {
      before = (old @meadow.vine.hosts).get(id)
      host.species != :hawthorn or (before?.species == :hawthorn and before?.at == host.at)
    }
  }
  // So does each orchid.
  claim every method {
    every id, host in @meadow.vine.hosts {
      before = (old @meadow.vine.hosts).get(id)
      host.species != :orchid or (before?.species == :orchid and before?.at == host.at)
    }
  }
  // No crossing is ever won with an orchid drained.
  claim if @ending?.verdict == :crossed {
    every host in @meadow.vine.hosts { host.species != :orchid or host.sap > 0 }
  }
  // Only the passing of time ends a game, and nothing that's done afterward counts.
  claim every method except [step] { @ending == old @ending }
  claim every method {
    if old @ending is not none {
      @ending == old @ending and @meadow.vine == old @meadow.vine and @is_tended == old @is_tended
    }
  }

// The same level and seed always give the same meadow.
pub fn Game.new(level: Size, seed: Int) -> Game {
  spec flowers = result.meadow.vine.hosts.count(host => host.species != :hawthorn)

  // The limit is a third of the flowers, rounded down. The vine's first host is one of them.
  claim 3 * result.fatal <= flowers < 3 * result.fatal + 3
  claim result.meadow.vine.hosts.all(host => host.species != :tussock)
  claim result.level == level and result.ending is none and not result.is_tended
  claim result.is_asleep == (level >= 2)
  claim result.supplies == Supplies { seedlings: 8, moves: 6, snips: 10 }
  claim result.meadow.vine.hosts.count(host => host.species == :orchid)
    == if level <= 1 { 0 } else if level <= 3 { 1 } else if level <= 5 { 2 } else { 3 }

  var rng = random.stream(seed, level)
  difficulty = Difficulty.of(level)
  brook = Brook {
    middle: nearest_brook + luck.share(edit rng) * brook_leeway,
    half_width: difficulty.brook_half_width,
    phase: luck.share(edit rng) * F32(tau),
  }

  weather = Weather { veer: difficulty.veer, phase: luck.share(edit rng) * F32(tau) }
  vine = sowing.sow(brook, difficulty.patch_count, edit rng, orchid_count: difficulty.orchid_count)
  fatal = vine.hosts.count(host => host.species != :hawthorn) / 3
  Game { level, meadow: Meadow(vine, brook, weather, rng), fatal, is_asleep: level >= 2 }
}

// Waking the vine doesn't tend the meadow.
pub fn Game.wake(edit self) {
  claim identical(self, Game { ..old self, is_asleep: false })

  @is_asleep = false
}

pub fn Game.step(edit self) {
  // Every drained flower counts, seedlings and the vine's first host included.
  claim if old @ending is none and not @is_asleep {
    vine = @meadow.vine
    dead = vine.hosts.count(host => host.species is not :hawthorn | :tussock and host.sap == 0)
    is_on_hedge = any coil in vine.coils { vine.hosts[coil.host].species == :hawthorn }
    @ending?.verdict
      == if vine.hosts.any(host => host.species == :orchid and host.sap == 0) {
        some(:orchid_died)
      } else if dead >= @fatal {
        some(:smothered)
      } else if is_on_hedge {
        some(:crossed)
      } else if @meadow.is_starved() {
        some(:starved)
      } else {
        none
      }
  }

  // A vine is never said to have starved while it has a tip.
  claim if old @ending is none and @ending?.verdict == :starved { @meadow.tips.size == 0 }
  claim @is_tended == old @is_tended

  if @is_asleep or @ending is not none {
    @meadow.rest()
    return
  }

  @meadow.step()
  if verdict.judge(@meadow.vine, @fatal, @meadow.is_starved()) is some(reached) {
    @ending = Ending { verdict: reached, tick: @meadow.tick }
  }
}

// Only a player's own crossing leads to a harder meadow.
pub fn Game.earns_next_level(self) -> Bool { @is_tended and @ending?.verdict == :crossed }

pub fn Game.fan(edit self, from: Vec2, velocity: Vec2) {
  claim @is_tended == (old @is_tended or @ending is none)

  @meadow.fan(from, velocity)
  if @ending is none { @is_tended = true }
}

// Sends a gust over the tip that's nearest to the hedge, or over a vine that's still asleep.
pub fn Game.fan_lead_tip(edit self, way: Vec2) {
  if @is_asleep { return @fan(land.start - way * 12, way * 9) }
  ends = @meadow.tips.map(tip => @meadow.vine.stems[tip.stem].end())
  lead = ends.max_by(end => end.x) else return
  @fan(lead.inches() - way * 12, way * 9)
}

pub fn Game.plant(edit self, species: Seedling, aim: Aim) {
  spec before = old self
  spec landed = aim.landing(species, before.meadow.brook, before.meadow.vine)

  claim succeeds
    == (before.ending is none and before.supplies.seedlings > 0 and landed.obstacle is none)
  claim if fails { identical(self, before) } else { @is_tended }
  claim if succeeds {
    land.has_room(landed.at, before.meadow.brook, before.meadow.vine, none)
      and @meadow.vine.hosts == before.meadow.vine.hosts + [Host(species, Spot.nearest(landed.at))]
      and @supplies == Supplies { ..before.supplies, seedlings: before.supplies.seedlings - 1 }
  }

  @check_supply(@supplies.seedlings)
  landing = aim.landing(species, @meadow.brook, @meadow.vine)
  if landing.obstacle is some(obstacle) { fail Refusal.blocked(obstacle) }
  @meadow.plant(species, landing.at)
  @supplies.seedlings -= 1
  @is_tended = true
}

pub fn Game.check_movable(self, host: Size) {
  @check_supply(@supplies.moves)
  if @meadow.vine.hosts[host].species == :hawthorn { fail Refusal.deep_rooted }
  if @meadow.vine.hosts[host].species == :orchid { fail Refusal.needs_fungus }
  if @meadow.vine.holds(host) { fail Refusal.held }
}

pub fn Game.transplant(edit self, host: Size, to: Vec2) {
  require host < @meadow.vine.hosts.size
  spec before = old self

  claim succeeds
    == (before.ending is none
      and before.supplies.moves > 0
      and before.meadow.vine.hosts[host].species is not :hawthorn | :orchid
      and not before.meadow.vine.holds(host)
      and land.has_room(to, before.meadow.brook, before.meadow.vine, host))
  claim if fails { identical(self, before) } else { @is_tended }
  claim if succeeds {
    @meadow.vine.hosts[host].at == Spot.nearest(to)
      and @supplies == Supplies { ..before.supplies, moves: before.supplies.moves - 1 }
  }

  @check_movable(host)
  if land.obstacle(to, @meadow.brook, @meadow.vine, moved: host) is some(obstacle) {
    fail Refusal.blocked(obstacle)
  }

  if not @meadow.transplant(host, to) { panic("check_movable let a held plant through") }
  @supplies.moves -= 1
  @is_tended = true
}

// Whether any joint of a stem is within 2.6 inches of a place.
pub spec fn passes_near(stem: Stem, at: Vec2) -> Bool {
  any joint in stem.path { (joint.inches() - at).length() < 2.6 }
}

// Whether a coil is on an orchid that stands less than 2.6 inches from a place.
spec fn holds_orchid_near(coil: Coil, vine: Vine, at: Vec2) -> Bool {
  require coil.host < vine.hosts.size

  host = vine.hosts[coil.host]
  coil.is_on and host.species == :orchid and (host.at.inches() - at).length() < 2.6
}

// Cuts every whole stem that passes near the shears, where it comes closest, and takes the coil off
// an orchid that stands there.
pub fn Game.snip(edit self, aim: Aim) {
  spec before = old self
  spec at = aim.snipping_place(before.meadow.vine)

  claim succeeds
    == (before.ending is none
      and before.supplies.snips > 0
      and ((any stem in before.meadow.vine.stems { stem.is_whole() and passes_near(stem, at) })
        or any coil in before.meadow.vine.coils {
          holds_orchid_near(coil, before.meadow.vine, at)
        }))

  claim if fails { identical(self, before) } else { @is_tended }
  claim if succeeds {
    @supplies == Supplies { ..before.supplies, snips: before.supplies.snips - 1 }
  }

  // No stem that the shears touch is left whole, so none has a tip or carries sap.
  claim if succeeds {
    every id, stem in before.meadow.vine.stems {
      if passes_near(stem, at) { not @meadow.vine.stems[id].is_whole() }
    }
  }

  // A stem that the shears don't touch is left as it was, and so is its tip.
  claim every id, stem in before.meadow.vine.stems {
    passes_near(stem, at)
      or (@meadow.vine.stems[id] == stem and @meadow.has_tip(id) == before.meadow.has_tip(id))
  }

  // The coil comes off an orchid that's in reach, and every other coil is left as it was.
  claim if succeeds {
    every id, coil in before.meadow.vine.coils {
      @meadow.vine.coils[id]
        == if holds_orchid_near(coil, before.meadow.vine, at) {
          Coil { ..coil, is_on: false }
        } else {
          coil
        }
    }
  }

  // An orchid that's in reach is left free, and the vine still holds every other plant that it did.
  claim if succeeds {
    every id, host in before.meadow.vine.hosts {
      is_freed = host.species == :orchid and (host.at.inches() - at).length() < 2.6
      @meadow.vine.holds(id) == (before.meadow.vine.holds(id) and not is_freed)
    }
  }

  @check_supply(@supplies.snips)
  place = aim.snipping_place(@meadow.vine)
  (cuts, coils) = (@cuts_near(place), @orchid_coils_near(place))
  if cuts.is_empty() and coils.is_empty() { fail Refusal.nothing_there }
  for k, (stem, joint) in cuts {
    invariant every j in 0..k { not @meadow.vine.stems[cuts[j].0].is_whole() }
    invariant every id, other in before.meadow.vine.stems {
      other.is_whole() or not @meadow.vine.stems[id].is_whole()
    }

    @meadow.cut(stem, joint)
  }

  // Every stem that leaves such a coil starts where its orchid stands, so it has just been cut.
  for k, coil in coils {
    invariant every id, other in before.meadow.vine.coils {
      @meadow.vine.coils[id].is_on == (other.is_on and not coils[..k].has(id))
    }

    @meadow.uncoil(coil)
  }

  @supplies.snips -= 1
  @is_tended = true
}

fn Game.cuts_near(self, at: Vec2) -> List<(Size, Size)> {
  spec stems = @meadow.vine.stems

  claim every cut in result {
    cut.0 < stems.size and stems[cut.0].is_whole() and passes_near(stems[cut.0], at)
  }

  claim every id, stem in stems {
    if stem.is_whole() and passes_near(stem, at) {
      any cut in result { cut.0 == id }
    }
  }

  var cuts = List<(Size, Size)>()
  for id, stem in @meadow.vine.stems {
    if stem.is_whole() and joint_to_cut(stem, at) is some(joint) { cuts.push((id, joint)) }
  }

  cuts
}

fn Game.orchid_coils_near(self, at: Vec2) -> List<Size> {
  spec vine = @meadow.vine

  claim every id in result {
    id < vine.coils.size and holds_orchid_near(vine.coils[id], vine, at)
  }

  claim every id, coil in vine.coils {
    if holds_orchid_near(coil, vine, at) { result.has(id) }
  }

  var found = List<Size>()
  for id, coil in @meadow.vine.coils {
    host = @meadow.vine.hosts[coil.host]
    is_in_reach = (host.at.inches() - at).length() < shears_reach
    if coil.is_on and host.species == :orchid and is_in_reach { found.push(id) }
  }

  found
}

// The nearest joint that the shears can reach.
fn joint_to_cut(stem: Stem, at: Vec2) -> Size? {
  claim (result is not none) == passes_near(stem, at)

  var nearest: Size? = none, reach = shears_reach
  for k, joint in stem.path {
    invariant if nearest is none { reach == shears_reach }
    invariant (nearest is not none)
      == any j in 0..k { (stem.path[j].inches() - at).length() < shears_reach }

    distance = (joint.inches() - at).length()
    if distance < reach { (nearest, reach) = (k, distance) }
  }

  nearest
}

fn Game.check_supply(self, left: Size) {
  if @ending is not none { fail Refusal.game_over }
  if left == 0 { fail Refusal.used_up }
}

// How far the vine has got toward the hedge, from 0 to 1. A coil that came off still counts.
pub fn Game.progress(self) -> F32 {
  var farthest = land.start.x
  for coil in @meadow.vine.coils {
    farthest = max(farthest, @meadow.vine.hosts[coil.host].at.inches().x)
  }

  (farthest - land.start.x) / (land.length - land.start.x)
}
