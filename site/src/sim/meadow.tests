import shading { vec2 }
import ../tests/helpers/plots { home, plot }
import ./air { Waft }
import ./sowing

// Three thymes are dead. On the next tick a tip grips a hawthorn, and an orchid gives a sip that's
// either its last or leaves it 1 sap. Other files share this, but it needs Meadow's private parts.
pub fn plot_at_the_last_sip(is_last: Bool) -> Meadow {
  var meadow = plot(:thyme, [(:thyme, vec2(1, 0)), (:thyme, vec2(0, 1)), (:orchid, vec2(-1, 0))])
  for stem in 0..3 {
    meadow.bud(0)
    _ = meadow.grip(stem)
  }

  meadow.bud(3)
  for coil in 0..3 {
    meadow.bud(coil)
    drain(edit meadow, coil, 4 + coil, 0)
  }

  // A coil that's nearly full takes a sip of four.
  for _ in 0..12 { meadow.vine.drink(3) }
  if not is_last {
    _ = meadow.vine.grow(3, meadow.vine.stems[3].end())
    meadow.vine.drink(3)
  }

  drain(edit meadow, 3, 3, 6)
  meadow.tips.retain(tip => tip.stem == 3)
  meadow.plant(:hawthorn, home - vec2(1, 0))
  meadow
}

// Takes sap from a coil's host until only so much is left, and spends it on a stem that goes
// nowhere.
fn drain(edit meadow: Meadow, coil: Size, stem: Size, left: Int) {
  while meadow.vine.hosts[meadow.vine.coils[coil].host].sap > left {
    while meadow.vine.coils[coil].stored >= 4 {
      _ = meadow.vine.grow(stem, meadow.vine.stems[stem].end())
    }

    meadow.vine.drink(coil)
  }
}

fn run(edit meadow: Meadow, seconds: Int) {
  for _ in 0..seconds * 10 { meadow.step() }
}

fn held(meadow: Meadow) -> List<Size> { meadow.vine.coils.map(coil => coil.host) }

test "a tip passes over a nearer plant downwind, for the one whose scent reaches it" {
  var meadow = plot(:nettle, [(:thyme, vec2(-9, 0)), (:daisy, vec2(12, 0))])
  run(edit meadow, 9)
  expect held(meadow) == [0, 2]
}

test "of two scents that reach it, a tip follows the stronger and not the nearer" {
  var meadow = plot(:nettle, [(:nettle, vec2(6, 0)), (:thyme, vec2(12, 0))])
  while not meadow.tips.any(tip => tip.quarry is not none) { meadow.step() }
  end = meadow.vine.stems[0].end()
  smelled = meadow.air.puffs().filter(puff => end.is_within(puff.radius, puff.at))
  expect smelled.any(puff => puff.host == 1) and meadow.tips[0].quarry == 2
}

test "fanning brings a tip to a plant that it wouldn't have smelled" (is_fanned: Bool) {
  var meadow = plot(:nettle, [(:clover, vec2(0, 24))])
  for _ in 0..170 {
    if is_fanned { meadow.fan(home + vec2(2, 18), vec2(2, -8)) }
    meadow.step()
  }

  expect meadow.vine.holds(1) == is_fanned
}

test "a new coil drains its plant and puts out tips of its own" {
  var meadow = plot(:nettle, [(:clover, vec2(10, 0))])
  run(edit meadow, 25)
  expect meadow.vine.stems.count(stem => stem.coil == 1) == 3
  expect meadow.vine.hosts[1].sap < 400
  expect meadow.air.wafts.is_empty()
}

test "with nothing to leap to, the vine spends its host and stops where it is" {
  var meadow = plot(:thyme, [])
  run(edit meadow, 30)
  stems = meadow.vine.stems
  expect meadow.tips.is_empty() and meadow.vine.ledger().spent == 260
  run(edit meadow, 10)
  expect meadow.vine.stems == stems
}

test "a vine hasn't starved while a tip is growing on the last of its sap" {
  var meadow = plot(:thyme, [])
  while meadow.vine.ledger().spent < 240 { meadow.step() }
  while not meadow.tips.is_empty() {
    expect not meadow.is_starved()
    meadow.step()
  }

  expect meadow.is_starved() and meadow.vine.ledger().spent == 260
}

// The scent that a host has at a spot, worked out from the wafts that are drawn.
fn smell(wafts: [Waft], host: Int, at: Spot) -> Int {
  wafts.filter(waft => waft.host == host).sum(waft => {
    puff = waft.puff()
    distance = F64((puff.at.x - at.x).pow(2) + (puff.at.y - at.y).pow(2)).sqrt()
    if distance <= F64(puff.radius) { puff.strength } else { 0 }
  })
}

// A vine in a meadow that's thick with flowers.
fn thicket(seed: Int, patch_count: Size = 2) -> Meadow {
  var rng = random.new(seed)
  brook = Brook { middle: 120, half_width: 3, phase: 0 }
  Meadow(sowing.sow(brook, patch_count, edit rng), brook, Weather { veer: 0.3, phase: 0 }, rng)
}

test "in a whole meadow, every tip bends toward the strongest scent at its end" {
  set_time_limit(2m)
  var meadow = thicket(each(0..6)), followed = 0
  for _ in 0..300 {
    var before = copy meadow
    before.move_air()
    meadow.step()
    for tip in meadow.tips {
      heading = before.tips.first_where(other => other.stem == tip.stem)?.heading else continue
      if tip.grew_at != meadow.tick { continue }
      path = meadow.vine.stems[tip.stem].path
      (from, to) = (path[path.size - 2], path[path.size - 1])

      // Older tips go first, so a plant that one of them has just gripped has no scent left.
      taken =
        meadow.vine.coils[before.vine.coils.size..].filter(coil => (coil.stem else 0) < tip.stem)
      wafts = before.air.wafts.filter(waft => not taken.any(coil => coil.host == waft.host))
      smells = List.filled_by(meadow.vine.hosts.size, host => smell(wafts, host, from))
      most = smells.max() else 0
      strongest = if most > 0 { smells.find(most) } else { none }

      // If a later tip has gripped that plant, this one has already lost track of it.
      is_lost = strongest is some(plant) and held(meadow).has(plant)
      expect tip.quarry == if is_lost { none } else { strongest }

      // It ends up facing its host, give or take its weave, or else nearer to that than it was.
      host = strongest else continue
      way = (meadow.vine.hosts[host].at.inches() - from.inches()).normalize_or_zero()
      facing = (to.inches() - from.inches()).normalize_or_zero().dot(way)
      expect facing > 0.9 or facing > direction(heading).dot(way)
      followed += 1
    }
  }

  expect followed > 0 and meadow.vine.coils.size > 1
}

test "every free plant has scent in the air, and no plant that's held has any" {
  var meadow = plot(:nettle, [(:clover, vec2(10, 0)), (:hawthorn, vec2(0, 35))])
  meadow.plant(:daisy, home + vec2(0, -35))
  for _ in 0..4 { meadow.step() }
  for _ in 0..150 {
    for id in 0..4 {
      expect meadow.air.wafts.any(waft => waft.host == id) == not held(meadow).has(id)
    }

    meadow.step()
  }

  expect held(meadow) == [0, 1]
}

test "each plant lets off a puff of its own scent, beside itself, on every fourth tick" {
  var meadow = plot(:nettle, [(:clover, vec2(0, 30)), (:thyme, vec2(0, -30))])
  run(edit meadow, 1)
  for id in 1..3 {
    host = meadow.vine.hosts[id]
    wafts = meadow.air.wafts.filter(waft => waft.host == id and waft.born > 2)
    expect wafts.size == 2 and wafts[1].born == wafts[0].born + 4
    expect wafts.all(waft => waft.species == host.species)
    expect (wafts[1].at - host.at.inches()).length() < 2
  }
}

// Stems 0 and 4 grow at tick 0, and both lead toward a thyme that has a daisy behind it. Stem 0 is
// one segment short of it. A coil has only four buds, so stem 4 comes from a second nettle.
fn race_for_thyme() -> Meadow {
  var meadow = plot(:nettle, [(:thyme, vec2(6, 0)), (:daisy, vec2(12, 0)), (:nettle, vec2(-6, 0))])
  for _ in 0..6 { meadow.vine.drink(0) }
  for _ in 0..4 { meadow.bud(0) }
  for k in 1..=5 {
    _ = meadow.vine.grow(0, Spot.nearest(home + vec2(0.8 * F32(k), 0)))
  }

  for k in 1..=6 {
    _ = meadow.vine.grow(3, Spot.nearest(home - vec2(0.8 * F32(k), 0)))
  }

  _ = meadow.grip(3)
  meadow.bud(1)
  for edit tip in meadow.tips { tip.heading = 0 }
  meadow
}

test "a tip doesn't follow the scent of a plant that another gripped earlier in the same tick" {
  var meadow = race_for_thyme()
  expect scent.strongest(meadow.air.puffs(), meadow.vine.stems[4].end(), 4) == 1
  meadow.grow_tips()
  expect held(meadow) == [0, 3, 1]
  expect meadow.tips.last()?.stem == 4 and meadow.tips.last()?.quarry == 2
}

test "a tip stops pointing at a plant as soon as it's gripped or moved" (is_moved: Bool) {
  var meadow = race_for_thyme()
  meadow.advance(1, meadow.air.puffs())
  expect meadow.tips[1].quarry == 1
  if is_moved { expect meadow.transplant(1, home + vec2(0, 30)) } else { meadow.grow_tips() }
  expect meadow.tips.all(tip => tip.quarry != 1)
}

test "a hungry tip doesn't go on pointing at a plant whose scent has blown away" {
  var meadow = race_for_thyme()
  while meadow.vine.larder(1) is not none { _ = meadow.vine.grow(1, Spot.nearest(home)) }
  meadow.tips[1].quarry = 1
  meadow.air = Air()
  meadow.advance(1, [])
  expect meadow.tips[1].hungry_for == 1 and meadow.tips[1].quarry is none
}

// One tip, on a nettle's coil that has nothing stored. Only `beats` moves it on.
fn unfed_tip() -> Meadow {
  var meadow = plot(:nettle, [])
  meadow.bud(0)
  meadow
}

// Lets the tips grow for some beats, while the coils neither drink nor bud.
fn beats(edit meadow: Meadow, count: Int) {
  for _ in 0..count * 4 {
    meadow.move_air()
    meadow.grow_tips()
  }
}

test "a tip withers on its twelfth hungry beat, and food that comes later doesn't revive it" {
  var meadow = unfed_tip()
  beats(edit meadow, 11)
  expect meadow.tips.size == 1
  beats(edit meadow, 1)
  expect meadow.tips.is_empty() and (clock.seconds(meadow.tick) - 4.8).abs() < 0.001
  run(edit meadow, 10)
  expect meadow.vine.stems[0].path.size == 1 and meadow.vine.stems[1].path.size > 1
}

test "a meal gives a hungry tip all twelve beats again" {
  var meadow = unfed_tip()
  beats(edit meadow, 11)

  // A nettle's sip pays for two segments.
  meadow.vine.drink(0)
  beats(edit meadow, 2 + 11)
  expect meadow.tips.size == 1 and meadow.vine.stems[0].path.size == 3
  beats(edit meadow, 1)
  expect meadow.tips.is_empty()
}

test "a cut stops that stem's tip, and no other" {
  var meadow = race_for_thyme()
  meadow.cut(2, 0)
  expect meadow.tips.map(tip => tip.stem) == [0, 1, 3, 4]
}

test "a coil puts out four tips, seven seconds apart, and more only when the vine has none left" {
  var meadow = plot(:hawthorn, []), budded_at = List<Int>()

  // Snipping all but the first tip leaves the coil plenty of sap to bud with.
  for _ in 0..400 {
    meadow.step()
    if meadow.vine.stems.size > budded_at.size { budded_at.push(meadow.tick) }
    if meadow.tips.size > 1 { meadow.cut(meadow.tips[1].stem, 0) }
  }

  expect budded_at == [16, 86, 156, 226] and meadow.vine.coils[0].stored >= 40
  meadow.cut(0, 0)
  meadow.step()
  expect meadow.tips.map(tip => tip.stem) == [4]
}

test "sap is shown running from the coil that paid to the tip, and along no other stem" {
  var meadow = race_for_thyme()
  meadow.move_air()
  meadow.advance(4, meadow.air.puffs())
  expect meadow.fed_at == [0, 0, 0, 1, 1]
}

test "every coil that has room takes one sip in each beat" {
  var meadow = thicket(1, patch_count: 13)
  run(edit meadow, 60)
  expect meadow.vine.coils.size > 6
  meadow.tips.clear()
  before = meadow.vine
  for _ in 0..4 {
    meadow.move_air()
    meadow.drink_and_bud()
  }

  for id, coil in before.coils {
    host = before.hosts[coil.host]
    sip = min(60 - coil.stored, min(host.sap, host.species.flow))
    expect meadow.vine.coils[id].stored == coil.stored + sip
  }
}

test "a gust is forgotten once it has blown itself out" {
  var meadow = plot(:nettle, [])
  meadow.fan(home, vec2(5, 0))
  run(edit meadow, 3)
  expect meadow.breeze.gusts.size == 1
  run(edit meadow, 1)
  expect meadow.breeze.gusts.is_empty()
}

test "a vine whose only sap is in a freed orchid and its coil has starved" {
  var meadow = plot(:orchid, [])
  for _ in 0..12 { meadow.vine.drink(0) }
  expect not meadow.is_starved()
  meadow.uncoil(0)
  run(edit meadow, 10)
  expect meadow.is_starved() and meadow.vine.stems.is_empty()
  expect meadow.vine.ledger().stored == 60 and meadow.vine.hosts[0].sap == 240
}
