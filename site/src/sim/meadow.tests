import shading { vec2 }

const home = vec2(40, 38)

// A vine on one plant, in a steady breeze, with other plants at these offsets from it.
pub fn plot(first: Species, others: [(Species, Vec2)]) -> Meadow {
  var vine = Vine(first, Spot.nearest(home))
  for (species, offset) in others { vine.plant(species, Spot.nearest(home + offset)) }
  brook = Brook { middle: 120, half_width: 3, phase: 0 }
  Meadow(vine, brook, Weather { veer: 0, phase: 0 }, random.new(1))
}

fn run(edit meadow: Meadow, seconds: Int) {
  for _ in 0..seconds * clock.ticks_a_second { meadow.step() }
}

fn held(meadow: Meadow) -> List<Size> { meadow.vine.coils.map(coil => coil.host) }

test "a tip passes over a nearer plant downwind, for the one whose scent reaches it" {
  var meadow = plot(:nettle, [(:thyme, vec2(-9, 0)), (:daisy, vec2(12, 0))])
  run(edit meadow, 9)
  expect held(meadow) == [0, 2]
}

test "of two scents that reach it, a tip follows the stronger and not the nearer" {
  var meadow = plot(:nettle, [(:nettle, vec2(6, 0)), (:thyme, vec2(12, 0))])
  while not meadow.tips.any(tip => tip.quarry is not none) { meadow.step() }
  end = meadow.vine.stems[0].end()
  smelled = meadow.air.puffs().filter(puff => end.is_within(puff.radius, puff.at))
  expect smelled.any(puff => puff.host == 1) and meadow.tips[0].quarry == 2
}

test "fanning brings a tip to a plant that it wouldn't have smelled" (is_fanned: Bool) {
  var meadow = plot(:nettle, [(:clover, vec2(0, 24))])
  for _ in 0..170 {
    if is_fanned { meadow.fan(home + vec2(2, 18), vec2(2, -8)) }
    meadow.step()
  }

  expect meadow.vine.holds(1) == is_fanned
}

test "a new coil drains its plant and puts out tips of its own" {
  var meadow = plot(:nettle, [(:clover, vec2(10, 0))])
  run(edit meadow, 25)
  expect meadow.vine.stems.count(stem => stem.coil == 1) == 3
  expect meadow.vine.hosts[1].sap < 400
  expect meadow.air.wafts.is_empty()
}

test "with nothing to leap to, the vine spends its host and stops where it is" {
  var meadow = plot(:thyme, [])
  run(edit meadow, 30)
  stems = meadow.vine.stems
  expect meadow.tips.is_empty() and meadow.vine.ledger().spent == 260
  run(edit meadow, 10)
  expect meadow.vine.stems == stems
}

// The scent that a host has at a spot, worked out from the wafts that are drawn.
fn smell(meadow: Meadow, host: Int, at: Spot) -> Int {
  meadow.air.wafts.filter(waft => waft.host == host).sum(waft => {
    puff = waft.puff()
    distance = F64((puff.at.x - at.x).pow(2) + (puff.at.y - at.y).pow(2)).sqrt()
    if distance <= F64(puff.radius) { puff.strength } else { 0 }
  })
}

test "in a whole meadow, every tip bends toward the strongest scent at its end" {
  seed = each(0..6)
  var rng = random.new(seed), followed = 0
  brook = Brook { middle: 120, half_width: 3, phase: 0 }
  var meadow = Meadow(land.sow(brook, 2, edit rng), brook, Weather { veer: 0.3, phase: 0 }, rng)
  for _ in 0..120 {
    (tips, coil_count) = (meadow.tips, meadow.vine.coils.size)
    meadow.step()

    // A grip takes a scent out of the air that the tips before it had smelled.
    if meadow.vine.coils.size > coil_count { continue }
    for tip in meadow.tips {
      before = tips.first_where(other => other.stem == tip.stem) else continue
      if tip.grew_at != meadow.tick { continue }
      path = meadow.vine.stems[tip.stem].path
      (from, to) = (path[path.size - 2], path[path.size - 1])
      most = List.filled_by(meadow.vine.hosts.size, host => smell(meadow, host, from)).max() else 0
      expect (tip.quarry is none) == (most == 0)
      host = tip.quarry else continue
      expect smell(meadow, host, from) == most

      // It ends up facing its host, give or take its weave, or else nearer to that than it was.
      way = (meadow.vine.hosts[host].at.inches() - from.inches()).normalize_or_zero()
      facing = (to.inches() - from.inches()).normalize_or_zero().dot(way)
      expect facing > 0.9 or facing > direction(before.heading).dot(way)
      followed += 1
    }
  }

  expect followed > 0
}
