// All that the page's panels and buttons need to know about the world.
import ./rules/host { Species }
import ./rules/verdict { Verdict }
import ./rules/vine { Ledger }
import ./sim/game { Supplies }
import ./sim/hand { Tool }
import ./world { Pace, World }

// The plant that's being pointed at.
pub data Specimen { species: Species, sap: Size, is_held: Bool }

pub data Report {
  tool: Tool,
  pace: Pace,
  supplies: Supplies,
  level: Size,
  ledger: Ledger,
  percent_crossed: Int,
  killed: Size,
  fatal: Size,
  tips: Size,
  is_asleep: Bool,
  is_orchid_held: Bool,
  was_orchid_gripped: Bool,
  verdict: Verdict?,
  is_next_earned: Bool,
  specimen: Specimen?,
}

pub fn Report.of(world: World) -> Report {
  spec vine = world.game.meadow.vine

  // The figures that the page is given are the vine's own, and they balance.
  claim result.ledger.taken == vine.hosts.sum(host => host.species.sap - host.sap)
  claim result.ledger.stored == vine.coils.sum(coil => coil.stored)
  claim result.ledger.taken == result.ledger.stored + result.ledger.spent
  claim result.killed
    == vine.hosts.count(host => host.species is not :hawthorn | :tussock and host.sap == 0)
  claim result.fatal == world.game.fatal and result.verdict == world.game.ending?.verdict
  claim result.is_next_earned == (world.earned == world.game.level + 1)
  claim result.is_orchid_held
    == any coil in vine.coils { coil.is_on and vine.hosts[coil.host].species == :orchid }
  claim result.was_orchid_gripped
    == any coil in vine.coils { vine.hosts[coil.host].species == :orchid }

  game = world.game
  (hosts, coils) = (game.meadow.vine.hosts, game.meadow.vine.coils)
  Report {
    tool: world.hand.tool,
    pace: world.pace,
    supplies: game.supplies,
    level: game.level,
    ledger: game.meadow.vine.ledger(),
    percent_crossed: (game.progress() * 100).to_int_clamped(0, 100),
    killed: verdict.killed(game.meadow.vine),
    fatal: game.fatal,
    tips: game.meadow.tips.size,
    is_asleep: game.is_asleep,
    is_orchid_held: coils.any(coil => coil.is_on and hosts[coil.host].species == :orchid),
    was_orchid_gripped: coils.any(coil => hosts[coil.host].species == :orchid),
    verdict: game.ending?.verdict,
    is_next_earned: world.earned > game.level,
    specimen: specimen_in(world),
  }
}

fn specimen_in(world: World) -> Specimen? {
  claim if result is some(specimen) {
    vine = world.game.meadow.vine
    world.plant_under_hand() is some(id)
      and specimen.species == vine.hosts[id].species
      and specimen.sap == vine.hosts[id].sap
      and specimen.is_held == any coil in vine.coils { coil.host == id and coil.is_on }
  }

  id = try world.plant_under_hand()
  host = world.game.meadow.vine.hosts[id]
  Specimen { species: host.species, sap: host.sap, is_held: world.game.meadow.vine.holds(id) }
}

// A crossing earns up to three stars, for the flowers that it spared. Freeing an orchid doesn't
// win the third back.
pub fn Report.stars(self) -> Int {
  claim if @was_orchid_gripped { result <= 2 }

  if @killed * 4 <= @fatal and not @was_orchid_gripped { return 3 }
  if @killed * 5 <= @fatal * 3 { 2 } else { 1 }
}

test "a gentler crossing earns more stars" {
  stars =
    [0, 5, 6, 12, 13, 19].map(killed => Report { ..Report.of(World()), killed, fatal: 20 }.stars())
  expect stars == [3, 3, 2, 2, 1, 1]
}

test "gripping an orchid costs the third star, and no other" {
  gripped = Report { ..Report.of(World()), was_orchid_gripped: true, fatal: 20 }
  expect [0, 5, 6, 12, 13].map(killed => Report { ..gripped, killed }.stars()) == [2, 2, 2, 2, 1]
}
