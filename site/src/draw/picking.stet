// What the hand is pointing at. That goes by how the plants are drawn, and not only by where they
// stand.
import ../sim/aim { Aim }
import ../sim/game { Game }
import ../sim/hand { Hand }
import ./flowers
import ./sparks
import ./stage { Stage }

// The plant that's being carried, or else the one that's being pointed at. The note names it.
pub fn plant_under(hand: Hand, game: Game, stage: Stage) -> Size? {
  if hand.task is :carrying(host) { return host }
  flowers.plant_at(stage.point_of(try hand.at), game.meadow, stage)
}

// What a tap would be aimed at, unless the hand is away. It's on an orchid if the hand is inside
// that one's ring as it's drawn, or the note names it. They stand too far apart for it to be on
// two.
pub fn aim_of(hand: Hand, game: Game, stage: Stage) -> Aim? {
  claim if result is some(aim) { identical(hand.at, some(aim.at)) } else { hand.at is none }
  claim if result is some(aim) and aim.orchid is some(id) {
    id < game.meadow.vine.hosts.size and game.meadow.vine.hosts[id].species == :orchid
  }

  at = try hand.at
  (point, plant) = (stage.point_of(at), plant_under(hand, game, stage))
  for id, host in game.meadow.vine.hosts {
    if host.species != :orchid { continue }
    ring = sparks.ring_of(host, stage)
    if plant == id or (point - ring.center).length() < ring.radius {
      return Aim { at, plant, orchid: id }
    }
  }

  Aim { at, plant }
}
