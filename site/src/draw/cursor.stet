// What the player's tool would do where it is.
import graphics { RenderPass }
import math { tau }
import shading { Rgb, Vec2, direction, rgb }
import ../rules/host { Species }
import ../rules/spot
import ../sim/air
import ../sim/game { Game, shears_reach }
import ../sim/hand { Hand }
import ../sim/land
import ./flora { Plant }
import ./flowers
import ./part { Part }
import ./sparks { Spark }
import ./stage { Stage }

const fine = rgb(0.7, 0.75, 0.65)
const blocked = rgb(2, 0.03, 0.02)
const reach_dots = 40

pub fn draw(edit pass: RenderPass, hand: Hand, game: Game, stage: Stage) {
  at = hand.at else return
  hosts = game.meadow.vine.hosts

  // When the keys move the hand, there's no pointer to show where it is.
  draw_ring(edit pass, at, 0.7, fine, stage)
  match (hand.task, hand.tool) {
    (:carrying(host), _) => draw_held(edit pass, hosts[host].species, host, at, game, stage)
    (:fanning(_), _) => {}
    (_, :seedling(species)) if game.supplies.seedlings > 0 => {
      landing = game.landing(species, at, orchid_under(hand, game, stage))
      draw_held(
        edit pass,
        species,
        hosts.size,
        landing else at,
        game,
        stage,
        is_refused: landing is none,
      )
    }
    (_, :shears) => {
      place = game.snipping_place(at, orchid_under(hand, game, stage))
      draw_ring(edit pass, place, shears_reach, fine, stage)
    }
    else => {
      host = hosts[plant_under(hand, game, stage) else return]
      draw_ring(edit pass, host.at.inches(), 3, fine * 0.5, stage)
    }
  }

  if hand.task is :carrying(_) { return }
  pointed_at = hosts[plant_under(hand, game, stage) else return]
  if pointed_at.species == :tussock { draw_reach(edit pass, pointed_at.at.inches(), stage) }
}

// The plant that's being carried, or else the one that's being pointed at.
pub fn plant_under(hand: Hand, game: Game, stage: Stage) -> Size? {
  if hand.task is :carrying(host) { return host }
  flowers.plant_at(stage.point_of(try hand.at), game.meadow, stage)
}

// The orchid that a tap would be on: the hand is inside its ring as that's drawn, or the note names
// it. They stand too far apart for the hand to be on two.
pub fn orchid_under(hand: Hand, game: Game, stage: Stage) -> Size? {
  claim if result is some(id) {
    hand.at is not none
      and id < game.meadow.vine.hosts.size
      and game.meadow.vine.hosts[id].species == :orchid
  }

  point = stage.point_of(try hand.at)
  named = plant_under(hand, game, stage)
  for id, host in game.meadow.vine.hosts {
    if host.species != :orchid { continue }
    ring = sparks.ring_of(host, stage)
    if named == id or (point - ring.center).length() < ring.radius { return id }
  }

  none
}

// A plant that's in the hand has a ring for the room that it needs, which is red if it can't go
// there.
fn draw_held(
  edit pass: RenderPass,
  species: Species,
  id: Size,
  at: Vec2,
  game: Game,
  stage: Stage,
  is_refused: Bool = false,
) {
  var parts = List<Part>()
  Plant { species, point: stage.point_of(at), seed: id }.add_parts(edit parts, stage)
  flowers.draw_parts(edit pass, parts, stage)
  has_room =
    not is_refused and land.obstacle(at, game.meadow.brook, game.meadow.vine, moved: id) is none
  draw_ring(edit pass, at, land.elbow_room, if has_room { fine } else { blocked }, stage)
  if species == :tussock { draw_reach(edit pass, at, stage) }
}

// Dots mark how far a tussock reaches. Each is put in perspective, so they're right at any place.
fn draw_reach(edit pass: RenderPass, at: Vec2, stage: Stage) {
  dots = List.filled_by(reach_dots, k => {
    edge = at + direction(F32(k) / reach_dots * F32(tau)) * spot.in_inches(air.tussock_reach)
    Spark { center: stage.point_of(edge), radius: max(0.6, stage.pixel * 1.7), color: fine * 2.5 }
  })

  sparks.draw(edit pass, dots, stage)
}

fn draw_ring(edit pass: RenderPass, at: Vec2, radius: F32, color: Rgb, stage: Stage) {
  sparks.draw(
    edit pass,
    [Spark { center: stage.point_of(at), radius, color, is_ring: true }],
    stage,
  )
}
