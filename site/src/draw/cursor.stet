// Shows what the player's tool would do where it is.
import graphics { RenderPass }
import math { tau }
import shading { Rgb, Vec2, direction, rgb }
import ../rules/host { Species }
import ../rules/spot
import ../sim/aim { Landing }
import ../sim/air
import ../sim/game { Game, shears_reach }
import ../sim/hand { Hand }
import ../sim/land
import ./flora { Plant }
import ./flowers
import ./part { Part }
import ./picking
import ./sparks { Spark }
import ./stage { Stage }

const fine = rgb(0.7, 0.75, 0.65)
const blocked = rgb(2, 0.03, 0.02)
const reach_dots = 40

pub fn draw(edit pass: RenderPass, hand: Hand, game: Game, stage: Stage) {
  aim = picking.aim_of(hand, game, stage) else return
  (brook, vine) = (game.meadow.brook, game.meadow.vine)

  // When the keys move the hand, there's no pointer to show where it is.
  draw_ring(edit pass, aim.at, 0.7, fine, stage)
  match (hand.task, hand.tool) {
    (:carrying(host), _) => {
      landing = Landing { at: aim.at, obstacle: land.obstacle(aim.at, brook, vine, moved: host) }
      draw_held(edit pass, vine.hosts[host].species, host, landing, stage)
    }
    (:fanning(_), _) => {}
    (_, :seedling(species)) if game.supplies.seedlings > 0 => {
      draw_held(edit pass, species, vine.hosts.size, aim.landing(species, brook, vine), stage)
    }
    (_, :shears) => draw_ring(edit pass, aim.snipping_place(vine), shears_reach, fine, stage)
    else => {
      host = vine.hosts[aim.plant else return]
      draw_ring(edit pass, host.at.inches(), 3, fine * 0.5, stage)
    }
  }

  if hand.task is :carrying(_) { return }
  pointed_at = vine.hosts[aim.plant else return]
  if pointed_at.species == :tussock { draw_reach(edit pass, pointed_at.at.inches(), stage) }
}

// A plant that's in the hand has a ring for the room that it needs, which is red if it can't go
// there. `id` is the one that it has or will have, which decides its looks.
fn draw_held(edit pass: RenderPass, species: Species, id: Size, landing: Landing, stage: Stage) {
  var parts = List<Part>()
  Plant { species, point: stage.point_of(landing.at), seed: id }.add_parts(edit parts, stage)
  flowers.draw_parts(edit pass, parts, stage)
  color = if landing.obstacle is none { fine } else { blocked }
  draw_ring(edit pass, landing.at, land.elbow_room, color, stage)
  if species == :tussock { draw_reach(edit pass, landing.at, stage) }
}

// Dots mark how far a tussock reaches. Each is put in perspective, so they're right at any place.
fn draw_reach(edit pass: RenderPass, at: Vec2, stage: Stage) {
  dots = List.filled_by(reach_dots, k => {
    edge = at + direction(F32(k) / reach_dots * F32(tau)) * spot.in_inches(air.tussock_reach)
    Spark { center: stage.point_of(edge), radius: max(0.6, stage.pixel * 1.7), color: fine * 2.5 }
  })

  sparks.draw(edit pass, dots, stage)
}

fn draw_ring(edit pass: RenderPass, at: Vec2, radius: F32, color: Rgb, stage: Stage) {
  sparks.draw(
    edit pass,
    [Spark { center: stage.point_of(at), radius, color, is_ring: true }],
    stage,
  )
}
