// All that the page's panels and buttons need to know about the world.
import ./sim/game { Supplies }
import ./sim/hand { Tool }
import ./world { Pace, World }

pub data Report { tool: Tool, pace: Pace, supplies: Supplies }

pub fn Report.of(world: World) -> Report {
  Report { tool: world.hand.tool, pace: world.pace, supplies: world.game.supplies }
}
