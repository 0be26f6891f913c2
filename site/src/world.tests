// This file has only the helpers that need World's private fields. The world's tests are in tests/,
// under the rule that each checks.

// A world in which the player is in the middle of a game.
pub fn playing(game: Game) -> World {
  World { game, earned: game.level, wakes_by_itself: false, is_replaced_when_over: false }
}

// A world that has just opened by itself, on any of a level's meadows.
pub fn seeded(level: Size, seed: Int) -> World {
  World { game: Game(level, seed), earned: level, seed }
}

pub fn window_of(world: World) -> Vec2 { world.pixels }
