// This file has only the helpers that need Game's private fields. The game's tests are in tests/,
// under the rule that each checks.

// A game of the second level, in a meadow that a test has laid out.
pub fn game_in(meadow: Meadow, fatal: Size, is_tended: Bool = false) -> Game {
  Game { level: 2, meadow, fatal, is_tended }
}

pub fn with_snips(game: Game, snips: Size) -> Game {
  Game { ..game, supplies: Supplies { ..game.supplies, snips } }
}

pub fn with_ending(game: Game, ending: Ending) -> Game { Game { ..game, ending } }
