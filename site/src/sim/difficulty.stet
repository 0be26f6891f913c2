// How a level makes a fresh meadow harder.

// Levels count from 1, and those after this one are no harder.
const hardest_level = 7

// Each level widens the brook on both sides, in inches, and lets the breeze veer further, in
// radians.
const first_half_width: F32 = 2.6
const half_width_a_level: F32 = 0.6
const first_veer: F32 = 0.7
const veer_a_level: F32 = 0.25

// Every second level has one orchid more, and one patch of flowers less.
const first_patch_count = 13

pub data Difficulty { brook_half_width: F32, veer: F32, patch_count: Size, orchid_count: Size }

pub fn Difficulty.of(level: Size) -> Difficulty {
  rank = min(level, hardest_level)
  (levels_past_first, orchid_count) = (F32(rank) - 1, rank / 2)
  Difficulty {
    brook_half_width: first_half_width + levels_past_first * half_width_a_level,
    veer: first_veer + levels_past_first * veer_a_level,
    patch_count: first_patch_count - orchid_count,
    orchid_count,
  }
}
