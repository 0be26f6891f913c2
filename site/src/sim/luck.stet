// Chance, as the meadow uses it. The same seed always gives the same meadow and the same vine.
import random { Rng }

// A random number from 0 to 1.
pub fn share(edit rng: Rng) -> F32 { F32(rng.float()) }
