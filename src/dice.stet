import random { Rng }

// Returns true this many times in a hundred.
pub fn happens(edit rng: Rng, percent: Int) -> Bool { rng.below(100) < percent }
