import random { Rng }

pub type Percent = Int where 0 <= it <= 100

// This draws a number even for 0 and 100, so that changing one chance leaves later draws alone.
pub fn happens(chance: Percent, edit rng: Rng) -> Bool { rng.below(100) < chance }
