// Random amounts for made-up photos. Tests pin seeds, so a change in how many numbers a drawing
// takes from its generator, or in what order, changes their photos.

import random { Rng }

pub fn between(edit rng: Rng, low: F64, high: F64) -> F64 { low + (high - low) * rng.float() }

pub fn within(edit rng: Rng, limit: F64) -> F64 { between(edit rng, -limit, limit) }

pub fn either_way(edit rng: Rng) -> F64 {
  if rng.chance(0.5) { 1.0 } else { -1.0 }
}
