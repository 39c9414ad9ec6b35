// Draws for the tests that make up their inputs.
import random

pub fn between(edit rng: random.Rng, low: F64, high: F64) -> F64 {
  low + (high - low) * rng.float()
}
