// Random draws that sources and triggers share.

import random

// The gap between two points of a Poisson process of rate 1. It's finite, since a float is below 1.
internal fn draw_exponential(edit rng: random.Rng) -> F64 { -(1.0 - rng.float()).ln() }
