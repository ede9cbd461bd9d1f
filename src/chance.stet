// Random numbers and directions, for making up mountains and routes.
import math { tau }
import random { Rng }
import ./geometry { direction }
import ./terrain { Place }

pub fn between(edit rng: Rng, low: F64, high: F64) -> F64 { low + (high - low) * rng.float() }

pub fn any_direction(edit rng: Rng) -> Place { direction(tau * rng.float()) }
