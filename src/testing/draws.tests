// Random values for the tests.

import random
import ../geometry { Point }
import ../sky { Sun }
import ./samples { point, sun }

pub fn pick<T: Copy>(edit rng: random.Rng, choices: [T]) -> T {
  rng.choice(choices) else panic("there are choices")
}

// A box to draw points from, including both of its corners.
pub data Region { low: Point, high: Point }

pub fn around_origin(reach: i32) -> Region {
  Region { low: point(-reach, -reach, -reach), high: point(reach, reach, reach) }
}

pub fn above_ground(reach: i32) -> Region {
  Region { low: point(-reach, -reach, 0), high: point(reach, reach, reach - 1) }
}

pub fn any_point(edit rng: random.Rng, region: Region) -> Point {
  Region { low, high } = region
  (x, y, z) = (rng.between(low.x, high.x), rng.between(low.y, high.y), rng.between(low.z, high.z))
  point(i32(x), i32(y), i32(z))
}

// An hour's sun, which may be overhead, along an axis or all but level.
pub fn any_sun(edit rng: random.Rng) -> Sun {
  (x, y) = (F64(rng.between(-1, 1)) * rng.float(), F64(rng.between(-1, 1)) * rng.float())
  rises = [1e-300, 0.1, rng.float() + 0.01]
  sun(x, y, pick(edit rng, rises), 1.0)
}
