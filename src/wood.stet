// The shadows of living wood. They're exact, and owe nothing to the grid of cubes.

part of light

// A branch would have to carry more wood than memory can hold to come near this. It keeps a rod's
// box on the map.
pub type Radius = F64 where 0.0 <= it <= 1e8

// A living branch, which fills all that's within its radius of its centre line, ends included.
pub data Rod { start: Point, end: Point, radius: Radius }

// Says whether a ray comes closer to the centre line than the radius. `towards` has to be of unit
// length.
fn Rod.blocks(self, from: Point, towards: Vec3<F64>) -> Bool {
  (start, run) = (@start.vector() - from.vector(), @end.vector() - @start.vector())

  // They're closest either where the ray starts, or where they look closest from along the ray.
  by_the_start = start + run * nearest_share(start, run)
  further_on = start + run * nearest_share(start.cross(towards), run.cross(towards))
  min(distance_from_ray(by_the_start, towards), distance_from_ray(further_on, towards)) < @radius
}

// Returns how far along a line is nearest to the origin, from 0 at its start to 1 at its end.
fn nearest_share(start: Vec3<F64>, run: Vec3<F64>) -> F64 {
  if run.length_squared() == 0.0 { return 0.0 }
  (-start.dot(run) / run.length_squared()).clamp(0.0, 1.0)
}

// The ray starts at the origin.
fn distance_from_ray(at: Vec3<F64>, towards: Vec3<F64>) -> F64 {
  if at.dot(towards) > 0.0 { at.cross(towards).length() } else { at.length() }
}
