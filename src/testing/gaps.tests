// Plain models of how near a ray comes to wood and to leaves. Keep them apart from the library's
// own formulas, so that one slip can't change both.

import vectors { Vec2, Vec3 }
import ../geometry { Point }

// Returns how close a ray comes to a line, by a slow search that shares nothing with the library's
// formula. The gap only falls and then rises along the line, so each step can drop a third of it.
pub fn gap_between(from: Point, towards: Vec3<F64>, start: Point, end: Point) -> F64 {
  var low = start.vector() - from.vector(), high = end.vector() - from.vector()
  for _ in 0..50 {
    (early, late) = (low.mix(high, 1.0 / 3.0), low.mix(high, 2.0 / 3.0))
    if gap_to(early, towards) < gap_to(late, towards) { high = late } else { low = early }
  }

  gap_to(low, towards)
}

fn gap_to(at: Vec3<F64>, towards: Vec3<F64>) -> F64 {
  (at - towards * max(at.dot(towards) / towards.length_squared(), 0.0)).length()
}

// Says whether a ray, seen from above, stays more than 215 mm outside the smallest convex outline
// round some points. It builds no outline. They're that far apart just if they are along some
// direction, which has to be across the ray, or to the spot from a point or from a line through
// two.
pub fn stays_clear_of(points: [Point], from: Point, towards: Vec3<F64>) -> Bool {
  (offsets, way) = (points.map(at => (at.vector() - from.vector()).xy()), towards.xy())

  // This only saves time.
  if offsets.any(one => gap_to(Vec3.of(one, 0.0), Vec3.of(way, 0.0)) < 200.0) { return false }

  if [-1.0, 1.0].any(side => is_parted(offsets, way, way.perpendicular() * side)) { return true }
  offsets.any(one => {
    is_parted(offsets, way, one)
      or offsets.any(other => is_parted(offsets, way, (other - one).perpendicular()))
  })
}

fn is_parted(offsets: [Vec2<F64>], way: Vec2<F64>, along: Vec2<F64>) -> Bool {
  way.dot(along) <= 0.0 and offsets.all(offset => offset.dot(along) > 215.0 * along.length())
}
