// The smallest convex outline round one tree's leaves, as seen from above. Leaves fill their cubes,
// which can reach through a wall, so a spot's ray has to come near the outline to be shaded.

import vectors { Vec2 }

// How far outside the outline leaves may cast shade, in millimetres. A brick wall is this thick.
const reach = 215.0

// The corners go anticlockwise, and there are only two if the leaves are in a line. The outline
// lies between two circles round `centre`, which settle most rays without a look at its sides.
pub type Outline { corners: List<Vec2<F64>>, centre: Vec2<F64>, inner: F64, outer: F64 }

// The points have to be whole millimetres, within one crown, which keeps the products exact.
pub fn Outline.around(points: [Vec2<F64>]) -> Outline? {
  west = try points.min_by(point => (point.x, point.y))
  east = try points.max_by(point => (point.x, point.y))
  corners = corners_from(west, east, points) + corners_from(east, west, points)

  var centre = Vec2<F64>.zero(), inner = F64.infinity(), outer = 0.0
  for corner in corners { centre += corner / F64(corners.size) }
  for at, corner in corners {
    along = (corners[(at + 1) % corners.size] - corner).normalize_or_zero()
    inner = min(inner, along.cross(centre - corner))
    outer = max(outer, (centre - corner).length())
  }

  // The extra millimetre is far more than rounding can lose.
  Outline { corners, centre, inner: inner - 1.0, outer: outer + 1.0 }
}

// Returns the corners from `start` up to `end`, but without it, round the points on their right.
fn corners_from(start: Vec2<F64>, end: Vec2<F64>, points: [Vec2<F64>]) -> List<Vec2<F64>> {
  outside = points.filter(point => (point - start).cross(end - start) > 0.0)
  furthest = outside.max_by(point => (point - start).cross(end - start)) else return [start]
  corners_from(start, furthest, outside) + corners_from(furthest, end, outside)
}

// A quick test that's true whenever `is_near` is, and also for some rays that pass further off.
pub fn Outline.may_be_near(self, from: Vec2<F64>, bearing: Vec2<F64>) -> Bool {
  squared_gap(@centre - from, bearing) <= (@outer + reach).powi(2)
}

// Says whether a ray comes within reach of the outline or what's inside it. `bearing` has to be of
// unit length, or zero for a ray that goes straight up.
pub fn Outline.is_near(self, from: Vec2<F64>, bearing: Vec2<F64>) -> Bool {
  if squared_gap(@centre - from, bearing) <= (@inner + reach).powi(2) { return true }

  var start = @corners[@corners.size - 1] - from, is_inside = true
  for corner in @corners {
    end = corner - from
    is_on_inner_side = start.cross(end) > 0.0
    is_inside &= is_on_inner_side
    leaves_by_this_side = is_on_inner_side and bearing.cross(start) < 0.0 <= bearing.cross(end)
    passes_its_end = squared_gap(end, bearing) <= reach * reach
    if leaves_by_this_side or passes_its_end or is_beside(start, end) { return true }
    start = end
  }

  is_inside
}

// Returns the square of a point's distance from a ray that starts at the origin.
fn squared_gap(at: Vec2<F64>, bearing: Vec2<F64>) -> F64 {
  if bearing.dot(at) > 0.0 { bearing.cross(at).powi(2) } else { at.length_squared() }
}

// Says whether the origin is within reach of a side, somewhere between its ends.
fn is_beside(start: Vec2<F64>, end: Vec2<F64>) -> Bool {
  run = end - start
  start.dot(run) < 0.0 < end.dot(run)
    and start.cross(end).powi(2) <= reach * reach * run.length_squared()
}
