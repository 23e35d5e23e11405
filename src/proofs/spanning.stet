// Why a ray that meets a box meets any box around it, however the products round.

part of foliage

spec fn is_nested(outer_low: F64, low: F64, high: F64, outer_high: F64) -> Bool {
  -1e10 <= outer_low <= low <= high <= outer_high <= 1e10
}

proof fn scaling_keeps_the_nesting(
  outer_low: F64,
  low: F64,
  high: F64,
  outer_high: F64,
  factor: F64,
) {
  require is_nested(outer_low, low, high, outer_high), is_moderate(factor)

  claim min(outer_low * factor, outer_high * factor) <= min(low * factor, high * factor)
  claim max(outer_low * factor, outer_high * factor) >= max(low * factor, high * factor)

  if factor >= 0.0 {
    prove outer_low * factor <= low * factor <= high * factor <= outer_high * factor
  } else {
    prove outer_low * factor >= low * factor >= high * factor >= outer_high * factor
  }
}

pub proof fn a_larger_box_has_a_longer_span(
  course: Course,
  low: Vec3<F64>,
  high: Vec3<F64>,
  outer_low: Vec3<F64>,
  outer_high: Vec3<F64>,
) {
  require is_nested(outer_low.x, low.x, high.x, outer_high.x)
  require is_nested(outer_low.y, low.y, high.y, outer_high.y)
  require is_nested(outer_low.z, low.z, high.z, outer_high.z)

  claim course.span(outer_low, outer_high).0 <= course.span(low, high).0
  claim course.span(outer_low, outer_high).1 >= course.span(low, high).1

  scaling_keeps_the_nesting(outer_low.x, low.x, high.x, outer_high.x, course.steps_per_cube.x)
  scaling_keeps_the_nesting(outer_low.y, low.y, high.y, outer_high.y, course.steps_per_cube.y)
  scaling_keeps_the_nesting(outer_low.z, low.z, high.z, outer_high.z, course.steps_per_cube.z)
}
