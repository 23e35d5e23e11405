// Why making either box larger never takes a shadow away.

part of bounds

pub proof fn a_larger_box_is_shaded_too(
  caster: Bounds,
  inner: Bounds,
  outer: Bounds,
  course: Course,
) {
  require caster.is_in_range(), outer.is_in_range(), outer.holds(inner)

  claim if caster.may_shade(inner, course) { caster.may_shade(outer, course) }

  near = Bounds { low: caster.low - inner.high, high: caster.high - inner.low }
  wide = Bounds { low: caster.low - outer.high, high: caster.high - outer.low }
  prove wide.holds(near)
  a_larger_box_has_a_longer_span(course, near.low, near.high, wide.low, wide.high)
}

pub proof fn a_larger_box_shades_too(inner: Bounds, outer: Bounds, shaded: Bounds, course: Course) {
  require shaded.is_in_range(), outer.is_in_range(), outer.holds(inner)

  claim if inner.may_shade(shaded, course) { outer.may_shade(shaded, course) }

  near = Bounds { low: inner.low - shaded.high, high: inner.high - shaded.low }
  wide = Bounds { low: outer.low - shaded.high, high: outer.high - shaded.low }
  prove wide.holds(near)
  a_larger_box_has_a_longer_span(course, near.low, near.high, wide.low, wide.high)
}
