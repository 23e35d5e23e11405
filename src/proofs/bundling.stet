// Why skipping the bundles that a ray misses loses no rod's shadow.

part of light

spec fn Bounds.holds_all(self, rods: [Rod]) -> Bool {
  every rod in rods { @holds(rod.bounds()) }
}

spec fn Bundle.covers(self, rods: [Rod]) -> Bool {
  @bounds.is_in_range()
    and @bounds.holds_all(rods)
    and if @halves.size == 2 {
      @halves[0].covers(rods[..rods.size / 2]) and @halves[1].covers(rods[rods.size / 2..])
    }
}

proof fn a_larger_box_shades_too(inner: Bounds, outer: Bounds, shaded: Bounds, course: Course) {
  require shaded.is_in_range(), outer.is_in_range(), outer.holds(inner)

  claim if inner.may_shade(shaded, course) { outer.may_shade(shaded, course) }

  near = Bounds { low: inner.low - shaded.high, high: inner.high - shaded.low }
  wide = Bounds { low: outer.low - shaded.high, high: outer.high - shaded.low }
  prove wide.holds(near)
  a_larger_box_has_a_longer_span(course, near.low, near.high, wide.low, wide.high)
}

proof fn a_box_round_rods_loses_no_shadow(bounds: Bounds, rods: [Rod], at: Point, beam: Beam) {
  require bounds.is_in_range(), bounds.holds_all(rods)

  claim every rod in rods {
    if rod.hides(at, beam) {
      bounds.may_shade(box_at(at.vector()), beam.course) and rod.blocks(at, beam.towards)
    }
  } by {
    prove is_on_the_map(at.vector())
    prove box_at(at.vector()).is_in_range()
    a_larger_box_shades_too(rod.bounds(), bounds, box_at(at.vector()), beam.course)
  }
}
