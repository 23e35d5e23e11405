// Why skipping the buildings that can't shade a batch's box takes no shadow from any point in it.

part of light

// This has room for any Point, and keeps the arithmetic on boxes finite.
spec fn is_on_the_map(at: Vec3<F64>) -> Bool {
  -3e9 <= at.x <= 3e9 and -3e9 <= at.y <= 3e9 and -3e9 <= at.z <= 3e9
}

spec fn Bounds.is_in_range(self) -> Bool {
  Bounds { low: Vec3 { x: -4e9, y: -4e9, z: -4e9 }, high: Vec3 { x: 4e9, y: 4e9, z: 4e9 } }.holds(
    self
  )
}

spec fn Bounds.holds(self, inner: Bounds) -> Bool {
  @low.x <= inner.low.x <= inner.high.x <= @high.x
    and @low.y <= inner.low.y <= inner.high.y <= @high.y
    and @low.z <= inner.low.z <= inner.high.z <= @high.z
}

spec fn Bounds.surrounds(self, point: Vec3<F64>) -> Bool { @holds(box_at(point)) }

spec fn are_cast(buildings: [Building], batch: [Point], beam: Beam, depths: [F64]) -> Bool {
  depths.size == batch.size and every at, point in batch {
    if buildings.any(building => building.hides(point, beam)) { depths[at] == F64.infinity() }
  }
}

proof fn a_larger_box_is_shaded_too(caster: Bounds, inner: Bounds, outer: Bounds, course: Course) {
  require caster.is_in_range(), outer.is_in_range(), outer.holds(inner)

  claim if caster.may_shade(inner, course) { caster.may_shade(outer, course) }

  near = Bounds { low: caster.low - inner.high, high: caster.high - inner.low }
  wide = Bounds { low: caster.low - outer.high, high: caster.high - outer.low }
  prove wide.holds(near)
  a_larger_box_has_a_longer_span(course, near.low, near.high, wide.low, wide.high)
}

proof fn culling_loses_no_shadow(building: Building, batch: [Point], bounds: Bounds, beam: Beam) {
  require bounds.is_in_range(), every point in batch { bounds.surrounds(point.vector()) }

  claim every point in batch {
    if building.hides(point, beam) {
      building.bounds.may_shade(bounds, beam.course) and building.blocks(point, beam.towards)
    }
  } by {
    a_larger_box_is_shaded_too(building.bounds, box_at(point.vector()), bounds, beam.course)
  }
}
