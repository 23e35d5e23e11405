// Why skipping the buildings that can't shade a batch's box takes no shadow from any point in it.

part of buildings

proof fn culling_loses_no_shadow(building: Building, batch: [Point], bounds: Bounds, beam: Beam) {
  require bounds.is_in_range(), every point in batch { bounds.surrounds(point.vector()) }

  claim every point in batch {
    if building.hides(point, beam) {
      building.bounds.may_shade(bounds, beam.course) and building.blocks(point, beam.towards)
    }
  } by {
    a_larger_box_is_shaded_too(building.bounds, box_at(point.vector()), bounds, beam.course)
  }
}
