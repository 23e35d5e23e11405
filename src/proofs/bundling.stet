// Why skipping the bundles that a ray misses loses no rod's shadow.

part of wood

spec fn holds_all(bounds: Bounds, rods: [Rod]) -> Bool {
  every rod in rods { bounds.holds(rod.bounds()) }
}

spec fn Bundle.covers(self, rods: [Rod]) -> Bool {
  @bounds.is_in_range()
    and holds_all(@bounds, rods)
    and if @halves.size == 2 {
      @halves[0].covers(rods[..rods.size / 2]) and @halves[1].covers(rods[rods.size / 2..])
    }
}

proof fn a_box_round_rods_loses_no_shadow(bounds: Bounds, rods: [Rod], at: Point, beam: Beam) {
  require bounds.is_in_range(), holds_all(bounds, rods)

  claim every rod in rods {
    if rod.hides(at, beam) {
      bounds.may_shade(box_at(at.vector()), beam.course) and rod.blocks(at, beam.towards)
    }
  } by {
    prove is_on_the_map(at.vector())
    prove box_at(at.vector()).is_in_range()
    a_larger_box_shades_too(rod.bounds(), bounds, box_at(at.vector()), beam.course)
  }
}
