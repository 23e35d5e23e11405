// Works out how much sun reaches some points. Buildings and wood cast their exact shadows. Leaves
// dim it by one of two rules, which are in twig_shade.stet and spot_shade.stet.

part wood, proofs/bundling, proofs/culling, proofs/sunlight

import parallel
import vectors { Vec3 }
import ./bounds {
  Bounds, a_larger_box_is_shaded_too, a_larger_box_shades_too, box_at, is_on_the_map,
}
import ./geometry { Face, Point, Solid }
import ./sky { Beam, Light, Sky, adding_a_share, total_hours }

// All that hides a sun outright.
pub type Scene { buildings: List<Building>, wood: Wood }

type Building { bounds: Bounds, faces: List<Face> }
  claim @bounds.is_in_range()

// The ray from a point goes through the building's box, and through the building. Whether these two
// tests match the real geometry is only tested.
spec fn Building.hides(self, at: Point, beam: Beam) -> Bool {
  opaque

  @bounds.may_shade(box_at(at.vector()), beam.course) and @blocks(at, beam.towards)
}

spec fn Scene.hides(self, at: Point, beam: Beam) -> Bool {
  @buildings.any(building => building.hides(at, beam)) or any_hides(@wood.rods, at, beam)
}

// The hours of the beams that no building or wood hides from a point.
spec fn hours_in_view(scene: Scene, at: Point, beams: [Beam]) -> F64 {
  last = beams.last() else return 0.0
  earlier = hours_in_view(scene, at, beams[..beams.size - 1])
  if scene.hides(at, last) { earlier } else { earlier + last.hours }
}

pub spec fn Scene.hours_in_view(self, at: Point, sky: Sky) -> F64 {
  hours_in_view(self, at, sky.beams)
}

// The scene's buildings are these solids, and no others.
pub spec fn Scene.has_just(self, solids: [Solid]) -> Bool {
  @buildings.size == solids.size
    and every at, solid in solids { @buildings[at].is_made_from(solid) }
}

pub spec fn Scene.rods(self) -> [Rod] { @wood.rods }

spec fn Building.is_made_from(self, solid: Solid) -> Bool {
  block = solid.block
  @faces.size == solid.face_count()
    and (every index, face in @faces { face == solid.face(index) })
    and every corner in block.footprint {
      @bounds.surrounds(corner.at_height(block.bottom))
        and @bounds.surrounds(corner.at_height(block.top))
    }
}

// `rods` has any wood that's to cast shade.
pub fn Scene.new(buildings: [Solid], take rods: List<Rod> = []) -> Scene {
  claim result.has_just(buildings)
  claim is_permutation(result.rods(), old rods)

  Scene { buildings: buildings.map(building_of), wood: Wood(rods) }
}

fn building_of(solid: Solid) -> Building {
  claim result.is_made_from(solid)

  block = solid.block
  floor = block.footprint.map(corner => corner.at_height(block.bottom))
  roof = block.footprint.map(corner => corner.at_height(block.top))
  Building {
    bounds: Bounds.around(floor + roof),
    faces: List.filled_by(solid.face_count(), index => solid.face(index)),
  }
}

// Points are lit in batches of neighbours, each of which only looks at what could shade it.
const batch_size = 64

// Some leaves, and a rule for how they shade a point.
pub trait LeafShade {
  // What the rule needs to know about a batch of points, whichever sun shines on it.
  type Batch

  batch_of(self, points: [Point], bounds: Bounds) -> Self.Batch

  // Sets each point's depth to the optical depth of the leaves that shade it from a beam.
  cast(self, batch: Self.Batch, beam: Beam, edit depths: [F64])
}

pub fn Scene.light_on(self, points: [Point], sky: Sky, leaves: any LeafShade) -> List<Light> {
  claim result.size == points.size

  // **Honest sun.**
  claim every at, light in result {
    0.0 <= light.hours <= @hours_in_view(points[at], sky) <= sky.hours()
  }

  var order = List.filled_by(points.size, at => at)

  // These bits are from about a metre up to about a kilometre.
  order.sort_by_int(at => z_order(points[at], 10, 20))
  batches = order.chunks(batch_size).list()
  lit = parallel.map(batches, batch => @light_on_batch(batch.map(at => points[at]), sky, leaves))

  proof batches_line_up(self, points, sky, batches, lit)
  prove identical(batches.flat_map(batch => batch), order)
  prove every point in points { 0.0 <= @hours_in_view(point, sky) <= sky.hours() } by {
    no_more_is_in_view_than_shines(self, point, sky.beams)
  }

  var lights = List.filled(points.size, Light {})
  for place, light in lit.flatten() {
    invariant every at, placed in lights { @allows(placed, points[at], sky.beams) }

    lights[order[place]] = light
  }

  lights
}

// Interleaves a range of the bits of a point's coordinates, so that points which sort together are
// mostly near each other.
fn z_order(point: Point, from_bit: Int, to_bit: Int) -> Int {
  var key = 0
  for bit in reverse from_bit..to_bit {
    for part in [point.z, point.y, point.x] { key = key * 2 + ((part >> bit) & 1) }
  }

  key
}

fn Scene.light_on_batch(self, batch: [Point], sky: Sky, leaves: any LeafShade) -> List<Light> {
  claim result.size == batch.size
  claim every at, light in result { @allows(light, batch[at], sky.beams) }

  bounds = Bounds.around(batch.map(point => point.vector()))
  for_leaves = leaves.batch_of(batch, bounds)
  var lights = List.filled(batch.size, Light {}), depths = List.filled(batch.size, 0.0)
  for done, beam in sky.beams {
    invariant every at, light in lights { @allows(light, batch[at], sky.beams[..done]) }

    leaves.cast(for_leaves, beam, edit depths)
    @cast_buildings(batch, bounds, beam, edit depths)
    for at, depth in depths {
      invariant every other, light in lights {
        @allows(light, batch[other], sky.beams[..if other < at { done + 1 } else { done }])
      }

      var share = share_through(depth)
      if share > 0.0 and @wood.blocks(batch[at], beam) { share = 0.0 }
      proof one_more_beam(self, lights[at], batch[at], sky.beams[..done + 1], share)
      lights[at].add(beam, share)
    }
  }

  lights
}

// Makes the depth infinite for each point that's in a building's shadow.
fn Scene.cast_buildings(self, batch: [Point], bounds: Bounds, beam: Beam, edit depths: [F64]) {
  proved require depths.size == batch.size, bounds.is_in_range()
  proved require every point in batch { bounds.surrounds(point.vector()) }

  claim are_cast(@buildings, batch, beam, depths)

  for done, building in @buildings {
    // A later building never takes an earlier one's shadow away.
    invariant are_cast(@buildings[..done], batch, beam, depths)

    proof culling_loses_no_shadow(building, batch, bounds, beam)
    if not building.bounds.may_shade(bounds, beam.course) { continue }
    for at, point in batch {
      if building.blocks(point, beam.towards) { depths[at] = F64.infinity() }
    }
  }
}

// Returns the share of a ray's light that gets through an optical depth, by Beer's law.
fn share_through(depth: F64) -> F64 {
  claim 0.0 <= result <= 1.0
  claim if depth == F64.infinity() { result == 0.0 }

  // A clear ray loses nothing, and needs no `exp`.
  if not depth > 0.0 { return 1.0 }

  // The prover knows no range for `exp`, so the limits that it already keeps to are spelled out.
  share = (-depth).exp()
  if share > 0.0 { min(share, 1.0) } else { 0.0 }
}

// A ray that only leaves the surface isn't blocked, so a point on a roof or a wall can be lit. One
// that runs along a wall is, so no light gets between two blocks that touch.
fn Building.blocks(self, from: Point, towards: Vec3<F64>) -> Bool {
  var enters = 0.0, leaves = F64.infinity()
  for face in @faces {
    inward = Vec3 { x: F64(face.x), y: F64(face.y), z: F64(face.z) }
    (depth, rate) = (inward.dot(from.vector() - face.through.vector()), inward.dot(towards))
    if depth < 0.0 and rate <= 0.0 { return false }
    if rate > 0.0 { enters = max(enters, -depth / rate) }
    if rate < 0.0 { leaves = min(leaves, -depth / rate) }
  }

  enters < leaves
}
