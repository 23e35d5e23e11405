// Works out how much sun gets past buildings, wood and leaves. Buildings and wood cast their exact
// shadows, and leaves cast theirs through a grid of cubes.

part wood, proofs/bundling, proofs/culling, proofs/sunlight

import parallel
import vectors { Vec3 }
import ./bounds {
  Bounds, a_larger_box_is_shaded_too, a_larger_box_shades_too, box_at, is_on_the_map,
}
import ./foliage { Clump, Course, Foliage }
import ./geometry { Face, Millimetres, Point, Solid }
import ./outline { Outline }
import ./sky { Beam, Light, Sky, adding_a_share, total_hours }

// Some square metres of leaf, which are taken to be at one point.
pub data Leaves { at: Point, leaf_area: F64 }

// All that casts a shadow.
pub type Scene { cube_size: F64, buildings: List<Building>, crowns: List<LeafyCrown>, wood: Wood }

type Building { bounds: Bounds, faces: List<Face> }
  claim @bounds.is_in_range()

// `tree` is its place among all the trees, including those that have no leaves.
type LeafyCrown { tree: Size, bounds: Bounds, foliage: Foliage, outline: Outline }

// Optical depth is in proportion to leaf area, so one grid serves for any share in leaf.
fn LeafyCrown.share_in_leaf(self, in_leaf: [F64]?) -> F64 {
  if in_leaf is some(shares) { shares[@tree] } else { 1.0 }
}

// Returns the optical depth of the leaves that may shade a spot. `from` is the spot, in cubes.
fn LeafyCrown.depth_at_spot(self, spot: Point, from: Vec3<F64>, beam: Beam) -> F64 {
  // The outline's quick test saves a walk, and an empty walk saves its full test.
  if @outline.is_far(spot.vector().xy(), beam.bearing) { return 0.0 }
  depth = @foliage.opacity_above(from) * beam.course.layer_length
    + @foliage.higher_depth_beyond(from, beam.course)
  if depth > 0.0 and @outline.is_near(spot.vector().xy(), beam.bearing) { depth } else { 0.0 }
}

// The ray from a point goes through the building's box, and through the building. Whether these two
// tests match the real geometry is only tested.
spec fn Building.hides(self, at: Point, beam: Beam) -> Bool {
  opaque

  @bounds.may_shade(box_at(at.vector()), beam.course) and @blocks(at, beam.towards)
}

spec fn Scene.hides(self, at: Point, beam: Beam) -> Bool {
  @buildings.any(building => building.hides(at, beam)) or any_hides(@wood.rods, at, beam)
}

// The hours of the beams that no building or wood hides from a point.
spec fn hours_in_view(scene: Scene, at: Point, beams: [Beam]) -> F64 {
  last = beams.last() else return 0.0
  earlier = hours_in_view(scene, at, beams[..beams.size - 1])
  if scene.hides(at, last) { earlier } else { earlier + last.hours }
}

pub spec fn Scene.hours_in_view(self, at: Point, sky: Sky) -> F64 {
  hours_in_view(self, at, sky.beams)
}

// The scene's buildings are these solids, and no others.
pub spec fn Scene.has_just(self, solids: [Solid]) -> Bool {
  @buildings.size == solids.size
    and every at, solid in solids { @buildings[at].is_made_from(solid) }
}

pub spec fn Scene.rods(self) -> [Rod] { @wood.rods }

spec fn Building.is_made_from(self, solid: Solid) -> Bool {
  block = solid.block
  @faces.size == solid.face_count()
    and (every index, face in @faces { face == solid.face(index) })
    and every corner in block.footprint {
      @bounds.surrounds(corner.at_height(block.bottom))
        and @bounds.surrounds(corner.at_height(block.top))
    }
}

// `trees` has a list of leaves for each tree, and `rods` has any wood that's to cast shade.
pub fn Scene.new(
  cube_size: Millimetres,
  buildings: [Solid],
  trees: [List<Leaves>],
  take rods: List<Rod> = [],
) -> Scene {
  claim result.has_just(buildings)
  claim is_permutation(result.rods(), old rods)

  side = F64(cube_size)
  found = parallel.filled_by(trees.size, tree => crown_of(tree, trees[tree], side))
  var crowns = List<LeafyCrown>()
  for crown in take found { crowns.push(take crown else continue) }
  Scene { cube_size: side, buildings: buildings.map(building_of), crowns, wood: Wood(rods) }
}

// Returns none if there are no leaves.
fn crown_of(tree: Size, leaves: [Leaves], cube_size: F64) -> LeafyCrown? {
  foliage = try Foliage(leaves.map(leaf => clump_of(leaf, cube_size)))
  leafy = leaves.filter(leaf => leaf.leaf_area > 0.0)
  outline = try Outline.around(leafy.map(leaf => leaf.at.vector().xy()))
  bounds = Bounds.around([foliage.low * cube_size, foliage.high * cube_size])
  LeafyCrown { tree, bounds, foliage, outline }
}

// Leaves face every way, so on average each casts a shadow of half its area.
fn clump_of(leaves: Leaves, cube_size: F64) -> Clump {
  face_area = (cube_size / 1000.0).powi(2)
  Clump { at: leaves.at.vector() / cube_size, opacity: 0.5 * leaves.leaf_area / face_area }
}

fn building_of(solid: Solid) -> Building {
  claim result.is_made_from(solid)

  block = solid.block
  floor = block.footprint.map(corner => corner.at_height(block.bottom))
  roof = block.footprint.map(corner => corner.at_height(block.top))
  Building {
    bounds: Bounds.around(floor + roof),
    faces: List.filled_by(solid.face_count(), index => solid.face(index)),
  }
}

// Points are lit in batches of neighbours, each of which only looks at what could shade it.
const batch_size = 64

// What the light falls on. To a twig, the leaves of any other cube fill that cube. A spot is only
// shaded by those that are higher than it, and only if its ray comes near their tree's outline.
pub type Target = twigs | spots

// `in_leaf` has each tree's share in leaf. Without it, they're all in full leaf.
pub fn Scene.light_on(
  self,
  target: Target,
  points: [Point],
  sky: Sky,
  in_leaf: [F64]? = none,
) -> List<Light> {
  claim result.size == points.size

  // **Honest sun.**
  claim every at, light in result {
    0.0 <= light.hours <= @hours_in_view(points[at], sky) <= sky.hours()
  }

  var order = List.filled_by(points.size, at => at)

  // These bits are from about a metre up to about a kilometre.
  order.sort_by_int(at => z_order(points[at], 10, 20))
  batches = order.chunks(batch_size).list()
  lit = parallel.map(batches, batch => {
    @light_on_batch(target, batch.map(at => points[at]), sky, in_leaf)
  })

  proof batches_line_up(self, points, sky, batches, lit)
  prove identical(batches.flat_map(batch => batch), order)
  prove every point in points { 0.0 <= @hours_in_view(point, sky) <= sky.hours() } by {
    no_more_is_in_view_than_shines(self, point, sky.beams)
  }

  var lights = List.filled(points.size, Light {})
  for place, light in lit.flatten() {
    invariant every at, placed in lights { @allows(placed, points[at], sky.beams) }

    lights[order[place]] = light
  }

  lights
}

// Interleaves a range of the bits of a point's coordinates, so that points which sort together are
// mostly near each other.
fn z_order(point: Point, from_bit: Int, to_bit: Int) -> Int {
  var key = 0
  for bit in reverse from_bit..to_bit {
    for part in [point.z, point.y, point.x] { key = key * 2 + ((part >> bit) & 1) }
  }

  key
}

fn Scene.light_on_batch(
  self,
  target: Target,
  batch: [Point],
  sky: Sky,
  in_leaf: [F64]?,
) -> List<Light> {
  claim result.size == batch.size
  claim every at, light in result { @allows(light, batch[at], sky.beams) }

  bounds = Bounds.around(batch.map(point => point.vector()))
  in_cubes = batch.map(point => point.vector() / @cube_size)

  // Whether a spot's own cube shades it depends on the ray, so that's left to `depth_at_spot`.
  above = match target {
    :twigs => @opacities_above(in_cubes, bounds, in_leaf)
    :spots => List.filled(batch.size, 0.0)
  }

  var lights = List.filled(batch.size, Light {}), depths = List.filled(batch.size, 0.0)
  for done, beam in sky.beams {
    invariant every at, light in lights { @allows(light, batch[at], sky.beams[..done]) }

    for at, opacity in above { depths[at] = opacity * beam.course.layer_length }
    for crown in @crowns {
      if not crown.bounds.may_shade(bounds, beam.course) { continue }
      leafiness = crown.share_in_leaf(in_leaf)
      for at, from in in_cubes {
        depths[at] += leafiness * match target {
          :twigs => crown.foliage.depth_beyond(from, beam.course)
          :spots => crown.depth_at_spot(batch[at], from, beam)
        }
      }
    }

    @cast_buildings(batch, bounds, beam, edit depths)
    for at, depth in depths {
      invariant every other, light in lights {
        @allows(light, batch[other], sky.beams[..if other < at { done + 1 } else { done }])
      }

      var share = share_through(depth)
      if share > 0.0 and @wood.blocks(batch[at], beam) { share = 0.0 }
      proof one_more_beam(self, lights[at], batch[at], sky.beams[..done + 1], share)
      lights[at].add(beam, share)
    }
  }

  lights
}

// Returns the opacity that's above each point in its own cube, which is the same for every sun.
fn Scene.opacities_above(
  self,
  in_cubes: [Vec3<F64>],
  bounds: Bounds,
  in_leaf: [F64]?,
) -> List<F64> {
  var above = List.filled(in_cubes.size, 0.0)
  for crown in @crowns {
    if not crown.bounds.may_shade(bounds, straight_up) { continue }
    leafiness = crown.share_in_leaf(in_leaf)
    for at, from in in_cubes { above[at] += leafiness * crown.foliage.opacity_above(from) }
  }

  above
}

const straight_up = Course(Vec3 { x: 0.0, y: 0.0, z: 1.0 })

// Makes the depth infinite for each point that's in a building's shadow.
fn Scene.cast_buildings(self, batch: [Point], bounds: Bounds, beam: Beam, edit depths: [F64]) {
  proved require depths.size == batch.size, bounds.is_in_range()
  proved require every point in batch { bounds.surrounds(point.vector()) }

  claim are_cast(@buildings, batch, beam, depths)

  for done, building in @buildings {
    // A later building never takes an earlier one's shadow away.
    invariant are_cast(@buildings[..done], batch, beam, depths)

    proof culling_loses_no_shadow(building, batch, bounds, beam)
    if not building.bounds.may_shade(bounds, beam.course) { continue }
    for at, point in batch {
      if building.blocks(point, beam.towards) { depths[at] = F64.infinity() }
    }
  }
}

// Returns the share of a ray's light that gets through an optical depth, by Beer's law.
fn share_through(depth: F64) -> F64 {
  claim 0.0 <= result <= 1.0
  claim if depth == F64.infinity() { result == 0.0 }

  // A clear ray loses nothing, and needs no `exp`.
  if not depth > 0.0 { return 1.0 }

  // The prover knows no range for `exp`, so the limits that it already keeps to are spelled out.
  share = (-depth).exp()
  if share > 0.0 { min(share, 1.0) } else { 0.0 }
}

// A ray that only leaves the surface isn't blocked, so a point on a roof or a wall can be lit. One
// that runs along a wall is, so no light gets between two blocks that touch.
fn Building.blocks(self, from: Point, towards: Vec3<F64>) -> Bool {
  var enters = 0.0, leaves = F64.infinity()
  for face in @faces {
    inward = Vec3 { x: F64(face.x), y: F64(face.y), z: F64(face.z) }
    (depth, rate) = (inward.dot(from.vector() - face.through.vector()), inward.dot(towards))
    if depth < 0.0 and rate <= 0.0 { return false }
    if rate > 0.0 { enters = max(enters, -depth / rate) }
    if rate < 0.0 { leaves = min(leaves, -depth / rate) }
  }

  enters < leaves
}
