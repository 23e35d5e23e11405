// Works out how much sun reaches some points. Buildings and wood cast their exact shadows. Leaves
// dim it by one of two rules, which are in twig_shade.stet and spot_shade.stet.

part proofs/sunlight

import parallel
import ./bounds { Bounds }
import ./buildings { Building, cast_buildings }
import ./geometry { Point, Solid, z_order }
import ./sky { Beam, Light, Sky, adding_a_share, total_hours }
import ./wood { Rod, Wood, any_hides }

// All that hides a sun outright.
pub type Scene { buildings: List<Building>, wood: Wood }

spec fn Scene.hides(self, at: Point, beam: Beam) -> Bool {
  @buildings.any(building => building.hides(at, beam)) or any_hides(@wood.rods, at, beam)
}

// The hours of the beams that no building or wood hides from a point.
spec fn hours_in_view(scene: Scene, at: Point, beams: [Beam]) -> F64 {
  last = beams.last() else return 0.0
  earlier = hours_in_view(scene, at, beams[..beams.size - 1])
  if scene.hides(at, last) { earlier } else { earlier + last.hours }
}

pub spec fn Scene.hours_in_view(self, at: Point, sky: Sky) -> F64 {
  hours_in_view(self, at, sky.beams)
}

// The scene's buildings are these solids, and no others.
pub spec fn Scene.has_just(self, solids: [Solid]) -> Bool {
  @buildings.size == solids.size
    and every at, solid in solids { @buildings[at].is_made_from(solid) }
}

pub spec fn Scene.rods(self) -> [Rod] { @wood.rods }

// `rods` has any wood that's to cast shade.
pub fn Scene.new(buildings: [Solid], take rods: List<Rod> = []) -> Scene {
  claim result.has_just(buildings)
  claim is_permutation(result.rods(), old rods)

  Scene { buildings: buildings.map(Building.new), wood: Wood(rods) }
}

// Some leaves, and a rule for how they shade a point.
pub trait LeafShade {
  // What the rule needs to know about a batch of points, whichever sun shines on it.
  type Batch

  batch_of(self, points: [Point], bounds: Bounds) -> Self.Batch

  // Sets each point's depth to the optical depth of the leaves that shade it from a beam.
  cast(self, batch: Self.Batch, beam: Beam, edit depths: [F64])
}

// Points are lit in batches of neighbours, each of which only looks at what could shade it.
const batch_size = 64

pub fn Scene.light_on(self, points: [Point], sky: Sky, leaves: any LeafShade) -> List<Light> {
  claim result.size == points.size

  // **Honest sun.**
  claim every at, light in result {
    0.0 <= light.hours <= @hours_in_view(points[at], sky) <= sky.hours()
  }

  var order = List.filled_by(points.size, at => at)

  // These bits are from about a metre up to about a kilometre.
  order.sort_by_int(at => z_order(points[at], 10, 20))
  batches = order.chunks(batch_size).list()
  lit = parallel.map(batches, batch => @light_on_batch(batch.map(at => points[at]), sky, leaves))

  proof batches_line_up(self, points, sky, batches, lit)
  prove identical(batches.flat_map(batch => batch), order)
  prove every point in points { 0.0 <= @hours_in_view(point, sky) <= sky.hours() } by {
    no_more_is_in_view_than_shines(self, point, sky.beams)
  }

  var lights = List.filled(points.size, Light {})
  for place, light in lit.flatten() {
    invariant every at, placed in lights { @allows(placed, points[at], sky.beams) }

    lights[order[place]] = light
  }

  lights
}

fn Scene.light_on_batch(self, batch: [Point], sky: Sky, leaves: any LeafShade) -> List<Light> {
  claim result.size == batch.size
  claim every at, light in result { @allows(light, batch[at], sky.beams) }

  bounds = Bounds.around(batch.map(point => point.vector()))
  for_leaves = leaves.batch_of(batch, bounds)
  var lights = List.filled(batch.size, Light {}), depths = List.filled(batch.size, 0.0)
  for done, beam in sky.beams {
    invariant every at, light in lights { @allows(light, batch[at], sky.beams[..done]) }

    leaves.cast(for_leaves, beam, edit depths)
    cast_buildings(@buildings, batch, bounds, beam, edit depths)
    for at, depth in depths {
      invariant every other, light in lights {
        @allows(light, batch[other], sky.beams[..if other < at { done + 1 } else { done }])
      }

      var share = share_through(depth)
      if share > 0.0 and @wood.blocks(batch[at], beam) { share = 0.0 }
      proof one_more_beam(self, lights[at], batch[at], sky.beams[..done + 1], share)
      lights[at].add(beam, share)
    }
  }

  lights
}

// Returns the share of a ray's light that gets through an optical depth, by Beer's law.
fn share_through(depth: F64) -> F64 {
  claim 0.0 <= result <= 1.0
  claim if depth == F64.infinity() { result == 0.0 }

  // A clear ray loses nothing, and needs no `exp`.
  if not depth > 0.0 { return 1.0 }

  // The prover knows no range for `exp`, so the limits that it already keeps to are spelled out.
  share = (-depth).exp()
  if share > 0.0 { min(share, 1.0) } else { 0.0 }
}
