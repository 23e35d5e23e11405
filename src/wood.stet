// The shadows of living wood. They're exact, and owe nothing to the grid of cubes.

part proofs/bundling

import vectors { Vec3 }
import ./bounds { Bounds, a_larger_box_shades_too, box_at, is_on_the_map }
import ./geometry { Point, z_order }
import ./sky { Beam }

// A branch would have to carry more wood than memory can hold to come near this. It keeps a rod's
// box on the map.
pub type Radius = F64 where 0.0 <= it <= 1e8

// A living branch, which fills all that's within its radius of its centre line, ends included.
pub data Rod { start: Point, end: Point, radius: Radius }

// The ray from a point goes through the rod's box, and through the rod. Whether these two tests
// match the real geometry is only tested.
spec fn Rod.hides(self, at: Point, beam: Beam) -> Bool {
  opaque

  @bounds().may_shade(box_at(at.vector()), beam.course) and @blocks(at, beam.towards)
}

pub spec fn any_hides(rods: [Rod], at: Point, beam: Beam) -> Bool {
  rods.any(rod => rod.hides(at, beam))
}

// Says whether a ray comes closer to the centre line than the radius. `towards` has to be of unit
// length.
fn Rod.blocks(self, from: Point, towards: Vec3<F64>) -> Bool {
  (start, run) = (@start.vector() - from.vector(), @end.vector() - @start.vector())

  // They're closest either where the ray starts, or where they look closest from along the ray.
  by_the_start = start + run * nearest_share(start, run)
  further_on = start + run * nearest_share(start.cross(towards), run.cross(towards))
  min(distance_from_ray(by_the_start, towards), distance_from_ray(further_on, towards)) < @radius
}

// Returns how far along a line is nearest to the origin, from 0 at its start to 1 at its end.
fn nearest_share(start: Vec3<F64>, run: Vec3<F64>) -> F64 {
  if run.length_squared() == 0.0 { return 0.0 }
  (-start.dot(run) / run.length_squared()).clamp(0.0, 1.0)
}

// The ray starts at the origin.
fn distance_from_ray(at: Vec3<F64>, towards: Vec3<F64>) -> F64 {
  if at.dot(towards) > 0.0 { at.cross(towards).length() } else { at.length() }
}

// A scene's rods, in nested boxes, so that a ray only looks at those that it passes near. They're
// sorted so that neighbours in the list are mostly neighbours on the site.
pub type Wood { pub readonly rods: List<Rod>, bundle: Bundle? }
  claim if @bundle is some(bundle) { bundle.covers(@rods) } else { @rods.is_empty() }

// A box round a run of rods. A long run has a bundle for each of its halves, and a short one has
// none.
type Bundle { bounds: Bounds, halves: List<Bundle> }

const max_short_run = 4

pub fn Wood.new(take rods: List<Rod>) -> Wood {
  claim is_permutation(result.rods, old rods)

  if rods.is_empty() { return Wood { rods, bundle: none } }

  // Twigs can be 10 mm apart, and a site some kilometres across.
  rods.sort_by_int(rod => z_order(rod.end, 4, 24))
  bundle = Bundle(rods)
  Wood { rods, bundle }
}

pub fn Wood.blocks(self, from: Point, beam: Beam) -> Bool {
  claim if any_hides(@rods, from, beam) { result }

  @bundle is some(bundle) and bundle.blocks(@rods, from, beam)
}

fn Bundle.new(rods: [Rod]) -> Bundle {
  require not rods.is_empty()

  claim result.covers(rods)

  if rods.size <= max_short_run {
    var bounds = rods[0].bounds()
    for done, rod in rods {
      invariant bounds.is_in_range() and holds_all(bounds, rods[..done])

      bounds = bounds.joined(rod.bounds())
    }

    return Bundle { bounds, halves: [] }
  }

  (first, second) = (Bundle(rods[..rods.size / 2]), Bundle(rods[rods.size / 2..]))
  Bundle { bounds: first.bounds.joined(second.bounds), halves: [first, second] }
}

// `rods` is the run that the bundle was made from.
fn Bundle.blocks(self, rods: [Rod], from: Point, beam: Beam) -> Bool {
  proved require @covers(rods)

  claim if any_hides(rods, from, beam) { result }

  proof a_box_round_rods_loses_no_shadow(@bounds, rods, from, beam)
  if not @bounds.may_shade(box_at(from.vector()), beam.course) { return false }
  [first, second] = @halves else return rods.any(rod => rod.blocks(from, beam.towards))
  first.blocks(rods[..rods.size / 2], from, beam)
    or second.blocks(rods[rods.size / 2..], from, beam)
}

fn Rod.bounds(self) -> Bounds {
  claim result.is_in_range()

  (start, end) = (@start.vector(), @end.vector())
  margin = Vec3 { x: @radius, y: @radius, z: @radius }
  Bounds { low: start.min(end) - margin, high: start.max(end) + margin }
}
