// The shadows of buildings. They're exact, and owe nothing to the grid of cubes.

part proofs/culling

import vectors { Vec3 }
import ./bounds { Bounds, a_larger_box_is_shaded_too, box_at }
import ./geometry { Face, Point, Solid }
import ./sky { Beam }

pub type Building { bounds: Bounds, faces: List<Face> }
  claim @bounds.is_in_range()

// The ray from a point goes through the building's box, and through the building. Whether these two
// tests match the real geometry is only tested.
pub spec fn Building.hides(self, at: Point, beam: Beam) -> Bool {
  opaque

  @bounds.may_shade(box_at(at.vector()), beam.course) and @blocks(at, beam.towards)
}

pub spec fn Building.is_made_from(self, solid: Solid) -> Bool {
  block = solid.block
  @faces.size == solid.face_count()
    and (every index, face in @faces { face == solid.face(index) })
    and every corner in block.footprint {
      @bounds.surrounds(corner.at_height(block.bottom))
        and @bounds.surrounds(corner.at_height(block.top))
    }
}

pub fn Building.new(solid: Solid) -> Building {
  claim result.is_made_from(solid)

  block = solid.block
  floor = block.footprint.map(corner => corner.at_height(block.bottom))
  roof = block.footprint.map(corner => corner.at_height(block.top))
  Building {
    bounds: Bounds.around(floor + roof),
    faces: List.filled_by(solid.face_count(), index => solid.face(index)),
  }
}

pub spec fn are_cast(buildings: [Building], batch: [Point], beam: Beam, depths: [F64]) -> Bool {
  depths.size == batch.size and every at, point in batch {
    if buildings.any(building => building.hides(point, beam)) { depths[at] == F64.infinity() }
  }
}

// Makes the depth infinite for each point that's in a building's shadow.
internal fn cast_buildings(
  buildings: [Building],
  batch: [Point],
  bounds: Bounds,
  beam: Beam,
  edit depths: [F64],
) {
  proved require depths.size == batch.size, bounds.is_in_range()
  proved require every point in batch { bounds.surrounds(point.vector()) }

  claim are_cast(buildings, batch, beam, depths)

  for done, building in buildings {
    // A later building never takes an earlier one's shadow away.
    invariant are_cast(buildings[..done], batch, beam, depths)

    proof culling_loses_no_shadow(building, batch, bounds, beam)
    if not building.bounds.may_shade(bounds, beam.course) { continue }
    for at, point in batch {
      if building.blocks(point, beam.towards) { depths[at] = F64.infinity() }
    }
  }
}

// A ray that only leaves the surface isn't blocked, so a point on a roof or a wall can be lit. One
// that runs along a wall is, so no light gets between two blocks that touch.
fn Building.blocks(self, from: Point, towards: Vec3<F64>) -> Bool {
  var enters = 0.0, leaves = F64.infinity()
  for face in @faces {
    inward = Vec3 { x: F64(face.x), y: F64(face.y), z: F64(face.z) }
    (depth, rate) = (inward.dot(from.vector() - face.through.vector()), inward.dot(towards))
    if depth < 0.0 and rate <= 0.0 { return false }
    if rate > 0.0 { enters = max(enters, -depth / rate) }
    if rate < 0.0 { leaves = min(leaves, -depth / rate) }
  }

  enters < leaves
}
