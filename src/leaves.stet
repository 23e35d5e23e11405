// Puts one tree's leaves in their grid of cubes.

import ./bounds { Bounds }
import ./foliage { Clump, Foliage }
import ./geometry { Point }

// Some square metres of leaf, which are taken to be at one point.
pub data Leaves { at: Point, leaf_area: F64 }

// `bounds` is the box round the grid.
pub data LeafyCrown { bounds: Bounds, foliage: Foliage }

// Returns none if there are no leaves. The grid also covers the points in `bare`.
pub fn LeafyCrown.new(leaves: [Leaves], cube_size: F64, bare: [Point] = []) -> LeafyCrown? {
  clumps = leaves.map(leaf => clump_of(leaf, cube_size))
  foliage = try Foliage(clumps, bare.map(at => at.vector() / cube_size))
  LeafyCrown { bounds: Bounds.around([foliage.low * cube_size, foliage.high * cube_size]), foliage }
}

// Leaves face every way, so on average each casts a shadow of half its area.
fn clump_of(leaves: Leaves, cube_size: F64) -> Clump {
  face_area = (cube_size / 1000.0).powi(2)
  Clump { at: leaves.at.vector() / cube_size, opacity: 0.5 * leaves.leaf_area / face_area }
}
