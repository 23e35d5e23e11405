// How leaves shade a spot, which is what a caller asks about. Only the leaves that are higher than
// the spot count, and only if its ray comes near their tree's outline. Each tree has its own share
// in leaf.

import parallel
import vectors { Vec3 }
import ./bounds { Bounds }
import ./geometry { Millimetres, Point }
import ./leaves { LeafyCrown, Leaves }
import ./light { LeafShade }
import ./outline { Outline }
import ./sky { Beam }

// One tree's leaves, and the places where it has lost some to a cut since its last season.
pub data Canopy { leaves: List<Leaves>, cut_off: List<Point> = [] }

// The crowns of the trees that have leaves. Optical depth is in proportion to leaf area, so these
// serve for any day of the year.
pub type SpotCrowns { cube_size: F64, outlined: List<OutlinedCrown> }

// `tree` is its place among all the trees, including those that have no leaves.
type OutlinedCrown { tree: Size, crown: LeafyCrown, outline: Outline }

pub fn SpotCrowns.new(cube_size: Millimetres, trees: [Canopy]) -> SpotCrowns {
  side = F64(cube_size)
  found = parallel.filled_by(trees.size, tree => OutlinedCrown(tree, trees[tree], side))
  var outlined = List<OutlinedCrown>()
  for crown in take found { outlined.push(take crown else continue) }
  SpotCrowns { cube_size: side, outlined }
}

// Returns none if there are no leaves.
fn OutlinedCrown.new(tree: Size, canopy: Canopy, cube_size: F64) -> OutlinedCrown? {
  // A cut draws the outline in at once, but the grid keeps its size. In a smaller one, a ray along
  // a cube's face could round into a leafy cube that it used to pass, and the cut would take sun.
  outline = try Outline.around(canopy.leaves.map(leaf => leaf.at.vector().xy()))
  crown = try LeafyCrown(canopy.leaves, cube_size, bare: canopy.cut_off)
  OutlinedCrown { tree, crown, outline }
}

// `in_leaf` has each tree's share in leaf.
pub data SpotShade { crowns: read SpotCrowns, in_leaf: [F64] }

pub type SpotBatch { bounds: Bounds, spots: [Point], in_cubes: List<Vec3<F64>> }

pub SpotShade is LeafShade {
  fn batch_of(self, points: [Point], bounds: Bounds) -> SpotBatch {
    in_cubes = points.map(point => point.vector() / @crowns.cube_size)
    SpotBatch { bounds, spots: points, in_cubes }
  }

  fn cast(self, batch: SpotBatch, beam: Beam, edit depths: [F64]) {
    depths.fill(0.0)
    for outlined in @crowns.outlined {
      if not outlined.crown.bounds.may_shade(batch.bounds, beam.course) { continue }
      share = @in_leaf[outlined.tree]
      for at, from in batch.in_cubes {
        depths[at] += share * outlined.depth_in_full_leaf(batch.spots[at], from, beam)
      }
    }
  }
}

// Returns the optical depth of the leaves that shade a spot. `from` is the spot, in cubes.
fn OutlinedCrown.depth_in_full_leaf(self, spot: Point, from: Vec3<F64>, beam: Beam) -> F64 {
  // The outline's quick test saves a walk, and an empty walk saves its full test.
  if not @outline.may_be_near(spot.vector().xy(), beam.bearing) { return 0.0 }
  depth = @crown.foliage.own_cube_opacity(from) * beam.course.layer_length
    + @crown.foliage.depth_of_higher_leaves(from, beam.course)
  if depth > 0.0 and @outline.is_near(spot.vector().xy(), beam.bearing) { depth } else { 0.0 }
}
