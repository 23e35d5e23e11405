// How leaves shade a twig, which is what trees grow by. In the twig's own cube, only the leaves
// that are higher than it count. Any other cube's leaves fill that cube. Trees are in full leaf.

import parallel
import vectors { Vec3 }
import ./bounds { Bounds }
import ./foliage { Course }
import ./geometry { Millimetres, Point }
import ./leaves { LeafyCrown, Leaves }
import ./light { LeafShade }
import ./sky { Beam }

pub type TwigShade { cube_size: F64, crowns: List<LeafyCrown> }

// `trees` has a list of leaves for each tree.
pub fn TwigShade.new(cube_size: Millimetres, trees: [List<Leaves>]) -> TwigShade {
  side = F64(cube_size)
  found = parallel.map(trees, leaves => LeafyCrown(leaves, side))
  var crowns = List<LeafyCrown>()
  for crown in take found { crowns.push(take crown else continue) }
  TwigShade { cube_size: side, crowns }
}

// `above` has the opacity that's above each twig in its own cube, which is the same for every sun.
pub type TwigBatch { bounds: Bounds, in_cubes: List<Vec3<F64>>, above: List<F64> }

const straight_up = Course(Vec3 { x: 0.0, y: 0.0, z: 1.0 })

pub TwigShade is LeafShade {
  fn batch_of(self, points: [Point], bounds: Bounds) -> TwigBatch {
    in_cubes = points.map(point => point.vector() / @cube_size)
    var above = List.filled(points.size, 0.0)
    for crown in @crowns {
      if not crown.bounds.may_shade(bounds, straight_up) { continue }
      for at, from in in_cubes { above[at] += crown.foliage.own_cube_opacity(from) }
    }

    TwigBatch { bounds, in_cubes, above }
  }

  fn cast(self, batch: TwigBatch, beam: Beam, edit depths: [F64]) {
    for at, opacity in batch.above { depths[at] = opacity * beam.course.layer_length }
    for crown in @crowns {
      if not crown.bounds.may_shade(batch.bounds, beam.course) { continue }
      for at, from in batch.in_cubes {
        depths[at] += crown.foliage.depth_of_all_leaves(from, beam.course)
      }
    }
  }
}
