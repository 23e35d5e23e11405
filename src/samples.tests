// Values that several modules' tests use.

import random
import vectors { Vec2, Vec3, vec3 }
import ./calendar { Calendar }
import ./geometry { Block, Corner, Point }
import ./habit { Habit }
import ./sky { Sun }
import ./tree { Planting }

pub fn point(x: i32, y: i32, z: i32) -> Point { Point { x, y, z } }

pub fn anywhere(edit rng: random.Rng, reach: Int) -> Point {
  point(i32(rng.between(-reach, reach)), i32(rng.between(-reach, reach)), i32(rng.below(reach)))
}

pub fn prism(corners: [(i32, i32)], bottom: i32, top: i32) -> Block {
  Block { footprint: corners.map(((x, y)) => Corner { x, y }), bottom, top }
}

// A block whose walls run along the axes.
pub fn cuboid(low: Point, high: Point) -> Block {
  prism([(low.x, low.y), (high.x, low.y), (high.x, high.y), (low.x, high.y)], low.z, high.z)
}

// A small tree, which is mature in about twenty seasons.
pub const rowan = Habit {
  height: 6000,
  spread: 5000,
  clear_stem: 1500,
  crown: :round,
  growth: 600,
  twig_spacing: 600,
  branch_angle: 55.0,
  lift: 0.2,
  light_seeking: 0.5,
  leaf_area: 0.6,
  dark_below: 0.15,
  sprout_above: 0.3,
  dark_seasons: 3,
}

// A calendar that keeps no leaves through the winter.
pub fn calendar_of(first_leaf: Int, full_leaf: Int, first_fall: Int, bare: Int) -> Calendar {
  Calendar {
    first_leaf: i32(first_leaf),
    full_leaf: i32(full_leaf),
    first_fall: i32(first_fall),
    bare: i32(bare),
    kept: 0.0,
  }
}

pub fn planting_at(x: i32, y: i32) -> Planting {
  Planting { base: point(x, y, 0), height: 3000, habit: rowan, seed: 1 }
}

pub fn sun(x: F64, y: F64, z: F64, hours: F64) -> Sun { Sun { towards: vec3(x, y, z), hours } }

// Returns how close a ray comes to a line, by a slow search that shares nothing with the library's
// formula. The gap only falls and then rises along the line, so each step can drop a third of it.
pub fn gap_between(from: Point, towards: Vec3<F64>, start: Point, end: Point) -> F64 {
  var low = start.vector() - from.vector(), high = end.vector() - from.vector()
  for _ in 0..50 {
    (early, late) = (low.mix(high, 1.0 / 3.0), low.mix(high, 2.0 / 3.0))
    if gap_to(early, towards) < gap_to(late, towards) { high = late } else { low = early }
  }

  gap_to(low, towards)
}

fn gap_to(at: Vec3<F64>, towards: Vec3<F64>) -> F64 {
  (at - towards * max(at.dot(towards) / towards.length_squared(), 0.0)).length()
}

// Says whether a ray, seen from above, stays more than 215 mm outside the smallest convex outline
// round some points. It builds no outline. They're that far apart just if they are along some
// direction, which has to be across the ray, or to the spot from a point or from a line through
// two.
pub fn stays_clear_of(points: [Point], from: Point, towards: Vec3<F64>) -> Bool {
  (offsets, way) = (points.map(at => (at.vector() - from.vector()).xy()), towards.xy())

  // This only saves time.
  if offsets.any(one => gap_to(Vec3.of(one, 0.0), Vec3.of(way, 0.0)) < 200.0) { return false }

  if [-1.0, 1.0].any(side => is_parted(offsets, way, way.perpendicular() * side)) { return true }
  offsets.any(one => {
    is_parted(offsets, way, one)
      or offsets.any(other => is_parted(offsets, way, (other - one).perpendicular()))
  })
}

fn is_parted(offsets: [Vec2<F64>], way: Vec2<F64>, along: Vec2<F64>) -> Bool {
  way.dot(along) <= 0.0 and offsets.all(offset => offset.dot(along) > 215.0 * along.length())
}
