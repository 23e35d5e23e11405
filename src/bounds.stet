// Boxes whose sides run along the axes, in millimetres. They let a ray skip what it can't meet.

part proofs/nesting

import vectors { Vec3 }
import ./foliage { Course, a_larger_box_has_a_longer_span }

pub data Bounds { low: Vec3<F64>, high: Vec3<F64> }

// This has room for any Point, and keeps the arithmetic on boxes finite.
pub spec fn is_on_the_map(at: Vec3<F64>) -> Bool {
  -3e9 <= at.x <= 3e9 and -3e9 <= at.y <= 3e9 and -3e9 <= at.z <= 3e9
}

pub spec fn Bounds.is_in_range(self) -> Bool {
  Bounds { low: Vec3 { x: -4e9, y: -4e9, z: -4e9 }, high: Vec3 { x: 4e9, y: 4e9, z: 4e9 } }.holds(
    self
  )
}

pub spec fn Bounds.holds(self, inner: Bounds) -> Bool {
  @low.x <= inner.low.x <= inner.high.x <= @high.x
    and @low.y <= inner.low.y <= inner.high.y <= @high.y
    and @low.z <= inner.low.z <= inner.high.z <= @high.z
}

pub spec fn Bounds.surrounds(self, point: Vec3<F64>) -> Bool { @holds(box_at(point)) }

pub fn Bounds.around(points: [Vec3<F64>]) -> Bounds {
  require not points.is_empty()

  claim if points.all(is_on_the_map) {
    result.is_in_range() and every point in points { result.surrounds(point) }
  }

  var low = points[0], high = points[0]
  for done, point in points {
    invariant if points.all(is_on_the_map) {
      is_on_the_map(low) and is_on_the_map(high) and every earlier in points[..done] {
        Bounds { low, high }.holds(Bounds { low: earlier, high: earlier })
      }
    }

    (low, high) = (low.min(point), high.max(point))
  }

  // The extra millimetre is far more than rounding can lose.
  Bounds { low: low - 1.0, high: high + 1.0 }
}

pub fn box_at(point: Vec3<F64>) -> Bounds { Bounds { low: point - 1.0, high: point + 1.0 } }

pub fn Bounds.joined(self, other: Bounds) -> Bounds {
  Bounds { low: @low.min(other.low), high: @high.max(other.high) }
}

// Says whether a ray from anywhere in `other` could pass through this box.
pub fn Bounds.may_shade(self, other: Bounds, course: Course) -> Bool {
  (enters, leaves) = course.span(@low - other.high, @high - other.low)
  enters <= leaves
}
