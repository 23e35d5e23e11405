import ./testing/samples { cuboid, point, prism }

test "a footprint has to be convex, and a block has to have a volume" {
  expect Solid(prism([(0, 0), (9, 0), (0, 9)], 5, 5)) fails :no_height
  expect Solid(prism([], 0, 5)) fails :no_area
  expect Solid(prism([(0, 0), (4, 4), (9, 9)], 0, 5)) fails :no_area
  expect Solid(prism([(0, 0), (9, 0), (2, 2), (0, 9)], 0, 5)) fails :not_convex
  expect Solid(prism([(0, 0), (9, 9), (9, 0), (0, 9)], 0, 5)) fails :not_convex
  expect Solid(prism([(0, 10), (6, -8), (-9, 3), (9, 3), (-6, -8)], 0, 5)) fails :not_convex
}

test "a footprint may repeat its first corner, or have one partway along a wall" {
  solid = Solid(prism([(0, 0), (5, 0), (9, 0), (0, 9), (0, 0)], 0, 5))
  expect not solid.misses(point(1, 1, 1), point(2, 2, 2))
  expect solid.misses(point(5, 5, 1), point(6, 6, 2))
}

test "a line can't jump a thin wall or touch it, but can pass close by" {
  wall = Solid(cuboid(point(0, 0, 0), point(1, 1000, 1000)))
  expect not wall.misses(point(-500, 500, 500), point(500, 500, 500))
  expect not wall.misses(point(-500, 500, 500), point(0, 500, 500))
  expect not wall.misses(point(-500, 500, 500), point(500, 1500, 500))
  expect wall.misses(point(-500, 501, 500), point(500, 1501, 500))
}

test "a block may reach the ends of the coordinates" {
  (low, high) = (i32.min_value(), i32.max_value())
  half = Solid(prism([(low, low), (high, high), (low, high)], low, high))
  expect half.misses(point(1, 0, 0), point(200_000, 0, 0))
  expect not half.misses(point(-100_000, 0, 0), point(100_000, 0, 0))
}

type Near = i32 where -4 <= it <= 4
type NearPoint = (Near, Near, Near)

// Between these points, a line can only enter or leave the diamond at a fraction of its length
// whose denominator is at most 16. So trying those fractions is exact.
test "a line misses a diamond exactly when none of it is inside" (a: NearPoint, b: NearPoint) {
  corners: List<(i32, i32)> = [(2, 0), (0, 2), (-2, 0), (0, -2)]
  diamond = Solid(prism(if each(true, false) { corners } else { corners.reversed() }, -1, 2))

  var enters = false
  for parts in 1..=16 {
    for part in 0..=parts {
      x = a.0 * (parts - part) + b.0 * part
      y = a.1 * (parts - part) + b.1 * part
      z = a.2 * (parts - part) + b.2 * part
      if x.abs() + y.abs() <= 2 * parts and -parts <= z <= 2 * parts { enters = true }
    }
  }

  expect diamond.misses(point(a.0, a.1, a.2), point(b.0, b.1, b.2)) == not enters
}
