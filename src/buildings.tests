import ./testing/gardens { Garden, hours_at }
import ./light { Scene }
import ./testing/samples { cuboid, point, prism, sun }
import ./sky { Sky }

// A building 10 m high, with its north wall along y = 0.
fn street() -> Scene {
  Scene([Solid(cuboid(point(-5000, -8000, 0), point(5000, 0, 10_000)))])
}

test "a building's shadow ends where geometry says" {
  noon = [sun(0.0, -1.0, 2.0, 3.0)]
  expect hours_at(street(), point(0, 4999, 0), noon) == 0.0
  expect hours_at(street(), point(0, 5001, 0), noon) == 3.0
  expect hours_at(street(), point(5001, 100, 0), noon) == 3.0
}

test "a roof and a sunny wall are lit, and the inside and a shaded wall aren't" {
  noon = [sun(0.0, -1.0, 2.0, 3.0)]
  spots = [point(0, -10, 10_000), point(0, -8000, 500), point(0, -10, 500), point(0, 0, 500)]
  expect spots.map(spot => hours_at(street(), spot, noon)) == [3.0, 3.0, 0.0, 0.0]
}

test "no light gets along the seam between two blocks" {
  halves = [-5000, 5000].map(x => Solid(cuboid(point(0, -8000, 0), point(i32(x), 0, 10_000))))
  expect hours_at(Scene(halves), point(0, 100, 0), [sun(0.0, -1.0, 1.0, 1.0)]) == 0.0
}

test "points get the same light together as they do alone" {
  spots = List.filled_by(600, n => point(0, i32(n * 10), 0))
  suns = [sun(0.0, -1.0, 2.0, 3.0), sun(0.0, -1.0, 5.0, 1.0)]
  together = Garden { scene: street() }.light_on(:spots, spots, Sky(suns)).map(light => light.hours)
  expect together == spots.map(spot => hours_at(street(), spot, suns))
}

// The proofs take `Building.hides` at its word, so the rest of these check it against geometry.

// A ray from these points only meets a face's plane after a whole number of 60ths of its direction,
// and has reached the roof after 4 whole ones. So trying each 120th of the way is exact.
test "a ray is stopped if it goes into a diamond, and isn't if it only leaves its surface" {
  (east, north) = each((0, 0), (2_147_483_000, -2_147_483_000))
  corners = [(2, 0), (0, 2), (-2, 0), (0, -2)].map(((x, y)) => (i32(east + x), i32(north + y)))
  diamond = Solid(prism(if each(true, false) { corners } else { corners.reversed() }, -1, 2))
  scene = Scene([diamond])
  spots = List.filled_by(7 * 7 * 6, n => (n % 7 - 3, n / 7 % 7 - 3, n / 49 - 2))
  for (run_x, run_y, rise) in [
    (0, 0, 1),
    (1, 0, 1),
    (1, 1, 2),
    (0, -3, 1),
    (-2, 3, 1),
    (-1, -2, 3),
  ] {
    suns = [sun(F64(run_x), F64(run_y), F64(rise), 1.0)]
    for (x, y, z) in spots {
      var goes_in = false, touches = false
      for part in 1..=4 * 120 {
        out = (x * 120 + run_x * part).abs() + (y * 120 + run_y * part).abs()
        up = z * 120 + rise * part
        goes_in |= out < 240 and -120 < up < 240
        touches |= out <= 240 and -120 <= up <= 240
      }

      // A ray that grazes an edge may round either way.
      hours = hours_at(scene, point(i32(east + x), i32(north + y), i32(z)), suns)
      if goes_in { expect hours == 0.0 }
      if not touches { expect hours == 1.0 }
    }
  }
}

test "no light gets along a slanting seam, between walls of different lengths" {
  (x, y, length) = (i32(each(1..9)), i32(each(1..9)), i32(each(700, 1100, 1300)))
  halves = [
    Solid(prism([(0, 0), (x * 1000, y * 1000), (-y * 1000, x * 1000)], 0, 10_000)),
    Solid(prism([(0, 0), (x * length, y * length), (y * 1000, -x * 1000)], 0, 10_000)),
  ]

  along = [sun(F64(x), F64(y), 5.0, 1.0)]
  for from in [point(x * 10, y * 10, 100), point(x * -10, y * -10, 100)] {
    expect hours_at(Scene(halves), from, along) == 0.0
  }
}

test "a thin wall hides a low sun from the far side of the map" {
  edge = i32.max_value()
  wall = Solid(cuboid(point(edge - 1, -1, 0), point(edge, 1, 5000)))
  (rise, hours) = each((1e-300, 0.0), (1.1e-6, 0.0), (1.2e-6, 1.0))
  expect hours_at(Scene([wall]), point(-edge, 0, 1), [sun(1.0, 0.0, rise, 1.0)]) == hours
}
