import random
import ./foliage { Course }
import ./leaves { LeafyCrown, Leaves }
import ./samples { cuboid, gap_between, point, prism, sun }
import ./sky { Sun }
import ./spot_shade { SpotCrowns, SpotShade }
import ./twig_shade { TwigShade }

type Target = twigs | spots

// A scene, and a list of leaves for each tree in it.
data Garden { scene: Scene, cube_size: i32 = 500, trees: List<List<Leaves>> = [] }

fn Garden.light_on(self, target: Target, points: [Point], sky: Sky) -> List<Light> {
  match target {
    :twigs => @scene.light_on(points, sky, TwigShade(@cube_size, @trees))
    :spots => {
      (crowns, in_leaf) = (SpotCrowns(@cube_size, @trees), @trees.map(_ => 1.0))
      @scene.light_on(points, sky, SpotShade { crowns, in_leaf })
    }
  }
}

fn Garden.hours_at(self, target: Target, at: Point, suns: [Sun]) -> F64 {
  @light_on(target, [at], Sky(suns))[0].hours
}

fn hours_at(scene: Scene, at: Point, suns: [Sun]) -> F64 {
  Garden { scene }.hours_at(:spots, at, suns)
}

// A building 10 m high, with its north wall along y = 0.
fn street() -> Scene {
  Scene([Solid(cuboid(point(-5000, -8000, 0), point(5000, 0, 10_000)))])
}

test "a building's shadow ends where geometry says" {
  noon = [sun(0.0, -1.0, 2.0, 3.0)]
  expect hours_at(street(), point(0, 4999, 0), noon) == 0.0
  expect hours_at(street(), point(0, 5001, 0), noon) == 3.0
  expect hours_at(street(), point(5001, 100, 0), noon) == 3.0
}

test "a roof and a sunny wall are lit, and the inside and a shaded wall aren't" {
  noon = [sun(0.0, -1.0, 2.0, 3.0)]
  spots = [point(0, -10, 10_000), point(0, -8000, 500), point(0, -10, 500), point(0, 0, 500)]
  expect spots.map(spot => hours_at(street(), spot, noon)) == [3.0, 3.0, 0.0, 0.0]
}

test "no light gets along the seam between two blocks" {
  halves = [-5000, 5000].map(x => Solid(cuboid(point(0, -8000, 0), point(i32(x), 0, 10_000))))
  expect hours_at(Scene(halves), point(0, 100, 0), [sun(0.0, -1.0, 1.0, 1.0)]) == 0.0
}

test "leaves dim the sun by Beer's law, but don't shade themselves" {
  leaves = Leaves { at: point(500, 500, 5500), leaf_area: 2.0 }
  garden = Garden { scene: Scene([]), cube_size: 1000, trees: [[leaves], []] }
  overhead = [sun(0.0, 0.0, 1.0, 10.0)]
  (target, under) = each((Target.twigs, point(1, 1, 0)), (Target.spots, point(600, 600, 0)))
  expect garden.hours_at(target, under, overhead).is_near(10.0 * (-1.0).exp(), 1e-6)
  expect garden.hours_at(target, leaves.at, overhead).is_near(10.0, 1e-6)
}

fn anywhere(edit rng: random.Rng, reach: Int) -> Point {
  point(i32(rng.between(-reach, reach)), i32(rng.between(-reach, reach)), i32(rng.below(reach)))
}

// A lower sun's ray also crosses the cubes beside its first, whose leaves shade a twig at any
// height.
test "the highest leaves get all of a high sun, however dense the rest are" (seed: u32) {
  var rng = random.new(seed)
  trees = List.filled_by(2, _ => {
    List.filled_by(rng.between(1, 20), _ => {
      Leaves { at: anywhere(edit rng, 700), leaf_area: 5.0 * rng.float() }
    })
  })

  garden = Garden { scene: Scene([]), cube_size: i32(rng.between(400, 2000)), trees }
  leaves = trees.flatten()
  top = leaves.max_by(leaf => leaf.at.z) else panic("there are leaves")
  high = [sun(1.9 * (rng.float() - 0.5), 1.9 * (rng.float() - 0.5), 1.0, 3.0)]

  // So does any point that's level with them.
  for at in [top.at, Point { ..anywhere(edit rng, 700), z: top.at.z }] {
    expect Target.all.all(target => garden.hours_at(target, at, high) == 3.0)
  }
}

// This asks every crown, with no batches or bounds, and uses the exact test for shoots on
// buildings.
test "light agrees with asking everything about every ray" (seed: u32) {
  var rng = random.new(seed)
  buildings = List.filled_by(3, _ => {
    Point { x, y, z } = anywhere(edit rng, 9000)
    Solid(prism([(x, y), (x + 4000, y + 1000), (x - 1000, y + 3000)], z / 2, z + 3000))
  })

  trees = List.filled_by(4, _ => {
    Point { x, y, z } = anywhere(edit rng, 9000)
    List.filled_by(30, _ => {
      near = anywhere(edit rng, 1500)
      Leaves { at: point(x + near.x, y + near.y, z + near.z), leaf_area: rng.float() }
    })
  })

  garden = Garden { scene: Scene(buildings), cube_size: 700, trees }
  crowns = trees.filter_map(leaves => LeafyCrown(leaves, 700.0))
  sky = Sky([sun(rng.float() - 0.5, rng.float() - 0.5, rng.float() + 0.01, 1.0)])
  twigs = trees.flatten().map(leaves => leaves.at)
  for target in Target.all {
    alone = twigs.flat_map(twig => garden.light_on(target, [twig], sky))
    expect garden.light_on(target, twigs, sky) == alone
  }

  for _ in 0..20 {
    (spot, way) = (anywhere(edit rng, 9000), anywhere(edit rng, 1000))
    far = point(spot.x + way.x * 9000, spot.y + way.y * 9000, spot.z + (way.z + 1) * 9000)

    // The two tests differ on purpose about a point on the surface.
    if buildings.any(solid => not solid.misses(spot, spot)) { continue }

    towards = far.vector() - spot.vector()
    course = Course(towards.normalize_or_zero())
    from = spot.vector() / 700.0
    depth = crowns.sum(crown => {
      crown.foliage.own_cube_opacity(from) * course.layer_length
        + crown.foliage.depth_of_all_leaves(from, course)
    })

    expected = if buildings.all(solid => solid.misses(spot, far)) { (-depth).exp() } else { 0.0 }
    hours = garden.hours_at(:twigs, spot, [Sun { towards, hours: 1.0 }])
    expect hours.is_near(expected, 1e-6) and 0.0 <= hours <= 1.0
  }
}

test "points get the same light together as they do alone" {
  spots = List.filled_by(600, n => point(0, i32(n * 10), 0))
  suns = [sun(0.0, -1.0, 2.0, 3.0), sun(0.0, -1.0, 5.0, 1.0)]
  together = Garden { scene: street() }.light_on(:spots, spots, Sky(suns)).map(light => light.hours)
  expect together == spots.map(spot => hours_at(street(), spot, suns))
}

// The proofs take `Building.hides` at its word, so the rest of these check it against geometry.

// A ray from these points only meets a face's plane after a whole number of 60ths of its direction,
// and has reached the roof after 4 whole ones. So trying each 120th of the way is exact.
test "a ray is stopped if it goes into a diamond, and isn't if it only leaves its surface" {
  (east, north) = each((0, 0), (2_147_483_000, -2_147_483_000))
  corners = [(2, 0), (0, 2), (-2, 0), (0, -2)].map(((x, y)) => (i32(east + x), i32(north + y)))
  diamond = Solid(prism(if each(true, false) { corners } else { corners.reversed() }, -1, 2))
  scene = Scene([diamond])
  spots = List.filled_by(7 * 7 * 6, n => (n % 7 - 3, n / 7 % 7 - 3, n / 49 - 2))
  for (run_x, run_y, rise) in [
    (0, 0, 1),
    (1, 0, 1),
    (1, 1, 2),
    (0, -3, 1),
    (-2, 3, 1),
    (-1, -2, 3),
  ] {
    suns = [sun(F64(run_x), F64(run_y), F64(rise), 1.0)]
    for (x, y, z) in spots {
      var goes_in = false, touches = false
      for part in 1..=4 * 120 {
        out = (x * 120 + run_x * part).abs() + (y * 120 + run_y * part).abs()
        up = z * 120 + rise * part
        goes_in |= out < 240 and -120 < up < 240
        touches |= out <= 240 and -120 <= up <= 240
      }

      // A ray that grazes an edge may round either way.
      hours = hours_at(scene, point(i32(east + x), i32(north + y), i32(z)), suns)
      if goes_in { expect hours == 0.0 }
      if not touches { expect hours == 1.0 }
    }
  }
}

test "no light gets along a slanting seam, between walls of different lengths" {
  (x, y, length) = (i32(each(1..9)), i32(each(1..9)), i32(each(700, 1100, 1300)))
  halves = [
    Solid(prism([(0, 0), (x * 1000, y * 1000), (-y * 1000, x * 1000)], 0, 10_000)),
    Solid(prism([(0, 0), (x * length, y * length), (y * 1000, -x * 1000)], 0, 10_000)),
  ]

  along = [sun(F64(x), F64(y), 5.0, 1.0)]
  for from in [point(x * 10, y * 10, 100), point(x * -10, y * -10, 100)] {
    expect hours_at(Scene(halves), from, along) == 0.0
  }
}

test "a thin wall hides a low sun from the far side of the map" {
  edge = i32.max_value()
  wall = Solid(cuboid(point(edge - 1, -1, 0), point(edge, 1, 5000)))
  (rise, hours) = each((1e-300, 0.0), (1.1e-6, 0.0), (1.2e-6, 1.0))
  expect hours_at(Scene([wall]), point(-edge, 0, 1), [sun(1.0, 0.0, rise, 1.0)]) == hours
}

// The proofs take `Rod.hides` at its word too.

fn is_hidden_by(rod: Rod, at: Point, towards: Vec3<F64>) -> Bool {
  hours_at(Scene([], [rod]), at, [Sun { towards, hours: 1.0 }]) == 0.0
}

test "wood has round ends, and hides nothing that's behind the spot" {
  rod = Rod { start: point(0, 0, 1000), end: point(0, 0, 2000), radius: 100.0 }
  up = sun(0.0, 0.0, 1.0, 1.0).towards
  for spot in [point(99, 0, 0), point(0, 0, 2099), point(70, 0, 2070), point(0, 99, 1500)] {
    expect is_hidden_by(rod, spot, up)
  }

  for spot in [point(101, 0, 0), point(0, 0, 2101), point(71, 0, 2071), point(0, 101, 1500)] {
    expect not is_hidden_by(rod, spot, up)
  }

  level = sun(1.0, 0.0, 1e-300, 1.0).towards
  hidden = [899, 901, 2099, 2101].map(z => is_hidden_by(rod, point(-9000, 0, i32(z)), level))
  expect hidden == [false, true, true, false]
  expect not is_hidden_by(rod, point(101, 0, 1500), level)
}

test "wood hides a sun just when it's thicker than the gap to the ray" (seed: u32) {
  var rng = random.new(seed)
  for _ in 0..20 {
    // A short reach makes ties, and lines that cross or have no length.
    reach = [2, 50, 3000][rng.below(3)]
    (start, end, spot) =
      (anywhere(edit rng, reach), anywhere(edit rng, reach), anywhere(edit rng, reach))
    run = end.vector() - start.vector()
    way = anywhere(edit rng, reach).vector() + sun(0.0, 0.0, 1.0, 1.0).towards

    // A sun may be in line with the wood, or all but.
    towards = if run.z != 0.0 and rng.below(2) == 0 {
      run / run.z + way * [0.0, 1e-170, 1e-16, 1e-9][rng.below(4)]
    } else {
      way
    }

    gap = gap_between(spot, towards, start, end)
    expect is_hidden_by(Rod { start, end, radius: gap + 1e-3 }, spot, towards)
    if gap > 1e-3 {
      expect not is_hidden_by(Rod { start, end, radius: gap - 1e-3 }, spot, towards)
    }
  }
}

test "the boxes round the wood lose none of its shadows" (seed: u32) {
  var rng = random.new(seed)
  rods = List.filled_by(rng.below(60), _ => {
    (start, run) = (anywhere(edit rng, 2000), anywhere(edit rng, 500))
    end = point(start.x + run.x, start.y + run.y, start.z + run.z)
    Rod { start, end, radius: 400.0 * rng.float().powi(2) }
  })

  spots = List.filled_by(70, _ => anywhere(edit rng, 2500))
  (x, y) = (F64(rng.between(-1, 1)) * rng.float(), F64(rng.between(-1, 1)) * rng.float())
  sky = Sky([sun(x, y, [1e-300, rng.float() + 0.01][rng.below(2)], 1.0)])
  for at, light in Garden { scene: Scene([], rods) }.light_on(:spots, spots, sky) {
    is_hidden = rods.any(rod => rod.blocks(spots[at], sky.beams[0].towards))
    expect light.hours == if is_hidden { 0.0 } else { 1.0 }
  }
}

test "a twig hides a low sun from the far side of the map" {
  edge = i32.max_value()
  twig = Rod { start: point(edge, 0, 0), end: point(edge, 0, 5000), radius: 1.5 }
  low = sun(1.0, 0.0, 1e-6, 1.0).towards
  hidden = [-2, -1, 1, 2].map(y => is_hidden_by(twig, point(-edge, i32(y), 1), low))
  expect hidden == [false, true, true, false]
}
