import random
import ./foliage { Course }
import ./leaves { LeafyCrown, Leaves }
import ./sky { Sun }
import ./testing/draws { above_ground, any_point }
import ./testing/gardens { Garden, Target }
import ./testing/samples { point, prism, sun }

test "leaves dim the sun by Beer's law, but don't shade themselves" {
  leaves = Leaves { at: point(500, 500, 5500), leaf_area: 2.0 }
  garden = Garden { scene: Scene([]), cube_size: 1000, trees: [[leaves], []] }
  overhead = [sun(0.0, 0.0, 1.0, 10.0)]
  (target, under) = each((Target.twigs, point(1, 1, 0)), (Target.spots, point(600, 600, 0)))
  expect garden.hours_at(target, under, overhead).is_near(10.0 * (-1.0).exp(), 1e-6)
  expect garden.hours_at(target, leaves.at, overhead).is_near(10.0, 1e-6)
}

// A lower sun's ray also crosses the cubes beside its first, whose leaves shade a twig at any
// height.
test "the highest leaves get all of a high sun, however dense the rest are" (seed: u32) {
  var rng = random.new(seed)
  trees = List.filled_by(2, _ => {
    List.filled_by(rng.between(1, 20), _ => {
      Leaves { at: any_point(edit rng, above_ground(700)), leaf_area: 5.0 * rng.float() }
    })
  })

  garden = Garden { scene: Scene([]), cube_size: i32(rng.between(400, 2000)), trees }
  leaves = trees.flatten()
  top = leaves.max_by(leaf => leaf.at.z) else panic("there are leaves")
  high = [sun(1.9 * (rng.float() - 0.5), 1.9 * (rng.float() - 0.5), 1.0, 3.0)]

  // So does any point that's level with them.
  for at in [top.at, Point { ..any_point(edit rng, above_ground(700)), z: top.at.z }] {
    expect Target.all.all(target => garden.hours_at(target, at, high) == 3.0)
  }
}

// This asks every crown, with no batches or bounds, and uses the exact test for shoots on
// buildings.
test "light agrees with asking everything about every ray" (seed: u32) {
  var rng = random.new(seed)
  buildings = List.filled_by(3, _ => {
    Point { x, y, z } = any_point(edit rng, above_ground(9000))
    Solid(prism([(x, y), (x + 4000, y + 1000), (x - 1000, y + 3000)], z / 2, z + 3000))
  })

  trees = List.filled_by(4, _ => {
    Point { x, y, z } = any_point(edit rng, above_ground(9000))
    List.filled_by(30, _ => {
      near = any_point(edit rng, above_ground(1500))
      Leaves { at: point(x + near.x, y + near.y, z + near.z), leaf_area: rng.float() }
    })
  })

  garden = Garden { scene: Scene(buildings), cube_size: 700, trees }
  crowns = trees.filter_map(leaves => LeafyCrown(leaves, 700.0))
  sky = Sky([sun(rng.float() - 0.5, rng.float() - 0.5, rng.float() + 0.01, 1.0)])
  twigs = trees.flatten().map(leaves => leaves.at)
  for target in Target.all {
    alone = twigs.flat_map(twig => garden.light_on(target, [twig], sky))
    expect garden.light_on(target, twigs, sky) == alone
  }

  for _ in 0..20 {
    (spot, way) = (any_point(edit rng, above_ground(9000)), any_point(edit rng, above_ground(1000)))
    far = point(spot.x + way.x * 9000, spot.y + way.y * 9000, spot.z + (way.z + 1) * 9000)

    // The two tests differ on purpose about a point on the surface.
    if buildings.any(solid => not solid.misses(spot, spot)) { continue }

    towards = far.vector() - spot.vector()
    course = Course(towards.normalize_or_zero())
    from = spot.vector() / 700.0
    depth = crowns.sum(crown => {
      crown.foliage.own_cube_opacity(from) * course.layer_length
        + crown.foliage.depth_of_all_leaves(from, course)
    })

    expected = if buildings.all(solid => solid.misses(spot, far)) { (-depth).exp() } else { 0.0 }
    hours = garden.hours_at(:twigs, spot, [Sun { towards, hours: 1.0 }])
    expect hours.is_near(expected, 1e-6) and 0.0 <= hours <= 1.0
  }
}
