// The proofs take `Rod.hides` at its word, so these check it against geometry.

import random
import ./light { Scene }
import ./sky { Sky, Sun }
import ./testing/draws { above_ground, any_point, any_sun, pick }
import ./testing/gaps { gap_between }
import ./testing/gardens { Garden, hours_at }
import ./testing/samples { point, sun }

fn is_hidden_by(rod: Rod, at: Point, towards: Vec3<F64>) -> Bool {
  hours_at(Scene([], [rod]), at, [Sun { towards, hours: 1.0 }]) == 0.0
}

test "wood has round ends, and hides nothing that's behind the spot" {
  rod = Rod { start: point(0, 0, 1000), end: point(0, 0, 2000), radius: 100.0 }
  up = sun(0.0, 0.0, 1.0, 1.0).towards
  for spot in [point(99, 0, 0), point(0, 0, 2099), point(70, 0, 2070), point(0, 99, 1500)] {
    expect is_hidden_by(rod, spot, up)
  }

  for spot in [point(101, 0, 0), point(0, 0, 2101), point(71, 0, 2071), point(0, 101, 1500)] {
    expect not is_hidden_by(rod, spot, up)
  }

  level = sun(1.0, 0.0, 1e-300, 1.0).towards
  hidden = [899, 901, 2099, 2101].map(z => is_hidden_by(rod, point(-9000, 0, i32(z)), level))
  expect hidden == [false, true, true, false]
  expect not is_hidden_by(rod, point(101, 0, 1500), level)
}

test "wood hides a sun just when it's thicker than the gap to the ray" (seed: u32) {
  var rng = random.new(seed)
  for _ in 0..20 {
    // A short reach makes ties, and lines that cross or have no length.
    region = above_ground(i32(pick(edit rng, [2, 50, 3000])))
    (start, end, spot) =
      (any_point(edit rng, region), any_point(edit rng, region), any_point(edit rng, region))
    run = end.vector() - start.vector()
    way = any_point(edit rng, region).vector() + sun(0.0, 0.0, 1.0, 1.0).towards

    // A sun may be in line with the wood, or all but.
    towards = if run.z != 0.0 and rng.below(2) == 0 {
      run / run.z + way * pick(edit rng, [0.0, 1e-170, 1e-16, 1e-9])
    } else {
      way
    }

    gap = gap_between(spot, towards, start, end)
    expect is_hidden_by(Rod { start, end, radius: gap + 1e-3 }, spot, towards)
    if gap > 1e-3 {
      expect not is_hidden_by(Rod { start, end, radius: gap - 1e-3 }, spot, towards)
    }
  }
}

test "the boxes round the wood lose none of its shadows" (seed: u32) {
  var rng = random.new(seed)
  rods = List.filled_by(rng.below(60), _ => {
    (start, run) = (any_point(edit rng, above_ground(2000)), any_point(edit rng, above_ground(500)))
    end = point(start.x + run.x, start.y + run.y, start.z + run.z)
    Rod { start, end, radius: 400.0 * rng.float().powi(2) }
  })

  spots = List.filled_by(70, _ => any_point(edit rng, above_ground(2500)))
  sky = Sky([any_sun(edit rng)])
  for at, light in Garden { scene: Scene([], rods) }.light_on(:spots, spots, sky) {
    is_hidden = rods.any(rod => rod.blocks(spots[at], sky.beams[0].towards))
    expect light.hours == if is_hidden { 0.0 } else { 1.0 }
  }
}

test "a twig hides a low sun from the far side of the map" {
  edge = i32.max_value()
  twig = Rod { start: point(edge, 0, 0), end: point(edge, 0, 5000), radius: 1.5 }
  low = sun(1.0, 0.0, 1e-6, 1.0).towards
  hidden = [-2, -1, 1, 2].map(y => is_hidden_by(twig, point(-edge, i32(y), 1), low))
  expect hidden == [false, true, true, false]
}
