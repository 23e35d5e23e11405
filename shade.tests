// Checks what the calls accept and refuse.

import random
import ./src/habit { Crown, Habit }
import ./src/testing/draws { pick }
import ./src/testing/plans { open_site }
import ./src/testing/samples { cuboid, planting_at, point, prism, sun }

test "a bad block is named by its list and its place there" {
  good = cuboid(point(0, 0, 0), point(9, 9, 9))
  dart = prism([(0, 0), (9, 0), (2, 2), (0, 9)], 0, 5)
  expect Plan(Site { ..open_site, buildings: [good, dart] }) fails problem
    and describe(problem) == "building 1 isn't convex, so give it as several blocks that are"
  expect Plan(Site { ..open_site, buildings: [good], clearances: [dart] }) fails :bad_clearance(
    BadBlock { index: 0, fault: :not_convex }
  )
}

test "a tree can't be planted in a building or a clearance" {
  blocks = [cuboid(point(0, 0, 0), point(9, 9, 9))]
  var plan =
    Plan(each(Site { ..open_site, buildings: blocks }, Site { ..open_site, clearances: blocks }))
  expect plan.plant(planting_at(5, 5)) fails :bad_planting(:no_room)
  expect plan.plant(planting_at(10, 5)) == 0
}

test "only a living branch of a planted tree can be pruned" {
  var plan = Plan(open_site)
  plan.prune(plan.plant(planting_at(0, 0)), 2)
  expect plan.prune(each(-1, 1), 0) fails :no_such_tree
  expect plan.prune(0, each(-1, 5)) fails :no_such_branch
  expect plan.prune(0, 3) fails :branch_is_dead
  expect plan.branches(1) fails :no_such_tree
}

test "cubes that are smaller than a cluster of leaves are refused" {
  expect Plan(Site { ..open_site, cube_size: i32(each(0, 399)) }) fails :bad_cube_size
}

test "a bad sun is refused, even if there are no spots" {
  expect Plan(open_site).sun_hours([], [sun(0.0, 0.0, 0.0, 4.0)]) fails :bad_sun(0)
}

test "a season with no daylight is refused" {
  var plan = Plan(open_site)
  expect plan.grow([]) fails :no_daylight
  expect plan.grow([sun(0.0, 0.0, -1.0, 9.0), sun(0.0, 0.0, 1.0, 0.0)]) fails :no_daylight
  expect plan.grow([sun(0.0, 0.0, 1.0, -1.0)]) fails :bad_sun(0)
}

fn odd_habit(edit rng: random.Rng) -> Habit {
  height = i32(pick(edit rng, [1, 50, 3000, 9000]))
  dark_below = pick(edit rng, [0.0, 0.3, 1.0])
  Habit {
    height,
    spread: i32(pick(edit rng, [1, 500, 9000])),
    clear_stem: i32(pick(edit rng, [0, height / 2, height - 1])),
    crown: pick(edit rng, Crown.all),
    growth: i32(pick(edit rng, [10, 700, 2500, 200_000])),
    twig_spacing: i32(pick(edit rng, [100, 900, 200_000])),
    branch_angle: pick(edit rng, [0.0, 50.0, 180.0]),
    lift: pick(edit rng, [-1.0, 0.0, 1.0]),
    light_seeking: pick(edit rng, [0.0, 1.0]),
    leaf_area: pick(edit rng, [1e-300, 0.5, 100.0]),
    dark_below,
    sprout_above: dark_below,
    dark_seasons: i32(pick(edit rng, [1, 2, 2_000_000_000])),
  }
}

test "any habit that's accepted can be grown, under any sun, anywhere" (seed: u32) {
  var rng = random.new(seed)
  x = i32(pick(edit rng, [0, -2_147_400_000, 2_147_400_000]))
  roof = cuboid(point(x - 900, -900, 3100), point(x + 900, 900, 3101))
  var plan = Plan(Site { ..open_site, buildings: [roof] })
  for y in [0, 700] {
    habit = odd_habit(edit rng)
    _ = plan.plant(Planting {
      base: point(x, i32(y), 0),
      height: min(habit.height, 3000),
      habit,
      seed,
    })
  }

  for _ in 0..4 {
    suns = List.filled_by(2, _ => {
      (east, north) = (pick(edit rng, [0.0, 1.0, -1e-40]), pick(edit rng, [0.0, -1.0]))
      sun(east, north, pick(edit rng, [1e-300, 1.0]), pick(edit rng, [1e-320, 1.0, 1e300]))
    })

    plan.grow(suns)
    expect 0.0 <= plan.sun_hours([point(x, 0, 0)], suns)[0] <= suns[0].hours + suns[1].hours

    // The first spot is in the foot of a trunk.
    days = [Day { day_of_year: 1, suns }]
    by_date = plan.sun_hours_by_date([point(x, 0, 0), point(x, 300, 0)], days)[0]
    expect by_date[0] == 0.0 or plan.branches(0).is_empty()
    expect 0.0 <= by_date[1] <= plan.sun_hours([point(x, 300, 0)], suns)[0]
  }

  expect plan.branches(0).all(branch => branch.radius > 0.0 and branch.leaf_area >= 0.0)
}
