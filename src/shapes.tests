// Checks the sizes and shapes that trees grow to over many seasons, as a caller sees them.

import random
import ../shade { Plan, Site }
import ./geometry { Point }
import ./habit { Crown, Habit }
import ./testing/draws { pick }
import ./testing/plans { grow_for, ids_of, open_site, plan_of }
import ./testing/samples { cuboid, planting_at, point, rowan, sun }
import ./tree { Planting }

// Grows one tree in an open field.
fn grown_alone(planting: Planting, seasons: Int) -> Plan {
  var plan = plan_of(open_site, [planting])
  grow_for(edit plan, seasons)
  plan
}

fn height_of(plan: Plan) -> i32 {
  plan.branches(0).map(branch => branch.end.z).max() else panic("the tree is alive")
}

fn leaf_area_of(plan: Plan, tree: Int, is_counted: fn(Point) -> Bool) -> F64 {
  plan.branches(tree).filter(branch => is_counted(branch.end)).sum(branch => branch.leaf_area)
}

// Returns the square metres of shadow from a tree at the origin. Shade is dappled, so one ray says
// little.
fn shaded_area(plan: Plan) -> F64 {
  ground = List.filled_by(400, n => point(i32(n % 20 * 500 - 9000), i32(n / 20 * 500 - 5000), 0))
  plan.sun_hours(ground, [sun(1.0, 0.1, 1.0, 1.0)]).sum(lit => (1.0 - lit) / 4.0)
}

test "the size of the cubes changes a mature tree's shadow by less than a fifth" {
  areas = [400, 500, 1000].map(cube_size => {
    var plan = plan_of(Site { ..open_site, cube_size: i32(cube_size) }, [planting_at(0, 0)])
    grow_for(edit plan, 30)
    shaded_area(plan)
  })

  expect areas.all(area => area.is_near(areas[1], areas[1] / 5.0))
}

test "a tree in the open grows to its habit's size and no further, and its shade spreads" {
  var plan = Plan(open_site), shaded_areas = List<F64>()
  habit = Habit { ..rowan, crown: each(Crown.all) }
  tree = plan.plant(Planting { ..planting_at(0, 0), habit })
  for seasons in [0, 5, 25] {
    grow_for(edit plan, seasons)
    shaded_areas.push(shaded_area(plan))
  }

  branches = plan.branches(tree)
  expect branches.map(branch => branch.end.z).max() is some(top) and 5700 <= top <= 6000
  expect branches.map(branch => branch.end.vector().xy().length()).max_by(out => out) is some(out)
    and 2200.0 <= out <= 2500.0
  expect branches.all(branch => branch.order == 0 or branch.end.z >= habit.clear_stem)
  expect shaded_areas[0] < 2.0 < shaded_areas[1] < 10.0 < shaded_areas[2] < 26.0
}

test "an upright tree with narrow forks grows a crown, and casts shade" {
  upright = Habit { ..rowan, branch_angle: 20.0, lift: 0.4 }
  expect shaded_area(grown_alone(Planting { ..planting_at(0, 0), habit: upright }, 20)) > 5.0
}

test "a dense shrub in an open field lives and grows, however high its ground is" {
  habit = Habit {
    ..rowan,
    height: 2500,
    spread: 2500,
    clear_stem: 0,
    growth: 250,
    twig_spacing: 200,
    leaf_area: 2.0,
    dark_below: 0.35,
    sprout_above: 0.45,
    dark_seasons: 2,
  }

  base = point(250, 250, i32(each(0..10) * 50))
  branches = grown_alone(Planting { base, height: 750, habit, seed: 1 }, 20).branches(0)
  expect branches.any(branch => branch.end.z > base.z + 2000)
}

test "a tree with four times as much leaf on its twigs doesn't lose its shade" {
  usual = Habit { ..rowan, dark_below: 0.35, sprout_above: 0.45 }
  leafy = Habit { ..usual, leaf_area: 4.0 * usual.leaf_area }
  area = shaded_area(grown_alone(Planting { ..planting_at(0, 0), habit: usual }, 25))
  expect shaded_area(grown_alone(Planting { ..planting_at(0, 0), habit: leafy }, 25)) > 0.75 * area
}

// Returns the width of the trunk, scaled to a crown with a square metre of leaf.
fn trunk_for_its_leaf(habit: Habit, seed: u64) -> F64 {
  plan = grown_alone(Planting { ..planting_at(0, 0), height: 800, habit, seed }, 8)
  2.0 * plan.branches(0)[0].radius / leaf_area_of(plan, 0, _ => true).sqrt()
}

test "trees of one size and total leaf have much the same trunk, however fine their twigs" (
  seed: u32,
) {
  var rng = random.new(seed)
  crown = pick(edit rng, Crown.all)
  usual = Habit { ..rowan, height: 2000, spread: 1500, clear_stem: 300, crown, growth: 300 }
  other = Habit { ..usual, twig_spacing: i32(rng.between(80, 600)), leaf_area: 0.02 + rng.float() }
  ratio = trunk_for_its_leaf(other, seed) / trunk_for_its_leaf(usual, seed)
  expect 1.0 / 1.5 < ratio < 1.5
}

fn from_a_seedling(habit: Habit, seed: u64, seasons: Int) -> Plan {
  grown_alone(Planting { ..planting_at(0, 0), height: habit.height / 10, habit, seed }, seasons)
}

// It's a mean, since one small plant can have half the leaf of another with the same habit.
fn usual_leaf_area(habit: Habit, seed: u64) -> F64 {
  [seed, seed + 1, seed + 2].sum(one => leaf_area_of(from_a_seedling(habit, one, 25), 0, _ => true))
    / 3.0
}

test "however fast a plant is, it gains height sooner and fills its crown like a slow one" (
  seed: u32,
) {
  var rng = random.new(seed)
  (height, spread) = (i32(rng.between(900, 6000)), i32(rng.between(900, 3000)))
  least = min(height, spread)
  slow = Habit {
    ..rowan,
    height,
    spread,
    clear_stem: i32(rng.below(height / 2)),
    crown: pick(edit rng, Crown.all),
    growth: least / 3,
    twig_spacing: least / 4,
  }

  fast = Habit { ..slow, growth: pick(edit rng, [least / 2, least, height, 2 * height, 200_000]) }
  expect height_of(from_a_seedling(fast, seed, 2)) >= height_of(from_a_seedling(slow, seed, 2))
  expect height_of(from_a_seedling(fast, seed, 25)) > height / 5 * 4
  expect usual_leaf_area(fast, seed) > 0.5 * usual_leaf_area(slow, seed)
}

test "a fast, narrow cone doesn't shoot past its own skirt, and leave it empty" {
  (height, spread, clear_stem) = each((3828, 1542, 620), (5277, 977, 2248), (3190, 2411, 1054))
  slow = Habit {
    ..rowan,
    height: i32(height),
    spread: i32(spread),
    clear_stem: i32(clear_stem),
    crown: :conical,
    growth: i32(spread / 3),
    twig_spacing: i32(spread / 4),
  }

  expect usual_leaf_area(Habit { ..slow, growth: 200_000 }, 1) > 0.75 * usual_leaf_area(slow, 1)
}

test "a single twig in an open field isn't dark, even if it needs all of the light" {
  habit = Habit { ..rowan, dark_below: 1.0, sprout_above: 1.0, dark_seasons: 1 }
  planting = Planting { ..planting_at(130, 170), height: i32(each(1..=6) * 100), habit }
  expect not grown_alone(planting, 1).branches(0).is_empty()
}

test "a tree behind a tower dies in its third dark season in a row, and grows in none of them" {
  tower = cuboid(point(-90_000, -9000, 0), point(90_000, -5000, 90_000))
  var plan = Plan(Site { ..open_site, buildings: [tower] })
  tree = plan.plant(planting_at(0, 0))
  (south, north) = (sun(0.0, -1.0, 1.0, 1.0), sun(0.0, 1.0, 1.0, 1.0))
  for light in [south, south, north] { plan.grow([light]) }
  grown = ids_of(plan, tree)
  expect grown.size > 5
  for _ in 0..2 { plan.grow([south]) }
  expect ids_of(plan, tree) == grown
  plan.grow([south])
  expect ids_of(plan, tree).is_empty()
  plan.grow([north])
  expect ids_of(plan, tree).is_empty()
}

test "a tree has fewer leaves on the side that a neighbour shades" {
  var alone = Plan(open_site)
  tree = alone.plant(planting_at(0, 0))
  var crowded = alone.duplicate()
  _ = crowded.plant(Planting { ..planting_at(2000, 0), seed: 2 })
  grow_for(edit alone, 20)
  grow_for(edit crowded, 20)
  facing = leaf_area_of(crowded, tree, end => end.x > 500)
  expect facing < 0.7 * leaf_area_of(alone, tree, end => end.x > 500)
  expect facing < 0.7 * leaf_area_of(crowded, tree, end => end.x < -500)
}

test "a crown grows up to a clearance and over it, but not into it" {
  lane = cuboid(point(500, -9000, 0), point(9000, 9000, 3500))
  var plan = Plan(Site { ..open_site, clearances: [lane] })
  tree = plan.plant(planting_at(0, 0))
  grow_for(edit plan, 20)
  expect plan.branches(tree).all(branch => branch.end.x < 500 or branch.end.z > 3500)
  expect leaf_area_of(plan, tree, end => end.x > 1500) > 1.0
}

test "the order in which trees are listed doesn't change how they grow" {
  (west, east) = (planting_at(0, 0), Planting { ..planting_at(2000, 0), seed: 2 })
  var one = Plan(open_site), other = Plan(open_site)
  expect one.plant(west) == other.plant(east) and one.plant(east) == other.plant(west)
  grow_for(edit one, 8)
  grow_for(edit other, 8)
  expect one.branches(0) == other.branches(1) and one.branches(1) == other.branches(0)
}
