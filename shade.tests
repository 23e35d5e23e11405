import random
import ./src/habit { Crown, Habit }
import ./src/testing/draws { pick }
import ./src/testing/plans { open_site }
import ./src/testing/samples { cuboid, planting_at, point, prism, rowan, sun }

fn Plan.ids(self, tree: Int) -> List<Int> { @branches(tree).map(branch => branch.id) }

test "a bad block is named by its list and its place there" {
  good = cuboid(point(0, 0, 0), point(9, 9, 9))
  dart = prism([(0, 0), (9, 0), (2, 2), (0, 9)], 0, 5)
  expect Plan(Site { ..open_site, buildings: [good, dart] }) fails problem
    and describe(problem) == "building 1 isn't convex, so give it as several blocks that are"
  expect Plan(Site { ..open_site, buildings: [good], clearances: [dart] }) fails :bad_clearance(
    BadBlock { index: 0, fault: :not_convex }
  )
}

test "a tree can't be planted in a building or a clearance" {
  blocks = [cuboid(point(0, 0, 0), point(9, 9, 9))]
  var plan =
    Plan(each(Site { ..open_site, buildings: blocks }, Site { ..open_site, clearances: blocks }))
  expect plan.plant(planting_at(5, 5)) fails :bad_planting(:no_room)
  expect plan.plant(planting_at(10, 5)) == 0
}

test "pruning changes one tree of one plan" {
  var plan = Plan(open_site)
  expect plan.plant(planting_at(0, 0)) == 0 and plan.plant(planting_at(9000, 0)) == 1
  before = plan.duplicate()
  plan.prune(1, 2)
  expect plan.ids(0) == [0, 1, 2, 3, 4] and plan.ids(1) == [0, 1]
  expect before.ids(1) == [0, 1, 2, 3, 4]
}

test "a skeleton gives each branch its own leaves and thickness, when others are missing" {
  var plan = Plan(open_site)
  tree = plan.plant(planting_at(0, 0))
  plan.prune(tree, 2)
  plan.grow_for(2)

  // The pruned joints are 600 mm each, and still count towards the wood that carried them.
  branches = plan.branches(tree)
  expect branches.size > 3 and branches[2].id == 5
  for branch in branches {
    metres = metres_of(branch)
    carried = branches.filter(other => other.parent == branch.id).sum(other => wood_of(other))
    pruned = if branch.id == 1 { 1.8 } else { 0.0 }
    expect wood_of(branch).is_near(metres + carried + pruned, 1e-9)

    // The foot is the only wood that's both old and a metre from a tip.
    expect branch.leaf_area.is_near(if branch.id == 0 { 0.0 } else { 0.6 * metres }, 1e-9)
  }
}

fn metres_of(branch: LivingBranch) -> F64 {
  (branch.end.vector() - branch.start.vector()).length() / 1000.0
}

// Returns the metres of wood that a branch's radius says it has carried, including itself.
fn wood_of(branch: LivingBranch) -> F64 { 0.7 * (branch.radius / 5.5).powi(2) / rowan.leaf_area }

test "only a living branch of a planted tree can be pruned" {
  var plan = Plan(open_site)
  plan.prune(plan.plant(planting_at(0, 0)), 2)
  expect plan.prune(each(-1, 1), 0) fails :no_such_tree
  expect plan.prune(0, each(-1, 5)) fails :no_such_branch
  expect plan.prune(0, 3) fails :branch_is_dead
  expect plan.branches(1) fails :no_such_tree
}

test "cubes that are smaller than a cluster of leaves are refused" {
  expect Plan(Site { ..open_site, cube_size: i32(each(0, 399)) }) fails :bad_cube_size
}

test "a building casts shade, and a clearance doesn't" {
  buildings = [cuboid(point(0, 0, 100), point(9, 9, 200))]
  clearances = [cuboid(point(20, 0, 100), point(29, 9, 200))]
  plan = Plan(Site { ..open_site, buildings, clearances })
  expect plan.sun_hours([point(5, 5, 0), point(25, 5, 0)], [sun(0.0, 0.0, 1.0, 4.0)]) == [0.0, 4.0]
  expect plan.sun_hours([], [sun(0.0, 0.0, 0.0, 4.0)]) fails :bad_sun(0)
}

test "a tree's shade goes as soon as it's felled" {
  var plan = Plan(open_site)
  tree = plan.plant(planting_at(0, 0))
  (spots, suns) = ([point(100, 100, 0)], [sun(0.0, 0.0, 1.0, 4.0)])
  expect 0.0 < plan.sun_hours(spots, suns)[0] < 1.0
  plan.prune(tree, 0)
  expect plan.sun_hours(spots, suns) == [4.0]
}

// Light from overhead and from all four sides.
fn even_sky() -> List<Sun> {
  [(0.0, 0.0), (1.0, 0.1), (-1.0, -0.1), (-0.1, 1.0), (0.1, -1.0)].map(
    ((x, y)) => sun(x, y, 0.9, 1.0)
  )
}

fn Plan.grow_for(edit self, seasons: Int) {
  for _ in 0..seasons { @grow(even_sky()) }
}

fn Plan.leaf_area(self, tree: Int, is_counted: fn(Point) -> Bool) -> F64 {
  @branches(tree).filter(branch => is_counted(branch.end)).sum(branch => branch.leaf_area)
}

// Returns the square metres of shadow from a tree at the origin. Shade is dappled, so one ray says
// little.
fn Plan.shaded_area(self) -> F64 {
  ground = List.filled_by(400, n => point(i32(n % 20 * 500 - 9000), i32(n / 20 * 500 - 5000), 0))
  @sun_hours(ground, [sun(1.0, 0.1, 1.0, 1.0)]).sum(lit => (1.0 - lit) / 4.0)
}

test "the size of the cubes changes a mature tree's shadow by less than a fifth" {
  areas = [400, 500, 1000].map(cube_size => {
    var plan = Plan(Site { ..open_site, cube_size: i32(cube_size) })
    _ = plan.plant(planting_at(0, 0))
    plan.grow_for(30)
    plan.shaded_area()
  })

  expect areas.all(area => area.is_near(areas[1], areas[1] / 5.0))
}

test "a tree in the open grows to its habit's size and no further, and its shade spreads" {
  var plan = Plan(open_site), shaded_areas = List<F64>()
  habit = Habit { ..rowan, crown: each(Crown.all) }
  tree = plan.plant(Planting { ..planting_at(0, 0), habit })
  for seasons in [0, 5, 25] {
    plan.grow_for(seasons)
    shaded_areas.push(plan.shaded_area())
  }

  branches = plan.branches(tree)
  expect branches.map(branch => branch.end.z).max() is some(top) and 5700 <= top <= 6000
  expect branches.map(branch => branch.end.vector().xy().length()).max_by(out => out) is some(out)
    and 2200.0 <= out <= 2500.0
  expect branches.all(branch => branch.order == 0 or branch.end.z >= habit.clear_stem)
  expect shaded_areas[0] < 2.0 < shaded_areas[1] < 10.0 < shaded_areas[2] < 26.0
}

// Grows one tree in an open field.
fn grown_alone(planting: Planting, seasons: Int) -> Plan {
  var plan = Plan(open_site)
  _ = plan.plant(planting)
  plan.grow_for(seasons)
  plan
}

test "an upright tree with narrow forks grows a crown, and casts shade" {
  upright = Habit { ..rowan, branch_angle: 20.0, lift: 0.4 }
  expect grown_alone(Planting { ..planting_at(0, 0), habit: upright }, 20).shaded_area() > 5.0
}

test "a dense shrub in an open field lives and grows, however high its ground is" {
  habit = Habit {
    ..rowan,
    height: 2500,
    spread: 2500,
    clear_stem: 0,
    growth: 250,
    twig_spacing: 200,
    leaf_area: 2.0,
    dark_below: 0.35,
    sprout_above: 0.45,
    dark_seasons: 2,
  }

  base = point(250, 250, i32(each(0..10) * 50))
  branches = grown_alone(Planting { base, height: 750, habit, seed: 1 }, 20).branches(0)
  expect branches.any(branch => branch.end.z > base.z + 2000)
}

test "a tree with four times as much leaf on its twigs doesn't lose its shade" {
  usual = Habit { ..rowan, dark_below: 0.35, sprout_above: 0.45 }
  leafy = Habit { ..usual, leaf_area: 4.0 * usual.leaf_area }
  area = grown_alone(Planting { ..planting_at(0, 0), habit: usual }, 25).shaded_area()
  expect grown_alone(Planting { ..planting_at(0, 0), habit: leafy }, 25).shaded_area() > 0.75 * area
}

// Returns the width of the trunk, scaled to a crown with a square metre of leaf.
fn trunk_for_its_leaf(habit: Habit, seed: u64) -> F64 {
  plan = grown_alone(Planting { ..planting_at(0, 0), height: 800, habit, seed }, 8)
  2.0 * plan.branches(0)[0].radius / plan.leaf_area(0, _ => true).sqrt()
}

test "trees of one size and total leaf have much the same trunk, however fine their twigs" (
  seed: u32,
) {
  var rng = random.new(seed)
  crown = pick(edit rng, Crown.all)
  usual = Habit { ..rowan, height: 2000, spread: 1500, clear_stem: 300, crown, growth: 300 }
  other = Habit { ..usual, twig_spacing: i32(rng.between(80, 600)), leaf_area: 0.02 + rng.float() }
  ratio = trunk_for_its_leaf(other, seed) / trunk_for_its_leaf(usual, seed)
  expect 1.0 / 1.5 < ratio < 1.5
}

fn Plan.height(self) -> i32 {
  @branches(0).map(branch => branch.end.z).max() else panic("the tree is alive")
}

fn from_a_seedling(habit: Habit, seed: u64, seasons: Int) -> Plan {
  grown_alone(Planting { ..planting_at(0, 0), height: habit.height / 10, habit, seed }, seasons)
}

// It's a mean, since one small plant can have half the leaf of another with the same habit.
fn usual_leaf_area(habit: Habit, seed: u64) -> F64 {
  [seed, seed + 1, seed + 2].sum(one => from_a_seedling(habit, one, 25).leaf_area(0, _ => true))
    / 3.0
}

test "however fast a plant is, it gains height sooner and fills its crown like a slow one" (
  seed: u32,
) {
  var rng = random.new(seed)
  (height, spread) = (i32(rng.between(900, 6000)), i32(rng.between(900, 3000)))
  least = min(height, spread)
  slow = Habit {
    ..rowan,
    height,
    spread,
    clear_stem: i32(rng.below(height / 2)),
    crown: pick(edit rng, Crown.all),
    growth: least / 3,
    twig_spacing: least / 4,
  }

  fast = Habit { ..slow, growth: pick(edit rng, [least / 2, least, height, 2 * height, 200_000]) }
  expect from_a_seedling(fast, seed, 2).height() >= from_a_seedling(slow, seed, 2).height()
  expect from_a_seedling(fast, seed, 25).height() > height / 5 * 4
  expect usual_leaf_area(fast, seed) > 0.5 * usual_leaf_area(slow, seed)
}

test "a fast, narrow cone doesn't shoot past its own skirt, and leave it empty" {
  (height, spread, clear_stem) = each((3828, 1542, 620), (5277, 977, 2248), (3190, 2411, 1054))
  slow = Habit {
    ..rowan,
    height: i32(height),
    spread: i32(spread),
    clear_stem: i32(clear_stem),
    crown: :conical,
    growth: i32(spread / 3),
    twig_spacing: i32(spread / 4),
  }

  expect usual_leaf_area(Habit { ..slow, growth: 200_000 }, 1) > 0.75 * usual_leaf_area(slow, 1)
}

test "a single twig in an open field isn't dark, even if it needs all of the light" {
  habit = Habit { ..rowan, dark_below: 1.0, sprout_above: 1.0, dark_seasons: 1 }
  planting = Planting { ..planting_at(130, 170), height: i32(each(1..=6) * 100), habit }
  expect not grown_alone(planting, 1).branches(0).is_empty()
}

test "a season with no daylight is refused" {
  var plan = Plan(open_site)
  expect plan.grow([]) fails :no_daylight
  expect plan.grow([sun(0.0, 0.0, -1.0, 9.0), sun(0.0, 0.0, 1.0, 0.0)]) fails :no_daylight
  expect plan.grow([sun(0.0, 0.0, 1.0, -1.0)]) fails :bad_sun(0)
}

test "a tree behind a tower dies in its third dark season in a row, and grows in none of them" {
  tower = cuboid(point(-90_000, -9000, 0), point(90_000, -5000, 90_000))
  var plan = Plan(Site { ..open_site, buildings: [tower] })
  tree = plan.plant(planting_at(0, 0))
  (south, north) = (sun(0.0, -1.0, 1.0, 1.0), sun(0.0, 1.0, 1.0, 1.0))
  for light in [south, south, north] { plan.grow([light]) }
  grown = plan.ids(tree)
  expect grown.size > 5
  for _ in 0..2 { plan.grow([south]) }
  expect plan.ids(tree) == grown
  plan.grow([south])
  expect plan.ids(tree).is_empty()
  plan.grow([north])
  expect plan.ids(tree).is_empty()
}

test "a tree has fewer leaves on the side that a neighbour shades" {
  var alone = Plan(open_site)
  tree = alone.plant(planting_at(0, 0))
  var crowded = alone.duplicate()
  _ = crowded.plant(Planting { ..planting_at(2000, 0), seed: 2 })
  alone.grow_for(20)
  crowded.grow_for(20)
  facing = crowded.leaf_area(tree, end => end.x > 500)
  expect facing < 0.7 * alone.leaf_area(tree, end => end.x > 500)
  expect facing < 0.7 * crowded.leaf_area(tree, end => end.x < -500)
}

test "a crown grows up to a clearance and over it, but not into it" {
  lane = cuboid(point(500, -9000, 0), point(9000, 9000, 3500))
  var plan = Plan(Site { ..open_site, clearances: [lane] })
  tree = plan.plant(planting_at(0, 0))
  plan.grow_for(20)
  expect plan.branches(tree).all(branch => branch.end.x < 500 or branch.end.z > 3500)
  expect plan.leaf_area(tree, end => end.x > 1500) > 1.0
}

test "a stump grows a new crown, whose branches have new ids" {
  var plan = Plan(open_site)
  tree = plan.plant(planting_at(0, 0))
  plan.grow_for(4)
  used = plan.ids(tree)
  plan.prune(tree, 1)
  plan.grow_for(10)
  expect plan.ids(tree).size > 100 and plan.ids(tree).filter(id => used.has(id)) == [0]
}

test "the order in which trees are listed doesn't change how they grow" {
  (west, east) = (planting_at(0, 0), Planting { ..planting_at(2000, 0), seed: 2 })
  var one = Plan(open_site), other = Plan(open_site)
  expect one.plant(west) == other.plant(east) and one.plant(east) == other.plant(west)
  one.grow_for(8)
  other.grow_for(8)
  expect one.branches(0) == other.branches(1) and one.branches(1) == other.branches(0)
}

fn odd_habit(edit rng: random.Rng) -> Habit {
  height = i32(pick(edit rng, [1, 50, 3000, 9000]))
  dark_below = pick(edit rng, [0.0, 0.3, 1.0])
  Habit {
    height,
    spread: i32(pick(edit rng, [1, 500, 9000])),
    clear_stem: i32(pick(edit rng, [0, height / 2, height - 1])),
    crown: pick(edit rng, Crown.all),
    growth: i32(pick(edit rng, [10, 700, 2500, 200_000])),
    twig_spacing: i32(pick(edit rng, [100, 900, 200_000])),
    branch_angle: pick(edit rng, [0.0, 50.0, 180.0]),
    lift: pick(edit rng, [-1.0, 0.0, 1.0]),
    light_seeking: pick(edit rng, [0.0, 1.0]),
    leaf_area: pick(edit rng, [1e-300, 0.5, 100.0]),
    dark_below,
    sprout_above: dark_below,
    dark_seasons: i32(pick(edit rng, [1, 2, 2_000_000_000])),
  }
}

test "any habit that's accepted can be grown, under any sun, anywhere" (seed: u32) {
  var rng = random.new(seed)
  x = i32(pick(edit rng, [0, -2_147_400_000, 2_147_400_000]))
  roof = cuboid(point(x - 900, -900, 3100), point(x + 900, 900, 3101))
  var plan = Plan(Site { ..open_site, buildings: [roof] })
  for y in [0, 700] {
    habit = odd_habit(edit rng)
    _ = plan.plant(Planting {
      base: point(x, i32(y), 0),
      height: min(habit.height, 3000),
      habit,
      seed,
    })
  }

  for _ in 0..4 {
    suns = List.filled_by(2, _ => {
      (east, north) = (pick(edit rng, [0.0, 1.0, -1e-40]), pick(edit rng, [0.0, -1.0]))
      sun(east, north, pick(edit rng, [1e-300, 1.0]), pick(edit rng, [1e-320, 1.0, 1e300]))
    })

    plan.grow(suns)
    expect 0.0 <= plan.sun_hours([point(x, 0, 0)], suns)[0] <= suns[0].hours + suns[1].hours

    // The first spot is in the foot of a trunk.
    days = [Day { day_of_year: 1, suns }]
    by_date = plan.sun_hours_by_date([point(x, 0, 0), point(x, 300, 0)], days)[0]
    expect by_date[0] == 0.0 or plan.branches(0).is_empty()
    expect 0.0 <= by_date[1] <= plan.sun_hours([point(x, 300, 0)], suns)[0]
  }

  expect plan.branches(0).all(branch => branch.radius > 0.0 and branch.leaf_area >= 0.0)
}
