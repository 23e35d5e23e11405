import ./habit { Habit }
import ./testing/samples { cuboid, planting_at, point, rowan }
import ./tree { Planting }

// A stem of five joints, with the ids 0 to 4, whose ends are 600 mm apart.
fn stem(habit: Habit, seed: u64 = 1) -> Tree {
  Tree(Planting { ..planting_at(0, 0), habit, seed }, [])
}

const overhead = Light { hours: 8.0, towards: Vec3 { x: 0.0, y: 0.0, z: 8.0 } }

// A share of the open field's light, which comes from this far to the east of overhead.
fn light(share: F64, east: F64 = 0.0) -> Light {
  Light { hours: 8.0 * share, towards: vec3(east, 0.0, 1.0) * (8.0 * share) }
}

// Gives every twig the same light for a season, and returns how each new shoot runs.
fn Tree.shoots_in(edit self, given: Light, obstacles: [Solid] = []) -> List<Shoot> {
  (twigs, count) = (@twigs_for_growth(), @skeleton.branches.size)
  grow_tree(edit self, twigs, twigs.map(_ => given), overhead, obstacles)
  @skeleton.branches[count..].map(branch => {
    Shoot { order: branch.order, run: branch.end.vector() - branch.start.vector() }
  })
}

data Shoot { order: Int, run: Vec3<F64> }

fn first_shoots(habit: Habit, given: Light, seed: u64 = 1) -> List<Shoot> {
  var tree = stem(habit, seed)
  tree.shoots_in(given)
}

// The top joint's shoots have room to go any way.
const roomy = Habit { ..rowan, height: 9000, spread: 9000, clear_stem: 0 }

fn leader(shoots: [Shoot]) -> Vec3<F64> {
  (shoots.first_where(shoot => shoot.order == 0) else panic("the trunk grew")).run
}

fn first_limb(shoots: [Shoot]) -> Vec3<F64> {
  (shoots.first_where(shoot => shoot.order == 1) else panic("the trunk forked")).run
}

fn slope(run: Vec3<F64>) -> F64 { run.z / run.xy().length() }

test "a shoot turns towards the side that its light comes from" (seed: u32) {
  east = each(-0.6, 0.6)
  runs = [0.0, 0.5, 1.0].map(light_seeking => {
    // A level bud can't lose its space to the leader, so each habit's first limb is the same bud's.
    habit = Habit { ..roomy, branch_angle: 90.0, light_seeking }
    shoots = first_shoots(habit, light(0.5, east), seed)
    [leader(shoots), first_limb(shoots)].map(run => run.normalize_or_zero().x * east)
  })

  for shoot in 0..2 { expect runs[0][shoot] < runs[1][shoot] < runs[2][shoot] }
}

test "a tree doesn't turn to a low sun that nothing shades it from" (seed: u32) {
  var tree = stem(Habit { ..roomy, light_seeking: 1.0 }, seed), under_high_sun = copy tree
  twigs = tree.twigs_for_growth()
  grow_tree(edit tree, twigs, twigs.map(_ => light(1.0, 0.5)), light(1.0, 0.5), [])
  _ = under_high_sun.shoots_in(overhead)
  expect tree.skeleton.branches == under_high_sun.skeleton.branches
}

test "a limb that forks level droops in a weeping habit, and rises in an upright one" (seed: u32) {
  lift = each(-1.0, -0.5, 0.0, 0.5, 1.0)
  shoots = first_shoots(Habit { ..roomy, branch_angle: 90.0, lift }, overhead, seed)
  expect slope(first_limb(shoots)).is_near(0.4 * lift, 0.01)

  // The trunk goes up, whatever its limbs do.
  expect slope(leader(shoots)) > 10.0
}

test "a limb leaves the trunk at its habit's angle" (seed: u32) {
  branch_angle = each(55.0, 90.0, 120.0)
  limb = first_limb(first_shoots(Habit { ..roomy, branch_angle, lift: 0.0 }, overhead, seed))
  expect (limb.z / limb.length()).acos().to_degrees().is_near(branch_angle, 0.5)
}

// A fork that's within 5 degrees of a straight line has no side to go to.
type ForkDegrees = Int where 5 <= it <= 175
type LiftPercent = Int where -100 <= it <= 100
type Spacing = i32 where 200 <= it <= 1500

test "a well-lit stem puts out limbs all round, whatever its angle, lift and spacing" (
  degrees: ForkDegrees,
  lift: LiftPercent,
  twig_spacing: Spacing,
  seed: u32,
) {
  habit = Habit { ..roomy, branch_angle: F64(degrees), lift: F64(lift) / 100.0, twig_spacing }
  seeds = List.filled_by(20, stem => u64(seed) + u64(stem))
  shoots = seeds.flat_map(its_seed => first_shoots(habit, overhead, its_seed))
  limbs = shoots.filter(shoot => shoot.order == 1)
  expect limbs.size >= 2 * seeds.size
  for side in [-1.0, 1.0] {
    expect limbs.any(limb => limb.run.x * side > 0.0) and limbs.any(limb => limb.run.y * side > 0.0)
  }
}

test "a shoot is shorter in less light" {
  // A third of the way to its full height, the trunk has slowed from 600 mm to 460 mm.
  (share, length) = each((1.0, 460.0), (0.5, 345.0), (0.3, 299.0))
  expect leader(first_shoots(roomy, light(share))).length().is_near(length, 1.0)
}

test "a twig is dark under dark_below, grows from sprout_above, and rests in between" {
  (dark_below, sprout_above) = each((0.125, 0.25), (0.5, 0.75))
  (share, dark_seasons, grows) = each(
    (0.0, 1, false),
    (dark_below - 1e-9, 1, false),
    (dark_below, 0, false),
    (sprout_above - 1e-9, 0, false),
    (sprout_above, 0, true),
  )

  var tree = stem(Habit { ..rowan, dark_below, sprout_above })
  expect tree.shoots_in(light(share)).is_empty() != grows
  expect tree.skeleton.branches.all(branch => branch.dark_seasons == dark_seasons)
}

test "a habit that's never dark still needs some light to grow" {
  var tree = stem(Habit { ..rowan, dark_below: 0.0, sprout_above: 0.0 })
  expect tree.shoots_in(light(0.0)).is_empty()
  expect tree.skeleton.branches.all(branch => branch.dark_seasons == 0)
}

test "each seed grows its own tree, and the same one every time" {
  seeds: List<u64> = [0, 1, 2, 1 << 32, u64.max_value()]
  for one in seeds {
    for other in seeds {
      is_alike = first_shoots(rowan, overhead, one) == first_shoots(rowan, overhead, other)
      expect is_alike == (one == other)
    }
  }
}

test "most leaders feel their way past a beam that's straight above them" {
  beam = Solid(cuboid(point(-9000, -40, 3300), point(9000, 40, 3350)))
  var passed = 0
  for seed in 0..100 {
    var tree = stem(roomy, u64(seed))
    if tree.shoots_in(overhead, [beam]).any(shoot => shoot.order == 0) { passed += 1 }
  }

  expect passed >= 50
}

test "a tree grows the same shape wherever it stands, even on a roof" (seed: u32) {
  var at_origin = stem(rowan, seed)
  var moved = Tree(Planting { ..planting_at(0, 0), base: point(-7310, 1270, 9050), seed }, [])
  for _ in 0..3 {
    expect moved.shoots_in(light(0.8, 0.3)) == at_origin.shoots_in(light(0.8, 0.3))
  }
}

test "a leader wanders to no side more than another" {
  drift = List.filled_by(400, seed => leader(first_shoots(rowan, overhead, u64(seed))))
  expect (drift.sum(run => run.x) / 400.0).abs() < 2.0
  expect (drift.sum(run => run.y) / 400.0).abs() < 2.0
  expect drift.count(run => run.xy().length() > 10.0) > 200
}

// One joint, 3 m tall, whose level buds head for the eight cells of that size around its top.
fn post(seed: u64) -> Tree {
  stem(Habit { ..roomy, branch_angle: 90.0, lift: 0.0, twig_spacing: 3000 }, seed)
}

// Grows for a season in which only the post's own leaves get any light.
fn Tree.light_the_post(edit self) {
  twigs = @twigs_for_growth()
  lights = twigs.map(twig => light(if twig.id == 0 { 1.0 } else { 0.0 }))
  grow_tree(edit self, twigs, lights, overhead, [])
}

test "a joint has at most one living limb for each cell, and a shed limb frees its cell" (
  seed: u32,
) {
  var tree = post(seed)
  for _ in 0..30 {
    tree.light_the_post()
    limbs = tree.skeleton.branches.filter(branch => branch.order == 1 and branch.fate is :living)
    cells = limbs.map(limb => {
      way = (limb.end.vector() - limb.start.vector()).normalize_or_zero()
      (nearest(way.x), nearest(way.y))
    })

    expect Set.of(cells).size == limbs.size
  }

  // Its limbs get no light, so they keep dying, and the same cells are filled again.
  expect tree.skeleton.branches.count(branch => branch.order == 1) > 16
}

test "twig spacing still limits a crown whose forks are straight, and that nothing shades" {
  [straight, wide] = [each(0.0, 180.0), 55.0].map(branch_angle => {
    var tree = stem(Habit { ..rowan, branch_angle })
    for _ in 0..20 { _ = tree.shoots_in(overhead) }
    tree.twigs_for_growth().size
  }) else panic("there are two")

  expect straight < 10 * wide
}

test "twigs that are three times as far apart are far fewer" {
  [close, far] = [400, 1200].map(spacing => {
    // It's planted with one joint at either spacing.
    habit = Habit { ..roomy, twig_spacing: i32(spacing) }
    var tree = Tree(Planting { ..planting_at(0, 0), habit, height: 400 }, [])
    for _ in 0..10 { _ = tree.shoots_in(overhead) }
    tree.twigs_for_growth().size
  }) else panic("there are two")

  expect close > 3 * far > 0
}
