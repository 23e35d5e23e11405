// Checks what pruning changes and what it leaves, as a caller sees it.

import random
import ../shade { LivingBranch, Plan }
import ./testing/draws { any_point, any_sun, around_origin }
import ./testing/gaps { stays_clear_of }
import ./testing/plans {
  all_hours, any_empty_plan, any_shrub, grow_for, ids_of, leafy_ends, open_site, plan_of,
}
import ./testing/samples { high_sun, planting_at, point, rowan, sun }
import ./tree { Planting }

test "pruning changes one tree of one plan" {
  var plan = Plan(open_site)
  expect plan.plant(planting_at(0, 0)) == 0 and plan.plant(planting_at(9000, 0)) == 1
  before = plan.duplicate()
  plan.prune(1, 2)
  expect ids_of(plan, 0) == [0, 1, 2, 3, 4] and ids_of(plan, 1) == [0, 1]
  expect ids_of(before, 1) == [0, 1, 2, 3, 4]
}

fn metres_of(branch: LivingBranch) -> F64 {
  (branch.end.vector() - branch.start.vector()).length() / 1000.0
}

// Returns the metres of wood that a branch's radius says it has carried, including itself.
fn wood_of(branch: LivingBranch) -> F64 { 0.7 * (branch.radius / 5.5).powi(2) / rowan.leaf_area }

test "a skeleton gives each branch its own leaves and thickness, when others are missing" {
  var plan = Plan(open_site)
  tree = plan.plant(planting_at(0, 0))
  plan.prune(tree, 2)
  grow_for(edit plan, 2)

  // The pruned joints are 600 mm each, and still count towards the wood that carried them.
  branches = plan.branches(tree)
  expect branches.size > 3 and branches[2].id == 5
  for branch in branches {
    metres = metres_of(branch)
    carried = branches.filter(other => other.parent == branch.id).sum(other => wood_of(other))
    pruned = if branch.id == 1 { 1.8 } else { 0.0 }
    expect wood_of(branch).is_near(metres + carried + pruned, 1e-9)

    // The foot is the only wood that's both old and a metre from a tip.
    expect branch.leaf_area.is_near(if branch.id == 0 { 0.0 } else { 0.6 * metres }, 1e-9)
  }
}

test "a stump grows a new crown, whose branches have new ids" {
  var plan = Plan(open_site)
  tree = plan.plant(planting_at(0, 0))
  grow_for(edit plan, 4)
  used = ids_of(plan, tree)
  plan.prune(tree, 1)
  grow_for(edit plan, 10)
  expect ids_of(plan, tree).size > 100 and ids_of(plan, tree).filter(id => used.has(id)) == [0]
}

test "a tree's shade goes as soon as it's felled" {
  var plan = Plan(open_site)
  tree = plan.plant(planting_at(0, 0))
  (spots, suns) = ([point(100, 100, 0)], [sun(0.0, 0.0, 1.0, 4.0)])
  expect 0.0 < plan.sun_hours(spots, suns)[0] < 1.0
  plan.prune(tree, 0)
  expect plan.sun_hours(spots, suns) == [4.0]
}

test "a cut draws a tree's outline in at once" (seed: u32) {
  var rng = random.new(seed)
  var plan = any_shrub(edit rng)
  for _ in 0..3 {
    if rng.choice(plan.branches(0)) is some(cut) { plan.prune(0, cut.id) }
  }

  ends = leafy_ends(plan)
  (spots, light) =
    (List.filled_by(100, _ => any_point(edit rng, around_origin(1500))), any_sun(edit rng))
  for at, hours in plan.sun_hours(spots, [light]) {
    if stays_clear_of(ends, spots[at], light.towards) { expect hours == 1.0 }
  }
}

test "no cut changes the leaves that stay, or takes any sun from a spot" (seed: u32) {
  var rng = random.new(seed), plan = any_empty_plan(edit rng)
  for _ in 0..2 {
    _ = plan.plant(Planting {
      base: any_point(edit rng, around_origin(500)),
      height: 2500,
      habit: rowan,
      seed,
    })
  }

  spots = List.filled_by(40, _ => any_point(edit rng, around_origin(2500)))
  suns = List.filled_by(4, _ => any_sun(edit rng))

  // Several cuts may come between two seasons.
  for _ in 0..4 {
    for _ in 0..rng.below(3) { plan.grow([high_sun]) }
    tree = rng.below(2)
    (before, had) = (plan.branches(tree), all_hours(plan, spots, suns, days: [1]))
    cut = rng.choice(before) else continue
    plan.prune(tree, cut.id)
    expect plan.branches(tree).all(kept => before.has(kept))
    has = all_hours(plan, spots, suns, days: [1])
    expect every at in 0..has.size { has[at] >= had[at] - 1e-6 }
  }
}

// Round numbers put many of a ray's steps right on a cube's face.
test "a cut doesn't tip a ray into a leafy cube that it used to pass" {
  var plan = plan_of(open_site, [planting_at(0, 0)])
  for _ in 0..each(1, 3) { plan.grow([high_sun]) }
  spots = List.filled_by(21 * 21, n => point(i32(n % 21 * 250 - 2500), i32(n / 21 * 250 - 2500), 0))
  suns = [sun(F64(each(-3..=3)), F64(each(-3..=0)), F64(each(1..=3)), 1.0)]
  had = plan.sun_hours(spots, suns)
  for branch in plan.branches(0).first_items(12) {
    var cut = plan.duplicate()
    cut.prune(0, branch.id)
    has = cut.sun_hours(spots, suns)
    expect every at in 0..has.size { has[at] >= had[at] }
  }
}
