// Checks which leaves may shade a spot, as a caller sees it.

import random
import ../shade { Day, LivingBranch, Plan, Site }
import ./geometry { Point }
import ./habit { Habit }
import ./testing/draws { any_point, any_sun, around_origin }
import ./testing/gaps { stays_clear_of }
import ./testing/plans { all_hours, open_site, plan_of }
import ./testing/samples { high_sun, planting_at, point, rowan, sun }
import ./tree { Planting }

const shrub = Habit {
  ..rowan,
  height: 2000,
  spread: 2000,
  clear_stem: 0,
  growth: 300,
  twig_spacing: 300,
}

fn empty_plan(edit rng: random.Rng) -> Plan {
  Plan(Site { ..open_site, cube_size: i32(rng.between(400, 2000)) })
}

// One shrub, which may still be a bare stem, anywhere among cubes of any usual size.
fn any_shrub(edit rng: random.Rng) -> Plan {
  var plan = empty_plan(edit rng)
  (base, height) = (any_point(edit rng, around_origin(500)), i32(rng.between(1, 1000)))
  _ = plan.plant(Planting { base, height, habit: shrub, seed: u64(rng.below(1000)) })
  for _ in 0..rng.below(6) { plan.grow([high_sun]) }
  plan
}

fn leafy(branches: [LivingBranch]) -> List<LivingBranch> {
  branches.filter(branch => branch.leaf_area > 0.0)
}

test "a spot that's as high as all of a tree's leaves gets all of any sun" (seed: u32) {
  var rng = random.new(seed)
  plan = any_shrub(edit rng)
  top = leafy(plan.branches(0)).map(branch => branch.end.z).max() else panic("it has leaves")
  spots = List.filled_by(40, n => {
    Point { ..any_point(edit rng, around_origin(2000)), z: top + i32(n % 2 * rng.below(500)) }
  })

  suns = List.filled_by(8, _ => any_sun(edit rng))
  expect plan.sun_hours(spots, suns).all(hours => hours == 8.0)

  // By date, the wood may still hide a whole sun.
  days = suns.map(light => Day { day_of_year: 1, suns: [light] })
  expect plan.sun_hours_by_date(spots, days).flatten().all(hours => hours == 0.0 or hours == 1.0)
}

test "a ray that stays clear of a tree's outline loses nothing to its leaves" (seed: u32) {
  var rng = random.new(seed)
  plan = any_shrub(edit rng)
  ends = leafy(plan.branches(0)).map(branch => branch.end)
  spots = List.filled_by(40, _ => any_point(edit rng, around_origin(1500)))
  for _ in 0..4 {
    light = any_sun(edit rng)
    in_full_leaf = plan.sun_hours(spots, [light])
    by_date = plan.sun_hours_by_date(spots, [Day { day_of_year: 1, suns: [light] }])[0]
    for at, spot in spots {
      if stays_clear_of(ends, spot, light.towards) {
        expect in_full_leaf[at] == 1.0 and by_date[at] == 1.0
      }
    }
  }
}

test "a cut draws a tree's outline in at once" (seed: u32) {
  var rng = random.new(seed)
  var plan = any_shrub(edit rng)
  for _ in 0..3 {
    if rng.choice(plan.branches(0)) is some(cut) { plan.prune(0, cut.id) }
  }

  ends = leafy(plan.branches(0)).map(branch => branch.end)
  (spots, light) =
    (List.filled_by(100, _ => any_point(edit rng, around_origin(1500))), any_sun(edit rng))
  for at, hours in plan.sun_hours(spots, [light]) {
    if stays_clear_of(ends, spots[at], light.towards) { expect hours == 1.0 }
  }
}

test "no cut changes the leaves that stay, or takes any sun from a spot" (seed: u32) {
  var rng = random.new(seed), plan = empty_plan(edit rng)
  for _ in 0..2 {
    _ = plan.plant(Planting {
      base: any_point(edit rng, around_origin(500)),
      height: 2500,
      habit: rowan,
      seed,
    })
  }

  spots = List.filled_by(40, _ => any_point(edit rng, around_origin(2500)))
  suns = List.filled_by(4, _ => any_sun(edit rng))

  // Several cuts may come between two seasons.
  for _ in 0..4 {
    for _ in 0..rng.below(3) { plan.grow([high_sun]) }
    tree = rng.below(2)
    (before, had) = (plan.branches(tree), all_hours(plan, spots, suns, days: [1]))
    cut = rng.choice(before) else continue
    plan.prune(tree, cut.id)
    expect plan.branches(tree).all(kept => before.has(kept))
    has = all_hours(plan, spots, suns, days: [1])
    expect every at in 0..has.size { has[at] >= had[at] - 1e-6 }
  }
}

// Round numbers put many of a ray's steps right on a cube's face.
test "a cut doesn't tip a ray into a leafy cube that it used to pass" {
  var plan = plan_of(open_site, [planting_at(0, 0)])
  for _ in 0..each(1, 3) { plan.grow([high_sun]) }
  spots = List.filled_by(21 * 21, n => point(i32(n % 21 * 250 - 2500), i32(n / 21 * 250 - 2500), 0))
  suns = [sun(F64(each(-3..=3)), F64(each(-3..=0)), F64(each(1..=3)), 1.0)]
  had = plan.sun_hours(spots, suns)
  for branch in plan.branches(0).first_items(12) {
    var cut = plan.duplicate()
    cut.prune(0, branch.id)
    has = cut.sun_hours(spots, suns)
    expect every at in 0..has.size { has[at] >= had[at] }
  }
}
