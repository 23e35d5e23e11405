import ./src/samples { cuboid, planting_at, point, prism, sun }

fn open_site() -> Site { Site { cube_size: 500, buildings: [], clearances: [] } }

fn Plan.ids(self, tree: Int) -> List<Int> { @branches(tree).map(branch => branch.id) }

test "a bad block is named by its list and its place there" {
  good = cuboid(point(0, 0, 0), point(9, 9, 9))
  dart = prism([(0, 0), (9, 0), (2, 2), (0, 9)], 0, 5)
  expect Plan(Site { ..open_site(), buildings: [good, dart] }) fails problem
    and describe(problem) == "building 1 isn't convex, so give it as several blocks that are"
  expect Plan(Site { ..open_site(), buildings: [good], clearances: [dart] }) fails :bad_clearance(
    BadBlock { index: 0, fault: :not_convex }
  )
}

test "a tree can't be planted in a building or a clearance" {
  blocks = [cuboid(point(0, 0, 0), point(9, 9, 9))]
  var plan = Plan(
    each(Site { ..open_site(), buildings: blocks }, Site { ..open_site(), clearances: blocks })
  )
  expect plan.plant(planting_at(5, 5)) fails :bad_planting(:no_room)
  expect plan.plant(planting_at(10, 5)) == 0
}

test "pruning changes one tree of one plan" {
  var plan = Plan(open_site())
  expect plan.plant(planting_at(0, 0)) == 0 and plan.plant(planting_at(9000, 0)) == 1
  before = plan.duplicate()
  plan.prune(1, 2)
  expect plan.ids(0) == [0, 1, 2, 3, 4] and plan.ids(1) == [0, 1]
  expect before.ids(1) == [0, 1, 2, 3, 4]
}

test "only a living branch of a planted tree can be pruned" {
  var plan = Plan(open_site())
  plan.prune(plan.plant(planting_at(0, 0)), 2)
  expect plan.prune(each(-1, 1), 0) fails :no_such_tree
  expect plan.prune(0, each(-1, 5)) fails :no_such_branch
  expect plan.prune(0, 3) fails :branch_is_dead
  expect plan.branches(1) fails :no_such_tree
}

test "cubes that are too small to hold a tree are refused" {
  expect Plan(Site { ..open_site(), cube_size: 0 }) fails :bad_cube_size
  var too_fine = Plan(Site { ..open_site(), cube_size: 11 })
  expect too_fine.plant(planting_at(0, 0)) fails :cubes_too_small
  var fine = Plan(Site { ..open_site(), cube_size: 12 })
  expect fine.plant(planting_at(0, 0)) succeeds
}

test "a building casts shade, and a clearance doesn't" {
  buildings = [cuboid(point(0, 0, 100), point(9, 9, 200))]
  clearances = [cuboid(point(20, 0, 100), point(29, 9, 200))]
  plan = Plan(Site { ..open_site(), buildings, clearances })
  expect plan.sun_hours([point(5, 5, 0), point(25, 5, 0)], [sun(0.0, 0.0, 1.0, 4.0)]) == [0.0, 4.0]
  expect plan.sun_hours([], [sun(0.0, 0.0, 0.0, 4.0)]) fails :bad_sun(0)
}

test "a tree's shade goes as soon as it's felled" {
  var plan = Plan(open_site())
  tree = plan.plant(planting_at(0, 0))
  (spots, suns) = ([point(100, 100, 0)], [sun(0.0, 0.0, 1.0, 4.0)])
  expect 0.0 < plan.sun_hours(spots, suns)[0] < 1.0
  plan.prune(tree, 0)
  expect plan.sun_hours(spots, suns) == [4.0]
}
