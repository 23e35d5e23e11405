import ./testing/samples { cuboid, planting_at, point, rowan }

test "a new tree is an upright stem of the height that was asked for" {
  tree = Tree(Planting { ..planting_at(10, 20), height: 1300 }, [])
  expect tree.skeleton.branches.map(branch => branch.end.z) == [433, 866, 1300]
  expect tree.skeleton.branches.all(branch => branch.end.x == 10 and branch.end.y == 20)
}

test "a tree isn't planted where its stem would meet an obstacle" {
  bottom = each(-100, 2900)
  slab = Solid(cuboid(point(-9, -9, i32(bottom)), point(9, 9, i32(bottom + 100))))
  expect Tree(planting_at(0, 0), [slab]) fails :no_room
  expect Tree(planting_at(10, 0), [slab]) succeeds
}

test "a planting with an impossible size or place is refused" {
  expect Tree(Planting { ..planting_at(0, 0), height: i32(each(0, 6001)) }, []) fails :bad_height
  expect Tree(planting_at(0, i32.min_value()), []) fails :off_the_map
}

test "a tree has to be able to reach its full size without leaving the coordinates" {
  habit = each(rowan, Habit { ..rowan, height: 5000, spread: 6000 })
  (x, y, z) = each((1, 0, 0), (0, -1, 0), (0, 0, 1))
  for (room, fits) in [(6000, true), (5999, false)] {
    out = i32.max_value() - room
    planting = Planting {
      ..planting_at(0, 0),
      habit,
      base: point(i32(x * out), i32(y * out), i32(z * out)),
    }

    if fits {
      expect Tree(planting, []) succeeds
    } else {
      expect Tree(planting, []) fails :off_the_map
    }
  }
}

test "a refused habit names the field that's out of range" {
  (field, habit) = each(
    (HabitField.height, Habit { ..rowan, height: 200_001 }),
    (HabitField.spread, Habit { ..rowan, spread: 0 }),
    (HabitField.clear_stem, Habit { ..rowan, clear_stem: 6000 }),
    (HabitField.growth, Habit { ..rowan, growth: 9 }),
    (HabitField.twig_spacing, Habit { ..rowan, twig_spacing: 0 }),
    (HabitField.branch_angle, Habit { ..rowan, branch_angle: 181.0 }),
    (HabitField.lift, Habit { ..rowan, lift: F64.nan() }),
    (HabitField.light_seeking, Habit { ..rowan, light_seeking: -0.1 }),
    (HabitField.leaf_area, Habit { ..rowan, leaf_area: 0.0 }),
    (HabitField.dark_below, Habit { ..rowan, dark_below: 1.1 }),
    (HabitField.sprout_above, Habit { ..rowan, sprout_above: 0.1 }),
    (HabitField.dark_seasons, Habit { ..rowan, dark_seasons: 0 }),
  )

  expect Tree(Planting { ..planting_at(0, 0), habit }, []) fails :bad_habit(found)
    and found == field
}

test "old wood only has leaves near a tip, and a stub has them to grow with" {
  var tree = Tree(planting_at(0, 0), [])
  expect tree.twigs_for_growth().size == 5
    and tree.twigs_for_growth()[0].leaves.leaf_area.is_near(0.36, 1e-9)
  for _ in 0..2 { tree.skeleton.end_season([true; 5]) }
  expect tree.twigs_for_growth().map(twig => twig.id) == [4, 3]
  tree.skeleton.prune(2)
  expect tree.twigs_for_growth().map(twig => twig.id) == [1, 0]
}

test "wood keeps its leaves through its second season, in the amount that its habit says" {
  var tree = Tree(Planting { ..planting_at(0, 0), habit: Habit { ..rowan, leaf_area: 2.5 } }, [])
  tree.skeleton.end_season([true; 5])
  expect tree.twigs_for_growth().map(twig => twig.leaves.leaf_area) == [1.5; 5]
}

test "it's the furthest tip that makes old wood bare, and not the oldest or the newest" {
  var tree = Tree(planting_at(0, 0), [])
  for reach in [100, 1000, 200] {
    expect tree.skeleton.sprout(3, :side, point(i32(reach), 0, 2400), [])
  }

  for _ in 0..2 { tree.skeleton.end_season([true; 8]) }
  expect tree.twigs_for_growth().map(twig => twig.id) == [7, 6, 5, 4]
}

test "a trunk tapers, and pruning doesn't thin it" {
  var tree = Tree(planting_at(0, 0), [])
  radii = tree.radii()
  expect radii.reversed().is_sorted() and radii[0] > radii[4] > 0.0
  tree.skeleton.prune(2)
  expect tree.radii() == radii
}
