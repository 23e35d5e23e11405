// Checks how trees grow and shed.
#include <random>
#include <set>

#include "helpers.hpp"

static bool enters_house_or_lane(const shade::Branch &branch) {
  for (double along = 0; along <= 1; along += 1.0 / 32) {
    double x = branch.start.x + along * (branch.end.x - branch.start.x);
    double y = branch.start.y + along * (branch.end.y - branch.start.y);
    double z = branch.start.z + along * (branch.end.z - branch.start.z);
    if (std::abs(x - 4000) + std::abs(y) <= 3000 && z <= 5000) return true;
    if (std::abs(x) <= 9000 && 900 <= y && y <= 4000 && z <= 4500) return true;
  }
  return false;
}

static double leaf_area_of(const shade::Plan &plan) {
  double area = 0;
  for (const shade::Branch &branch : plan.branches(0)) area += branch.leaf_area;
  return area;
}

// From west to east.
static int32_t width_of(const shade::Plan &plan) {
  int32_t west = 0, east = 0;
  for (const shade::Branch &branch : plan.branches(0)) {
    west = std::min(west, branch.end.x);
    east = std::max(east, branch.end.x);
  }
  return east - west;
}

TEST(the_rules_hold_through_fifty_seasons) {
  shade::Plan plan = courtyard();
  std::mt19937 random(1);
  int shed = 0, pruned = 0;
  for (int season = 0; season < 50; season++) {
    auto before = by_id(plan.branches(0));
    grow_for(plan, 1);
    auto grown = plan.branches(0);
    auto after = by_id(grown);

    for (const auto &[id, branch] : before) {
      if (after.count(id)) {
        EXPECT(after[id].dark_seasons == 0 || after[id].dark_seasons == branch.dark_seasons + 1);
      } else {
        EXPECT(branch.dark_seasons + 1 == cherry.dark_seasons);
        shed++;
      }
    }

    for (const shade::Branch &branch : grown) {
      EXPECT(branch.parent.is_some == (branch.id != 0));
      EXPECT(branch.id == 0 || same(after.at(branch.parent.value).end, branch.start));
      EXPECT(!enters_house_or_lane(branch));
    }

    // Cutting the trunk would leave little to test.
    shade::Branch cut = grown[random() % grown.size()];
    if (cut.order == 0) continue;
    std::set<int64_t> doomed = {cut.id};
    for (const shade::Branch &branch : grown) {
      if (branch.parent.is_some && doomed.count(branch.parent.value)) doomed.insert(branch.id);
    }
    plan.prune(0, cut.id);
    auto left = by_id(plan.branches(0));
    for (const shade::Branch &branch : grown) {
      EXPECT(left.count(branch.id) != doomed.count(branch.id));
    }
    pruned += doomed.size();
  }
  EXPECT(shed > 100 && pruned > 100);
}

TEST(the_sample_cherry_and_spruce_reach_their_known_sizes) {
  auto of_cherry = grown_alone(at_origin(cherry), 50).branches(0);
  auto of_spruce = grown_alone(at_origin(spruce), 50).branches(0);
  EXPECT(of_cherry.size() == 5360 && std::lround(2 * of_cherry[0].radius) == 302);
  EXPECT(of_spruce.size() == 8726 && std::lround(2 * of_spruce[0].radius) == 438);
}

TEST(finer_twigs_leave_a_limes_trunk_much_the_same) {
  EXPECT(std::lround(2 * grown_alone(at_origin(lime), 50).branches(0)[0].radius) == 655);
  for (auto [twig_spacing, leaf_area] : {std::pair{300, 0.2}, {200, 0.1}, {100, 0.05}}) {
    shade::Habit habit = lime;
    habit.twig_spacing = twig_spacing;
    habit.leaf_area = leaf_area;
    shade::Plan plan = grown_alone(at_origin(habit), 50);
    double across = 2 * plan.branches(0)[0].radius;
    EXPECT(450 <= across && across <= 1000);
    auto bench = plan.sun_hours_by_date({{0, -1000, 450}}, {june, december});
    EXPECT(bench[0][0] > 10 && is_about(bench[1][0], 7.6056));
  }
}

TEST(a_fast_shrub_fills_its_crown) {
  for (uint64_t seed = 1; seed <= 8; seed++) {
    for (int32_t growth : {2500, 3000, 200'000}) {
      shade::Plan plan = grown_alone(at_origin(shrub(3000, 2000, growth, 300), 300, seed), 3);
      EXPECT(height_of(plan) > 2000);
      grow_for(plan, 47);
      EXPECT(width_of(plan) > 1800 && leaf_area_of(plan) >= 18);
      EXPECT(plan.sun_hours({{0, 1200, 0}}, june.suns)[0] < 14);
      EXPECT(plan.sun_hours_by_date({{0, 1200, 0}}, {june})[0][0] < 14);
    }
    shade::Habit narrower = shrub(3000, 1500, 2000, 300);
    EXPECT(leaf_area_of(grown_alone(at_origin(narrower, 300, seed), 50)) >= 14);
  }
}

TEST(a_fast_narrow_lime_gains_height_quickly) {
  shade::Habit habit = lime;
  habit.spread = 3000;
  habit.growth = 1500;
  EXPECT(height_of(grown_alone(at_origin(habit), 5)) > 8500);
}

// The first shoot stops at the crown's foot, and the second is as long as the crown allows. The
// third goes a third of the way to the top.
TEST(a_very_fast_trunk_leaves_joints_for_its_limbs) {
  shade::Habit habit = lime;
  habit.spread = 3000;
  habit.growth = 200'000;
  shade::Plan plan = grown_alone(at_origin(habit, 700), 0);
  for (int season = 0; season < 3; season++) plan.grow(overhead.suns);

  std::vector<double> shoots;
  for (const shade::Branch &branch : plan.branches(0)) {
    if (branch.order != 0 || branch.id == 0) continue;
    auto [from, to] = std::pair(branch.start, branch.end);
    shoots.push_back(std::hypot(to.x - from.x, to.y - from.y, to.z - from.z));
  }
  auto is_near = [](double got, int expected) { return std::abs(got - expected) <= 2; };
  EXPECT(std::ranges::equal(shoots, std::vector{1800, 1354, 4716}, is_near));
}
