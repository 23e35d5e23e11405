// Checks the buildings and clearances that are added to a plan.
#include "helpers.hpp"

static shade::Block slab(int32_t reach, int32_t bottom, int32_t top) {
  return {{{-reach, -reach}, {reach, -reach}, {reach, reach}, {-reach, reach}}, bottom, top};
}

static Outcome skeleton_of(const shade::Plan &plan) { return {plan.branches(0), {}}; }

TEST(a_later_clearance_stops_a_lime_as_the_sites_would) {
  shade::Plan plan = grown_alone(at_origin(lime), 2), without = plan;
  EXPECT(std::abs(height_of(plan) - 4600) < 100);
  plan.add_clearance(slab(20'000, 6000, 7000));
  grow_for(plan, 18);
  grow_for(without, 18);
  shade::Site site = {.clearances = {slab(20'000, 6000, 7000)}};
  EXPECT(skeleton_of(plan) == skeleton_of(grown_alone(at_origin(lime), 20, site)));
  EXPECT(height_of(plan) < 6000 && height_of(without) > 12'000);
}

TEST(a_lime_under_a_later_roof_dies_in_its_third_season) {
  shade::Plan plan = grown_alone(at_origin(lime), 10);
  EXPECT(std::abs(height_of(plan) - 8500) < 100);
  Outcome before = skeleton_of(plan);
  plan.add_building(slab(500'000, 20'000, 21'000));
  EXPECT(skeleton_of(plan) == before);

  grow_for(plan, 2);
  auto left = plan.branches(0);
  EXPECT(left.at(0).dark_seasons == 2 && left.back().id <= before.branches.back().id);
  grow_for(plan, 1);
  EXPECT(plan.branches(0).empty());
}

TEST(a_refused_block_says_why_and_keeps_the_plan) {
  shade::Plan plan = grown_alone(at_origin(lime), 0, {.buildings = {slab(500, 9000, 9500)}});
  EXPECT(thrown<shade::Refused>([&] { plan.add_building(slab(500, 500, 500)); }) ==
         "building 1 needs a top that's above its bottom");
  EXPECT(thrown<shade::Refused>([&] { plan.add_clearance({{}, 0, 500}); }) ==
         "clearance 0 has a footprint with no area");
  EXPECT(thrown<shade::Refused>([&] { plan.add_building(slab(500, 3000, 4000)); }) ==
         "the block would touch branch 4 of tree 0, so prune that first");
  EXPECT(height_of(plan) == 3500);
}

// This is README.md's way to make room.
TEST(a_lane_goes_under_a_lime_once_its_way_is_pruned) {
  shade::Plan plan = grown_alone(at_origin(lime), 12);
  size_t grown = plan.branches(0).size();
  shade::Block lane = {{{1000, -9000}, {5000, -9000}, {5000, 9000}, {1000, 9000}}, 0, 4500};
  for (;;) {
    try {
      plan.add_clearance(lane);
      break;
    } catch (const shade::Refused &refused) {
      if (refused.problem.kind != shade_Problem_branch_in_the_way) throw;
      plan.prune(refused.problem.branch_in_the_way.tree, refused.problem.branch_in_the_way.branch);
    }
  }

  EXPECT(grown / 2 < plan.branches(0).size() && plan.branches(0).size() < grown);
  for (int season = 0; season < 10; season++) {
    for (const shade::Branch &branch : plan.branches(0)) {
      EXPECT(branch.end.x < 1000 || branch.end.x > 5000 || branch.end.z > 4500);
    }
    grow_for(plan, 1);
  }
}
