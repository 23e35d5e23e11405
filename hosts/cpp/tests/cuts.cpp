// Checks what pruning leaves behind.
#include "helpers.hpp"

TEST(a_cut_leaves_bare_wood_bare_until_the_next_season) {
  const shade::Plan uncut = grown_alone(at_origin(lime), 20);
  shade::Day day = {172, {{{0, -1, 1}, 1}}};
  EXPECT(both_calls_give(uncut, {250, 1250, 0}, day, 1));

  shade::Plan stump = uncut;
  stump.prune(0, 2);
  EXPECT(stump.branches(0).at(0).leaf_area == 0 && stump.branches(0).at(1).leaf_area == 0);
  EXPECT(both_calls_give(stump, {250, 1250, 0}, day, 1));
  grow_for(stump, 1);
  EXPECT(stump.branches(0).size() == 3);
  grow_for(stump, 19);
  EXPECT(stump.branches(0).size() == 1630);

  shade::Plan trimmed = uncut;
  trimmed.prune(0, 32);
  EXPECT(by_id(trimmed.branches(0)).at(31).leaf_area == 0);
  EXPECT(trimmed.sun_hours({{0, 3750, 0}}, day.suns)[0] == 1);
}

TEST(only_a_season_brings_a_stump_into_leaf) {
  shade::Plan plan = grown_alone(at_origin(lime), 20);
  plan.prune(0, 2);
  EXPECT(thrown<shade::Refused>([&] { plan.grow({}); }) != "");
  plan.plant(lime_at(30'000, 0));
  plan.add_clearance({{{40'000, 0}, {41'000, 0}, {41'000, 1000}, {40'000, 1000}}, 0, 1000});

  shade::Plan copy = plan;
  auto stump = copy.branches(0);
  EXPECT(stump.size() == 2 && stump[0].leaf_area == 0 && stump[1].leaf_area == 0);
  EXPECT(both_calls_give(copy, {250, 1250, 0}, {200, {{{0, -1, 1}, 1}}}, 1));

  grow_for(copy, 1);
  auto sprouted = copy.branches(0);
  EXPECT(sprouted.size() == 3 && sprouted[0].leaf_area == 0);
  EXPECT(std::lround(100 * sprouted[1].leaf_area) == 49);
  EXPECT(std::lround(100 * sprouted[2].leaf_area) == 43);
}
