// Checks what may shade a spot.
#include "helpers.hpp"

// Grows fifteen shrubs, 2 m tall, in a row behind a wall that's 2.5 m tall.
static shade::Plan walled_hedge(const std::vector<shade::Corner> &wall, shade::Corner first,
                                shade::Corner step) {
  shade::Habit habit = shrub(2000, 1500, 200, 200);
  habit.dark_below = 0.1;
  habit.sprout_above = 0.15;
  shade::Plan plan({.buildings = {{wall, 0, 2500}}});
  for (int n = 0; n < 15; n++) {
    plan.plant({{first.x + step.x * n, first.y + step.y * n, 0}, 500, habit, uint64_t(n)});
  }
  grow_for(plan, 20);
  return plan;
}

TEST(a_wall_shades_the_morning_only) {
  shade::Block wall = {{{1000, -9000}, {1300, -9000}, {1300, 9000}, {1000, 9000}}, 0, 3000};
  shade::Plan plan({.buildings = {wall}});
  std::vector<shade::Sun> day = {{{1, 0, 1}, 4}, {{-1, 0, 1}, 5}};
  EXPECT((plan.sun_hours({{0, 0, 0}, {-9000, 0, 0}}, day) == std::vector{5.0, 9.0}));
  EXPECT(plan.sun_hours({}, {}).empty());
}

TEST(a_low_hedge_leaves_the_spots_above_it_in_the_sun) {
  shade::Habit box = shrub(600, 900, 100, 100);
  box.calendar.reset();
  shade::Plan plan(shade::Site{});
  for (int n = 0; n < 21; n++) plan.plant({{-4000 + 400 * n, -500, 0}, 300, box, uint64_t(n)});
  grow_for(plan, 15);

  for (int32_t z : {600, 700, 900}) EXPECT(both_calls_give(plan, {100, 100, z}, december, 7.6056));
  EXPECT(is_about(plan.sun_hours({{100, 100, 450}}, december.suns)[0], 0.7729));
}

TEST(a_sapling_shades_a_spot_that_is_a_millimetre_under_its_leaves) {
  EXPECT(both_calls_give(sapling(), {-400, 100, 699}, low_in_the_east, 0.3735));
  EXPECT(both_calls_give(sapling(), {-400, 100, 700}, low_in_the_east, 1));
}

TEST(a_hedge_casts_no_shade_through_a_brick_wall) {
  for (int32_t x : {0, 50, 100, 200}) {
    std::vector<shade::Corner> wall = {
        {x, -10'000}, {x + 215, -10'000}, {x + 215, 10'000}, {x, 10'000}};
    shade::Plan plan = walled_hedge(wall, {x + 515, -4200}, {0, 600});
    EXPECT(both_calls_give(plan, {x, 100, 1000}, june, 8.1971));
  }

  shade::Plan slanting = walled_hedge({{-6000, -8000}, {6000, 8000}, {6172, 7871}, {-5828, -8129}},
                                      {-2108, -3669}, {360, 480});
  EXPECT(both_calls_give(slanting, {-482, -639, 1000}, june, 6.8309));
}

TEST(a_saplings_shade_ends_215_mm_from_its_leaves) {
  EXPECT(both_calls_give(sapling(), {100, 100, 0}, overhead, 0.3753));
  EXPECT(both_calls_give(sapling(), {40, 250, 0}, overhead, 0.3753));
  EXPECT(both_calls_give(sapling(), {30, 250, 0}, overhead, 1));
}

TEST(two_saplings_in_one_cube_each_have_their_own_outline) {
  shade::Plan plan(shade::Site{});
  for (int32_t at : {20, 480}) plan.plant(lime_at(at, at, 700));
  EXPECT(both_calls_give(plan, {100, 100, 0}, overhead, 0.3753));
  EXPECT(both_calls_give(plan, {400, 400, 0}, overhead, 0.3753));
  EXPECT(both_calls_give(plan, {250, 250, 0}, overhead, 1));
}

// The first sapling's leaves fill their cube, which starts at x = 0, but its outline stops at 35.
TEST(a_twig_is_shaded_outside_a_neighbours_outline_and_a_spot_is_not) {
  shade::Plan in_the_cube = sapling(), outside_it = sapling();
  in_the_cube.plant(lime_at(30, 250, 500));
  outside_it.plant(lime_at(-10, 250, 500));
  EXPECT(both_calls_give(in_the_cube, {30, 240, 500}, overhead, 1));

  in_the_cube.grow(overhead.suns);
  outside_it.grow(overhead.suns);
  EXPECT(in_the_cube.branches(1).size() == 1 && in_the_cube.branches(1)[0].dark_seasons == 0);
  EXPECT(outside_it.branches(1).size() == 2);
}
