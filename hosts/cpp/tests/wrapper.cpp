// Checks what shade.hpp adds to the library: its structs, its copies and its stopped calls.
#include "helpers.hpp"

// The wrapper copies a habit field by field, and the compiler wouldn't notice two being swapped.
TEST(a_habit_reaches_the_library_as_it_was_given) {
  shade_Habit lent = shade::detail::lend(shade::Habit{1, 2, 3, 4, 5, 6, 7, 8, 9, 10, 11, 12, 13});
  EXPECT(lent.height == 1 && lent.spread == 2 && lent.clear_stem == 3 && lent.crown == 4);
  EXPECT(lent.growth == 5 && lent.twig_spacing == 6 && lent.branch_angle == 7 && lent.lift == 8);
  EXPECT(lent.light_seeking == 9 && lent.leaf_area == 10 && lent.dark_below == 11);
  EXPECT(lent.sprout_above == 12 && lent.dark_seasons == 13 && !lent.calendar.is_some);
}

TEST(a_copy_is_separate_and_a_move_empties) {
  shade::Plan plan(shade::Site{});
  auto tree = plan.plant(cherry_at(0, 0));
  shade::Plan felled = plan;
  felled.prune(tree, 0);
  EXPECT(felled.branches(tree).empty() && plan.branches(tree).size() == 6);

  felled = std::move(plan);
  EXPECT(felled.branches(tree).size() == 6);
  EXPECT(thrown<shade::Stopped>([&] { plan.branches(tree); }) != "");
}

TEST(a_stopped_call_throws_and_the_process_goes_on) {
  shade::Plan plan(shade::Site{});
  has_memory = false;
  EXPECT(thrown<shade::Stopped>([&] { plan.plant(cherry_at(0, 0)); }) != "");
  has_memory = true;
  EXPECT(thrown<shade::Stopped>([&] { plan.plant(cherry_at(0, 0)); }) != "");
}
