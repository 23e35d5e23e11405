// Checks that bad input is refused, says why, and leaves the plan as it was.
#include "helpers.hpp"

// Calls `use` with each value that differs from `good` in one byte.
template <class Value, class Use>
static void with_each_byte_changed(const Value &good, Use use) {
  for (size_t at = 0; at < sizeof good; at++) {
    for (int byte = 0; byte < 256; byte++) {
      Value changed = good;
      reinterpret_cast<unsigned char *>(&changed)[at] = byte;
      use(changed);
    }
  }
}

TEST(refusals_say_why_and_keep_the_plan) {
  shade::Block line = {{{0, 0}, {5, 5}}, 0, 9};
  EXPECT(thrown<shade::Refused>([&] { shade::Plan({.clearances = {line}}); }) ==
         "clearance 0 has a footprint with no area");
  EXPECT(thrown<shade::Refused>([&] { shade::Plan({.cube_size = 399}); }) ==
         "cube_size has to be at least 400 mm");

  shade::Plan plan(shade::Site{});
  auto tree = plan.plant(cherry_at(0, 0));
  auto flat = cherry_at(0, 0);
  flat.habit.spread = 0;
  EXPECT(thrown<shade::Refused>([&] { plan.plant(flat); }) == "the habit's spread is out of range");
  EXPECT(thrown<shade::Refused>([&] { plan.prune(tree, 99); }) == "the tree has no such branch");
  EXPECT(thrown<shade::Refused>([&] { plan.branches(-1); }) == "there's no such tree");
  EXPECT(thrown<shade::Refused>([&] { plan.grow({}); }) ==
         "a season needs some hours of sun from above the horizon");
  std::vector<shade::Sun> second_is_bad = {{{0, 0, 1}, 1}, {{0, 0, 0}, 1}};
  EXPECT(thrown<shade::Refused>([&] { plan.sun_hours({}, second_is_bad); }) ==
         "sun 1 needs a finite direction, and finite hours that aren't negative");
  EXPECT(plan.branches(tree).back().end.z == 3000);
}

TEST(an_unknown_crown_is_refused_and_keeps_the_plan) {
  shade::Plan plan(shade::Site{});
  auto tree = plan.plant(cherry_at(0, 0));
  auto unknown = cherry_at(9000, 0);
  unknown.habit.crown = shade_Crown_vase + 1;
  EXPECT(thrown<shade::Refused>([&] { plan.plant(unknown); }) ==
         "the habit's crown is out of range");
  EXPECT(plan.branches(tree).size() == 6);
}

TEST(a_bad_calendar_is_refused_and_keeps_the_plan) {
  shade::Plan plan(shade::Site{});
  auto planting = cherry_at(0, 0);
  for (shade::Calendar bad : {shade::Calendar{100, 280, 120, 320, 0}, shade::Calendar{}}) {
    planting.habit.calendar = bad;
    EXPECT(thrown<shade::Refused>([&] { plan.plant(planting); }) ==
           "the habit's calendar needs four different days from 1 to 365, in order, "
           "and a kept share from 0 to 1");
  }
  EXPECT(plan.plant(cherry_at(0, 0)) == 0);
}

TEST(a_site_with_several_faults_is_refused_for_the_first) {
  shade::Block dart = {{{0, 0}, {9, 0}, {2, 2}, {0, 9}}, 0, 5};
  shade::Site site = {.cube_size = 399, .buildings = {dart}, .clearances = {dart}};
  auto refusal = [&] { return thrown<shade::Refused>([&] { shade::Plan plan(site); }); };
  EXPECT(refusal() == "cube_size has to be at least 400 mm");
  site.cube_size = 500;
  EXPECT(refusal() == "building 0 isn't convex, so give it as several blocks that are");
}

TEST(a_planting_with_several_faults_is_refused_for_the_first) {
  shade::Plan plan(shade::Site{});
  shade::Planting planting = at_origin(lime, 0);
  planting.habit.spread = 0;
  planting.habit.calendar = shade::Calendar{100, 100, 280, 320, 0};
  auto refusal = [&] { return thrown<shade::Refused>([&] { plan.plant(planting); }); };
  EXPECT(refusal() == "the habit's spread is out of range");
  planting.habit.spread = lime.spread;
  EXPECT(refusal().starts_with("the habit's calendar needs four different days"));
  planting.habit.calendar = lime.calendar;
  EXPECT(refusal() == "a tree has to be planted between 1 mm and its habit's height");
}

TEST(any_planting_or_sun_is_accepted_or_refused) {
  shade::Plan start(shade::Site{});
  auto tree = start.plant(cherry_at(0, 0));
  auto try_on_a_copy = [&](auto change) {
    shade::Plan plan = start;
    bool was_refused = thrown<shade::Refused>([&] { change(plan); }) != "";
    EXPECT(!was_refused || plan.branches(tree).size() == 6);
  };

  with_each_byte_changed(cherry_at(9000, 0), [&](shade::Planting planting) {
    // A std::optional's flag can't hold just any byte, so the calendar has its own turn below.
    planting.habit.calendar = cherry.calendar;
    try_on_a_copy([&](shade::Plan &plan) { plan.plant(planting); });
  });
  with_each_byte_changed(*cherry.calendar, [&](const shade::Calendar &calendar) {
    auto planting = cherry_at(9000, 0);
    planting.habit.calendar = calendar;
    try_on_a_copy([&](shade::Plan &plan) { plan.plant(planting); });
  });
  with_each_byte_changed(shade::Sun{{1, -1, 1}, 1}, [&](const shade::Sun &sun) {
    try_on_a_copy([&](shade::Plan &plan) { plan.grow({sun}); });
  });
}
