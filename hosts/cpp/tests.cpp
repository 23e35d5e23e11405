// Checks the library as a C++ caller sees it.
#include <cstdio>
#include <cstdlib>

#include "habits.hpp"

#define EXPECT(condition)                                                    \
  do {                                                                       \
    if (!(condition)) {                                                      \
      std::fprintf(stderr, "%s:%d: %s\n", __FILE__, __LINE__, #condition);   \
      std::exit(1);                                                          \
    }                                                                        \
  } while (false)

// Returns the message of the Error that `call` throws, or "" if it throws none.
template <class Error, class Call>
static std::string thrown(Call call) {
  try {
    call();
  } catch (const Error &error) {
    return error.what();
  }
  return "";
}

static shade::Planting cherry_at(int32_t x, int32_t y) {
  return {.base = {x, y, 0}, .height = 3000, .habit = cherry, .seed = 1};
}

static void refusals_say_why_and_keep_the_plan() {
  shade::Block line = {{{0, 0}, {5, 5}}, 0, 9};
  EXPECT(thrown<shade::Refused>([&] { shade::Plan({.clearances = {line}}); }) ==
         "clearance 0 has a footprint with no area");

  shade::Plan plan(shade::Site{});
  auto tree = plan.plant(cherry_at(0, 0));
  auto flat = cherry_at(0, 0);
  flat.habit.spread = 0;
  EXPECT(thrown<shade::Refused>([&] { plan.plant(flat); }) == "the habit's spread is out of range");
  EXPECT(thrown<shade::Refused>([&] { plan.prune(tree, 99); }) == "the tree has no such branch");
  EXPECT(thrown<shade::Refused>([&] { plan.branches(-1); }) == "there's no such tree");
  EXPECT(plan.branches(tree).back().end.z == 3000);
}

static void a_copy_is_separate_and_a_move_empties() {
  shade::Plan plan(shade::Site{});
  auto tree = plan.plant(cherry_at(0, 0));
  shade::Plan felled = plan;
  felled.prune(tree, 0);
  EXPECT(felled.branches(tree).empty() && plan.branches(tree).size() == 6);

  felled = std::move(plan);
  EXPECT(felled.branches(tree).size() == 6);
  EXPECT(thrown<shade::Stopped>([&] { plan.branches(tree); }) != "");
}

static void a_stopped_call_throws_and_the_process_goes_on() {
  shade::Plan plan(shade::Site{});
  auto garbled = cherry_at(0, 0);
  garbled.habit.crown = 99;
  EXPECT(thrown<shade::Stopped>([&] { plan.plant(garbled); }) != "");
  EXPECT(thrown<shade::Stopped>([&] { plan.plant(cherry_at(0, 0)); }) != "");
}

static void a_wall_shades_the_morning_only() {
  shade::Block wall = {{{1000, -9000}, {1300, -9000}, {1300, 9000}, {1000, 9000}}, 0, 3000};
  shade::Plan plan({.buildings = {wall}});
  std::vector<shade::Sun> day = {{{1, 0, 1}, 4}, {{-1, 0, 1}, 5}};
  EXPECT((plan.sun_hours({{0, 0, 0}, {-9000, 0, 0}}, day) == std::vector{5.0, 9.0}));
  EXPECT(plan.sun_hours({}, {}).empty());
}

int main() {
  refusals_say_why_and_keep_the_plan();
  a_copy_is_separate_and_a_move_empties();
  a_stopped_call_throws_and_the_process_goes_on();
  a_wall_shades_the_morning_only();
  std::puts("The C++ tests passed.");
}
