// What the C++ tests share. A helper that serves just one subject is in that subject's file.
#pragma once

#include <algorithm>
#include <atomic>
#include <cstdio>
#include <cstdlib>
#include <map>

#include "../habits.hpp"
#include "../sun_path.hpp"

// Tests and checks

inline std::vector<void (*)()> &all_tests() {
  static std::vector<void (*)()> tests;
  return tests;
}

// Begins a test, and adds it to those that main runs.
#define TEST(name)                                                           \
  static void name();                                                        \
  static const bool name##_is_listed = (all_tests().push_back(name), true);  \
  static void name()

#define EXPECT(condition)                                                    \
  do {                                                                       \
    if (!(condition)) {                                                      \
      std::fprintf(stderr, "%s:%d: %s\n", __FILE__, __LINE__, #condition);   \
      std::exit(1);                                                          \
    }                                                                        \
  } while (false)

// Returns the message of the Error that `call` throws, or "" if it throws none.
template <class Error, class Call>
std::string thrown(Call call) {
  try {
    call();
  } catch (const Error &error) {
    return error.what();
  }
  return "";
}

// While this is false, the library can't allocate.
inline std::atomic<bool> has_memory = true;

// Suns

inline const shade::Day june = whole_day(51.5, 172, 96), december = whole_day(51.5, 355, 96);

// These are each an hour of one sun, on a day when a lime is in full leaf.
inline const shade::Day overhead = {200, {{{0, 0, 1}, 1}}};
inline const shade::Day low_in_the_east = {200, {{{1, 0, 0.1}, 1}}};

// Plantings

inline shade::Planting at_origin(const shade::Habit &habit, int32_t height = 3500,
                                 uint64_t seed = 1) {
  return {.base = {0, 0, 0}, .height = height, .habit = habit, .seed = seed};
}

inline shade::Planting lime_at(int32_t x, int32_t y, int32_t height = 3500) {
  return {.base = {x, y, 0}, .height = height, .habit = lime, .seed = 1};
}

inline shade::Planting cherry_at(int32_t x, int32_t y) {
  return {.base = {x, y, 0}, .height = 3000, .habit = cherry, .seed = 1};
}

inline shade::Habit shrub(int32_t height, int32_t spread, int32_t growth, int32_t twig_spacing) {
  shade::Habit habit = lime;
  habit.height = height;
  habit.spread = spread;
  habit.clear_stem = 0;
  habit.growth = growth;
  habit.twig_spacing = twig_spacing;
  return habit;
}

// Plans

inline void grow_for(shade::Plan &plan, int seasons) {
  for (int season = 0; season < seasons; season++) plan.grow(growing_season(51.5));
}

inline shade::Plan grown_alone(const shade::Planting &planting, int seasons,
                               const shade::Site &site = {}) {
  shade::Plan plan(site);
  plan.plant(planting);
  grow_for(plan, seasons);
  return plan;
}

// Its only leaves are at (250, 250, 700).
inline shade::Plan sapling() { return grown_alone(lime_at(250, 250, 700), 0); }

// A house at 45 degrees to the axes, and a lane that runs under the crowns.
inline shade::Plan courtyard() {
  shade::Block house = {{{1000, 0}, {4000, 3000}, {7000, 0}, {4000, -3000}}, 0, 5000};
  shade::Block lane = {{{-9000, 900}, {9000, 900}, {9000, 4000}, {-9000, 4000}}, 0, 4500};
  shade::Plan plan({.buildings = {house}, .clearances = {lane}});
  plan.plant(cherry_at(0, 0));
  plan.plant({.base = {-3000, -2000, 0}, .height = 3000, .habit = lime, .seed = 2});
  return plan;
}

// Reading a plan

inline bool same(shade::Point a, shade::Point b) { return a.x == b.x && a.y == b.y && a.z == b.z; }

inline std::map<int64_t, shade::Branch> by_id(const std::vector<shade::Branch> &branches) {
  std::map<int64_t, shade::Branch> found;
  for (const shade::Branch &branch : branches) found[branch.id] = branch;
  return found;
}

inline int32_t height_of(const shade::Plan &plan) {
  int32_t height = 0;
  for (const shade::Branch &branch : plan.branches(0)) height = std::max(height, branch.end.z);
  return height;
}

inline bool is_about(double hours, double expected) { return std::abs(hours - expected) < 5e-5; }

inline bool both_calls_give(const shade::Plan &plan, shade::Point spot, const shade::Day &day,
                            double expected) {
  return is_about(plan.sun_hours({spot}, day.suns)[0], expected) &&
         is_about(plan.sun_hours_by_date({spot}, {day})[0][0], expected);
}

// What a caller can see of a plan. Its floats have to match exactly.
struct Outcome {
  std::vector<shade::Branch> branches;
  std::vector<double> hours;

  bool operator==(const Outcome &other) const {
    return hours == other.hours &&
           std::ranges::equal(branches, other.branches, [](const auto &a, const auto &b) {
             return a.id == b.id && same(a.start, b.start) && same(a.end, b.end) &&
                    a.order == b.order && a.dark_seasons == b.dark_seasons &&
                    a.radius == b.radius && a.leaf_area == b.leaf_area;
           });
  }
};
