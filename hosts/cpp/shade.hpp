// The library as a C++17 class, which frees what it owns and throws when a call is refused.
// Each struct's fields are explained in the generated shade.h.
#pragma once

#include <cstdint>
#include <memory>
#include <optional>
#include <stdexcept>
#include <string>
#include <utility>
#include <vector>

// Without this, GCC warns about each of your classes that holds one of the library's structs.
#ifndef STET_HIDES_NOTHING
#define STET_HIDES_NOTHING
#endif
#include "shade.h"

namespace shade {

using Point = shade_Point;
using Corner = shade_Corner;
using Calendar = shade_Calendar;
using Sun = shade_Sun;
using Branch = shade_LivingBranch;

// This isn't shade_Habit itself, since -Wextra would object to leaving the calendar out of that.
struct Habit {
  int32_t height;
  int32_t spread;
  int32_t clear_stem;
  shade_Crown crown;
  int32_t growth;
  int32_t twig_spacing;
  double branch_angle;
  double lift;
  double light_seeking;
  double leaf_area;
  double dark_below;
  double sprout_above;
  int32_t dark_seasons;
  std::optional<Calendar> calendar = std::nullopt;
};

struct Planting {
  Point base;
  int32_t height;
  Habit habit;
  uint64_t seed;
};

struct Block {
  std::vector<Corner> footprint;
  int32_t bottom = 0;
  int32_t top = 0;
};

struct Site {
  int32_t cube_size = 500;
  std::vector<Block> buildings = {};
  std::vector<Block> clearances = {};
};

struct Day {
  int32_t day_of_year = 0;
  std::vector<Sun> suns = {};
};

// The input was refused, and the plan is as it was.
struct Refused : std::invalid_argument {
  Refused(const shade_Problem &problem, const std::string &message)
      : std::invalid_argument(message), problem(problem) {}
  shade_Problem problem;
};

// A call couldn't finish, as when memory runs out. If it was changing a plan, that plan is lost.
struct Stopped : std::runtime_error {
  using std::runtime_error::runtime_error;
};

namespace detail {

inline void check(shade_TryStatus status) {
  if (status != shade_RETURNED) throw Stopped(shade_stopped());
}

[[noreturn]] inline void refuse(const shade_Problem &problem) {
  shade_Text text;
  check(shade_try_describe(nullptr, &problem, &text));
  std::unique_ptr<shade_Text, void (*)(shade_Text *)> owner(&text, shade_drop_Text);
  throw Refused(problem, std::string(text.data, text.size));
}

// The library would stop at a crown that it doesn't know, and that would lose the plan.
inline void check_crown(shade_Crown crown) {
  if (crown < shade_crown_count) return;
  shade_Problem problem = {};
  problem.kind = shade_Problem_bad_planting;
  problem.bad_planting.kind = shade_PlantingFault_bad_habit;
  problem.bad_planting.bad_habit = shade_HabitField_crown;
  refuse(problem);
}

// Copies one of the library's lists, and frees it.
template <class List>
auto take(List &list, void (*drop)(List *)) {
  std::unique_ptr<List, void (*)(List *)> owner(&list, drop);
  return std::vector(list.data, list.data + list.size);
}

// Copies each of a list's lists, and frees them all.
inline std::vector<std::vector<double>> take_rows(shade_F64ListList &list) {
  std::unique_ptr<shade_F64ListList, void (*)(shade_F64ListList *)> owner(&list,
                                                                         shade_drop_F64ListList);
  std::vector<std::vector<double>> rows;
  for (size_t row = 0; row < list.size; row++) {
    rows.emplace_back(list.data[row].data, list.data[row].data + list.data[row].size);
  }
  return rows;
}

inline shade_Habit lend(const Habit &habit) {
  return {habit.height, habit.spread, habit.clear_stem, habit.crown,
          habit.growth, habit.twig_spacing, habit.branch_angle, habit.lift, habit.light_seeking,
          habit.leaf_area, habit.dark_below, habit.sprout_above, habit.dark_seasons,
          {habit.calendar.has_value(), habit.calendar.value_or(Calendar{})}};
}

// A capacity of 0 tells the library only to read a list.
inline shade_Block lend(const Block &block) {
  Corner *corners = const_cast<Corner *>(block.footprint.data());
  return {{corners, block.footprint.size(), 0}, block.bottom, block.top};
}

inline std::vector<shade_Block> lend(const std::vector<Block> &blocks) {
  std::vector<shade_Block> lent;
  for (const Block &block : blocks) lent.push_back(lend(block));
  return lent;
}

inline std::vector<shade_Day> lend(const std::vector<Day> &days) {
  std::vector<shade_Day> lent;
  for (const Day &day : days) {
    lent.push_back({day.day_of_year, {const_cast<Sun *>(day.suns.data()), day.suns.size(), 0}});
  }
  return lent;
}

}  // namespace detail

// A site and its trees. A copy is a separate plan. Several threads may call the const methods at
// once, but any other method needs the plan to itself.
class Plan {
 public:
  explicit Plan(const Site &site) {
    auto buildings = detail::lend(site.buildings), clearances = detail::lend(site.clearances);
    shade_Site lent = {site.cube_size,
                       {buildings.data(), buildings.size(), 0},
                       {clearances.data(), clearances.size(), 0}};
    shade_PlanOrProblem made;
    detail::check(shade_try_Plan_new(nullptr, &lent, &made));
    if (made.kind == shade_PlanOrProblem_failed) detail::refuse(made.failed);
    plan_ = made.ok;
  }

  Plan(const Plan &other) {
    detail::check(shade_try_Plan_duplicate(nullptr, other.handle(), &plan_));
  }

  Plan(Plan &&other) noexcept : plan_(other.plan_), is_held_(other.is_held_) {
    other.is_held_ = false;
  }

  Plan &operator=(Plan other) noexcept {
    std::swap(plan_, other.plan_);
    std::swap(is_held_, other.is_held_);
    return *this;
  }

  ~Plan() {
    if (is_held_) shade_drop_Plan(&plan_);
  }

  // Adds a building, which casts shade at once. It's refused if it would touch a living branch, and
  // then the problem's `branch_in_the_way` says what to prune.
  void add_building(const Block &block) { add_block(shade_try_Plan_add_building, block); }

  // Adds a clearance, which casts no shade. It's refused in the same way as a building.
  void add_clearance(const Block &block) { add_block(shade_try_Plan_add_clearance, block); }

  // Returns the new tree's id.
  int64_t plant(const Planting &planting) {
    detail::check_crown(planting.habit.crown);
    shade_Planting lent = {planting.base, planting.height, detail::lend(planting.habit),
                           planting.seed};
    shade_IntOrProblem result;
    check_edit(shade_try_Plan_plant(nullptr, handle(), &lent, &result));
    if (result.kind == shade_IntOrProblem_failed) detail::refuse(result.failed);
    return result.ok;
  }

  // Grows every tree for one season under these suns.
  void grow(const std::vector<Sun> &suns) {
    shade_NothingOrProblem result;
    check_edit(shade_try_Plan_grow(nullptr, handle(), {suns.data(), suns.size()}, &result));
    if (result.kind == shade_NothingOrProblem_failed) detail::refuse(result.failed);
  }

  // Removes a branch and its descendants. Branch 0 is the whole tree.
  void prune(int64_t tree, int64_t branch) {
    shade_NothingOrProblem result;
    check_edit(shade_try_Plan_prune(nullptr, handle(), tree, branch, &result));
    if (result.kind == shade_NothingOrProblem_failed) detail::refuse(result.failed);
  }

  // Returns a tree's living branches, in order of id.
  std::vector<Branch> branches(int64_t tree) const {
    shade_LivingBranchListOrProblem result;
    detail::check(shade_try_Plan_branches(nullptr, handle(), tree, &result));
    if (result.kind == shade_LivingBranchListOrProblem_failed) detail::refuse(result.failed);
    return detail::take(result.ok, shade_drop_LivingBranchList);
  }

  // Returns the hours of direct sun at each spot, with every tree in full leaf and no shade from wood.
  std::vector<double> sun_hours(const std::vector<Point> &spots,
                                const std::vector<Sun> &suns) const {
    shade_F64ListOrProblem result;
    detail::check(shade_try_Plan_sun_hours(nullptr, handle(), {spots.data(), spots.size()},
                                           {suns.data(), suns.size()}, &result));
    if (result.kind == shade_F64ListOrProblem_failed) detail::refuse(result.failed);
    return detail::take(result.ok, shade_drop_F64List);
  }

  // Returns the hours of direct sun on each day at each spot, as hours[day][spot]. Each tree has
  // the share of its leaves that its calendar gives, and living wood casts shade too.
  std::vector<std::vector<double>> sun_hours_by_date(const std::vector<Point> &spots,
                                                     const std::vector<Day> &days) const {
    auto lent = detail::lend(days);
    shade_F64ListListOrProblem result;
    detail::check(shade_try_Plan_sun_hours_by_date(nullptr, handle(), {spots.data(), spots.size()},
                                                   {lent.data(), lent.size()}, &result));
    if (result.kind == shade_F64ListListOrProblem_failed) detail::refuse(result.failed);
    return detail::take_rows(result.ok);
  }

 private:
  // `add` is the library's call for the block's kind.
  template <class Add>
  void add_block(Add add, const Block &block) {
    shade_Block lent = detail::lend(block);
    shade_NothingOrProblem result;
    check_edit(add(nullptr, handle(), &lent, &result));
    if (result.kind == shade_NothingOrProblem_failed) detail::refuse(result.failed);
  }

  const shade_Plan *handle() const {
    if (!is_held_) throw Stopped("the plan was moved, or lost in an earlier call");
    return &plan_;
  }

  shade_Plan *handle() { return const_cast<shade_Plan *>(std::as_const(*this).handle()); }

  // A plan that a stopped call was editing may be half changed, so it can't be used or freed.
  void check_edit(shade_TryStatus status) {
    is_held_ = status == shade_RETURNED;
    detail::check(status);
  }

  shade_Plan plan_;
  bool is_held_ = true;
};

}  // namespace shade
