// Checks the library as a C++ caller sees it.
#include <atomic>
#include <functional>
#include <future>
#include <numeric>
#include <random>
#include <set>

#include "tests/helpers.hpp"

static void refusals_say_why_and_keep_the_plan() {
  shade::Block line = {{{0, 0}, {5, 5}}, 0, 9};
  EXPECT(thrown<shade::Refused>([&] { shade::Plan({.clearances = {line}}); }) ==
         "clearance 0 has a footprint with no area");
  EXPECT(thrown<shade::Refused>([&] { shade::Plan({.cube_size = 399}); }) ==
         "cube_size has to be at least 400 mm");

  shade::Plan plan(shade::Site{});
  auto tree = plan.plant(cherry_at(0, 0));
  auto flat = cherry_at(0, 0);
  flat.habit.spread = 0;
  EXPECT(thrown<shade::Refused>([&] { plan.plant(flat); }) == "the habit's spread is out of range");
  EXPECT(thrown<shade::Refused>([&] { plan.prune(tree, 99); }) == "the tree has no such branch");
  EXPECT(thrown<shade::Refused>([&] { plan.branches(-1); }) == "there's no such tree");
  EXPECT(thrown<shade::Refused>([&] { plan.grow({}); }) ==
         "a season needs some hours of sun from above the horizon");
  std::vector<shade::Sun> second_is_bad = {{{0, 0, 1}, 1}, {{0, 0, 0}, 1}};
  EXPECT(thrown<shade::Refused>([&] { plan.sun_hours({}, second_is_bad); }) ==
         "sun 1 needs a finite direction, and finite hours that aren't negative");
  EXPECT(plan.branches(tree).back().end.z == 3000);
}

static void an_unknown_crown_is_refused_and_keeps_the_plan() {
  shade::Plan plan(shade::Site{});
  auto tree = plan.plant(cherry_at(0, 0));
  auto unknown = cherry_at(9000, 0);
  unknown.habit.crown = shade_Crown_vase + 1;
  EXPECT(thrown<shade::Refused>([&] { plan.plant(unknown); }) == "the habit's crown is out of range");
  EXPECT(plan.branches(tree).size() == 6);
}

static void a_bad_calendar_is_refused_and_keeps_the_plan() {
  shade::Plan plan(shade::Site{});
  auto planting = cherry_at(0, 0);
  for (shade::Calendar bad : {shade::Calendar{100, 280, 120, 320, 0}, shade::Calendar{}}) {
    planting.habit.calendar = bad;
    EXPECT(thrown<shade::Refused>([&] { plan.plant(planting); }) ==
           "the habit's calendar needs four different days from 1 to 365, in order, "
           "and a kept share from 0 to 1");
  }
  EXPECT(plan.plant(cherry_at(0, 0)) == 0);
}

// The wrapper copies a habit field by field, and the compiler wouldn't notice two being swapped.
static void a_habit_reaches_the_library_as_it_was_given() {
  shade_Habit lent = shade::detail::lend(shade::Habit{1, 2, 3, 4, 5, 6, 7, 8, 9, 10, 11, 12, 13});
  EXPECT(lent.height == 1 && lent.spread == 2 && lent.clear_stem == 3 && lent.crown == 4);
  EXPECT(lent.growth == 5 && lent.twig_spacing == 6 && lent.branch_angle == 7 && lent.lift == 8);
  EXPECT(lent.light_seeking == 9 && lent.leaf_area == 10 && lent.dark_below == 11);
  EXPECT(lent.sprout_above == 12 && lent.dark_seasons == 13 && !lent.calendar.is_some);
}

// Calls `use` with each value that differs from `good` in one byte.
template <class Value, class Use>
static void with_each_byte_changed(const Value &good, Use use) {
  for (size_t at = 0; at < sizeof good; at++) {
    for (int byte = 0; byte < 256; byte++) {
      Value changed = good;
      reinterpret_cast<unsigned char *>(&changed)[at] = byte;
      use(changed);
    }
  }
}

static void any_planting_or_sun_is_accepted_or_refused() {
  shade::Plan start(shade::Site{});
  auto tree = start.plant(cherry_at(0, 0));
  auto try_on_a_copy = [&](auto change) {
    shade::Plan plan = start;
    bool was_refused = thrown<shade::Refused>([&] { change(plan); }) != "";
    EXPECT(!was_refused || plan.branches(tree).size() == 6);
  };

  with_each_byte_changed(cherry_at(9000, 0), [&](shade::Planting planting) {
    // A std::optional's flag can't hold just any byte, so the calendar has its own turn below.
    planting.habit.calendar = cherry.calendar;
    try_on_a_copy([&](shade::Plan &plan) { plan.plant(planting); });
  });
  with_each_byte_changed(*cherry.calendar, [&](const shade::Calendar &calendar) {
    auto planting = cherry_at(9000, 0);
    planting.habit.calendar = calendar;
    try_on_a_copy([&](shade::Plan &plan) { plan.plant(planting); });
  });
  with_each_byte_changed(shade::Sun{{1, -1, 1}, 1}, [&](const shade::Sun &sun) {
    try_on_a_copy([&](shade::Plan &plan) { plan.grow({sun}); });
  });
}

static void a_copy_is_separate_and_a_move_empties() {
  shade::Plan plan(shade::Site{});
  auto tree = plan.plant(cherry_at(0, 0));
  shade::Plan felled = plan;
  felled.prune(tree, 0);
  EXPECT(felled.branches(tree).empty() && plan.branches(tree).size() == 6);

  felled = std::move(plan);
  EXPECT(felled.branches(tree).size() == 6);
  EXPECT(thrown<shade::Stopped>([&] { plan.branches(tree); }) != "");
}

static std::atomic<bool> has_memory = true;

static const shade_Allocator fallible_allocator = {
    [](size_t size) { return has_memory ? std::malloc(size) : nullptr; },
    [](size_t size) { return has_memory ? std::calloc(size, 1) : nullptr; },
    [](void *block, size_t size) { return has_memory ? std::realloc(block, size) : nullptr; },
    std::free};

static void a_stopped_call_throws_and_the_process_goes_on() {
  shade::Plan plan(shade::Site{});
  has_memory = false;
  EXPECT(thrown<shade::Stopped>([&] { plan.plant(cherry_at(0, 0)); }) != "");
  has_memory = true;
  EXPECT(thrown<shade::Stopped>([&] { plan.plant(cherry_at(0, 0)); }) != "");
}

static void a_wall_shades_the_morning_only() {
  shade::Block wall = {{{1000, -9000}, {1300, -9000}, {1300, 9000}, {1000, 9000}}, 0, 3000};
  shade::Plan plan({.buildings = {wall}});
  std::vector<shade::Sun> day = {{{1, 0, 1}, 4}, {{-1, 0, 1}, 5}};
  EXPECT((plan.sun_hours({{0, 0, 0}, {-9000, 0, 0}}, day) == std::vector{5.0, 9.0}));
  EXPECT(plan.sun_hours({}, {}).empty());
}

static void the_sun_by_date_comes_back_by_day_and_then_by_spot() {
  shade::Plan plan = sapling();
  std::vector<shade::Point> spots = {{100, 100, 0}, {9000, 0, 0}};
  shade::Sun hour = {{0, 0, 1}, 1}, bad = {{0, 0, 1}, -1};
  auto hours = plan.sun_hours_by_date(spots, {{110, {hour}}, {355, {hour, hour}}, {200, {}}});
  EXPECT(hours.size() == 3 && std::abs(hours[0][0] - 0.6126) < 5e-5 && hours[0][1] == 1);
  EXPECT((hours[1] == std::vector{2.0, 2.0} && hours[2] == std::vector{0.0, 0.0}));
  EXPECT(plan.sun_hours_by_date(spots, {}).empty());
  EXPECT(plan.sun_hours_by_date({}, {{200, {hour}}}).at(0).empty());

  EXPECT(thrown<shade::Refused>([&] { plan.sun_hours_by_date(spots, {{200}, {366}}); }) ==
         "entry 1 needs a day of the year from 1 to 365");
  EXPECT(thrown<shade::Refused>([&] { plan.sun_hours_by_date(spots, {{200}, {355, {bad}}}); }) ==
         "sun 0 of entry 1 needs a finite direction, and finite hours that aren't negative");
}

static bool enters_house_or_lane(const shade::Branch &branch) {
  for (double along = 0; along <= 1; along += 1.0 / 32) {
    double x = branch.start.x + along * (branch.end.x - branch.start.x);
    double y = branch.start.y + along * (branch.end.y - branch.start.y);
    double z = branch.start.z + along * (branch.end.z - branch.start.z);
    if (std::abs(x - 4000) + std::abs(y) <= 3000 && z <= 5000) return true;
    if (std::abs(x) <= 9000 && 900 <= y && y <= 4000 && z <= 4500) return true;
  }
  return false;
}

static void the_rules_hold_through_fifty_seasons() {
  shade::Plan plan = courtyard();
  std::mt19937 random(1);
  int shed = 0, pruned = 0;
  for (int season = 0; season < 50; season++) {
    auto before = by_id(plan.branches(0));
    grow_for(plan, 1);
    auto grown = plan.branches(0);
    auto after = by_id(grown);

    for (const auto &[id, branch] : before) {
      if (after.count(id)) {
        EXPECT(after[id].dark_seasons == 0 || after[id].dark_seasons == branch.dark_seasons + 1);
      } else {
        EXPECT(branch.dark_seasons + 1 == cherry.dark_seasons);
        shed++;
      }
    }

    for (const shade::Branch &branch : grown) {
      EXPECT(branch.parent.is_some == (branch.id != 0));
      EXPECT(branch.id == 0 || same(after.at(branch.parent.value).end, branch.start));
      EXPECT(!enters_house_or_lane(branch));
    }

    // Cutting the trunk would leave little to test.
    shade::Branch cut = grown[random() % grown.size()];
    if (cut.order == 0) continue;
    std::set<int64_t> doomed = {cut.id};
    for (const shade::Branch &branch : grown) {
      if (branch.parent.is_some && doomed.count(branch.parent.value)) doomed.insert(branch.id);
    }
    plan.prune(0, cut.id);
    auto left = by_id(plan.branches(0));
    for (const shade::Branch &branch : grown) EXPECT(left.count(branch.id) != doomed.count(branch.id));
    pruned += doomed.size();
  }
  EXPECT(shed > 100 && pruned > 100);
}

static double mean_of(const std::vector<double> &hours) {
  return std::accumulate(hours.begin(), hours.end(), 0.0) / hours.size();
}

static void a_bare_lime_lets_the_december_sun_through() {
  shade::Habit evergreen_lime = lime;
  evergreen_lime.calendar.reset();
  shade::Plan plan = grown_alone(at_origin(lime), 50);
  shade::Plan evergreen = grown_alone(at_origin(evergreen_lime), 50);

  std::vector<shade::Point> bench;
  for (int x = -2000; x <= 1800; x += 200) bench.push_back({x, 30'000, 450});
  auto noon = sun_path(51.5, -23.4, 11.5, 12.5, 10);
  Outcome in_leaf = {plan.branches(0), plan.sun_hours(bench, noon)};
  EXPECT((in_leaf == Outcome{evergreen.branches(0), evergreen.sun_hours(bench, noon)}));
  EXPECT(std::abs(mean_of(in_leaf.hours) - 0.19) < 0.005);
  EXPECT(std::abs(mean_of(plan.sun_hours_by_date(bench, {{355, noon}})[0]) - 0.57) < 0.05);
}

static shade::Block slab(int32_t reach, int32_t bottom, int32_t top) {
  return {{{-reach, -reach}, {reach, -reach}, {reach, reach}, {-reach, reach}}, bottom, top};
}

static Outcome skeleton_of(const shade::Plan &plan) { return {plan.branches(0), {}}; }

static void a_later_clearance_stops_a_lime_as_the_sites_would() {
  shade::Plan plan = grown_alone(at_origin(lime), 2), without = plan;
  EXPECT(std::abs(height_of(plan) - 4600) < 100);
  plan.add_clearance(slab(20'000, 6000, 7000));
  grow_for(plan, 18);
  grow_for(without, 18);
  shade::Site site = {.clearances = {slab(20'000, 6000, 7000)}};
  EXPECT(skeleton_of(plan) == skeleton_of(grown_alone(at_origin(lime), 20, site)));
  EXPECT(height_of(plan) < 6000 && height_of(without) > 12'000);
}

static void a_lime_under_a_later_roof_dies_in_its_third_season() {
  shade::Plan plan = grown_alone(at_origin(lime), 10);
  EXPECT(std::abs(height_of(plan) - 8500) < 100);
  Outcome before = skeleton_of(plan);
  plan.add_building(slab(500'000, 20'000, 21'000));
  EXPECT(skeleton_of(plan) == before);

  grow_for(plan, 2);
  auto left = plan.branches(0);
  EXPECT(left.at(0).dark_seasons == 2 && left.back().id <= before.branches.back().id);
  grow_for(plan, 1);
  EXPECT(plan.branches(0).empty());
}

static void a_refused_block_says_why_and_keeps_the_plan() {
  shade::Plan plan = grown_alone(at_origin(lime), 0, {.buildings = {slab(500, 9000, 9500)}});
  EXPECT(thrown<shade::Refused>([&] { plan.add_building(slab(500, 500, 500)); }) ==
         "building 1 needs a top that's above its bottom");
  EXPECT(thrown<shade::Refused>([&] { plan.add_clearance({{}, 0, 500}); }) ==
         "clearance 0 has a footprint with no area");
  EXPECT(thrown<shade::Refused>([&] { plan.add_building(slab(500, 3000, 4000)); }) ==
         "the block would touch branch 4 of tree 0, so prune that first");
  EXPECT(height_of(plan) == 3500);
}

// This is README.md's way to make room.
static void a_lane_goes_under_a_lime_once_its_way_is_pruned() {
  shade::Plan plan = grown_alone(at_origin(lime), 12);
  size_t grown = plan.branches(0).size();
  shade::Block lane = {{{1000, -9000}, {5000, -9000}, {5000, 9000}, {1000, 9000}}, 0, 4500};
  for (;;) {
    try {
      plan.add_clearance(lane);
      break;
    } catch (const shade::Refused &refused) {
      if (refused.problem.kind != shade_Problem_branch_in_the_way) throw;
      plan.prune(refused.problem.branch_in_the_way.tree, refused.problem.branch_in_the_way.branch);
    }
  }

  EXPECT(grown / 2 < plan.branches(0).size() && plan.branches(0).size() < grown);
  for (int season = 0; season < 10; season++) {
    for (const shade::Branch &branch : plan.branches(0)) {
      EXPECT(branch.end.x < 1000 || branch.end.x > 5000 || branch.end.z > 4500);
    }
    grow_for(plan, 1);
  }
}

static void a_low_hedge_leaves_the_spots_above_it_in_the_sun() {
  shade::Habit box = shrub(600, 900, 100, 100);
  box.calendar.reset();
  shade::Plan plan(shade::Site{});
  for (int n = 0; n < 21; n++) plan.plant({{-4000 + 400 * n, -500, 0}, 300, box, uint64_t(n)});
  grow_for(plan, 15);

  for (int32_t z : {600, 700, 900}) EXPECT(both_calls_give(plan, {100, 100, z}, december, 7.6056));
  EXPECT(is_about(plan.sun_hours({{100, 100, 450}}, december.suns)[0], 0.7729));
}

static void a_sapling_shades_a_spot_that_is_a_millimetre_under_its_leaves() {
  EXPECT(both_calls_give(sapling(), {-400, 100, 699}, low_in_the_east, 0.3735));
  EXPECT(both_calls_give(sapling(), {-400, 100, 700}, low_in_the_east, 1));
}

// Grows fifteen shrubs, 2 m tall, in a row behind a wall that's 2.5 m tall.
static shade::Plan walled_hedge(const std::vector<shade::Corner> &wall, shade::Corner first,
                                shade::Corner step) {
  shade::Habit habit = shrub(2000, 1500, 200, 200);
  habit.dark_below = 0.1;
  habit.sprout_above = 0.15;
  shade::Plan plan({.buildings = {{wall, 0, 2500}}});
  for (int n = 0; n < 15; n++) {
    plan.plant({{first.x + step.x * n, first.y + step.y * n, 0}, 500, habit, uint64_t(n)});
  }
  grow_for(plan, 20);
  return plan;
}

static void a_hedge_casts_no_shade_through_a_brick_wall() {
  for (int32_t x : {0, 50, 100, 200}) {
    shade::Plan plan = walled_hedge({{x, -10'000}, {x + 215, -10'000}, {x + 215, 10'000}, {x, 10'000}},
                                    {x + 515, -4200}, {0, 600});
    EXPECT(both_calls_give(plan, {x, 100, 1000}, june, 8.1971));
  }

  shade::Plan slanting = walled_hedge({{-6000, -8000}, {6000, 8000}, {6172, 7871}, {-5828, -8129}},
                                      {-2108, -3669}, {360, 480});
  EXPECT(both_calls_give(slanting, {-482, -639, 1000}, june, 6.8309));
}

static void a_saplings_shade_ends_215_mm_from_its_leaves() {
  EXPECT(both_calls_give(sapling(), {100, 100, 0}, overhead, 0.3753));
  EXPECT(both_calls_give(sapling(), {40, 250, 0}, overhead, 0.3753));
  EXPECT(both_calls_give(sapling(), {30, 250, 0}, overhead, 1));
}

static void finer_twigs_leave_a_limes_trunk_much_the_same() {
  EXPECT(std::lround(2 * grown_alone(at_origin(lime), 50).branches(0)[0].radius) == 655);
  for (auto [twig_spacing, leaf_area] : {std::pair{300, 0.2}, {200, 0.1}, {100, 0.05}}) {
    shade::Habit habit = lime;
    habit.twig_spacing = twig_spacing;
    habit.leaf_area = leaf_area;
    shade::Plan plan = grown_alone(at_origin(habit), 50);
    double across = 2 * plan.branches(0)[0].radius;
    EXPECT(450 <= across && across <= 1000);
    auto bench = plan.sun_hours_by_date({{0, -1000, 450}}, {june, december});
    EXPECT(bench[0][0] > 10 && is_about(bench[1][0], 7.6056));
  }
}

static void a_cut_leaves_bare_wood_bare_until_the_next_season() {
  const shade::Plan uncut = grown_alone(at_origin(lime), 20);
  shade::Day day = {172, {{{0, -1, 1}, 1}}};
  EXPECT(both_calls_give(uncut, {250, 1250, 0}, day, 1));

  shade::Plan stump = uncut;
  stump.prune(0, 2);
  EXPECT(stump.branches(0).at(0).leaf_area == 0 && stump.branches(0).at(1).leaf_area == 0);
  EXPECT(both_calls_give(stump, {250, 1250, 0}, day, 1));
  grow_for(stump, 1);
  EXPECT(stump.branches(0).size() == 3);
  grow_for(stump, 19);
  EXPECT(stump.branches(0).size() == 1630);

  shade::Plan trimmed = uncut;
  trimmed.prune(0, 32);
  EXPECT(by_id(trimmed.branches(0)).at(31).leaf_area == 0);
  EXPECT(trimmed.sun_hours({{0, 3750, 0}}, day.suns)[0] == 1);
}

static double leaf_area_of(const shade::Plan &plan) {
  double area = 0;
  for (const shade::Branch &branch : plan.branches(0)) area += branch.leaf_area;
  return area;
}

// From west to east.
static int32_t width_of(const shade::Plan &plan) {
  int32_t west = 0, east = 0;
  for (const shade::Branch &branch : plan.branches(0)) {
    west = std::min(west, branch.end.x);
    east = std::max(east, branch.end.x);
  }
  return east - west;
}

static void a_fast_shrub_fills_its_crown() {
  for (uint64_t seed = 1; seed <= 8; seed++) {
    for (int32_t growth : {2500, 3000, 200'000}) {
      shade::Plan plan = grown_alone(at_origin(shrub(3000, 2000, growth, 300), 300, seed), 3);
      EXPECT(height_of(plan) > 2000);
      grow_for(plan, 47);
      EXPECT(width_of(plan) > 1800 && leaf_area_of(plan) >= 18);
      EXPECT(plan.sun_hours({{0, 1200, 0}}, june.suns)[0] < 14);
      EXPECT(plan.sun_hours_by_date({{0, 1200, 0}}, {june})[0][0] < 14);
    }
    shade::Habit narrower = shrub(3000, 1500, 2000, 300);
    EXPECT(leaf_area_of(grown_alone(at_origin(narrower, 300, seed), 50)) >= 14);
  }
}

static void a_fast_narrow_lime_gains_height_quickly() {
  shade::Habit habit = lime;
  habit.spread = 3000;
  habit.growth = 1500;
  EXPECT(height_of(grown_alone(at_origin(habit), 5)) > 8500);
}

static void only_a_season_brings_a_stump_into_leaf() {
  shade::Plan plan = grown_alone(at_origin(lime), 20);
  plan.prune(0, 2);
  EXPECT(thrown<shade::Refused>([&] { plan.grow({}); }) != "");
  plan.plant(lime_at(30'000, 0));
  plan.add_clearance({{{40'000, 0}, {41'000, 0}, {41'000, 1000}, {40'000, 1000}}, 0, 1000});

  shade::Plan copy = plan;
  auto stump = copy.branches(0);
  EXPECT(stump.size() == 2 && stump[0].leaf_area == 0 && stump[1].leaf_area == 0);
  EXPECT(both_calls_give(copy, {250, 1250, 0}, {200, {{{0, -1, 1}, 1}}}, 1));

  grow_for(copy, 1);
  auto sprouted = copy.branches(0);
  EXPECT(sprouted.size() == 3 && sprouted[0].leaf_area == 0);
  EXPECT(std::lround(100 * sprouted[1].leaf_area) == 49);
  EXPECT(std::lround(100 * sprouted[2].leaf_area) == 43);
}

// The first sapling's leaves fill their cube, which starts at x = 0, but its outline stops at 35.
static void a_twig_is_shaded_outside_a_neighbours_outline_and_a_spot_is_not() {
  shade::Plan in_the_cube = sapling(), outside_it = sapling();
  in_the_cube.plant(lime_at(30, 250, 500));
  outside_it.plant(lime_at(-10, 250, 500));
  EXPECT(both_calls_give(in_the_cube, {30, 240, 500}, overhead, 1));

  in_the_cube.grow(overhead.suns);
  outside_it.grow(overhead.suns);
  EXPECT(in_the_cube.branches(1).size() == 1 && in_the_cube.branches(1)[0].dark_seasons == 0);
  EXPECT(outside_it.branches(1).size() == 2);
}

static void two_saplings_in_one_cube_each_have_their_own_outline() {
  shade::Plan plan(shade::Site{});
  for (int32_t at : {20, 480}) plan.plant(lime_at(at, at, 700));
  EXPECT(both_calls_give(plan, {100, 100, 0}, overhead, 0.3753));
  EXPECT(both_calls_give(plan, {400, 400, 0}, overhead, 0.3753));
  EXPECT(both_calls_give(plan, {250, 250, 0}, overhead, 1));
}

static void a_sapling_that_is_half_in_leaf_shades_the_same_spots() {
  auto on_day_110 = [](shade::Point spot, const shade::Day &day) {
    return sapling().sun_hours_by_date({spot}, {{110, day.suns}})[0][0];
  };

  EXPECT(is_about(on_day_110({40, 250, 0}, overhead), 0.6126));
  EXPECT(on_day_110({30, 250, 0}, overhead) == 1);
  EXPECT(is_about(on_day_110({-400, 100, 699}, low_in_the_east), 0.6111));
  EXPECT(on_day_110({-400, 100, 700}, low_in_the_east) == 1);
}

// The first shoot stops at the crown's foot, and the second is as long as the crown allows. The
// third goes a third of the way to the top.
static void a_very_fast_trunk_leaves_joints_for_its_limbs() {
  shade::Habit habit = lime;
  habit.spread = 3000;
  habit.growth = 200'000;
  shade::Plan plan = grown_alone(at_origin(habit, 700), 0);
  for (int season = 0; season < 3; season++) plan.grow(overhead.suns);

  std::vector<double> shoots;
  for (const shade::Branch &branch : plan.branches(0)) {
    if (branch.order != 0 || branch.id == 0) continue;
    auto [from, to] = std::pair(branch.start, branch.end);
    shoots.push_back(std::hypot(to.x - from.x, to.y - from.y, to.z - from.z));
  }
  EXPECT(std::ranges::equal(shoots, std::vector{1800, 1354, 4716},
                            [](double got, int expected) { return std::abs(got - expected) <= 2; }));
}

static void a_site_with_several_faults_is_refused_for_the_first() {
  shade::Block dart = {{{0, 0}, {9, 0}, {2, 2}, {0, 9}}, 0, 5};
  shade::Site site = {.cube_size = 399, .buildings = {dart}, .clearances = {dart}};
  auto refusal = [&] { return thrown<shade::Refused>([&] { shade::Plan plan(site); }); };
  EXPECT(refusal() == "cube_size has to be at least 400 mm");
  site.cube_size = 500;
  EXPECT(refusal() == "building 0 isn't convex, so give it as several blocks that are");
}

static void a_planting_with_several_faults_is_refused_for_the_first() {
  shade::Plan plan(shade::Site{});
  shade::Planting planting = at_origin(lime, 0);
  planting.habit.spread = 0;
  planting.habit.calendar = shade::Calendar{100, 100, 280, 320, 0};
  auto refusal = [&] { return thrown<shade::Refused>([&] { plan.plant(planting); }); };
  EXPECT(refusal() == "the habit's spread is out of range");
  planting.habit.spread = lime.spread;
  EXPECT(refusal().starts_with("the habit's calendar needs four different days"));
  planting.habit.calendar = lime.calendar;
  EXPECT(refusal() == "a tree has to be planted between 1 mm and its habit's height");
}

static void the_sample_cherry_and_spruce_reach_their_known_sizes() {
  auto of_cherry = grown_alone(at_origin(cherry), 50).branches(0);
  auto of_spruce = grown_alone(at_origin(spruce), 50).branches(0);
  EXPECT(of_cherry.size() == 5360 && std::lround(2 * of_cherry[0].radius) == 302);
  EXPECT(of_spruce.size() == 8726 && std::lround(2 * of_spruce[0].radius) == 438);
}

static Outcome outcome_of(const shade::Plan &plan) {
  std::vector<shade::Point> ground;
  for (int spot = 0; spot < 2500; spot++) {
    ground.push_back({spot % 50 * 400 - 10'000, spot / 50 * 400 - 10'000, 0});
  }

  Outcome outcome = {plan.branches(0), plan.sun_hours(ground, growing_season(51.5))};
  std::vector<shade::Day> days = {{110, sun_path(51.5, 11, 8, 16, 4)},
                                  {355, sun_path(51.5, -23.4, 8, 16, 4)}};
  for (const auto &hours : plan.sun_hours_by_date(ground, days)) {
    outcome.hours.insert(outcome.hours.end(), hours.begin(), hours.end());
  }
  for (const shade::Branch &branch : plan.branches(1)) outcome.branches.push_back(branch);
  return outcome;
}

static void any_number_of_threads_grows_the_same_trees() {
  const shade::Plan start = courtyard();
  auto grow_a_copy = [&](int threads) {
    shade_limit_threads(threads);
    shade::Plan plan = start;
    grow_for(plan, 25);
    return outcome_of(plan);
  };

  // Each limit is tried by itself, and then while the other callers are busy too.
  Outcome alone = grow_a_copy(1);
  EXPECT(alone.branches.size() > 1000);
  for (int threads : {2, 3, 0}) EXPECT(grow_a_copy(threads) == alone);
  std::vector<std::future<Outcome>> callers;
  for (int threads : {0, 2, 3}) callers.push_back(std::async(std::launch::async, grow_a_copy, threads));
  for (auto &caller : callers) EXPECT(caller.get() == alone);
}

static void several_threads_may_read_one_plan() {
  shade::Plan plan = courtyard();
  grow_for(plan, 15);
  Outcome alone = outcome_of(plan);
  std::vector<std::future<Outcome>> readers;
  for (int reader = 0; reader < 8; reader++) {
    readers.push_back(std::async(std::launch::async, outcome_of, std::cref(plan)));
  }
  for (auto &reader : readers) EXPECT(reader.get() == alone);
}

int main() {
  shade_use_allocator(&fallible_allocator);
  refusals_say_why_and_keep_the_plan();
  any_planting_or_sun_is_accepted_or_refused();
  an_unknown_crown_is_refused_and_keeps_the_plan();
  a_bad_calendar_is_refused_and_keeps_the_plan();
  a_habit_reaches_the_library_as_it_was_given();
  a_copy_is_separate_and_a_move_empties();
  a_stopped_call_throws_and_the_process_goes_on();
  a_wall_shades_the_morning_only();
  the_sun_by_date_comes_back_by_day_and_then_by_spot();
  the_rules_hold_through_fifty_seasons();
  a_bare_lime_lets_the_december_sun_through();
  a_later_clearance_stops_a_lime_as_the_sites_would();
  a_lime_under_a_later_roof_dies_in_its_third_season();
  a_refused_block_says_why_and_keeps_the_plan();
  a_lane_goes_under_a_lime_once_its_way_is_pruned();
  a_low_hedge_leaves_the_spots_above_it_in_the_sun();
  a_sapling_shades_a_spot_that_is_a_millimetre_under_its_leaves();
  a_hedge_casts_no_shade_through_a_brick_wall();
  a_saplings_shade_ends_215_mm_from_its_leaves();
  finer_twigs_leave_a_limes_trunk_much_the_same();
  a_cut_leaves_bare_wood_bare_until_the_next_season();
  a_fast_shrub_fills_its_crown();
  a_fast_narrow_lime_gains_height_quickly();
  only_a_season_brings_a_stump_into_leaf();
  a_twig_is_shaded_outside_a_neighbours_outline_and_a_spot_is_not();
  two_saplings_in_one_cube_each_have_their_own_outline();
  a_sapling_that_is_half_in_leaf_shades_the_same_spots();
  a_very_fast_trunk_leaves_joints_for_its_limbs();
  a_site_with_several_faults_is_refused_for_the_first();
  a_planting_with_several_faults_is_refused_for_the_first();
  the_sample_cherry_and_spruce_reach_their_known_sizes();
  any_number_of_threads_grows_the_same_trees();
  several_threads_may_read_one_plan();
  std::puts("The C++ tests passed.");
}
