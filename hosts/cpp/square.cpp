// Grows a town square for fifty years, and prints the sun on its benches and flower beds.
#include <cstdio>
#include <set>

#include "habits.hpp"
#include "sun_path.hpp"

constexpr double latitude = 51.5;
constexpr int32_t metre = 1000;

static shade::Block block(int west, int south, int east, int north, int32_t top) {
  auto at = [](int x, int y) { return shade::Corner{x * metre, y * metre}; };
  return {{at(west, south), at(east, south), at(east, north), at(west, north)}, 0, top};
}

// Cuts off each limb that leaves the trunk below a height.
static void lift_crown(shade::Plan &plan, int64_t tree, int32_t height) {
  std::set<int64_t> trunk;
  for (const shade::Branch &branch : plan.branches(tree)) {
    if (branch.order == 0) {
      trunk.insert(branch.id);
    } else if (trunk.count(branch.parent.value) && branch.start.z < height) {
      plan.prune(tree, branch.id);
    }
  }
}

// Draws the square's 40 m by 30 m of ground, with north at the top.
static void print_map(const shade::Plan &plan, const std::vector<shade::Sun> &suns, double hours) {
  constexpr int columns = 64, rows = 24;
  std::vector<shade::Point> ground;
  for (int row = 0; row < rows; row++) {
    for (int column = 0; column < columns; column++) {
      ground.push_back({300 + column * 625, 29400 - row * 1250, 0});
    }
  }

  int cell = 0;
  for (double lit : plan.sun_hours(ground, suns)) {
    std::putchar("#+:. "[std::lround(4 * lit / hours)]);
    if (++cell % columns == 0) std::puts("|");
  }
}

int main() {
  shade::Plan plan({
      .buildings = {block(0, -12, 40, 0, 12 * metre), block(40, 0, 52, 30, 9 * metre)},
      .clearances = {block(0, 23, 40, 27, 4500)},  // A lane, with headroom for a fire engine.
  });

  auto plant = [&](const shade::Habit &habit, int x, int y, uint64_t seed) {
    shade::Point base = {x * metre, y * metre, 0};
    return plan.plant({.base = base, .height = 3500, .habit = habit, .seed = seed});
  };
  std::vector limes = {plant(lime, 9, 13, 1), plant(lime, 18, 13, 2)};
  plant(cherry, 31, 21, 3);
  plant(spruce, 36, 9, 4);

  const char *names[] = {"bench by a lime", "bench between the limes", "rose bed", "herb bed"};
  std::vector<shade::Point> spots = {
      {9000, 15500, 450}, {13500, 17000, 450}, {14000, 22000, 200}, {27000, 11000, 200}};

  auto season = growing_season(latitude);
  auto midsummer = sun_path(latitude, 23.4, 8, 18, 40);
  std::vector days = {whole_day(latitude, 80, 96), whole_day(latitude, 172, 96),
                      whole_day(latitude, 355, 96)};
  std::puts("On the maps, a blank is full sun, and . : + # are 3/4, 1/2, 1/4 and none of it.\n");
  for (int year = 1; year <= 50; year++) {
    plan.grow(season);
    if (year == 10) {
      for (auto tree : limes) lift_crown(plan, tree, 3500);
    }
    if (year != 5 && year != 20 && year != 50) continue;

    std::printf("Year %d: hours of midsummer sun from 8:00 to 18:00\n", year);
    auto hours = plan.sun_hours(spots, midsummer);
    for (size_t spot = 0; spot < spots.size(); spot++) {
      std::printf("  %-24s %4.1f\n", names[spot], hours[spot]);
    }
    print_map(plan, midsummer, 10);

    std::printf("\nYear %d: hours from sunrise to sunset, with that day's leaves and the wood\n", year);
    std::printf("  %-24s %8s %8s %8s\n", "on the 21st of", "March", "June", "December");
    auto by_date = plan.sun_hours_by_date(spots, days);
    for (size_t spot = 0; spot < spots.size(); spot++) {
      std::printf("  %-24s", names[spot]);
      for (const auto &day : by_date) std::printf(" %8.1f", day[spot]);
      std::puts("");
    }
    std::puts("");
  }
}
