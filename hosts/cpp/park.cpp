// Times a large plan: 100 trees among 200 buildings for fifty years, a map of 40,000 spots, and
// a thousand spots on a day in each month.
#include <chrono>
#include <cstdio>
#include <numeric>

#include "habits.hpp"
#include "sun_path.hpp"

static double seconds_since(std::chrono::steady_clock::time_point start) {
  return std::chrono::duration<double>(std::chrono::steady_clock::now() - start).count();
}

static double mean_of(const std::vector<double> &hours) {
  return std::accumulate(hours.begin(), hours.end(), 0.0) / hours.size();
}

int main() {
  // The park is 100 m square, with five rows of twenty houses to its south, and five to its north.
  shade::Site site;
  for (int house = 0; house < 200; house++) {
    int row = house / 20;
    int32_t x = house % 20 * 10'000 - 50'000, y = row < 5 ? -10'000 - row * 20'000 : row * 20'000;
    site.buildings.push_back({{{x, y}, {x + 9000, y}, {x + 9000, y + 9000}, {x, y + 9000}}, 0, 12'000});
  }

  shade::Plan plan(site);
  const shade::Habit habits[] = {lime, cherry, spruce};
  for (int tree = 0; tree < 100; tree++) {
    shade::Point base = {tree % 10 * 10'000 + 5000, tree / 10 * 10'000 + 5000, 0};
    plan.plant({.base = base, .height = 3500, .habit = habits[tree % 3], .seed = uint64_t(tree)});
  }

  auto start = std::chrono::steady_clock::now();
  auto season = growing_season(51.5);
  for (int year = 0; year < 50; year++) plan.grow(season);
  size_t branches = 0;
  for (int tree = 0; tree < 100; tree++) branches += plan.branches(tree).size();
  std::printf("Grew %zu living branches in %.1f s.\n", branches, seconds_since(start));

  start = std::chrono::steady_clock::now();
  std::vector<shade::Point> ground;
  for (int spot = 0; spot < 40'000; spot++) ground.push_back({spot % 200 * 500, spot / 200 * 500, 0});
  auto hours = plan.sun_hours(ground, sun_path(51.5, 23.4, 8, 18, 40));
  double mean = mean_of(hours);
  std::printf("Mapped a mean of %.1f hours of sun in %.2f s.\n", mean, seconds_since(start));

  start = std::chrono::steady_clock::now();
  std::vector<shade::Point> spots;
  for (int spot = 0; spot < 1000; spot++) spots.push_back({spot % 40 * 2500, spot / 40 * 4000, 450});
  std::vector<shade::Day> days;
  for (int month = 0; month < 12; month++) days.push_back(whole_day(51.5, 20 + month * 30, 24));
  auto by_date = plan.sun_hours_by_date(spots, days);
  double by_date_seconds = seconds_since(start);
  std::printf("Found each month's mean in %.2f s:", by_date_seconds);
  for (const auto &day : by_date) std::printf(" %.1f", mean_of(day));
  std::puts("");

  bool is_wooded = branches > 100'000 && 1 < mean && mean < 5;
  return is_wooded && by_date_seconds < 30 ? 0 : 1;
}
