// Checks the sun by date.
#include <numeric>

#include "helpers.hpp"

static double mean_of(const std::vector<double> &hours) {
  return std::accumulate(hours.begin(), hours.end(), 0.0) / hours.size();
}

TEST(the_sun_by_date_comes_back_by_day_and_then_by_spot) {
  shade::Plan plan = sapling();
  std::vector<shade::Point> spots = {{100, 100, 0}, {9000, 0, 0}};
  shade::Sun hour = {{0, 0, 1}, 1}, bad = {{0, 0, 1}, -1};
  auto hours = plan.sun_hours_by_date(spots, {{110, {hour}}, {355, {hour, hour}}, {200, {}}});
  EXPECT(hours.size() == 3 && std::abs(hours[0][0] - 0.6126) < 5e-5 && hours[0][1] == 1);
  EXPECT((hours[1] == std::vector{2.0, 2.0} && hours[2] == std::vector{0.0, 0.0}));
  EXPECT(plan.sun_hours_by_date(spots, {}).empty());
  EXPECT(plan.sun_hours_by_date({}, {{200, {hour}}}).at(0).empty());

  EXPECT(thrown<shade::Refused>([&] { plan.sun_hours_by_date(spots, {{200}, {366}}); }) ==
         "entry 1 needs a day of the year from 1 to 365");
  EXPECT(thrown<shade::Refused>([&] { plan.sun_hours_by_date(spots, {{200}, {355, {bad}}}); }) ==
         "sun 0 of entry 1 needs a finite direction, and finite hours that aren't negative");
}

TEST(a_sapling_that_is_half_in_leaf_shades_the_same_spots) {
  auto on_day_110 = [](shade::Point spot, const shade::Day &day) {
    return sapling().sun_hours_by_date({spot}, {{110, day.suns}})[0][0];
  };

  EXPECT(is_about(on_day_110({40, 250, 0}, overhead), 0.6126));
  EXPECT(on_day_110({30, 250, 0}, overhead) == 1);
  EXPECT(is_about(on_day_110({-400, 100, 699}, low_in_the_east), 0.6111));
  EXPECT(on_day_110({-400, 100, 700}, low_in_the_east) == 1);
}

TEST(a_bare_lime_lets_the_december_sun_through) {
  shade::Habit evergreen_lime = lime;
  evergreen_lime.calendar.reset();
  shade::Plan plan = grown_alone(at_origin(lime), 50);
  shade::Plan evergreen = grown_alone(at_origin(evergreen_lime), 50);

  std::vector<shade::Point> bench;
  for (int x = -2000; x <= 1800; x += 200) bench.push_back({x, 30'000, 450});
  auto noon = sun_path(51.5, -23.4, 11.5, 12.5, 10);
  Outcome in_leaf = {plan.branches(0), plan.sun_hours(bench, noon)};
  EXPECT((in_leaf == Outcome{evergreen.branches(0), evergreen.sun_hours(bench, noon)}));
  EXPECT(std::abs(mean_of(in_leaf.hours) - 0.19) < 0.005);
  EXPECT(std::abs(mean_of(plan.sun_hours_by_date(bench, {{355, noon}})[0]) - 0.57) < 0.05);
}
