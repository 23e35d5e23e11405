// Checks that threads change no answer.
#include <functional>
#include <future>

#include "helpers.hpp"

static Outcome outcome_of(const shade::Plan &plan) {
  std::vector<shade::Point> ground;
  for (int spot = 0; spot < 2500; spot++) {
    ground.push_back({spot % 50 * 400 - 10'000, spot / 50 * 400 - 10'000, 0});
  }

  Outcome outcome = {plan.branches(0), plan.sun_hours(ground, growing_season(51.5))};
  std::vector<shade::Day> days = {{110, sun_path(51.5, 11, 8, 16, 4)},
                                  {355, sun_path(51.5, -23.4, 8, 16, 4)}};
  for (const auto &hours : plan.sun_hours_by_date(ground, days)) {
    outcome.hours.insert(outcome.hours.end(), hours.begin(), hours.end());
  }
  for (const shade::Branch &branch : plan.branches(1)) outcome.branches.push_back(branch);
  return outcome;
}

TEST(any_number_of_threads_grows_the_same_trees) {
  const shade::Plan start = courtyard();
  auto grow_a_copy = [&](int threads) {
    shade_limit_threads(threads);
    shade::Plan plan = start;
    grow_for(plan, 25);
    return outcome_of(plan);
  };

  // Each limit is tried by itself, and then while the other callers are busy too.
  Outcome alone = grow_a_copy(1);
  EXPECT(alone.branches.size() > 1000);
  for (int threads : {2, 3, 0}) EXPECT(grow_a_copy(threads) == alone);
  std::vector<std::future<Outcome>> callers;
  for (int threads : {0, 2, 3}) {
    callers.push_back(std::async(std::launch::async, grow_a_copy, threads));
  }
  for (auto &caller : callers) EXPECT(caller.get() == alone);
}

TEST(several_threads_may_read_one_plan) {
  shade::Plan plan = courtyard();
  grow_for(plan, 15);
  Outcome alone = outcome_of(plan);
  std::vector<std::future<Outcome>> readers;
  for (int reader = 0; reader < 8; reader++) {
    readers.push_back(std::async(std::launch::async, outcome_of, std::cref(plan)));
  }
  for (auto &reader : readers) EXPECT(reader.get() == alone);
}
