// Checks leaf calendars and the sun by date, as a caller sees them.

import random
import ../shade { BadSunOnDay, Day, Plan, Site }
import ./calendar { Calendar }
import ./geometry { Point }
import ./habit { Habit }
import ./sky { Sun }
import ./testing/plans { open_site, plan_of }
import ./testing/samples {
  calendar_of, cuboid, northern, overhead, planting_at, point, rowan, sapling, sun, three_suns,
  under_the_leaves,
}
import ./tree { Planting }

const southern = calendar_of(350, 15, 120, 150)

test "a planting with a bad calendar is refused, and uses up no id" {
  bad = each(
    calendar_of(100, 280, 120, 320),
    calendar_of(100, 100, 280, 320),
    calendar_of(0, 120, 280, 320),
    calendar_of(100, 120, 280, 366),
    Calendar { ..northern, kept: 1.5 },
    Calendar { ..northern, kept: F64.nan() },
  )

  var plan = Plan(open_site)
  expect plan.plant(sapling(northern)) == 0
  expect plan.plant(sapling(bad)) fails :bad_planting(:bad_calendar)
  expect plan.plant(sapling(southern)) == 1
}

fn on_day(day: Int, suns: [Sun] = [overhead]) -> Day { Day { day_of_year: i32(day), suns } }

// Returns one spot's hours on each day, to four places.
fn hours_on(
  plan: Plan,
  days: [Int],
  spot: Point = under_the_leaves,
  light: Sun = overhead,
) -> Text {
  by_day = plan.sun_hours_by_date([spot], days.map(day => on_day(day, [light])))
  by_day.map(hours => hours[0].to_fixed(4)).join(" ")
}

test "a tree's shade follows its calendar, on days in any order" {
  plan = plan_of(open_site, [sapling(northern)])
  expect hours_on(plan, [355, 100, 110, 120, 280, 310, 320, 110])
    == "1.0000 1.0000 0.6126 0.3753 0.3753 0.7827 1.0000 0.6126"
  expect plan.sun_hours([under_the_leaves], [overhead])[0].to_fixed(4) == "0.3753"
}

test "a calendar may cross the new year, or keep some leaves" {
  expect hours_on(plan_of(open_site, [sapling(southern)]), [365, 60, 200]) == "0.6126 0.3753 1.0000"
  beech = sapling(Calendar { ..northern, kept: 0.25 })
  expect hours_on(plan_of(open_site, [beech]), [355, 110, 200]) == "0.7827 0.5420 0.3753"
}

test "the leaves in a spot's own cube follow the calendar too" {
  plan = plan_of(open_site, [sapling(northern)])
  expect hours_on(plan, [355, 110, 200], point(100, 100, 600)) == "1.0000 0.6126 0.3753"
}

test "a spot inside a trunk gets no sun by date, whatever the cubes, but does in full leaf" {
  plan = plan_of(open_site, [sapling(northern)])
  (inside, outside) = (point(254, 250, 0), point(255, 250, 0))
  expect hours_on(plan, [200, 355], inside) == "0.0000 0.0000"
  expect hours_on(plan, [200, 355], outside) == "0.3753 1.0000"
  expect plan.sun_hours([inside, outside], [overhead]).all(hours => hours.to_fixed(4) == "0.3753")

  other = plan_of(Site { ..open_site, cube_size: i32(each(400, 5000)) }, [sapling(northern)])
  expect hours_on(other, [355], inside) == "0.0000" and hours_on(other, [355], outside) == "1.0000"
}

test "a stem hides a sun that's behind it, for an evergreen too" {
  (plan, spot) = (plan_of(open_site, [sapling(northern)]), point(250, 1250, 100))
  (low, high, away) = (sun(0.0, -4.0, 1.0, 1.0), sun(0.0, -1.0, 1.0, 1.0), sun(0.0, 4.0, 1.0, 1.0))
  expect [low, high, away].map(light => hours_on(plan, [355], spot, light))
    == ["0.0000", "1.0000", "1.0000"]
  expect hours_on(plan_of(open_site, [sapling(none)]), [355], spot, low) == "0.0000"
}

test "pruned and shed wood casts nothing" {
  var plan = plan_of(open_site, [Planting { ..planting_at(0, 0), habit: sapling(northern).habit }])
  (foot, top, low) = (point(0, 1000, 0), point(0, 1000, 2000), sun(0.0, -4.0, 1.0, 1.0))
  expect hours_on(plan, [355], top, low) == "0.0000"
  plan.prune(0, 2)
  expect hours_on(plan, [355], top, low) == "1.0000"
    and hours_on(plan, [355], foot, low) == "0.0000"

  tower = cuboid(point(5000, -9000, 0), point(9000, 9000, 90_000))
  var starved = plan_of(Site { ..open_site, buildings: [tower] }, [planting_at(0, 0)])
  for _ in 0..rowan.dark_seasons {
    expect hours_on(starved, [355], foot, low) == "0.0000"
    starved.grow([sun(1.0, 0.0, 1.0, 1.0)])
  }

  expect hours_on(starved, [355], foot, low) == "1.0000"
}

test "two trees at one place each have their own leaves, until they're felled" {
  var plan = plan_of(open_site, [sapling(northern), sapling(none)])
  expect hours_on(plan, [200, 355]) == "0.1409 0.3753"
  plan.prune(1, 0)
  expect hours_on(plan, [200, 355]) == "0.3753 1.0000"
  plan.prune(0, 0)
  expect hours_on(plan, [200, 355], point(254, 250, 0)) == "1.0000 1.0000"
}

test "a tree doesn't take the calendar of a felled one before it" {
  var plan = plan_of(open_site, [sapling(northern), sapling(southern)])
  plan.prune(0, 0)
  expect hours_on(plan, [200, 60]) == "1.0000 0.3753"
}

test "by date, a building casts shade, and a clearance doesn't" {
  blocks = [cuboid(point(0, 0, 5000), point(500, 500, 6000))]
  built = plan_of(Site { ..open_site, buildings: blocks }, [sapling(northern)])
  cleared = plan_of(Site { ..open_site, clearances: blocks }, [sapling(northern)])
  expect hours_on(built, [200, 355]) == "0.0000 0.0000"
  expect hours_on(cleared, [200, 355]) == "0.3753 1.0000"
}

test "each day has its own suns, and there may be no daylight, no days or no spots" {
  plan = plan_of(open_site, [sapling(northern)])
  spots = [under_the_leaves, point(9000, 0, 0)]
  days = [
    on_day(1, [overhead, sun(1.0, 0.0, 1.0, 2.0)]),
    on_day(365, [sun(1.0, 0.0, -1.0, 1.0)]),
    on_day(1, []),
  ]

  expect plan.sun_hours_by_date(spots, days) == [[3.0, 3.0], [0.0, 0.0], [0.0, 0.0]]
  expect plan.sun_hours_by_date(spots, []).is_empty()
  expect plan.sun_hours_by_date([], days).map(hours => hours.size) == [0, 0, 0]
}

test "a bad day or sun refuses the whole call, and the first one is named" {
  plan = plan_of(open_site, [sapling(northern)])
  spots = List.filled(each(0, 1), under_the_leaves)
  bad = sun(0.0, 0.0, 1.0, -1.0)
  expect plan.sun_hours_by_date(spots, [on_day(200), on_day(each(366, 0))]) fails :bad_day(1)
  expect plan.sun_hours_by_date(spots, [on_day(200), on_day(355, [bad])]) fails :bad_sun_on_day(
    BadSunOnDay { entry: 1, sun: 0 }
  )
  expect plan.sun_hours_by_date(spots, [
    on_day(9, [overhead, bad, bad]),
    on_day(366),
  ]) fails :bad_sun_on_day(BadSunOnDay { entry: 0, sun: 1 })
}

// Two trees that shade each other, one of which is pruned halfway through.
fn neighbours(first: Calendar?, second: Calendar?, seasons: Int) -> Plan {
  var plan = Plan(open_site)
  habit = Habit { ..rowan, dark_below: 0.35, sprout_above: 0.45, dark_seasons: 2 }
  _ = plan.plant(Planting { ..planting_at(30, 70), habit: Habit { ..habit, calendar: first } })
  _ = plan.plant(Planting { ..planting_at(1310, 420), habit: Habit { ..habit, calendar: second } })
  for season in 0..seasons {
    plan.grow(three_suns)
    if season == seasons / 2 { plan.prune(0, plan.branches(0)[12].id) }
  }

  plan
}

test "a calendar changes neither how trees grow and shed, nor the hours in full leaf" {
  evergreen = neighbours(none, none, 12)
  plan = neighbours(each(northern, Calendar { ..southern, kept: 0.5 }), southern, 12)
  expect plan.branches(0) == evergreen.branches(0) and plan.branches(1) == evergreen.branches(1)

  // The second tree wasn't pruned, so its missing ids were shed.
  expect plan.branches(1).last() is some(newest) and newest.id > plan.branches(1).size

  spots = List.filled_by(100, n => point(i32(n % 10 * 613 - 2500), i32(n / 10 * 587 - 2000), 450))
  suns = [sun(0.3, -0.5, 1.0, 1.0)]
  expect plan.sun_hours(spots, suns) == evergreen.sun_hours(spots, suns)
}

fn any_calendar(edit rng: random.Rng) -> Calendar {
  var day = rng.below(365)
  days = List.filled_by(4, _ => {
    day += rng.between(1, 120)
    day % 365 + 1
  })

  Calendar { ..calendar_of(days[0], days[1], days[2], days[3]), kept: F64(rng.below(5)) / 4.0 }
}

test "fewer leaves never mean less sun, and wood never means more" (seed: u32) {
  var rng = random.new(seed)
  calendars = List.filled_by(2, _ => any_calendar(edit rng))
  plan = neighbours(calendars[0], calendars[1], 4)
  spots = List.filled_by(20, _ => {
    point(i32(rng.between(-1000, 2000)), i32(rng.between(-1000, 1500)), i32(rng.below(4000)))
  })

  suns = List.filled_by(2, _ => sun(rng.float() - 0.5, rng.float() - 0.5, rng.float(), 1.0))
  days = List.filled_by(12, _ => on_day(rng.between(1, 365), suns))
  (by_date, in_full_leaf) = (plan.sun_hours_by_date(spots, days), plan.sun_hours(spots, suns))
  shares = days.map(day => calendars.map(calendar => calendar.share_in_leaf(day.day_of_year)))
  for one, hours in by_date {
    expect every at in 0..spots.size { 0.0 <= hours[at] <= 2.0 }
    if shares[one] == [1.0, 1.0] {
      expect every at in 0..spots.size { hours[at] <= in_full_leaf[at] }
    }

    for other, other_hours in by_date {
      if shares[one][0] <= shares[other][0] and shares[one][1] <= shares[other][1] {
        expect every at in 0..spots.size { hours[at] >= other_hours[at] - 1e-12 }
      }
    }
  }
}
