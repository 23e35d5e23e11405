// Checks leaf calendars and the sun by date, as a caller sees them.

import ../shade { Plan, Site }
import ./calendar { Calendar }
import ./habit { Habit }
import ./samples { calendar_of, planting_at, point, rowan, sun }
import ./tree { Planting }

const open_site = Site { cube_size: 500, buildings: [], clearances: [] }
const northern = calendar_of(100, 120, 280, 320)
const southern = calendar_of(350, 15, 120, 150)

// This is one branch, with a radius of 4.60 mm and 0.49 square metres of leaf, as a lime's would
// be.
fn sapling(calendar: Calendar?) -> Planting {
  habit = Habit { ..rowan, twig_spacing: 700, leaf_area: 0.7, calendar }
  Planting { base: point(250, 250, 0), height: 700, habit, seed: 1 }
}

test "a planting with a bad calendar is refused, and uses up no id" {
  bad = each(
    calendar_of(100, 280, 120, 320),
    calendar_of(100, 100, 280, 320),
    calendar_of(0, 120, 280, 320),
    calendar_of(100, 120, 280, 366),
    Calendar { ..northern, kept: 1.5 },
    Calendar { ..northern, kept: F64.nan() },
  )

  var plan = Plan(open_site)
  expect plan.plant(sapling(northern)) == 0
  expect plan.plant(sapling(bad)) fails :bad_planting(:bad_calendar)
  expect plan.plant(sapling(southern)) == 1
}

// Two trees that shade each other, one of which is pruned halfway through.
fn neighbours(first: Calendar?, second: Calendar?, seasons: Int) -> Plan {
  var plan = Plan(open_site)
  habit = Habit { ..rowan, dark_below: 0.35, sprout_above: 0.45, dark_seasons: 2 }
  _ = plan.plant(Planting { ..planting_at(30, 70), habit: Habit { ..habit, calendar: first } })
  _ = plan.plant(Planting { ..planting_at(1310, 420), habit: Habit { ..habit, calendar: second } })
  for season in 0..seasons {
    plan.grow([sun(0.0, 0.1, 1.0, 2.0), sun(1.0, -0.4, 0.9, 1.0), sun(-1.0, -0.3, 0.7, 1.0)])
    if season == seasons / 2 { plan.prune(0, plan.branches(0)[12].id) }
  }

  plan
}

test "a calendar changes neither how trees grow and shed, nor the hours in full leaf" {
  evergreen = neighbours(none, none, 12)
  plan = neighbours(each(northern, Calendar { ..southern, kept: 0.5 }), southern, 12)
  expect plan.branches(0) == evergreen.branches(0) and plan.branches(1) == evergreen.branches(1)

  // The second tree wasn't pruned, so its missing ids were shed.
  expect plan.branches(1).last() is some(newest) and newest.id > plan.branches(1).size

  spots = List.filled_by(100, n => point(i32(n % 10 * 613 - 2500), i32(n / 10 * 587 - 2000), 450))
  suns = [sun(0.3, -0.5, 1.0, 1.0)]
  expect plan.sun_hours(spots, suns) == evergreen.sun_hours(spots, suns)
}
