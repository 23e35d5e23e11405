// Makes, grows and reads plans, through just the calls that a user has.

import ../../shade { Day, Plan, Site }
import ../geometry { Point }
import ../sky { Sun }
import ../tree { Planting }

pub const open_site = Site { cube_size: 500, buildings: [], clearances: [] }

pub fn plan_of(site: Site, plantings: [Planting]) -> Plan {
  var plan = Plan(site)
  for planting in plantings { _ = plan.plant(planting) }
  plan
}

// Returns each spot's hours in full leaf, and then on each of the days.
pub fn all_hours(plan: Plan, spots: [Point], suns: [Sun], days: [Int]) -> List<F64> {
  by_date = plan.sun_hours_by_date(spots, days.map(day => Day { day_of_year: i32(day), suns }))
  plan.sun_hours(spots, suns) + by_date.flatten()
}
