// Makes, grows and reads plans, through just the calls that a user has.

import random
import ../../shade { Day, Plan, Site }
import ../geometry { Point }
import ../habit { Habit }
import ../sky { Sun }
import ../tree { Planting }
import ./draws { any_point, around_origin }
import ./samples { high_sun, rowan, sun }

pub const open_site = Site { cube_size: 500, buildings: [], clearances: [] }

pub fn plan_of(site: Site, plantings: [Planting]) -> Plan {
  var plan = Plan(site)
  for planting in plantings { _ = plan.plant(planting) }
  plan
}

const shrub = Habit {
  ..rowan,
  height: 2000,
  spread: 2000,
  clear_stem: 0,
  growth: 300,
  twig_spacing: 300,
}

// It has cubes of any usual size.
pub fn any_empty_plan(edit rng: random.Rng) -> Plan {
  Plan(Site { ..open_site, cube_size: i32(rng.between(400, 2000)) })
}

// One shrub, which may still be a bare stem, anywhere among its cubes.
pub fn any_shrub(edit rng: random.Rng) -> Plan {
  var plan = any_empty_plan(edit rng)
  (base, height) = (any_point(edit rng, around_origin(500)), i32(rng.between(1, 1000)))
  _ = plan.plant(Planting { base, height, habit: shrub, seed: u64(rng.below(1000)) })
  for _ in 0..rng.below(6) { plan.grow([high_sun]) }
  plan
}

// Light from overhead and from all four sides.
fn even_sky() -> List<Sun> {
  [(0.0, 0.0), (1.0, 0.1), (-1.0, -0.1), (-0.1, 1.0), (0.1, -1.0)].map(
    ((x, y)) => sun(x, y, 0.9, 1.0)
  )
}

pub fn grow_for(edit plan: Plan, seasons: Int) {
  for _ in 0..seasons { plan.grow(even_sky()) }
}

pub fn ids_of(plan: Plan, tree: Int) -> List<Int> { plan.branches(tree).map(branch => branch.id) }

// Returns the far ends of the first tree's leafy branches.
pub fn leafy_ends(plan: Plan) -> List<Point> {
  plan.branches(0).filter(branch => branch.leaf_area > 0.0).map(branch => branch.end)
}

// Returns each spot's hours in full leaf, and then on each of the days.
pub fn all_hours(plan: Plan, spots: [Point], suns: [Sun], days: [Int]) -> List<F64> {
  by_date = plan.sun_hours_by_date(spots, days.map(day => Day { day_of_year: i32(day), suns }))
  plan.sun_hours(spots, suns) + by_date.flatten()
}
