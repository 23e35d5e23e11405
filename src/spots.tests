// Checks what may shade a spot, as a caller sees it.

import random
import ../shade { Day, Plan, Site }
import ./geometry { Point }
import ./testing/draws { any_point, any_sun, around_origin }
import ./testing/gaps { stays_clear_of }
import ./testing/plans { any_shrub, leafy_ends, open_site }
import ./testing/samples { cuboid, point, sun }

test "a building casts shade, and a clearance doesn't" {
  buildings = [cuboid(point(0, 0, 100), point(9, 9, 200))]
  clearances = [cuboid(point(20, 0, 100), point(29, 9, 200))]
  plan = Plan(Site { ..open_site, buildings, clearances })
  expect plan.sun_hours([point(5, 5, 0), point(25, 5, 0)], [sun(0.0, 0.0, 1.0, 4.0)]) == [0.0, 4.0]
}

test "a spot that's as high as all of a tree's leaves gets all of any sun" (seed: u32) {
  var rng = random.new(seed)
  plan = any_shrub(edit rng)
  top = leafy_ends(plan).map(end => end.z).max() else panic("it has leaves")
  spots = List.filled_by(40, n => {
    Point { ..any_point(edit rng, around_origin(2000)), z: top + i32(n % 2 * rng.below(500)) }
  })

  suns = List.filled_by(8, _ => any_sun(edit rng))
  expect plan.sun_hours(spots, suns).all(hours => hours == 8.0)

  // By date, the wood may still hide a whole sun.
  days = suns.map(light => Day { day_of_year: 1, suns: [light] })
  expect plan.sun_hours_by_date(spots, days).flatten().all(hours => hours == 0.0 or hours == 1.0)
}

test "a ray that stays clear of a tree's outline loses nothing to its leaves" (seed: u32) {
  var rng = random.new(seed)
  plan = any_shrub(edit rng)
  ends = leafy_ends(plan)
  spots = List.filled_by(40, _ => any_point(edit rng, around_origin(1500)))
  for _ in 0..4 {
    light = any_sun(edit rng)
    in_full_leaf = plan.sun_hours(spots, [light])
    by_date = plan.sun_hours_by_date(spots, [Day { day_of_year: 1, suns: [light] }])[0]
    for at, spot in spots {
      if stays_clear_of(ends, spot, light.towards) {
        expect in_full_leaf[at] == 1.0 and by_date[at] == 1.0
      }
    }
  }
}
