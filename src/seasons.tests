// Grows trees in partial shade, and checks each season against a slow, plain model of the light.
// The model only sees what a caller does: the site, the habits and the skeletons.

import vectors { Vec3, vec3 }
import ../shade { Day, LivingBranch, Site }
import ./calendar { Calendar }
import ./geometry { Point, Solid }
import ./habit { Habit }
import ./sky { Sun }
import ./testing/gaps { gap_between, stays_clear_of }
import ./testing/plans { plan_of }
import ./testing/samples { calendar_of, cuboid, northern, planting_at, point, rowan, sun }
import ./tree { Planting }

type Cube = (Int, Int, Int)

data Tuft { tree: Int, at: Point, leaf_area: F64 }

// Each cube has the leaves that are in it, and `ends` has the ends of each tree's leafy branches.
data PlainScene {
  side: F64,
  buildings: List<Solid>,
  cubes: Map<Cube, List<Tuft>>,
  ends: List<List<Point>>,
}

fn plain_scene(site: Site, trees: [List<LivingBranch>]) -> PlainScene {
  side = F64(site.cube_size)
  var cubes = Map<Cube, List<Tuft>>(), ends = trees.map(_ => List<Point>())
  for tree, branches in trees {
    for branch in branches.filter(branch => branch.leaf_area > 0.0) {
      tuft = Tuft { tree, at: branch.end, leaf_area: branch.leaf_area }
      cubes.get_or_insert(cube_at(branch.end.vector() / side), []).push(tuft)
      ends[tree].push(branch.end)
    }
  }

  PlainScene { side, buildings: site.buildings.map(block => Solid(block)), cubes, ends }
}

fn cube_at(at: Vec3<F64>) -> Cube { (floor(at.x), floor(at.y), floor(at.z)) }
fn floor(number: F64) -> Int { number.floor().to_int() else panic("positions are finite") }

// Returns the share of one sun's light that reaches a spot. Only leaves that are higher shade it,
// and only if its ray doesn't stay clear of their tree's outline.
fn PlainScene.share_at_spot(self, light: Sun, at: Point) -> F64 {
  is_clear = @ends.map(of_tree => stays_clear_of(of_tree, at, light.towards))
  @share_of(light, at, tuft => tuft.at.z > at.z and not is_clear[tuft.tree])
}

// Returns the share of one sun's light that gets to a point, past the leaves that may shade it.
fn PlainScene.share_of(self, light: Sun, at: Point, may_shade: fn(Tuft) -> Bool) -> F64 {
  if light.towards.z <= 0.0 { return 0.0 }
  far = Point.nearest(at.vector() + light.towards * 100.0) else panic("the site is small")
  if @buildings.any(building => not building.misses(at, far)) { return 0.0 }

  (from, direction) = (at.vector() / @side, light.towards.normalize_or_zero())
  main = direction.dominant_axis()
  (along, speed) = (from.component(main), direction.component(main))
  var area_times_cubes = 0.0
  for layer in -20..20 {
    (one_face, other_face) = ((F64(layer) - along) / speed, (F64(layer + 1) - along) / speed)
    (enters, leaves) = (min(one_face, other_face), max(one_face, other_face))

    // A point on a cube's face is still in that cube, even if the ray leaves at once.
    if leaves <= 0.0 and layer != floor(along) { continue }
    area = if layer == floor(along) {
      @area_at(from, tuft => tuft.at.z > at.z and may_shade(tuft))
    } else {
      @area_at(from + direction * ((enters + leaves) / 2.0), may_shade)
    }

    area_times_cubes += area * (leaves - enters)
  }

  (-0.5 * area_times_cubes / (@side / 1000.0).powi(2)).exp()
}

fn PlainScene.area_at(self, at: Vec3<F64>, is_counted: fn(Tuft) -> Bool) -> F64 {
  tufts = @cubes.get(cube_at(at)) else return 0.0
  tufts.sum(tuft => if is_counted(tuft) { tuft.leaf_area } else { 0.0 })
}

fn PlainScene.hours_at(self, suns: [Sun], at: Point) -> F64 {
  suns.sum(light => light.hours * @share_at_spot(light, at))
}

// A twig's share of the open field's light, and how its average direction differs from that one's.
data Exposure { share: F64, pull: Vec3<F64> }

fn PlainScene.exposure_of(self, twig: LivingBranch, suns: [Sun]) -> Exposure {
  var got = 0.0, given = 0.0, got_from = vec3(0.0, 0.0, 0.0), given_from = got_from
  for light in suns.filter(light => light.towards.z > 0.0) {
    hours = light.hours * @share_of(light, twig.end, _ => true)
    direction = light.towards.normalize_or_zero()
    (got, got_from) = (got + hours, got_from + direction * hours)
    (given, given_from) = (given + light.hours, given_from + direction * light.hours)
  }

  Exposure { share: got / given, pull: got_from / got - given_from / given }
}

// One tree's season. `exposures` has each branch that had leaves, by its id.
data Season {
  planting: Planting,
  before: List<LivingBranch>,
  after: List<LivingBranch>,
  exposures: Map<Int, Exposure>,
}

// What the checks met, so that they can't pass by having nothing to look at.
data Tally { shed: Int = 0, recovered: Int = 0, resting: Int = 0, shoots: Int = 0, tips: Int = 0 }

fn with_id(branches: [LivingBranch], id: Int) -> LivingBranch? {
  branches.first_where(branch => branch.id == id)
}

fn Season.check_dark_counts(self, edit tally: Tally) {
  habit = @planting.habit
  var fed = Set<Int>()
  for branch in reverse @before {
    if @exposures.get(branch.id) is some(exposure) and exposure.share >= habit.dark_below {
      fed.add(branch.id)
      if exposure.share < habit.sprout_above { tally.resting += 1 }
    }

    if fed.has(branch.id) and branch.parent is some(parent) { fed.add(parent) }
    count = if fed.has(branch.id) { 0 } else { branch.dark_seasons + 1 }
    found = with_id(@after, branch.id)?.dark_seasons
    if count == habit.dark_seasons {
      expect found is none
      tally.shed += 1
    } else {
      expect found == count
      if count < branch.dark_seasons { tally.recovered += 1 }
    }
  }
}

fn Season.shoots(self) -> List<LivingBranch> {
  @after.filter(branch => with_id(@before, branch.id) is none)
}

fn Season.offset_of(self, at: Point) -> Vec3<F64> { at.vector() - @planting.base.vector() }
fn run_of(branch: LivingBranch) -> Vec3<F64> { branch.end.vector() - branch.start.vector() }

// Each shoot comes from a well-lit twig, ends in the crown, and is as long as its light allows.
fn Season.check_shoots(self, edit tally: Tally) {
  habit = @planting.habit
  for shoot in @shoots() {
    exposure = @exposures.get(shoot.parent else -1) else panic("a shoot's parent had leaves")
    expect exposure.share >= habit.sprout_above and shoot.dark_seasons == 0

    to = @offset_of(shoot.end)
    expect if shoot.order == 0 { habit.has_room_for_trunk(to) } else { habit.has_room_for_limb(to) }

    (from, run) = (@offset_of(shoot.start), run_of(shoot))
    in_full_light = if shoot.order == 0 {
      habit.trunk_shoot_length(from)
    } else {
      habit.limb_shoot_length(from, run.normalize_or_zero())
    }

    expect run.length().is_near(in_full_light * (1.0 + exposure.share) / 2.0, 2.0)
    tally.shoots += 1
  }
}

// A well-lit tip with room all round it gets one new shoot on its line, which bends to its light.
fn Season.check_tips(self, edit tally: Tally) {
  (habit, shoots) = (@planting.habit, @shoots())
  for tip in @before {
    exposure = @exposures.get(tip.id) else continue
    carries_on = @after.filter(branch => branch.parent == tip.id and branch.order == tip.order)
    expect carries_on.size <= 1
    if exposure.share < habit.sprout_above or not @has_room_around(tip.end) { continue }
    [next] = carries_on else panic("a well-lit tip grows")
    if not shoots.has(next) { continue }

    // Its heading also wanders by 0.2, in any direction, and its end is rounded.
    lift = vec3(0.0, 0.0, if tip.order == 0 { 2.5 } else { 0.4 * habit.lift })
    aim = run_of(tip).normalize_or_zero() + lift + exposure.pull * (0.8 * habit.light_seeking)
    heading = run_of(next).normalize_or_zero()
    expect aim.dot(heading) > 0.0 and aim.cross(heading).length() < 0.21
    tally.tips += 1
  }
}

// The crown is convex, so it holds a box if it holds its corners. The blocks are outside it.
fn Season.has_room_around(self, at: Point) -> Bool {
  (habit, reach) = (@planting.habit, F64(@planting.habit.growth))
  [-reach, reach].all(x => {
    [-reach, reach].all(y => {
      [-reach, reach].all(z => habit.has_room_for_limb(@offset_of(at) + vec3(x, y, z)))
    })
  })
}

fn walled_site(cube_size: Int) -> Site {
  Site {
    cube_size: i32(cube_size),
    buildings: [cuboid(point(-9000, -4000, 0), point(700, -3000, 4500))],
    clearances: [cuboid(point(-9000, -9000, 7000), point(9000, 9000, 8000))],
  }
}

// The directions are whole numbers, so that the exact test for shoots can follow them, but awkward
// ones, so that no ray runs along a cube's face. The wall's shadow comes and goes with the years.
fn suns_of(year: Int) -> List<Sun> {
  [
    sun(137.0, -1009.0, if year % 3 == 2 { 1511.0 } else { 467.0 }, 5.0),
    sun(-911.0, -353.0, 701.0, 2.0),
    sun(821.0, 89.0, 593.0, 1.5),
    sun(-61.0, 173.0, 997.0, 1.0),
    sun(0.0, 1000.0, -200.0, 7.0),
  ]
}

// Its limits are all above the rowan's, so a tree that's judged by its neighbour's habit shows up.
const birch = Habit {
  ..rowan,
  crown: :vase,
  lift: -0.3,
  light_seeking: 1.0,
  leaf_area: 0.9,
  dark_below: 0.3,
  sprout_above: 0.42,
  dark_seasons: 2,
}

test "each dark count, shoot and hour of sun follows from the light that really got there" {
  (cube_size, seed, is_phased) = each((500, 1, false), (730, 2, false), (500, 3, true))
  var site = walled_site(cube_size)
  plantings = [
    Planting { ..planting_at(30, 70), seed: u64(seed) },
    Planting { ..planting_at(1310, 420), habit: birch, seed: u64(seed + 10) },
  ]

  var plan = plan_of(site, plantings), tallies = [Tally {}, Tally {}]

  // The first hundred are on the ground, and the rest among the crowns.
  spots = List.filled_by(200, n => {
    height = if n < 100 { 450 } else { 1500 + n * 331 % 4000 }
    point(i32(n % 10 * 613 - 2500), i32(n / 10 % 10 * 587 - 2000), i32(height))
  })

  for year in 0..12 {
    (suns, before) = (suns_of(year), [plan.branches(0), plan.branches(1)])
    scene = plain_scene(site, before)
    for at, hours in plan.sun_hours(spots, suns) {
      expect hours.is_near(scene.hours_at(suns, spots[at]), 1e-4)
    }

    plan.grow(suns)
    for tree, planting in plantings {
      twigs = before[tree].filter(branch => branch.leaf_area > 0.0)
      exposures = Map.of(twigs, twig => (twig.id, scene.exposure_of(twig, suns)))
      season = Season { planting, before: before[tree], after: plan.branches(tree), exposures }
      season.check_dark_counts(edit tallies[tree])
      season.check_shoots(edit tallies[tree])
      season.check_tips(edit tallies[tree])
    }

    if year == 6 { plan.prune(0, plan.branches(0)[12].id) }

    // To the model, a later building is just one more of the site's.
    if year == 4 and is_phased {
      pavilion = cuboid(point(4000, -2000, 0), point(7000, 1000, 6500))
      plan.add_building(pavilion)
      site.buildings.push(pavilion)
    }
  }

  for tally in tallies {
    expect tally.shed > 0 and tally.recovered > 0 and tally.resting > 0
    expect tally.shoots > 100 and tally.tips > 50
  }
}

fn with_share_in_leaf(branches: [LivingBranch], share: F64) -> List<LivingBranch> {
  branches.map(branch => LivingBranch { ..branch, leaf_area: share * branch.leaf_area })
}

fn is_behind_wood(branches: [LivingBranch], light: Sun, at: Point) -> Bool {
  branches.any(branch => gap_between(at, light.towards, branch.start, branch.end) < branch.radius)
}

test "each day's hours follow from that day's leaves, and from the wood in the skeletons" {
  site = walled_site(each(500, 730))
  southern = Calendar { ..calendar_of(270, 310, 90, 130), kept: 0.2 }
  var plan = plan_of(site, [
    Planting { ..planting_at(30, 70), habit: Habit { ..rowan, calendar: northern } },
    Planting { ..planting_at(1310, 420), habit: Habit { ..birch, calendar: southern } },
  ])

  for year in 0..7 { plan.grow(suns_of(year)) }
  plan.prune(0, plan.branches(0)[12].id)
  trees = [plan.branches(0), plan.branches(1)]
  wood = trees.flatten()

  // Each day has the two trees' shares in leaf, worked out by hand.
  dates = [(105, 0.25, 0.7), (355, 0.0, 1.0), (290, 0.75, 0.6), (200, 1.0, 0.2)]
  days = dates.map(((day, _, _)) => Day { day_of_year: i32(day), suns: suns_of(day) })
  spots = List.filled_by(
    42,
    n => point(i32(n % 6 * 413 - 500), i32(n / 6 * 387 - 300), i32(n % 4 * 1103 + 50)),
  )

  by_date = plan.sun_hours_by_date(spots, days)
  var hidden = 0, dimmed = 0
  for entry, (_, first, second) in dates {
    scene =
      plain_scene(site, [with_share_in_leaf(trees[0], first), with_share_in_leaf(trees[1], second)])
    for at, spot in spots {
      var expected = 0.0
      for light in days[entry].suns {
        share = scene.share_at_spot(light, spot)
        if share == 0.0 { continue }
        if is_behind_wood(wood, light, spot) {
          hidden += 1
        } else {
          expected += light.hours * share
          if share < 1.0 { dimmed += 1 }
        }
      }

      expect by_date[entry][at].is_near(expected, 1e-4)
    }
  }

  expect hidden > 20 and dimmed > 100
}
