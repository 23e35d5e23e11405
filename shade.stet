// Grows a planting plan branch by branch, and says how much sun reaches chosen spots.
// Lengths are in millimetres, and z is up. A call that fails changes nothing.

import parallel
import ./src/calendar { days_in_year, is_day_of_year }
import ./src/geometry { Block, BlockFault, Millimetres, Point, Solid, is_clear }
import ./src/growth { Exposure, follows_the_light, grow_tree, lived_one_season }
import ./src/light { Scene }
import ./src/obstacles { BlockKind, Obstacles }
import ./src/skeleton { after_pruning }
import ./src/sky { Sky, Sun, daylight_hours }
import ./src/spot_shade { SpotCrowns, SpotShade }
import ./src/tree { Planting, PlantingFault, Tree, Twig }
import ./src/twig_shade { TwigShade }

// A twig's leaves all go in one cube. A smaller cube than this would pack them into a speck that
// most rays miss, and report far too much sun.
export const min_cube_size = 400

pub data Site {
  // The side of the cubes that light is cast through. It's at least `min_cube_size`, and 500 is
  // usual. Over 1000, shadows come out too wide.
  cube_size: Millimetres,
  buildings: List<Block>,   // These stop both light and shoots.
  clearances: List<Block>,  // These stop shoots, and let light through.
}

// `index` counts from 0, in the site's list and then on through those that were added to it.
pub data BadBlock { index: Int, fault: BlockFault }

// These are the ids that `prune` takes.
pub data BranchInTheWay { tree: Int, branch: Int }

// `entry` counts from 0 in the list of days, and `sun` from 0 in that day's suns.
pub data BadSunOnDay { entry: Int, sun: Int }

pub type Problem =
  | bad_cube_size
  | bad_building(BadBlock)
  | bad_clearance(BadBlock)
  | bad_planting(PlantingFault)
  | bad_sun(Int)
  | no_daylight
  | no_such_tree
  | no_such_branch
  | branch_is_dead
  | bad_day(Int)  // Its place in the list of days, from 0.
  | bad_sun_on_day(BadSunOnDay)
  | branch_in_the_way(BranchInTheWay)

// Says what went wrong, in English.
export fn describe(problem: Problem) -> Text {
  match problem {
    :bad_cube_size => "cube_size has to be at least {min_cube_size} mm"
    :bad_building(bad) => "building {bad.index} {block_advice(bad.fault)}"
    :bad_clearance(bad) => "clearance {bad.index} {block_advice(bad.fault)}"
    :bad_planting(:bad_habit(field)) => "the habit's {field.name} is out of range"
    :bad_planting(:bad_height) => "a tree has to be planted between 1 mm and its habit's height"
    :bad_planting(:off_the_map) => "the tree would outgrow the range of the coordinates"
    :bad_planting(:no_room) => "the tree's stem would touch a building or a clearance"
    :bad_planting(:bad_calendar) =>
      "the habit's calendar needs four different days from 1 to {days_in_year}, in order, "
        + "and a kept share from 0 to 1"
    :bad_sun(index) => "sun {index} {sun_advice}"
    :no_daylight => "a season needs some hours of sun from above the horizon"
    :no_such_tree => "there's no such tree"
    :no_such_branch => "the tree has no such branch"
    :branch_is_dead => "that branch has already been pruned or shed"
    :bad_day(entry) => "entry {entry} needs a day of the year from 1 to {days_in_year}"
    :bad_sun_on_day(bad) => "sun {bad.sun} of entry {bad.entry} {sun_advice}"
    :branch_in_the_way(found) =>
      "the block would touch branch {found.branch} of tree {found.tree}, so prune that first"
  }
}

const sun_advice = "needs a finite direction, and finite hours that aren't negative"

table block_advice(fault: BlockFault) -> Str {
  :no_height  => "needs a top that's above its bottom"
  :no_area    => "has a footprint with no area"
  :not_convex => "isn't convex, so give it as several blocks that are"
}

// A site, and the trees that grow on it.
pub type Plan { cube_size: Millimetres, obstacles: Obstacles, trees: List<Tree> = [] }
  // **Kept out.**
  claim every tree in @trees { tree.skeleton.stays_out_of(@obstacles.all) }
  claim every method except [add_building, add_clearance, add_block] {
    @obstacles == old @obstacles
  }

  // **Honest sun.** Shade is always cast through the same cubes.
  claim every method { @cube_size == old @cube_size }

  // **Connected.** The trunk that branches lead back to stands where the tree was planted.
  claim every tree in @trees { tree.skeleton.branches[0].start == tree.base }
  claim every method {
    every id, before in old @trees { id < @trees.size and @trees[id].base == before.base }
  }

  // **Patient shedding.** The limit that a skeleton counts to stays the one that its habit set.
  claim every tree in @trees { tree.skeleton.dark_limit == tree.habit.dark_seasons }
  claim every method {
    @trees.size >= old @trees.size
      and every id, before in old @trees { identical(@trees[id].habit, before.habit) }
  }

// Begins a plan with no trees.
export fn Plan.new(site: Site) -> Plan fails Problem {
  claim if succeeds {
    are_made_from(result.obstacles.all, site.buildings + site.clearances)
      and result.obstacles.buildings().size == site.buildings.size
      and result.cube_size == site.cube_size
      and result.trees.is_empty()
  }

  if site.cube_size < min_cube_size { fail :bad_cube_size }
  buildings = solids_of(site.buildings) catch bad { fail :bad_building(bad) }
  clearances = solids_of(site.clearances) catch bad { fail :bad_clearance(bad) }
  Plan { cube_size: site.cube_size, obstacles: Obstacles(buildings, clearances) }
}

spec fn are_made_from(solids: [Solid], blocks: [Block]) -> Bool {
  solids.size == blocks.size and every index, solid in solids { solid.block == blocks[index] }
}

fn solids_of(blocks: [Block]) -> List<Solid> fails BadBlock {
  claim if succeeds { are_made_from(result, blocks) }

  var solids = List<Solid>()
  for index, block in blocks {
    solid = Solid(block) catch fault { fail BadBlock { index, fault } }
    solids.push(solid)
  }

  solids
}

// Returns a separate plan with the same trees, on which to try something else.
export fn Plan.duplicate(self) -> Plan {
  claim identical(result, self)

  copy self
}

// Adds a building, in any season, which casts shade at once. It's refused if it would touch a
// living branch, so prune those first.
export fn Plan.add_building(edit self, block: Block) fails Problem {
  claim if fails { identical(self, old self) }
  claim identical(@trees, old @trees)
  claim if succeeds {
    @buildings() == (old self).buildings() + [block] and @clearances() == (old self).clearances()
  }

  // It's only refused for its shape, or for a living branch that's in its way.
  claim if Solid(block) fails fault {
    fails :bad_building(bad) and bad.fault == fault and bad.index == @buildings().size
  }

  claim if Solid(block) returns solid {
    succeeds or (fails :branch_in_the_way(found) and @is_in_the_way(found, solid))
  }

  @add_block(:building, block)
}

// Adds a clearance, in any season. It's refused if it would touch a living branch, so prune those
// first.
export fn Plan.add_clearance(edit self, block: Block) fails Problem {
  claim if fails { identical(self, old self) }
  claim identical(@trees, old @trees)
  claim if succeeds {
    @clearances() == (old self).clearances() + [block] and @buildings() == (old self).buildings()
  }

  // It's only refused for its shape, or for a living branch that's in its way.
  claim if Solid(block) fails fault {
    fails :bad_clearance(bad) and bad.fault == fault and bad.index == @clearances().size
  }

  claim if Solid(block) returns solid {
    succeeds or (fails :branch_in_the_way(found) and @is_in_the_way(found, solid))
  }

  // **Blocks add no sun.**
  claim every spots: List<Point>, suns: List<Sun> {
    if (old self).sun_hours(spots, suns) returns before and @sun_hours(spots, suns) returns after {
      identical(after, before)
    }
  }

  claim every spots: List<Point>, days: List<Day> {
    if (old self).sun_hours_by_date(spots, days) returns before
        and @sun_hours_by_date(spots, days) returns after {
      identical(after, before)
    }
  }

  @add_block(:clearance, block)
}

fn Plan.add_block(edit self, kind: BlockKind, block: Block) fails Problem {
  solid = Solid(block) catch fault { fail @bad_next_block(kind, fault) }
  if @first_branch_touching(solid) is some(found) { fail :branch_in_the_way(found) }
  @obstacles.add(kind, solid)
}

// A bad block has the number that it would have had among those of its kind.
fn Plan.bad_next_block(self, kind: BlockKind, fault: BlockFault) -> Problem {
  match kind {
    :building => :bad_building(BadBlock { index: @obstacles.buildings().size, fault })
    :clearance => :bad_clearance(BadBlock { index: @obstacles.clearances().size, fault })
  }
}

spec fn Plan.buildings(self) -> [Block] { @obstacles.buildings().map(solid => solid.block) }
spec fn Plan.clearances(self) -> [Block] { @obstacles.clearances().map(solid => solid.block) }

// **Early blocks are the site's.** Before its first tree, nothing in a plan shows which of its
// blocks were added.
pub proof fn early_blocks_are_the_sites(phased: Plan, site: Site) {
  require phased.trees.is_empty(), phased.cube_size == site.cube_size
  require phased.buildings() == site.buildings, phased.clearances() == site.clearances

  claim if Plan(site) returns whole { identical(phased, whole) }
}

spec fn Plan.is_in_the_way(self, found: BranchInTheWay, solid: Solid) -> Bool {
  if not @is_living(found.tree, found.branch) { return false }
  branch = @trees[found.tree].skeleton.branches[found.branch]
  not solid.misses(branch.start, branch.end)
}

// A new block can't be put round such a branch, and cutting it unasked would let more sun through.
fn Plan.first_branch_touching(self, solid: Solid) -> BranchInTheWay? {
  claim if result is some(found) {
    @is_in_the_way(found, solid)
  } else {
    every tree in @trees { tree.skeleton.stays_out_of([solid]) }
  }

  for tree, planted in @trees {
    for id, branch in planted.skeleton.branches {
      if branch.fate is :living and not solid.misses(branch.start, branch.end) {
        return BranchInTheWay { tree, branch: id }
      }
    }
  }

  none
}

// Plants a tree, in any season, and returns its id. Ids count up from 0.
export fn Plan.plant(edit self, planting: Planting) -> Int fails Problem {
  claim if fails { identical(self, old self) }
  claim if succeeds {
    result == old @trees.size
      and @trees.size == result + 1
      and identical(@trees[..result], old @trees)
      and @trees[result].is_newly_planted(planting)
  }

  claim if succeeds and planting.habit.calendar is some(calendar) { calendar.is_valid() }

  tree = Tree(planting, @obstacles.all) catch fault { fail :bad_planting(fault) }
  @trees.push(tree)
  @trees.size - 1
}

// Grows every tree for one season, which is a year's growth. `suns` is the season's light, and may
// include patches of bright sky. Only the ratios between their hours matter here.
export fn Plan.grow(edit self, suns: [Sun]) fails Problem {
  claim if fails { identical(self, old self) }

  // **Patient shedding.**
  claim @trees.size == old @trees.size
  claim if succeeds {
    every id, before in old @trees { lived_one_season(@trees[id].skeleton, before.skeleton) }
  }

  // Each tree is judged by its own habit, and by the light on its own leaves as the season began.
  claim if succeeds {
    every id, before in old @trees {
      sky = Sky(suns)
      scene = Scene((old @obstacles).buildings())
      shade = (old self).twig_shade((old @trees).map(Tree.twigs_for_growth))
      exposure = Exposure {
        twigs: before.twigs_for_growth(),
        lights: scene.light_on(before.twigs_for_growth().map(twig => twig.leaves.at), sky, shade),
        open_field: sky.open_field(),
      }

      follows_the_light(@trees[id].skeleton, before, exposure)
    }
  }

  sky = Sky(suns) catch bad { fail :bad_sun(bad.index) }
  open_field = sky.open_field()
  if open_field.hours == 0.0 { fail :no_daylight }

  // All the trees see the shade as it was when the season began, so none gains by going first.
  twigs = parallel.map(@trees, Tree.twigs_for_growth)
  (scene, shade) = (Scene(@obstacles.buildings()), @twig_shade(twigs))
  obstacles = @obstacles.all[..]

  // This ties the claim's shade to the code's, which keeps the proof short.
  prove identical(shade, (old self).twig_shade((old @trees).map(Tree.twigs_for_growth)))
  prove every id, before in old @trees { identical(twigs[id], before.twigs_for_growth()) }
  @trees.parallel_each((id, edit tree) => {
    lights = scene.light_on(twigs[id].map(twig => twig.leaves.at), sky, shade)
    grow_tree(edit tree, twigs[id], lights, open_field, obstacles)
  })
}

// Cuts off a living branch at its start, with all that grows from it. Branch 0 is the foot of the
// trunk, so pruning that fells the tree. What stays keeps just the leaves that it had, until the
// next season.
export fn Plan.prune(edit self, tree: Int, branch: Int) fails Problem {
  claim succeeds == (old self).is_living(tree, branch)
  claim if fails { identical(self, old self) }

  // **Exact pruning.**
  claim @trees.size == old @trees.size
  claim every other, before in old @trees { other == tree or identical(@trees[other], before) }
  claim if succeeds {
    before = (old @trees)[tree].skeleton.branches
    after = @trees[tree].skeleton.branches
    after.size == before.size
      and every id in 0..after.size { after[id] == after_pruning(before, id, branch) }
  }

  // **Cuts add no leaves.**
  claim if succeeds and (old self).branches(tree) returns before and @branches(tree) returns after {
    every kept in after {
      before.any(had => had.id == kept.id and identical(had.leaf_area, kept.leaf_area))
    }
  }

  if not 0 <= tree < @trees.size { fail :no_such_tree }
  cut = @trees[tree].skeleton.branches.get(branch) else fail :no_such_branch
  if cut.fate is not :living { fail :branch_is_dead }
  @trees[tree].prune(branch)
}

spec fn Plan.is_living(self, tree: Int, branch: Int) -> Bool {
  0 <= tree < @trees.size
    and @trees[tree].skeleton.branches.get(branch) is some(found)
    and found.fate is :living
}

// Returns the hours of direct sun at each spot, out of those that `suns` gives. An hour in which
// leaves let a quarter of the light through counts as a quarter of an hour. Every tree is in full
// leaf and wood casts no shade, so for a particular day, use `sun_hours_by_date`.
export fn Plan.sun_hours(self, spots: [Point], suns: [Sun]) -> List<F64> fails Problem {
  claim if succeeds { result.size == spots.size }

  // **Honest sun.**
  claim if succeeds {
    every hours in result { 0.0 <= hours <= daylight_hours(suns) }
  }

  // Whatever the trees do, a spot gets nothing from a sun that a building hides from it.
  claim if succeeds {
    scene = Scene(@obstacles.buildings())
    scene.has_just(@obstacles.buildings())
      and every at, hours in result { hours <= scene.hours_in_view(spots[at], Sky(suns)) }
  }

  sky = Sky(suns) catch bad { fail :bad_sun(bad.index) }
  (scene, crowns) = (Scene(@obstacles.buildings()), @spot_crowns())
  in_leaf = List.filled(@trees.size, 1.0)
  scene.light_on(spots, sky, SpotShade { crowns, in_leaf }).map(light => light.hours)
}

// A date, and the suns that shine on it.
pub data Day {
  day_of_year: i32,  // From 1 to 365. There's no leap day.
  suns: List<Sun>,
}

// Returns a list for each of `days`, with the hours of direct sun at each spot on that day. Each
// tree has the share of its leaves that its calendar gives, and living wood casts shade too.
export fn Plan.sun_hours_by_date(self, spots: [Point], days: [Day]) -> List<List<F64>>
    fails Problem {
  claim if succeeds {
    result.size == days.size and every on_day in result { on_day.size == spots.size }
  }

  claim if succeeds {
    every day in days { 1 <= day.day_of_year <= 365 }
  }

  // **Honest sun.**
  claim if succeeds {
    every entry, on_day in result {
      every hours in on_day { 0.0 <= hours <= daylight_hours(days[entry].suns) }
    }
  }

  // Whatever the leaves do, a spot gets nothing from a sun that a building or living wood hides
  // from it.
  claim if succeeds {
    scene = @scene_with_wood()
    scene.has_just(@obstacles.buildings())
      and (every tree in @trees { tree.has_its_wood_in(scene.rods()) })
      and every entry, on_day in result {
        every at, hours in on_day {
          hours <= scene.hours_in_view(spots[at], Sky(days[entry].suns))
        }
      }
  }

  skies = skies_of(days)
  (scene, crowns) = (@scene_with_wood(), @spot_crowns())
  parallel.filled_by(days.size, entry => {
    in_leaf = @trees.map(tree => tree.habit.share_in_leaf(days[entry].day_of_year))
    scene.light_on(spots, skies[entry], SpotShade { crowns, in_leaf }).map(light => light.hours)
  })
}

fn skies_of(days: [Day]) -> List<Sky> fails Problem {
  claim if succeeds {
    result.size == days.size and every entry, day in days {
      1 <= day.day_of_year <= 365
        and identical(result[entry], Sky(day.suns))
        and result[entry].hours() <= daylight_hours(day.suns)
    }
  }

  var skies = List<Sky>()
  for entry, day in days {
    if not is_day_of_year(day.day_of_year) { fail :bad_day(entry) }
    sky = Sky(day.suns) catch bad { fail :bad_sun_on_day(BadSunOnDay { entry, sun: bad.index }) }
    skies.push(sky)
  }

  skies
}

fn Plan.scene_with_wood(self) -> Scene {
  claim result.has_just(@obstacles.buildings())
  claim every tree in @trees { tree.has_its_wood_in(result.rods()) }

  Scene(@obstacles.buildings(), parallel.map(@trees, Tree.rods).flatten())
}

// `twigs` has a list for each tree.
fn Plan.twig_shade(self, twigs: [List<Twig>]) -> TwigShade {
  TwigShade(@cube_size, twigs.map(of_tree => of_tree.map(twig => twig.leaves)))
}

fn Plan.spot_crowns(self) -> SpotCrowns {
  SpotCrowns(@cube_size, parallel.map(@trees, Tree.canopy_for_spots))
}

// A straight piece of living wood, to draw or to prune.
pub data LivingBranch {
  id: Int,       // This never changes, and the tree never uses it again.
  parent: Int?,  // The id of the branch at whose end it starts. The foot of the trunk has none.
  start: Point,
  end: Point,
  // In millimetres. It grows with the square root of all the leaf that the branch has ever carried.
  // It casts shade by date, and has no effect on clearances.
  radius: F64,
  order: Int,         // This is 0 along the trunk, and one more after each fork to the side.
  leaf_area: F64,     // The square metres of leaf around its end, or 0 for bare wood.
  dark_seasons: Int,  // How many dark seasons in a row it has just had.
}

// Returns a tree's skeleton in order of id, so parents come before their children. It's empty if
// the tree has died or been felled.
export fn Plan.branches(self, tree: Int) -> List<LivingBranch> fails Problem {
  claim succeeds == (0 <= tree < @trees.size)
  claim if succeeds {
    lists_the_living(result, @trees[tree]) and is_in_order_of_id(result)
  }

  // **Connected.**
  claim if succeeds {
    every branch in result {
      if branch.parent is some(id) {
        id < branch.id and result.any(parent => parent.id == id and parent.end == branch.start)
      } else {
        branch.id == 0 and branch.start == @trees[tree].base
      }
    }
  }

  // **Kept out.**
  claim if succeeds {
    every branch in result { is_clear(@obstacles.all, branch.start, branch.end) }
  }

  found = @trees.get(tree) else fail :no_such_tree
  radii = found.radii()
  var living = List<LivingBranch>()
  for id, branch in found.skeleton.branches {
    if branch.fate is not :living { continue }
    living.push(LivingBranch {
      id,
      parent: branch.parent,
      start: branch.start,
      end: branch.end,
      radius: radii[id],
      order: branch.order,
      leaf_area: found.leaf_areas[id],
      dark_seasons: branch.dark_seasons,
    })
  }

  living
}

// The list has the tree's living branches, as they are, and no others.
spec fn lists_the_living(listed: [LivingBranch], tree: Tree) -> Bool {
  branches = tree.skeleton.branches
  are_all_real = every shown in listed {
    0 <= shown.id < branches.size
      and branches[shown.id].fate is :living
      and shown.parent == branches[shown.id].parent
      and shown.start == branches[shown.id].start
      and shown.end == branches[shown.id].end
      and shown.order == branches[shown.id].order
      and shown.dark_seasons == branches[shown.id].dark_seasons
      and identical(shown.leaf_area, tree.leaf_areas[shown.id])
  }

  are_all_real and every id in 0..branches.size {
    if branches[id].fate is :living { listed.any(shown => shown.id == id) }
  }
}

// The ids rise strictly, so no branch is listed twice.
spec fn is_in_order_of_id(listed: [LivingBranch]) -> Bool {
  every later in 0..listed.size {
    every earlier in 0..later { listed[earlier].id < listed[later].id }
  }
}
