// Checks the buildings and clearances that are added to a plan, as a caller sees them.

import random
import ../shade { BadBlock, BranchInTheWay, LivingBranch, Plan, Site, describe }
import ./geometry { Block, Point, Solid }
import ./obstacles { BlockKind }
import ./sky { Sun }
import ./testing/draws { Region, any_point, pick }
import ./testing/plans { all_hours, open_site, plan_of }
import ./testing/samples {
  cuboid, overhead, planting_at, point, prism, rowan, sapling, sun, three_suns, under_the_leaves,
}
import ./tree { Planting }

const canopy = cuboid(point(0, 0, 5000), point(500, 500, 6000))
const kiosk = cuboid(point(2000, 0, 0), point(3000, 500, 3000))

fn add(edit plan: Plan, kind: BlockKind, block: Block) {
  match kind {
    :building => plan.add_building(block)
    :clearance => plan.add_clearance(block)
  }
}

const summer_and_winter = [200, 355]

// Returns a spot's hours in full leaf, then in summer, and then in winter.
fn hours_at(plan: Plan, spot: Point = under_the_leaves, light: Sun = overhead) -> Text {
  all_hours(plan, [spot], [light], summer_and_winter).map(hours => hours.to_fixed(4)).join(" ")
}

const dappled = "0.3753 0.3753 1.0000"
const sunless = "0.0000 0.0000 0.0000"

test "a building casts shade at once, but not in an earlier copy of the plan" {
  var plan = plan_of(open_site, [sapling()])
  expect hours_at(plan) == dappled
  earlier = plan.duplicate()
  plan.add_building(canopy)
  expect hours_at(plan) == sunless and hours_at(earlier) == dappled
  expect plan.branches(0) == earlier.branches(0)
}

test "a clearance casts no shade, even once a building has been added after it" {
  var plan = plan_of(open_site, [sapling()])
  (spot, east) = (point(1000, 250, 0), sun(1.0, 0.0, 1.0, 1.0))
  plan.add_clearance(canopy)
  expect hours_at(plan) == dappled and hours_at(plan, spot, east) == "1.0000 1.0000 1.0000"
  plan.add_building(kiosk)
  expect hours_at(plan) == dappled and hours_at(plan, spot, east) == sunless
}

test "a tree can't be planted in a block that was added" {
  var plan = plan_of(open_site, [sapling()])
  add(edit plan, each(BlockKind.all), kiosk)
  expect plan.plant(sapling(x: 2500)) fails :bad_planting(:no_room)
  expect plan.plant(sapling(x: 3001)) == 1
}

test "a bad block has the number that it would have had, and doesn't use it up" {
  var plan = plan_of(Site { ..open_site, buildings: [kiosk], clearances: [canopy] }, [sapling()])
  plan.add_building(kiosk)
  for _ in 0..2 {
    expect plan.add_building(Block { ..kiosk, bottom: 500, top: 500 }) fails problem
      and describe(problem) == "building 2 needs a top that's above its bottom"
  }

  // The sapling is in this one's way too, but its shape is looked at first.
  ell = prism([(0, 0), (900, 0), (900, 300), (300, 300), (300, 900), (0, 900)], 0, 500)
  expect plan.add_clearance(ell) fails problem
    and describe(problem) == "clearance 1 isn't convex, so give it as several blocks that are"
  expect hours_at(plan) == dappled

  plan.add_clearance(kiosk)
  expect plan.add_clearance(prism([], 0, 5)) fails :bad_clearance(BadBlock {
    index: 2,
    fault: :no_area,
  })
}

test "a block that would touch a living branch is refused, and changes nothing" {
  var plan = plan_of(open_site, [sapling()])
  (kind, before) = (each(BlockKind.all), plan.duplicate())

  // One rests on the stem's tip, one touches its foot, and it passes right through the third.
  (bottom, top) = each((700, 900), (-900, 0), (300, 301))
  expect add(edit plan, kind, Block { ..canopy, bottom: i32(bottom), top: i32(top) }) fails problem
    and describe(problem) == "the block would touch branch 0 of tree 0, so prune that first"
  expect plan.branches(0) == before.branches(0) and hours_at(plan) == dappled

  // This is among the leaves, and well within the stem's radius.
  add(edit plan, kind, cuboid(point(251, 0, 0), point(500, 500, 900)))
}

test "the refusal names the first branch in the way, until they've all been pruned" {
  var plan = Plan(open_site)
  for x in [-9000, 0, 4000] { _ = plan.plant(planting_at(i32(x), 0)) }

  // The joints are 600 mm each, so this touches branches 2 and 3 of the last two trees.
  (kind, deck) = (each(BlockKind.all), cuboid(point(-500, -500, 1700), point(9000, 500, 1900)))
  for tree in [1, 2] {
    expect add(edit plan, kind, deck) fails :branch_in_the_way(BranchInTheWay { tree, branch: 2 })
    plan.prune(tree, 2)
  }

  add(edit plan, kind, deck)
}

test "adding a block keeps the dark counts, and shed wood isn't in its way" {
  var plan = plan_of(Site { ..open_site, buildings: [canopy] }, [sapling()])
  (kind, shed) = (each(BlockKind.all), cuboid(point(0, 0, 0), point(500, 500, 900)))
  for seasons in 1..rowan.dark_seasons {
    plan.grow([overhead])
    add(edit plan, kind, kiosk)
    expect plan.branches(0).map(branch => branch.dark_seasons) == [seasons]
    expect add(edit plan, kind, shed) fails :branch_in_the_way(_)
  }

  plan.grow([overhead])
  add(edit plan, kind, shed)
}

// This is where `plant_two`'s trees grow their crowns.
const among_the_crowns = Region { low: point(-1500, -1500, 2001), high: point(1500, 1000, 4000) }

// Returns a block that may be in those trees' way.
fn any_block(edit rng: random.Rng) -> Block {
  low = any_point(edit rng, among_the_crowns)
  (east, north) = (low.x + i32(rng.between(1, 2000)), low.y + i32(rng.between(1, 2000)))
  prism([(low.x, low.y), (east, low.y), (low.x, north)], low.z, low.z + i32(rng.between(1, 2000)))
}

// Their stems end just below the lowest of those blocks, so there's always room to plant them.
fn plant_two(edit plan: Plan) {
  for x in [0, 900] {
    _ = plan.plant(Planting { ..sapling(), base: point(i32(x), 0, 0), height: 2000 })
  }
}

fn skeletons_of(plan: Plan) -> List<List<LivingBranch>> { [plan.branches(0), plan.branches(1)] }

test "blocks that are added before any tree act as if they came with the site" (seed: u32) {
  var rng = random.new(seed)
  var site = Site {
    ..open_site,
    buildings: [any_block(edit rng)],
    clearances: [any_block(edit rng)],
  }

  var phased = Plan(site)
  for _ in 0..6 {
    (kind, block) = (pick(edit rng, BlockKind.all), any_block(edit rng))
    add(edit phased, kind, block)
    if kind is :building { site.buildings.push(block) } else { site.clearances.push(block) }
  }

  var whole = Plan(site)
  plant_two(edit phased)
  plant_two(edit whole)
  for _ in 0..4 {
    phased.grow(three_suns)
    whole.grow(three_suns)
  }

  spots = List.filled_by(20, _ => any_point(edit rng, among_the_crowns))
  expect skeletons_of(phased) == skeletons_of(whole)
  expect all_hours(phased, spots, three_suns, summer_and_winter)
    == all_hours(whole, spots, three_suns, summer_and_winter)
}

fn first_in_the_way(plan: Plan, block: Block) -> BranchInTheWay? {
  solid = Solid(block) catch _ { panic("the block is well shaped") }
  for tree, branches in skeletons_of(plan) {
    if branches.first_where(branch => not solid.misses(branch.start, branch.end)) is some(found) {
      return BranchInTheWay { tree, branch: found.id }
    }
  }

  none
}

test "a block in any year changes no tree, adds no sun, and is kept clear from then on" (
  seed: u32,
) {
  var rng = random.new(seed), plan = Plan(open_site), added = List<Block>()
  plant_two(edit plan)
  spots = List.filled_by(10, _ => any_point(edit rng, among_the_crowns))
  for _ in 0..5 {
    (kind, block) = (pick(edit rng, BlockKind.all), any_block(edit rng))
    while first_in_the_way(plan, block) is some(expected) {
      expect add(edit plan, kind, block) fails :branch_in_the_way(found) and found == expected
      plan.prune(expected.tree, expected.branch)
    }

    before = plan.duplicate()
    add(edit plan, kind, block)
    had = all_hours(before, spots, three_suns, summer_and_winter)
    has = all_hours(plan, spots, three_suns, summer_and_winter)
    expect skeletons_of(plan) == skeletons_of(before)
    expect every at in 0..has.size { has[at] <= had[at] }
    expect kind is :building or has == had

    added.push(block)
    plan.grow(three_suns)
    expect added.all(earlier => first_in_the_way(plan, earlier) is none)
  }
}
