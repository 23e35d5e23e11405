// A planted tree, and the leaves and wood that its skeleton implies.

import random
import ./geometry { Millimetres, Point, Solid }
import ./habit { Habit, HabitField }
import ./leaves { Leaves }
import ./skeleton { Branch, Skeleton }
import ./spot_shade { Canopy }
import ./wood { Rod }

pub data Planting {
  base: Point,          // The foot of the trunk.
  height: Millimetres,  // How tall it is when it's planted, from 1 to the habit's height.
  habit: Habit,
  seed: u64,  // Trees with the same seed, habit and light grow alike.
}

pub type PlantingFault = bad_habit(HabitField) | bad_height | off_the_map | no_room | bad_calendar

// Other modules can only prune a tree or make a new one, so its leaves keep up with its skeleton.
pub type Tree {
  pub readonly base: Point,
  pub readonly habit: Habit,
  pub readonly skeleton: Skeleton,
  pub readonly rng: random.Rng,
  // The square metres of leaf that each branch had when the tree was planted, or its last season
  // ended. They're kept, since working them out after a cut would put leaves on the stub at once.
  pub readonly leaf_areas: List<F64>,
}
  claim @leaf_areas.size == @skeleton.branches.size

// A tree without its leaves, whose skeleton is free to change. `Tree.in_leaf` gives it new ones.
pub data BareTree { base: Point, habit: Habit, skeleton: Skeleton, rng: random.Rng }

pub fn Tree.bare(self) -> BareTree {
  BareTree { base: @base, habit: @habit, skeleton: @skeleton, rng: @rng }
}

pub fn Tree.in_leaf(take bare: BareTree) -> Tree {
  BareTree { base, habit, skeleton, rng } = take bare
  leaf_areas = List.filled(skeleton.branches.size, 0.0)
  var tree = Tree { base, habit, skeleton, rng, leaf_areas }
  for twig in tree.twigs_for_growth() { tree.leaf_areas[twig.id] = twig.leaves.leaf_area }
  tree
}

// What stays keeps just the leaves that it had.
pub fn Tree.prune(edit self, cut: Size) { @skeleton.prune(cut) }

// The tree is a living, upright stem of the height that was asked for, with no seasons counted.
pub spec fn Tree.is_newly_planted(self, planting: Planting) -> Bool {
  identical(@habit, planting.habit)
    and @base == planting.base
    and is_a_stem(@skeleton.branches, planting.base, planting.height)
}

spec fn is_a_stem(branches: [Branch], base: Point, height: Int) -> Bool {
  branches.size > 0
    and branches[0].start == base
    and branches[branches.size - 1].end.z == base.z + height
    and every branch in branches {
      branch.fate is :living
        and branch.dark_seasons == 0
        and branch.end.x == base.x
        and branch.end.y == base.y
    }
}

// Plants a bare, upright stem.
pub fn Tree.new(planting: Planting, obstacles: [Solid]) -> Tree fails PlantingFault {
  claim if succeeds {
    result.skeleton.stays_out_of(obstacles)
      and result.skeleton.dark_limit == planting.habit.dark_seasons
      and result.is_newly_planted(planting)
  }

  claim if succeeds and planting.habit.calendar is some(calendar) { calendar.is_valid() }

  Planting { base, height, habit, seed } = planting
  if habit.bad_field() is some(field) { fail :bad_habit(field) }
  if habit.calendar is some(calendar) and not calendar.is_valid() { fail :bad_calendar }
  if not 1 <= height <= habit.height { fail :bad_height }
  if not fits_the_coordinates(base, habit) { fail :off_the_map }

  // The stem has a joint wherever a limb might fork from it.
  joints = Int(height).ceil_div(habit.twig_spacing)
  var skeleton =
    Skeleton(base, above(base, height / joints), habit.dark_seasons, obstacles) else fail :no_room
  for id in 1..joints {
    invariant is_a_stem(skeleton.branches, base, height * id / joints)

    end = above(base, height * (id + 1) / joints)
    if not skeleton.sprout(id - 1, :leading, end, obstacles) { fail :no_room }
  }

  Tree.in_leaf(BareTree { base, habit, skeleton, rng: random.new(seed) })
}

fn above(point: Point, height: Int) -> Point { Point { ..point, z: i32(point.z + height) } }

fn fits_the_coordinates(base: Point, habit: Habit) -> Bool {
  furthest = max(max(Int(base.x).abs(), Int(base.y).abs()), Int(base.z).abs())
  furthest + max(habit.height, habit.spread) <= i32.max_value()
}

pub fn length_of(branch: Branch) -> F64 { (branch.end.vector() - branch.start.vector()).length() }

// Leaves grow on young wood, and on any that's this near to the furthest tip that it carries.
const leafy_age = 2
const leafy_reach = 1000.0

// A branch that has leaves, which are taken to be at its end.
pub data Twig { id: Size, leaves: Leaves }

spec fn is_on_living_wood(twig: Twig, branches: [Branch]) -> Bool {
  branches.get(twig.id) is some(branch) and branch.fate is :living and twig.leaves.at == branch.end
}

spec fn is_a_living_tip(branches: [Branch], id: Int) -> Bool {
  branches.get(id) is some(branch)
    and branch.fate is :living
    and every child in branches { child.parent != id or child.fate is not :living }
}

// Returns the branches that will bear leaves in the coming season, youngest first. After a cut,
// these may include some that are bare until then.
pub fn Tree.twigs_for_growth(self) -> List<Twig> {
  // Dead wood has no leaves, and no branch's are counted twice.
  claim every twig in result { is_on_living_wood(twig, @skeleton.branches) }
  claim every later in 0..result.size {
    every earlier in 0..later { result[earlier].id > result[later].id }
  }

  // **Patient shedding.** No tip is bare, so nothing can starve in full sun for want of leaves.
  claim every id in 0..@skeleton.branches.size {
    if is_a_living_tip(@skeleton.branches, id) { result.any(twig => twig.id == id) }
  }

  branches = @skeleton.branches
  var twigs = List<Twig>(), reach = List.filled(branches.size, 0.0)
  for id, branch in reverse branches {
    invariant every tip in 0..branches.size {
      if is_a_living_tip(branches, tip) {
        reach[tip] == 0.0 and (tip < id or twigs.any(twig => twig.id == tip))
      }
    }

    if branch.fate is not :living { continue }
    length = length_of(branch)
    if branch.parent is some(parent) { reach[parent] = max(reach[parent], reach[id] + length) }
    if branch.age < leafy_age or reach[id] < leafy_reach {
      leaf_area = @habit.leaf_area * length / 1000.0
      twigs.push(Twig { id, leaves: Leaves { at: branch.end, leaf_area } })
    }
  }

  twigs
}

// Returns the leaves that the tree has now, between seasons, youngest first.
pub fn Tree.canopy_for_spots(self) -> Canopy {
  // Dead wood has no leaves.
  claim every leaves in result.leaves {
    any id in 0..@skeleton.branches.size {
      branch = @skeleton.branches[id]
      branch.fate is :living and leaves.at == branch.end and leaves.leaf_area == @leaf_areas[id]
    }
  }

  var leaves = List<Leaves>(), cut_off = List<Point>()
  for id, branch in reverse @skeleton.branches {
    if @leaf_areas[id] > 0.0 {
      if branch.fate is :living {
        leaves.push(Leaves { at: branch.end, leaf_area: @leaf_areas[id] })
      } else {
        cut_off.push(branch.end)
      }
    }
  }

  Canopy { leaves, cut_off }
}

// A branch that has carried this many square metres of leaf has this radius.
const unit_leaf_area = 0.7
const unit_radius = 5.5

// Returns each branch's radius, in millimetres. Its section is in proportion to all the leaf that
// the branch has ever carried, so a trunk doesn't get thinner when it loses a limb, or thicker when
// the same leaf is spread over more twigs.
pub fn Tree.radii(self) -> List<F64> {
  claim result.size == @skeleton.branches.size

  branches = @skeleton.branches
  var metres = List.filled(branches.size, 0.0)
  for id, branch in reverse branches {
    metres[id] += length_of(branch) / 1000.0
    if branch.parent is some(parent) { metres[parent] += metres[id] }
  }

  radius_for_a_metre = unit_radius * (@habit.leaf_area / unit_leaf_area).sqrt()
  metres.map(carried => radius_for_a_metre * carried.sqrt())
}

// Each living branch is one of the rods, with its own ends and radius.
pub spec fn Tree.has_its_wood_in(self, rods: [Rod]) -> Bool {
  every id, branch in @skeleton.branches {
    if branch.fate is :living {
      rods.any(
        rod => rod.start == branch.start and rod.end == branch.end and rod.radius == @radii()[id]
      )
    }
  }
}

// Returns the living branches, as they cast shade.
pub fn Tree.rods(self) -> List<Rod> {
  claim @has_its_wood_in(result)

  radii = @radii()
  var rods = List<Rod>()
  for id, branch in @skeleton.branches {
    if branch.fate is :living {
      rods.push(Rod { start: branch.start, end: branch.end, radius: radii[id] })
    }
  }

  rods
}
