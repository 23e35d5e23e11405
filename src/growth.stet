// One tree's season: it sheds what has starved, and its well-lit buds put out shoots.

import math { tau }
import random
import vectors { Vec3, vec3 }
import ./geometry { Point, Solid }
import ./habit { Habit }
import ./skeleton { Bud, Skeleton, descends, is_a_season_older, is_fed }
import ./sky { Light }
import ./tree { BareTree, Tree, Twig }

// Each branch has had just one more season counted, dark or not, and any new one starts from zero.
pub spec fn lived_one_season(after: Skeleton, before: Skeleton) -> Bool {
  after.dark_limit == before.dark_limit
    and after.branches.size >= before.branches.size
    and every id, branch in after.branches {
      if id < before.branches.size {
        is_a_season_older(branch, before.branches[id], branch.dark_seasons == 0)
      } else {
        branch.fate is :living and branch.age == 0
      }
    }
}

// The light on one tree's leaves in one season. `lights` has an item for each of `twigs`.
pub spec data Exposure { twigs: [Twig], lights: [Light], open_field: Light }

// Some of the leaves on a branch, or on a living branch beyond it, got the light that they need.
spec fn Exposure.feeds(self, tree: Tree, id: Int) -> Bool {
  branches = tree.skeleton.branches
  any at in 0..min(@twigs.size, @lights.size) {
    leaf = @twigs[at].id
    @lights[at].hours / @open_field.hours >= tree.habit.dark_below
      and leaf < branches.size
      and branches[leaf].fate is :living
      and descends(branches, leaf, id)
  }
}

// A branch's own leaves got some light, and as much as its buds need.
spec fn Exposure.wakes(self, tree: Tree, id: Int) -> Bool {
  any at in 0..min(@twigs.size, @lights.size) {
    share = @lights[at].hours / @open_field.hours
    @twigs[at].id == id and share >= tree.habit.sprout_above and share > 0.0
  }
}

// **Patient shedding.** The season was dark for just the branches that weren't fed, and only woken
// buds grew.
pub spec fn follows_the_light(after: Skeleton, before: Tree, exposure: Exposure) -> Bool {
  opaque

  every id, branch in after.branches {
    if id < before.skeleton.branches.size {
      is_a_season_older(branch, before.skeleton.branches[id], exposure.feeds(before, id))
    } else {
      branch.parent is some(parent) and exposure.wakes(before, parent)
    }
  }
}

// `lights` has the light on each of the tree's `twigs`.
pub fn grow_tree(
  edit tree: Tree,
  twigs: [Twig],
  lights: [Light],
  open_field: Light,
  obstacles: [Solid],
) {
  require lights.size == twigs.size

  claim tree.base == old tree.base and identical(tree.habit, old tree.habit)
  claim lived_one_season(tree.skeleton, old tree.skeleton)
  claim follows_the_light(tree.skeleton, old tree, Exposure { twigs, lights, open_field })
  claim if (old tree.skeleton).stays_out_of(obstacles) { tree.skeleton.stays_out_of(obstacles) }

  spec exposure = Exposure { twigs, lights, open_field }
  var is_lit = List.filled(tree.skeleton.branches.size, false), active = List<ActiveTwig>()
  for at, twig in twigs {
    // Each twig so far that got enough light is marked as lit.
    invariant every done in 0..at {
      twigs[done].id < is_lit.size
        and if lights[done].hours / open_field.hours >= tree.habit.dark_below {
          is_lit[twigs[done].id]
        }
    }

    // No other branch is marked as lit.
    invariant every id in 0..is_lit.size {
      if is_lit[id] {
        any done in 0..at {
          twigs[done].id == id and lights[done].hours / open_field.hours >= tree.habit.dark_below
        }
      }
    }

    // Only a twig with enough light for its buds is active.
    invariant every woken in active { exposure.wakes(tree, woken.id) }

    share = lights[at].hours / open_field.hours
    is_lit[twig.id] |= share >= tree.habit.dark_below
    if share >= tree.habit.sprout_above and share > 0.0 {
      pull = lights[at].towards / lights[at].hours - open_field.towards / open_field.hours
      active.push(ActiveTwig { id: twig.id, share, pull })
    }
  }

  // What the skeleton counts as fed is just what the light fed.
  prove every id in 0..is_lit.size {
    is_fed(tree.skeleton.branches, is_lit, id) == exposure.feeds(tree, id)
  }

  var bare = tree.bare()
  bare.skeleton.end_season(is_lit)
  extend_tips(edit bare, active, obstacles)
  fork(edit bare, active, obstacles)
  tree = Tree.in_leaf(bare)
}

// A twig with enough light to grow. `share` is of the open field's light. `pull` is how the average
// direction of its light differs from the open field's, so it points away from shade.
data ActiveTwig { id: Size, share: F64, pull: Vec3<F64> }

spec fn only_sprouted(
  after: Skeleton,
  before: Skeleton,
  twigs: [ActiveTwig],
  obstacles: [Solid],
) -> Bool {
  after.dark_limit == before.dark_limit
    and after.branches.size >= before.branches.size
    and (not before.stays_out_of(obstacles) or after.stays_out_of(obstacles))
    and every id, branch in after.branches {
      if id < before.branches.size {
        branch == before.branches[id]
      } else {
        branch.fate is :living and branch.age == 0 and twigs.any(twig => branch.parent == twig.id)
      }
    }
}

// Carries on each twig's line, unless a living shoot already does.
fn extend_tips(edit tree: BareTree, twigs: [ActiveTwig], obstacles: [Solid]) {
  claim only_sprouted(tree.skeleton, old tree.skeleton, twigs, obstacles)

  var is_carried_on = List.filled(tree.skeleton.branches.size, false)
  for branch in tree.skeleton.branches {
    if branch.fate is :living and branch.parent is some(parent) {
      is_carried_on[parent] |= branch.order == tree.skeleton.branches[parent].order
    }
  }

  for twig in twigs {
    invariant only_sprouted(tree.skeleton, old tree.skeleton, twigs, obstacles)

    if is_carried_on[twig.id] { continue }
    tip = tree.skeleton.branches[twig.id]

    // A tip that meets an obstacle feels its way round, by turning further at each try.
    for wander in [0.2, 0.7, 1.5, 3.0] {
      heading = heading_of(tip.start, tip.end) + any_direction(edit tree.rng) * wander
      end = shoot_end(tree, twig, :leading, heading) else break
      if tree.skeleton.sprout(twig.id, :leading, end, obstacles) { break }
    }
  }
}

// The trunk has more buds at a joint, since all of a tree's limbs have to come from it.
const trunk_buds = 3

// Puts out side shoots, but only towards cells of space that none of the tree's living wood heads
// into. That's what stops the number of twigs from doubling every season.
fn fork(edit tree: BareTree, twigs: [ActiveTwig], obstacles: [Solid]) {
  claim only_sprouted(tree.skeleton, old tree.skeleton, twigs, obstacles)

  reach = look_ahead(tree.habit)
  var taken = Set<Cell>()
  for branch in tree.skeleton.branches {
    if branch.fate is :living { taken.add(cell_ahead(tree, branch.start, branch.end, reach)) }
  }

  for twig in twigs {
    invariant only_sprouted(tree.skeleton, old tree.skeleton, twigs, obstacles)

    parent = tree.skeleton.branches[twig.id]
    for _ in 0..if parent.order == 0 { trunk_buds } else { 1 } {
      heading = turned(
        heading_of(parent.start, parent.end),
        tree.habit.branch_angle.to_radians(),
        edit tree.rng,
      )
      end = shoot_end(tree, twig, :side, heading) else continue
      cell = cell_ahead(tree, parent.end, end, reach)
      if not taken.has(cell) and tree.skeleton.sprout(twig.id, :side, end, obstacles) {
        taken.add(cell)
      }
    }
  }
}

type Cell = (Int, Int, Int)

// A side shoot has to get this many cells from its parent's line to head for a cell of its own.
const parting = 2.0 / 3.0

// The further ahead shoots look, the more cells there are to fill. This is enough for a fork of 5
// degrees, and keeps the number of twigs in bounds for a narrower one.
const max_look_ahead = 10.0

// Returns how many cells along their lines a habit's shoots are compared. A narrow fork takes more
// than one to part from the trunk, and `lift` can make it narrower still.
fn look_ahead(habit: Habit) -> F64 {
  angle = habit.branch_angle.to_radians()
  bent_angle = angle.sin().atan2(angle.cos() + limb_lift * habit.lift)
  (parting / bent_angle.sin().abs()).clamp(1.0, max_look_ahead)
}

// Returns the cell that's `reach` cells along a line. A shoot may take several seasons to get
// there.
fn cell_ahead(tree: BareTree, start: Point, end: Point, reach: F64) -> Cell {
  from = (start.vector() - tree.base.vector()) / F64(tree.habit.twig_spacing)
  ahead = from + heading_of(start, end) * reach

  // Rounding puts the trunk in the middle of a column of cells, so no side of it is favoured.
  (nearest(ahead.x), nearest(ahead.y), nearest(ahead.z))
}

fn nearest(number: F64) -> Int {
  number.round().to_int() else panic("a tree's size is finite")
}

const up: Vec3<F64> = Vec3 { x: 0.0, y: 0.0, z: 1.0 }

// How far each tendency bends a shoot, compared with the heading that it starts from.
const trunk_lift = 2.5
const limb_lift = 0.4
const light_pull = 0.8

// Returns where a shoot would end, or none if that's outside the tree's mature size.
fn shoot_end(tree: BareTree, twig: ActiveTwig, bud: Bud, heading: Vec3<F64>) -> Point? {
  (habit, parent) = (tree.habit, tree.skeleton.branches[twig.id])
  is_trunk = parent.order == 0 and bud is :leading
  lift = if is_trunk { trunk_lift } else { limb_lift * habit.lift }
  direction = try (heading + up * lift + twig.pull * (light_pull * habit.light_seeking)).normalize()

  from = parent.end.vector() - tree.base.vector()
  in_full_light = if is_trunk {
    habit.trunk_shoot_length(from)
  } else {
    habit.limb_shoot_length(from, direction)
  }

  end = try Point.nearest(
    parent.end.vector() + direction * (in_full_light * (0.5 + 0.5 * twig.share))
  )
  to = end.vector() - tree.base.vector()
  has_room = if is_trunk { habit.has_room_for_trunk(to) } else { habit.has_room_for_limb(to) }
  if has_room and end != parent.end { end } else { none }
}

fn heading_of(start: Point, end: Point) -> Vec3<F64> {
  (end.vector() - start.vector()).normalize() else panic("a branch has a length")
}

fn any_direction(edit rng: random.Rng) -> Vec3<F64> {
  (z, around) = (2.0 * rng.float() - 1.0, tau * rng.float())
  level = (1.0 - z * z).sqrt()
  vec3(level * around.cos(), level * around.sin(), z)
}

// Turns a heading by an angle, to a random side.
fn turned(heading: Vec3<F64>, angle: F64, edit rng: random.Rng) -> Vec3<F64> {
  across = heading.unit_perpendicular() else panic("a heading has a length")
  around = tau * rng.float()
  side = across * around.cos() + heading.cross(across) * around.sin()
  heading * angle.cos() + side * angle.sin()
}
