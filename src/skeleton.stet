// One tree's branches. Only this module can add or remove one, so its claims hold whatever the code
// that decides on growth asks for.

import ./geometry { Point, Solid, is_clear, misses_all }

pub type Fate = living | pruned

// A straight piece of wood. Its id is its place in the skeleton, which it keeps after it dies.
pub data Branch {
  parent: Size?,
  start: Point,
  end: Point,
  order: Size,  // This is 0 along the trunk, and one more after each fork to the side.
  fate: Fate = :living,
}

// Whether a new shoot carries on its parent's line, or forks from it.
pub type Bud = leading | side

pub type Skeleton { pub readonly branches: List<Branch> }
  claim @branches.size > 0

  // **Connected.** Only the foot of the trunk has no parent. Any other branch starts at the end of
  // an older one, which lives for as long as it does.
  claim every id, branch in @branches {
    if branch.parent is some(parent) {
      parent < id
        and branch.start == @branches[parent].end
        and if branch.fate is :living { @branches[parent].fate is :living }
    } else {
      id == 0
    }
  }

// Says whether `id` is `ancestor`, or grows from it at any remove.
pub spec fn descends(branches: [Branch], id: Int, ancestor: Int) -> Bool {
  decreases max(id, 0)

  claim if result { ancestor <= id }

  if id == ancestor { return true }
  if not 0 <= id < branches.size { return false }
  branches[id].parent is some(parent) and parent < id and descends(branches, parent, ancestor)
}

pub spec fn Skeleton.stays_out_of(self, obstacles: [Solid]) -> Bool {
  every branch in @branches { is_clear(obstacles, branch.start, branch.end) }
}

// **Connected.** A living branch leads back to the foot of the trunk, by living wood all the way.
pub proof fn living_branches_reach_the_trunk(skeleton: Skeleton, id: Size) {
  spec branches = skeleton.branches

  require id < branches.size, branches[id].fate is :living
  decreases id

  claim descends(branches, id, 0)
  claim every other, branch in branches {
    if descends(branches, id, other) { branch.fate is :living }
  }

  if branches[id].parent is some(parent) { living_branches_reach_the_trunk(skeleton, parent) }
}

// Returns the foot of a trunk, or none if an obstacle is in its way.
pub fn Skeleton.new(start: Point, end: Point, obstacles: [Solid]) -> Skeleton? {
  claim if result is some(skeleton) { skeleton.stays_out_of(obstacles) }

  if not misses_all(obstacles, start, end) { return none }
  Skeleton { branches: [Branch { parent: none, start, end, order: 0 }] }
}

// Adds a shoot, and returns false if the parent can't bear one or an obstacle is in the way.
pub fn Skeleton.sprout(edit self, parent: Size, bud: Bud, end: Point, obstacles: [Solid]) -> Bool {
  require parent < @branches.size

  // **Kept out.**
  claim if (old self).stays_out_of(obstacles) { @stays_out_of(obstacles) }

  claim @branches.size == old @branches.size + Int(result)
  claim every id, branch in old @branches { @branches[id] == branch }

  from = @branches[parent]
  if from.fate is not :living or not misses_all(obstacles, from.end, end) { return false }
  order = match bud {
    :leading => from.order
    :side => from.order + 1
  }

  @branches.push(Branch { parent, start: from.end, end, order })
  true
}

// What a cut should leave of one branch.
pub spec fn after_pruning(branches: [Branch], id: Int, cut: Int) -> Branch {
  require 0 <= id < branches.size

  is_removed = branches[id].fate is :living and descends(branches, id, cut)
  if is_removed { Branch { ..branches[id], fate: :pruned } } else { branches[id] }
}

pub fn Skeleton.prune(edit self, cut: Size) {
  require cut < @branches.size, @branches[cut].fate is :living

  // **Exact pruning.**
  claim @branches.size == old @branches.size
  claim every id, branch in @branches { branch == after_pruning(old @branches, id, cut) }

  // Parents come before their children, so one pass finds every descendant.
  for id in cut..@branches.size {
    invariant @branches.size == old @branches.size
    invariant every done in 0..id { @branches[done] == after_pruning(old @branches, done, cut) }
    invariant every later in id..@branches.size { @branches[later] == (old @branches)[later] }

    branch = @branches[id]
    is_cut_off =
      id == cut or (branch.parent is some(parent) and @branches[parent].fate is not :living)
    if branch.fate is :living and is_cut_off { @branches[id].fate = :pruned }
  }
}
