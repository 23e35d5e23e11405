// One tree's branches. Only this module can add or remove one, so its claims hold whatever the code
// that decides on growth asks for.

part proofs/feeding

import ./geometry { Point, Solid, is_clear, misses_all }

pub type Fate = living | pruned | shed

// A straight piece of wood. Its id is its place in the skeleton, which it keeps after it dies.
pub data Branch {
  parent: Size?,
  start: Point,
  end: Point,
  order: Size,             // This is 0 along the trunk, and one more after each fork to the side.
  age: Size = 0,           // How many seasons it has lived through.
  dark_seasons: Size = 0,  // How many of the latest of those were dark.
  fate: Fate = :living,
}

// Whether a new shoot carries on its parent's line, or forks from it.
pub type Bud = leading | side

pub type DarkLimit = Size where it >= 1

pub type Skeleton { pub readonly branches: List<Branch>, pub readonly dark_limit: DarkLimit }
  claim @branches.size > 0
  claim every method { @dark_limit == old @dark_limit }

  // **Patient shedding.** The branches that were shed are just those that reached the limit.
  claim every branch in @branches {
    branch.dark_seasons <= min(branch.age, @dark_limit)
      and (branch.fate is :shed) == (branch.dark_seasons == @dark_limit)
  }

  // A branch has been dark for at least as long as its parent. So when a limb is shed, all that it
  // bears has reached the limit too, and nothing dies early or is left hanging.
  claim every branch in @branches {
    if branch.fate is :living and branch.parent is some(parent) and parent < @branches.size {
      branch.dark_seasons >= @branches[parent].dark_seasons
    }
  }

  // **Connected.** Only the foot of the trunk has no parent. Any other branch starts at the end of
  // an older one, which lives for as long as it does.
  claim every id, branch in @branches {
    if branch.parent is some(parent) {
      parent < id
        and branch.start == @branches[parent].end
        and if branch.fate is :living { @branches[parent].fate is :living }
    } else {
      id == 0
    }
  }

// Says whether `id` is `ancestor`, or grows from it at any remove.
pub spec fn descends(branches: [Branch], id: Int, ancestor: Int) -> Bool {
  decreases max(id, 0)

  claim if result { ancestor <= id }

  if id == ancestor { return true }
  if not 0 <= id < branches.size { return false }
  branches[id].parent is some(parent) and parent < id and descends(branches, parent, ancestor)
}

// Pruned and shed wood is gone, so a later block may stand where it was.
pub spec fn Skeleton.stays_out_of(self, obstacles: [Solid]) -> Bool {
  every branch in @branches {
    if branch.fate is :living { is_clear(obstacles, branch.start, branch.end) }
  }
}

// **Connected.** A living branch leads back to the foot of the trunk, by living wood all the way.
pub proof fn living_branches_reach_the_trunk(skeleton: Skeleton, id: Size) {
  spec branches = skeleton.branches

  require id < branches.size, branches[id].fate is :living
  decreases id

  claim descends(branches, id, 0)
  claim every other, branch in branches {
    if descends(branches, id, other) { branch.fate is :living }
  }

  if branches[id].parent is some(parent) { living_branches_reach_the_trunk(skeleton, parent) }
}

// Returns the foot of a trunk, or none if an obstacle is in its way.
pub fn Skeleton.new(
  start: Point,
  end: Point,
  dark_limit: DarkLimit,
  obstacles: [Solid],
) -> Skeleton? {
  claim if result is some(skeleton) {
    skeleton.stays_out_of(obstacles) and skeleton.dark_limit == dark_limit
  }

  if not misses_all(obstacles, start, end) { return none }
  Skeleton { branches: [Branch { parent: none, start, end, order: 0 }], dark_limit }
}

// Adds a shoot, and returns false if the parent is dead or in the dark, or an obstacle is in the
// way.
pub fn Skeleton.sprout(edit self, parent: Size, bud: Bud, end: Point, obstacles: [Solid]) -> Bool {
  require parent < @branches.size

  // **Kept out.**
  claim if (old self).stays_out_of(obstacles) { @stays_out_of(obstacles) }

  claim @branches.size == old @branches.size + Int(result)
  claim every id, branch in old @branches { @branches[id] == branch }
  claim if result {
    shoot = @branches[@branches.size - 1]
    shoot.parent == parent and shoot.end == end and shoot.fate is :living and shoot.age == 0
  }

  from = @branches[parent]
  if from.fate is not :living or from.dark_seasons > 0 { return false }
  if not misses_all(obstacles, from.end, end) { return false }
  order = match bud {
    :leading => from.order
    :side => from.order + 1
  }

  @branches.push(Branch { parent, start: from.end, end, order })
  true
}

// What a cut should leave of one branch.
pub spec fn after_pruning(branches: [Branch], id: Int, cut: Int) -> Branch {
  require 0 <= id < branches.size

  is_removed = branches[id].fate is :living and descends(branches, id, cut)
  if is_removed { Branch { ..branches[id], fate: :pruned } } else { branches[id] }
}

pub fn Skeleton.prune(edit self, cut: Size) {
  require cut < @branches.size, @branches[cut].fate is :living

  // **Exact pruning.**
  claim @branches.size == old @branches.size
  claim every id, branch in @branches { branch == after_pruning(old @branches, id, cut) }

  // Parents come before their children, so one pass finds every descendant.
  for id in cut..@branches.size {
    // The proof needs all three of these on a clean checkout.
    invariant @branches.size == old @branches.size

    // Each earlier branch is settled, so a dead parent means that this one has been cut off.
    invariant every done in 0..id { @branches[done] == after_pruning(old @branches, done, cut) }

    // The later ones are untouched.
    invariant every later in id..@branches.size { @branches[later] == (old @branches)[later] }

    branch = @branches[id]
    is_cut_off =
      id == cut or (branch.parent is some(parent) and @branches[parent].fate is not :living)
    if branch.fate is :living and is_cut_off { @branches[id].fate = :pruned }
  }
}

// A branch is fed if there are lit leaves on it, or on any living branch beyond it.
pub spec fn is_fed(branches: [Branch], is_lit: [Bool], id: Int) -> Bool {
  any leaf in 0..min(branches.size, is_lit.size) {
    is_lit[leaf] and branches[leaf].fate is :living and descends(branches, leaf, id)
  }
}

// Counts one season, given which branches had well-lit leaves, and sheds those that have starved.
pub fn Skeleton.end_season(edit self, is_lit: [Bool]) {
  require is_lit.size == @branches.size

  // **Patient shedding.** A dark season adds one to the count, and any other starts it again.
  claim @branches.size == old @branches.size
  claim every id, before in old @branches {
    is_a_season_older(@branches[id], before, is_fed(old @branches, is_lit, id))
  }

  // Whatever the count says, lit leaves are never lost, and nor is the wood that carries them.
  claim every id, before in old @branches {
    if before.fate is :living and is_fed(old @branches, is_lit, id) {
      @branches[id].fate is :living
    }
  }

  fed = @fed_branches(is_lit)
  for id in 0..@branches.size {
    edit branch = @branches[id]
    if branch.fate is not :living { continue }
    branch.age += 1
    branch.dark_seasons = if fed[id] { 0 } else { branch.dark_seasons + 1 }
    if branch.dark_seasons == @dark_limit { branch.fate = :shed }
  }
}

pub spec fn is_a_season_older(after: Branch, before: Branch, was_fed: Bool) -> Bool {
  if before.fate is not :living { return after == before }
  after == Branch { ..before, age: after.age, dark_seasons: after.dark_seasons, fate: after.fate }
    and after.age == before.age + 1
    and after.dark_seasons == (if was_fed { 0 } else { before.dark_seasons + 1 })
    and after.fate is not :pruned
}

fn Skeleton.fed_branches(self, is_lit: [Bool]) -> List<Bool> {
  require is_lit.size == @branches.size

  claim result.size == @branches.size
  claim every id in 0..@branches.size { result[id] == is_fed(@branches, is_lit, id) }
  claim feeds_parents(@branches, result, 0)

  var fed = List.filled(@branches.size, false)
  for id in reverse 0..@branches.size {
    invariant fed.size == @branches.size and feeds_parents(@branches, fed, id)
    invariant every other in 0..fed.size {
      if fed[other] { is_fed(@branches, is_lit, other) }
    }

    invariant every done in id..fed.size {
      if is_lit[done] and @branches[done].fate is :living { fed[done] }
    }

    branch = @branches[id]
    if is_lit[id] and branch.fate is :living { fed[id] = true }
    if fed[id] and branch.parent is some(parent) {
      proof feeding_reaches_the_parent(self, is_lit, id, parent)
      fed[parent] = true
    }
  }

  prove every id in 0..fed.size {
    if is_fed(@branches, is_lit, id) { fed[id] }
  } by {
    prove every leaf in 0..fed.size {
      if fed[leaf] and descends(@branches, leaf, id) { fed[id] }
    } by {
      feeding_reaches_ancestors(@branches, fed, leaf, id)
    }
  }

  fed
}
