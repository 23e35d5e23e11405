// Why one pass from the youngest branch to the oldest finds all those that are fed.

part of skeleton

// Each branch from `first` on that's marked as fed has a parent that's marked too.
spec fn feeds_parents(branches: [Branch], fed: [Bool], first: Int) -> Bool {
  fed.size == branches.size and every id in max(first, 0)..fed.size {
    if fed[id] and branches[id].parent is some(parent) { parent < fed.size and fed[parent] }
  }
}

proof fn feeding_reaches_ancestors(branches: [Branch], fed: [Bool], leaf: Int, id: Int) {
  require feeds_parents(branches, fed, 0), 0 <= leaf < fed.size, 0 <= id < fed.size
  decreases leaf

  claim if fed[leaf] and descends(branches, leaf, id) { fed[id] }

  if branches[leaf].parent is some(parent) and parent < leaf {
    feeding_reaches_ancestors(branches, fed, parent, id)
  }
}

proof fn feeding_reaches_the_parent(skeleton: Skeleton, is_lit: [Bool], id: Size, parent: Size) {
  spec branches = skeleton.branches

  require id < branches.size, branches[id].parent == parent, is_fed(branches, is_lit, id)

  claim is_fed(branches, is_lit, parent)

  prove every leaf in 0..branches.size {
    if descends(branches, leaf, id) { descends(branches, leaf, parent) }
  }
}
