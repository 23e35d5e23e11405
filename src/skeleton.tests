import ./samples { cuboid, point }

// A trunk of 0, 1 and 4. The limb 2 forks from 0, and bears 3 and 5.
fn sapling() -> Skeleton {
  var skeleton = Skeleton(point(0, 0, 0), point(0, 0, 10), []) else panic("nothing is in the way")
  shoots = [
    (0, Bud.leading, point(0, 0, 20)),
    (0, Bud.side, point(10, 0, 10)),
    (2, Bud.leading, point(20, 0, 10)),
    (1, Bud.leading, point(0, 0, 30)),
    (2, Bud.side, point(10, 10, 10)),
  ]

  for (parent, bud, end) in shoots { expect skeleton.sprout(parent, bud, end, []) }
  skeleton
}

fn Skeleton.ids(self, fate: Fate) -> List<Int> {
  List.filled_by(@branches.size, id => id).filter(id => @branches[id].fate == fate)
}

test "a shoot starts at its parent's end, and a fork raises its order" {
  branches = sapling().branches
  expect branches[3].start == point(10, 0, 10) and branches[3].end == point(20, 0, 10)
  expect branches.map(branch => branch.order) == [0, 0, 1, 1, 0, 2]
}

test "pruning takes a limb's descendants, and leaves younger wood elsewhere" {
  var skeleton = sapling()
  skeleton.prune(2)
  expect skeleton.ids(:living) == [0, 1, 4]
  expect not skeleton.sprout(3, :leading, point(30, 0, 10), [])
  skeleton.prune(0)
  expect skeleton.ids(:living).is_empty()
}

test "neither a trunk nor a shoot enters any obstacle" {
  roof = Solid(cuboid(point(-50, -50, 35), point(50, 50, 36)))
  obstacles = [Solid(cuboid(point(90, 90, 0), point(99, 99, 9))), roof]
  expect Skeleton(point(0, 0, 0), point(0, 0, 40), obstacles) is none

  var skeleton = sapling()
  expect not skeleton.sprout(4, :leading, point(0, 0, 40), obstacles)
  expect skeleton.sprout(4, :leading, point(9, 0, 34), obstacles)
}
