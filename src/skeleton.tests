import ./testing/samples { cuboid, point }

// A trunk of 0, 1 and 4. The limb 2 forks from 0, and bears 3 and 5. The dark limit is 3.
fn sapling() -> Skeleton {
  var skeleton =
    Skeleton(point(0, 0, 0), point(0, 0, 10), 3, []) else panic("nothing is in the way")
  shoots = [
    (0, Bud.leading, point(0, 0, 20)),
    (0, Bud.side, point(10, 0, 10)),
    (2, Bud.leading, point(20, 0, 10)),
    (1, Bud.leading, point(0, 0, 30)),
    (2, Bud.side, point(10, 10, 10)),
  ]

  for (parent, bud, end) in shoots { expect skeleton.sprout(parent, bud, end, []) }
  skeleton
}

fn Skeleton.ids(self, fate: Fate) -> List<Int> {
  List.filled_by(@branches.size, id => id).filter(id => @branches[id].fate == fate)
}

test "a shoot starts at its parent's end, and a fork raises its order" {
  branches = sapling().branches
  expect branches[3].start == point(10, 0, 10) and branches[3].end == point(20, 0, 10)
  expect branches.map(branch => branch.order) == [0, 0, 1, 1, 0, 2]
}

test "pruning takes a limb's descendants, and leaves younger wood elsewhere" {
  var skeleton = sapling()
  skeleton.prune(2)
  expect skeleton.ids(:living) == [0, 1, 4]
  expect not skeleton.sprout(3, :leading, point(30, 0, 10), [])
  skeleton.prune(0)
  expect skeleton.ids(:living).is_empty()
}

test "neither a trunk nor a shoot enters any obstacle" {
  roof = Solid(cuboid(point(-50, -50, 35), point(50, 50, 36)))
  obstacles = [Solid(cuboid(point(90, 90, 0), point(99, 99, 9))), roof]
  expect Skeleton(point(0, 0, 0), point(0, 0, 40), 3, obstacles) is none

  var skeleton = sapling()
  expect not skeleton.sprout(4, :leading, point(0, 0, 40), obstacles)
  expect skeleton.sprout(4, :leading, point(9, 0, 34), obstacles)
}

fn Skeleton.light_only(edit self, ids: [Int]) {
  @end_season(List.filled_by(@branches.size, id => ids.has(id)))
}

test "a limb is shed in its third dark season, and not before" {
  var skeleton = sapling()
  for _ in 0..2 { skeleton.light_only([4]) }
  expect skeleton.ids(:shed).is_empty()
  skeleton.light_only([4])
  expect skeleton.ids(:shed) == [2, 3, 5] and skeleton.ids(:living) == [0, 1, 4]
}

test "one lit season starts the count again, for a twig and the limb that carries it" {
  var skeleton = sapling()
  for lit in [4, 4, 5, 4, 4] { skeleton.light_only([lit]) }
  expect skeleton.ids(:shed) == [3]
}

test "a branch in the dark bears no shoot" {
  var skeleton = sapling()
  skeleton.light_only([4])
  expect not skeleton.sprout(3, :leading, point(30, 0, 10), [])
}

type Step = sprout(u8) | prune(u8) | season(u16)

// The model keeps each branch's ancestors and its whole history, in place of any count.
data ModelBranch { line: List<Int>, was_dark: List<Bool> = [], fate: Fate = :living }

test "a skeleton agrees with a model that remembers every season" (steps: List<Step>) {
  var skeleton = sapling()
  lines: List<List<Int>> = [[0], [0, 1], [0, 2], [0, 2, 3], [0, 1, 4], [0, 2, 5]]
  var model = lines.map(line => ModelBranch { line })
  for step in steps {
    match step {
      :sprout(pick) => {
        parent = pick % model.size
        can_bear = model[parent].fate is :living and model[parent].was_dark.last() != true
        expect skeleton.sprout(parent, :side, point(1, 1, 1), []) == can_bear
        if can_bear {
          model.push(ModelBranch { line: model[parent].line + [model.size] })
        }
      }
      :prune(pick) => {
        cut = pick % model.size
        if model[cut].fate is not :living { continue }
        skeleton.prune(cut)
        for edit branch in model {
          if branch.fate is :living and branch.line.has(cut) { branch.fate = :pruned }
        }
      }
      :season(bits) => {
        is_lit = List.filled_by(model.size, id => ((bits >> (id % 16)) & 1) == 1)
        skeleton.end_season(is_lit)
        fed = model.flat_map(leaf => {
          is_feeding = leaf.fate is :living and is_lit[leaf.line[leaf.line.size - 1]]
          leaf.line.filter(_ => is_feeding)
        })

        for id, edit branch in model {
          if branch.fate is not :living { continue }
          branch.was_dark.push(not fed.has(id))
          if branch.was_dark.last_items(3) == [true, true, true] { branch.fate = :shed }
        }
      }
    }

    expect skeleton.branches.map(branch => branch.fate) == model.map(branch => branch.fate)
  }
}
