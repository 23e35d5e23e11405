import random
import vectors { vec3 }

fn course(x: F64, y: F64, z: F64) -> Course { Course(vec3(x, y, z).normalize_or_zero()) }

fn foliage_of(clumps: [Clump]) -> Foliage { Foliage(clumps) else panic("there are leaves") }

fn Foliage.depth(self, from: Vec3<F64>, course: Course) -> F64 {
  @own_cube_opacity(from) * course.layer_length + @depth_of_all_leaves(from, course)
}

test "a cube shades only what's behind it" {
  foliage = foliage_of([Clump { at: vec3(-0.5, 0.5, 3.5), opacity: 2.0 }])
  up = course(0.0, 0.0, 1.0)
  expect foliage.depth(vec3(-0.1, 0.9, -50.0), up) == 2.0
  expect foliage.depth(vec3(-1.0, 0.0, 0.0), up) == 2.0
  expect foliage.depth(vec3(-0.1, 0.9, 4.0), up) == 0.0
  expect foliage.depth(vec3(0.0, 0.9, 0.0), up) == 0.0
  expect foliage.depth(vec3(9.0, 0.9, 3.1), course(-1.0, 0.0, 0.0)) == 2.0
  expect foliage.depth(vec3(9.0, 0.9, 3.1), course(1.0, 0.0, 0.0)) == 0.0
}

test "within a cube, a point is shaded by just the leaves that are higher" {
  foliage = foliage_of(
    [(0.5, 3.5, 2.0), (0.9, 3.75, 4.0), (0.1, 3.5, 1.0), (1.5, 3.9, 8.0), (-0.5, 3.9, 16.0)].map(
      ((x, z, opacity)) => Clump { at: vec3(x, 0.5, z), opacity }
    )
  )

  above = [3.0, 3.49, 3.5, 3.74, 3.75, 3.99].map(z => foliage.own_cube_opacity(vec3(0.2, 0.2, z)))
  expect above == [7.0, 7.0, 4.0, 4.0, 0.0, 0.0]
}

test "an even roof of leaves is as deep as the ray's path through it" {
  roof = List.filled_by(41 * 41 * 4, n => {
    Clump {
      at: vec3(F64(n % 41 - 20), F64(n / 41 % 41 - 20), F64(n / (41 * 41) + 1)),
      opacity: 0.25,
    }
  })

  (x, y) = each((0.0, 0.0), (0.7, -0.2), (-1.0, 1.0), (-2.0, 0.3), (0.1, 4.0))
  depth = foliage_of(roof).depth(vec3(0.3, 0.1, 0.2), course(x, y, 1.0))
  expect depth.is_near(vec3(x, y, 1.0).length(), 1e-5)
}

// Walks a ray one layer at a time, and looks through every clump at each.
fn plain_depth(clumps: [Clump], from: Vec3<F64>, direction: Vec3<F64>) -> F64 {
  main = direction.dominant_axis()
  (along, speed) = (from.component(main), direction.component(main))
  var depth = 0.0
  for layer in -40..40 {
    (one_face, other_face) = ((F64(layer) - along) / speed, (F64(layer + 1) - along) / speed)
    (enters, leaves) = (min(one_face, other_face), max(one_face, other_face))
    if leaves <= 0.0 { continue }
    sample = if enters <= 0.0 { from } else { from + direction * ((enters + leaves) / 2.0) }
    for clump in clumps {
      if every axis in 0..3 {
        clump.at.component(axis).floor() == sample.component(axis).floor()
      } {
        if enters > 0.0 or clump.at.z > from.z { depth += clump.opacity * (leaves - enters) }
      }
    }
  }

  depth
}

// The position is in cubes, and needn't be whole.
fn any_position(edit rng: random.Rng, reach: F64) -> Vec3<F64> {
  (vec3(rng.float(), rng.float(), rng.float()) - 0.5) * (2.0 * reach)
}

test "a ray's depth agrees with a plain walk" (seed: u32) {
  var rng = random.new(seed)
  clumps = List.filled_by(60, _ => {
    Clump { at: any_position(edit rng, 1.0).times(vec3(3.0, 2.0, 1.5)), opacity: rng.float() }
  })

  foliage = foliage_of(clumps)
  for reach in [2.0, 2.0, 5.0, 5.0, 30.0, 30.0] {
    from = any_position(edit rng, reach)
    direction = (any_position(edit rng, 3.0) - from).normalize_or_zero()
    expect foliage.depth(from, Course(direction))
      .is_near(plain_depth(clumps, from, direction), 1e-4)
  }
}
