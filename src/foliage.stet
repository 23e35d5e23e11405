// One tree's leaves, gathered into a grid of cubes. Each tree's grid only covers its own crown, so
// a site has no edge, and the air between trees costs nothing. Positions here are measured in
// cubes.

part proofs/spanning

import vectors { Axis, Vec3 }

// A direction, in the form that's needed to step through a grid. A ray goes one layer of cubes at a
// time along the axis that it follows most closely, and in each it takes the cube that it's in
// halfway through. That needs no branch, unlike finding each face that it crosses.
pub type Course {
  main: Axis,
  step: Vec3<F64>,  // How the ray moves in one layer.
  fixed_step: [Int; 3],
  steps_per_cube: Vec3<F64>,
  pub readonly layer_length: F64,
}
  claim is_moderate(@steps_per_cube.x)
    and is_moderate(@steps_per_cube.y)
    and is_moderate(@steps_per_cube.z)

spec fn is_moderate(number: F64) -> Bool { -2e30 <= number <= 2e30 }

// `direction` has to be of unit length.
pub fn Course.new(direction: Vec3<F64>) -> Course {
  main = direction.dominant_axis()
  step = direction / direction.component(main).abs()
  Course {
    main,
    step,
    fixed_step: [fixed(step.x), fixed(step.y), fixed(step.z)],
    // This stays finite, so that no product with it is a NaN.
    steps_per_cube: step.map(part => if part.abs() < 1e-30 { 1e30 } else { 1.0 / part }),
    layer_length: step.length(),
  }
}

// Returns the steps after which a ray from the origin enters and leaves a box. If it misses, the
// first is the greater.
pub inline fn Course.span(self, low: Vec3<F64>, high: Vec3<F64>) -> (F64, F64) {
  (to_low, to_high) = (low.times(@steps_per_cube), high.times(@steps_per_cube))
  (enters, leaves) = (to_low.min(to_high), to_low.max(to_high))
  (max(max(enters.x, enters.y), max(enters.z, 0.0)), min(min(leaves.x, leaves.y), leaves.z))
}

// Returns how much of its first layer a ray has still to cross.
fn Course.rest_of_layer(self, from: Vec3<F64>) -> F64 {
  along = from.component(@main)
  if @step.component(@main) > 0.0 { along.floor() + 1.0 - along } else { along - along.floor() }
}

// Some leaves. Their opacity is the area of shadow that they'd cast if none overlapped, in cube
// faces.
pub data Clump { at: Vec3<F64>, opacity: F64 }

// There's a border of empty cubes, so rounding at the edge of the grid does no harm.
pub type Foliage {
  pub readonly low: Vec3<F64>,
  pub readonly high: Vec3<F64>,
  row_size: Int,
  layer_size: Int,
  opacities: List<F32>,
  // Each row of cubes has one for each of its clumps, in order of cube and then from the highest
  // down. A low sun's ray searches these at many steps, so they're kept short.
  levels: List<List<Level>>,
}

// A clump's place. `opacity` adds up its own and that of the clumps before it in its cube.
data Level { cube: Int, height: F64, opacity: F32 }

// Returns none if there are no leaves. The grid also covers the positions in `bare`.
pub fn Foliage.new(clumps: [Clump], bare: [Vec3<F64>] = []) -> Foliage? {
  var least = (try clumps.first()).at, most = least
  for clump in clumps { (least, most) = (least.min(clump.at), most.max(clump.at)) }
  for at in bare { (least, most) = (least.min(at), most.max(at)) }
  (low, high) = (floor(least) - 1.0, floor(most) + 2.0)
  size = high - low
  var foliage = Foliage {
    low,
    high,
    row_size: whole(size.x),
    layer_size: whole(size.x * size.y),
    opacities: List.filled(whole(size.x * size.y * size.z), F32(0)),
    levels: List.filled(whole(size.y * size.z), List<Level>()),
  }

  var placed = clumps.map(clump => (foliage.index_of(clump.at), clump))
  placed.sort_by(((cube, clump)) => (cube, -clump.at.z))
  for (cube, clump) in placed {
    foliage.opacities[cube] += F32(clump.opacity)
    level = Level { cube, height: clump.at.z, opacity: foliage.opacities[cube] }
    foliage.levels[cube / foliage.row_size].push(level)
  }

  foliage
}

fn floor(position: Vec3<F64>) -> Vec3<F64> { position.map(part => part.floor()) }
fn whole(number: F64) -> Int { number.to_int() else panic("positions and sizes are finite") }

fn Foliage.index(self, x: Int, y: Int, z: Int) -> Int { x + y * @row_size + z * @layer_size }

fn Foliage.index_of(self, position: Vec3<F64>) -> Int {
  cube = floor(position) - @low
  @index(whole(cube.x), whole(cube.y), whole(cube.z))
}

fn Foliage.covers(self, position: Vec3<F64>) -> Bool {
  @low.x <= position.x < @high.x
    and @low.y <= position.y < @high.y
    and @low.z <= position.z < @high.z
}

// Returns the opacity of the leaves that share a point's cube, and are higher than it. Light comes
// from above, so the others can't shade it.
pub fn Foliage.own_cube_opacity(self, at: Vec3<F64>) -> F64 {
  if @covers(at) { F64(@opacity_higher_than(at.z, @index_of(at))) } else { 0.0 }
}

// Returns the opacity of the leaves in a cube that are higher than `height`.
fn Foliage.opacity_higher_than(self, height: F64, cube: Int) -> F32 {
  // Most cubes are empty, and need no search.
  if @opacities[cube] == 0.0 { return 0.0 }
  levels = @levels[cube / @row_size]
  end = levels.partition_point(level => (level.cube, -level.height) < (cube, -height))
  if levels.get(end - 1) is some(level) and level.cube == cube { level.opacity } else { 0.0 }
}

// Returns the optical depth of these leaves along a ray, beyond the layer that it starts in. They
// let e^-depth of its light through. This is what shades a twig.
pub fn Foliage.depth_of_all_leaves(self, from: Vec3<F64>, course: Course) -> F64 {
  walk = @walk_beyond(from, course) else return 0.0
  @depth_along(walk, course, cube => @opacities[cube])
}

// The same, for just the leaves that are higher than the ray's start. This is what shades a spot.
pub fn Foliage.depth_of_higher_leaves(self, from: Vec3<F64>, course: Course) -> F64 {
  walk = @walk_beyond(from, course) else return 0.0

  // Cubes are numbered from the bottom up, so from this one on they're wholly higher.
  first_higher = @index(0, 0, whole(from.z.floor() - @low.z) + 1)
  @depth_along(walk, course, cube => {
    if cube >= first_higher { @opacities[cube] } else { @opacity_higher_than(from.z, cube) }
  })
}

// The steps that a ray takes in the grid. `start` is measured from the grid's lowest corner.
data Walk { start: Vec3<F64>, steps: Int }

inline fn Foliage.walk_beyond(self, from: Vec3<F64>, course: Course) -> Walk? {
  // Step 0 is halfway through the next layer.
  origin = from - @low + course.step * (course.rest_of_layer(from) + 0.5)

  // Take the steps that are less than halfway into the border.
  (enters, leaves) = course.span(0.5 - origin, @high - @low - 0.5 - origin)
  (first, last) = (enters.ceil(), leaves.floor())
  if first > last { return none }
  Walk { start: origin + course.step * first, steps: whole(last - first) + 1 }
}

// While a ray is stepped, its position is in fixed point, with this many bits after the point.
const fraction_bits = 32

fn fixed(number: F64) -> Int { whole(number * F64(1 << fraction_bits)) }

inline fn Foliage.depth_along(self, walk: Walk, course: Course, opacity_of: fn(Int) -> F32) -> F64 {
  var x = fixed(walk.start.x), y = fixed(walk.start.y), z = fixed(walk.start.z), sum = F32(0)
  [step_x, step_y, step_z] = course.fixed_step
  for _ in 0..walk.steps {
    sum += opacity_of(@index(x >> fraction_bits, y >> fraction_bits, z >> fraction_bits))
    (x, y, z) = (x + step_x, y + step_y, z + step_z)
  }

  F64(sum) * course.layer_length
}
