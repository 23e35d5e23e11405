// The shapes that shoots keep out of. Positions are whole millimetres, so that the test of whether
// a shoot enters a shape is exact.

part proofs/clearing

import vectors { Vec3 }

pub type Millimetres = i32

// A position on the site, in millimetres. z is up.
pub data Point { x: Millimetres, y: Millimetres, z: Millimetres }

pub fn Point.vector(self) -> Vec3<F64> { Vec3 { x: F64(@x), y: F64(@y), z: F64(@z) } }

// Returns the nearest point, or none if that's outside the range of the coordinates.
pub fn Point.nearest(position: Vec3<F64>) -> Point? {
  Point { x: try rounded(position.x), y: try rounded(position.y), z: try rounded(position.z) }
}

fn rounded(length: F64) -> Millimetres? { i32.of(try length.round().to_int()) }

// Interleaves a range of the bits of a point's coordinates, so that points which sort together are
// mostly near each other.
pub fn z_order(point: Point, from_bit: Int, to_bit: Int) -> Int {
  var key = 0
  for bit in reverse from_bit..to_bit {
    for part in [point.z, point.y, point.x] { key = key * 2 + ((part >> bit) & 1) }
  }

  key
}

// A position on the plan, in millimetres.
pub data Corner { x: Millimetres, y: Millimetres }

pub fn Corner.at_height(self, z: Millimetres) -> Vec3<F64> { Point { x: @x, y: @y, z }.vector() }

// A building or a clearance, with upright walls and a flat top and bottom. Its surface is part of
// it.
pub data Block {
  // The corners of a convex polygon, in order, going either way round. Give a concave shape as
  // several blocks, which may touch or overlap.
  footprint: List<Corner>,
  bottom: Millimetres,
  top: Millimetres,
}

pub type BlockFault = no_height | no_area | not_convex

// A block that has been checked.
pub type Solid { pub readonly block: Block, is_anticlockwise: Bool }
  claim @is_anticlockwise == keeps_corners_on_left(@block.footprint)

// One of the planes that bound a solid. (x, y, z) points inward, and isn't of unit length.
pub data Face { through: Point, x: Int, y: Int, z: Int }

// A position that may lie between whole millimetres, which is (x, y, z) divided by `scale`.
pub spec data Position { x: Int, y: Int, z: Int, scale: Int }

// The position that divides a line in the ratio of two weights.
pub spec fn between(start: Point, end: Point, start_weight: Int, end_weight: Int) -> Position {
  Position {
    x: start_weight * start.x + end_weight * end.x,
    y: start_weight * start.y + end_weight * end.y,
    z: start_weight * start.z + end_weight * end.z,
    scale: start_weight + end_weight,
  }
}

// This is positive to the left of a wall, and negative to its right.
spec fn leftness(footprint: [Corner], wall: Int, at: Position) -> Int {
  if not 0 <= wall < footprint.size { return 0 }
  from = footprint[wall]
  to = footprint[if wall + 1 == footprint.size { 0 } else { wall + 1 }]
  (to.x - from.x) * (at.y - from.y * at.scale) - (to.y - from.y) * (at.x - from.x * at.scale)
}

spec fn keeps_corners_on_left(footprint: [Corner]) -> Bool {
  every wall in 0..footprint.size {
    every corner in footprint {
      leftness(footprint, wall, Position { x: corner.x, y: corner.y, z: 0, scale: 1 }) >= 0
    }
  }
}

// A block holds what's between its bottom and top, and on the same side of each wall as its
// corners.
pub spec fn Block.holds(self, at: Position) -> Bool {
  @bottom * at.scale <= at.z <= @top * at.scale and every wall in 0..@footprint.size {
    if keeps_corners_on_left(@footprint) {
      leftness(@footprint, wall, at) >= 0
    } else {
      leftness(@footprint, wall, at) <= 0
    }
  }
}

// No position on the line from `start` to `end`, including those two, is in the block.
pub spec fn Block.is_clear_of(self, start: Point, end: Point) -> Bool {
  every start_weight: Int, end_weight: Int {
    if start_weight >= 0 and end_weight >= 0 and start_weight + end_weight > 0 {
      not @holds(between(start, end, start_weight, end_weight))
    }
  }
}

pub fn Solid.new(block: Block) -> Solid fails BlockFault {
  claim if succeeds { result.block == block }

  if block.bottom >= block.top { fail :no_height }
  any_on_left = has_corner_beside_a_wall(block.footprint, on_left: true)
  any_on_right = has_corner_beside_a_wall(block.footprint, on_left: false)
  if any_on_left and any_on_right { fail :not_convex }
  if not any_on_left and not any_on_right { fail :no_area }
  Solid { block, is_anticlockwise: not any_on_right }
}

fn has_corner_beside_a_wall(footprint: [Corner], on_left: Bool) -> Bool {
  claim if not on_left { result == not keeps_corners_on_left(footprint) }

  for wall in 0..footprint.size {
    face = wall_face(footprint, wall, on_left)
    if footprint.any(corner => face.depth(Point { x: corner.x, y: corner.y, z: 0 }) > 0) {
      return true
    }
  }

  false
}

fn wall_face(footprint: [Corner], wall: Size, faces_left: Bool) -> Face {
  from = footprint[wall]
  to = footprint[if wall + 1 == footprint.size { 0 } else { wall + 1 }]
  through = Point { x: from.x, y: from.y, z: 0 }
  (run_x, run_y) = (Int(to.x) - from.x, Int(to.y) - from.y)
  if faces_left {
    Face { through, x: -run_y, y: run_x, z: 0 }
  } else {
    Face { through, x: run_y, y: -run_x, z: 0 }
  }
}

// This is negative for a point that's outside the face, and grows in step with the way inward.
fn Face.depth(self, point: Point) -> i128 {
  i128(@x) * (Int(point.x) - @through.x)
    + i128(@y) * (Int(point.y) - @through.y)
    + i128(@z) * (Int(point.z) - @through.z)
}

pub fn Solid.face_count(self) -> Int { @block.footprint.size + 2 }

// Returns the bottom, the top, and then each wall.
pub fn Solid.face(self, index: Size) -> Face {
  require index < @face_count()

  match index {
    0 => Face { through: Point { x: 0, y: 0, z: @block.bottom }, x: 0, y: 0, z: 1 }
    1 => Face { through: Point { x: 0, y: 0, z: @block.top }, x: 0, y: 0, z: -1 }
    else => wall_face(@block.footprint, index - 2, @is_anticlockwise)
  }
}

fn Solid.depth(self, face: Size, point: Point) -> i128 {
  require face < @face_count()

  claim result == @depth_at(face, Position { x: point.x, y: point.y, z: point.z, scale: 1 })

  @face(face).depth(point)
}

// Says whether the whole line from `start` to `end` stays out of the solid. The line has to be
// under 100 km long, or the arithmetic may overflow.
pub fn Solid.misses(self, start: Point, end: Point) -> Bool {
  claim if result { @block.is_clear_of(start, end) }

  for index in 0..@face_count() {
    if @depth(index, start) < 0 and @depth(index, end) < 0 {
      proof outside_one_face(self, index, start, end)
      return true
    }
  }

  // The line passes an edge if it goes out through one face's plane before it comes in through
  // another's.
  for way_in in 0..@face_count() {
    (in_start, in_end) = (@depth(way_in, start), @depth(way_in, end))
    if not in_start < 0 <= in_end { continue }
    for way_out in 0..@face_count() {
      (out_start, out_end) = (@depth(way_out, start), @depth(way_out, end))
      if out_end < 0 <= out_start and in_start * out_end > in_end * out_start {
        proof past_an_edge(self, way_in, way_out, start, end)
        return true
      }
    }
  }

  false
}

pub spec fn is_clear(obstacles: [Solid], start: Point, end: Point) -> Bool {
  every solid in obstacles { solid.block.is_clear_of(start, end) }
}

pub fn misses_all(obstacles: [Solid], start: Point, end: Point) -> Bool {
  claim if result { is_clear(obstacles, start, end) }

  obstacles.all(solid => solid.misses(start, end))
}
