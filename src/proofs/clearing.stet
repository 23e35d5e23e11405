// Why a line that passes either of `Solid.misses`'s tests has no position in the block.

part of geometry

spec fn Solid.depth_at(self, face: Int, at: Position) -> Int {
  if face == 0 { return at.z - @block.bottom * at.scale }
  if face == 1 { return @block.top * at.scale - at.z }
  left = leftness(@block.footprint, face - 2, at)
  if @is_anticlockwise { left } else { -left }
}

spec fn Solid.depth_of(self, face: Int, point: Point) -> Int {
  @depth_at(face, Position { x: point.x, y: point.y, z: point.z, scale: 1 })
}

// A position in the block is inside each face, and its depth is a weighted sum of the two ends'.
proof fn depth_is_linear(solid: Solid, face: Int, start: Point, end: Point, u: Int, v: Int) {
  require 0 <= face < solid.block.footprint.size + 2

  claim if solid.block.holds(between(start, end, u, v)) {
    u * solid.depth_of(face, start) + v * solid.depth_of(face, end) >= 0
  }
}

proof fn outside_one_face(solid: Solid, face: Int, start: Point, end: Point) {
  require 0 <= face < solid.block.footprint.size + 2
  require solid.depth_of(face, start) < 0, solid.depth_of(face, end) < 0

  claim solid.block.is_clear_of(start, end)

  prove every u: Int, v: Int {
    if u >= 0 and v >= 0 and u + v > 0 { not solid.block.holds(between(start, end, u, v)) }
  } by {
    depth_is_linear(solid, face, start, end, u, v)
  }
}

proof fn past_an_edge(solid: Solid, way_in: Int, way_out: Int, start: Point, end: Point) {
  spec in_start = solid.depth_of(way_in, start)
  spec in_end = solid.depth_of(way_in, end)
  spec out_start = solid.depth_of(way_out, start)
  spec out_end = solid.depth_of(way_out, end)

  require 0 <= way_in < solid.block.footprint.size + 2
  require 0 <= way_out < solid.block.footprint.size + 2
  require in_start < 0 <= in_end, out_end < 0 <= out_start, in_start * out_end > in_end * out_start

  claim solid.block.is_clear_of(start, end)

  prove every u: Int, v: Int {
    if u >= 0 and v >= 0 and u + v > 0 { not solid.block.holds(between(start, end, u, v)) }
  } by {
    depth_is_linear(solid, way_in, start, end, u, v)
    depth_is_linear(solid, way_out, start, end, u, v)
  }
}
