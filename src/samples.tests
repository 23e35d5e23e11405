// Values that several modules' tests use.

import ./geometry { Block, Corner, Point }

pub fn point(x: i32, y: i32, z: i32) -> Point { Point { x, y, z } }

pub fn prism(corners: [(i32, i32)], bottom: i32, top: i32) -> Block {
  Block { footprint: corners.map(((x, y)) => Corner { x, y }), bottom, top }
}

// A block whose walls run along the axes.
pub fn cuboid(low: Point, high: Point) -> Block {
  prism([(low.x, low.y), (high.x, low.y), (high.x, high.y), (low.x, high.y)], low.z, high.z)
}
