// Values that several modules' tests use.

import vectors { vec3 }
import ../calendar { Calendar }
import ../geometry { Block, Corner, Point }
import ../habit { Habit }
import ../sky { Sun }
import ../tree { Planting }

pub fn point(x: i32, y: i32, z: i32) -> Point { Point { x, y, z } }

pub fn prism(corners: [(i32, i32)], bottom: i32, top: i32) -> Block {
  Block { footprint: corners.map(((x, y)) => Corner { x, y }), bottom, top }
}

// A block whose walls run along the axes.
pub fn cuboid(low: Point, high: Point) -> Block {
  prism([(low.x, low.y), (high.x, low.y), (high.x, high.y), (low.x, high.y)], low.z, high.z)
}

// A small tree, which is mature in about twenty seasons.
pub const rowan = Habit {
  height: 6000,
  spread: 5000,
  clear_stem: 1500,
  crown: :round,
  growth: 600,
  twig_spacing: 600,
  branch_angle: 55.0,
  lift: 0.2,
  light_seeking: 0.5,
  leaf_area: 0.6,
  dark_below: 0.15,
  sprout_above: 0.3,
  dark_seasons: 3,
}

// A calendar that keeps no leaves through the winter.
pub fn calendar_of(first_leaf: Int, full_leaf: Int, first_fall: Int, bare: Int) -> Calendar {
  Calendar {
    first_leaf: i32(first_leaf),
    full_leaf: i32(full_leaf),
    first_fall: i32(first_fall),
    bare: i32(bare),
    kept: 0.0,
  }
}

// This is the sample lime's.
pub const northern = calendar_of(100, 120, 280, 320)

pub fn planting_at(x: i32, y: i32) -> Planting {
  Planting { base: point(x, y, 0), height: 3000, habit: rowan, seed: 1 }
}

// This is one branch, with a radius of 4.60 mm and 0.49 square metres of leaf, as the sample
// lime's would be.
pub fn sapling(calendar: Calendar? = northern, x: i32 = 250) -> Planting {
  habit = Habit { ..rowan, twig_spacing: 700, leaf_area: 0.7, calendar }
  Planting { base: point(x, 250, 0), height: 700, habit, seed: 1 }
}

// A sapling shades this spot from the sun overhead.
pub const under_the_leaves = point(100, 100, 0)

pub fn sun(x: F64, y: F64, z: F64, hours: F64) -> Sun { Sun { towards: vec3(x, y, z), hours } }

pub const overhead = sun(0.0, 0.0, 1.0, 1.0)
pub const high_sun = sun(0.1, 0.2, 1.0, 1.0)

pub const three_suns = [
  sun(0.0, 0.1, 1.0, 2.0),
  sun(1.0, -0.4, 0.9, 1.0),
  sun(-1.0, -0.3, 0.7, 1.0),
]
