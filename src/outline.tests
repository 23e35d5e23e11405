import random
import vectors { vec2, vec3 }
import ./geometry { Point }
import ./testing/draws { pick }
import ./testing/gaps { stays_clear_of }
import ./testing/samples { point }

fn outline_of(points: [Point]) -> Outline {
  Outline.around(points.map(at => at.vector().xy())) else panic("there are points")
}

fn Outline.catches(self, from: Point, way: Vec2<F64>) -> Bool {
  (at, bearing) = (from.vector().xy(), way.normalize_or_zero())
  @is_near(at, bearing) and @may_be_near(at, bearing)
}

test "an outline reaches just 215 mm from its sides, and from its corners" {
  // It's a line, or a square with points inside it and along a side.
  line = [point(0, 0, 0), point(1000, 0, 0), point(400, 0, 0), point(0, 0, 9)]
  outline = outline_of(each(line, line + [point(0, 1000, 0), point(1000, 1000, 0), point(9, 9, 0)]))
  (up, east, south) = (vec2(0.0, 0.0), vec2(1.0, 0.0), vec2(0.0, -1.0))
  for (x, y, way) in [(700, -215, up), (-129, -172, up), (-9000, -215, east), (700, -215, south)] {
    expect outline.catches(point(i32(x), i32(y), 0), way)
    expect not outline.catches(point(i32(x), i32(y - 1), 0), way)
  }
}

test "a ray is near an outline just when no direction parts them, anywhere on the map" (seed: u32) {
  var rng = random.new(seed)
  east = pick(edit rng, [0, 2_147_000_000, -2_147_000_000])

  // A coarse grid makes points that repeat, or are in a line.
  (cells, cell_size) = pick(edit rng, [(1, 700), (3, 300), (2000, 1), (100_000, 1)])
  points = List.filled_by(rng.between(1, 30), _ => {
    (x, y) = (rng.between(-cells, cells), rng.between(-cells, cells))
    point(i32(east + x * cell_size), i32(y * cell_size), 0)
  })

  outline = outline_of(points)
  for _ in 0..100 {
    near = pick(edit rng, points)
    from = point(near.x + i32(rng.between(-900, 900)), near.y + i32(rng.between(-900, 900)), 0)
    (x, y) = (F64(rng.between(-1, 1)) * rng.float(), F64(rng.between(-1, 1)) * rng.float())
    expect outline.catches(from, vec2(x, y)) != stays_clear_of(points, from, vec3(x, y, 1.0))
  }
}
