// Why a point gets no more hours than are in view of it, however the sums round.

part of light

proof fn no_more_is_in_view_than_shines(scene: Scene, at: Point, beams: [Beam]) {
  require every beam in beams { beam.hours >= 0.0 and beam.hours.is_finite() }

  claim 0.0 <= hours_in_view(scene, at, beams) <= total_hours(beams)

  if beams.last() is some(last) {
    earlier = beams[..beams.size - 1]
    no_more_is_in_view_than_shines(scene, at, earlier)
    adding_a_share(hours_in_view(scene, at, earlier), total_hours(earlier), last.hours, 1.0)
  }
}

spec fn Scene.allows(self, light: Light, at: Point, beams: [Beam]) -> Bool {
  0.0 <= light.hours <= hours_in_view(self, at, beams)
}

proof fn one_more_beam(scene: Scene, light: Light, at: Point, beams: [Beam], share: F64) {
  require beams.size > 0

  spec earlier = beams[..beams.size - 1]
  spec beam = beams[beams.size - 1]

  require scene.allows(light, at, earlier), beam.hours >= 0.0, beam.hours.is_finite()
  require 0.0 <= share <= 1.0
  require share == 0.0 or not scene.hides(at, beam)

  claim 0.0 <= light.hours + beam.hours * share <= hours_in_view(scene, at, beams)

  adding_a_share(light.hours, hours_in_view(scene, at, earlier), beam.hours, share)
}

// `lights` has an answer for each of the points that `order` names.
spec fn are_lit(scene: Scene, points: [Point], sky: Sky, order: [Int], lights: [Light]) -> Bool {
  lights.size == order.size and every place, at in order {
    0 <= at < points.size and scene.allows(lights[place], points[at], sky.beams)
  }
}

proof fn batches_line_up(
  scene: Scene,
  points: [Point],
  sky: Sky,
  batches: [[Int]],
  lit: [List<Light>],
) {
  require lit.size == batches.size
  require every at, batch in batches { are_lit(scene, points, sky, batch, lit[at]) }

  claim are_lit(scene, points, sky, batches.flat_map(batch => batch), lit.flat_map(part => part))

  last = batches.size - 1
  if last >= 0 {
    batches_line_up(scene, points, sky, batches[..last], lit[..last])
  }
}
