// The suns that a caller gives, and the light that a point gets from them.

import vectors { Vec2, Vec3 }
import ./foliage { Course }

// One place in the sky that light comes from.
pub data Sun {
  towards: Vec3<F64>,  // From the ground to the sun, at any length. At z <= 0 it gives no light.
  hours: F64,          // How long it shines from there. This can't be negative.
}

pub data BadSun { index: Int }

// The suns that are above the horizon.
pub type Sky { pub readonly beams: List<Beam> }
  claim every beam in @beams { beam.hours >= 0.0 and beam.hours.is_finite() }

// A sun that's above the horizon. `towards` is of unit length, and `bearing` is its direction as
// seen from above, or zero if it's straight overhead.
pub data Beam { towards: Vec3<F64>, bearing: Vec2<F64>, course: Course, hours: F64 }

// The hours that the sun gave, which are those of the suns above the horizon, added up in order.
pub spec fn daylight_hours(suns: [Sun]) -> F64 {
  last = suns.last() else return 0.0
  earlier = daylight_hours(suns[..suns.size - 1])
  if last.towards.z > 0.0 { earlier + last.hours } else { earlier }
}

pub spec fn total_hours(beams: [Beam]) -> F64 {
  last = beams.last() else return 0.0
  total_hours(beams[..beams.size - 1]) + last.hours
}

pub spec fn Sky.hours(self) -> F64 { total_hours(@beams) }

pub fn Sky.new(suns: [Sun]) -> Sky fails BadSun {
  claim if succeeds { result.hours() <= daylight_hours(suns) }

  var beams = List<Beam>(), total = 0.0
  for index, sun in suns {
    invariant 0.0 <= total_hours(beams) <= daylight_hours(suns[..index])

    towards = (sun.towards / sun.towards.max_abs_component()).normalize() else fail BadSun { index }
    total += sun.hours
    if not (sun.hours >= 0.0 and total.is_finite()) { fail BadSun { index } }
    proof adding_a_share(total_hours(beams), daylight_hours(suns[..index]), sun.hours, 1.0)
    if towards.z > 0.0 {
      bearing = towards.xy().normalize_or_zero()
      beams.push(Beam { towards, bearing, course: Course(towards), hours: sun.hours })
    }
  }

  Sky { beams }
}

// The sun that reaches a point. `towards` adds up the direction that each of those hours came from.
pub data Light { hours: F64 = 0.0, towards: Vec3<F64> = Vec3.zero() }

pub fn Light.add(edit self, beam: Beam, share: F64) {
  @hours += beam.hours * share
  @towards += beam.towards * (beam.hours * share)
}

// Returns the light where nothing is in the way.
pub fn Sky.open_field(self) -> Light {
  claim result.hours == @hours()

  var light = Light {}
  for done, beam in @beams {
    invariant 0.0 <= light.hours == total_hours(@beams[..done])

    light.add(beam, 1.0)
  }

  light
}

// However the sums round, a share of a sun adds no more than the whole of it would.
pub proof fn adding_a_share(got: F64, most: F64, hours: F64, share: F64) {
  require 0.0 <= got <= most, hours >= 0.0, hours.is_finite(), 0.0 <= share <= 1.0

  claim 0.0 <= got + hours * share <= most + hours

  prove 0.0 <= hours * share <= hours
  prove got + hours * share <= most + hours * share
  prove most + hours * share <= most + hours
}
