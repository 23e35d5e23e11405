// Why a point gets no more hours than the sun gave, however the sums round.

part of light

proof fn adding_a_share(got: F64, most: F64, hours: F64, share: F64) {
  require 0.0 <= got <= most, hours >= 0.0, hours.is_finite(), 0.0 <= share <= 1.0

  claim 0.0 <= got + hours * share <= most + hours

  prove 0.0 <= hours * share <= hours
  prove got + hours * share <= most + hours * share
  prove most + hours * share <= most + hours
}

proof fn total_is_not_negative(beams: [Beam]) {
  require every beam in beams { beam.hours >= 0.0 }

  claim total_hours(beams) >= 0.0

  if beams.size > 0 { total_is_not_negative(beams[..beams.size - 1]) }
}
