// Stands in for the design tool's own sun model. x is east and y is north.
#pragma once

#include <cmath>
#include <numbers>

#include "shade.hpp"

inline double radians(double degrees) { return degrees * std::numbers::pi / 180; }

// Samples the sun between two solar hours of a day. The declination is 23.4 degrees in June, and 0
// at the equinoxes. The library ignores the samples that are below the horizon.
inline std::vector<shade::Sun> sun_path(double latitude, double declination, double from, double to,
                                        int samples) {
  std::vector<shade::Sun> suns;
  double hours = (to - from) / samples, lat = radians(latitude), dec = radians(declination);
  for (int sample = 0; sample < samples; sample++) {
    double angle = radians(15 * (from + (sample + 0.5) * hours - 12));
    double east = -std::cos(dec) * std::sin(angle);
    double north = std::cos(lat) * std::sin(dec) - std::sin(lat) * std::cos(dec) * std::cos(angle);
    double up = std::sin(lat) * std::sin(dec) + std::cos(lat) * std::cos(dec) * std::cos(angle);
    suns.push_back({{east, north, up}, hours});
  }
  return suns;
}

// Samples a whole day of the year, from sunrise to sunset. The latitude can't be polar.
inline shade::Day whole_day(double latitude, int32_t day_of_year, int samples) {
  double declination = -23.4 * std::cos(radians(360.0 * (day_of_year + 10) / 365));
  double sunset = std::acos(-std::tan(radians(latitude)) * std::tan(radians(declination)));
  double half = sunset / radians(15);
  return {day_of_year, sun_path(latitude, declination, 12 - half, 12 + half, samples)};
}

// A growing season north of the equator. Trees also live on light from the rest of the sky, so this
// has eight patches of it, which together weigh nearly as much as the sun.
inline std::vector<shade::Sun> growing_season(double latitude) {
  auto suns = sun_path(latitude, 10, 6, 18, 10);
  for (const shade::Sun &sun : sun_path(latitude, 22, 5, 19, 12)) suns.push_back(sun);
  for (int patch = 0; patch < 8; patch++) {
    double bearing = radians(45 * patch);
    suns.push_back({{std::sin(bearing), std::cos(bearing), patch % 2 ? 0.7 : 2.0}, 3});
  }
  return suns;
}
