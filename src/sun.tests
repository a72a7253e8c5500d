import time

// Any second from 1900 to 2100.
type Second = Int where -2_208_988_800 <= it <= 4_133_980_800

fn seen(latitude: Latitude, longitude: Longitude, when: Str) -> Position {
  position(latitude, longitude, (time.parse(when) else panic("that's a time")).seconds())
}

fn is_near(angle: Degrees, expected: F64) -> Bool { (as_float(angle) - expected).abs() <= 0.03 }

// The angle between two places in the sky.
fn separation(a: Position, b: Position) -> F64 {
  (first, second) = (as_float(a.elevation).to_radians(), as_float(b.elevation).to_radians())
  turn = as_float(a.bearing - b.bearing).to_radians()
  min(first.sin() * second.sin() + first.cos() * second.cos() * turn.cos(), 1.0).acos().to_degrees()
}

test "it agrees with the worked example in NREL's Solar Position Algorithm" {
  sun = seen(39.742476, -105.1786, "2003-10-17T12:30:30-07:00")
  expect is_near(sun.bearing, 194.34024) and is_near(sun.elevation, 90.0 - 50.11162)
}

test "it agrees with Meeus's example 25.a" {
  (right_ascension, declination) = among_the_stars(2_448_908.5 - 2_451_545.0)
  expect (right_ascension.to_degrees() + 360.0).is_near(198.38083, 0.01)
  expect declination.to_degrees().is_near(-7.78507, 0.01)
}

test "at the solstice, the sun circles one pole and is hidden from the other" {
  when = "2027-06-21T{each("00", "06", "12", "18")}:00:00Z"
  expect is_near(seen(90.0, 0.0, when).elevation, 23.44 + 0.04)
  expect seen(-90.0, 0.0, when).elevation < -22
}

test "south of the tropics, the sun crosses from east to west by the north" {
  expect 45 < seen(-33.87, 151.21, "2027-06-21T08:00:00+10:00").bearing < 90
  expect 270 < seen(-33.87, 151.21, "2027-06-21T16:00:00+10:00").bearing < 315
}

test "the air lifts the rising sun by about its own width" {
  expect refraction(-0.57).is_near(0.57, 0.01) and refraction(45.0).is_near(0.017, 0.001)
}

test "the sun never moves more than 0.28° in a minute" (
  latitude: Latitude,
  longitude: Longitude,
  second: Second,
) {
  before = position(latitude, longitude, second)
  expect separation(before, position(latitude, longitude, second + 60)) <= 0.28
}

test "the sun's path is smooth where it passes underfoot" {
  expect separation(position(24.0, 0.0, 0), position(24.0, 0.0, 60)) <= 0.28
}

// The Astronomical Almanac's short formulas, which go by the equation of time and not the stars.
// They leave out the air.
fn by_the_almanac(latitude: F64, longitude: F64, second: Int) -> (F64, F64) {
  days = F64(second) / 86_400.0 - 10_957.5
  mean_sun = (280.460 + 0.9856474 * days).to_radians()
  anomaly = (357.528 + 0.9856003 * days).to_radians()
  true_sun = mean_sun + (1.915 * anomaly.sin() + 0.020 * (2.0 * anomaly).sin()).to_radians()
  obliquity = (23.439 - 0.0000004 * days).to_radians()
  declination = (obliquity.sin() * true_sun.sin()).asin()
  sundial_lead = mean_sun - (obliquity.cos() * true_sun.sin()).atan2(true_sun.cos())
  past_noon =
    (F64(second.floor_mod(86_400)) / 240.0 - 180.0 + longitude).to_radians() + sundial_lead

  place = latitude.to_radians()
  sine = place.sin() * declination.sin() + place.cos() * declination.cos() * past_noon.cos()
  from_south =
    past_noon.sin().atan2(past_noon.cos() * place.sin() - declination.tan() * place.cos())
  (from_south.to_degrees() + 180.0, sine.asin().to_degrees())
}

test "it agrees with the Almanac's formulas, anywhere from 1900 to 2100" (
  latitude: Latitude,
  longitude: Longitude,
  second: Second,
) {
  (bearing, elevation) = by_the_almanac(latitude, longitude, second)
  expected = Position {
    bearing: Degrees.units(degrees(bearing).units % 36_000),
    elevation: degrees(elevation + refraction(elevation)),
  }

  expect separation(position(latitude, longitude, second), expected) <= 0.03
}
