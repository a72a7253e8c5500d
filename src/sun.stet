// Where the sun is in the sky, by the low-precision formulas in chapter 25 of Meeus's
// "Astronomical Algorithms". They're good to about 0.02° in the centuries around ours.

// Angles that rules compare are exact decimals.
pub type Degrees = Decimal(2)

pub type Latitude = F64 where -90.0 <= it <= 90.0     // North is positive.
pub type Longitude = F64 where -180.0 <= it <= 180.0  // East is positive.

pub type Bearing = Degrees where 0 <= it < 360      // Clockwise from true north.
pub type Elevation = Degrees where -90 <= it <= 90  // Above the level horizon.

// Where the center of the sun appears to be, once the air has bent its light.
pub data Position { bearing: Bearing, elevation: Elevation }

// Noon on 1 January 2000, which the formulas count from.
const j2000_unix_seconds = 946_728_000.0

pub fn position(latitude: Latitude, longitude: Longitude, unix_seconds: Int) -> Position {
  days = (F64(unix_seconds) - j2000_unix_seconds) / 86_400.0
  (right_ascension, declination) = among_the_stars(days)
  sidereal_time = (280.46061837 + 360.98564736629 * days + longitude).floor_mod(360.0)
  hour_angle = sidereal_time.to_radians() - right_ascension

  toward_meridian = declination.cos() * hour_angle.cos()
  tip = latitude.to_radians()
  east = -declination.cos() * hour_angle.sin()
  north = declination.sin() * tip.cos() - toward_meridian * tip.sin()
  up = declination.sin() * tip.sin() + toward_meridian * tip.cos()

  elevation = up.atan2(east.hypot(north)).to_degrees()
  Position {
    bearing: Degrees.units(degrees(east.atan2(north).to_degrees()).units.floor_mod(36_000)),
    elevation: degrees(elevation + refraction(elevation)),
  }
}

// As a minute begins, counting them from 1970.
pub fn at_minute(latitude: Latitude, longitude: Longitude, minute: Int) -> Position {
  position(latitude, longitude, minute * 60)
}

// Returns the sun's right ascension and declination, in radians.
fn among_the_stars(days: F64) -> (F64, F64) {
  centuries = days / 36_525.0
  mean_longitude = 280.46646 + 36_000.76983 * centuries
  anomaly = (357.52911 + 35_999.05029 * centuries).floor_mod(360.0).to_radians()
  center = (1.914602 - 0.004817 * centuries) * anomaly.sin() + 0.019993 * (2.0 * anomaly).sin()
  aberration = 0.00569
  longitude = (mean_longitude + center - aberration).floor_mod(360.0).to_radians()
  obliquity = (23.439291 - 0.0130042 * centuries).to_radians()

  (
    (obliquity.cos() * longitude.sin()).atan2(longitude.cos()),
    (obliquity.sin() * longitude.sin()).asin(),
  )
}

// How many degrees average air lifts the sun by (Sæmundsson's formula). The formula fails well
// below the horizon, so from -1° down the lift fades to nothing, which keeps the sun's path smooth.
fn refraction(elevation: F64) -> F64 {
  height = max(elevation, -1.0)
  lift = 1.02 / 60.0 / (height + 10.3 / (height + 5.11)).to_radians().tan()
  lift * min((elevation + 90.0) / 89.0, 1.0)
}

// Rounds an angle to a hundredth of a degree.
pub fn degrees(angle: F64) -> Degrees {
  claim if result > 0 { angle > 0.0 }

  Degrees.units((angle * 100.0).round().to_int() else panic("an angle is a finite number"))
}

pub fn as_float(angle: Degrees) -> F64 { F64(angle.units) / 100.0 }
