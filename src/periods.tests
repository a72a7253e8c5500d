import random
import ./fields
import ./helpers { at_equinox, equator_park, level_slab, minute, on_equator }
import ./light { Facing, Tilt }
import ./model { Judge, random_minute, random_park }
import ./park { Location, Park, Slab }
import ./skyline { Sighting, Sightings, Skyline }
import ./sun { Latitude, Longitude, Position, as_float }

// Any minute from 1900 to 2100.
type AnyMinute = Int where -36_816_480 <= it <= 68_899_680

fn day_from(start: Minute) -> Period { Period { start, end: start + 1440 } }

fn between(start: Str, end: Str) -> Period {
  Period { start: at_equinox(start), end: at_equinox(end) }
}

test "a level slab's morning lasts while the sun climbs from 3° to 20°" {
  expect first_good(on_equator(0, 0), day_from(at_equinox("00:00"))) == between("06:12", "07:19")
}

test "a period that's under way counts from the start of the search, and may outlast it" {
  expect first_good(on_equator(0, 0), between("07:00", "07:01")) == between("07:00", "07:19")
  expect first_good(on_equator(0, 0), between("00:00", "06:12")) is none
}

test "a ridge delays the period until the whole sun has cleared it" {
  slab = on_equator(0, 0, [(90, 10)])
  expect first_good(slab, day_from(at_equinox("00:00"))) == between("06:42", "07:19")
}

test "a level slab in a deep pit never has good light" {
  start = at_equinox("00:00")
  expect first_good(on_equator(0, 0, [(0, 30)]), year_from(start)) is none
}

test "at the pole, the next period is months away and lasts for weeks" {
  start = minute("2027-01-06T00:00:00Z")
  pole = Exposure { ..on_equator(0, 0), latitude: 90.0 }
  period = first_good(pole, year_from(start)) else panic("spring comes")
  expect minute("2027-03-27T00:00:00Z") < period.start < minute("2027-03-29T00:00:00Z")
  expect minute("2027-05-19T00:00:00Z") < period.end < minute("2027-05-22T00:00:00Z")
}

test "skipping ahead finds the same period as trying every minute" (
  latitude: Latitude,
  longitude: Longitude,
  tilt: Tilt,
  facing: Facing,
  sightings: Sightings,
  start: AnyMinute,
) {
  exposure = Exposure { latitude, longitude, tilt, facing, skyline: Skyline.new(sightings) }
  var first: Minute? = none
  for each_minute in reverse start..start + 1440 {
    if exposure.light_in(each_minute) == :good { first = each_minute }
  }

  expect first_good(exposure, day_from(start))?.start == first
}

// The skyline's height at any bearing, straight from the sightings.
fn plain_height(sightings: [Sighting], bearing: F64) -> F64 {
  before = sightings.min_by(it => (bearing - F64(it.bearing)).floor_mod(360.0)) else return 0.0
  after = sightings.min_by(it => (it.bearing - before.bearing - 1).floor_mod(360)) else return 0.0
  span = F64((after.bearing - before.bearing - 1).floor_mod(360) + 1)
  share = (bearing - F64(before.bearing)).floor_mod(360.0) / span
  as_float(before.height) + share * as_float(after.height - before.height)
}

// East, north and up.
fn direction(bearing: F64, elevation: F64) -> [F64; 3] {
  (turn, rise) = (bearing.to_radians(), elevation.to_radians())
  [rise.cos() * turn.sin(), rise.cos() * turn.cos(), rise.sin()]
}

test "between the minutes of a period too, the sun is above the skyline and the surface" (
  latitude: Latitude,
  longitude: Longitude,
  tilt: Tilt,
  facing: Facing,
  sightings: Sightings,
  start: AnyMinute,
) {
  exposure = Exposure { latitude, longitude, tilt, facing, skyline: Skyline.new(sightings) }
  period = first_good(exposure, day_from(start)) else return
  normal = direction(as_float(facing), 90.0 - as_float(tilt))
  for second in period.start * 60..=min(period.end, period.start + 1440) * 60 by 10 {
    position = sun.position(latitude, longitude, second)
    (bearing, elevation) = (as_float(position.bearing), as_float(position.elevation))
    ray = direction(bearing, elevation)
    expect elevation > plain_height(sightings, bearing)
    expect ray[0] * normal[0] + ray[1] * normal[1] + ray[2] * normal[2] > 0.0
  }
}

// The short way around, in hundredths of a degree.
fn turn_from(sighting: Sighting, position: Position) -> Int {
  (position.bearing.units - sighting.bearing * 100 + 18_000).floor_mod(36_000) - 18_000
}

// How far above the skyline the sun is at the worst of each second of a minute, in degrees.
fn least_clearance(location: Location, sightings: [Sighting], at: Minute) -> F64 {
  var least = F64.infinity(), before = sun.position(location.latitude, location.longitude, at * 60)
  for second in at * 60..=at * 60 + 60 {
    now = sun.position(location.latitude, location.longitude, second)
    var height = plain_height(sightings, as_float(now.bearing))

    // It may have gone past the tip of a spire since the last second.
    for sighting in sightings {
      (from, to) = (turn_from(sighting, before), turn_from(sighting, now))
      if from * to < 0 and (to - from).abs() < 18_000 {
        height = max(height, as_float(sighting.height))
      }
    }

    least = min(least, as_float(now.elevation) - height)
    before = now
  }

  least
}

test "the sun counts as clear at 0.8° above the skyline, and never at less than 0.5°" (seed: u64) {
  var rng = random.new(seed)
  (park, start) = (random_park(edit rng), random_minute(edit rng))
  (exposure, sightings) = (park.exposure(park.slabs[0]), park.slabs[0].skyline)
  for at in start..start + 1440 {
    // Following the sun by the second is slow, so it's only done where it's near the skyline.
    position = exposure.sun_at(at)
    above = as_float(position.elevation) - plain_height(sightings, as_float(position.bearing))
    if not (0.0 < above < 3.0 or (above > 0.0 and rng.chance(0.02))) { continue }

    clearance = least_clearance(park.location, sightings, at)
    if exposure.light_in(at) is :night | :behind_skyline {
      expect clearance < 0.8
    } else {
      expect clearance > 0.499
    }
  }
}

test "skipping ahead doesn't miss the sun's passage across a narrow notch" {
  notch = 100 + 8 * each(0..=20)
  pit = on_equator(0, 0, [(notch - 2, 40), (notch - 1, 0), (notch + 1, 0), (notch + 2, 40)])
  exposure = Exposure { ..pit, latitude: each(48.0, 75.0) }
  search = day_from(at_equinox("00:00"))
  var first: Minute? = none
  for at in reverse search.start..search.end {
    if exposure.light_in(at) == :good { first = at }
  }

  expect first_good(exposure, search)?.start == first
}

// Tries `skips_safely`, which the proofs that nothing is missed take as given, from every minute.
// Returns how many of the minutes were good.
fn check_skips(park: Park, slab: Slab, search: Period) -> Int {
  (exposure, judge) = (park.exposure(slab), Judge.new(park.location, slab))
  var good_minutes = 0, skipped_until = search.start, at = search.start
  while at < search.end or at < skipped_until {
    if at < search.end {
      skipped_until = max(skipped_until, at + minutes_to_skip(exposure, at))
    }

    if judge.is_good(at) {
      expect skipped_until <= at
      good_minutes += 1
    }

    at += 1
  }

  good_minutes
}

test "no skip jumps over good light, anywhere and on any day" (seed: u64) {
  var rng = random.new(seed)
  park = random_park(edit rng)
  _ = check_skips(park, park.slabs[0], day_from(random_minute(edit rng)))
}

test "no skip jumps over a slot that the sun crosses nearly overhead, where bearings are narrow" {
  slot = fields.read_skyline("4:0 5:90 355:90 356:0") else panic("that's a skyline")
  slab = Slab { ..level_slab("Slot", "Trail", []), tilt: 90, facing: 0, skyline: slot }
  var park = Park { ..equator_park(), slabs: [slab] }
  park.location.latitude = each(-5.0, -10.0, -15.0)
  expect check_skips(park, slab, day_from(at_equinox("00:00"))) > 0
}

// Slabs that go without good light for a season or more.
table Site   | latitude: F64 | tilt: Tilt | facing: Facing | skyline: Str {
  winter_gap | 38.7          | 0          | 180            | "0:40 131:40 132:8 133:8 134:40"
  summer_gap | -45.0         | 5          | 90             | "0:60 119:60 120:0 125:0 126:60"
  north_wall | 20.0          | 90         | 0              | "75"
  deep_shaft | -3.0          | 75         | 270            | "88"
  arctic     | 78.2          | 5          | 0              | "0:11 2:11 3:50 357:50 358:11"
}

test "through a whole year, no skip jumps over good light, and light that's months off is found" {
  set_time_limit(120s)
  site = each(Site.all)
  slab = Slab {
    ..level_slab("Slab", "Trail", []),
    tilt: site.tilt,
    facing: site.facing,
    skyline: fields.read_skyline(site.skyline) else panic("that's a skyline"),
  }

  location = Location { ..equator_park().location, latitude: Latitude(site.latitude) }
  park = Park { location, slabs: [slab] }
  new_year = minute("2027-01-01T00:00:00Z")
  expect check_skips(park, slab, year_from(new_year)) > 0

  // Goes from each period to the next, as Enter does.
  judge = Judge.new(location, slab)
  var start = new_year, longest_wait = 0
  while start < new_year + 366 * 1440 {
    period = first_good(park.exposure(slab), year_from(start)) else panic("it has light each year")
    expect (period.start, period.end) == judge.first_run(start, period.end)
    longest_wait = max(longest_wait, period.start - start)
    start = period.end
  }

  expect longest_wait > 90 * 1440
}
