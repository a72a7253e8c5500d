// Finds when a slab's light is good.
import ./light { Exposure, Minute, is_good }
import ./sun { Degrees, as_float }

// The sun crosses at most a quarter of a degree in a minute. This allows for rounding too.
const fastest_motion: Degrees = 0.3

// How much of the skyline on each side of the sun is looked at to decide how far to skip.
const nearby_degrees = 15

// The minutes from `start` up to `end`, which isn't one of them.
pub data Period { start: Minute, end: Minute } where start < end

pub fn Period.has(self, minute: Minute) -> Bool { @start <= minute < @end }

// The sun's path repeats each year, so there's no point in searching any further than this.
pub fn year_from(start: Minute) -> Period { Period { start, end: start + 366 * 24 * 60 } }

// Whether the light is good in every minute of the period, and not in the one after it.
pub spec fn is_good_to_the_end(exposure: Exposure, period: Period) -> Bool {
  opaque
  not is_good(exposure, period.end)
    and every minute in period.start..period.end { is_good(exposure, minute) }
}

pub spec fn is_never_good(exposure: Exposure, start: Int, end: Int) -> Bool {
  opaque
  every minute in start..end { not is_good(exposure, minute) }
}

// Whether `minutes_to_skip` never jumps over good light, from any of these minutes. That rests on
// how fast the sun moves, so it's only tested. The claims that nothing is missed depend on it.
pub spec fn skips_safely(exposure: Exposure, start: Int, end: Int) -> Bool {
  opaque
  every minute in start..end {
    if Int.min_value() <= minute <= Int.max_value() {
      is_never_good(exposure, minute, minute + minutes_to_skip(exposure, minute))
    }
  }
}

// Returns the first run of good light that begins within `search`. A run that's already under way
// counts from the start of the search, and one that outlasts the search is followed to its end.
pub fn first_good(exposure: Exposure, search: Period) -> Period? {
  claim if result is some(period) {
    search.has(period.start) and is_good_to_the_end(exposure, period)
  }

  claim if skips_safely(exposure, search.start, search.end) {
    is_never_good(exposure, search.start, result?.start else search.end)
  }

  start = try first_good_minute(exposure, search)
  var end = start + 1

  // This ends even at a pole, where the sun sets once a year.
  while exposure.light_in(end) == :good {
    invariant start < end and every minute in start..end { is_good(exposure, minute) }

    end += 1
  }

  Period { start, end }
}

fn first_good_minute(exposure: Exposure, search: Period) -> Minute? {
  claim if result is some(minute) { search.has(minute) and is_good(exposure, minute) }
  claim if skips_safely(exposure, search.start, search.end) {
    is_never_good(exposure, search.start, result else search.end)
  }

  var minute = search.start
  while minute < search.end {
    invariant search.start <= minute
    invariant if skips_safely(exposure, search.start, search.end) {
      is_never_good(exposure, search.start, minute)
    }

    skip = minutes_to_skip(exposure, minute)
    if skip == 0 and exposure.light_in(minute) == :good { return minute }
    minute += max(skip, 1)
  }

  none
}

// How many minutes, from this one on, can't have good light because the sun can't get there in
// time. Skipping them makes it quick to search a year.
fn minutes_to_skip(exposure: Exposure, minute: Minute) -> Size {
  distance = shortfall(exposure, minute)
  if distance <= 0 { 0 } else { max(distance.units / fastest_motion.units, 1) }
}

// The sun has to move at least this far before the light can be good.
fn shortfall(exposure: Exposure, minute: Minute) -> Degrees {
  position = exposure.sun_at(minute)
  angle = exposure.angle_to(position)
  off_angle = max(light.lowest_good_angle - angle, angle - light.highest_good_angle)

  // A hidden sun has to climb over the skyline near it, or else move on to another part. Degrees
  // of bearing are narrower the higher it is.
  lowest = exposure.skyline.lowest_near(position.bearing, nearby_degrees)
  climb = lowest + light.clearance - position.elevation
  move_on = F64(nearby_degrees).to_radians().sin() * as_float(position.elevation).to_radians().cos()
  hidden = max(min(climb, sun.degrees(move_on.to_degrees())), light.clearance - position.elevation)
  max(hidden, off_angle)
}
