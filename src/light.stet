// How the sun falls on one slab, and whether that shows its prints.
import ./skyline { Skyline, height_at, passes }
import ./sun { Degrees, Latitude, Longitude, Position, as_float }

// Light is good while the sun is this far above the slab's own surface. Any lower and the rock's
// roughness shades everything, and any higher and a shallow print casts no shadow.
pub const lowest_good_angle: Degrees = 3
pub const highest_good_angle: Degrees = 20

// The sun's center has to be this far above the skyline, so that all of its disc is clear.
pub const clearance: Degrees = 0.5

pub type Tilt = Degrees where 0 <= it <= 180    // 0 is level, 90 a wall, and more an overhang.
pub type Facing = Degrees where 0 <= it <= 360  // The bearing that the surface looks out toward.

// Whole minutes since 1970 began.
pub type Minute = Int

// All that decides how a slab is lit.
pub data Exposure {
  latitude: Latitude,
  longitude: Longitude,
  tilt: Tilt,
  facing: Facing,
  skyline: Skyline,
}

pub table Light  | is_direct: Bool | description: Str {
  night          | false           | "The sun is down"
  behind_skyline | false           | "Sun behind the skyline"
  below_surface  | false           | "Sun below the surface"
  too_low        | true            | "Light too low"
  too_high       | true            | "Light too high"
  good           | true            | "Good raking light"
}

// A unit vector toward the sun, for someone who looks straight at the slab with its upper edge at
// the top.
pub data Ray { right: F64, up: F64, out: F64 }

pub fn Exposure.sun_at(self, minute: Minute) -> Position {
  sun.at_minute(@latitude, @longitude, minute)
}

pub fn Exposure.ray_to(self, position: Position) -> Ray {
  elevation = as_float(position.elevation).to_radians()
  turn = as_float(position.bearing - @facing).to_radians()
  tilt = as_float(@tilt).to_radians()
  in_front = elevation.cos() * turn.cos()
  Ray {
    right: -elevation.cos() * turn.sin(),
    up: elevation.sin() * tilt.sin() - in_front * tilt.cos(),
    out: elevation.sin() * tilt.cos() + in_front * tilt.sin(),
  }
}

// The sun's angle to a surface, from the parts of its direction that lie across the slope, up it
// and straight out of it.
pub spec fn angle_above_surface(tilt: Tilt, facing: Facing, position: Position) -> F64 {
  opaque
  rise = as_float(position.elevation).to_radians()
  turn = as_float(position.bearing - facing).to_radians()
  lean = as_float(tilt).to_radians()
  across = -rise.cos() * turn.sin()
  uphill = rise.sin() * lean.sin() - rise.cos() * turn.cos() * lean.cos()
  outward = rise.sin() * lean.cos() + rise.cos() * turn.cos() * lean.sin()
  outward.atan2(across.hypot(uphill)).to_degrees()
}

// The sun's angle above the slab's surface, which is negative if it's behind the slab.
pub fn Exposure.angle_to(self, position: Position) -> Degrees {
  claim result == sun.degrees(angle_above_surface(@tilt, @facing, position))
  claim if result > 0 { angle_above_surface(@tilt, @facing, position) > 0.0 }

  ray = @ray_to(position)
  sun.degrees(ray.out.atan2(ray.right.hypot(ray.up)).to_degrees())
}

// Whether the sun is 3° to 20° above the surface as this minute begins and ends, and half a degree
// above all of the skyline that it passes on the way. The numbers are those in README.md, and are
// written out so that a slip in a constant above can't change the rule too.
pub spec fn is_good(exposure: Exposure, minute: Minute) -> Bool {
  opaque
  if not (Int.min_value() <= minute < Int.max_value()) { return false }
  from = sun.at_minute(exposure.latitude, exposure.longitude, minute)
  to = sun.at_minute(exposure.latitude, exposure.longitude, minute + 1)
  is_raking(exposure, from) and is_raking(exposure, to) and is_clear(exposure.skyline, from, to)
}

// The sun is taken to be at its lowest all the way, which costs no more than it moves in a minute.
spec fn is_clear(skyline: Skyline, from: Position, to: Position) -> Bool {
  lowest = min(from.elevation, to.elevation).units
  every bearing in 0..36_000 {
    if passes(from.bearing, to.bearing, bearing) { height_at(skyline, bearing) + 50 <= lowest }
  }
}

// The second half follows from the first, but a proof only knows that where `angle_to` has run.
spec fn is_raking(exposure: Exposure, position: Position) -> Bool {
  3 <= exposure.angle_to(position) <= 20
    and angle_above_surface(exposure.tilt, exposure.facing, position) > 0.0
}

// Whether the sun is above the surface at any angle as this minute begins and ends, and half a
// degree above all of the skyline that it passes on the way.
pub spec fn is_sunlit(exposure: Exposure, minute: Int) -> Bool {
  opaque
  if not (Int.min_value() <= minute < Int.max_value()) { return false }
  from = sun.at_minute(exposure.latitude, exposure.longitude, minute)
  to = sun.at_minute(exposure.latitude, exposure.longitude, minute + 1)
  is_in_front(exposure, from) and is_in_front(exposure, to) and is_clear(exposure.skyline, from, to)
}

// Like `is_raking`, but for any angle above the surface.
spec fn is_in_front(exposure: Exposure, position: Position) -> Bool {
  exposure.angle_to(position) > 0
    and angle_above_surface(exposure.tilt, exposure.facing, position) > 0.0
}

// Judges a whole minute by its worst part.
pub fn Exposure.light_in(self, minute: Minute) -> Light {
  claim (result == :good) == is_good(self, minute)
  claim result.is_direct == is_sunlit(self, minute)

  from = @sun_at(minute)
  to = @sun_at(minute + 1)
  elevation = min(from.elevation, to.elevation)
  prove passes(from.bearing, to.bearing, from.bearing.units)
  if elevation < 0 { return :night }
  if elevation < @skyline.highest_between(from.bearing, to.bearing) + clearance {
    return :behind_skyline
  }

  (first, last) = (@angle_to(from), @angle_to(to))
  if min(first, last) <= 0 { return :below_surface }
  if min(first, last) < lowest_good_angle { return :too_low }
  if max(first, last) > highest_good_angle { return :too_high }
  :good
}
