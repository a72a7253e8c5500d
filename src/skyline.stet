// The cliffs, hills and trees that hide the sun from a slab.
part proofs/skyline

import ./sun { Bearing, Degrees }

pub type WholeBearing = Int where 0 <= it < 360
pub type FineBearing = Int where 0 <= it < 36_000  // In hundredths of a degree.
pub type Height = Degrees where 0 <= it <= 90

// How high the skyline stands above the level horizon, in one direction.
pub data Sighting { bearing: WholeBearing, height: Height }

// Straight lines join the sightings all the way around. With none, the horizon is open.
pub type Sightings = List<Sighting> where is_clockwise(it), "must be in order of bearing"

fn is_clockwise(sightings: [Sighting]) -> Bool {
  every i in 1..sightings.size { sightings[i - 1].bearing < sightings[i].bearing }
}

// The skyline's height at each whole degree. Sightings are at whole degrees too, so it's straight
// from each of these to the next.
pub data Skyline { heights: [Height; 360] }

// The height of the straight line between the sightings on each side of this bearing, in hundredths
// of a degree and rounded up.
pub spec fn sighted_height(sightings: [Sighting], degree: Int) -> Int {
  opaque
  if sightings.is_empty() { return 0 }
  (first, last) = (sightings[0], sightings[sightings.size - 1])
  across_north = first.bearing + 360 - last.bearing
  match sightings.find_where(sighting => sighting.bearing > degree) {
    none => on_line(last.height.units, first.height.units, across_north, degree - last.bearing)
    some(0) =>
      on_line(last.height.units, first.height.units, across_north, degree + 360 - last.bearing)
    some(next) => {
      (from, to) = (sightings[next - 1], sightings[next])
      on_line(from.height.units, to.height.units, to.bearing - from.bearing, degree - from.bearing)
    }
  }
}

pub spec fn on_line(from: Int, to: Int, length: Int, along: Int) -> Int {
  if length <= 0 { return 0 }
  (from * (length - along) + to * along).ceil_div(length)
}

pub spec fn is_drawn_from(skyline: Skyline, sightings: [Sighting]) -> Bool {
  every degree in 0..360 {
    skyline.heights[degree].units == sighted_height(sightings, degree)
  }
}

pub fn Skyline.new(sightings: Sightings) -> Skyline {
  claim is_drawn_from(result, sightings)

  var heights: [Height; 360] = [0; 360]
  for index, from in sightings {
    invariant if sightings.is_empty() {
      heights.all(height => height == 0)
    } else {
      is_drawn_up_to(heights, sightings, bearing_of(sightings, index))
    }

    to = sightings[(index + 1) % sightings.size]
    span = (to.bearing - from.bearing - 1).floor_mod(360) + 1
    for step in 0..span {
      invariant is_drawn_up_to(heights, sightings, from.bearing + step)

      // Rounding up errs toward hiding the sun.
      units = (from.height.units * (span - step) + to.height.units * step).ceil_div(span)
      proof follows_line(sightings, index, span, step)
      heights[(from.bearing + step) % 360] = Degrees.units(units)
    }
  }

  Skyline { heights }
}

// The lowest point within this many degrees either side of a bearing.
pub fn Skyline.lowest_near(self, bearing: Bearing, reach: WholeBearing) -> Height {
  center = bearing.units / 100
  var lowest: Height = 90
  for degree in center - reach..=center + reach + 1 {
    lowest = min(lowest, @heights[degree.floor_mod(360)])
  }

  lowest
}

// The height of the straight line between the whole degrees on each side of a bearing.
pub spec fn height_at(skyline: Skyline, bearing: FineBearing) -> Int {
  (left, right) = (skyline.heights[bearing / 100], skyline.heights[(bearing / 100 + 1) % 360])
  on_line(left.units, right.units, 100, bearing % 100)
}

// Whether a sun that moves between these bearings, the short way around, is ever at `bearing`.
pub spec fn passes(from: Bearing, to: Bearing, bearing: FineBearing) -> Bool {
  (low, high) = (min(from.units, to.units), max(from.units, to.units))
  if high - low <= 18_000 { low <= bearing <= high } else { bearing <= low or high <= bearing }
}

// The highest that the skyline gets on the sun's way from one bearing to another. A spire can hide
// the sun for less than a minute, so looking at the two ends isn't enough.
pub fn Skyline.highest_between(self, from: Bearing, to: Bearing) -> Height {
  claim every bearing in 0..36_000 {
    if passes(from, to, bearing) { height_at(self, bearing) <= result.units }
  }

  claim any bearing in 0..36_000 {
    passes(from, to, bearing) and height_at(self, bearing) == result.units
  }

  (low, high) = (min(from.units, to.units), max(from.units, to.units))
  if high - low <= 18_000 { return @highest_of(low, high) }
  max(@highest_of(0, low), @highest_of(high, 35_999))
}

fn Skyline.highest_of(self, first: FineBearing, last: FineBearing) -> Height {
  require first <= last

  claim every bearing in first..=last { height_at(self, bearing) <= result.units }
  claim any bearing in first..=last { height_at(self, bearing) == result.units }

  var highest = @height(last)
  for bearing in first..last { highest = max(highest, @height(bearing)) }
  highest
}

fn Skyline.height(self, bearing: FineBearing) -> Height {
  claim result.units == height_at(self, bearing)

  (degree, along) = (bearing / 100, bearing % 100)
  (left, right) = (@heights[degree].units, @heights[(degree + 1) % 360].units)
  Degrees.units((left * (100 - along) + right * along).ceil_div(100))
}
