// A slow, plain judge of the light, written from README.md and NOTES.md, and random parks to try it
// on. It shares only the sun's position with the program, and mustn't be made to share more.
import random
import ./light { Minute }
import ./park { Location, Name, Park, Settings, Slab }
import ./skyline { Sighting }
import ./sun { Degrees, Position }

// A slab as the model sees it. `heights` has the skyline at each degree, in hundredths.
pub type Judge { location: Location, normal: [F64; 3], heights: List<Int> }

pub fn Judge.new(location: Location, slab: Slab) -> Judge {
  Judge {
    location,
    normal: direction(slab.facing.units, 9000 - slab.tilt.units),
    heights: List.filled_by(360, degree => height_at(slab.skyline, degree)),
  }
}

// East, north and up, from angles in hundredths of a degree.
fn direction(bearing: Int, elevation: Int) -> [F64; 3] {
  (turn, rise) = ((F64(bearing) / 100.0).to_radians(), (F64(elevation) / 100.0).to_radians())
  [rise.cos() * turn.sin(), rise.cos() * turn.cos(), rise.sin()]
}

// Each of the two nearest sightings counts for more the nearer it is.
fn height_at(sightings: [Sighting], degree: Int) -> Int {
  left = sightings.min_by(it => (degree - it.bearing).floor_mod(360)) else return 0
  right = sightings.min_by(it => (it.bearing - degree - 1).floor_mod(360)) else return 0
  to_left = (degree - left.bearing).floor_mod(360)
  to_right = (right.bearing - degree - 1).floor_mod(360) + 1
  (left.height.units * to_right + right.height.units * to_left).ceil_div(to_left + to_right)
}

fn Judge.angle_to(self, position: Position) -> F64 {
  ray = direction(position.bearing.units, position.elevation.units)
  sine = ray[0] * @normal[0] + ray[1] * @normal[1] + ray[2] * @normal[2]
  sine.asin().to_degrees()
}

// Angles count to the nearest hundredth.
pub fn Judge.is_good(self, minute: Minute) -> Bool { @is_lit_from(minute, 2.995, 20.005) }

fn Judge.is_sunlit(self, minute: Minute) -> Bool { @is_lit_from(minute, 0.005, 90.005) }

fn Judge.is_lit_from(self, minute: Minute, least: F64, limit: F64) -> Bool {
  from = sun.position(@location.latitude, @location.longitude, minute * 60)
  if from.elevation < 0 or not (least <= @angle_to(from) < limit) { return false }
  to = sun.position(@location.latitude, @location.longitude, minute * 60 + 60)
  if not (least <= @angle_to(to) < limit) { return false }

  // The sun goes the short way around.
  (a, b) = (from.bearing.units, to.bearing.units)
  (low, high) = (min(a, b), max(a, b))
  (first, last) = if high - low <= 18_000 { (low, high) } else { (high, low + 36_000) }

  // Straight lines are highest at an end of that way, or where two of them meet.
  ceiling = min(from.elevation.units, to.elevation.units) - 50
  @is_under(first, ceiling)
    and @is_under(last, ceiling)
    and every degree in first.ceil_div(100)..last / 100 + 1 { @heights[degree % 360] <= ceiling }
}

// Whether the skyline is no higher than `ceiling` at this bearing. Both are in hundredths.
fn Judge.is_under(self, bearing: Int, ceiling: Int) -> Bool {
  (left, right) = (@heights[bearing / 100 % 360], @heights[(bearing / 100 + 1) % 360])
  (right - left) * (bearing % 100) <= (ceiling - left) * 100
}

// The first run of good minutes from `start` on, if one begins before `end`.
pub fn Judge.first_run(self, start: Minute, end: Minute) -> (Minute, Minute)? {
  for minute in start..end {
    if @is_good(minute) { return (minute, @end_of_run(minute)) }
  }

  none
}

fn Judge.end_of_run(self, start: Minute) -> Minute {
  var end = start
  while @is_good(end) { end += 1 }
  end
}

pub data PlainTour { leave: Minute, slab: Text, arrive: Minute, end: Minute }

// Tries leaving for every slab in every minute. Trails have to be spelled alike.
pub fn plain_tours(park: Park, start: Minute, end: Minute) -> List<PlainTour> {
  var tours = List<PlainTour>()
  for slab in park.slabs {
    if park.closed_trails.has(slab.trail) { continue }
    (judge, walking) = (Judge.new(park.location, slab), plain_walk(slab))
    for leave in start..end {
      arrive = leave + walking
      if every minute in arrive..arrive + 5 { judge.is_good(minute) }
          and (leave == start or not judge.is_good(arrive - 1)) {
        tours.push(PlainTour { leave, slab: slab.name, arrive, end: judge.end_of_run(arrive) })
      }
    }
  }

  tours.sorted_by(tour => (tour.leave, tour.slab[..]))
}

fn plain_walk(slab: Slab) -> Int {
  var walking = 0
  while walking * 60 < slab.walk.sum(leg => Int(leg)) { walking += 1 }
  walking
}

// A whole run of good light. One that's already hours old at midnight is cut short there.
data PlainPeriod { slab: Slab, start: Minute, end: Minute }

fn plain_periods(park: Park, midnight: Minute) -> List<PlainPeriod> {
  var found = List<PlainPeriod>()
  for slab in park.slabs {
    if park.closed_trails.has(slab.trail) { continue }
    judge = Judge.new(park.location, slab)
    var from = midnight - 300
    while judge.first_run(from, midnight + 1440) is some((start, end)) {
      if end > midnight { found.push(PlainPeriod { slab, start, end }) }
      from = end
    }
  }

  found.sorted_by(period => (period.end, period.slab.name[..]))
}

// Whether a tour that leaves in this minute has the light and is within the hours.
fn PlainPeriod.suits(self, settings: Settings, midnight: Minute, leave: Minute) -> Bool {
  arrive = leave + plain_walk(@slab)
  @start <= arrive
    and arrive + settings.stay <= @end
    and leave >= midnight + settings.opens
    and arrive + settings.stay + plain_walk(@slab) <= midnight + settings.closes
}

pub data PlainTrip { leave: Minute, back: Minute, guide: Int, slab: Text }

// The extra tour that would leave in this minute, if it can go.
pub fn plain_extra(
  park: Park,
  slab: Slab,
  guide: Int,
  leave: Minute,
  sent: [PlainTrip],
) -> PlainTrip? {
  (judge, arrive) = (Judge.new(park.location, slab), leave + plain_walk(slab))
  turn_back = arrive + park.settings.stay
  can_go = guide <= park.settings.guides
    and not sent.any(trip => trip.guide == guide and leave < trip.back)
    and not park.closed_trails.has(slab.trail)
    and every minute in arrive..turn_back { judge.is_sunlit(minute) }

  if not can_go { return none }
  PlainTrip { leave, back: turn_back + plain_walk(slab), guide, slab: slab.name }
}

// Whether a tour that was sent counts as this period's, on the day that begins at `midnight`.
fn PlainPeriod.is_served_by(self, park: Park, midnight: Minute, trip: PlainTrip) -> Bool {
  (arrive, turn_back) = (trip.leave + plain_walk(@slab), trip.back - plain_walk(@slab))
  if trip.slab != @slab.name or turn_back <= @start or @end <= arrive { return false }

  // It counts for the day that it leaves, unless its first period starts on a later one.
  judge = Judge.new(park.location, @slab)
  var counted = (judge.first_run(arrive, turn_back) else panic("its stay overlaps this one")).0
  while counted > trip.leave and judge.is_good(counted - 1) { counted -= 1 }
  midnight <= counted < midnight + 1440
}

// Tries each minute and each guide in turn, for a park whose clocks show UTC.
pub fn plain_plan(
  park: Park,
  midnight: Minute,
  now: Minute,
  sent: [PlainTrip] = [],
) -> List<PlainTrip> {
  var trips = List<PlainTrip>(), busy = Set<(Int, Minute)>()
  for trip in sent {
    for at in trip.leave..trip.back { busy.add((trip.guide, at)) }
  }

  for period in plain_periods(park, midnight) {
    if sent.any(trip => period.is_served_by(park, midnight, trip)) { continue }
    for leave in now..midnight + 1440 {
      if not period.suits(park.settings, midnight, leave) { continue }
      back = leave + 2 * plain_walk(period.slab) + park.settings.stay
      guide = [1, 2, 3, 4, 5, 6, 7, 8, 9].first_where(number => {
        number <= park.settings.guides and every at in leave..back { not busy.has((number, at)) }
      }) else continue

      for at in leave..back { busy.add((guide, at)) }
      trips.push(PlainTrip { leave, back, guide, slab: period.slab.name })
      break
    }
  }

  trips.sorted_by(trip => (trip.leave, trip.slab[..]))
}

// Why a slab on an open trail would have no tour that day.
pub fn plain_reason(park: Park, midnight: Minute, slab: Slab) -> Text {
  found = plain_periods(Park { ..park, slabs: [slab] }, midnight)
  if not found.any(period => period.end - period.start >= park.settings.stay) {
    return "too little light"
  }

  for leave in midnight..midnight + 1440 {
    if found.any(period => period.suits(park.settings, midnight, leave)) { return "no guide" }
  }

  "outside hours"
}

// Generated values crowd at the poles and on walls of 90°. These are spread more like real slabs.
pub fn random_slab(edit rng: random.Rng, name: Name, trail: Name) -> Slab {
  tallest = rng.choice([500, 2500, 6000]) else 0
  spacing = rng.choice([2, 20, 120]) else 1
  var sightings = List<Sighting>()
  for bearing in 0..360 {
    if rng.below(spacing) == 0 {
      sightings.push(Sighting { bearing, height: Degrees.units(rng.below(tallest)) })
    }
  }

  Slab {
    name,
    trail,
    tilt: Degrees.units(rng.below(rng.choice([1500, 12_000]) else 1)),
    facing: Degrees.units(rng.below(36_000)),
    skyline: sightings,
    walk: List.filled_by(rng.below(4), _ => rng.below(5400)),
  }
}

// It has three slabs, and the trail of one of them may be closed.
pub fn random_park(edit rng: random.Rng) -> Park {
  Park {
    location: Location {
      name: "Anywhere",
      latitude: rng.float() * 160.0 - 80.0,
      longitude: rng.float() * 360.0 - 180.0,
      time_zone: "UTC",
    },
    slabs: [
      random_slab(edit rng, "Cedar", "Rim"),
      random_slab(edit rng, "Aspen", "Creek"),
      random_slab(edit rng, "Birch", "Rim"),
    ],
    closed_trails: if rng.below(2) == 0 { ["Creek"] } else { [] },
  }
}

// It has more periods than its guides can serve, some of which tie. Its clocks show UTC at any
// longitude, so the light often runs past midnight.
pub fn random_busy_park(edit rng: random.Rng) -> Park {
  park = random_park(edit rng)
  var slabs: List<Slab> = park.slabs
  for name in ["Fir", "Elm", "Oak", "Ash"] {
    like = if rng.chance(0.5) { slabs[rng.below(3)] } else { random_slab(edit rng, "New", "Rim") }
    slabs.push(Slab { ..like, name: Name(name), walk: [rng.below(2) * rng.below(1800)] })
  }

  settings = Settings {
    guides: 1 + rng.below(3),
    opens: rng.below(2) * rng.below(600),
    closes: 1440 - rng.below(2) * rng.below(600),
    stay: 5 + rng.below(rng.choice([30, 236]) else 1),
  }

  Park { ..park, slabs, settings }
}

// From 1900 to 2100.
pub fn random_minute(edit rng: random.Rng) -> Minute { rng.below(105_716_160) - 36_816_480 }
