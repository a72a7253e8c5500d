// Reads what a ranger types into each field of a form, and writes it back for editing.
import time
import tzdata
import unicode
import ./light { Facing, Tilt }
import ./park { ClockTime, GuideCount, Name, Stay, ZoneName }
import ./skyline { Height, Sighting, Sightings }
import ./sun { Degrees, Latitude, Longitude }
import ./walk { LegSeconds, Walk }

pub table Field | label: Str  | hint: Str {
  park_name     | "Park"      | "The park's name."
  latitude      | "Latitude"  | "Degrees from -90 to 90, as in 38.72, -33.5 or 33.5 S."
  longitude     | "Longitude" | "Degrees from -180 to 180, as in 151.2, -109.73 or 109.73 W."
  time_zone     | "Time zone" | "The park's clocks, as in America/Denver or Europe/Lisbon."
  slab_name     | "Slab"      | "A name that no other slab has."
  trail         | "Trail"     | "The trail that it's on. Slabs on one trail close together."
  tilt          | "Tilt"      | "Degrees from 0 to 180. Level is 0, a wall is 90, and more is an overhang."
  facing        | "Facing"    | "The way that it looks out, from true north: 0 to 360, or N, NE, E and so on."
  skyline       | "Skyline"   | "Bearing:height pairs all around, as in N:5 E:12.5 200:3. Whole bearings, each once, and heights from 0 to 90. Or one height for all, such as 0."
  walk          | "Walk"      | "Each leg from the meeting point, in minutes or minutes:seconds, as in 4:30 12 0:45."
  guides        | "Guides"    | "How many lead tours, from 0 to 9. With 0, the tours aren't planned."
  opens         | "Opens"     | "No tour leaves before this, by the park's clocks, as in 08:00."
  closes        | "Closes"    | "Every tour is back by this, as in 18:00. Midnight is 24:00."
  stay          | "Stay"      | "Whole minutes at the slab, from 5 to 240."
  date          | "Date"      | "A day from 1900 to 2100, as in 2027-06-21."
}

// An open horizon, or a walk with no legs. It has to read back as it was, or an edit would take it
// for something that the ranger had typed.
const nothing = "0"

const compass_points = ["n", "ne", "e", "se", "s", "sw", "w", "nw"]

pub fn read_name(text: Str) -> Name? { Name.of(unicode.trim(text)) }

pub fn read_latitude(text: Str) -> Latitude? { Latitude.of(try signed(text, "n", "s")) }

pub fn read_longitude(text: Str) -> Longitude? { Longitude.of(try signed(text, "e", "w")) }

// A number with either a sign or a letter. With both, it's unclear what was meant.
fn signed(text: Str, positive: Str, negative: Str) -> F64? {
  lower = text.trim().lower_ascii()
  for (letter, sign) in [(positive, 1.0), (negative, -1.0)] {
    if lower.strip_suffix(letter) is some(number) {
      if number.get(0) is some('+' | '-') { return none }
      return sign * try number.trim().to_float()
    }
  }

  lower.to_float()
}

pub fn read_time_zone(text: Str) -> ZoneName? {
  ZoneName.of(try tzdata.names().first_where(name => name.equals_no_case_ascii(text.trim())))
}

pub fn read_tilt(text: Str) -> Tilt? { Tilt.of(try Degrees.read(text.trim())) }

pub fn read_facing(text: Str) -> Facing? {
  if compass_points.find_where(point => point.equals_no_case_ascii(text.trim())) is some(index) {
    return Facing.of(Degrees.units(index * 4500))
  }

  Facing.of(try Degrees.read(text.trim()))
}

// A skyline that's left empty is refused, since forgetting it would send tours into the shade.
pub fn read_skyline(text: Str) -> Sightings? {
  if text.is_blank() { return none }
  if text.trim() == nothing { return [] }
  var sightings = List<Sighting>()
  if Degrees.read(text.trim()) is some(all_around) {
    return Sightings.of([Sighting { bearing: 0, height: try Height.of(all_around) }])
  }

  for word in text.words() {
    (direction, height) = word.cut(':')
    hundredths = (try read_facing(direction)).units
    if hundredths % 100 != 0 { return none }
    sightings.push(Sighting {
      bearing: hundredths / 100 % 360,
      height: try Height.of(try Degrees.read(try height)),
    })
  }

  sightings.sort_by(sighting => sighting.bearing)
  Sightings.of(sightings)
}

// A walk that's left empty is refused, since forgetting it would make every tour late.
pub fn read_walk(text: Str) -> Walk? {
  if text.trim() == nothing { return [] }
  var legs = List<LegSeconds>()
  for word in text.words() {
    (minutes, after_colon) = word.cut(':')
    digits = after_colon else "00"
    seconds = try digits.parse_digits(10)
    if digits.size != 2 or seconds >= 60 { return none }
    whole_minutes = try LegSeconds.of(try Int.checked_mul(try minutes.parse_digits(10), 60))
    legs.push(try LegSeconds.of(whole_minutes + seconds))
  }

  if legs.is_empty() { none } else { legs }
}

pub fn read_guides(text: Str) -> GuideCount? { GuideCount.of(try text.trim().parse_digits(10)) }

pub fn read_stay(text: Str) -> Stay? { Stay.of(try text.trim().parse_digits(10)) }

pub fn read_clock_time(text: Str) -> ClockTime? {
  (before_colon, some(after_colon)) = text.trim().cut(':') else return none
  (hours, minutes) = (try before_colon.parse_digits(10), try after_colon.parse_digits(10))
  if hours > 24 or after_colon.size != 2 or minutes >= 60 { return none }
  ClockTime.of(hours * 60 + minutes)
}

pub fn read_date(text: Str) -> time.Date? { time.Date.parse(text.trim()) }

pub fn write_degrees(angle: Degrees) -> Text { angle.text().without_trailing_zeros() }

pub fn write_clock_time(at: ClockTime) -> Text { "{(at / 60).zero_pad(2)}:{(at % 60).zero_pad(2)}" }

pub fn write_skyline(sightings: [Sighting]) -> Text {
  if sightings.is_empty() { return nothing }
  sightings.map(sighting => "{sighting.bearing}:{write_degrees(sighting.height)}").join(" ")
}

pub fn write_walk(legs: [LegSeconds]) -> Text {
  if legs.is_empty() { return nothing }
  legs.map(leg => "{leg / 60}:{(leg % 60).zero_pad(2)}").join(" ")
}
