// All that the rangers enter, as it's saved.
part changes, change_rules, clashes, identity, park_json

import json { Json }
import tzdata
import unicode
import zone { Zone }
import ./light { Exposure, Facing, Tilt }
import ./roster { Label, Roster, SentTour }
import ./skyline { Sighting, Sightings, Skyline }
import ./sun { Latitude, Longitude }
import ./tour_labels
import ./trails
import ./walk { Walk }

pub type Name = Text where not it.is_blank(), "can't be blank"
pub type ZoneName = Text where tzdata.load(it) is not none, "isn't a known time zone"

pub data Location { name: Name, latitude: Latitude, longitude: Longitude, time_zone: ZoneName }

pub data Slab {
  name: Name,
  trail: Name,
  tilt: Tilt,
  facing: Facing,
  skyline: Sightings,
  walk: Walk,
  // Tells this slab from others that have had its name. It gets one when it's added or renamed, so
  // a slab without one has had its name ever since it was written by hand or by an older version.
  id: Text? = none,
}

type Slabs = List<Slab> where has_distinct_names(it), "has two slabs with the same name"

pub type GuideCount = Int where 0 <= it <= 9
pub type Guide = Int where 1 <= it <= 9
pub type ClockTime = Int where 0 <= it <= 24 * 60  // What the park's clocks show, in minutes.
pub type Stay = Int where 5 <= it <= 240           // Minutes at the slab.

// What the day plan is made from. With no guides, there's no plan.
pub data Settings {
  guides: GuideCount = 0,
  opens: ClockTime = 8 * 60,
  closes: ClockTime = 18 * 60,
  stay: Stay = 15,
} where opens < closes, "has to open before it closes"

pub data Park {
  location: Location,
  slabs: Slabs = [],
  closed_trails: List<Name> = [],
  settings: Settings = Settings {},
  sent: Roster = Roster.new(),
}

pub Park is Json { is_saved = true }
Slab is Json { walk as "walk_seconds" }

Settings is Json {
  opens as "opens_minute", closes as "closes_minute", stay as "stay_minutes"
}

// For slabs. It's stricter than `trails.is_same`, since a saved park may have slabs that only
// their spacing tells apart.
pub fn is_same_name(a: Str, b: Str) -> Bool { unicode.name_key(a) == unicode.name_key(b) }

fn has_distinct_names(slabs: [Slab]) -> Bool {
  Set.of(slabs.map(slab => unicode.name_key(slab.name))).size == slabs.size
}

pub fn Slab.label(self) -> Label { Label { name: @name, trail: @trail } }

pub fn Location.zone(self) -> Zone { tzdata.load(@time_zone) else panic("its type checks that") }

pub fn Park.is_closed(self, trail: Str) -> Bool {
  claim result == any closed in @closed_trails { trails.is_same(closed, trail) }
  claim if any closed in @closed_trails { trails.has_same_words(closed, trail) } { result }

  trails.is_among(@closed_trails, trail)
}

pub fn Park.exposure(self, slab: Slab) -> Exposure {
  claim identical(result.latitude, @location.latitude)
  claim identical(result.longitude, @location.longitude)
  claim result.tilt == slab.tilt and result.facing == slab.facing
  claim skyline.is_drawn_from(result.skyline, slab.skyline)

  Exposure {
    latitude: @location.latitude,
    longitude: @location.longitude,
    tilt: slab.tilt,
    facing: slab.facing,
    skyline: Skyline.new(slab.skyline),
  }
}

// The name and trail of a tour's slab now, or else the last that it's known to have had.
// tour_labels.stet says how that's kept up.
pub fn Park.label_of(self, tour: SentTour) -> Label {
  @find_even_if_renamed(tour.slab())?.label() else tour.label()
}

// If the slab's trail was edited after the tour left, either name may be the one that's closed.
pub fn Park.closed_trail_of(self, tour: SentTour) -> Name? {
  if @is_closed(tour.trail) { return tour.trail }
  present = @label_of(tour).trail
  if @is_closed(present) { present } else { none }
}
