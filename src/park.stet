// All that the rangers enter, as it's saved.
part changes, change_rules, clashes, park_json

import json { Json }
import tzdata
import unicode
import zone { Zone }
import ./light { Exposure, Facing, Tilt }
import ./roster { Label, Roster, SentTour }
import ./skyline { Sighting, Sightings, Skyline }
import ./sun { Latitude, Longitude }
import ./trails
import ./walk { Walk }

pub type Name = Text where not it.is_blank(), "can't be blank"
pub type ZoneName = Text where tzdata.load(it) is not none, "isn't a known time zone"

pub data Location { name: Name, latitude: Latitude, longitude: Longitude, time_zone: ZoneName }

pub data Slab {
  name: Name,
  trail: Name,
  tilt: Tilt,
  facing: Facing,
  skyline: Sightings,
  walk: Walk,
  // Tells this slab from others that have had its name. It gets one when it's added or renamed, so
  // a slab without one has had its name ever since it was written by hand or by an older version.
  id: Text? = none,
}

type Slabs = List<Slab> where has_distinct_names(it), "has two slabs with the same name"

pub type GuideCount = Int where 0 <= it <= 9
pub type Guide = Int where 1 <= it <= 9
pub type ClockTime = Int where 0 <= it <= 24 * 60  // What the park's clocks show, in minutes.
pub type Stay = Int where 5 <= it <= 240           // Minutes at the slab.

// What the day plan is made from. With no guides, there's no plan.
pub data Settings {
  guides: GuideCount = 0,
  opens: ClockTime = 8 * 60,
  closes: ClockTime = 18 * 60,
  stay: Stay = 15,
} where opens < closes, "has to open before it closes"

pub data Park {
  location: Location,
  slabs: Slabs = [],
  closed_trails: List<Name> = [],
  settings: Settings = Settings {},
  sent: Roster = Roster.new(),
}

pub Park is Json { is_saved = true }
Slab is Json { walk as "walk_seconds" }

Settings is Json {
  opens as "opens_minute", closes as "closes_minute", stay as "stay_minutes"
}

// For slabs. It's stricter than `trails.is_same`, since a saved park may have slabs that only
// their spacing tells apart.
pub fn is_same_name(a: Str, b: Str) -> Bool { unicode.name_key(a) == unicode.name_key(b) }

fn has_distinct_names(slabs: [Slab]) -> Bool {
  Set.of(slabs.map(slab => unicode.name_key(slab.name))).size == slabs.size
}

// It's the same in every copy, and stays the same when the slab is renamed.
pub fn Slab.identity(self) -> Text { @id else unicode.name_key(@name) }

pub fn Slab.label(self) -> Label { Label { name: @name, trail: @trail } }

// Whether this one of `slabs` is the one that a ranger chose, and hasn't been renamed since. If the
// chosen slab's id was taken out of the file by hand, there's only the name to go by.
pub fn Slab.is_still(self, chosen: Slab, slabs: [Slab]) -> Bool {
  claim result == is_chosen(slabs, chosen, self)

  if not is_same_name(@name, chosen.name) { return false }
  identity = chosen.identity()
  @identity() == identity or (@id is none and not slabs.any(slab => slab.id == identity))
}

pub fn Location.zone(self) -> Zone { tzdata.load(@time_zone) else panic("its type checks that") }

pub fn Park.is_closed(self, trail: Str) -> Bool {
  claim result == any closed in @closed_trails { trails.is_same(closed, trail) }
  claim if any closed in @closed_trails { trails.has_same_words(closed, trail) } { result }

  trails.is_among(@closed_trails, trail)
}

pub fn Park.exposure(self, slab: Slab) -> Exposure {
  claim identical(result.latitude, @location.latitude)
  claim identical(result.longitude, @location.longitude)
  claim result.tilt == slab.tilt and result.facing == slab.facing
  claim skyline.is_drawn_from(result.skyline, slab.skyline)

  Exposure {
    latitude: @location.latitude,
    longitude: @location.longitude,
    tilt: slab.tilt,
    facing: slab.facing,
    skyline: Skyline.new(slab.skyline),
  }
}

// The position of the slab that had this identity and name, whatever it's called now. If its id was
// taken out of the file by hand, there's only the name to go by.
fn Park.position_of(self, identity: Str, name: Str) -> Size? {
  @slabs.find_where(slab => slab.identity() == identity)
    else @slabs.find_where(slab => slab.id is none and is_same_name(slab.name, name))
}

// A slab that was chosen earlier, as it is now, unless it's been deleted.
pub fn Park.present(self, chosen: Slab) -> Slab? {
  @slabs[try @position_of(chosen.identity(), chosen.name)]
}

// The position of the slab that a tour was sent to.
pub fn Park.destination(self, tour: SentTour) -> Size? {
  @position_of(tour.slab_identity, tour.slab_name)
}

// That slab's name and trail now, or else the last that it's known to have had.
pub fn Park.label_of(self, tour: SentTour) -> Label {
  if @destination(tour) is some(index) { @slabs[index].label() } else { tour.label() }
}

// Gives this label to the tours that were sent to a slab, which they find as `position_of` does.
fn relabel_tours(edit sent: Roster, slab: Slab, label: Label) {
  identity = slab.identity()
  sent.relabel(tour => {
    is_named = slab.id is none and is_same_name(slab.name, tour.slab_name)
    if tour.slab_identity == identity or is_named { label } else { none }
  })
}

// If the slab's trail was edited after the tour left, either name may be the one that's closed.
pub fn Park.closed_trail_of(self, tour: SentTour) -> Name? {
  if @is_closed(tour.trail) { return tour.trail }
  present = @label_of(tour).trail
  if @is_closed(present) { present } else { none }
}

fn Park.find(self, chosen: Slab) -> Slab? {
  @slabs.first_where(slab => slab.is_still(chosen, @slabs))
}

fn without(slabs: [Slab], chosen: Slab) -> List<Slab> {
  slabs.filter(slab => not slab.is_still(chosen, slabs))
}
