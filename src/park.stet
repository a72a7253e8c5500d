// All that the rangers enter, the changes that they can make to it, and how it's saved.
import json { Json }
import tzdata
import unicode
import zone { Zone }
import ./light { Exposure, Facing, Tilt }
import ./skyline { Sighting, Sightings, Skyline }
import ./sun { Latitude, Longitude }
import ./trails
import ./walk { Walk }

pub type Name = Text where not it.is_blank(), "can't be blank"
pub type ZoneName = Text where tzdata.load(it) is not none, "isn't a known time zone"

pub data Location { name: Name, latitude: Latitude, longitude: Longitude, time_zone: ZoneName }

pub data Slab {
  name: Name,
  trail: Name,
  tilt: Tilt,
  facing: Facing,
  skyline: Sightings,
  walk: Walk,
}

type Slabs = List<Slab> where has_distinct_names(it), "has two slabs with the same name"

pub data Park { location: Location, slabs: Slabs = [], closed_trails: List<Name> = [] }

pub Park is Json { is_saved = true }
Slab is Json { walk as "walk_seconds" }

// Making a change twice is the same as making it once, so a save that failed can be tried again.
pub type Change =
  | relocate(Location)
  | put_slab(old_name: Name, slab: Slab)  // A new slab's old name is its own.
  | remove_slab(Name)
  | close_trail(Name)
  | reopen_trail(Name)

// For slabs. It's stricter than `trails.is_same`, since a saved park may have slabs that only
// their spacing tells apart.
pub fn is_same_name(a: Str, b: Str) -> Bool { unicode.name_key(a) == unicode.name_key(b) }

fn has_distinct_names(slabs: [Slab]) -> Bool {
  Set.of(slabs.map(slab => unicode.name_key(slab.name))).size == slabs.size
}

pub fn Location.zone(self) -> Zone { tzdata.load(@time_zone) else panic("its type checks that") }

pub fn Park.is_closed(self, trail: Str) -> Bool {
  claim result == any closed in @closed_trails { trails.is_same(closed, trail) }
  claim if any closed in @closed_trails { trails.has_same_words(closed, trail) } { result }

  trails.is_among(@closed_trails, trail)
}

pub fn Park.exposure(self, slab: Slab) -> Exposure {
  claim identical(result.latitude, @location.latitude)
  claim identical(result.longitude, @location.longitude)
  claim result.tilt == slab.tilt and result.facing == slab.facing
  claim skyline.is_drawn_from(result.skyline, slab.skyline)

  Exposure {
    latitude: @location.latitude,
    longitude: @location.longitude,
    tilt: slab.tilt,
    facing: slab.facing,
    skyline: Skyline.new(slab.skyline),
  }
}

pub fn Park.apply(edit self, change: Change) {
  claim if change is :close_trail(trail) { @closed_trails.has(trail) }
  claim if change is :reopen_trail(trail) { not @is_closed(trail) }

  // Only reopening that very trail undoes a closure.
  claim every closed in old @closed_trails {
    @closed_trails.has(closed) or (change is :reopen_trail(trail) and trails.is_same(closed, trail))
  }

  // A slab is kept as it was entered, until a change names it.
  claim if change is :put_slab(_, slab) { @slabs.has(slab) }
  claim every slab in old @slabs { @slabs.has(slab) or is_named_by(change, slab) }

  match change {
    :relocate(location) => @location = location
    // allow(slow-guard): the names are compared once for each edit.
    :put_slab(old_name, slab) => @slabs = without(without(@slabs, old_name), slab.name) + [slab]
    // allow(slow-guard): as above.
    :remove_slab(name) => @slabs = without(@slabs, name)
    :close_trail(trail) => _ = @closed_trails.push_unique(trail)
    :reopen_trail(trail) => @closed_trails.retain(closed => not trails.is_same(closed, trail))
  }
}

spec fn is_named_by(change: Change, slab: Slab) -> Bool {
  match change {
    :put_slab(old_name, put) =>
      is_same_name(slab.name, old_name) or is_same_name(slab.name, put.name)
    :remove_slab(name) => is_same_name(slab.name, name)
    else => false
  }
}

fn without(slabs: [Slab], name: Str) -> List<Slab> {
  slabs.filter(slab => not is_same_name(slab.name, name))
}

pub fn Park.to_json(self) -> Text { json.pretty(json.encode(self)) + "\n" }

// A field that this version doesn't know is refused, because the next save would drop it.
pub fn Park.from_json(bytes: [u8]) -> Park { json.decode_saved<Park>(bytes) }
