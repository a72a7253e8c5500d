// All that the rangers enter, the changes that they can make to it, and how it's saved.
import json { Json }
import tzdata
import unicode
import zone { Zone }
import ./light { Exposure, Facing, Tilt }
import ./skyline { Sighting, Sightings, Skyline }
import ./sun { Latitude, Longitude }
import ./trails
import ./walk { Walk }

pub type Name = Text where not it.is_blank(), "can't be blank"
pub type ZoneName = Text where tzdata.load(it) is not none, "isn't a known time zone"

pub data Location { name: Name, latitude: Latitude, longitude: Longitude, time_zone: ZoneName }

pub data Slab {
  name: Name,
  trail: Name,
  tilt: Tilt,
  facing: Facing,
  skyline: Sightings,
  walk: Walk,
}

type Slabs = List<Slab> where has_distinct_names(it), "has two slabs with the same name"

pub data Park { location: Location, slabs: Slabs = [], closed_trails: List<Name> = [] }

pub Park is Json { is_saved = true }
Slab is Json { walk as "walk_seconds" }

// Making a change twice is the same as making it once, so a save that failed can be tried again.
// An edit sets only the fields that its ranger changed, since another may have changed the rest.
pub type Change =
  | relocate(Location)
  | edit_location(before: Location, after: Location)
  | add_slab(Slab)
  | edit_slab(before: Slab, after: Slab)
  | remove_slab(Name)
  | close_trail(Name)
  | reopen_trail(Name)

// For slabs. It's stricter than `trails.is_same`, since a saved park may have slabs that only
// their spacing tells apart.
pub fn is_same_name(a: Str, b: Str) -> Bool { unicode.name_key(a) == unicode.name_key(b) }

fn has_distinct_names(slabs: [Slab]) -> Bool {
  Set.of(slabs.map(slab => unicode.name_key(slab.name))).size == slabs.size
}

pub fn Location.zone(self) -> Zone { tzdata.load(@time_zone) else panic("its type checks that") }

pub fn Park.is_closed(self, trail: Str) -> Bool {
  claim result == any closed in @closed_trails { trails.is_same(closed, trail) }
  claim if any closed in @closed_trails { trails.has_same_words(closed, trail) } { result }

  trails.is_among(@closed_trails, trail)
}

pub fn Park.exposure(self, slab: Slab) -> Exposure {
  claim identical(result.latitude, @location.latitude)
  claim identical(result.longitude, @location.longitude)
  claim result.tilt == slab.tilt and result.facing == slab.facing
  claim skyline.is_drawn_from(result.skyline, slab.skyline)

  Exposure {
    latitude: @location.latitude,
    longitude: @location.longitude,
    tilt: slab.tilt,
    facing: slab.facing,
    skyline: Skyline.new(slab.skyline),
  }
}

// Whether another copy has done something since this change was typed that leaves no place for it.
pub fn Park.clashes_with(self, change: Change) -> Bool {
  match change {
    :add_slab(added) => @slabs.any(slab => is_same_name(slab.name, added.name) and slab != added)
    // The slab is gone, unless this edit was made already and it has its new name.
    :edit_slab(before, after) if @slab_named(before.name) is none =>
      not (@slab_named(after.name) is some(slab) and slab.edited(before, after) == slab)
    :edit_slab(before, after) => @slabs.any(
      slab => is_same_name(slab.name, after.name) and not is_same_name(slab.name, before.name)
    )
    else => false
  }
}

pub fn Park.apply(edit self, change: Change) {
  claim if change is :close_trail(trail) { @closed_trails.has(trail) }
  claim if change is :reopen_trail(trail) { not @is_closed(trail) }

  // Only reopening that very trail undoes a closure.
  claim every closed in old @closed_trails { @closed_trails.has(closed) or reopens(change, closed) }

  claim change is :relocate(_) | :edit_location(_, _) or identical(@location, old @location)

  // A slab is kept as it was entered, until that very slab is edited or deleted.
  claim if change is :add_slab(slab) and not has_name(old @slabs, slab.name) { @slabs.has(slab) }
  claim if change is :edit_slab(before, after) and has_name(old @slabs, before.name) {
    if is_same_name(before.name, after.name) or not has_name(old @slabs, after.name) {
      any slab in @slabs { has_what_was_typed(slab, before, after) }
    }
  }

  claim every slab in old @slabs { @slabs.has(slab) or is_aimed_at(change, slab) }

  // No slab comes back from an old form, and nor does any field that wasn't typed.
  claim every slab in @slabs {
    (old @slabs).has(slab) or is_made_by(change, old @slabs, slab)
  }

  if @clashes_with(change) { return }
  match change {
    :relocate(location) => @location = location
    :edit_location(before, after) => @location = @location.edited(before, after)
    // allow(slow-guard): the names are compared once for each edit.
    :add_slab(slab) => @slabs = without(@slabs, slab.name) + [slab]
    :edit_slab(before, after) => {
      current = @slab_named(before.name) else return

      // allow(slow-guard): as above.
      @slabs = without(@slabs, before.name) + [current.edited(before, after)]
    }
    // allow(slow-guard): as above.
    :remove_slab(name) => @slabs = without(@slabs, name)
    :close_trail(trail) => _ = @closed_trails.push_unique(trail)
    :reopen_trail(trail) => @closed_trails.retain(closed => not trails.is_same(closed, trail))
  }
}

pub data Replay { made: List<Change> = [], refused: List<Change> = [] }

// Makes the changes that led to `shown`, but for those that clash with another copy's.
pub fn Park.catch_up(edit self, shown: Park, changes: [Change]) -> Replay {
  claim every change in changes { result.made.has(change) or result.refused.has(change) }
  claim every closed in old @closed_trails {
    @closed_trails.has(closed) or any change in changes { reopens(change, closed) }
  }

  // A save can fail after it's written, and then its changes mustn't be made again, or two slabs
  // that swapped names would swap back.
  if self == shown { return Replay { made: changes } }

  var replay = Replay {}
  for index, change in changes {
    invariant every done in changes[..index] { replay.made.has(done) or replay.refused.has(done) }

    if @clashes_with(change) or replay.refused.any(earlier => builds_on(change, earlier)) {
      replay.refused.push(change)
    } else {
      @apply(change)
      replay.made.push(change)
    }
  }

  replay
}

// Whether a change was meant for the slab that an earlier one made. If that was refused, the name
// may belong to another copy's slab.
fn builds_on(change: Change, earlier: Change) -> Bool {
  if earlier is :add_slab(made) | :edit_slab(_, made) {
    change is :edit_slab(Slab { name, .. }, _) | :remove_slab(name)
      and is_same_name(name, made.name)
  } else {
    false
  }
}

pub spec fn reopens(change: Change, closed: Str) -> Bool {
  change is :reopen_trail(trail) and trails.is_same(closed, trail)
}

spec fn has_name(slabs: [Slab], name: Str) -> Bool {
  any slab in slabs { is_same_name(slab.name, name) }
}

spec fn is_aimed_at(change: Change, slab: Slab) -> Bool {
  match change {
    :edit_slab(before, _) => is_same_name(slab.name, before.name)
    :remove_slab(name) => is_same_name(slab.name, name)
    else => false
  }
}

spec fn is_made_by(change: Change, earlier: [Slab], slab: Slab) -> Bool {
  match change {
    :add_slab(added) => slab == added
    :edit_slab(before, after) => any current in earlier {
      is_same_name(current.name, before.name) and keeps_the_rest(slab, current, before, after)
    }
    else => false
  }
}

spec fn keeps_the_rest(slab: Slab, current: Slab, before: Slab, after: Slab) -> Bool {
  (slab.name == current.name or after.name != before.name)
    and (slab.trail == current.trail or after.trail != before.trail)
    and (slab.tilt == current.tilt or after.tilt != before.tilt)
    and (slab.facing == current.facing or after.facing != before.facing)
    and (slab.skyline == current.skyline or after.skyline != before.skyline)
    and (slab.walk == current.walk or after.walk != before.walk)
}

spec fn has_what_was_typed(slab: Slab, before: Slab, after: Slab) -> Bool {
  is_same_name(slab.name, after.name)
    and (slab.name == after.name or after.name == before.name)
    and (slab.trail == after.trail or after.trail == before.trail)
    and (slab.tilt == after.tilt or after.tilt == before.tilt)
    and (slab.facing == after.facing or after.facing == before.facing)
    and (slab.skyline == after.skyline or after.skyline == before.skyline)
    and (slab.walk == after.walk or after.walk == before.walk)
}

fn edited_field<T: Equal + Copy>(current: T, before: T, after: T) -> T {
  if after == before { current } else { after }
}

fn Location.edited(self, before: Location, after: Location) -> Location {
  Location {
    name: edited_field(@name, before.name, after.name),
    latitude: edited_field(@latitude, before.latitude, after.latitude),
    longitude: edited_field(@longitude, before.longitude, after.longitude),
    time_zone: edited_field(@time_zone, before.time_zone, after.time_zone),
  }
}

fn Slab.edited(self, before: Slab, after: Slab) -> Slab {
  Slab {
    name: edited_field(@name, before.name, after.name),
    trail: edited_field(@trail, before.trail, after.trail),
    tilt: edited_field(@tilt, before.tilt, after.tilt),
    facing: edited_field(@facing, before.facing, after.facing),
    skyline: edited_field(@skyline, before.skyline, after.skyline),
    walk: edited_field(@walk, before.walk, after.walk),
  }
}

fn Park.slab_named(self, name: Str) -> Slab? {
  @slabs.first_where(slab => is_same_name(slab.name, name))
}

fn without(slabs: [Slab], name: Str) -> List<Slab> {
  slabs.filter(slab => not is_same_name(slab.name, name))
}

pub fn Park.to_json(self) -> Text { json.pretty(json.encode(self)) + "\n" }

// A field that this version doesn't know is refused, because the next save would drop it.
pub fn Park.from_json(bytes: [u8]) -> Park { json.decode_saved<Park>(bytes) }
