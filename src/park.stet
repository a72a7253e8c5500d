// All that the rangers enter, the changes that they can make to it, and how it's saved.
import json { Json }
import tzdata
import unicode
import zone { Zone }
import ./light { Exposure, Facing, Tilt }
import ./roster { Label, Roster, SentTour }
import ./skyline { Sighting, Sightings, Skyline }
import ./sun { Latitude, Longitude }
import ./trails
import ./walk { Walk }

pub type Name = Text where not it.is_blank(), "can't be blank"
pub type ZoneName = Text where tzdata.load(it) is not none, "isn't a known time zone"

pub data Location { name: Name, latitude: Latitude, longitude: Longitude, time_zone: ZoneName }

pub data Slab {
  name: Name,
  trail: Name,
  tilt: Tilt,
  facing: Facing,
  skyline: Sightings,
  walk: Walk,
  // Tells this slab from others that have had its name. It gets one when it's added or renamed, so
  // a slab without one has had its name ever since it was written by hand or by an older version.
  id: Text? = none,
}

type Slabs = List<Slab> where has_distinct_names(it), "has two slabs with the same name"

pub type GuideCount = Int where 0 <= it <= 9
pub type Guide = Int where 1 <= it <= 9
pub type ClockTime = Int where 0 <= it <= 24 * 60  // What the park's clocks show, in minutes.
pub type Stay = Int where 5 <= it <= 240           // Minutes at the slab.

// What the day plan is made from. With no guides, there's no plan.
pub data Settings {
  guides: GuideCount = 0,
  opens: ClockTime = 8 * 60,
  closes: ClockTime = 18 * 60,
  stay: Stay = 15,
} where opens < closes, "has to open before it closes"

pub data Park {
  location: Location,
  slabs: Slabs = [],
  closed_trails: List<Name> = [],
  settings: Settings = Settings {},
  sent: Roster = Roster.new(),
}

pub Park is Json { is_saved = true }
Slab is Json { walk as "walk_seconds" }

Settings is Json {
  opens as "opens_minute", closes as "closes_minute", stay as "stay_minutes"
}

// Making a change twice is the same as making it once, so a save that failed can be tried again.
// An edit sets only the fields that its ranger changed, since another may have changed the rest.
pub type Change =
  // A new park's. If there's a file by the time that it's saved, this can only agree with that.
  | locate(Location)
  | edit_location(before: Location, after: Location)
  | edit_settings(before: Settings, after: Settings)
  | add_slab(Slab)
  | edit_slab(before: Slab, after: Slab, choice: Choice)
  | remove_slab(Slab)
  | close_trail(Name)
  | reopen_trail(Name)
  // Takes back a closure that was made earlier in the same save, and leaves any that the file has.
  | withdraw_closure(Name)
  | send(SentTour)
  | cancel(SentTour)
  // Stands for a change that's in the file, but perhaps not on the disk, as its save failed.
  | save_again

// What the ranger answered, if an edit takes a slab from a closed trail to an open one.
pub type Choice = not_asked | close_new_trail | leave_open(old_trail: Name)

pub type Clash = over_slab | over_closure | over_hours | over_guide | over_location
pub data Refused { change: Change, clash: Clash }

// For slabs. It's stricter than `trails.is_same`, since a saved park may have slabs that only
// their spacing tells apart.
pub fn is_same_name(a: Str, b: Str) -> Bool { unicode.name_key(a) == unicode.name_key(b) }

fn has_distinct_names(slabs: [Slab]) -> Bool {
  Set.of(slabs.map(slab => unicode.name_key(slab.name))).size == slabs.size
}

// It's the same in every copy, and stays the same when the slab is renamed.
pub fn Slab.identity(self) -> Text { @id else unicode.name_key(@name) }

pub fn Slab.label(self) -> Label { Label { name: @name, trail: @trail } }

// Whether this one of `slabs` is the one that a ranger chose, and hasn't been renamed since. If the
// chosen slab's id was taken out of the file by hand, there's only the name to go by.
pub fn Slab.is_still(self, chosen: Slab, slabs: [Slab]) -> Bool {
  claim result == is_chosen(slabs, chosen, self)

  if not is_same_name(@name, chosen.name) { return false }
  identity = chosen.identity()
  @identity() == identity or (@id is none and not slabs.any(slab => slab.id == identity))
}

pub fn Location.zone(self) -> Zone { tzdata.load(@time_zone) else panic("its type checks that") }

pub fn Park.is_closed(self, trail: Str) -> Bool {
  claim result == any closed in @closed_trails { trails.is_same(closed, trail) }
  claim if any closed in @closed_trails { trails.has_same_words(closed, trail) } { result }

  trails.is_among(@closed_trails, trail)
}

pub fn Park.exposure(self, slab: Slab) -> Exposure {
  claim identical(result.latitude, @location.latitude)
  claim identical(result.longitude, @location.longitude)
  claim result.tilt == slab.tilt and result.facing == slab.facing
  claim skyline.is_drawn_from(result.skyline, slab.skyline)

  Exposure {
    latitude: @location.latitude,
    longitude: @location.longitude,
    tilt: slab.tilt,
    facing: slab.facing,
    skyline: Skyline.new(slab.skyline),
  }
}

// The position of the slab that had this identity and name, whatever it's called now. If its id was
// taken out of the file by hand, there's only the name to go by.
fn Park.position_of(self, identity: Str, name: Str) -> Size? {
  @slabs.find_where(slab => slab.identity() == identity)
    else @slabs.find_where(slab => slab.id is none and is_same_name(slab.name, name))
}

// A slab that was chosen earlier, as it is now, unless it's been deleted.
pub fn Park.present(self, chosen: Slab) -> Slab? {
  @slabs[try @position_of(chosen.identity(), chosen.name)]
}

// The position of the slab that a tour was sent to.
pub fn Park.destination(self, tour: SentTour) -> Size? {
  @position_of(tour.slab_identity, tour.slab_name)
}

// That slab's name and trail now, or else the last that it's known to have had.
pub fn Park.label_of(self, tour: SentTour) -> Label {
  if @destination(tour) is some(index) { @slabs[index].label() } else { tour.label() }
}

// Gives this label to the tours that were sent to a slab, which they find as `position_of` does.
fn relabel_tours(edit sent: Roster, slab: Slab, label: Label) {
  identity = slab.identity()
  sent.relabel(tour => {
    is_named = slab.id is none and is_same_name(slab.name, tour.slab_name)
    if tour.slab_identity == identity or is_named { label } else { none }
  })
}

// If the slab's trail was edited after the tour left, either name may be the one that's closed.
pub fn Park.closed_trail_of(self, tour: SentTour) -> Name? {
  if @is_closed(tour.trail) { return tour.trail }
  present = @label_of(tour).trail
  if @is_closed(present) { present } else { none }
}

// The closed trail that this edit would take its slab off, if the new one is open.
pub fn Park.closed_trail_left(self, before: Slab, after: Slab) -> Name? {
  if after.trail == before.trail or @is_closed(after.trail) { return none }
  current = try @find(before)
  if @is_closed(current.trail) { current.trail } else { none }
}

// Whether another copy has done something since this change was typed that leaves no place for it.
// `refused` are this copy's earlier changes that were undone.
pub fn Park.clash_with(self, change: Change, refused: [Refused]) -> Clash? {
  if change is :edit_settings(before, after) and @settings.edited(before, after) is none {
    return :over_hours
  }

  if @clashes_over_location(change, refused) { return :over_location }
  if change is :send(tour) and @sent.clashes_with(tour) { return :over_guide }
  if @clashes_over_slab(change) or @goes_by_doubtful_name(change, refused) { return :over_slab }
  if @lifts_closure_unasked(change) { :over_closure } else { none }
}

fn Park.clashes_over_location(self, change: Change, refused: [Refused]) -> Bool {
  match change {
    :locate(entered) => entered != @location
    // Its form was opened on a new park's location, before the file appeared with another.
    :edit_location(before, _) =>
      before != @location and refused.any(earlier => earlier.change == :locate(before))
    else => false
  }
}

fn Park.lifts_closure_unasked(self, change: Change) -> Bool {
  :edit_slab(before, after, choice) = change else return false
  trail = @closed_trail_left(before, after) else return false
  match choice {
    :not_asked => true
    :close_new_trail => false
    :leave_open(old_trail) => not trails.is_same(trail, old_trail)
  }
}

fn Park.clashes_over_slab(self, change: Change) -> Bool {
  match change {
    :add_slab(added) => @slabs.any(slab => {
      slab != added and (is_same_name(slab.name, added.name) or slab.identity() == added.identity())
    })
    // The slab is renamed or gone, unless this edit was made already and it has its new name.
    :edit_slab(before, after, _) if @find(before) is none => not @slabs.any(slab => {
      slab.identity() == before.identity()
        and is_same_name(slab.name, after.name)
        and slab.edited(before, after) == slab
    })
    :edit_slab(before, after, _) => @slabs.any(
      slab => is_same_name(slab.name, after.name) and not is_same_name(slab.name, before.name)
    )
    :remove_slab(chosen) =>
      @find(chosen) is none and @slabs.any(slab => slab.identity() == chosen.identity())
    else => false
  }
}

// A name that a refused change gave or freed wasn't what the board showed, so a later change can't
// go by that name alone.
fn Park.goes_by_doubtful_name(self, change: Change, refused: [Refused]) -> Bool {
  change is :edit_slab(chosen, _, _) | :remove_slab(chosen)
    and @find(chosen) is some(found)
    and found.identity() != chosen.identity()
    and refused.any(earlier => involves(earlier.change, chosen.name))
}

fn involves(change: Change, name: Str) -> Bool {
  match change {
    :add_slab(slab) | :remove_slab(slab) => is_same_name(slab.name, name)
    :edit_slab(before, after, _) =>
      is_same_name(before.name, name) or is_same_name(after.name, name)
    else => false
  }
}

pub fn Park.apply(edit self, change: Change) {
  claim if change is :close_trail(trail) { @closed_trails.has(trail) }
  claim if change is :reopen_trail(trail) { not @is_closed(trail) }

  // Only reopening that very trail undoes a closure.
  claim every closed in old @closed_trails { @closed_trails.has(closed) or reopens(change, closed) }

  // An edit closes its new trail only if the ranger chose that.
  claim every closed in @closed_trails {
    (old @closed_trails).has(closed) or closes(change, closed)
  }

  // A park that has a location keeps it, unless a ranger edits that.
  claim change is :edit_location(_, _) or identical(@location, old @location)
  claim change is :edit_settings(_, _) or @settings == old @settings

  // A sent tour keeps its guide and times, until it's canceled or two days old.
  claim every tour in old @sent.tours { @sent.has(tour) or ends(change, tour) }
  claim if change is :send(tour) { @sent.has(tour) or (old @sent).clashes_with(tour) }
  claim if change is :cancel(tour) { not @sent.has(tour) }

  // A slab is kept as it was entered, until that very slab is edited or deleted.
  claim if change is :add_slab(slab) and is_new(old @slabs, slab) { @slabs.has(slab) }
  claim if change is :edit_slab(before, after, choice) and has_chosen(old @slabs, before) {
    if is_same_name(before.name, after.name) or not has_name(old @slabs, after.name) {
      if needs_no_answer(old self, before, after, choice) {
        any slab in @slabs { has_what_was_typed(slab, before, after) }
      }
    }
  }

  claim every slab in old @slabs { @slabs.has(slab) or is_aimed_at(change, old @slabs, slab) }

  // A deletion that's aimed at a slab does delete it.
  claim if change is :remove_slab(chosen) {
    every slab in @slabs { not is_chosen(old @slabs, chosen, slab) }
  }

  // No slab comes back from an old form, and nor does any field that wasn't typed.
  claim every slab in @slabs {
    (old @slabs).has(slab) or is_made_by(change, old @slabs, slab)
  }

  // Whatever the change, a closed slab stays closed, unless a trail is reopened or the ranger was
  // asked about leaving its trail and chose that. One that's added had no trail before.
  claim every slab in @slabs {
    if change is not :add_slab(_) | :reopen_trail(_) and was_kept_closed(old self, change, slab) {
      // Either is closed now, as no closure is undone.
      (old self).is_closed(slab.trail) or @closed_trails.has(slab.trail)
    }
  }

  if @clashes_over_slab(change) or @lifts_closure_unasked(change) { return }
  match change {
    :edit_location(before, after) => @location = @location.edited(before, after)
    :edit_settings(before, after) => @settings = @settings.edited(before, after) else return
    // allow(slow-guard): the names are compared once for each edit.
    :add_slab(slab) => @slabs = without(@slabs, slab) + [slab]
    :edit_slab(before, after, choice) => {
      if choice is :close_new_trail { _ = @closed_trails.push_unique(after.trail) }
      current = @find(before) else return
      edited = current.edited(before, after)
      relabel_tours(edit @sent, current, edited.label())

      // allow(slow-guard): as above.
      @slabs = without(@slabs, before) + [edited]
    }
    :remove_slab(chosen) => {
      if @find(chosen) is some(deleted) { relabel_tours(edit @sent, deleted, deleted.label()) }

      // allow(slow-guard): as above.
      @slabs = without(@slabs, chosen)
    }
    :close_trail(trail) => _ = @closed_trails.push_unique(trail)
    :reopen_trail(trail) => @closed_trails.retain(closed => not trails.is_same(closed, trail))
    :withdraw_closure(_) => {}  // Only `catch_up` knows which closures came from the file.
    :send(tour) => @sent.send(tour.with_label(@label_of(tour)))
    :cancel(tour) => @sent.cancel(tour)
    :locate(_) | :save_again => {}
  }
}

pub data Replay { made: List<Change> = [], refused: List<Refused> = [] }

// Makes the changes that led to `shown`, but for those that clash with another copy's.
pub fn Park.catch_up(edit self, shown: Park, changes: [Change]) -> Replay {
  claim every change in changes { result.made.has(change) or is_listed(result.refused, change) }
  claim every closed in old @closed_trails {
    @closed_trails.has(closed) or any change in changes { reopens(change, closed) }
  }

  // A save can fail after it's written, and then its changes mustn't be made again, or two slabs
  // that swapped names would swap back.
  if self == shown { return Replay { made: changes } }

  in_file = copy @closed_trails
  var replay = Replay {}
  for index, change in changes {
    invariant every done in changes[..index] {
      replay.made.has(done) or is_listed(replay.refused, done)
    }

    if @clash_with(change, replay.refused) is some(clash) {
      replay.refused.push(Refused { change, clash })
      continue
    }

    @apply(change)
    if change is :withdraw_closure(trail) {
      @closed_trails.retain(closed => in_file.has(closed) or not trails.is_same(closed, trail))
    }

    replay.made.push(change)
  }

  replay
}

pub spec fn reopens(change: Change, closed: Str) -> Bool {
  change is :reopen_trail(trail) and trails.is_same(closed, trail)
}

spec fn ends(change: Change, tour: SentTour) -> Bool {
  match change {
    :cancel(canceled) => tour.is_same(canceled)
    :send(later) => later.guide == tour.guide and later.leave - tour.back >= 2 * 24 * 60
    else => false
  }
}

spec fn closes(change: Change, closed: Str) -> Bool {
  change is :close_trail(trail) | :edit_slab(_, Slab { trail, .. }, :close_new_trail)
    and trail == closed
}

pub spec fn is_listed(refused: [Refused], change: Change) -> Bool {
  any listed in refused { listed.change == change }
}

spec fn has_name(slabs: [Slab], name: Str) -> Bool {
  any slab in slabs { is_same_name(slab.name, name) }
}

spec fn is_new(slabs: [Slab], added: Slab) -> Bool {
  not has_name(slabs, added.name) and every slab in slabs { slab.identity() != added.identity() }
}

// The name alone is enough only if this slab has no id, and no other has the chosen one's.
spec fn is_chosen(slabs: [Slab], chosen: Slab, slab: Slab) -> Bool {
  is_same_name(slab.name, chosen.name)
    and if slab.identity() != chosen.identity() {
      slab.id is none and every other in slabs { other.id != chosen.identity() }
    }
}

spec fn has_chosen(slabs: [Slab], chosen: Slab) -> Bool {
  any slab in slabs { is_chosen(slabs, chosen, slab) }
}

spec fn is_aimed_at(change: Change, slabs: [Slab], slab: Slab) -> Bool {
  change is :edit_slab(chosen, _, _) | :remove_slab(chosen) and is_chosen(slabs, chosen, slab)
}

// Whether this slab was on a closed trail before the change, and nobody chose to let it out.
spec fn was_kept_closed(earlier: Park, change: Change, slab: Slab) -> Bool {
  every was in earlier.slabs {
    if was == slab or is_aimed_at(change, earlier.slabs, was) {
      earlier.is_closed(was.trail)
        and not (change is :edit_slab(_, _, :leave_open(left)) and trails.is_same(was.trail, left))
    }
  }
}

// Whether there's nothing to ask about an edit, or nothing that `choice` hasn't answered.
spec fn needs_no_answer(park: Park, before: Slab, after: Slab, choice: Choice) -> Bool {
  after.trail == before.trail
    or park.is_closed(after.trail)
    or choice is :close_new_trail
    or every slab in park.slabs {
      if is_chosen(park.slabs, before, slab) and park.is_closed(slab.trail) {
        choice is :leave_open(old_trail) and trails.is_same(slab.trail, old_trail)
      }
    }
}

spec fn is_made_by(change: Change, earlier: [Slab], slab: Slab) -> Bool {
  match change {
    :add_slab(added) => slab == added
    :edit_slab(before, after, _) => any current in earlier {
      is_chosen(earlier, before, current) and keeps_the_rest(slab, current, before, after)
    }
    else => false
  }
}

spec fn keeps_the_rest(slab: Slab, current: Slab, before: Slab, after: Slab) -> Bool {
  (slab.name == current.name or after.name != before.name)
    and slab.id
      == (if is_same_name(before.name, after.name) { current.id } else { before.identity() })
    and (slab.trail == current.trail or after.trail != before.trail)
    and (slab.tilt == current.tilt or after.tilt != before.tilt)
    and (slab.facing == current.facing or after.facing != before.facing)
    and (slab.skyline == current.skyline or after.skyline != before.skyline)
    and (slab.walk == current.walk or after.walk != before.walk)
}

spec fn has_what_was_typed(slab: Slab, before: Slab, after: Slab) -> Bool {
  is_same_name(slab.name, after.name)
    and (slab.name == after.name or after.name == before.name)
    and (slab.trail == after.trail or after.trail == before.trail)
    and (slab.tilt == after.tilt or after.tilt == before.tilt)
    and (slab.facing == after.facing or after.facing == before.facing)
    and (slab.skyline == after.skyline or after.skyline == before.skyline)
    and (slab.walk == after.walk or after.walk == before.walk)
}

fn edited_field<T: Equal + Copy>(current: T, before: T, after: T) -> T {
  if after == before { current } else { after }
}

fn Location.edited(self, before: Location, after: Location) -> Location {
  Location {
    name: edited_field(@name, before.name, after.name),
    latitude: edited_field(@latitude, before.latitude, after.latitude),
    longitude: edited_field(@longitude, before.longitude, after.longitude),
    time_zone: edited_field(@time_zone, before.time_zone, after.time_zone),
  }
}

// Returns none if the park would no longer open before it closes.
fn Settings.edited(self, before: Settings, after: Settings) -> Settings? {
  opens = edited_field(@opens, before.opens, after.opens)
  closes = edited_field(@closes, before.closes, after.closes)
  if opens >= closes { return none }
  Settings {
    guides: edited_field(@guides, before.guides, after.guides),
    opens,
    closes,
    stay: edited_field(@stay, before.stay, after.stay),
  }
}

fn Slab.edited(self, before: Slab, after: Slab) -> Slab {
  Slab {
    name: edited_field(@name, before.name, after.name),
    trail: edited_field(@trail, before.trail, after.trail),
    tilt: edited_field(@tilt, before.tilt, after.tilt),
    facing: edited_field(@facing, before.facing, after.facing),
    skyline: edited_field(@skyline, before.skyline, after.skyline),
    walk: edited_field(@walk, before.walk, after.walk),
    id: if is_same_name(before.name, after.name) { @id } else { before.identity() },
  }
}

fn Park.find(self, chosen: Slab) -> Slab? {
  @slabs.first_where(slab => slab.is_still(chosen, @slabs))
}

fn without(slabs: [Slab], chosen: Slab) -> List<Slab> {
  slabs.filter(slab => not slab.is_still(chosen, slabs))
}

pub fn Park.to_json(self) -> Text { json.pretty(json.encode(self)) + "\n" }

// A field that this version doesn't know is refused, because the next save would drop it.
pub fn Park.from_json(bytes: [u8]) -> Park {
  park = json.decode_saved<Park>(bytes)
  Park { ..park, slabs: with_distinct_identities(park.slabs) }
}

// Mends what editing by hand can do. It goes by the file alone, so that every copy does the same.
fn with_distinct_identities(take slabs: List<Slab>) -> List<Slab> {
  // An id that was pasted along with its slab no longer says which is which.
  var uses = Map<Text, Int>()
  for id in slabs.filter_map(slab => slab.id) { uses.increment(id) }
  for edit slab in slabs {
    if slab.id is some(id) and uses.get(id) != 1 { slab.id = none }
  }

  // A slab that's written in may have the name that gave a renamed one its id.
  kept = Set.of(slabs.filter_map(slab => slab.id))
  var taken = Set.of(slabs.map(slab => slab.identity()))
  for edit slab in slabs {
    if slab.id is none and kept.has(slab.identity()) {
      var id = slab.identity()
      while taken.has(id) { id.add("+") }
      taken.add(id)
      slab.id = id
    }
  }

  slabs
}
