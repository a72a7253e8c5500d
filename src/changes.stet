// The changes that a ranger can make to a park.
part of park

// Making a change twice is the same as making it once, so a save that failed can be tried again.
// An edit sets only the fields that its ranger changed, since another may have changed the rest.
pub type Change =
  // A new park's. If there's a file by the time that it's saved, this can only agree with that.
  | locate(Location)
  | edit_location(before: Location, after: Location)
  | edit_settings(before: Settings, after: Settings)
  | add_slab(Slab)
  | edit_slab(before: Slab, after: Slab, choice: Choice)
  | remove_slab(Slab)
  | close_trail(Name)
  | reopen_trail(Name)
  | send(SentTour)
  | cancel(SentTour)

// What the ranger answered, if an edit takes a slab from a closed trail to an open one.
pub type Choice = not_asked | close_new_trail | leave_open(old_trail: Name)

pub fn Park.apply(edit self, change: Change) {
  claim if change is :close_trail(trail) { @closed_trails.has(trail) }
  claim if change is :reopen_trail(trail) { not @is_closed(trail) }

  // Only reopening that very trail undoes a closure.
  claim every closed in old @closed_trails { @closed_trails.has(closed) or reopens(change, closed) }

  // An edit closes its new trail only if the ranger chose that.
  claim every closed in @closed_trails {
    (old @closed_trails).has(closed) or closes(change, closed)
  }

  // A park that has a location keeps it, unless a ranger edits that.
  claim change is :edit_location(_, _) or identical(@location, old @location)
  claim change is :edit_settings(_, _) or @settings == old @settings

  // A sent tour keeps its guide and times, until it's canceled or two days old.
  claim every tour in old @sent.tours { @sent.has(tour) or ends(change, tour) }
  claim if change is :send(tour) { @sent.has(tour) or (old @sent).clashes_with(tour) }
  claim if change is :cancel(tour) { not @sent.has(tour) }

  // A slab is kept as it was entered, until that very slab is edited or deleted.
  claim if change is :add_slab(slab) and is_new(old @slabs, slab) { @slabs.has(slab) }
  claim if change is :edit_slab(before, after, choice) and has_chosen(old @slabs, before) {
    if is_same_name(before.name, after.name) or not has_name(old @slabs, after.name) {
      if needs_no_answer(old self, before, after, choice) {
        any slab in @slabs { has_what_was_typed(slab, before, after) }
      }
    }
  }

  claim every slab in old @slabs { @slabs.has(slab) or is_aimed_at(change, old @slabs, slab) }

  // A deletion that's aimed at a slab does delete it.
  claim if change is :remove_slab(chosen) {
    every slab in @slabs { not is_chosen(old @slabs, chosen, slab) }
  }

  // No slab comes back from an old form, and nor does any field that wasn't typed.
  claim every slab in @slabs {
    (old @slabs).has(slab) or is_made_by(change, old @slabs, slab)
  }

  // Whatever the change, a closed slab stays closed, unless a trail is reopened or the ranger was
  // asked about leaving its trail and chose that. One that's added had no trail before.
  claim every slab in @slabs {
    if change is not :add_slab(_) | :reopen_trail(_) and was_kept_closed(old self, change, slab) {
      // Either is closed now, as no closure is undone.
      (old self).is_closed(slab.trail) or @closed_trails.has(slab.trail)
    }
  }

  if @clashes_over_slab(change) or @lifts_closure_unasked(change) { return }
  match change {
    :edit_location(before, after) => @location = @location.edited(before, after)
    :edit_settings(before, after) => @settings = @settings.edited(before, after) else return
    // allow(slow-guard): the names are compared once for each edit.
    :add_slab(slab) => @slabs = without(@slabs, slab) + [slab]
    :edit_slab(before, after, choice) => {
      if choice is :close_new_trail { _ = @closed_trails.push_unique(after.trail) }
      current = @find_unless_renamed(before) else return
      edited = current.edited(before, after)
      tour_labels.pass_on(edit @sent, current, edited.label())

      // allow(slow-guard): as above.
      @slabs = without(@slabs, before) + [edited]
    }
    :remove_slab(chosen) => {
      if @find_unless_renamed(chosen) is some(deleted) {
        tour_labels.pass_on(edit @sent, deleted, deleted.label())
      }

      // allow(slow-guard): as above.
      @slabs = without(@slabs, chosen)
    }
    :close_trail(trail) => _ = @closed_trails.push_unique(trail)
    :reopen_trail(trail) => @closed_trails.retain(closed => not trails.is_same(closed, trail))
    :send(tour) => @sent.send(tour_labels.caught_up(tour, self))
    :cancel(tour) => @sent.cancel(tour)
    :locate(_) => {}
  }
}

fn edited_field<T: Equal + Copy>(current: T, before: T, after: T) -> T {
  if after == before { current } else { after }
}

fn Location.edited(self, before: Location, after: Location) -> Location {
  Location {
    name: edited_field(@name, before.name, after.name),
    latitude: edited_field(@latitude, before.latitude, after.latitude),
    longitude: edited_field(@longitude, before.longitude, after.longitude),
    time_zone: edited_field(@time_zone, before.time_zone, after.time_zone),
  }
}

// Returns none if the park would no longer open before it closes.
fn Settings.edited(self, before: Settings, after: Settings) -> Settings? {
  opens = edited_field(@opens, before.opens, after.opens)
  closes = edited_field(@closes, before.closes, after.closes)
  if opens >= closes { return none }
  Settings {
    guides: edited_field(@guides, before.guides, after.guides),
    opens,
    closes,
    stay: edited_field(@stay, before.stay, after.stay),
  }
}

fn Slab.edited(self, before: Slab, after: Slab) -> Slab {
  Slab {
    name: edited_field(@name, before.name, after.name),
    trail: edited_field(@trail, before.trail, after.trail),
    tilt: edited_field(@tilt, before.tilt, after.tilt),
    facing: edited_field(@facing, before.facing, after.facing),
    skyline: edited_field(@skyline, before.skyline, after.skyline),
    walk: edited_field(@walk, before.walk, after.walk),
    id: if is_same_name(before.name, after.name) { @id } else { before.identity() },
  }
}

fn without(slabs: [Slab], chosen: Slab) -> List<Slab> {
  slabs.filter(slab => not slab.is_unrenamed(chosen, slabs))
}
