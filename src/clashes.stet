// Finds the changes that have to be refused, because of what another copy did first.
part of park

pub type Clash = over_slab | over_closure | over_hours | over_guide | over_location
pub data Refused { change: Change, clash: Clash }

// The closed trail that this edit would take its slab off, if the new one is open.
pub fn Park.closed_trail_left(self, before: Slab, after: Slab) -> Name? {
  if after.trail == before.trail or @is_closed(after.trail) { return none }
  current = try @find_unless_renamed(before)
  if @is_closed(current.trail) { current.trail } else { none }
}

// Whether another copy has done something since this change was typed that leaves no place for it.
// `refused` are this copy's earlier changes that were undone.
pub fn Park.clash_with(self, change: Change, refused: [Refused]) -> Clash? {
  if change is :edit_settings(before, after) and @settings.edited(before, after) is none {
    return :over_hours
  }

  if @clashes_over_location(change, refused) { return :over_location }
  if change is :send(tour) and @sent.clashes_with(tour) { return :over_guide }
  if @clashes_over_slab(change) or @goes_by_doubtful_name(change, refused) { return :over_slab }
  if @lifts_closure_unasked(change) { :over_closure } else { none }
}

fn Park.clashes_over_location(self, change: Change, refused: [Refused]) -> Bool {
  match change {
    :locate(entered) => entered != @location
    // Its form was opened on a new park's location, before the file appeared with another.
    :edit_location(before, _) =>
      before != @location and refused.any(earlier => earlier.change == :locate(before))
    else => false
  }
}

fn Park.lifts_closure_unasked(self, change: Change) -> Bool {
  :edit_slab(before, after, choice) = change else return false
  trail = @closed_trail_left(before, after) else return false
  match choice {
    :not_asked => true
    :close_new_trail => false
    :leave_open(old_trail) => not trails.is_same(trail, old_trail)
  }
}

fn Park.clashes_over_slab(self, change: Change) -> Bool {
  match change {
    :add_slab(added) => @slabs.any(slab => {
      slab != added and (is_same_name(slab.name, added.name) or slab.identity() == added.identity())
    })
    // The slab is renamed or gone, unless this edit was made already and it has its new name.
    :edit_slab(before, after, _) if @find_unless_renamed(before) is none => not @slabs.any(slab => {
      slab.identity() == before.identity()
        and is_same_name(slab.name, after.name)
        and slab.edited(before, after) == slab
    })
    :edit_slab(before, after, _) => @slabs.any(
      slab => is_same_name(slab.name, after.name) and not is_same_name(slab.name, before.name)
    )
    :remove_slab(chosen) => @find_unless_renamed(chosen) is none
      and @slabs.any(slab => slab.identity() == chosen.identity())
    else => false
  }
}

// A name that a refused change gave or freed wasn't what the board showed, so a later change can't
// go by that name alone.
fn Park.goes_by_doubtful_name(self, change: Change, refused: [Refused]) -> Bool {
  change is :edit_slab(chosen, _, _) | :remove_slab(chosen)
    and @find_unless_renamed(chosen) is some(found)
    and found.identity() != chosen.identity()
    and refused.any(earlier => involves(earlier.change, chosen.name))
}

fn involves(change: Change, name: Str) -> Bool {
  match change {
    :add_slab(slab) | :remove_slab(slab) => is_same_name(slab.name, name)
    :edit_slab(before, after, _) =>
      is_same_name(before.name, name) or is_same_name(after.name, name)
    else => false
  }
}
