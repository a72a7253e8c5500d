// The terms that the claims about changes are stated in. They only look like copies of the code.
// Keep them apart from it, or one slip would change both.
part of park

pub spec fn reopens(change: Change, closed: Str) -> Bool {
  change is :reopen_trail(trail) and trails.is_same(closed, trail)
}

spec fn ends(change: Change, tour: SentTour) -> Bool {
  match change {
    :cancel(canceled) => tour.is_same(canceled)
    :send(later) => later.guide == tour.guide and later.leave - tour.back >= 2 * 24 * 60
    else => false
  }
}

spec fn closes(change: Change, closed: Str) -> Bool {
  change is :close_trail(trail) | :edit_slab(_, Slab { trail, .. }, :close_new_trail)
    and trail == closed
}

pub spec fn is_listed(refused: [Refused], change: Change) -> Bool {
  any listed in refused { listed.change == change }
}

spec fn has_name(slabs: [Slab], name: Str) -> Bool {
  any slab in slabs { is_same_name(slab.name, name) }
}

spec fn is_new(slabs: [Slab], added: Slab) -> Bool {
  not has_name(slabs, added.name) and every slab in slabs { slab.identity() != added.identity() }
}

// The name alone is enough only if this slab has no id, and no other has the chosen one's.
spec fn is_chosen(slabs: [Slab], chosen: Slab, slab: Slab) -> Bool {
  is_same_name(slab.name, chosen.name)
    and if slab.identity() != chosen.identity() {
      slab.id is none and every other in slabs { other.id != chosen.identity() }
    }
}

spec fn has_chosen(slabs: [Slab], chosen: Slab) -> Bool {
  any slab in slabs { is_chosen(slabs, chosen, slab) }
}

spec fn is_aimed_at(change: Change, slabs: [Slab], slab: Slab) -> Bool {
  change is :edit_slab(chosen, _, _) | :remove_slab(chosen) and is_chosen(slabs, chosen, slab)
}

// Whether this slab was on a closed trail before the change, and nobody chose to let it out.
spec fn was_kept_closed(earlier: Park, change: Change, slab: Slab) -> Bool {
  every was in earlier.slabs {
    if was == slab or is_aimed_at(change, earlier.slabs, was) {
      earlier.is_closed(was.trail)
        and not (change is :edit_slab(_, _, :leave_open(left)) and trails.is_same(was.trail, left))
    }
  }
}

// Whether there's nothing to ask about an edit, or nothing that `choice` hasn't answered.
spec fn needs_no_answer(park: Park, before: Slab, after: Slab, choice: Choice) -> Bool {
  after.trail == before.trail
    or park.is_closed(after.trail)
    or choice is :close_new_trail
    or every slab in park.slabs {
      if is_chosen(park.slabs, before, slab) and park.is_closed(slab.trail) {
        choice is :leave_open(old_trail) and trails.is_same(slab.trail, old_trail)
      }
    }
}

spec fn is_made_by(change: Change, earlier: [Slab], slab: Slab) -> Bool {
  match change {
    :add_slab(added) => slab == added
    :edit_slab(before, after, _) => any current in earlier {
      is_chosen(earlier, before, current) and keeps_the_rest(slab, current, before, after)
    }
    else => false
  }
}

spec fn keeps_the_rest(slab: Slab, current: Slab, before: Slab, after: Slab) -> Bool {
  (slab.name == current.name or after.name != before.name)
    and slab.id
      == (if is_same_name(before.name, after.name) { current.id } else { before.identity() })
    and (slab.trail == current.trail or after.trail != before.trail)
    and (slab.tilt == current.tilt or after.tilt != before.tilt)
    and (slab.facing == current.facing or after.facing != before.facing)
    and (slab.skyline == current.skyline or after.skyline != before.skyline)
    and (slab.walk == current.walk or after.walk != before.walk)
}

spec fn has_what_was_typed(slab: Slab, before: Slab, after: Slab) -> Bool {
  is_same_name(slab.name, after.name)
    and (slab.name == after.name or after.name == before.name)
    and (slab.trail == after.trail or after.trail == before.trail)
    and (slab.tilt == after.tilt or after.tilt == before.tilt)
    and (slab.facing == after.facing or after.facing == before.facing)
    and (slab.skyline == after.skyline or after.skyline == before.skyline)
    and (slab.walk == after.walk or after.walk == before.walk)
}
