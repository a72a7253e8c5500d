// The terms that the board's claims are stated in. Their numbers are those in README.md, written
// out so that a slip in one of the code's constants can't change a rule too.
part of board

spec fn is_open(park: Park, slab: Slab) -> Bool {
  opaque
  every closed in park.closed_trails {
    not trails.is_same(closed, slab.trail) and not trails.has_same_words(closed, slab.trail)
  }
}

spec fn is_in_leaving_order(tours: [Tour]) -> Bool {
  every i in 1..tours.size { tours[i - 1].leave <= tours[i].leave }
}

// Slabs that tie are in the order of their names.
spec fn is_soonest_first(outlooks: [Outlook]) -> Bool {
  every i in 1..outlooks.size {
    if outlooks[i].next is some(later) {
      outlooks[i - 1].next is some(earlier) and earlier.start <= later.start
    }
  }
    and every i in 1..outlooks.size {
      if outlooks[i - 1].next?.start == outlooks[i].next?.start {
        outlooks[i - 1].slab.name <= outlooks[i].slab.name
      }
    }
}

spec fn lists_every_slab(park: Park, outlooks: [Outlook]) -> Bool {
  outlooks.size == park.slabs.size and every slab in park.slabs {
    any outlook in outlooks { outlook.slab == slab }
  }
}

spec fn is_sound(park: Park, outlook: Outlook) -> Bool {
  opaque
  if outlook.next is some(period) { is_good_to_the_end(park.exposure(outlook.slab), period) }
}

spec fn is_next_light(park: Park, now: Minute, outlook: Outlook) -> Bool {
  a_year_on = now + 366 * 24 * 60
  start = outlook.next?.start else a_year_on
  (if outlook.next is not none { now <= start < a_year_on }) and any slab in park.slabs {
    slab == outlook.slab and has_none_before(park.exposure(slab), now, a_year_on, start)
  }
}

spec fn has_none_before(exposure: Exposure, now: Int, end: Int, start: Int) -> Bool {
  opaque
  if skips_safely(exposure, now, end) { is_never_good(exposure, now, start) }
}

// Whether five minutes of good light lie ahead, and it's either just begun or can't be reached any
// sooner than `earliest`.
spec fn is_time_to_arrive(exposure: Exposure, earliest: Int, arrival: Int) -> Bool {
  opaque
  (arrival == earliest or not is_good(exposure, arrival - 1))
    and every minute in arrival..arrival + 5 { is_good(exposure, minute) }
}

spec fn misses_no_tour(park: Park, departures: Period, slab: Slab, tours: [Tour]) -> Bool {
  opaque
  (exposure, walking) = (park.exposure(slab), (slab.walk.sum() + 59) / 60)
  (earliest, end) = (departures.start + walking, departures.end + walking)
  if skips_safely(exposure, earliest, end) {
    every arrival in earliest..end {
      if is_time_to_arrive(exposure, earliest, arrival) { has_tour(tours, slab, arrival) }
    }
  }
}

spec fn has_tour(tours: [Tour], slab: Slab, arrival: Int) -> Bool {
  any tour in tours { tour.slab == slab and tour.viewing.start == arrival }
}

spec fn is_timely(park: Park, departures: Period, tour: Tour) -> Bool {
  walking = tour.viewing.start - tour.leave
  arrives_in_time(
    park.exposure(tour.slab),
    departures.start + walking,
    departures.end + walking,
    tour.viewing.start,
  )
}

spec fn arrives_in_time(exposure: Exposure, earliest: Int, end: Int, arrival: Int) -> Bool {
  opaque
  if skips_safely(exposure, earliest, end) { is_time_to_arrive(exposure, earliest, arrival) }
}

spec fn allows_for_walk(tour: Tour) -> Bool {
  seconds_allowed = (tour.viewing.start - tour.leave) * 60
  tour.slab.walk.sum() <= seconds_allowed < tour.slab.walk.sum() + 60
}
