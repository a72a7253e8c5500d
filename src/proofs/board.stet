// Why the board's lists keep their rules.
part of board

// All that the board claims of one tour.
spec fn is_suggestible(park: Park, departures: Period, tour: Tour) -> Bool {
  opaque
  park.slabs.has(tour.slab)
    and is_open(park, tour.slab)
    and departures.has(tour.leave)
    and allows_for_walk(tour)
    and is_timely(park, departures, tour)
    and tour.viewing.end - tour.viewing.start >= 5
    and is_good_to_the_end(park.exposure(tour.slab), tour.viewing)
}

proof fn survives_sorting(park: Park, departures: Period, before: [Tour], after: [Tour]) {
  require is_permutation(before, after)
  require every tour in before { is_suggestible(park, departures, tour) }

  claim every tour in after { is_suggestible(park, departures, tour) }

  prove every tour in after { is_suggestible(park, departures, tour) } by {
    prove any known in before { identical(known, tour) }
    if before.first_where(known => identical(known, tour)) is some(known) {
      same_tour(park, departures, known, tour)
    }
  }
}

proof fn outlooks_survive_sorting(park: Park, now: Minute, before: [Outlook], after: [Outlook]) {
  require is_permutation(before, after), lists_every_slab(park, before)
  require every outlook in before {
    is_sound(park, outlook) and is_next_light(park, now, outlook)
  }

  claim lists_every_slab(park, after)
  claim every outlook in after { is_sound(park, outlook) }
  claim every outlook in after { is_next_light(park, now, outlook) }

  permutation_all(after, before, outlook => is_sound(park, outlook))
  prove every outlook in after {
    any known in before { identical(known, outlook) }
  }
}

// Whether no tour is missed for the first `count` slabs.
spec fn covers(park: Park, departures: Period, count: Size, tours: [Tour]) -> Bool {
  every index, slab in park.slabs {
    if index < count and not park.is_closed(slab.trail) {
      misses_no_tour(park, departures, slab, tours)
    }
  }
}

proof fn still_covers(park: Park, departures: Period, count: Size, before: [Tour], after: [Tour]) {
  require covers(park, departures, count, before), every tour in before { after.has(tour) }

  claim covers(park, departures, count, after)
}

proof fn covers_one_more(
  park: Park,
  departures: Period,
  index: Size,
  before: [Tour],
  added: [Tour],
  after: [Tour],
) {
  require index < park.slabs.size, identical(after, before + added)
  require covers(park, departures, index, before)
  require misses_no_tour(park, departures, park.slabs[index], added)

  claim covers(park, departures, index + 1, after)

  prove every at, slab in park.slabs {
    if at <= index and not park.is_closed(slab.trail) {
      misses_no_tour(park, departures, slab, after)
    }
  } by {
    if at < index {
      keeps_tours(park, departures, slab, before, after)
    } else {
      keeps_tours(park, departures, slab, added, after)
    }
  }
}

proof fn keeps_tours(park: Park, departures: Period, slab: Slab, before: [Tour], after: [Tour]) {
  require misses_no_tour(park, departures, slab, before), every tour in before { after.has(tour) }

  claim misses_no_tour(park, departures, slab, after)
}

spec fn is_worth_a_tour(exposure: Exposure, arrivals: Period, viewing: Period) -> Bool {
  arrivals.has(viewing.start)
    and viewing.end - viewing.start >= 5
    and is_good_to_the_end(exposure, viewing)
    and arrives_in_time(exposure, arrivals.start, arrivals.end, viewing.start)
}

spec fn has_every_viewing(exposure: Exposure, earliest: Int, end: Int, found: [Period]) -> Bool {
  every arrival in earliest..end {
    if is_time_to_arrive(exposure, earliest, arrival) {
      any viewing in found { viewing.start == arrival }
    }
  }
}

// The prover doesn't see by itself that identical slabs have the same exposure.
proof fn same_tour(park: Park, departures: Period, known: Tour, other: Tour) {
  require identical(known, other), is_suggestible(park, departures, known)

  claim is_suggestible(park, departures, other)

  walking = known.viewing.start - known.leave
  same_slab(
    park,
    known.slab,
    other.slab,
    departures.start + walking,
    departures.end + walking,
    known.viewing,
  )
}

proof fn same_slab(park: Park, a: Slab, b: Slab, earliest: Int, end: Int, viewing: Period) {
  require identical(a, b)

  claim if is_open(park, a) { is_open(park, b) }
  claim if is_good_to_the_end(park.exposure(a), viewing) {
    is_good_to_the_end(park.exposure(b), viewing)
  }

  claim if arrives_in_time(park.exposure(a), earliest, end, viewing.start) {
    arrives_in_time(park.exposure(b), earliest, end, viewing.start)
  }

  prove identical(park.exposure(a), park.exposure(b))
}

proof fn tours_follow_viewings(
  park: Park,
  departures: Period,
  slab: Slab,
  arrivals: Period,
  found: [Period],
  tours: [Tour],
) {
  require park.slabs.has(slab), is_open(park, slab)
  require arrivals.start == departures.start + (slab.walk.sum() + 59) / 60
  require arrivals.end == departures.end + (slab.walk.sum() + 59) / 60
  require every viewing in found { is_worth_a_tour(park.exposure(slab), arrivals, viewing) }
  require if skips_safely(park.exposure(slab), arrivals.start, arrivals.end) {
    has_every_viewing(park.exposure(slab), arrivals.start, arrivals.end, found)
  }

  require tours.size == found.size,
    every i, tour in tours {
      identical(tour.slab, slab)
        and tour.viewing == found[i]
        and tour.viewing.start - tour.leave == arrivals.start - departures.start
    }

  claim every tour in tours { is_suggestible(park, departures, tour) }
  claim misses_no_tour(park, departures, slab, tours)

  prove every i, tour in tours { is_suggestible(park, departures, tour) } by {
    prove is_worth_a_tour(park.exposure(slab), arrivals, found[i])
    same_slab(park, slab, tour.slab, arrivals.start, arrivals.end, tour.viewing)
  }

  prove every i, viewing in found { has_tour(tours, slab, viewing.start) } by {
    prove tours[i].slab == slab and tours[i].viewing.start == viewing.start
  }
}
