// The terms that the plan's claims are stated in.
part of plan

// Whether the tour is on an open trail, is the walk, the stay and the walk back, has good light for
// all of the stay, and is within the opening hours of one of these days.
pub spec fn is_workable(park: Park, planned_days: [Day], tour: PlannedTour) -> Bool {
  opaque
  is_real(park, tour.chance)
    and stays_in_its_period(park, tour)
    and tour.guide <= park.settings.guides
    and any day in planned_days { day.opens <= tour.leave and tour.back <= day.closes }
}

// Whether it's a period of good light at one of the park's slabs, on an open trail.
spec fn is_real(park: Park, chance: Chance) -> Bool {
  opaque
  chance.slab < park.slabs.size
    and not park.is_closed(park.slabs[chance.slab].trail)
    and is_good_to_the_end(park.exposure(park.slabs[chance.slab]), chance.viewing)
}

spec fn stays_in_its_period(park: Park, tour: PlannedTour) -> Bool {
  opaque
  if tour.chance.slab >= park.slabs.size { return false }
  walking = (park.slabs[tour.chance.slab].walk.sum() + 59) / 60
  (arrive, turn_back) = (tour.leave + walking, tour.back - walking)
  turn_back - arrive == park.settings.stay
    and tour.chance.viewing.start <= arrive
    and turn_back <= tour.chance.viewing.end
}

spec fn are_apart(a: PlannedTour, b: PlannedTour) -> Bool {
  a.guide != b.guide or a.back <= b.leave or b.back <= a.leave
}

pub spec fn books_no_guide_twice(tours: [PlannedTour]) -> Bool {
  every i in 0..tours.size {
    every j in 0..i { are_apart(tours[i], tours[j]) }
  }
}

// Whether the guide is back from every tour that they've been sent on.
pub spec fn is_back(sent: Roster, guide: Int, minute: Int) -> Bool {
  every tour in sent.tours { tour.guide != guide or tour.back <= minute }
}

spec fn is_free(tours: [PlannedTour], guide: Int, leave: Int, length: Int) -> Bool {
  every tour in tours {
    tour.guide != guide or tour.back <= leave or leave + length <= tour.leave
  }
}

spec fn can_lead(
  tours: [PlannedTour],
  sent: Roster,
  window: Window,
  guide: Int,
  leave: Int,
) -> Bool {
  window.first <= leave <= window.last
    and is_back(sent, guide, leave)
    and is_free(tours, guide, leave, window.length)
}

proof fn still_workable(
  park: Park,
  planned_days: [Day],
  before: [PlannedTour],
  after: [PlannedTour],
) {
  require every tour in before { is_workable(park, planned_days, tour) }
  require every tour in after { before.has(tour) }

  claim every tour in after { is_workable(park, planned_days, tour) }
}

pub proof fn has_good_light(park: Park, planned_days: [Day], tour: PlannedTour) {
  require is_workable(park, planned_days, tour)

  claim tour.chance.slab < park.slabs.size
    and is_good_to_the_end(park.exposure(park.slabs[tour.chance.slab]), tour.chance.viewing)
}
