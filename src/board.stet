// What the board says at one minute: each slab's next good light, and when the tours leave.
part board_rules, proofs/board

import ./light { Exposure, Minute, is_good }
import ./park { Park, Slab }
import ./periods { Period, is_good_to_the_end, is_never_good, skips_safely }
import ./plan { Plan }
import ./trails
import ./walk

// A tour isn't worth the walk unless it gets this many minutes of good light.
pub const shortest_visit = 5

pub data Outlook { slab: Slab, next: Period? }

// It arrives as `viewing` starts.
pub data Tour { slab: Slab, leave: Minute, viewing: Period }

// A board keeps the park that it was made from, so it can't be shown beside a newer one.
pub type Board {
  pub readonly park: Park,
  pub readonly minute: Minute,
  pub readonly departures: Period,  // The tours are those that leave within this.
  pub readonly outlooks: List<Outlook>,
  pub readonly tours: List<Tour>,
  pub readonly plan: Plan,  // If the park has guides, this is shown in place of `tours`.
}
  // A period has good light throughout, and lasts as long as that does. src/sunlit.stet shows from
  // this that the sun is never behind the slab's skyline or below its surface.
  claim every outlook in @outlooks { is_sound(@park, outlook) }
  claim every tour in @tours { is_good_to_the_end(@park.exposure(tour.slab), tour.viewing) }

  // Leaving times include the whole walk, rounded up to a minute.
  claim every tour in @tours { allows_for_walk(tour) }

  // A tour gets at least five minutes, and the tours are in the order that they leave.
  claim every tour in @tours { tour.viewing.end - tour.viewing.start >= 5 }
  claim is_in_leaving_order(@tours)

  // Closed trails never appear among the tours.
  claim every tour in @tours { is_open(@park, tour.slab) }

  // Nobody is sent to a slab that the park doesn't have, or told to have left already.
  claim every tour in @tours { @park.slabs.has(tour.slab) and @departures.has(tour.leave) }

  // A slab on an open trail has a tour for each time to arrive there, and at no other time.
  claim every slab in @park.slabs {
    if not @park.is_closed(slab.trail) { misses_no_tour(@park, @departures, slab, @tours) }
  }
  claim every tour in @tours { is_timely(@park, @departures, tour) }

  // Every slab is listed, in the order of its next good light.
  claim lists_every_slab(@park, @outlooks) and is_soonest_first(@outlooks)

  // What's listed for a slab is its first good light in the 366 days ahead, if it has any.
  claim every outlook in @outlooks { is_next_light(@park, @minute, outlook) }

  // Every planned tour is on an open trail, has good light for its whole stay, and is within
  // opening hours, walk back included.
  claim every tour in @plan.tours { plan.is_workable(@park, @plan.days, tour) }
  claim every tour in @plan.tours { @departures.has(tour.leave) }

  // No guide has two tours at once, planned or sent. A roster claims that of the sent ones.
  claim plan.books_no_guide_twice(@plan.tours)
  claim if not @plan.is_preview {
    every tour in @plan.tours { plan.is_back(@park.sent, tour.guide, tour.leave) }
  }

pub fn Board.new(
  take park: Park,
  minute: Minute,
  departures: Period,
  is_preview: Bool = false,
) -> Board {
  claim identical(result.park, park) and result.minute == minute
  claim result.departures == departures and result.plan.is_preview == is_preview

  outlooks = outlooks_from(park, minute)
  tours = tours_within(park, departures)
  day_plan = Plan.new(park, departures, is_preview)
  Board { park, minute, departures, outlooks, tours, plan: day_plan }
}

fn outlooks_from(park: Park, minute: Minute) -> List<Outlook> {
  claim every outlook in result { is_sound(park, outlook) }
  claim every outlook in result { is_next_light(park, minute, outlook) }
  claim lists_every_slab(park, result)
  claim is_soonest_first(result)

  outlooks = park.slabs.map(slab => outlook_for(park, slab, minute))

  // What was found for each slab holds of the copy in its outlook too.
  prove every index, outlook in outlooks {
    is_sound(park, outlook) and is_next_light(park, minute, outlook)
  } by {
    slab = park.slabs[index]
    a_year_on = minute + 366 * 24 * 60
    prove has_none_before(
      park.exposure(slab),
      minute,
      a_year_on,
      outlook.next?.start else a_year_on,
    )
    if outlook.next is some(period) {
      prove is_good_to_the_end(park.exposure(slab), period)
      same_slab(park, slab, outlook.slab, 0, 0, period)
    }
  }

  spec unsorted = outlooks
  sorted = soonest_first(outlooks, periods.year_from(minute).end)
  proof outlooks_survive_sorting(park, minute, unsorted, sorted)
  sorted
}

fn outlook_for(park: Park, slab: Slab, minute: Minute) -> Outlook {
  claim identical(result.slab, slab)
  claim if result.next is some(period) { is_good_to_the_end(park.exposure(slab), period) }
  claim if result.next is some(period) { minute <= period.start < minute + 366 * 24 * 60 }
  claim has_none_before(
    park.exposure(slab),
    minute,
    minute + 366 * 24 * 60,
    result.next?.start else minute + 366 * 24 * 60,
  )

  Outlook { slab, next: periods.first_good(park.exposure(slab), periods.year_from(minute)) }
}

// The slabs that have no good light before `end` come last.
fn soonest_first(take outlooks: List<Outlook>, end: Minute) -> List<Outlook> {
  proved require every outlook in outlooks {
    if outlook.next is some(period) { period.start < end }
  }

  claim is_permutation(old outlooks, result) and is_soonest_first(result)

  // Sorting is stable, so ties stay in the order of their names.
  outlooks.sort_by(outlook => outlook.slab.name[..])
  outlooks.sort_by(outlook => outlook.next?.start else end)
  outlooks
}

fn tours_within(park: Park, departures: Period) -> List<Tour> {
  claim every tour in result { is_suggestible(park, departures, tour) }
  claim is_in_leaving_order(result)
  claim every slab in park.slabs {
    if not park.is_closed(slab.trail) { misses_no_tour(park, departures, slab, result) }
  }

  var tours = List<Tour>()
  for index, slab in park.slabs {
    invariant covers(park, departures, index, tours)

    spec before = tours
    if not park.is_closed(slab.trail) {
      added = tours_to(park, slab, departures)
      spec new_tours = added
      tours.append(added)
      proof covers_one_more(park, departures, index, before, new_tours, tours)
    }
  }

  spec unsorted = tours
  tours.sort_by(tour => (tour.leave, tour.slab.name[..]))
  proof survives_sorting(park, departures, unsorted, tours)
  proof still_covers(park, departures, park.slabs.size, unsorted, tours)
  tours
}

// Searches the times at which a tour could arrive, so light that would be gone by then is left out.
fn tours_to(park: Park, slab: Slab, departures: Period) -> List<Tour> {
  proved require park.slabs.has(slab) and is_open(park, slab)

  claim every tour in result { is_suggestible(park, departures, tour) }
  claim misses_no_tour(park, departures, slab, result)

  walk_minutes = walk.minutes(slab.walk)
  arrivals = Period { start: departures.start + walk_minutes, end: departures.end + walk_minutes }
  found = viewings(park.exposure(slab), arrivals)
  tours = found.map(viewing => Tour { slab, leave: viewing.start - walk_minutes, viewing })
  proof tours_follow_viewings(park, departures, slab, arrivals, found, tours)
  tours
}

// The periods that are worth a tour.
pub fn viewings(exposure: Exposure, arrivals: Period) -> List<Period> {
  claim every viewing in result { is_worth_a_tour(exposure, arrivals, viewing) }
  claim if skips_safely(exposure, arrivals.start, arrivals.end) {
    has_every_viewing(exposure, arrivals.start, arrivals.end, result)
  }

  var found = List<Period>(), start = arrivals.start
  while start < arrivals.end {
    invariant start == arrivals.start or (arrivals.start < start and not is_good(exposure, start))
    invariant if skips_safely(exposure, arrivals.start, arrivals.end) {
      has_every_viewing(exposure, arrivals.start, start, found)
    }

    viewing = periods.first_good(exposure, Period { start, end: arrivals.end }) else break
    if viewing.end - viewing.start >= shortest_visit { found.push(viewing) }
    start = viewing.end
  }

  found
}
