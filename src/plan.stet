// The day plan: which guide leads a tour to each viewing period, and when.
part plan_rules

import ./board
import ./days { Day }
import ./light { Minute }
import ./park { Guide, GuideCount, Name, Park, Slab }
import ./periods { Period, is_good_to_the_end }
import ./roster { Roster, SentTour }
import ./walk

// A viewing period of the slab at this position in the park.
pub data Chance { slab: Size, viewing: Period }

// The guide is away from `leave` until `back`, and can leave again in that minute.
pub data PlannedTour { guide: Guide, leave: Minute, back: Minute, chance: Chance }

pub table Reason   | text: Str {
  too_little_light | "too little light"
  outside_hours    | "outside hours"
  no_guide         | "no guide"
}

// A slab on an open trail that has no tour on the day that's previewed.
pub data LeftOut { slab: Name, reason: Reason }

pub data Plan {
  is_preview: Bool,
  days: List<Day> = [],
  tours: List<PlannedTour> = [],
  left_out: List<LeftOut> = [],
}

// A tour takes `length` minutes, and may leave from `first` to `last`, if that isn't earlier.
data Window { first: Minute, last: Minute, length: Int }

// Plans from the start of `departures`, and lists the tours that leave within it. A preview is of
// one whole day, as if nothing had been sent.
pub fn Plan.new(park: Park, departures: Period, is_preview: Bool = false) -> Plan {
  claim result.is_preview == is_preview
  claim every tour in result.tours { is_workable(park, result.days, tour) }
  claim every tour in result.tours { departures.has(tour.leave) }
  claim books_no_guide_twice(result.tours)
  claim if not is_preview {
    every tour in result.tours { is_back(park.sent, tour.guide, tour.leave) }
  }

  if park.settings.guides == 0 { return Plan { is_preview } }

  sent = if is_preview { Roster.new() } else { park.sent }

  // Each day is planned to its end, since a tour that isn't listed can displace one that would be.
  planned_days = days.touched_by(park.location.zone(), park.settings, departures)
  placed = plan_days(park, sent, planned_days, departures.start)
  spec all_placed = placed
  tours = listed(park, placed, departures)
  proof still_workable(park, planned_days, all_placed, tours)
  left_out: List<LeftOut> = if is_preview {
    slabs_left_out(park, planned_days[0], tours)
  } else {
    []
  }

  Plan { is_preview, days: planned_days, tours, left_out }
}

// The tours that leave within `departures`, in leaving order, and then by their slabs' names.
fn listed(park: Park, take tours: List<PlannedTour>, departures: Period) -> List<PlannedTour> {
  claim every tour in result { (old tours).has(tour) and departures.has(tour.leave) }
  claim if books_no_guide_twice(old tours) { books_no_guide_twice(result) }

  tours.retain(tour => departures.has(tour.leave))
  tours.sort_by(tour => (tour.leave, park.slabs[tour.chance.slab].name[..]))
  tours
}

fn slabs_left_out(park: Park, day: Day, tours: [PlannedTour]) -> List<LeftOut> {
  var left_out = List<LeftOut>()
  for index, slab in park.slabs {
    if park.is_closed(slab.trail) or tours.any(tour => tour.chance.slab == index) { continue }
    left_out.push(LeftOut { slab: slab.name, reason: reason_for_no_tour(park, day, index) })
  }

  left_out.sorted_by(left => left.slab[..])
}

fn reason_for_no_tour(park: Park, day: Day, slab: Size) -> Reason {
  windows = long_viewings(park, park.slabs[slab], day).map(viewing => {
    window_for(park, day, Chance { slab, viewing }, day.whole.start)
  })

  if windows.is_empty() { return :too_little_light }
  if windows.all(window => window.last < window.first) { :outside_hours } else { :no_guide }
}

fn plan_days(park: Park, sent: Roster, planned_days: [Day], now: Minute) -> List<PlannedTour> {
  claim books_no_guide_twice(result)
  claim every tour in result {
    is_workable(park, planned_days, tour) and is_back(sent, tour.guide, tour.leave)
  }

  var tours = List<PlannedTour>()
  for day in planned_days {
    invariant books_no_guide_twice(tours)
    invariant every tour in tours {
      is_workable(park, planned_days, tour) and is_back(sent, tour.guide, tour.leave)
    }

    plan_day(edit tours, park, sent, day, now)
  }

  tours
}

fn plan_day(edit tours: List<PlannedTour>, park: Park, sent: Roster, day: Day, now: Minute) {
  proved require books_no_guide_twice(tours)

  claim books_no_guide_twice(tours)
  claim every tour in tours {
    (old tours).has(tour)
      or (is_workable(park, [day], tour) and is_back(sent, tour.guide, tour.leave))
  }

  served = served_on(park, sent, day)
  for chance in chances_on(park, day) {
    if served.any(earlier => earlier.is_same_period(chance)) { continue }
    window = window_for(park, day, chance, now)
    (guide, leave) = first_free_guide(tours, sent, park.settings.guides, window) else continue
    tours.push(PlannedTour { guide, leave, back: leave + window.length, chance })
  }
}

// The periods that have had their tour on this day, as they were then. An extra tour can leave on
// the day before its period starts.
fn served_on(park: Park, sent: Roster, day: Day) -> List<Chance> {
  sent.tours.filter_map(tour => {
    if not day.whole.has(max(tour.leave, tour.viewing.start)) { return none }
    Chance { slab: try park.position_even_if_renamed(tour.slab()), viewing: tour.viewing }
  })
}

// An edit may have moved a period's start or end.
fn Chance.is_same_period(self, other: Chance) -> Bool {
  @slab == other.slab and @viewing.start < other.viewing.end and other.viewing.start < @viewing.end
}

// The day's periods on open trails, in the order that they're given tours.
fn chances_on(park: Park, day: Day) -> List<Chance> {
  claim every chance in result { is_real(park, chance) }

  var chances = List<Chance>()
  for index, slab in park.slabs {
    if park.is_closed(slab.trail) { continue }
    for viewing in long_viewings(park, slab, day) { chances.push(Chance { slab: index, viewing }) }
  }

  chances.sort_by(chance => (chance.viewing.end, park.slabs[chance.slab].name[..]))
  chances
}

// The day's periods that last the stay. The search starts a stay before midnight, which is enough
// to tell that of a period that's under way by then.
fn long_viewings(park: Park, slab: Slab, day: Day) -> List<Period> {
  claim every viewing in result { is_good_to_the_end(park.exposure(slab), viewing) }

  stay = park.settings.stay
  search = Period { start: day.whole.start - stay, end: day.whole.end }
  board.viewings(park.exposure(slab), search).filter(viewing => {
    viewing.end > day.whole.start and viewing.end - viewing.start >= stay
  })
}

// When the light and the hours would let a free guide leave.
fn window_for(park: Park, day: Day, chance: Chance, now: Minute) -> Window {
  (walking, stay) = (walk.minutes(park.slabs[chance.slab].walk), park.settings.stay)
  length = walking + stay + walking
  Window {
    first: max(max(day.opens, now), chance.viewing.start - walking),
    last: min(day.closes - length, chance.viewing.end - stay - walking),
    length,
  }
}

// The earliest minute at which a guide is free for the whole tour, and the lowest such guide.
fn first_free_guide(
  tours: [PlannedTour],
  sent: Roster,
  guides: GuideCount,
  window: Window,
) -> (Guide, Minute)? {
  claim if result is some((guide, leave)) {
    guide <= guides and can_lead(tours, sent, window, guide, leave)
  }

  claim every other in 1..guides + 1 {
    every minute in window.first..window.last + 1 {
      if can_lead(tours, sent, window, other, minute) {
        result is some((guide, leave)) and (leave < minute or (leave == minute and guide <= other))
      }
    }
  }

  var best: (Guide, Minute)? = none
  for guide in 1..guides + 1 {
    once_back = Window { ..window, first: sent.free_from(guide, window.first) }
    leave = first_gap(tours, guide, once_back) else continue
    if best is not some((_, soonest)) or leave < soonest { best = (guide, leave) }
  }

  best
}

fn first_gap(tours: [PlannedTour], guide: Guide, window: Window) -> Minute? {
  claim if result is some(leave) {
    window.first <= leave <= window.last and is_free(tours, guide, leave, window.length)
  }

  claim every minute in window.first..window.last + 1 {
    if is_free(tours, guide, minute, window.length) { result is some(leave) and leave <= minute }
  }

  var leave = window.first
  while leave <= window.last {
    // No jump passes a minute at which the tour would have fit.
    invariant every minute in window.first..leave {
      not is_free(tours, guide, minute, window.length)
    }

    in_the_way = tours.first_where(tour => {
      tour.guide == guide and tour.leave < leave + window.length and leave < tour.back
    }) else return leave

    leave = in_the_way.back
  }

  none
}

// What's saved of this tour when it's sent.
pub fn PlannedTour.as_sent(self, park: Park) -> SentTour {
  SentTour.new(park.slabs[@chance.slab], @guide, @leave, @back, @chance.viewing)
}
