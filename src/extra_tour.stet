// A tour that a ranger sends to a slab of their own choice, whatever the plan says.
import ./light { Exposure, Light, Minute }
import ./park { Guide, Park, Slab }
import ./periods { Period }
import ./plan
import ./roster { SentTour }
import ./walk

pub type Obstacle =
  | guide_out(SentTour)
  | no_such_guide
  | closed_trail
  | shade(minute: Minute, light: Light)  // The first minute of the stay that has no sun.

// The walk, the stay and the walk back. It's free of the plan and the opening hours.
pub fn new(park: Park, slab: Slab, guide: Guide, leave: Minute) -> SentTour {
  claim succeeds == can_go(park, slab, guide, leave)
  claim if succeeds {
    result.guide == guide
      and result.slab_identity == slab.identity()
      and result.leave == leave
      and result.back == leave + 2 * minutes_to(slab) + park.settings.stay
  }

  // It doesn't give its guide two tours at once, so the roster will take it.
  claim if succeeds { not park.sent.clashes_with(result) }

  if park.sent.tour_out(guide, leave) is some(out) { fail Obstacle.guide_out(out) }
  if guide > park.settings.guides { fail Obstacle.no_such_guide }
  if park.is_closed(slab.trail) { fail Obstacle.closed_trail }

  (exposure, walking) = (park.exposure(slab), walk.minutes(slab.walk))
  stay = Period { start: leave + walking, end: leave + walking + park.settings.stay }
  for minute in stay.start..stay.end {
    falling = exposure.light_in(minute)
    if not falling.is_direct { fail Obstacle.shade(minute, falling) }
  }

  SentTour.new(
    slab,
    guide,
    leave,
    back: stay.end + walking,
    viewing: periods_met(exposure, stay) else stay,
  )
}

pub spec fn can_go(park: Park, slab: Slab, guide: Int, leave: Int) -> Bool {
  arrive = leave + minutes_to(slab)
  guide <= park.settings.guides
    and plan.is_back(park.sent, guide, leave)
    and not park.is_closed(slab.trail)
    and every minute in arrive..arrive + park.settings.stay {
      light.is_sunlit(park.exposure(slab), minute)
    }
}

pub spec fn minutes_to(slab: Slab) -> Int { (slab.walk.sum() + 59) / 60 }

// From the start of the first period that the stay overlaps to the end of the last.
fn periods_met(exposure: Exposure, stay: Period) -> Period? {
  var met = try periods.first_good(exposure, stay)
  while exposure.light_in(met.start - 1) == :good { met.start -= 1 }
  while met.end < stay.end {
    later = periods.first_good(exposure, Period { start: met.end, end: stay.end }) else break
    met.end = later.end
  }

  met
}
