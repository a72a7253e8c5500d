// A tour that a ranger sends to a slab of their own choice, whatever the plan says.
import ./light { Exposure, Light, Minute }
import ./park { Guide, Park, Slab }
import ./periods { Period }
import ./roster { SentTour }
import ./walk

pub type Obstacle =
  | guide_out(SentTour)
  | no_such_guide
  | closed_trail
  | shade(minute: Minute, light: Light)  // The first minute of the stay that has no sun.

// The walk, the stay and the walk back. It's free of the plan and the opening hours.
pub fn new(park: Park, slab: Slab, guide: Guide, leave: Minute) -> SentTour {
  if park.sent.tour_out(guide, leave) is some(out) { fail Obstacle.guide_out(out) }
  if guide > park.settings.guides { fail Obstacle.no_such_guide }
  if park.is_closed(slab.trail) { fail Obstacle.closed_trail }

  (exposure, walking) = (park.exposure(slab), walk.minutes(slab.walk))
  stay = Period { start: leave + walking, end: leave + walking + park.settings.stay }
  for minute in stay.start..stay.end {
    falling = exposure.light_in(minute)
    if not falling.is_direct { fail Obstacle.shade(minute, falling) }
  }

  SentTour {
    guide,
    leave,
    back: stay.end + walking,
    viewing: periods_met(exposure, stay) else stay,
    slab_identity: slab.identity(),
    slab_name: slab.name,
    trail: slab.trail,
  }
}

// From the start of the first period that the stay overlaps to the end of the last.
fn periods_met(exposure: Exposure, stay: Period) -> Period? {
  var met = try periods.first_good(exposure, stay)
  while exposure.light_in(met.start - 1) == :good { met.start -= 1 }
  while met.end < stay.end {
    later = periods.first_good(exposure, Period { start: met.end, end: stay.end }) else break
    met.end = later.end
  }

  met
}
