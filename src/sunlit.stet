// The rule that no slab is recommended while the sun is behind its skyline or below its surface, in
// terms of just what the ranger entered. Apart from the sun's position, it mustn't be stated with
// the code that it judges.
import ./board { Board }
import ./extra_tour
import ./light { Minute }
import ./park { Guide, Location, Park, Slab }
import ./periods { Period }
import ./plan { PlannedTour }
import ./skyline { FineBearing, on_line, passes, sighted_height }
import ./sun { Position }

pub proof fn nobody_is_sent_into_the_shade(board: Board) {
  claim every tour in board.tours {
    stays_in_the_sun(board.park.location, tour.slab, tour.viewing)
  }

  claim every outlook in board.outlooks {
    if outlook.next is some(period) { stays_in_the_sun(board.park.location, outlook.slab, period) }
  }

  prove every tour in board.tours {
    stays_in_the_sun(board.park.location, tour.slab, tour.viewing)
  } by {
    holds_as_entered(board.park, tour.slab, tour.viewing)
  }
}

pub proof fn no_planned_stay_is_in_the_shade(board: Board, tour: PlannedTour) {
  require board.plan.tours.has(tour)

  claim stays_in_the_sun(
    board.park.location,
    board.park.slabs[tour.chance.slab],
    tour.chance.viewing,
  )

  plan.has_good_light(board.park, board.plan.days, tour)
  holds_as_entered(board.park, board.park.slabs[tour.chance.slab], tour.chance.viewing)
}

pub proof fn no_extra_stay_is_in_the_shade(
  park: Park,
  slab: Slab,
  guide: Guide,
  leave: Minute,
  minute: Minute,
) {
  require extra_tour.can_go(park, slab, guide, leave)
  require 0 <= minute - leave - extra_tour.minutes_to(slab) < park.settings.stay

  claim is_in_the_sun(park.location, slab, minute)
}

spec fn stays_in_the_sun(location: Location, slab: Slab, period: Period) -> Bool {
  every minute in period.start..period.end { is_in_the_sun(location, slab, minute) }
}

// Whether the sun is above the slab's surface as this minute begins and ends, and above all of the
// skyline that it passes on the way.
spec fn is_in_the_sun(location: Location, slab: Slab, minute: Minute) -> Bool {
  from = sun.at_minute(location.latitude, location.longitude, minute)
  to = sun.at_minute(location.latitude, location.longitude, minute + 1)
  is_above_surface(slab, from) and is_above_surface(slab, to) and is_above_skyline(slab, from, to)
}

spec fn is_above_surface(slab: Slab, position: Position) -> Bool {
  light.angle_above_surface(slab.tilt, slab.facing, position) > 0.0
}

spec fn is_above_skyline(slab: Slab, from: Position, to: Position) -> Bool {
  lowest = min(from.elevation, to.elevation).units
  every bearing in 0..36_000 {
    if passes(from.bearing, to.bearing, bearing) { height_as_entered(slab, bearing) < lowest }
  }
}

spec fn height_as_entered(slab: Slab, bearing: FineBearing) -> Int {
  left = sighted_height(slab.skyline, bearing / 100)
  right = sighted_height(slab.skyline, (bearing / 100 + 1) % 360)
  on_line(left, right, 100, bearing % 100)
}

proof fn holds_as_entered(park: Park, slab: Slab, period: Period) {
  require periods.is_good_to_the_end(park.exposure(slab), period)

  claim stays_in_the_sun(park.location, slab, period)
}
