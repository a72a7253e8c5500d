// How times are written on the screen, by the park's clocks, and what's said of a refused change.
import time
import zone { Zone }
import ./days { minute_of, start_of }
import ./light { Minute }
import ./park { Refused }
import ./periods { Period }

// The moment that other times are described from.
pub data Viewpoint { zone: Zone, moment: Moment }

fn Viewpoint.date_of(self, minute: Minute) -> time.Date { @zone.to_local(start_of(minute)).date }

// Names the day too, unless it's the one on the screen.
pub fn Viewpoint.time(self, minute: Minute) -> Text {
  pattern = match time.days_between(@zone.to_local(@moment).date, @date_of(minute)) {
    0 => "%R"
    1..=6 => "%a %R"
    else => "%-d %b %R"
  }

  @zone.format(pattern, start_of(minute))
}

// When the clocks go back, they show an hour's times twice. Leaving at the wrong one would miss the
// light, so those have the zone's name too.
pub fn Viewpoint.leaving_time(self, minute: Minute) -> Text {
  leave = start_of(minute)
  if @zone.to_moment(@zone.to_local(leave)) is not :ambiguous(_, _) { return @time(minute) }
  "{@time(minute)} {@zone.format("%Z", leave)}"
}

// The day is that of the leaving time beside it, unless it's named.
pub fn Viewpoint.time_back(self, leave: Minute, back: Minute) -> Text {
  Viewpoint { ..self, moment: start_of(leave) }.leaving_time(back)
}

// A period that's under way is described by its end.
pub fn Viewpoint.period(self, period: Period) -> Text {
  if period.has(minute_of(@moment)) { return "until {@time(period.end)}" }
  if period.end - period.start >= 24 * 60 { return "from {@time(period.start)}" }
  "{@time(period.start)}–{@zone.format("%R", start_of(period.end))}"
}

pub fn Viewpoint.countdown(self, minute: Minute) -> Text {
  left = start_of(minute) - @moment
  if left <= 0s {
    return if left > -1m { "now" } else { "earlier" }
  }

  seconds = left.ms().ceil_div(1000)
  if seconds >= 48 * 3600 { return "{seconds / (24 * 3600)} days" }
  "{seconds / 3600}:{(seconds / 60 % 60).zero_pad(2)}:{(seconds % 60).zero_pad(2)}"
}

pub fn refusal(refused: Refused) -> Text {
  (name, verb): (Text, Text) = match refused.change {
    :add_slab(slab) => (slab.name, "added")
    :edit_slab(before, after, :close_new_trail) =>
      (before.name, "edited, and {after.trail} wasn't closed")
    :edit_slab(before, _, _) => (before.name, "edited")
    :remove_slab(removed) => (removed.name, "deleted")
    :edit_settings(_, _) => ("The day plan", "changed")
    :locate(_) | :edit_location(_, _) => ("The location that was entered", "used")
    :send(tour) => ("Guide {tour.guide}", "sent to {tour.slab_name}")
    else => panic("no other change can clash")
  }

  reason = match refused.clash {
    :over_slab => "another copy added, renamed or deleted a slab first"
    :over_closure => "after another copy's change, that would take it off a closed trail"
    :over_hours => "after another copy's change, Opens wouldn't be before Closes"
    :over_guide => "another copy sent that guide first"
    :over_location => "the file has appeared, with another"
  }

  "{name} wasn't {verb}: {reason}."
}
