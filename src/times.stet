// How times are written on the screen, by the park's clocks.
import time
import zone { Zone }
import ./days { date_of, minute_of, start_of }
import ./light { Minute }
import ./periods { Period }

// The moment that other times are described from.
pub data Viewpoint { zone: Zone, moment: Moment }

// Names the day too, unless it's the one on the screen.
pub fn Viewpoint.time(self, minute: Minute) -> Text {
  pattern = match time.days_between(@zone.to_local(@moment).date, date_of(@zone, minute)) {
    0 => "%R"
    1..=6 => "%a %R"
    else => "%-d %b %R"
  }

  @zone.format(pattern, start_of(minute))
}

// When the clocks go back, they show an hour's times twice. Acting on the wrong one would miss the
// light, so those have the zone's name too.
pub fn Viewpoint.unambiguous_time(self, minute: Minute) -> Text {
  at = start_of(minute)
  if @zone.to_moment(@zone.to_local(at)) is not :ambiguous(_, _) { return @time(minute) }
  "{@time(minute)} {@zone.format("%Z", at)}"
}

// The day is that of the leaving time beside it, unless it's named.
pub fn Viewpoint.time_back(self, leave: Minute, back: Minute) -> Text {
  Viewpoint { ..self, moment: start_of(leave) }.unambiguous_time(back)
}

// A period that's under way is described by its end.
pub fn Viewpoint.period(self, period: Period) -> Text {
  if period.has(minute_of(@moment)) { return "until {@time(period.end)}" }
  if period.end - period.start >= 24 * 60 { return "from {@time(period.start)}" }
  "{@time(period.start)}–{@zone.format("%R", start_of(period.end))}"
}

pub fn Viewpoint.countdown(self, minute: Minute) -> Text {
  left = start_of(minute) - @moment
  if left <= 0s {
    return if left > -1m { "now" } else { "earlier" }
  }

  seconds = left.ms().ceil_div(1000)
  if seconds >= 48 * 3600 { return "{seconds / (24 * 3600)} days" }
  "{seconds / 3600}:{(seconds / 60 % 60).zero_pad(2)}:{(seconds % 60).zero_pad(2)}"
}
