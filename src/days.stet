// Days and opening hours by the park's clocks, in the minutes that the board goes by.
import time
import zone { LocalTime, Zone }
import ./light { Minute }
import ./park { ClockTime, Settings }
import ./periods { Period }

pub fn minute_of(moment: Moment) -> Minute { moment.ms().floor_div(60_000) }

pub fn start_of(minute: Minute) -> Moment { Moment.from_seconds(minute * 60) }

pub fn date_of(clocks: Zone, minute: Minute) -> time.Date { clocks.to_local(start_of(minute)).date }

fn day_after(date: time.Date) -> time.Date {
  date.plus_days(1) else panic("the year 10000 is far off")
}

fn midnight(clocks: Zone, date: time.Date) -> Minute { minute_of(clocks.start_of_day(date)) }

// The day that a minute is in, by the park's clocks. It isn't always 24 hours long.
pub fn day_of(clocks: Zone, minute: Minute) -> Period {
  date = date_of(clocks, minute)
  Period { start: midnight(clocks, date), end: midnight(clocks, day_after(date)) }
}

// A day that's planned. Its tours leave at `opens` or later, and are back by `closes`.
pub data Day { whole: Period, opens: Minute, closes: Minute }

// The days that have any of these minutes, in order. 24 hours can touch three, if one is short.
pub fn touched_by(clocks: Zone, settings: Settings, span: Period) -> List<Day> {
  dates = date_of(clocks, span.start).through(date_of(clocks, span.end))
  dates.filter_map(date => {
    (start, end) = (midnight(clocks, date), midnight(clocks, day_after(date)))

    // A zone that moves across the date line skips a whole day, which then has no minutes.
    if max(start, span.start) >= min(end, span.end) { return none }

    // Some zones' old offsets have seconds, so the hours are rounded inward.
    Day {
      whole: Period { start, end },
      opens: first_showing(clocks, date, settings.opens).ms().ceil_div(60_000),
      closes: minute_of(first_showing(clocks, date, settings.closes)),
    }
  })
}

// When the clocks first show this time or a later one.
fn first_showing(clocks: Zone, date: time.Date, at: ClockTime) -> Moment {
  if at == 24 * 60 { return clocks.start_of_day(day_after(date)) }
  time_of_day = time.TimeOfDay.from_ms_since_midnight(at * 60_000)
  match clocks.to_moment(LocalTime { date, time: time_of_day }) {
    :unique(moment) | :ambiguous(moment, _) => moment
    :skipped(before, _) => clocks.next_change(before) else panic("a change skipped it")
  }
}
