import ./helpers { equator_park, moment }
import ./park { Location, ZoneName }

fn app_in(time_zone: ZoneName, now: Str) -> App {
  park = equator_park()
  App.new(Park { ..park, location: Location { ..park.location, time_zone } }, moment(now))
}

test "a step keeps the time of day when the clocks change, and that day has 23 hours" {
  var app = app_in("America/Denver", "2027-03-13T09:00:00-07:00")
  app.step_days(1)
  expect app.shown_moment() == moment("2027-03-14T09:00:00-06:00")
  expect app.board.departures.end - app.board.departures.start == 23 * 60
}

test "a step to a time that the clocks skip lands after it" {
  var app = app_in("America/Denver", "2027-03-13T02:30:00-07:00")
  app.step_days(1)
  expect app.shown_moment() == moment("2027-03-14T03:30:00-06:00")
}

test "steps cross the day that Samoa skipped, both ways" {
  var app = app_in("Pacific/Apia", "2011-12-29T09:00:00-10:00")
  app.step_days(1)
  expect app.shown_moment() == moment("2011-12-31T09:00:00+14:00")
  app.step_days(-1)
  expect app.shown_moment() == moment("2011-12-29T09:00:00-10:00")
}

test "a preview can't leave the years that the formulas are good for" {
  var app = app_in("UTC", "2100-12-31T23:55:00Z")
  app.step_days(1)
  app.preview(app.board.minute + 10)
  expect not app.is_previewing and app.notice == "Previews go from 1900 to 2100."
}
