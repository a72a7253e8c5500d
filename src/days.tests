import tzdata
import ./helpers { minute }

fn days_from(name: Str, start: Str, opens: ClockTime, closes: ClockTime) -> List<Day> {
  clocks = tzdata.load(name) else panic("that's a zone")
  span = Period { start: minute(start), end: minute(start) + 24 * 60 }
  touched_by(clocks, Settings { opens, closes }, span)
}

test "the hours are by the clocks, and 24 hours touch three days if one is short" {
  found = days_from("America/Denver", "2027-03-13T23:30:00-07:00", 8 * 60, 24 * 60)
  expect found.map(day => day.whole.end - day.whole.start) == [24 * 60, 23 * 60, 24 * 60]
  expect found[1].opens == minute("2027-03-14T08:00:00-06:00")
  expect found[1].closes == minute("2027-03-15T00:00:00-06:00")
}

test "a span that ends at midnight doesn't touch the next day" {
  expect days_from("America/Denver", "2027-06-15T00:00:00-06:00", 0, 1).size == 1
}

test "a time that the clocks skip comes as they jump, and one that they repeat comes first" {
  spring = days_from("America/Denver", "2027-03-14T00:00:00-07:00", each(120..180), 240)[0]
  expect spring.opens == minute("2027-03-14T03:00:00-06:00")
  autumn = days_from("America/Denver", "2027-11-07T00:00:00-06:00", 70, 110)[0]
  expect autumn.opens == minute("2027-11-07T01:10:00-06:00")
  expect autumn.closes == minute("2027-11-07T01:50:00-06:00")
}

test "the day that Samoa skipped isn't planned" {
  expect days_from("Pacific/Apia", "2011-12-29T09:00:00-10:00", 480, 1080).map(day => day.opens)
    == [minute("2011-12-29T08:00:00-10:00"), minute("2011-12-31T08:00:00+14:00")]
}

test "the hours are rounded inward where the clocks were 44 minutes and 30 seconds behind" {
  day = days_from("Africa/Monrovia", "1960-06-15T06:00:00Z", 480, 1080)[0]
  expect day.opens == minute("1960-06-15T08:45:00Z")
    and day.closes == minute("1960-06-15T18:44:00Z")
}
