import tzdata
import ./helpers { minute, moment }

// Denver's clocks go forward on the night after this.
fn saturday() -> Viewpoint {
  Viewpoint {
    zone: tzdata.load("America/Denver") else panic("that's a zone"),
    moment: moment("2027-03-13T12:00:30.5-07:00"),
  }
}

test "a time is by the park's clocks, and names any other day" {
  expect saturday().time(minute("2027-03-14T01:00:00Z")) == "18:00"
  expect saturday().time(minute("2027-03-14T14:00:00Z")) == "Sun 08:00"
  expect saturday().time(minute("2027-03-20T14:00:00Z")) == "20 Mar 08:00"
}

test "a countdown is in real time, across a change of the clocks" {
  expect saturday().countdown(minute("2027-03-14T12:00:00-06:00")) == "22:59:30"
  expect saturday().countdown(minute("2027-03-23T13:00:00-07:00")) == "10 days"
  expect saturday().countdown(minute("2027-03-13T12:00:00-07:00")) == "now"
  expect saturday().countdown(minute("2027-03-13T11:59:00-07:00")) == "earlier"
}

test "a period may be under way, still to come, or days long" {
  noon = minute("2027-03-13T12:00:00-07:00")
  expect saturday().period(Period { start: noon, end: noon + 90 }) == "until 13:30"
  expect saturday().period(Period { start: noon + 1, end: noon + 90 }) == "12:01–13:30"
  expect saturday().period(Period { start: noon + 1, end: noon + 9000 }) == "from 12:01"
}

test "a leaving time has the zone's name just in the hours that the clocks repeat" {
  autumn = Viewpoint { ..saturday(), moment: moment("2027-11-07T00:00:00-06:00") }
  expect ["06:59", "07:00", "07:59", "08:00", "08:59", "09:00"].map(utc => {
    autumn.unambiguous_time(minute("2027-11-07T{utc}:00Z"))
  }) == ["00:59", "01:00 MDT", "01:59 MDT", "01:00 MST", "01:59 MST", "02:00"]
}

test "a time back names its day only if that isn't the leaving time's" {
  leave = minute("2027-03-14T23:00:00-06:00")
  expect saturday().time_back(leave, leave + 59) == "23:59"
  expect saturday().time_back(leave, leave + 60) == "Mon 00:00"
}
