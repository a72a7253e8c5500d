test "a place has a sign or a letter" {
  expect read_latitude(each("-33.5", "33.5 S", " 33.5s ")) == -33.5
  expect read_longitude(each("151.2", "151.2 E")) == 151.2 and read_longitude("109.73 W") == -109.73
  expect read_latitude(each("", "90.1", "-33 S", "+20 S", "33 W", "nan", "33,5")) is none
  expect read_longitude("181") is none
}

test "of every sign and letter around a number, at most one may be given" {
  (sign, space, side) = (each("", "+", "-"), each("", " "), each(0..3))
  expected: F64? = match (sign, side) {
    ("-", 0) | ("", 2) => -20.0
    (_, 0) | ("", 1) => 20.0
    else => none
  }

  expect read_latitude("{space}{sign}20{space}{["", "N", "S"][side]}") == expected
  expect read_longitude("{space}{sign}20{space}{["", "E", "W"][side]}") == expected
}

test "a time zone has to be a known one, in any capitals" {
  expect read_time_zone(" america/denver") == "America/Denver"
  expect read_time_zone(each("", "Denver")) is none
}

test "a name is trimmed, and can't be blank" {
  expect read_name(" Rim ") == "Rim" and read_name("  ") is none
}

test "angles are within their ranges, and a facing may be a compass point" {
  expect read_tilt("12.5") == 12.5 and read_tilt(each("", "-1", "181")) is none
  expect read_facing("sw") == 225 and read_facing(each("", "361", "up")) is none
}

test "a skyline's sightings may come in any order, but each bearing only once" {
  expect read_skyline("200:3 E:12.5  360:5").map(it => write_skyline(it)) == "0:5 90:12.5 200:3"
  expect read_skyline("7") == read_skyline("N:7") and read_skyline("7") is not none
  expect read_skyline(
    each("", "91", "5 10", "90:", "90:91", "90:-1", "90.5:3", "E:1 90:2", "0:1 360:2")
  ) is none
}

test "a walk is legs of minutes and seconds" {
  expect read_walk("4:30 12 0:45") == [270, 720, 45]
  expect read_walk(each("", "4:60", "4:3", "4.5", "-4", "1:00:00", "1441", "999999999999999999"))
    is none
}

test "the guides and the stay are whole numbers within their ranges" {
  expect read_guides("0") == 0 and read_guides(" 9 ") == 9
  expect read_guides(each("", "10", "-1", "1.0")) is none
  expect read_stay("5") == 5 and read_stay("240") == 240
  expect read_stay(each("", "4", "241", "15.5", "15:00")) is none
}

test "a time of day is from 00:00 to 24:00" {
  expect read_clock_time(each("08:05", " 8:05 ")) == 485
  expect read_clock_time("00:00") == 0 and read_clock_time("24:00") == 1440
  expect read_clock_time(each("", "8", "8:5", "8:60", "24:01", "-1:00", "999999999999999999:00"))
    is none
}

test "what's written for editing reads back the same" (
  tilt: Tilt,
  sightings: Sightings,
  legs: Walk,
  at: ClockTime,
) {
  expect read_tilt(write_degrees(tilt)) == tilt
  expect read_skyline(write_skyline(sightings)) == sightings
  expect read_walk(write_walk(legs)) == legs
  expect read_clock_time(write_clock_time(at)) == at
}

test "no text makes a reader panic" (text: Text) {
  _ = (read_name(text), read_latitude(text), read_time_zone(text), read_facing(text))
  _ = (read_skyline(text), read_walk(text), read_date(text))
  _ = (read_guides(text), read_stay(text), read_clock_time(text))
}
