import ./helpers { at_equinox, equator_park, level_slab }
import ./park { Settings, Stay }
import ./skyline { Sighting }

// It's ten minutes' walk away. Its light is good from 06:12 to 07:19, and the sun sets at 18:00.
fn flat() -> Slab { level_slab("Flat", "Creek", [270, 271]) }

fn park_with(stay: Stay = 15) -> Park {
  Park { ..equator_park(), settings: Settings { guides: 2, stay } }
}

fn between(start: Str, end: Str) -> Period {
  Period { start: at_equinox(start), end: at_equinox(end) }
}

test "an extra tour is the walk, the stay and the walk back, even before opening" {
  expect new(park_with(), flat(), 2, at_equinox("06:30")) == SentTour {
    guide: 2,
    leave: at_equinox("06:30"),
    back: at_equinox("07:05"),
    viewing: between("06:12", "07:19"),
    slab_identity: "flat",
    slab_name: "Flat",
    trail: "Creek",
  }
}

test "its period is the whole of any that its stay overlaps, or else just the stay" {
  (leave, start, end) = each(
    ("05:57", "06:12", "07:19"),
    ("07:08", "06:12", "07:19"),
    ("07:09", "07:19", "07:34"),
    ("12:00", "12:10", "12:25"),
  )
  expect new(park_with(), flat(), 1, at_equinox(leave)).viewing == between(start, end)
}

test "a stay that overlaps two periods is for both" {
  // The sun climbs to 21° above this slope at noon, so the light is too high for a while.
  slab = Slab { ..flat(), tilt: 69 }
  exposure = park_with().exposure(slab)
  first = periods.first_good(exposure, between("06:00", "18:00")) else panic("it has light")
  second = periods.first_good(exposure, Period { start: first.end, end: at_equinox("18:00") })
    else panic("it has light again")

  expect new(park_with(stay: 240), slab, 1, first.end - 11).viewing
    == Period { start: first.start, end: second.end }
}

test "a guide can't go until they're back, even if the clock is set back" {
  var park = park_with()
  out = new(park, flat(), 1, at_equinox("12:00"))
  park.apply(:send(out))
  expect new(park, flat(), 1, at_equinox(each("07:00", "12:00", "12:34"))) fails :guide_out(_)
  expect new(park, flat(), 1, at_equinox("12:35")).leave == out.back
  expect new(park, flat(), 2, at_equinox("12:00")).back == out.back
}

test "it needs a guide that the park has, and an open trail" {
  expect new(park_with(), flat(), 3, at_equinox("06:30")) fails :no_such_guide
  closed = Park { ..park_with(), closed_trails: ["CREEK"] }
  expect new(closed, flat(), 1, at_equinox("06:30")) fails :closed_trail
}

test "no minute of the stay is in the shade, though the walks may be" {
  // The sun clears this ridge at 06:42, and drops behind it at 17:18.
  valley = Slab { ..flat(), skyline: [Sighting { bearing: 0, height: 10 }] }
  for leave in ["06:32", "16:53"] { _ = new(park_with(), valley, 1, at_equinox(leave)) }
  shaded = at_equinox(each("06:31", "16:54"))
  expect new(park_with(), valley, 1, shaded) fails :shade(_, :behind_skyline)
  expect new(park_with(), flat(), 1, at_equinox("23:55")) fails :shade(_, :night)

  wall = Slab { ..flat(), tilt: 90, facing: 270 }
  expect new(park_with(), wall, 1, at_equinox("11:45")) fails :shade(_, :below_surface)
}
