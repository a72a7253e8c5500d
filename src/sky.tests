import ./helpers { at_equinox, on_equator }

// A level slab with a hill to its east.
fn picture(latitude: sun.Latitude, clock: Str) -> List<Text> {
  exposure = Exposure { ..on_equator(0, 0, [(45, 0), (90, 30), (135, 0)]), latitude }
  start = at_equinox("00:00")
  var frame = Frame.new((36, 7))
  draw(edit frame, exposure, Period { start, end: start + 1440 }, at_equinox(clock))
  frame.text().lines().map(line => "{line.trim_end()}")
}

test "the noon sun is in the south, the hill hides the dawn, and the evening's light is good" {
  expect picture(40.0, "12:01") == [
    "              ····O···",
    "            ···      ···",
    "        ▁▁ ··          ··",
    "       ▃██•·            ·•",
    "      ▅████▅             ••",
    "     ▇██████▇             •",
    "N        E        S        W",
  ]
}

test "south of the equator, north is in the middle" {
  expect picture(-40.0, "12:01")[6] == "S        W        N        E"
}

test "a sun that's behind the skyline is small, and one that has set isn't drawn" {
  expect picture(40.0, "07:00").any(line => line.contains("o"))
  expect not picture(40.0, "22:00").any(line => line.contains("o") or line.contains("O"))
}
