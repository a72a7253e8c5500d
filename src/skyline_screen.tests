// What rangers see where the sun follows a sloping skyline, on 2027-01-07.
import system { FakeDisk }
import ./days { start_of }
import ./desks { Desk, start_with }
import ./fields
import ./helpers { level_slab, minute, sample_park }
import ./park { Park, Settings, Slab }
import ./periods { Period }

with Fs, Disk, FileInfo, FileControl = FakeDisk.new()

const slope = "120:2 150:24"
const slope_with_spire = "120:2 134:12 135:30 136:13.5 150:24"

fn at(clock: Str) -> Int { minute("2027-01-07T{clock}:00-07:00") }

fn start_with_flat(skyline: Str, settings: Settings, clock: Str) -> Desk {
  flat = Slab {
    ..level_slab("Flat", "Rim", [600]),
    skyline: fields.read_skyline(skyline) else panic("that's a skyline"),
  }

  start_with(Park { ..sample_park(settings), slabs: [flat] }, start_of(at(clock)))
}

// However short they are.
fn morning_periods(skyline: Str) -> List<Period> {
  park = copy start_with_flat(skyline, Settings {}, "00:00").app.board.park
  var found = List<Period>(), rest = Period { start: at("00:00"), end: at("12:00") }
  while periods.first_good(park.exposure(park.slabs[0]), rest) is some(period) {
    found.push(period)
    rest.start = period.end
  }

  found
}

test "the light is one period for as long as the sun is clear of a slope" {
  [period] = morning_periods(slope) else panic("the morning isn't one period")
  expect at("08:20") <= period.start <= at("08:31") and at("09:47") <= period.end <= at("09:56")
}

test "that period has one tour, with or without guides" {
  settings = each(Settings {}, Settings { guides: 2 }, Settings { guides: 2, stay: 20 })
  var desk = start_with_flat(slope, settings, "00:00")
  desk.press("g2027-01-07\r")
  expect desk.tour_rows().count(row => row < "12:00" and row.contains("Flat")) == 1
}

test "an extra tour can go while the sun is clear of a slope, and the print has its light" {
  var desk = start_with_flat(slope, Settings { guides: 2 }, "08:55")
  desk.press("s2")
  expect desk.tour_rows()[0] == "08:55 out 2 Flat 09:30"
  desk.app.tick(start_of(at("09:13")))
  expect desk.screen().contains("Good raking light")
}

test "a spire on the slope still ends the period, and stops an extra tour" {
  [first, second] = morning_periods(slope_with_spire) else panic("the morning isn't two periods")
  expect at("09:08") <= first.end <= at("09:09") and at("09:19") <= second.start <= at("09:20")

  var desk = start_with_flat(slope_with_spire, Settings { guides: 2 }, "08:55")
  desk.press("s2")
  expect desk.screen().contains("Nobody was sent. Sun behind the skyline")
  expect desk.app.board.park.sent.tours.is_empty()
}
