// What the board shows, and what its everyday keys do.
import random
import system { FakeDisk }
import ./desks {
  Desk, down, end_key, escape, left, on_the_day, preview_sample, right, start_on_equator,
  start_with,
}
import ./helpers { equator_park, level_slab, minute, moment, sample_park }
import ./light { Facing }
import ./model { Judge, PlainTour, plain_tours, random_park }
import ./park { Location, Name, Park, Settings, ZoneName }

with Fs, Disk, FileInfo, FileControl = FakeDisk.new()

test "the screen has the time, the countdown, the slabs and the tours" {
  var desk = start_on_equator("05:00:15")
  screen = desk.screen()
  expect screen.contains("Equator Sat 20 Mar 2027 05:00:15 UTC")
  expect screen.contains("Sun 14.5° down at 90.3°")
  expect screen.contains("Good light in 1:11:45, on Flat")
  expect screen.contains("Wall 12:12–13:20 7:11:45 Ridge") and screen.contains("Pit none all year")
  expect screen.contains("05:54 0:53:45 Flat Creek 18 min 06:12–07:19")
}

test "the example in README.md has the leaving times that it gives" {
  var desk = preview_sample()
  desk.press("\t{end_key}")
  expect desk.tour_rows().last() == "18:38 6:38:00 Nursery Floor Creek Bed"
  desk.session.resize((100, 40))
  expect desk.tour_rows() == [
    "06:02 earlier Theropod Trackway Mesa Loop",
    "07:30 earlier Nursery Floor Creek Bed",
    "08:42 earlier Sunset Ledge Rim",
    "13:36 1:36:00 Leaning Wall Creek Bed",
    "17:59 5:59:00 Theropod Trackway Mesa Loop",
    "18:27 6:27:00 North Ramp Rim",
    "18:38 6:38:00 Nursery Floor Creek Bed",
  ]
}

test "a wider screen has more columns in both lists" {
  (guides, columns, slabs, tours) = each(
    (0, 101, "Slab Good light In", "Leave In Slab Trail"),
    (0, 102, "Slab Good light In Trail", "Leave In Slab Trail Walk Viewing"),
    (1, 101, "Slab Good light In", "Leave In Guide Slab Back"),
    (1, 102, "Slab Good light In Trail", "Leave In Guide Slab Back Trail"),
    (1, 146, "Slab Good light In Trail", "Leave In Guide Slab Back Trail"),
    (1, 147, "Slab Good light In Trail", "Leave In Guide Slab Back Trail Walk Viewing"),
  )
  var desk = start_with(sample_park(Settings { guides }), on_the_day("08:45:00"), (columns, 24))
  expect desk.panel("Slabs")[0] == slabs and desk.panel("Tours")[0] == tours
}

test "the board keeps up with the clock, even if that's set back" {
  var desk = start_on_equator("05:00:00")
  desk.wait(90m)
  expect desk.screen().contains("Good light now, for 0:49:00, on Flat")
  expect desk.screen().contains("06:30 now Flat Creek 18 min 06:48–07:19")
  desk.wait(-2h)
  expect desk.screen().contains("Good light in 1:42:00, on Flat")
}

test "the selection stays on its slab when the order changes" {
  var desk = start_on_equator("05:00:00")
  desk.press(down)
  desk.wait(3h)
  expect desk.selection().contains("Wall") and desk.app.selected_row() == 0
}

test "a screen of any size can be drawn" (columns: u8, rows: u8) {
  var desk = start_on_equator("06:30:00", (Int(columns), Int(rows)))
  _ = desk.screen()
}

test "a preview has the whole day's tours, and stands still until n" {
  var desk = start_on_equator("15:00:30")
  screen = desk.screen_after(right)
  expect screen.contains("PREVIEW (n for now) Sun 21 Mar 2027 15:00:00")
  expect screen.contains("05:53 earlier Flat Creek 18 min 06:11–07:19")
  expect screen.contains("16:22 1:22:00 Flat")

  desk.wait(1h)
  expect desk.screen_after("{left}{left}..,").contains("Fri 19 Mar 2027 15:10:00")
  expect desk.screen_after("n").contains("Equator Sat 20 Mar 2027 16:00:30")
}

test "Enter steps through the selected slab's periods" {
  var desk = start_on_equator("05:00:00")
  expect desk.screen_after("\r").contains("20 Mar 2027 06:12:00")
  expect desk.screen_after("\r").contains("20 Mar 2027 16:41:00")
  expect desk.screen_after("{down}{down}\r").contains("Pit has no good light all year.")
  desk.session.advance(notice_time)
  expect desk.screen().contains("q quit")
}

test "c closes the selected slab's trail, on every day, until it's pressed again" {
  var desk = start_on_equator("05:00:00")
  screen = desk.screen_after("c")
  expect screen.contains("Creek is closed.") and screen.contains("Flat 06:12–07:19 closed")
  expect screen.contains("Good light in 7:12:00, on Wall") and not screen.contains("Flat Creek")
  expect not desk.screen_after(right).contains("Flat Creek")
  expect desk.screen_after("c").contains("Flat Creek")
}

test "the sample print has a shadow in good light, and vanishes at noon" {
  var morning = start_on_equator("06:40:00"), noon = start_on_equator("05:00:00")
  expect morning.screen().contains("Good raking light, 10.1°") and morning.screen().contains("███")
  noon.wait(7h)
  expect noon.screen().contains("Light too high") and not noon.screen().contains("█")
}

test "a slab is deleted only after y" {
  var desk = start_on_equator("05:00:00")
  expect desk.screen_after("d").contains("Delete Flat?")
  expect desk.screen_after(escape).contains("Flat Creek")
  expect not desk.screen_after("dy").contains("Flat")
  expect desk.screen_after("dydydec").contains("Press a to add the first slab.")
}

test "? lists the keys" {
  var desk = start_on_equator("05:00:00", (80, 24))
  expect desk.screen_after("?").contains("Change the park's location")
  expect desk.screen().contains("s Send a guide to the selected slab, on an extra tour")
  expect not desk.screen_after("?").contains("Change the park's location")
}

// Each choice draws the whole screen, so thousands of them would take minutes.
type Choices = List<u8> where it.size <= 100

test "whatever keys are pressed, no tour on the screen is on a closed trail" (choices: Choices) {
  var desk = start_on_equator("05:00:00", (60, 16))
  _ = desk.frame()
  for choice in choices {
    events = desk.session.active_events()
    desk.session.send_event(events[choice % events.size])
    screen = desk.screen()
    for slab in desk.app.board.park.slabs {
      if desk.app.board.park.closed_trails.has(slab.trail) {
        expect not screen.contains("{slab.name} {slab.trail}")
      }
    }
  }
}

// Parks whose clocks are awkward. They're `before` minutes ahead of UTC until `change`, and then
// `after`. These are written out so that the expected times don't come from the zones' library.
table Place  | zone: Str             | latitude: F64 | longitude: F64 | change: Str            | before: Int | after: Int {
  denver     | "America/Denver"      | 38.7          | -109.7         | "2027-03-14T09:00:00Z" | -420        | -360
  st_johns   | "America/St_Johns"    | 47.6          | -52.7          | "2027-03-14T05:30:00Z" | -210        | -150
  santiago   | "America/Santiago"    | -33.4         | -70.7          | "2026-09-06T04:00:00Z" | -240        | -180
  lord_howe  | "Australia/Lord_Howe" | -31.5         | 159.1          | "2027-10-02T15:30:00Z" | 630         | 660
  kathmandu  | "Asia/Kathmandu"      | 27.7          | 85.3           | "2027-12-31T18:15:00Z" | 345         | 345
  kiritimati | "Pacific/Kiritimati"  | 1.9           | -157.4         | "2028-02-29T10:00:00Z" | 840         | 840
  svalbard   | "Arctic/Longyearbyen" | 78.2          | 15.6           | "2027-06-21T22:00:00Z" | 120         | 120
  brisbane   | "Australia/Brisbane"  | -23.0         | 143.0          | "1969-12-31T14:00:00Z" | 600         | 600
}

fn Place.location(self) -> Location {
  Location { name: "Park", latitude: @latitude, longitude: @longitude, time_zone: ZoneName(@zone) }
}

// Minutes since 1970 began, by the park's clocks.
fn Place.local(self, at: Int) -> Int {
  at + if at < minute(@change) { @before } else { @after }
}

fn Place.day(self, at: Int) -> Int { @local(at).floor_div(1440) }

fn Place.clock(self, at: Int) -> Text {
  since_midnight = @local(at).floor_mod(1440)
  "{(since_midnight / 60).zero_pad(2)}:{(since_midnight % 60).zero_pad(2)}"
}

const weekdays = ["Thu", "Fri", "Sat", "Sun", "Mon", "Tue", "Wed"]

// As it should read at this second.
fn Place.time(self, at: Int, second: Int) -> Text {
  if @day(at) == @day(second.floor_div(60)) { return @clock(at) }
  "{weekdays[@day(at).floor_mod(7)]} {@clock(at)}"
}

// For a period that's shorter than a day.
fn Place.period(self, start: Int, end: Int, second: Int) -> Text {
  if start * 60 <= second < end * 60 { return "until {@time(end, second)}" }
  "{@time(start, second)}–{@clock(end)}"
}

// The start of a tour's row.
fn Place.row(self, tour: PlainTour, second: Int) -> Text {
  wait = tour.leave * 60 - second
  countdown: Text = if wait > 0 {
    "{wait / 3600}:{(wait % 3600 / 60).zero_pad(2)}:{(wait % 60).zero_pad(2)}"
  } else if wait > -60 {
    "now"
  } else {
    "earlier"
  }

  "{@time(tour.leave, second)} {countdown} {tour.slab}"
}

fn expect_tours(edit desk: Desk, place: Place, park: Park, second: Int, tours: [PlainTour]) {
  rows = desk.tour_rows()
  expect rows.size == tours.size
  for index, tour in tours {
    slab = park.slabs.first_where(slab => slab.name == tour.slab) else panic("the park has it")
    expected = "{place.row(tour, second)} {slab.trail}"
    if desk.frame().columns < 120 {
      expect rows[index] == expected
    } else {
      viewing = place.period(tour.arrive, tour.end, second)
      expect rows[index] == "{expected} {tour.arrive - tour.leave} min {viewing}"
    }
  }
}

test "the printed tours and periods are the model's, by the park's clocks" {
  (place, seed) = (each(Place.all), each(0..6))
  var rng = random.new(u64(Int(place) * 100 + seed))
  park = Park { ..random_park(edit rng), location: place.location() }
  second = minute(place.change) * 60 - rng.below(24 * 3600)
  now = second.floor_div(60)
  columns = if seed % 2 == 0 { 80 } else { 120 }
  var desk = start_with(park, Moment.from_seconds(second), (columns, 160))
  expect_tours(edit desk, place, park, second, plain_tours(park, now, now + 1440))
  for slab in park.slabs {
    (start, end) = Judge.new(park.location, slab).first_run(now, now + 1440) else continue
    expect desk.screen().contains("{slab.name} {place.period(start, end, second)}")
  }

  // A preview has the next day's tours, from midnight to midnight.
  desk.press(right)
  var tomorrow = List<Int>()
  for at in now..now + 3 * 1440 {
    if place.day(at) == place.day(now) + 1 { tomorrow.push(at) }
  }

  // If the clocks skip this time of day, it's shown as if they hadn't changed yet.
  shown = tomorrow.first_where(at => place.local(at) == place.local(now) + 1440) else now + 1440
  tours = plain_tours(park, tomorrow[0], tomorrow[0] + tomorrow.size)
  expect_tours(edit desk, place, park, shown * 60, tours)
}

test "a leaving time that the clocks show twice says which is meant" {
  slabs = [level_slab("Far", "Rim", [7 * 3600]), level_slab("Near", "Rim", [6 * 3600])]
  park = Park { location: Place.denver.location(), slabs: slabs[..] }
  var desk = start_with(park, moment("2027-11-06T22:00:00-06:00"))
  expect desk.tour_rows()[..3] == [
    "Sun 01:12 MDT 3:12:00 Far Rim",
    "Sun 01:12 MST 4:12:00 Near Rim",
    "Sun 08:08 11:08:00 Far Rim",
  ]
}

// How far down the screen the shadow's cells are on average, at dawn on a level slab.
fn shadow_row(facing: Facing) -> F64 {
  slab = Slab { ..level_slab("Flat", "Creek", []), facing }
  park = Park { ..equator_park(), slabs: [slab] }
  var desk = start_with(park, moment("2027-03-20T07:00:00Z"), (160, 60)), cells = 0, total = 0
  for row, line in desk.screen().lines() {
    cells += line.count("█")
    total += row * line.count("█")
  }

  F64(total) / F64(cells)
}

test "the dawn shadow is at the top of a slab that faces west, and the bottom of one facing east" {
  expect shadow_row(270) + 1.0 < shadow_row(90)
}

test "tours to slabs whose names begin alike say which is which, on a small screen" {
  slabs = [
    level_slab("Theropod Trackway 1", "Rim", [3600]),
    level_slab("Theropod Trackway 2", "Rim", [60]),
  ]
  var desk = start_with(Park { ..equator_park(), slabs: slabs[..] }, moment("2027-03-20T05:00:00Z"))
  tours = desk.tour_rows().join("\n")
  expect tours.contains("Trackway 1") and tours.contains("Trackway 2")
}

// Nothing else on the screen is in these letters, so a name can be found however it's laid out.
const slab_letters = "αβγδεζ足跡"
const trail_letters = "бгджзл山道"

// From one letter to well over a screen's width, with words of any length.
fn random_name(edit rng: random.Rng, letters: Str) -> Name {
  var name = ""
  for _ in 0..rng.between(1, 70) {
    if not name.is_empty() and rng.chance(0.15) { name.add(" ") }
    name.push_char(rng.choice(letters.char_list()) else panic("there are some"))
  }

  Name(name)
}

fn only(letters: Str, text: Str) -> List<Char> {
  wanted = letters.char_list()
  text.char_list().filter(char => wanted.has(char))
}

// The names behind the dialog aren't drawn.
fn Desk.dialog_alone(edit self) -> Text {
  @session
    .render((edit provider) => with ui.View = edit provider { controls.show_dialog(edit @app) })
    .text()
}

test "wherever a name says where to go or what a key did, it's shown whole" (seed: u64) {
  var rng = random.new(seed), park = Park { ..equator_park(), slabs: [] }
  for _ in 0..2 {
    (name, trail) = (random_name(edit rng, slab_letters), random_name(edit rng, trail_letters))
    park.apply(:add_slab(level_slab(name, trail, [60])))
  }

  var desk = start_with(park, moment("2027-03-20T05:00:00Z"), (rng.between(80, 130), 130))
  listed = desk.app.board.outlooks.map(outlook => outlook.slab)
  toured = desk.app.board.tours.map(tour => tour.slab)
  screen = desk.screen()
  for (title, slabs) in [("Slabs, by", listed), ("Tours in", toured)] {
    shown = desk.panel(title).join("\n")
    expect only(slab_letters, shown) == slabs.flat_map(slab => only(slab_letters, slab.name))
    if shown.contains("Trail") {
      expect only(trail_letters, shown) == slabs.flat_map(slab => only(trail_letters, slab.trail))
    }
  }

  first = listed[0]
  expect only(slab_letters, screen.cut_text("╭").0) == only(slab_letters, first.name)

  notice = desk.screen_after("c").split_text("╯").last() else ""
  expect only(trail_letters, notice) == only(trail_letters, first.trail)
  expect notice.contains("closed.")

  desk.press("d")
  expect only(slab_letters, desk.dialog_alone()) == only(slab_letters, first.name)

  desk.press("n")
  desk.set(first.name, :trail, "{first.trail} 2")
  question = desk.dialog_alone()
  expect only(slab_letters, question) == only(slab_letters, first.name)
  expect only(trail_letters, question) == only(trail_letters, first.trail + first.trail)
  expect question.contains("(open)")
}
