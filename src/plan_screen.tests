// What rangers see of the day plan in the sample park, at 80 by 24.
import io
import random
import system { FakeDisk }
import extra/term_ui as ui
import ./desks { Desk, down, enter, escape, park_on_disk, right, start, start_copy, start_with }
import ./helpers { level_slab, moment, sample_park }
import ./park { Park, Settings }
import ./roster { SentTour }

with Fs, Disk, FileInfo, FileControl = FakeDisk.new()

const one_guide = Settings { guides: 1 }
const long_day = Settings { guides: 1, opens: 6 * 60, closes: 21 * 60 }

const preview = "g2027-06-15\r"

test "a preview has the usual tours until there's a guide, and then the plan and its reasons" {
  var desk = start(Settings {})
  desk.press(preview)
  expect desk.app.board.tours.size == 7 and desk.screen().contains("Leave In Slab Trail")

  desk.submit("p", [(:guides, "1")])
  expect desk.screen().contains("Leave In Guide Slab Back")
    and desk.tour_rows() == [
      "08:42 8:42:00 1 Sunset Ledge 10:19",
      "13:36 13:36:00 1 Leaning Wall 14:31",
      "North Ramp: outside hours",
      "Nursery Floor: outside hours",
      "Theropod Trackway: outside hours",
    ]

  desk.submit("p", [(:stay, "61")])
  var restarted = start_copy("00:00:00")
  restarted.press(preview)
  expect desk.tour_rows() == restarted.tour_rows()
    and desk.tour_rows() == [
      "08:42 8:42:00 1 Sunset Ledge 11:05",
      "13:36 13:36:00 1 Leaning Wall 15:17",
      "North Ramp: too little light",
      "Nursery Floor: too little light",
      "Theropod Trackway: outside hours",
    ]
}

test "a slab on a closed trail has neither a tour nor a reason" {
  var desk = start(long_day, "18:00:00")
  desk.press(preview)
  expect desk.tour_rows()[3..] == [
    "17:59 earlier 1 Theropod Trackway 18:50",
    "18:50 0:50:00 1 Nursery Floor 19:29",
    "North Ramp: no guide",
  ]

  desk.select("Theropod Trackway")
  desk.press("c")
  expect desk.tour_rows() == [
    "08:42 earlier 1 Sunset Ledge 10:19",
    "13:36 earlier 1 Leaning Wall 14:31",
    "18:38 0:38:00 1 Nursery Floor 19:17",
    "North Ramp: no guide",
  ]
}

test "a slab is outside hours only if even a free guide couldn't be back by closing" {
  (minutes, last_row) = each(
    (39, "18:50 18:50:00 1 North Ramp 20:39"),
    (38, "North Ramp: no guide"),
    (16, "North Ramp: no guide"),
    (15, "North Ramp: outside hours"),
  )
  var desk = start(Settings { ..long_day, guides: 2, closes: 20 * 60 + minutes })
  desk.press(preview)
  expect desk.tour_rows()[4..] == ["18:38 18:38:00 2 Nursery Floor 19:17", last_row]
}

test "a tour that nobody sends slips for as long as it fits" {
  var desk = start(one_guide, "08:41:59")
  expect desk.tour_rows()[0] == "08:42 0:00:01 1 Sunset Ledge 10:19"
  desk.wait_until("08:42:00")
  expect desk.tour_rows()
    == ["08:42 now 1 Sunset Ledge 10:19", "13:36 4:54:00 1 Leaning Wall 14:31"]
  desk.wait_until("09:49:59")
  expect desk.tour_rows()[0] == "09:49 now 1 Sunset Ledge 11:26"
  desk.wait_until("09:50:00")
  expect desk.tour_rows()
    == ["13:36 3:46:00 1 Leaning Wall 14:31", "Wed 08:42 22:52:00 1 Sunset Ledge 10:19"]
}

test "if nothing fits, the live board doesn't fall back on the usual tours" {
  var desk = start(Settings { ..one_guide, stay: 240 })
  expect desk.screen().contains("No tours to suggest.")
}

test "a wider screen has each tour's trail, and then its walk and period" {
  (columns, extra) = each((120, "Rim"), (160, "Rim 41 min 09:23–10:45"))
  var desk = Desk { ..start(one_guide), session: ui.Session.new((columns, 24)) }
  expect desk.tour_rows()[0] == "08:42 8:42:00 1 Sunset Ledge 10:19 {extra}"
}

test "a number that sends nobody only says why" {
  var desk = start(Settings { guides: 2 }, "08:41:59")
  (keys, reason) = each(
    ("1", "Guide 1 has no tour now. Their next leaves at 08:42."),
    ("2", "Guide 2 has no tour in the next 24 hours."),
    ("9", "There's no guide 9."),
    (".1", "Nobody can be sent from a preview."),
  )
  desk.press(keys)
  expect desk.screen().contains(reason) and park_on_disk().sent.tours.is_empty()
}

const at_the_ledge = "08:50 out 1 Sunset Ledge 10:27"

// Guide 1 is sent to Sunset Ledge, which is selected.
fn start_with_one_out() -> Desk {
  var desk = start(Settings { guides: 2 }, "08:50:30")
  desk.select("Sunset Ledge")
  desk.press("1")
  desk
}

test "a sent tour is out until it's back, and its period has no other, whatever it's called" {
  var desk = start_with_one_out()
  name = each("Sunset Ledge", "Dusk")
  if name == "Dusk" { desk.set("Sunset Ledge", :slab_name, name) }
  if each(true, false) { desk = start_copy("08:50:30") }
  expect desk.tour_rows() == [
    "08:50 out 1 {name} 10:27",
    "13:36 4:45:30 1 Leaning Wall 14:31",
    "Wed 08:42 23:51:30 1 {name} 10:19",
  ]

  desk.wait_until("10:26:59")
  expect desk.tour_rows()[0] == "08:50 out 1 {name} 10:27"
  desk.wait_until("10:27:00")
  expect desk.tour_rows()[0] == "13:36 3:09:00 1 Leaning Wall 14:31"
}

test "a period has no second tour after an edit moves its light past the first one's stay" {
  var desk = start_with_one_out()
  desk.set("Sunset Ledge", :skyline, "45")
  expect desk.app.selected()?.next is some(period)
    and period.start > desk.app.board.minute + 41 + 15
  expect not desk.tour_rows()[1..].any(row => row.contains("Sunset") and not row.starts_with("Wed"))
}

test "a guide stays out when Guides is set to 0, above the usual tours" {
  var desk = start_with_one_out()
  desk.submit("p", [(:guides, "0")])
  expect desk.tour_rows()[..3]
    == [at_the_ledge, "Leave In Slab Trail", "08:50 now Sunset Ledge Rim"]
}

test "a guide isn't free until the time back, even if the clock is set back" {
  var desk = start(long_day, "08:50:00")
  desk.press("1")
  desk.wait_until("06:00:00")
  expect desk.tour_rows()[..2] == [at_the_ledge, "13:36 7:36:00 1 Leaning Wall 14:31"]
}

test "a late tour delays the next, and a preview knows nothing of it" {
  var desk = start(long_day, "18:10:00")
  desk.press(preview)
  unsent = desk.tour_rows()
  desk.press("n1")
  expect desk.tour_rows()[..3] == [
    "18:10 out 1 Theropod Trackway 19:01",
    "19:01 0:51:00 1 Nursery Floor 19:40",
    "Wed 06:02 11:52:00 1 Theropod Trackway 06:53",
  ]

  desk.press(preview)
  expect desk.tour_rows() == unsent and unsent.size == 6
}

test "of two copies that send one guide, the later to save is refused, unless they're identical" {
  var ann = Desk { ..start(long_day, "17:59:00"), can_save: false }
  (clock, back) = each(("18:00", "18:51"), ("17:59", "18:50"))
  var bo = start_copy("{clock}:00")
  ann.press("1")
  bo.press("1")
  ann.wait_until("18:00:00")
  for can_save in [each(true, false), true] {
    ann.can_save = can_save
    ann.sync()
    bo.sync()
    for rows in [ann.tour_rows(), bo.tour_rows()] {
      expect rows.filter(row => row.contains(" out ")) == ["{clock} out 1 Theropod Trackway {back}"]
    }

    expect ann.screen().contains("Guide 1 wasn't sent to Theropod Trackway") == (clock == "18:00")
    expect bo.app.refused.is_empty()
      and ann.app.refused.size == if clock == "18:00" { 1 } else { 0 }
  }
}

test "the number of a guide who's out asks to cancel, and y frees the guide and the period" {
  var desk = start(long_day, "18:10:00")
  desk.press("1")
  desk.wait_until("18:11:00")
  (rows, file) = (desk.tour_rows(), io.read("park.json"))
  desk.press("{preview}1")
  expect desk.app.dialog is none and desk.screen().contains("Nobody can be sent from a preview.")

  desk.press("n1")
  expect desk.screen().contains("Guide 1 is out at Theropod Trackway until 19:01.")
  desk.press(escape)
  expect desk.tour_rows() == rows and io.read("park.json") == file

  desk.press("1y")
  var restarted = start_copy("18:11:00")
  expect restarted.tour_rows() == desk.tour_rows()
    and desk.tour_rows()[..2]
      == ["18:11 now 1 Theropod Trackway 19:02", "19:02 0:51:00 1 Nursery Floor 19:41"]
}

test "a guide who's no longer in the settings can still have their tour canceled" {
  var desk = start_with_one_out()
  desk.submit("p", [(:guides, "0")])
  desk.press("1y")
  expect park_on_disk().sent.tours.is_empty()
}

fn times_out(edit desk: Desk) -> List<Text> {
  desk.tour_rows().filter_map(row => if row.contains(" out ") { "{row[..5]}" } else { none })
}

test "y cancels the tour that was asked about, and not another copy's later one" {
  var ann = start_with_one_out(), bo = start_copy("08:51:00")
  ann.press("1")
  bo.press("1y1")
  if each(true, false) { ann.sync() }
  ann.press("y")
  ann.sync()
  expect times_out(edit ann) == ["08:51"] and park_on_disk() == bo.app.board.park
}

test "a sending that's canceled before it's saved neither clashes with another copy's nor ends it" {
  var ann = Desk { ..start(long_day, "17:59:00"), can_save: false }
  clock = each("17:59", "18:00")
  var bo = start_copy("{clock}:00")
  ann.press("11y")
  bo.press("1")
  ann.can_save = true
  ann.sync()
  expect times_out(edit ann) == [clock] and ann.app.refused.is_empty()
}

test "an unsaved sending doesn't bring back the same tour, once that's been seen and canceled" {
  var ann = Desk { ..start(long_day, "17:59:00"), can_save: false }, bo = start_copy("17:59:00")
  ann.press("1")
  bo.press("1")
  ann.sync()
  bo.press("1y")
  ann.can_save = true
  ann.sync()
  expect park_on_disk().sent.tours.is_empty() and times_out(edit ann).is_empty()
}

test "a tour that's canceled and sent again while saves fail is saved in the end" {
  var desk = Desk { ..start_with_one_out(), can_save: false }
  desk.press("1y")
  clock = each("08:50", "08:51")
  desk.wait_until("{clock}:45")
  desk.press("1")
  desk.can_save = true
  desk.sync()
  expect times_out(edit desk) == [clock] and desk.app.refused.is_empty()
  expect park_on_disk() == desk.app.board.park
}

const warning = "Warning: guide 1 is out on Rim, which is closed."

test "a guide who's out on a closed trail is warned of until the time back, whatever changes" {
  var desk = start_with_one_out()
  expect not desk.screen().contains("Warning")
  for keys in ["c", "dy", "p"] {
    if keys == "p" { desk.submit(keys, [(:stay, "30")]) } else { desk.press(keys) }
    expect desk.screen().contains(warning) and desk.tour_rows()[0] == at_the_ledge
  }

  for keys in [escape, "g2027-12-25\r", "?", "?n"] {
    desk.press(keys)
    desk.session.advance(10s)
    expect desk.screen().contains(warning)
  }

  desk.wait_until("10:26:59")
  expect desk.screen().contains(warning) and desk.tour_rows()[0] == at_the_ledge
  desk.wait_until("10:27:00")
  expect not desk.screen().contains("Warning") and times_out(edit desk).is_empty()
}

test "the warning is for either name of a trail that was edited, even once the slab is deleted" {
  var desk = start_with_one_out()
  desk.move("Sunset Ledge", "Dusk", "Rim Path")
  (slab, trail) = each(("North Ramp", "Rim"), ("Dusk", "Rim Path"))
  desk.select(slab)
  desk.press("c")
  desk.select("Dusk")
  if each(true, false) { desk.press("dy") }
  expect desk.screen().contains("guide 1 is out on {trail}, which")
  expect desk.tour_rows()[0] == "08:50 out 1 Dusk 10:27"
}

test "a sending stands if another copy has just closed its trail, and both are warned" {
  var ann = start(one_guide, "08:50:00"), bo = start_copy("08:50:00")
  bo.select("Sunset Ledge")
  bo.press("c")
  ann.press("1")
  bo.sync()
  expect ann.screen().contains(warning) and bo.screen().contains(warning)
  bo.press("c")
  expect not bo.screen().contains("Warning")
}

test "guides who are out on the same closed trail share a warning" {
  var desk = start(Settings { ..long_day, guides: 2 })
  desk.app.tick(moment("2027-03-14T09:50:00-06:00"))
  desk.select("North Ramp")
  desk.press("21c")
  expect desk.screen().contains("Warning: guide 1 and guide 2 are out on Rim, which is closed.")
}

// Each guide's tours on this board, sent or planned, as (guide, leave, back).
fn Desk.bookings(self) -> List<(Int, Int, Int)> {
  sent = @app.board.park.sent.tours.map(tour => (Int(tour.guide), Int(tour.leave), Int(tour.back)))
  (sent + @app.board.plan.tours.map(tour => (Int(tour.guide), tour.leave, tour.back))).sorted()
}

test "whatever three copies do, no guide has two tours at once, and no sending is lost untold" (
  seed: u64,
) {
  var rng = random.new(seed), now = moment("2027-03-14T08:00:00-06:00")
  var desks = [start(Settings { guides: 2 }), start_copy("00:00:00"), start_copy("00:00:00")]
  var sendings = List<(Size, SentTour)>(), canceled = List<SentTour>()
  has_extra_tours = each(false, true)
  for _ in 0..40 {
    if rng.chance(0.2) { now += 1m * rng.below(45) }
    who: Size = rng.below(3)
    edit desk = desks[who]
    desk.app.tick(now - 1m * Int(who == 2))  // One's clock is slow.
    if rng.chance(0.3) {
      desk.can_save = rng.chance(0.5)
    } else {
      before = copy desk.app.board.park.sent
      if has_extra_tours and rng.chance(0.5) {
        desk.app.send_extra(1 + rng.below(2), desk.app.board.park.slabs[rng.below(5)])
      } else {
        desk.app.call_guide(1 + rng.below(2))
      }

      for tour in desk.app.board.park.sent.tours {
        if not before.has(tour) { sendings.push((who, tour)) }
      }

      if desk.app.dialog.take() is some(:confirm_cancel(tour)) and rng.chance(0.4) {
        canceled.push(tour)
        desk.app.change(:cancel(tour))
      }
    }

    if rng.chance(0.6) { desk.sync() }
    bookings = desk.bookings()
    for index in 1..bookings.size {
      (earlier, later) = (bookings[index - 1], bookings[index])
      expect earlier.0 != later.0 or earlier.2 <= later.1
    }
  }

  for edit desk in desks {
    desk.can_save = true
    desk.sync()
  }

  for (who, tour) in sendings {
    expect park_on_disk().sent.has(tour)
      or canceled.has(tour)
      or desks[who].app.refused.any(refused => refused.change == :send(tour))
  }
}

test "a long name and times that the clocks show twice are all shown whole" {
  slab = level_slab("Theropod Trackway 12", "Rim", [7 * 3600])
  park = Park { ..sample_park(Settings { guides: 1, opens: 0, closes: 24 * 60 }), slabs: [slab] }
  var desk = start_with(park, moment("2027-11-06T22:00:00-06:00"))
  expect desk.tour_rows()[..2] == ["Sun 01:13 MDT 3:13:00 1 Theropod 14:28", "Trackway 12"]
  expect desk.app.board.plan.tours[0].leave == desk.app.board.tours[0].leave
}

const two_guides = Settings { guides: 2 }

// The rows of the tours that leave today, or have left.
fn Desk.today(edit self) -> List<Text> { @tour_rows().filter(row => not row.starts_with("Wed")) }

test "an extra tour takes the place of the one that was planned for its period" {
  var desk = start(two_guides, "08:50:00")
  expect desk.tour_rows()[0] == "08:50 now 1 Sunset Ledge 10:27"
  desk.press_on("Sunset Ledge", "s2")
  if each(true, false) { desk = start_copy("08:50:00") }
  expect desk.app.dialog is none
    and desk.today() == ["08:50 out 2 Sunset Ledge 10:27", "13:36 4:46:00 1 Leaning Wall 14:31"]
}

test "an extra tour may join a guide who's there, but needs one who's free" {
  var desk = start(two_guides, "08:42:00")
  desk.press("1")
  desk.wait_until("09:00:00")
  (park, file) = (copy desk.app.board.park, io.read("park.json"))
  for (keys, reason) in [
    ("s1", "Nobody was sent. Guide 1 is out at Sunset Ledge until 10:19."),
    ("s3", "Nobody was sent. There's no guide 3."),
  ] {
    desk.press_on("Sunset Ledge", keys)
    expect desk.screen().contains(reason) and desk.app.dialog is none
    expect desk.app.board.park == park and io.read("park.json") == file
  }

  desk.press("s2")
  expect desk.tour_rows()[..2]
    == ["08:42 out 1 Sunset Ledge 10:19", "09:00 out 2 Sunset Ledge 10:37"]
  expect not desk.screen().contains("Nobody was sent")
}

test "an extra tour may run after closing" {
  var desk = start(one_guide, "18:55:00")
  desk.press_on("Nursery Floor", "s1")
  expect desk.today() == ["18:55 out 1 Nursery Floor 19:34"]
}

test "an extra tour displaces planned ones, until it's canceled" {
  var desk = start(long_day, "18:28:00")
  expect desk.tour_rows()[0] == "18:28 now 1 Theropod Trackway 19:19"
  desk.press_on("North Ramp", "s1")
  expect desk.today() == ["18:28 out 1 North Ramp 20:17"]
  desk.wait_until("18:29:00")
  desk.press("1y")
  expect desk.tour_rows()[0] == "18:29 now 1 Theropod Trackway 19:20"
  expect park_on_disk().sent.tours.is_empty()
}

test "Esc sends nobody, and an extra tour leaves when the number is pressed" {
  var desk = start(two_guides, "09:00:00")
  desk.select("Sunset Ledge")
  (board, file) = (desk.screen(), io.read("park.json"))
  desk.press("s")
  question = desk.screen()
  expect question.contains("Which guide goes to Sunset Ledge?")
  desk.press("0scdyq{enter}{down}{right}")
  expect desk.screen() == question
  desk.press(escape)
  expect desk.screen() == board and io.read("park.json") == file

  desk.press("s")
  desk.wait_until("09:03:59")
  desk.press("2")
  expect desk.tour_rows()[0] == "09:03 out 2 Sunset Ledge 10:40"
}

test "with no guides, in a preview or with no slabs, s only says why not" {
  (settings, keys, reason) = each(
    (Settings {}, "", "There are no guides to send."),
    (two_guides, preview, "Nobody can be sent from a preview."),
    (two_guides, "dydydydydy", "There's no slab to send a guide to."),
  )
  var desk = start(settings, "09:00:00")
  desk.press_on("Sunset Ledge", keys)
  file = io.read("park.json")
  desk.press("s")
  expect desk.screen().contains(reason) and desk.app.dialog is none and io.read("park.json") == file
}

test "no extra tour goes into the shade, or on a closed trail" {
  (clock, keys, reason) = each(
    ("23:00:00", "s1", "The sun is down at 23:41, during the stay at Sunset Ledge."),
    ("06:00:00", "s1", "Sun behind the skyline at 06:41, during the stay at Sunset Ledge."),
    ("08:00:00", "s1", "Sun below the surface at 08:41, during the stay at Sunset Ledge."),
    ("09:00:00", "cs1", "Sunset Ledge is on Rim, which is closed."),
  )
  var desk = start(two_guides, clock)
  desk.press_on("Sunset Ledge", keys)
  expect desk.screen().replace("\n", " ").contains("Nobody was sent. {reason}")
  expect desk.app.board.park.sent.tours.is_empty() and park_on_disk().sent.tours.is_empty()
}

test "an extra tour in poor light takes no period from the plan" {
  var desk = start(two_guides, "10:00:00")
  desk.press_on("Leaning Wall", "s1")
  expect desk.today() == ["10:00 out 1 Leaning Wall 10:55", "13:36 3:36:00 1 Leaning Wall 14:31"]
}

test "two copies' tours to one period both stand, unless they're for the same guide" {
  var ann = Desk { ..start(two_guides, "08:45:00"), can_save: false }, bo = start_copy("08:46:00")
  guide = each(2, 1)
  ann.press("1")
  bo.press_on("Sunset Ledge", "s{guide}")
  ann.wait_until("08:46:00")
  if each(true, false) { ann.sync() }
  ann.can_save = true
  ann.sync()
  bo.sync()

  var expected: List<Text> = ["08:46 out {guide} Sunset Ledge 10:23"]
  if guide == 2 { expected.insert(0, "08:45 out 1 Sunset Ledge 10:22") }
  for rows in [ann.tour_rows(), bo.tour_rows()] {
    expect rows.filter(row => row.contains(" out ")) == expected
  }

  expect ann.screen().contains("Guide 1 wasn't sent to Sunset Ledge") == (guide == 1)
  expect bo.app.refused.is_empty()
}

test "an extra tour that's saved later is refused, unless it's the same as the other copy's" {
  var ann = Desk { ..start(two_guides, "08:45:00"), can_save: false }
  clock = each("08:45", "08:46")
  var bo = start_copy("{clock}:00")
  ann.press_on("Sunset Ledge", "s1")
  bo.press("1")
  ann.can_save = true
  ann.sync()
  expect times_out(edit ann) == [clock] and park_on_disk() == bo.app.board.park
  expect ann.screen().contains("Guide 1 wasn't sent to Sunset Ledge") == (clock == "08:46")
}

test "an extra tour is saved just as the planned one that leaves then would be" {
  var desk = start_with_one_out()
  file = io.read("park.json")
  desk.press("1ys1")
  expect io.read("park.json") == file
  desk.press("c")
  expect desk.screen().contains(warning)
}

test "the question is for the slab that it named, as that is when the number is pressed" {
  var ann = start(two_guides, "09:00:00"), bo = start_copy("09:00:00")
  ann.press_on("Sunset Ledge", "s")
  bo.select("Sunset Ledge")
  bo.submit("e", [(:slab_name, "Dusk"), (:walk, "30")])
  bo.set("Leaning Wall", :slab_name, "Sunset Ledge")
  ann.sync()
  expect ann.screen().contains("Which guide goes to Dusk?")
  ann.press("2")
  expect ann.tour_rows()[0] == "09:00 out 2 Dusk 10:15"
}

test "nobody is sent if another copy has got in the way while the question was open" {
  var ann = start(two_guides, "09:00:00"), bo = start_copy("09:00:00")
  ann.press_on("Sunset Ledge", "s")
  (keys, reason) = each(
    ("dy", "Another copy has deleted Sunset Ledge."),
    ("c", "Sunset Ledge is on Rim, which is closed."),
    ("s2", "Guide 2 is out at Sunset Ledge until 10:37."),
    ("p", "There's no guide 2."),
  )
  bo.select("Sunset Ledge")
  if keys == "p" { bo.submit(keys, [(:guides, "0")]) } else { bo.press(keys) }
  if keys == "dy" { bo.set("Leaning Wall", :slab_name, "Sunset Ledge") }
  ann.sync()
  ann.press("2")
  expect ann.screen().contains(reason) and park_on_disk() == bo.app.board.park
}
