// Sending a guide by their number, canceling that, and the warning about a closed trail.
import io
import random
import system { FakeDisk }
import ./desks {
  Desk, enter, escape, on_the_day, park_on_disk, preview, slab_on_disk, start, start_copy,
  start_with,
}
import ./helpers { long_day, moment, one_guide, sample_park, two_guides }
import ./park { Settings }
import ./roster { SentTour }

with Fs, Disk, FileInfo, FileControl = FakeDisk.new()

test "a number that sends nobody only says why" {
  var desk = start(two_guides, "08:41:59")
  (keys, reason) = each(
    ("1", "Guide 1 has no tour now. Their next leaves at 08:42."),
    ("2", "Guide 2 has no tour in the next 24 hours."),
    ("9", "There's no guide 9."),
    (".1", "Nobody can be sent from a preview."),
  )
  desk.press(keys)
  expect desk.screen().contains(reason) and park_on_disk().sent.tours.is_empty()
}

const at_the_ledge = "08:50 out 1 Sunset Ledge 10:27"

// Guide 1 is sent to Sunset Ledge, which is selected.
fn start_with_one_out() -> Desk {
  var desk = start(two_guides, "08:50:30")
  desk.select("Sunset Ledge")
  desk.press("1")
  desk
}

test "a sent tour is out until it's back, and its period has no other, whatever it's called" {
  var desk = start_with_one_out()
  name = each("Sunset Ledge", "Dusk")
  if name == "Dusk" { desk.set("Sunset Ledge", :slab_name, name) }
  if each(true, false) { desk = start_copy("08:50:30") }
  expect desk.tour_rows() == [
    "08:50 out 1 {name} 10:27",
    "13:36 4:45:30 1 Leaning Wall 14:31",
    "Wed 08:42 23:51:30 1 {name} 10:19",
  ]

  desk.wait_until("10:26:59")
  expect desk.tour_rows()[0] == "08:50 out 1 {name} 10:27"
  desk.wait_until("10:27:00")
  expect desk.tour_rows()[0] == "13:36 3:09:00 1 Leaning Wall 14:31"
}

test "a sent tour keeps the trail that it left on, and takes its slab's new name and trail" {
  var desk = start_with(sample_park(two_guides), on_the_day("08:45:00"), (160, 24))
  desk.press("1")
  sent = park_on_disk().sent.tours[0]
  expect (sent.slab_identity, sent.slab_name, sent.trail) == ("sunset ledge", "Sunset Ledge", "Rim")
  expect not io.read_text("park.json").contains("last_trail")

  desk.move("Sunset Ledge", "Dusk", "Rim East")
  expect desk.tour_rows()[0] == "08:45 out 1 Dusk 10:22 Rim East"
  expect slab_on_disk("Dusk").id == "sunset ledge"
  expect park_on_disk().sent.tours
    == [SentTour { ..sent, slab_name: "Dusk", last_trail: "Rim East" }]
}

test "a period has no second tour after an edit moves its light past the first one's stay" {
  var desk = start_with_one_out()
  desk.set("Sunset Ledge", :skyline, "45")
  expect desk.app.selected()?.next is some(period)
    and period.start > desk.app.board.minute + 41 + 15
  expect not desk.tour_rows()[1..].any(row => row.contains("Sunset") and not row.starts_with("Wed"))
}

test "a guide stays out when Guides is set to 0, above the usual tours" {
  var desk = start_with_one_out()
  desk.submit("p", [(:guides, "0")])
  expect desk.tour_rows()[..3]
    == [at_the_ledge, "Leave In Slab Trail", "08:50 now Sunset Ledge Rim"]
}

test "a guide isn't free until the time back, even if the clock is set back" {
  var desk = start(long_day, "08:50:00")
  desk.press("1")
  desk.wait_until("06:00:00")
  expect desk.tour_rows()[..2] == [at_the_ledge, "13:36 7:36:00 1 Leaning Wall 14:31"]
}

test "a late tour delays the next, and a preview knows nothing of it" {
  var desk = start(long_day, "18:10:00")
  desk.press(preview)
  unsent = desk.tour_rows()
  desk.press("n1")
  expect desk.tour_rows()[..3] == [
    "18:10 out 1 Theropod Trackway 19:01",
    "19:01 0:51:00 1 Nursery Floor 19:40",
    "Wed 06:02 11:52:00 1 Theropod Trackway 06:53",
  ]

  desk.press(preview)
  expect desk.tour_rows() == unsent and unsent.size == 6
}

test "of two copies that send one guide, the later to save is refused, unless they're identical" {
  var ann = Desk { ..start(long_day, "17:59:00"), can_save: false }
  (clock, back) = each(("18:00", "18:51"), ("17:59", "18:50"))
  var bo = start_copy("{clock}:00")
  ann.press("1")
  bo.press("1")
  ann.wait_until("18:00:00")
  for can_save in [each(true, false), true] {
    ann.can_save = can_save
    ann.sync()
    bo.sync()
    for rows in [ann.tour_rows(), bo.tour_rows()] {
      expect rows.filter(row => row.contains(" out ")) == ["{clock} out 1 Theropod Trackway {back}"]
    }

    expect ann.screen().contains("Guide 1 wasn't sent to Theropod Trackway") == (clock == "18:00")
    expect bo.app.backlog.refused.is_empty()
      and ann.app.backlog.refused.size == if clock == "18:00" { 1 } else { 0 }
  }
}

test "the number of a guide who's out asks to cancel, and y frees the guide and the period" {
  var desk = start(long_day, "18:10:00")
  desk.press("1")
  desk.wait_until("18:11:00")
  (rows, file) = (desk.tour_rows(), io.read("park.json"))
  desk.press("{preview}1")
  expect desk.app.dialog is none and desk.screen().contains("Nobody can be sent from a preview.")

  desk.press("n1")
  expect desk.screen().contains("Guide 1 is out at Theropod Trackway until 19:01.")
  desk.press(escape)
  expect desk.tour_rows() == rows and io.read("park.json") == file

  desk.press("1y")
  var restarted = start_copy("18:11:00")
  expect restarted.tour_rows() == desk.tour_rows()
    and desk.tour_rows()[..2]
      == ["18:11 now 1 Theropod Trackway 19:02", "19:02 0:51:00 1 Nursery Floor 19:41"]
}

test "the board's keys do nothing while it asks whether to cancel a tour" {
  var desk = start(two_guides, "08:45:00")
  question = desk.screen_after("11")
  expect question.contains("Cancel that tour?")
  for key in ["n", "c", "q", enter] { expect desk.screen_after(key) == question }
  expect not desk.session.has_quit() and desk.app.board.park.closed_trails.is_empty()
}

test "a guide who's no longer in the settings can still have their tour canceled" {
  var desk = start_with_one_out()
  desk.submit("p", [(:guides, "0")])
  desk.press("1y")
  expect park_on_disk().sent.tours.is_empty()
}

test "y cancels the tour that was asked about, and not another copy's later one" {
  var ann = start_with_one_out(), bo = start_copy("08:51:00")
  ann.press("1")
  bo.press("1y1")
  if each(true, false) { ann.sync() }
  ann.press("y")
  ann.sync()
  expect ann.times_out() == ["08:51"] and park_on_disk() == bo.app.board.park
}

test "a sending that's canceled before it's saved neither clashes with another copy's nor ends it" {
  var ann = Desk { ..start(long_day, "17:59:00"), can_save: false }
  clock = each("17:59", "18:00")
  var bo = start_copy("{clock}:00")
  ann.press("11y")
  bo.press("1")
  ann.can_save = true
  ann.sync()
  expect ann.times_out() == [clock] and ann.app.backlog.refused.is_empty()
}

test "an unsaved sending doesn't bring back the same tour, once that's been seen and canceled" {
  var ann = Desk { ..start(long_day, "17:59:00"), can_save: false }, bo = start_copy("17:59:00")
  ann.press("1")
  bo.press("1")
  ann.sync()
  bo.press("1y")
  ann.can_save = true
  ann.sync()
  expect park_on_disk().sent.tours.is_empty() and ann.times_out().is_empty()
}

test "a tour that's canceled and sent again while saves fail is saved in the end" {
  var desk = Desk { ..start_with_one_out(), can_save: false }
  desk.press("1y")
  clock = each("08:50", "08:51")
  desk.wait_until("{clock}:45")
  desk.press("1")
  desk.can_save = true
  desk.sync()
  expect desk.times_out() == [clock] and desk.app.backlog.refused.is_empty()
  expect park_on_disk() == desk.app.board.park
}

const warning = "Warning: guide 1 is out on Rim, which is closed."

test "a guide who's out on a closed trail is warned of until the time back, whatever changes" {
  var desk = start_with_one_out()
  expect not desk.screen().contains("Warning")
  for keys in ["c", "dy", "p"] {
    if keys == "p" { desk.submit(keys, [(:stay, "30")]) } else { desk.press(keys) }
    expect desk.screen().contains(warning) and desk.tour_rows()[0] == at_the_ledge
  }

  for keys in [escape, "g2027-12-25\r", "?", "?n"] {
    desk.press(keys)
    desk.session.advance(10s)
    expect desk.screen().contains(warning)
  }

  desk.wait_until("10:26:59")
  expect desk.screen().contains(warning) and desk.tour_rows()[0] == at_the_ledge
  desk.wait_until("10:27:00")
  expect not desk.screen().contains("Warning") and desk.times_out().is_empty()
}

test "the warning is for either name of a trail that was edited, even once the slab is deleted" {
  var desk = start_with_one_out()
  desk.move("Sunset Ledge", "Dusk", "Rim Path")
  (slab, trail) = each(("North Ramp", "Rim"), ("Dusk", "Rim Path"))
  desk.select(slab)
  desk.press("c")
  desk.select("Dusk")
  if each(true, false) { desk.press("dy") }
  expect desk.screen().contains("guide 1 is out on {trail}, which")
  expect desk.tour_rows()[0] == "08:50 out 1 Dusk 10:27"
}

test "a sending stands if another copy has just closed its trail, and both are warned" {
  var ann = start(one_guide, "08:50:00"), bo = start_copy("08:50:00")
  bo.select("Sunset Ledge")
  bo.press("c")
  ann.press("1")
  bo.sync()
  expect ann.screen().contains(warning) and bo.screen().contains(warning)
  bo.press("c")
  expect not bo.screen().contains("Warning")
}

test "guides who are out on the same closed trail share a warning" {
  var desk = start(Settings { ..long_day, guides: 2 })
  desk.app.tick(moment("2027-03-14T09:50:00-06:00"))
  desk.select("North Ramp")
  desk.press("21c")
  expect desk.screen().contains("Warning: guide 1 and guide 2 are out on Rim, which is closed.")
}

test "the warnings for two trails are in the order of their guides" {
  var desk = start(two_guides, "08:45:00")
  desk.press("1")
  desk.press_on("Leaning Wall", "s2c")
  desk.press_on("Sunset Ledge", "c")
  expect desk.screen().contains("{warning}\nWarning: guide 2 is out on Creek Bed, which is closed.")
}

// Each guide's tours on this board, sent or planned, as (guide, leave, back).
fn Desk.bookings(self) -> List<(Int, Int, Int)> {
  sent = @app.board.park.sent.tours.map(tour => (Int(tour.guide), Int(tour.leave), Int(tour.back)))
  (sent + @app.board.plan.tours.map(tour => (Int(tour.guide), tour.leave, tour.back))).sorted()
}

test "whatever three copies do, no guide has two tours at once, and no sending is lost untold" (
  seed: u64,
) {
  var rng = random.new(seed), now = moment("2027-03-14T08:00:00-06:00")
  var desks = [start(two_guides), start_copy("00:00:00"), start_copy("00:00:00")]
  var sendings = List<(Size, SentTour)>(), canceled = List<SentTour>()
  has_extra_tours = each(false, true)
  for _ in 0..40 {
    if rng.chance(0.2) { now += 1m * rng.below(45) }
    who: Size = rng.below(3)
    edit desk = desks[who]
    desk.app.tick(now - 1m * Int(who == 2))  // One's clock is slow.
    if rng.chance(0.3) {
      desk.can_save = rng.chance(0.5)
    } else {
      before = copy desk.app.board.park.sent
      if has_extra_tours and rng.chance(0.5) {
        desk.app.send_extra(1 + rng.below(2), desk.app.board.park.slabs[rng.below(5)])
      } else {
        desk.app.call_guide(1 + rng.below(2))
      }

      for tour in desk.app.board.park.sent.tours {
        if not before.has(tour) { sendings.push((who, tour)) }
      }

      if desk.app.dialog.take() is some(:confirm_cancel(tour)) and rng.chance(0.4) {
        canceled.push(tour)
        desk.app.change(:cancel(tour))
      }
    }

    if rng.chance(0.6) { desk.sync() }
    bookings = desk.bookings()
    for index in 1..bookings.size {
      (earlier, later) = (bookings[index - 1], bookings[index])
      expect earlier.0 != later.0 or earlier.2 <= later.1
    }
  }

  for edit desk in desks {
    desk.can_save = true
    desk.sync()
  }

  for (who, tour) in sendings {
    expect park_on_disk().sent.has(tour)
      or canceled.has(tour)
      or desks[who].app.backlog.refused.any(refused => refused.change == :send(tour))
  }
}
