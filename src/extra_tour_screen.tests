// Sending a guide on an extra tour, by `s`.
import io
import system { FakeDisk }
import ./desks { Desk, down, enter, escape, park_on_disk, preview, right, start, start_copy }
import ./helpers { long_day, one_guide, two_guides }
import ./park { Settings }

with Fs, Disk, FileInfo, FileControl = FakeDisk.new()

// The rows of the tours that leave today, or have left.
fn Desk.today(edit self) -> List<Text> { @tour_rows().filter(row => not row.starts_with("Wed")) }

test "an extra tour takes the place of the one that was planned for its period" {
  var desk = start(two_guides, "08:50:00")
  expect desk.tour_rows()[0] == "08:50 now 1 Sunset Ledge 10:27"
  desk.press_on("Sunset Ledge", "s2")
  if each(true, false) { desk = start_copy("08:50:00") }
  expect desk.app.dialog is none
    and desk.today() == ["08:50 out 2 Sunset Ledge 10:27", "13:36 4:46:00 1 Leaning Wall 14:31"]
}

test "an extra tour may join a guide who's there, but needs one who's free" {
  var desk = start(two_guides, "08:42:00")
  desk.press("1")
  desk.wait_until("09:00:00")
  (park, file) = (copy desk.app.board.park, io.read("park.json"))
  for (keys, reason) in [
    ("s1", "Nobody was sent. Guide 1 is out at Sunset Ledge until 10:19."),
    ("s3", "Nobody was sent. There's no guide 3."),
  ] {
    desk.press_on("Sunset Ledge", keys)
    expect desk.screen().contains(reason) and desk.app.dialog is none
    expect desk.app.board.park == park and io.read("park.json") == file
  }

  desk.press("s2")
  expect desk.tour_rows()[..2]
    == ["08:42 out 1 Sunset Ledge 10:19", "09:00 out 2 Sunset Ledge 10:37"]
  expect not desk.screen().contains("Nobody was sent")
}

test "an extra tour may run after closing" {
  var desk = start(one_guide, "18:55:00")
  desk.press_on("Nursery Floor", "s1")
  expect desk.today() == ["18:55 out 1 Nursery Floor 19:34"]
}

test "an extra tour displaces planned ones, until it's canceled" {
  var desk = start(long_day, "18:28:00")
  expect desk.tour_rows()[0] == "18:28 now 1 Theropod Trackway 19:19"
  desk.press_on("North Ramp", "s1")
  expect desk.today() == ["18:28 out 1 North Ramp 20:17"]
  desk.wait_until("18:29:00")
  desk.press("1y")
  expect desk.tour_rows()[0] == "18:29 now 1 Theropod Trackway 19:20"
  expect park_on_disk().sent.tours.is_empty()
}

test "Esc sends nobody, and an extra tour leaves when the number is pressed" {
  var desk = start(two_guides, "09:00:00")
  desk.select("Sunset Ledge")
  (board, file) = (desk.screen(), io.read("park.json"))
  desk.press("s")
  question = desk.screen()
  expect question.contains("Which guide goes to Sunset Ledge?")
  desk.press("0scdyq{enter}{down}{right}")
  expect desk.screen() == question
  desk.press(escape)
  expect desk.screen() == board and io.read("park.json") == file

  desk.press("s")
  desk.wait_until("09:03:59")
  desk.press("2")
  expect desk.tour_rows()[0] == "09:03 out 2 Sunset Ledge 10:40"
}

test "with no guides, in a preview or with no slabs, s only says why not" {
  (settings, keys, reason) = each(
    (Settings {}, "", "There are no guides to send."),
    (two_guides, preview, "Nobody can be sent from a preview."),
    (two_guides, "dydydydydy", "There's no slab to send a guide to."),
  )
  var desk = start(settings, "09:00:00")
  desk.press_on("Sunset Ledge", keys)
  file = io.read("park.json")
  desk.press("s")
  expect desk.screen().contains(reason) and desk.app.dialog is none and io.read("park.json") == file
}

test "no extra tour goes into the shade, or on a closed trail" {
  (clock, keys, reason) = each(
    ("23:00:00", "s1", "The sun is down at 23:41, during the stay at Sunset Ledge."),
    ("06:00:00", "s1", "Sun behind the skyline at 06:41, during the stay at Sunset Ledge."),
    ("08:00:00", "s1", "Sun below the surface at 08:41, during the stay at Sunset Ledge."),
    ("09:00:00", "cs1", "Sunset Ledge is on Rim, which is closed."),
  )
  var desk = start(two_guides, clock)
  desk.press_on("Sunset Ledge", keys)
  expect desk.screen().replace("\n", " ").contains("Nobody was sent. {reason}")
  expect desk.app.board.park.sent.tours.is_empty() and park_on_disk().sent.tours.is_empty()
}

test "an extra tour in poor light takes no period from the plan" {
  var desk = start(two_guides, "10:00:00")
  desk.press_on("Leaning Wall", "s1")
  expect desk.today() == ["10:00 out 1 Leaning Wall 10:55", "13:36 3:36:00 1 Leaning Wall 14:31"]
}

test "two copies' tours to one period both stand, unless they're for the same guide" {
  var ann = Desk { ..start(two_guides, "08:45:00"), can_save: false }, bo = start_copy("08:46:00")
  guide = each(2, 1)
  ann.press("1")
  bo.press_on("Sunset Ledge", "s{guide}")
  ann.wait_until("08:46:00")
  if each(true, false) { ann.sync() }
  ann.can_save = true
  ann.sync()
  bo.sync()

  var expected: List<Text> = ["08:46 out {guide} Sunset Ledge 10:23"]
  if guide == 2 { expected.insert(0, "08:45 out 1 Sunset Ledge 10:22") }
  for rows in [ann.tour_rows(), bo.tour_rows()] {
    expect rows.filter(row => row.contains(" out ")) == expected
  }

  expect ann.screen().contains("Guide 1 wasn't sent to Sunset Ledge") == (guide == 1)
  expect bo.app.backlog.refused.is_empty()
}

test "an extra tour that's saved later is refused, unless it's the same as the other copy's" {
  var ann = Desk { ..start(two_guides, "08:45:00"), can_save: false }
  clock = each("08:45", "08:46")
  var bo = start_copy("{clock}:00")
  ann.press_on("Sunset Ledge", "s1")
  bo.press("1")
  ann.can_save = true
  ann.sync()
  expect ann.times_out() == [clock] and park_on_disk() == bo.app.board.park
  expect ann.screen().contains("Guide 1 wasn't sent to Sunset Ledge") == (clock == "08:46")
}

test "an extra tour is saved just as the planned one that leaves then would be" {
  var desk = start(two_guides, "08:50:30")
  desk.press_on("Sunset Ledge", "1")
  file = io.read("park.json")
  desk.press("1ys1")
  expect io.read("park.json") == file
  desk.press("c")
  expect desk.screen().contains("Warning: guide 1 is out on Rim, which is closed.")
}

test "the question is for the slab that it named, as that is when the number is pressed" {
  var ann = start(two_guides, "09:00:00"), bo = start_copy("09:00:00")
  ann.press_on("Sunset Ledge", "s")
  bo.select("Sunset Ledge")
  bo.submit("e", [(:slab_name, "Dusk"), (:walk, "30")])
  bo.set("Leaning Wall", :slab_name, "Sunset Ledge")
  ann.sync()
  expect ann.screen().contains("Which guide goes to Dusk?")
  ann.press("2")
  expect ann.tour_rows()[0] == "09:00 out 2 Dusk 10:15"
}

test "nobody is sent if another copy has got in the way while the question was open" {
  var ann = start(two_guides, "09:00:00"), bo = start_copy("09:00:00")
  ann.press_on("Sunset Ledge", "s")
  (keys, reason) = each(
    ("dy", "Another copy has deleted Sunset Ledge."),
    ("c", "Sunset Ledge is on Rim, which is closed."),
    ("s2", "Guide 2 is out at Sunset Ledge until 10:37."),
    ("p", "There's no guide 2."),
  )
  bo.select("Sunset Ledge")
  if keys == "p" { bo.submit(keys, [(:guides, "0")]) } else { bo.press(keys) }
  if keys == "dy" { bo.set("Leaning Wall", :slab_name, "Sunset Ledge") }
  ann.sync()
  ann.press("2")
  expect ann.screen().contains(reason) and park_on_disk() == bo.app.board.park
}
