// What rangers see of the day plan in the sample park, at 80 by 24.
import system { FakeDisk }
import ./desks { on_the_day, preview, start, start_copy, start_with }
import ./helpers { level_slab, long_day, moment, one_guide, sample_park }
import ./park { Park, Settings }

with Fs, Disk, FileInfo, FileControl = FakeDisk.new()

test "a preview has the usual tours until there's a guide, and then the plan and its reasons" {
  var desk = start(Settings {})
  desk.press(preview)
  expect desk.app.board.tours.size == 7 and desk.screen().contains("Leave In Slab Trail")

  desk.submit("p", [(:guides, "1")])
  expect desk.screen().contains("Leave In Guide Slab Back")
    and desk.tour_rows() == [
      "08:42 8:42:00 1 Sunset Ledge 10:19",
      "13:36 13:36:00 1 Leaning Wall 14:31",
      "North Ramp: outside hours",
      "Nursery Floor: outside hours",
      "Theropod Trackway: outside hours",
    ]

  desk.submit("p", [(:stay, "61")])
  var restarted = start_copy("00:00:00")
  restarted.press(preview)
  expect desk.tour_rows() == restarted.tour_rows()
    and desk.tour_rows() == [
      "08:42 8:42:00 1 Sunset Ledge 11:05",
      "13:36 13:36:00 1 Leaning Wall 15:17",
      "North Ramp: too little light",
      "Nursery Floor: too little light",
      "Theropod Trackway: outside hours",
    ]
}

test "a slab on a closed trail has neither a tour nor a reason" {
  var desk = start(long_day, "18:00:00")
  desk.press(preview)
  expect desk.tour_rows()[3..] == [
    "17:59 earlier 1 Theropod Trackway 18:50",
    "18:50 0:50:00 1 Nursery Floor 19:29",
    "North Ramp: no guide",
  ]

  desk.select("Theropod Trackway")
  desk.press("c")
  expect desk.tour_rows() == [
    "08:42 earlier 1 Sunset Ledge 10:19",
    "13:36 earlier 1 Leaning Wall 14:31",
    "18:38 0:38:00 1 Nursery Floor 19:17",
    "North Ramp: no guide",
  ]
}

test "a slab is outside hours only if even a free guide couldn't be back by closing" {
  (minutes, last_row) = each(
    (39, "18:50 18:50:00 1 North Ramp 20:39"),
    (38, "North Ramp: no guide"),
    (16, "North Ramp: no guide"),
    (15, "North Ramp: outside hours"),
  )
  var desk = start(Settings { ..long_day, guides: 2, closes: 20 * 60 + minutes })
  desk.press(preview)
  expect desk.tour_rows()[4..] == ["18:38 18:38:00 2 Nursery Floor 19:17", last_row]
}

test "a tour that nobody sends slips for as long as it fits" {
  var desk = start(one_guide, "08:41:59")
  expect desk.tour_rows()[0] == "08:42 0:00:01 1 Sunset Ledge 10:19"
  desk.wait_until("08:42:00")
  expect desk.tour_rows()
    == ["08:42 now 1 Sunset Ledge 10:19", "13:36 4:54:00 1 Leaning Wall 14:31"]
  desk.wait_until("09:49:59")
  expect desk.tour_rows()[0] == "09:49 now 1 Sunset Ledge 11:26"
  desk.wait_until("09:50:00")
  expect desk.tour_rows()
    == ["13:36 3:46:00 1 Leaning Wall 14:31", "Wed 08:42 22:52:00 1 Sunset Ledge 10:19"]
}

test "if nothing fits, the live board doesn't fall back on the usual tours" {
  var desk = start(Settings { ..one_guide, stay: 240 })
  expect desk.screen().contains("No tours to suggest.")
}

test "a wider screen has each tour's trail, and then its walk and period" {
  (columns, extra) = each((120, "Rim"), (160, "Rim 41 min 09:23–10:45"))
  var desk = start_with(sample_park(one_guide), on_the_day("00:00:00"), (columns, 24))
  expect desk.tour_rows()[0] == "08:42 8:42:00 1 Sunset Ledge 10:19 {extra}"
}

test "a long name and times that the clocks show twice are all shown whole" {
  slab = level_slab("Theropod Trackway 12", "Rim", [7 * 3600])
  park = Park { ..sample_park(Settings { guides: 1, opens: 0, closes: 24 * 60 }), slabs: [slab] }
  var desk = start_with(park, moment("2027-11-06T22:00:00-06:00"))
  expect desk.tour_rows()[..2] == ["Sun 01:13 MDT 3:13:00 1 Theropod 14:28", "Trackway 12"]
  expect desk.app.board.plan.tours[0].leave == desk.app.board.tours[0].leave
}
