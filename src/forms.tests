// What Enter does in a form.
import io
import system { FakeDisk }
import ./desks { clear_field, park_on_disk, start }
import ./park { Settings }

with Fs, Disk, FileInfo, FileControl = FakeDisk.new()

test "Enter leads through a slab's form, and only finishes it at Walk" {
  var desk = start(Settings {}, "08:45:00")
  file = io.read("park.json")
  desk.press_on("Sunset Ledge", "e\r")
  expect desk.session.focused_name() == "trail"
  desk.press("{clear_field}Muddy Gulf\r\r\r\r")
  expect desk.session.focused_name() == "walk" and io.read("park.json") == file

  desk.press("\r")
  slabs = park_on_disk().slabs
  expect desk.app.dialog is none and slabs.size == 5
  expect slabs.any(slab => slab.name == "Sunset Ledge" and slab.trail == "Muddy Gulf")
}

test "Enter stays at a field that isn't valid and says why, until that's mended" {
  var desk = start(Settings {}, "08:45:00")
  (typed, reason) = each(("abc", "Tilt isn't valid."), ("", "Tilt can't be empty."))
  desk.press_on("Sunset Ledge", "e\r\r{clear_field}{typed}\r")
  expect desk.session.focused_name() == "tilt" and desk.screen().contains(reason)
  desk.press("{clear_field}36\r")
  expect desk.session.focused_name() == "facing" and not desk.screen().contains(reason)
}

test "the hours that are typed into the day plan's form send nobody" {
  var desk = start(Settings { guides: 1 }, "08:45:00")
  desk.press("p{clear_field}2\r{clear_field}10:00\r\r\r")
  expect park_on_disk().settings == Settings { guides: 2, opens: 10 * 60 }
  expect desk.app.dialog is none and park_on_disk().sent.tours.is_empty()

  desk.press("g2027-06-21\r")
  expect desk.screen().contains("PREVIEW (n for now) Mon 21 Jun 2027")
}
