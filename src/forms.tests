// What Enter does in a form, and what each form does once it's finished.
import io
import random
import system { FakeDisk }
import ./desks {
  clear_field, escape, park_on_disk, preview_copy, preview_sample, start, start_on_equator,
}
import ./fields { Field }
import ./helpers { equator_park, sample_park }
import ./park { Settings, Slab }

with Fs, Disk, FileInfo, FileControl = FakeDisk.new()

test "Enter leads through a slab's form, and only finishes it at Walk" {
  var desk = start(Settings {}, "08:45:00")
  file = io.read("park.json")
  desk.press_on("Sunset Ledge", "e\r")
  expect desk.session.focused_name() == "trail"
  desk.press("{clear_field}Muddy Gulf\r\r\r\r")
  expect desk.session.focused_name() == "walk" and io.read("park.json") == file

  desk.press("\r")
  slabs = park_on_disk().slabs
  expect desk.app.dialog is none and slabs.size == 5
  expect slabs.any(slab => slab.name == "Sunset Ledge" and slab.trail == "Muddy Gulf")
}

test "Enter stays at a field that isn't valid and says why, until that's mended" {
  var desk = start(Settings {}, "08:45:00")
  (typed, reason) = each(("abc", "Tilt isn't valid."), ("", "Tilt can't be empty."))
  desk.press_on("Sunset Ledge", "e\r\r{clear_field}{typed}\r")
  expect desk.session.focused_name() == "tilt" and desk.screen().contains(reason)
  desk.press("{clear_field}36\r")
  expect desk.session.focused_name() == "facing" and not desk.screen().contains(reason)
}

test "Enter in the last field goes back to the first that isn't valid, and then stops at the next" {
  var desk = start(Settings {}, "08:45:00")
  desk.start_form("e", [(:tilt, "abc"), (:skyline, "x")])
  desk.finish()
  expect desk.session.focused_name() == "tilt" and desk.screen().contains("Tilt isn't valid.")
  desk.press("{clear_field}9\r\r\r")
  expect desk.session.focused_name() == "skyline" and desk.screen().contains("Skyline isn't valid.")
}

test "a form that's finished without a change leaves the park as it was" {
  var desk = preview_sample()
  for key in ["l", "p", "e"] {
    desk.submit(key, [])
    expect desk.app.dialog is none and desk.app.backlog.refused.is_empty()
  }

  (saved, sample) = (park_on_disk(), sample_park(Settings {}))
  expect saved.location == sample.location and saved.settings == sample.settings
  expect saved.slabs.size == 5 and sample.slabs.all(slab => saved.slabs.has(slab))
  expect not io.read_text("park.json").contains(`"id"`)
}

test "the hours that are typed into the day plan's form send nobody" {
  var desk = start(Settings { guides: 1 }, "08:45:00")
  desk.press("p{clear_field}2\r{clear_field}10:00\r\r\r")
  expect park_on_disk().settings == Settings { guides: 2, opens: 10 * 60 }
  expect desk.app.dialog is none and park_on_disk().sent.tours.is_empty()

  desk.press("g2027-06-21\r")
  expect desk.screen().contains("PREVIEW (n for now) Mon 21 Jun 2027")
}

// The board has a use for each of these keys. Only a name can be made of them.
const board_keys = "dy1cs2nq"

table valid_text(field: Field) -> Str {
  :park_name or :slab_name or :trail => board_keys
  :time_zone                         => "UTC"
  :opens                             => "10:00"
  :closes                            => "20:00"
  :date                              => "2027-06-21"
  else                               => "5"
}

test "whatever is typed, a form keeps it from the board until Enter in its last field" (seed: u64) {
  var rng = random.new(seed), desk = start(Settings { guides: 2 }, "08:45:00")
  (park, file) = (copy desk.app.board.park, io.read("park.json"))
  desk.press(each("e", "a", "l", "p", "g"))
  some(:form(opened)) = copy desk.app.dialog else panic("that key opens a form")
  last = opened.entries.size - 1
  var at = 0, is_valid = opened.entries.map(entry => not entry.text.is_empty())
  for _ in 0..40 {
    field = opened.entries[at].field
    expect desk.session.focused_name() == field.name
    expect desk.app.board.park == park and io.read("park.json") == file
    expect not desk.app.is_previewing and not desk.session.has_quit()

    if rng.chance(0.2) {
      desk.press("\t")
      at = (at + 1) % (last + 1)
    } else if rng.chance(0.5) {
      text = [valid_text(field), valid_text(field), board_keys, ""][rng.below(4)]
      desk.press("{clear_field}{text}")
      is_valid[at] = text == valid_text(field)
    } else {
      desk.press("\r")
      if at == last {
        at = is_valid.find(false) else {
          expect desk.app.dialog is none
          return
        }
      } else if is_valid[at] {
        at += 1
      }

      if not is_valid[at] and field == opened.entries[at].field {
        expect desk.app.dialog is some(:form(open)) and open.complaint.starts_with(field.label)
      }
    }

    expect desk.app.dialog is some(:form(_))
  }
}

test "in each field of each form, the form says what Enter will do" {
  var desk = start(Settings {}, "08:45:00")
  desk.press(each("e", "a", "l", "p", "g"))
  some(:form(opened)) = copy desk.app.dialog else panic("that key opens a form")
  for _ in 1..opened.entries.size {
    expect desk.screen().contains("Enter next field ↑↓")
    desk.press("\t")
  }

  expect desk.screen().contains("Enter finish ↑↓")
}

test "Enter stays at a name that's taken, and at a closing time that isn't after the opening" {
  var desk = start(Settings {}, "08:45:00")
  (keys, field, reason) = each(
    ("e{clear_field}north ramp\r", "slab_name", "Another slab has that name."),
    ("p\r{clear_field}19:00\r\r", "closes", "Opens has to be before Closes."),
  )
  desk.press(keys)
  expect desk.session.focused_name() == field and desk.screen().contains(reason)
}

test "a slab that's added is selected, and gets its tours" {
  var desk = start_on_equator("05:00:00")
  desk.submit("a", [
    (:slab_name, "Quarry"),
    (:trail, "Rim"),
    (:tilt, "0"),
    (:facing, "s"),
    (:skyline, "E:10"),
    (:walk, "2:30 2:31"),
  ])
  expect desk.screen().contains("06:36 1:36:00 Quarry Rim 6 min 06:42–07:19")
  expect desk.selection().contains("Quarry") and park_on_disk().slabs.size == 4
}

test "a form stays open at the field that's wrong, and Esc leaves the park as it was" {
  var desk = start_on_equator("05:00:00")
  expect desk.screen_after("aWALL\r").contains("Another slab has that name.")
  screen = desk.screen_after("2\rRim\r200\r")
  expect screen.contains("Tilt isn't valid.") and screen.contains("Level is 0")
  expect not desk.screen_after(escape).contains("Add a slab")
    and desk.app.board.park == equator_park()
}

test "editing a slab's name leaves the rest of it as it was" {
  var desk = start_on_equator("05:00:00")
  desk.set("Pit", :slab_name, "Pit two")
  expect desk.app.board.park.slabs.size == 3
  expect desk.app.selected()?.slab == Slab { ..equator_park().slabs[0], name: "Pit two", id: "pit" }
}

test "changing the time zone changes the times" {
  var desk = start_on_equator("05:00:00")
  desk.submit("l", [(:time_zone, "africa/lagos")])
  screen = desk.screen()
  expect screen.contains("06:00:00 WAT") and screen.contains("06:54 0:54:00 Flat")
}

test "g previews any date" {
  var desk = start_on_equator("05:00:00")
  expect desk.screen_after("g2027-02-30\r").contains("Date isn't valid.")
  expect desk.screen_after("{clear_field}2028-02-29\r").contains("Tue 29 Feb 2028 05:00:00")
  expect desk.screen_after("g9999-12-31\r").contains("Previews go from 1900 to 2100.")
}

test "a file without settings has the usual ones, and new ones are shared and kept" {
  var ann = preview_sample(), bo = preview_copy()
  ann.press("p")
  for line in ["Guides 0", "Opens 08:00", "Closes 18:00", "Stay 15"] {
    expect ann.screen().contains(line)
  }

  ann.press(escape)
  ann.submit("p", [(:guides, "9"), (:opens, "0:00"), (:closes, "24:00"), (:stay, "61")])
  bo.sync()
  for desk in [ann, bo, preview_copy()] {
    expect desk.app.board.park.settings == Settings { guides: 9, opens: 0, closes: 1440, stay: 61 }
  }
}

test "the form refuses settings that are out of range, and hours that are no time at all" {
  var ann = preview_sample()
  (field, text, told) = each(
    (Field.guides, "10", "Guides isn't valid."),
    (Field.stay, "4", "Stay isn't valid."),
    (Field.closes, "24:01", "Closes isn't valid."),
    (Field.opens, "18:00", "Opens has to be before Closes."),
  )
  ann.submit("p", [(field, text)])
  expect ann.screen().contains(told) and park_on_disk().settings == Settings {}
}

test "hours that clash with another copy's are refused by the form, or else by the board" {
  var ann = preview_sample(), bo = preview_copy()
  ann.press("p")
  ann.fill(:opens, "12:00")
  bo.submit("p", [(:closes, "11:00")])
  has_read_the_file = each(true, false)
  if has_read_the_file { ann.sync() }
  ann.finish()
  expect park_on_disk().settings == Settings { closes: 11 * 60 }
  expect ann.screen().contains(
    if has_read_the_file { "changed the hours to 08:00–11:00" } else { "plan wasn't changed" }
  )
}
