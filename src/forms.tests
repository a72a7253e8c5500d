// What Enter does in a form.
import io
import random
import system { FakeDisk }
import ./desks { clear_field, park_on_disk, start }
import ./fields { Field }
import ./park { Settings }

with Fs, Disk, FileInfo, FileControl = FakeDisk.new()

test "Enter leads through a slab's form, and only finishes it at Walk" {
  var desk = start(Settings {}, "08:45:00")
  file = io.read("park.json")
  desk.press_on("Sunset Ledge", "e\r")
  expect desk.session.focused_name() == "trail"
  desk.press("{clear_field}Muddy Gulf\r\r\r\r")
  expect desk.session.focused_name() == "walk" and io.read("park.json") == file

  desk.press("\r")
  slabs = park_on_disk().slabs
  expect desk.app.dialog is none and slabs.size == 5
  expect slabs.any(slab => slab.name == "Sunset Ledge" and slab.trail == "Muddy Gulf")
}

test "Enter stays at a field that isn't valid and says why, until that's mended" {
  var desk = start(Settings {}, "08:45:00")
  (typed, reason) = each(("abc", "Tilt isn't valid."), ("", "Tilt can't be empty."))
  desk.press_on("Sunset Ledge", "e\r\r{clear_field}{typed}\r")
  expect desk.session.focused_name() == "tilt" and desk.screen().contains(reason)
  desk.press("{clear_field}36\r")
  expect desk.session.focused_name() == "facing" and not desk.screen().contains(reason)
}

test "the hours that are typed into the day plan's form send nobody" {
  var desk = start(Settings { guides: 1 }, "08:45:00")
  desk.press("p{clear_field}2\r{clear_field}10:00\r\r\r")
  expect park_on_disk().settings == Settings { guides: 2, opens: 10 * 60 }
  expect desk.app.dialog is none and park_on_disk().sent.tours.is_empty()

  desk.press("g2027-06-21\r")
  expect desk.screen().contains("PREVIEW (n for now) Mon 21 Jun 2027")
}

// The board has a use for each of these keys. Only a name can be made of them.
const board_keys = "dy1cs2nq"

table valid_text(field: Field) -> Str {
  :park_name or :slab_name or :trail => board_keys
  :time_zone                         => "UTC"
  :opens                             => "10:00"
  :closes                            => "20:00"
  :date                              => "2027-06-21"
  else                               => "5"
}

test "whatever is typed, a form keeps it from the board until Enter in its last field" (seed: u64) {
  var rng = random.new(seed), desk = start(Settings { guides: 2 }, "08:45:00")
  (park, file) = (copy desk.app.board.park, io.read("park.json"))
  desk.press(each("e", "a", "l", "p", "g"))
  some(:form(opened)) = copy desk.app.dialog else panic("that key opens a form")
  last = opened.entries.size - 1
  var at = 0, is_valid = opened.entries.map(entry => not entry.text.is_empty())
  for _ in 0..40 {
    field = opened.entries[at].field
    expect desk.session.focused_name() == field.name
    expect desk.app.board.park == park and io.read("park.json") == file
    expect not desk.app.is_previewing and not desk.session.has_quit()

    if rng.chance(0.2) {
      desk.press("\t")
      at = (at + 1) % (last + 1)
    } else if rng.chance(0.5) {
      text = [valid_text(field), valid_text(field), board_keys, ""][rng.below(4)]
      desk.press("{clear_field}{text}")
      is_valid[at] = text == valid_text(field)
    } else {
      desk.press("\r")
      if at == last {
        at = is_valid.find(false) else {
          expect desk.app.dialog is none
          return
        }
      } else if is_valid[at] {
        at += 1
      }

      if not is_valid[at] and field == opened.entries[at].field {
        expect desk.app.dialog is some(:form(open)) and open.complaint.starts_with(field.label)
      }
    }

    expect desk.app.dialog is some(:form(_))
  }
}

test "in each field of each form, the form says what Enter will do" {
  var desk = start(Settings {}, "08:45:00")
  desk.press(each("e", "a", "l", "p", "g"))
  some(:form(opened)) = copy desk.app.dialog else panic("that key opens a form")
  for _ in 1..opened.entries.size {
    expect desk.screen().contains("Enter next field ↑↓")
    desk.press("\t")
  }

  expect desk.screen().contains("Enter finish ↑↓")
}

test "Enter stays at a name that's taken, and at a closing time that isn't after the opening" {
  var desk = start(Settings {}, "08:45:00")
  (keys, field, reason) = each(
    ("e{clear_field}north ramp\r", "slab_name", "Another slab has that name."),
    ("p\r{clear_field}19:00\r\r", "closes", "Opens has to be before Closes."),
  )
  desk.press(keys)
  expect desk.session.focused_name() == field and desk.screen().contains(reason)
}
