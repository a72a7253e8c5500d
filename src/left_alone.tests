// Where the lists are scrolled to when nobody is using the board.
import random
import system { FakeDisk }
import extra/term_ui as ui
import ./desks { Desk, down, end_key, escape, on_the_day, start_with, up }
import ./helpers { sample_park }
import ./park { Settings, Slab }

with Fs, Disk, FileInfo, FileControl = FakeDisk.new()

const wheel_over_slabs = "\x1b[<65;5;6M"
const wheel_over_tours = "\x1b[<65;5;17M"

fn start_with_ten_slabs(clock: Str, settings: Settings = Settings {}) -> Desk {
  var park = sample_park(settings)
  wall = copy park.slabs[2]
  for number in 1..=5 {
    park.apply(:add_slab(Slab { ..wall, name: "Wall {number}" }))
  }

  var desk = start_with(park, on_the_day(clock))
  _ = desk.screen()
  desk
}

fn Desk.shows_slab(edit self, name: Str) -> Bool { @slab_rows().any(row => row.starts_with(name)) }

test "left alone, the slabs are shown from the soonest light, and the selection stays" {
  var desk = start_with_ten_slabs("06:00:00")
  desk.wait_until("07:45:00")
  expect desk.slab_rows()[0].starts_with("Nursery Floor")
  expect desk.screen().contains("╭ Theropod Trackway ─") and not desk.shows_slab("Theropod")

  desk.press("c")
  expect desk.screen().contains("Mesa Loop is closed.") and desk.shows_slab("Theropod Trackway")
}

test "a minute after the last key, both lists go back to the top, but not in a preview" {
  var desk = start_with_ten_slabs("07:45:00")
  is_preview = each(false, true)
  if is_preview { desk.press("g2027-06-15\r") }
  tops = (desk.slab_rows(), desk.tour_rows())
  desk.press(end_key)
  desk.wait_until("07:45:30")
  desk.press("\t{end_key}")
  ends = (desk.slab_rows(), desk.tour_rows())
  expect ends.0[0] != tops.0[0] and ends.1[0] != tops.1[0]

  desk.wait_until("07:46:29")
  expect desk.shows_slab("North Ramp") and desk.tour_rows()[0][..5] == ends.1[0][..5]
  desk.wait_until("07:46:30")
  expect desk.screen().contains("╭ North Ramp ─")
  if is_preview {
    expect (desk.slab_rows(), desk.tour_rows()) == ends
  } else {
    expect desk.slab_rows()[0].starts_with("Nursery Floor")
    expect desk.tour_rows()[0].starts_with("08:42")
  }
}

const any_keys = [
  down,
  up,
  end_key,
  "\x1b[6~",
  "\t",
  "c",
  "d",
  escape,
  "?",
  ".",
  "n",
  "1",
  wheel_over_slabs,
  wheel_over_tours,
]

test "whatever was pressed, a minute without a key shows both lists from the top" (seed: u64) {
  var rng = random.new(seed)
  var desk = start_with_ten_slabs("06:00:00", Settings { guides: rng.below(2) * 9 })
  var is_left_alone = true, unused_for = 0s
  for _ in 0..30 {
    if rng.chance(0.6) {
      (key, row) = (any_keys[rng.below(any_keys.size)], desk.app.selected_row())
      desk.press(key)

      // The wheel does nothing below the last tour, or at the last slab once the board is in use.
      if key == wheel_over_tours and desk.screen().lines()[16].starts_with("│ │") { continue }
      is_in_use = not is_left_alone or desk.app.is_previewing
      if key == wheel_over_slabs and is_in_use and desk.app.selected_row() == row { continue }
      (is_left_alone, unused_for) = (false, 0s)
    } else {
      chosen = copy desk.app.selected()?.slab
      wait = [20s, 59s, 60s, 100m][rng.below(4)]
      desk.wait(wait)
      unused_for += wait
      is_left_alone = is_left_alone or unused_for >= 1m
      _ = desk.screen()
      expect desk.app.selected()?.slab == chosen
    }

    if desk.app.dialog is not none {
      desk.press(escape)
      (is_left_alone, unused_for) = (false, 0s)
    }

    name = copy (desk.app.selected()?.slab.name else panic("the park has slabs"))
    expect desk.screen().contains("╭ {name} ─")
    if is_left_alone and not desk.app.is_previewing {
      expect desk.slab_rows()[0].starts_with(desk.app.board.outlooks[0].slab.name)
      var unscrolled = Desk { app: desk.app, session: ui.Session.new((80, 24)) }
      expect desk.tour_rows() == unscrolled.tour_rows()
    } else {
      expect desk.shows_slab(name)
    }

    // No other slab ever looks selected. The first line is the title bar.
    for marked in ui.highlighted_text(desk.frame()).lines()[1..] {
      expect marked.trim().starts_with(name) or marked.trim() == "O"
    }
  }
}

// Theropod Trackway is selected, and out of sight.
fn start_left_alone() -> Desk {
  var desk = start_with_ten_slabs("06:00:00")
  desk.wait_until("07:45:00")
  expect not desk.shows_slab("Theropod")
  desk
}

test "the first key or turn of the wheel starts from the selected slab, and shows where it ends" {
  var desk = start_left_alone()
  (keys, name) = each(
    (down, "North Ramp"),
    (up, "Wall 5"),
    ("\x1b[5~", "Leaning Wall"),
    ("\r", "Theropod Trackway"),
    ("s", "Theropod Trackway"),
    (wheel_over_slabs, "North Ramp"),
  )
  desk.press(each("", "x"))  // It goes just as far as it would after any other key.
  desk.press(keys)
  expect desk.app.selected()?.slab.name == name and desk.shows_slab(name)
}

test "the tours can be scrolled again once they've been left alone, by keys or by the wheel" {
  var desk = start_left_alone()
  desk.press("\t")
  desk.wait_until("07:46:00")
  top = desk.tour_rows()[0]
  desk.press(each(down, wheel_over_tours))
  expect desk.tour_rows()[0] != top
}

test "the lists stay as they are behind a form or a question, but not behind the list of keys" {
  var desk = start_left_alone()
  key = each("e", "d", "?")
  desk.press(key)
  desk.wait_until("07:47:00")
  expect desk.screen().lines()[4].starts_with(if key == "?" { "│Nurse" } else { "│Lean" })
}

test "a clock that's set back neither delays the return to the top nor undoes it" {
  var desk = start_with_ten_slabs("07:45:00")
  desk.press(end_key)
  for clock in ["07:00:00", "07:01:00"] { desk.wait_until(clock) }
  expect desk.slab_rows()[0].starts_with("Theropod Trackway")
  desk.wait_until("06:59:00")
  expect desk.slab_rows()[0].starts_with("Theropod Trackway")
}

test "a click selects the slab that was under it, and takes the focus back from the tours" {
  var desk = start_left_alone()
  desk.press("\t")
  desk.wait_until("07:46:00")
  desk.press("\x1b[<0;5;6M\x1b[<0;5;6m")
  expect desk.app.selected()?.slab.name == "Sunset Ledge"
  desk.press(down)
  expect desk.app.selected()?.slab.name == "Leaning Wall"
}

test "a turn of the wheel starts the minute again" {
  var desk = start_with_ten_slabs("07:45:00")
  desk.press("\t{end_key}")
  desk.wait_until("07:45:50")
  desk.press(each(wheel_over_slabs, wheel_over_tours))
  desk.wait_until("07:46:40")
  expect not desk.tour_rows()[0].starts_with("08:42")
}

test "a turn of the wheel over a scrollbar doesn't leave a list scrolled for good" {
  var desk = start_left_alone()
  desk.press(each("\x1b[<65;49;6M", "\x1b[<65;49;17M"))
  desk.wait_until("07:46:00")
  expect desk.slab_rows()[0].starts_with("Nursery Floor")
    and desk.tour_rows()[0].starts_with("08:42")
}
