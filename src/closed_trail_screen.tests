// The question that's asked before an edit takes a slab off a closed trail.
import io
import random
import system { FakeDisk }
import ./backlog
import ./days { start_of }
import ./desks {
  Desk, enter, escape, park_on_disk, preview_copy, preview_sample, right, slab_on_disk, up,
}
import ./fields { Field }
import ./helpers { equator_park, level_slab }
import ./park { Name, Park }

with Fs, Disk, FileInfo, FileControl = FakeDisk.new()

// The leaving times of the previewed day's tours.
fn Desk.tours(self) -> Text {
  @app.board.tours.map(tour => @app.zone().format("%R", start_of(tour.leave))).join(" ")
}

const theropod = "Theropod Trackway"
const tours_without_mesa_loop = "07:30 08:42 13:36 18:27 18:38"

fn start_with_mesa_loop_closed() -> Desk {
  var desk = preview_sample()
  desk.press_on(theropod, "c")
  desk
}

fn Desk.is_asked(edit self) -> Bool { @screen().contains("Leave a closed trail?") }

test "respelling a closed trail asks first, and y keeps the slab closed" {
  var ann = start_with_mesa_loop_closed()
  ann.set(theropod, :trail, "Mesa Loop Trail")
  expect ann.tours() == tours_without_mesa_loop
  question = ann.screen()
  for line in ["Slab {theropod}", "From Mesa Loop (closed)", "To Mesa Loop Trail (open)"] {
    expect question.contains(line)
  }

  ann.press("{enter}ncdeaq \t{up}{right}")
  expect ann.screen() == question and slab_on_disk(theropod).trail == "Mesa Loop"

  ann.press("y")
  for desk in [ann, preview_copy()] {
    expect desk.tours() == tours_without_mesa_loop and desk.app.dialog is none
  }

  expect ann.screen().contains("{theropod} 18:17–19:03 closed")
  expect slab_on_disk(theropod).trail == "Mesa Loop Trail"
  expect park_on_disk().closed_trails == ["Mesa Loop", "Mesa Loop Trail"]
}

test "o leaves the new trail open, and y closes it for all its slabs" {
  var ann = start_with_mesa_loop_closed()
  ann.set(theropod, :trail, "Rim")
  (key, tours) =
    each(("o", "06:02 07:30 08:42 13:36 17:59 18:27 18:38"), ("y", "07:30 13:36 18:38"))
  ann.press(key)
  expect ann.tours() == tours and preview_copy().tours() == tours
  expect slab_on_disk(theropod).trail == "Rim" and park_on_disk().is_closed("Mesa Loop")
}

test "Esc at the question goes back to the form as it was typed, and changes nothing" {
  var ann = start_with_mesa_loop_closed()
  (file, park) = (io.read("park.json"), park_on_disk())
  ann.start_edit(theropod, :trail, "Rim")
  ann.fill(:tilt, "9")
  ann.finish()
  expect ann.is_asked()
  ann.press(escape)
  expect ann.screen().contains("Trail Rim") and ann.screen().contains("Tilt 9")
  ann.press(escape)
  expect ann.app.dialog is none and ann.app.board.park == park and io.read("park.json") == file
}

test "nothing is asked if the names match, the new trail is closed or the old one is open" {
  var ann = start_with_mesa_loop_closed()
  ann.press_on("North Ramp", "c")
  for (name, trail) in [
    (theropod, "mesa  loop"),
    (theropod, "Rim"),
    ("Nursery Floor", "Creek Path"),
  ] {
    ann.set(name, :trail, trail)
    expect ann.app.dialog is none and slab_on_disk(name).trail == trail
    expect ann.tours() == "07:30 13:36 18:38"
  }
}

test "a closure that another copy made while the form was open is asked about" {
  var ann = preview_sample(), bo = preview_copy()
  ann.start_edit(theropod, :trail, "Rim")
  bo.press_on(theropod, "c")
  ann.sync()
  ann.finish()
  expect ann.is_asked() and ann.tours() == tours_without_mesa_loop
}

test "an edit is refused if a closure only comes to light in the save" {
  var ann = preview_sample(), bo = preview_copy()
  ann.start_edit(theropod, :trail, "Rim")
  ann.can_save = each(true, false)
  if not ann.can_save { ann.finish() }
  bo.press_on(theropod, "c")
  if ann.can_save { ann.finish() } else { ann.sync() }

  bo.sync()
  expect ann.screen().contains("{theropod} wasn't edited") and ann.app.backlog.is_empty()
  expect ann.app.board.park == bo.app.board.park and slab_on_disk(theropod).trail == "Mesa Loop"
  expect ann.tours() == tours_without_mesa_loop
}

test "an answer is for the slab and the closed trail that it was asked about" {
  var ann = start_with_mesa_loop_closed(), bo = preview_copy()
  ann.set(theropod, :trail, "Rim")
  (field, key, told) = each(
    (Field.slab_name, "y", "wasn't edited, and Rim wasn't closed"),
    (Field.slab_name, "o", "wasn't edited: another copy added, renamed"),
    (Field.trail, "o", "wasn't edited: after another copy's change"),
  )
  bo.set(theropod, field, "Gorge")
  if bo.is_asked() { bo.press("y") }
  if each(true, false) { ann.sync() }
  ann.press(key)
  expect park_on_disk() == bo.app.board.park and ann.app.board.park == bo.app.board.park
  expect ann.screen().contains(told)
}

test "reopening a trail that an unsaved edit closed doesn't lift another copy's closure" {
  var ann = start_with_mesa_loop_closed(), bo = preview_copy()
  ann.can_save = false
  ann.set(theropod, :trail, "Rim")
  ann.press("yc")
  is_closed_by_bo = each(true, false)
  if is_closed_by_bo { bo.press_on("North Ramp", "c") }
  ann.can_save = true
  ann.sync()
  expect slab_on_disk(theropod).trail == "Rim" and ann.app.backlog.refused.is_empty()
  expect park_on_disk().is_closed("Rim") == is_closed_by_bo
}

const slab_names: List<Name> = ["A", "B"]
const few_trails: List<Name> = ["Rim", "RIM", "Creek", "Gorge"]

fn save_small_park() {
  slabs = [level_slab("A", "Rim", []), level_slab("B", "Creek", [])]
  io.save("park.json", Park { ..equator_park(), slabs: slabs[..] }.to_json())
}

test "a lone copy's moves and closures are all saved in the end, whichever saves fail" (seed: u64) {
  save_small_park()
  var ann = preview_copy(), rng = random.new(seed)
  for _ in 0..30 {
    ann.can_save = rng.chance(0.1)
    name = slab_names[rng.below(2)]
    if rng.chance(0.5) {
      ann.press_on(name, "c")
    } else {
      ann.set(name, :trail, few_trails[rng.below(few_trails.size)])
      if ann.is_asked() {
        ann.press(if rng.chance(0.5) { "y" } else { "o" })
      }
    }

    var saved = park_on_disk()
    shown = copy ann.app.board.park
    expect backlog.replay(edit saved, shown, ann.app.backlog.steps).refused.is_empty()
    expect saved == shown and ann.app.backlog.refused.is_empty()
  }
}

test "whatever other copies do, a closed slab only opens in the file by o or by c" (seed: u64) {
  save_small_park()
  var desks = [preview_copy(), preview_copy()], rng = random.new(seed)

  // The slabs that each has let out since the last save, by o or by reopening any trail.
  var let_out = [List<Name>(), List<Name>()]
  for _ in 0..80 {
    (who, name) = (rng.below(2), slab_names[rng.below(2)])
    edit desk = desks[who]
    before = park_on_disk()
    if rng.chance(0.25) {
      desk.can_save = rng.chance(0.6)
      desk.sync()
    } else if desk.app.dialog is some(:confirm_move(move)) {
      key = ["y", "o", escape][rng.below(3)]
      if key == "o" { let_out[who].push(move.before.name) }
      desk.press(key)
    } else if desk.app.dialog is not none {
      desk.finish()
    } else if rng.chance(0.3) {
      park = desk.app.board.park
      if park.slabs.any(slab => slab.name == name and park.is_closed(slab.trail)) {
        let_out[who].extend(slab_names)
      }

      desk.press_on(name, "c")
    } else {
      desk.start_edit(name, :trail, few_trails[rng.below(few_trails.size)])
    }

    for slab in before.slabs {
      if before.is_closed(slab.trail) and not let_out[who].has(slab.name) {
        expect park_on_disk().is_closed(slab_on_disk(slab.name).trail)
      }
    }

    if desk.app.backlog.is_empty() { let_out[who].clear() }
  }
}
