// Rangers type into copies that share the sample park's file.
import io
import random
import system { FakeDisk }
import ./days { start_of }
import ./desks {
  Desk, enter, escape, park_on_disk, preview_copy, preview_sample, right, slab_on_disk, up,
}
import ./fields { Field }
import ./helpers { equator_park, level_slab }
import ./light { Facing }
import ./park { Name, Park, Settings, Slab }

with Fs, Disk, FileInfo, FileControl = FakeDisk.new()

fn Desk.start_adding(edit self, name: Str, facing: Str, walk: Str) {
  @start_form("a", [
    (:slab_name, name),
    (:trail, "Rim"),
    (:tilt, "0"),
    (:facing, facing),
    (:skyline, "0"),
    (:walk, walk),
  ])
}

fn Desk.add(edit self, name: Str) {
  @start_adding(name, facing: "S", walk: "5")
  @finish()
}

// Says yes to a deletion, or else finishes the open form.
fn Desk.go_ahead(edit self, is_deletion: Bool) {
  if is_deletion { @press("y") } else { @finish() }
}

test "a deletion is refused if another copy has renamed the slab, whoever has its name now" {
  var ann = preview_sample(), bo = preview_copy()
  ann.press_on("Sunset Ledge", "d")
  bo.set("Sunset Ledge", :slab_name, "Sunset Ledge Old")
  if each(true, false) { bo.set("Leaning Wall", :slab_name, "Sunset Ledge") }
  if each(true, false) { ann.sync() }
  ann.press("y")
  expect park_on_disk().slabs.size == 5 and park_on_disk() == bo.app.board.park
  expect ann.screen().contains("Sunset Ledge wasn't deleted")
}

test "an edit is refused if another copy has deleted the slab, and given its name to another" {
  var ann = preview_sample(), bo = preview_copy()
  ann.start_edit("Sunset Ledge", :skyline, "0")
  bo.press_on("Sunset Ledge", "dy")
  bo.set("Leaning Wall", :slab_name, "Sunset Ledge")
  has_read_the_file = each(true, false)
  if has_read_the_file { ann.sync() }
  ann.finish()

  wall = slab_on_disk("Sunset Ledge")
  expect wall.tilt == 62 and fields.write_skyline(wall.skyline) == "0:15 90:8 150:18 210:10 280:40"
  expect ann.screen().contains(
    if has_read_the_file { "renamed or deleted this slab" } else { "Sunset Ledge wasn't edited" }
  )
}

test "two copies' edits to different fields of one slab both count" {
  var ann = preview_sample(), bo = preview_copy()
  ann.start_edit("Sunset Ledge", :walk, "30")
  bo.set("Sunset Ledge", :tilt, "36")
  if each(true, false) { ann.sync() }
  ann.finish()
  expect slab_on_disk("Sunset Ledge").tilt == 36 and slab_on_disk("Sunset Ledge").walk == [1800]
  expect ann.app.refused.is_empty() and bo.app.refused.is_empty()
}

test "a waiting change is refused if its slab is renamed, and only an edit if it's deleted" {
  var ann = preview_sample(), bo = preview_copy()
  ann.can_save = false
  (is_edited, is_deleted) = each((true, false), (false, true), (true, true))
  if is_edited { ann.set("Sunset Ledge", :skyline, "0") }
  if is_deleted { ann.press_on("Sunset Ledge", "dy") }

  is_renamed = each(true, false)
  if is_renamed {
    bo.set("Sunset Ledge", :slab_name, "Old")
  } else {
    bo.press_on("Sunset Ledge", "dy")
  }

  if each(true, false) {
    bo.set("Leaning Wall", :slab_name, "Sunset Ledge")
  } else {
    bo.add("Sunset Ledge")
  }

  if each(true, false) { ann.sync() }
  ann.can_save = true
  ann.sync()
  expect park_on_disk() == bo.app.board.park and ann.app.board.park == park_on_disk()
  expect ann.app.refused.size == [is_edited, is_deleted and is_renamed].count(it => it)
}

test "a name that only an unsaved change freed doesn't lead to the slab that still has it" {
  var ann = preview_sample(), bo = preview_copy()
  ann.can_save = false
  ann.set("Sunset Ledge", :slab_name, "Old")
  if each(true, false) {
    ann.add("Sunset Ledge")
  } else {
    ann.set("North Ramp", :slab_name, "Sunset Ledge")
  }

  is_deletion = each(true, false)
  if is_deletion {
    ann.press_on("Sunset Ledge", "d")
  } else {
    ann.start_edit("Sunset Ledge", :slab_name, "Sunset Ledge two")
  }

  is_waiting = each(true, false)
  if is_waiting { ann.go_ahead(is_deletion) }

  bo.press_on("North Ramp", "dy")
  if each(true, false) { ann.sync() }
  bo.add("Old")
  ann.can_save = true
  ann.sync()
  if not is_waiting { ann.go_ahead(is_deletion) }
  expect park_on_disk() == bo.app.board.park and not ann.app.refused.is_empty()
}

test "the selection stays on a slab that another copy renames, whoever gets its name" {
  var ann = preview_sample(), bo = preview_copy()
  ann.press_on("Sunset Ledge", "")
  bo.set("Sunset Ledge", :slab_name, "Sunset Ledge Old")
  if each(true, false) { bo.set("Leaning Wall", :slab_name, "Sunset Ledge") }
  ann.sync()
  ann.press("d")
  expect ann.screen().contains("Delete Sunset Ledge Old?")
}

fn edit_by_hand(change: fn(edit List<Slab>)) {
  park = park_on_disk()
  var slabs: List<Slab> = park.slabs
  change(edit slabs)
  io.save("park.json", Park { ..park, slabs }.to_json())
}

test "a change goes by the name if its slab's id is taken out of the file, or pasted, by hand" {
  var ann = preview_sample()
  if each(true, false) { ann.add("Quarry") } else { ann.set("North Ramp", :slab_name, "Quarry") }
  is_deleted = each(true, false)
  if is_deleted { ann.press_on("Quarry", "d") } else { ann.start_edit("Quarry", :walk, "30") }

  pasted = Slab { ..slab_on_disk("Quarry"), name: "Twin" }
  edit_by_hand(slabs => if each(true, false) {
    for edit slab in slabs { slab.id = none }
  } else {
    slabs.insert(0, pasted)
  })

  var bo = preview_copy()
  if each(true, false) { bo.set("Quarry", :tilt, "36") }
  others = park_on_disk().slabs.filter(slab => slab.name != "Quarry")
  if each(true, false) { ann.sync() }
  ann.go_ahead(is_deleted)
  expect ann.app.refused.is_empty() and park_on_disk().slabs[..others.size] == others
  expect park_on_disk().slabs[others.size..].map(slab => slab.walk[0])
    == if is_deleted { List<Int>() } else { [1800] }
}

test "a slab that's written in by hand isn't taken for the one whose id or old name it has" {
  var bo = preview_sample()
  bo.set("Sunset Ledge", :slab_name, "Old")
  original = slab_on_disk("Old")
  written = Slab { ..original, name: "Sunset Ledge", tilt: 1, id: each(none, original.id) }
  edit_by_hand(slabs => slabs.push(written))

  var ann = preview_copy()
  (chosen, other) = each(("Old", "Sunset Ledge"), ("Sunset Ledge", "Old"))
  ann.press_on(chosen, "d")
  bo.sync()
  bo.press_on(chosen, "dy")
  bo.set(other, :slab_name, chosen)
  ann.press("y")
  expect park_on_disk() == bo.app.board.park and ann.app.refused.is_empty()
}

// There are few names, so they often pass from one slab to another.
const few_names: List<Name> = ["A", "B", "C", "D"]

// What a ranger means to do, to the slab as it was on the board. Each slab faces its own way, which
// nobody edits, so that tells them apart. Each edit types a walk that no other does.
type Intent = edit_walk(Slab, minutes: Int) | delete(Slab) | add

// A ranger who acts at random, with the dialog that's open and what's been done since the last
// save.
type Actor { desk: Desk, open: Intent? = none, done: List<Intent> = [] }

fn Intent.is_for(self, slab: Slab) -> Bool {
  self is :edit_walk(chosen, _) | :delete(chosen) and chosen.facing == slab.facing
}

fn Actor.begin(edit self, edit rng: random.Rng, step: Int) {
  name = few_names[rng.below(few_names.size)]
  slabs = copy @desk.app.board.park.slabs
  if slabs.is_empty() or rng.chance(0.2) {
    @open = :add
    return @desk.start_adding(name, facing: "{step}", walk: "0")
  }

  chosen = slabs[rng.below(slabs.size)]
  if rng.chance(0.25) {
    @open = :delete(chosen)
    return @desk.press_on(chosen.name, "d")
  }

  @open = :edit_walk(chosen, step)
  @desk.press_on(chosen.name, "e")
  if rng.chance(0.7) { @desk.fill(:slab_name, name) }
  @desk.fill(:walk, "{step}")
}

fn Actor.finish(edit self, intent: Intent) {
  @open = none
  @desk.go_ahead(intent is :delete(_))

  // A form that stays open has said what's wrong.
  if @desk.app.dialog is none { @done.push(intent) } else { @desk.press(escape) }
}

// `before` is what the file held before this ranger's last step.
fn Actor.expect_only_what_was_meant(self, before: Park) {
  after = park_on_disk()
  for slab in before.slabs {
    now = after.slabs.first_where(other => other.facing == slab.facing)
    if now?.name == slab.name and now?.walk == slab.walk { continue }

    // It was chosen under the name that it had, and has what was meant for it.
    meant = @done.filter(intent => intent.is_for(slab))
    expect meant.any(intent => {
      intent is :edit_walk(chosen, _) | :delete(chosen) and chosen.name == slab.name
    })

    expect meant.any(intent => match intent {
      :edit_walk(_, minutes) => now?.walk == [minutes * 60]
      else => now is none
    })
  }
}

fn Actor.expect_nothing_lost_untold(self) {
  if not @desk.app.refused.is_empty() { return }
  slabs = park_on_disk().slabs
  for index, intent in @done {
    if intent is :delete(_) { expect not slabs.any(slab => intent.is_for(slab)) }
    if intent is :edit_walk(chosen, minutes) {
      is_overtaken = @done[index + 1..].any(later => later.is_for(chosen))
      expect is_overtaken or slabs.any(slab => intent.is_for(slab) and slab.walk == [minutes * 60])
    }
  }
}

test "whatever other copies do, a change is made to the chosen slab alone, or is refused" (
  seed: u64,
) {
  slabs = [0, 1, 2].map(i => Slab { ..level_slab(few_names[i], "Rim", []), facing: Facing(i) })
  io.save("park.json", Park { ..equator_park(), slabs }.to_json())
  var rng = random.new(seed)
  var actors = [Actor { desk: preview_copy() }, Actor { desk: preview_copy() }]
  for step in 3..80 {
    edit actor = actors[rng.below(2)]
    before = park_on_disk()
    if rng.chance(0.2) {
      actor.desk.can_save = rng.chance(0.5)
      actor.desk.sync()
    } else if actor.open is some(intent) {
      actor.finish(intent)
    } else {
      actor.begin(edit rng, step)
    }

    actor.expect_only_what_was_meant(before)
    if actor.desk.app.unsaved.is_empty() {
      actor.expect_nothing_lost_untold()
      actor.done.clear()

      // Esc can only clear a refusal while no dialog is open.
      if actor.open is none { actor.desk.app.refused.clear() }
    }
  }
}

// The leaving times of the previewed day's tours.
fn Desk.tours(self) -> Text {
  @app.board.tours.map(tour => @app.zone().format("%R", start_of(tour.leave))).join(" ")
}

const theropod = "Theropod Trackway"
const tours_without_mesa_loop = "07:30 08:42 13:36 18:27 18:38"

fn start_with_mesa_loop_closed() -> Desk {
  var desk = preview_sample()
  desk.press_on(theropod, "c")
  desk
}

fn Desk.is_asked(edit self) -> Bool { @screen().contains("Leave a closed trail?") }

test "respelling a closed trail asks first, and y keeps the slab closed" {
  var ann = start_with_mesa_loop_closed()
  ann.set(theropod, :trail, "Mesa Loop Trail")
  expect ann.tours() == tours_without_mesa_loop
  question = ann.screen()
  for line in ["Slab {theropod}", "From Mesa Loop (closed)", "To Mesa Loop Trail (open)"] {
    expect question.contains(line)
  }

  ann.press("{enter}ncdeaq \t{up}{right}")
  expect ann.screen() == question and slab_on_disk(theropod).trail == "Mesa Loop"

  ann.press("y")
  for desk in [ann, preview_copy()] {
    expect desk.tours() == tours_without_mesa_loop and desk.app.dialog is none
  }

  expect ann.screen().contains("{theropod} 18:17–19:03 closed")
  expect slab_on_disk(theropod).trail == "Mesa Loop Trail"
  expect park_on_disk().closed_trails == ["Mesa Loop", "Mesa Loop Trail"]
}

test "o leaves the new trail open, and y closes it for all its slabs" {
  var ann = start_with_mesa_loop_closed()
  ann.set(theropod, :trail, "Rim")
  (key, tours) =
    each(("o", "06:02 07:30 08:42 13:36 17:59 18:27 18:38"), ("y", "07:30 13:36 18:38"))
  ann.press(key)
  expect ann.tours() == tours and preview_copy().tours() == tours
  expect slab_on_disk(theropod).trail == "Rim" and park_on_disk().is_closed("Mesa Loop")
}

test "Esc at the question goes back to the form as it was typed, and changes nothing" {
  var ann = start_with_mesa_loop_closed()
  (file, park) = (io.read("park.json"), park_on_disk())
  ann.start_edit(theropod, :trail, "Rim")
  ann.fill(:tilt, "9")
  ann.finish()
  expect ann.is_asked()
  ann.press(escape)
  expect ann.screen().contains("Trail Rim") and ann.screen().contains("Tilt 9")
  ann.press(escape)
  expect ann.app.dialog is none and ann.app.board.park == park and io.read("park.json") == file
}

test "nothing is asked if the names match, the new trail is closed or the old one is open" {
  var ann = start_with_mesa_loop_closed()
  ann.press_on("North Ramp", "c")
  for (name, trail) in [
    (theropod, "mesa  loop"),
    (theropod, "Rim"),
    ("Nursery Floor", "Creek Path"),
  ] {
    ann.set(name, :trail, trail)
    expect ann.app.dialog is none and slab_on_disk(name).trail == trail
    expect ann.tours() == "07:30 13:36 18:38"
  }
}

test "a closure that another copy made while the form was open is asked about" {
  var ann = preview_sample(), bo = preview_copy()
  ann.start_edit(theropod, :trail, "Rim")
  bo.press_on(theropod, "c")
  ann.sync()
  ann.finish()
  expect ann.is_asked() and ann.tours() == tours_without_mesa_loop
}

test "an edit is refused if a closure only comes to light in the save" {
  var ann = preview_sample(), bo = preview_copy()
  ann.start_edit(theropod, :trail, "Rim")
  ann.can_save = each(true, false)
  if not ann.can_save { ann.finish() }
  bo.press_on(theropod, "c")
  if ann.can_save { ann.finish() } else { ann.sync() }

  bo.sync()
  expect ann.screen().contains("{theropod} wasn't edited") and ann.app.unsaved.is_empty()
  expect ann.app.board.park == bo.app.board.park and slab_on_disk(theropod).trail == "Mesa Loop"
  expect ann.tours() == tours_without_mesa_loop
}

test "an answer is for the slab and the closed trail that it was asked about" {
  var ann = start_with_mesa_loop_closed(), bo = preview_copy()
  ann.set(theropod, :trail, "Rim")
  (field, key, told) = each(
    (Field.slab_name, "y", "wasn't edited, and Rim wasn't closed"),
    (Field.slab_name, "o", "wasn't edited: another copy added, renamed"),
    (Field.trail, "o", "wasn't edited: after another copy's change"),
  )
  bo.set(theropod, field, "Gorge")
  if bo.is_asked() { bo.press("y") }
  if each(true, false) { ann.sync() }
  ann.press(key)
  expect park_on_disk() == bo.app.board.park and ann.app.board.park == bo.app.board.park
  expect ann.screen().contains(told)
}

test "reopening a trail that an unsaved edit closed doesn't lift another copy's closure" {
  var ann = start_with_mesa_loop_closed(), bo = preview_copy()
  ann.can_save = false
  ann.set(theropod, :trail, "Rim")
  ann.press("yc")
  is_closed_by_bo = each(true, false)
  if is_closed_by_bo { bo.press_on("North Ramp", "c") }
  ann.can_save = true
  ann.sync()
  expect slab_on_disk(theropod).trail == "Rim" and ann.app.refused.is_empty()
  expect park_on_disk().is_closed("Rim") == is_closed_by_bo
}

const few_trails: List<Name> = ["Rim", "RIM", "Creek", "Gorge"]

fn save_small_park() {
  slabs = [level_slab("A", "Rim", []), level_slab("B", "Creek", [])]
  io.save("park.json", Park { ..equator_park(), slabs: slabs[..] }.to_json())
}

test "a lone copy's moves and closures are all saved in the end, whichever saves fail" (seed: u64) {
  save_small_park()
  var ann = preview_copy(), rng = random.new(seed)
  for _ in 0..30 {
    ann.can_save = rng.chance(0.1)
    name = few_names[rng.below(2)]
    if rng.chance(0.5) {
      ann.press_on(name, "c")
    } else {
      ann.set(name, :trail, few_trails[rng.below(few_trails.size)])
      if ann.is_asked() {
        ann.press(if rng.chance(0.5) { "y" } else { "o" })
      }
    }

    var saved = park_on_disk()
    shown = copy ann.app.board.park
    expect saved.catch_up(shown, ann.app.unsaved).refused.is_empty() and ann.app.refused.is_empty()
    expect saved == shown
  }
}

test "whatever other copies do, a closed slab only opens in the file by o or by c" (seed: u64) {
  save_small_park()
  var desks = [preview_copy(), preview_copy()], rng = random.new(seed)

  // The slabs that each has let out since the last save, by o or by reopening any trail.
  var let_out = [List<Name>(), List<Name>()]
  for _ in 0..80 {
    (who, name) = (rng.below(2), few_names[rng.below(2)])
    edit desk = desks[who]
    before = park_on_disk()
    if rng.chance(0.25) {
      desk.can_save = rng.chance(0.6)
      desk.sync()
    } else if desk.app.dialog is some(:confirm_move(move)) {
      key = ["y", "o", escape][rng.below(3)]
      if key == "o" { let_out[who].push(move.before.name) }
      desk.press(key)
    } else if desk.app.dialog is not none {
      desk.finish()
    } else if rng.chance(0.3) {
      park = desk.app.board.park
      if park.slabs.any(slab => slab.name == name and park.is_closed(slab.trail)) {
        let_out[who].extend(few_names)
      }

      desk.press_on(name, "c")
    } else {
      desk.start_edit(name, :trail, few_trails[rng.below(few_trails.size)])
    }

    for slab in before.slabs {
      if before.is_closed(slab.trail) and not let_out[who].has(slab.name) {
        expect park_on_disk().is_closed(slab_on_disk(slab.name).trail)
      }
    }

    if desk.app.unsaved.is_empty() { let_out[who].clear() }
  }
}

test "a file without settings has the usual ones, and new ones are shared and kept" {
  var ann = preview_sample(), bo = preview_copy()
  ann.press("p")
  for line in ["Guides 0", "Opens 08:00", "Closes 18:00", "Stay 15"] {
    expect ann.screen().contains(line)
  }

  ann.press(escape)
  ann.submit("p", [(:guides, "9"), (:opens, "0:00"), (:closes, "24:00"), (:stay, "61")])
  bo.sync()
  for desk in [ann, bo, preview_copy()] {
    expect desk.app.board.park.settings == Settings { guides: 9, opens: 0, closes: 1440, stay: 61 }
  }
}

test "the form refuses settings that are out of range, and hours that are no time at all" {
  var ann = preview_sample()
  (field, text, told) = each(
    (Field.guides, "10", "Guides isn't valid."),
    (Field.stay, "4", "Stay isn't valid."),
    (Field.closes, "24:01", "Closes isn't valid."),
    (Field.opens, "18:00", "Opens has to be before Closes."),
  )
  ann.submit("p", [(field, text)])
  expect ann.screen().contains(told) and park_on_disk().settings == Settings {}
}

test "hours that clash with another copy's are refused by the form, or else by the board" {
  var ann = preview_sample(), bo = preview_copy()
  ann.press("p")
  ann.fill(:opens, "12:00")
  bo.submit("p", [(:closes, "11:00")])
  has_read_the_file = each(true, false)
  if has_read_the_file { ann.sync() }
  ann.finish()
  expect park_on_disk().settings == Settings { closes: 11 * 60 }
  expect ann.screen().contains(
    if has_read_the_file { "changed the hours to 08:00–11:00" } else { "plan wasn't changed" }
  )
}
