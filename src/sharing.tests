// Which slab a change is made to, when rangers type into copies that share a file.
import io
import random
import system { FakeDisk }
import ./desks { Desk, escape, park_on_disk, preview_copy, preview_sample, slab_on_disk }
import ./fields
import ./helpers { equator_park, level_slab }
import ./light { Facing }
import ./park { Name, Park, Slab }

with Fs, Disk, FileInfo, FileControl = FakeDisk.new()

fn Desk.start_adding(edit self, name: Str, facing: Str, walk: Str) {
  @start_form("a", [
    (:slab_name, name),
    (:trail, "Rim"),
    (:tilt, "0"),
    (:facing, facing),
    (:skyline, "0"),
    (:walk, walk),
  ])
}

fn Desk.add(edit self, name: Str) {
  @start_adding(name, facing: "S", walk: "5")
  @finish()
}

// Says yes to a deletion, or else finishes the open form.
fn Desk.go_ahead(edit self, is_deletion: Bool) {
  if is_deletion { @press("y") } else { @finish() }
}

test "a deletion is refused if another copy has renamed the slab, whoever has its name now" {
  var ann = preview_sample(), bo = preview_copy()
  ann.press_on("Sunset Ledge", "d")
  bo.set("Sunset Ledge", :slab_name, "Sunset Ledge Old")
  if each(true, false) { bo.set("Leaning Wall", :slab_name, "Sunset Ledge") }
  if each(true, false) { ann.sync() }
  ann.press("y")
  expect park_on_disk().slabs.size == 5 and park_on_disk() == bo.app.board.park
  expect ann.screen().contains("Sunset Ledge wasn't deleted")
}

test "an edit is refused if another copy has deleted the slab, and given its name to another" {
  var ann = preview_sample(), bo = preview_copy()
  ann.start_edit("Sunset Ledge", :skyline, "0")
  bo.press_on("Sunset Ledge", "dy")
  bo.set("Leaning Wall", :slab_name, "Sunset Ledge")
  has_read_the_file = each(true, false)
  if has_read_the_file { ann.sync() }
  ann.finish()

  wall = slab_on_disk("Sunset Ledge")
  expect wall.tilt == 62 and fields.write_skyline(wall.skyline) == "0:15 90:8 150:18 210:10 280:40"
  expect ann.screen().contains(
    if has_read_the_file { "renamed or deleted this slab" } else { "Sunset Ledge wasn't edited" }
  )
}

test "two copies' edits to different fields of one slab both count" {
  var ann = preview_sample(), bo = preview_copy()
  ann.start_edit("Sunset Ledge", :walk, "30")
  bo.set("Sunset Ledge", :tilt, "36")
  if each(true, false) { ann.sync() }
  ann.finish()
  expect slab_on_disk("Sunset Ledge").tilt == 36 and slab_on_disk("Sunset Ledge").walk == [1800]
  expect ann.app.backlog.refused.is_empty() and bo.app.backlog.refused.is_empty()
}

test "a waiting change is refused if its slab is renamed, and only an edit if it's deleted" {
  var ann = preview_sample(), bo = preview_copy()
  ann.can_save = false
  (is_edited, is_deleted) = each((true, false), (false, true), (true, true))
  if is_edited { ann.set("Sunset Ledge", :skyline, "0") }
  if is_deleted { ann.press_on("Sunset Ledge", "dy") }

  is_renamed = each(true, false)
  if is_renamed {
    bo.set("Sunset Ledge", :slab_name, "Old")
  } else {
    bo.press_on("Sunset Ledge", "dy")
  }

  if each(true, false) {
    bo.set("Leaning Wall", :slab_name, "Sunset Ledge")
  } else {
    bo.add("Sunset Ledge")
  }

  if each(true, false) { ann.sync() }
  ann.can_save = true
  ann.sync()
  expect park_on_disk() == bo.app.board.park and ann.app.board.park == park_on_disk()
  expect ann.app.backlog.refused.size == [is_edited, is_deleted and is_renamed].count(it => it)
}

test "Esc clears refusals one at a time, and only then leaves a preview" {
  var ann = Desk { ..preview_sample(), can_save: false }, bo = preview_copy()
  for name in ["Sunset Ledge", "North Ramp"] { ann.set(name, :tilt, "9") }
  for name in ["Sunset Ledge", "North Ramp"] { bo.press_on(name, "dy") }
  ann.can_save = true
  ann.sync()
  expect ann.screen().contains("Sunset Ledge wasn't edited")
  expect ann.screen_after(escape).contains("North Ramp wasn't edited")
  expect not ann.screen_after(escape).contains("wasn't") and ann.screen().contains("PREVIEW")
  expect not ann.screen_after(escape).contains("PREVIEW")
}

test "a name that only an unsaved change freed doesn't lead to the slab that still has it" {
  var ann = preview_sample(), bo = preview_copy()
  ann.can_save = false
  ann.set("Sunset Ledge", :slab_name, "Old")
  if each(true, false) {
    ann.add("Sunset Ledge")
  } else {
    ann.set("North Ramp", :slab_name, "Sunset Ledge")
  }

  is_deletion = each(true, false)
  if is_deletion {
    ann.press_on("Sunset Ledge", "d")
  } else {
    ann.start_edit("Sunset Ledge", :slab_name, "Sunset Ledge two")
  }

  is_waiting = each(true, false)
  if is_waiting { ann.go_ahead(is_deletion) }

  bo.press_on("North Ramp", "dy")
  if each(true, false) { ann.sync() }
  bo.add("Old")
  ann.can_save = true
  ann.sync()
  if not is_waiting { ann.go_ahead(is_deletion) }
  expect park_on_disk() == bo.app.board.park and not ann.app.backlog.refused.is_empty()
}

test "the selection stays on a slab that another copy renames, whoever gets its name" {
  var ann = preview_sample(), bo = preview_copy()
  ann.press_on("Sunset Ledge", "")
  bo.set("Sunset Ledge", :slab_name, "Sunset Ledge Old")
  if each(true, false) { bo.set("Leaning Wall", :slab_name, "Sunset Ledge") }
  ann.sync()
  ann.press("d")
  expect ann.screen().contains("Delete Sunset Ledge Old?")
}

fn edit_by_hand(change: fn(edit List<Slab>)) {
  park = park_on_disk()
  var slabs: List<Slab> = park.slabs
  change(edit slabs)
  io.save("park.json", Park { ..park, slabs }.to_json())
}

test "a change goes by the name if its slab's id is taken out of the file, or pasted, by hand" {
  var ann = preview_sample()
  if each(true, false) { ann.add("Quarry") } else { ann.set("North Ramp", :slab_name, "Quarry") }
  is_deleted = each(true, false)
  if is_deleted { ann.press_on("Quarry", "d") } else { ann.start_edit("Quarry", :walk, "30") }

  pasted = Slab { ..slab_on_disk("Quarry"), name: "Twin" }
  edit_by_hand(slabs => if each(true, false) {
    for edit slab in slabs { slab.id = none }
  } else {
    slabs.insert(0, pasted)
  })

  var bo = preview_copy()
  if each(true, false) { bo.set("Quarry", :tilt, "36") }
  others = park_on_disk().slabs.filter(slab => slab.name != "Quarry")
  if each(true, false) { ann.sync() }
  ann.go_ahead(is_deleted)
  expect ann.app.backlog.refused.is_empty() and park_on_disk().slabs[..others.size] == others
  expect park_on_disk().slabs[others.size..].map(slab => slab.walk[0])
    == if is_deleted { List<Int>() } else { [1800] }
}

test "a slab that's written in by hand isn't taken for the one whose id or old name it has" {
  var bo = preview_sample()
  bo.set("Sunset Ledge", :slab_name, "Old")
  original = slab_on_disk("Old")
  written = Slab { ..original, name: "Sunset Ledge", tilt: 1, id: each(none, original.id) }
  edit_by_hand(slabs => slabs.push(written))

  var ann = preview_copy()
  (chosen, other) = each(("Old", "Sunset Ledge"), ("Sunset Ledge", "Old"))
  ann.press_on(chosen, "d")
  bo.sync()
  bo.press_on(chosen, "dy")
  bo.set(other, :slab_name, chosen)
  ann.press("y")
  expect park_on_disk() == bo.app.board.park and ann.app.backlog.refused.is_empty()
}

// There are few names, so they often pass from one slab to another.
const few_names: List<Name> = ["A", "B", "C", "D"]

// What a ranger means to do, to the slab as it was on the board. Each slab faces its own way, which
// nobody edits, so that tells them apart. Each edit types a walk that no other does.
type Intent = edit_walk(Slab, minutes: Int) | delete(Slab) | add

// A ranger who acts at random, with the dialog that's open and what's been done since the last
// save.
type Actor { desk: Desk, open: Intent? = none, done: List<Intent> = [] }

fn Intent.is_for(self, slab: Slab) -> Bool {
  self is :edit_walk(chosen, _) | :delete(chosen) and chosen.facing == slab.facing
}

fn Actor.begin(edit self, edit rng: random.Rng, step: Int) {
  name = few_names[rng.below(few_names.size)]
  slabs = copy @desk.app.board.park.slabs
  if slabs.is_empty() or rng.chance(0.2) {
    @open = :add
    return @desk.start_adding(name, facing: "{step}", walk: "0")
  }

  chosen = slabs[rng.below(slabs.size)]
  if rng.chance(0.25) {
    @open = :delete(chosen)
    return @desk.press_on(chosen.name, "d")
  }

  @open = :edit_walk(chosen, step)
  @desk.press_on(chosen.name, "e")
  if rng.chance(0.7) { @desk.fill(:slab_name, name) }
  @desk.fill(:walk, "{step}")
}

fn Actor.finish(edit self, intent: Intent) {
  @open = none
  @desk.go_ahead(intent is :delete(_))

  // A form that stays open has said what's wrong.
  if @desk.app.dialog is none { @done.push(intent) } else { @desk.press(escape) }
}

// `before` is what the file held before this ranger's last step.
fn Actor.expect_only_what_was_meant(self, before: Park) {
  after = park_on_disk()
  for slab in before.slabs {
    now = after.slabs.first_where(other => other.facing == slab.facing)
    if now?.name == slab.name and now?.walk == slab.walk { continue }

    // It was chosen under the name that it had, and has what was meant for it.
    meant = @done.filter(intent => intent.is_for(slab))
    expect meant.any(intent => {
      intent is :edit_walk(chosen, _) | :delete(chosen) and chosen.name == slab.name
    })

    expect meant.any(intent => match intent {
      :edit_walk(_, minutes) => now?.walk == [minutes * 60]
      else => now is none
    })
  }
}

fn Actor.expect_nothing_lost_untold(self) {
  if not @desk.app.backlog.refused.is_empty() { return }
  slabs = park_on_disk().slabs
  for index, intent in @done {
    if intent is :delete(_) { expect not slabs.any(slab => intent.is_for(slab)) }
    if intent is :edit_walk(chosen, minutes) {
      is_overtaken = @done[index + 1..].any(later => later.is_for(chosen))
      expect is_overtaken or slabs.any(slab => intent.is_for(slab) and slab.walk == [minutes * 60])
    }
  }
}

test "whatever other copies do, a change is made to the chosen slab alone, or is refused" (
  seed: u64,
) {
  slabs = [0, 1, 2].map(i => Slab { ..level_slab(few_names[i], "Rim", []), facing: Facing(i) })
  io.save("park.json", Park { ..equator_park(), slabs }.to_json())
  var rng = random.new(seed)
  var actors = [Actor { desk: preview_copy() }, Actor { desk: preview_copy() }]
  for step in 3..80 {
    edit actor = actors[rng.below(2)]
    before = park_on_disk()
    if rng.chance(0.2) {
      actor.desk.can_save = rng.chance(0.5)
      actor.desk.sync()
    } else if actor.open is some(intent) {
      actor.finish(intent)
    } else {
      actor.begin(edit rng, step)
    }

    actor.expect_only_what_was_meant(before)
    if actor.desk.app.backlog.is_empty() {
      actor.expect_nothing_lost_untold()
      actor.done.clear()

      // Esc can only clear a refusal while no dialog is open.
      if actor.open is none { actor.desk.app.backlog.refused.clear() }
    }
  }
}
