// Rangers type into copies that share the sample park's file. These tests call `sync` themselves,
// so the disk can fail for one copy and work for another.
import io
import system { FakeDisk }
import extra/term_ui as ui
import ./app { App }
import ./fields { Field }
import ./helpers { moment }
import ./park { Park, Slab }
import ./park_file
import ./view

with Fs, Disk, FileInfo, FileControl = FakeDisk.new()

const sample_park: [u8] = embed "../sample-park.json"

const enter = "\r"

type Ranger { app: App, session: ui.Session, can_save: Bool = true }

fn park_on_disk() -> Park { park_file.load("park.json") else panic("the file is gone") }

fn slab_on_disk(name: Str) -> Slab {
  park_on_disk().slabs.first_where(slab => slab.name == name) else panic("there's no {name}")
}

fn start_copy() -> Ranger {
  app = App.new(park_on_disk(), moment("2027-01-07T12:00:00-07:00"))
  var ranger = Ranger { app, session: ui.Session.new((80, 24)) }
  ranger.press("g2027-06-15{enter}")
  ranger
}

fn start_with_sample() -> Ranger {
  io.save("park.json", sample_park)
  start_copy()
}

fn Ranger.screen(edit self) -> Text {
  frame = @session.render((edit provider) => with ui.View = edit provider { view.show(edit @app) })
  frame.text().lines().map(line => line.words().list().join(" ")).join("\n")
}

fn Ranger.sync(edit self) {
  if not @can_save { Fs.free_bytes = 0 }
  park_file.sync("park.json", edit @app)
  Fs.free_bytes = 1_000_000
}

// As in main, a change is saved at once.
fn Ranger.press(edit self, keys: Str) {
  @session.send_keys(keys)
  _ = @screen()
  if not @app.unsaved.is_empty() { @sync() }
}

fn Ranger.press_on(edit self, name: Str, keys: Str) {
  row = @app.board.outlooks.find_where(outlook => outlook.slab.name == name)
  @app.select(row else panic("the board has no {name}"))
  @press(keys)
}

// Replaces what a field of the open form has.
fn Ranger.fill(edit self, field: Field, text: Str) {
  for _ in Field.all {
    if @session.focused_name() == field.name { return @press("\x15{text}") }
    @press("\t")
  }

  panic("no form with that field is open")
}

fn Ranger.start_edit(edit self, name: Str, field: Field, text: Str) {
  @press_on(name, "e")
  @fill(field, text)
}

fn Ranger.set(edit self, name: Str, field: Field, text: Str) {
  @start_edit(name, field, text)
  @press(enter)
}

test "a deletion is refused if another copy has renamed the slab, whoever has its name now" {
  var ann = start_with_sample(), bo = start_copy()
  ann.press_on("Sunset Ledge", "d")
  bo.set("Sunset Ledge", :slab_name, "Sunset Ledge Old")
  if each(true, false) { bo.set("Leaning Wall", :slab_name, "Sunset Ledge") }
  if each(true, false) { ann.sync() }
  ann.press("y")
  expect park_on_disk().slabs.size == 5 and park_on_disk() == bo.app.board.park
  expect ann.screen().contains("Sunset Ledge wasn't deleted")
}

test "an edit is refused if another copy has deleted the slab, and given its name to another" {
  var ann = start_with_sample(), bo = start_copy()
  ann.start_edit("Sunset Ledge", :skyline, "0")
  bo.press_on("Sunset Ledge", "dy")
  bo.set("Leaning Wall", :slab_name, "Sunset Ledge")
  has_read_the_file = each(true, false)
  if has_read_the_file { ann.sync() }
  ann.press(enter)

  wall = slab_on_disk("Sunset Ledge")
  expect wall.tilt == 62 and fields.write_skyline(wall.skyline) == "0:15 90:8 150:18 210:10 280:40"
  expect ann.screen().contains(
    if has_read_the_file { "renamed or deleted this slab" } else { "Sunset Ledge wasn't edited" }
  )
}

test "two copies' edits to different fields of one slab both count" {
  var ann = start_with_sample(), bo = start_copy()
  ann.start_edit("Sunset Ledge", :walk, "30")
  bo.set("Sunset Ledge", :tilt, "36")
  if each(true, false) { ann.sync() }
  ann.press(enter)
  expect slab_on_disk("Sunset Ledge").tilt == 36 and slab_on_disk("Sunset Ledge").walk == [1800]
  expect ann.app.refused.is_empty() and bo.app.refused.is_empty()
}
