// A running copy of the program with no terminal, for tests to type into. Unless a test says
// otherwise, it's 80 by 24 and has the sample park on 2027-06-15. All of a test's desks share one
// file, but each calls `sync` for itself, so the disk can fail for one and work for another.
import io
import system { FakeDisk }
import extra/term_ui as ui
import extra/tui
import ./app { App }
import ./fields { Field }
import ./helpers { equator_park, moment, sample_file, sample_park }
import ./park { Park, Settings, Slab }
import ./park_file
import ./view

with Fs, Disk, FileInfo, FileControl = FakeDisk.new()

pub const enter = "\r"
pub const escape = "\x1b"
pub const clear_field = "\x15"
pub const up = "\x1b[A"
pub const down = "\x1b[B"
pub const right = "\x1b[C"
pub const left = "\x1b[D"
pub const end_key = "\x1b[F"

pub const preview = "g2027-06-15{enter}"

pub data Desk { app: App, session: ui.Session, can_save: Bool = true }

pub fn on_the_day(clock: Str) -> Moment { moment("2027-06-15T{clock}-06:00") }

pub fn park_on_disk() -> Park { park_file.load("park.json") else panic("the file is gone") }

pub fn slab_on_disk(name: Str) -> Slab {
  park_on_disk().slabs.first_where(slab => slab.name == name) else panic("there's no {name}")
}

fn open_file(now: Moment, size: (Int, Int) = (80, 24)) -> Desk {
  Desk { app: App.new(park_on_disk(), now), session: ui.Session.new(size) }
}

// Writes the file, and starts a copy on it.
pub fn start_with(park: Park, now: Moment, size: (Int, Int) = (80, 24)) -> Desk {
  io.save("park.json", park.to_json())
  open_file(now, size)
}

pub fn start(settings: Settings, clock: Str = "00:00:00") -> Desk {
  start_with(sample_park(settings), on_the_day(clock))
}

// At the equinox, on a wider screen.
pub fn start_on_equator(clock: Str, size: (Int, Int) = (120, 30)) -> Desk {
  start_with(equator_park(), moment("2027-03-20T{clock}Z"), size)
}

// Starts another copy on the file that's there.
pub fn start_copy(clock: Str) -> Desk { open_file(on_the_day(clock)) }

// Starts another copy in January, and previews 2027-06-15 at noon.
pub fn preview_copy() -> Desk {
  var desk = open_file(moment("2027-01-07T12:00:00-07:00"))
  desk.press(preview)
  desk
}

// The same, on the sample file just as it was written by hand.
pub fn preview_sample() -> Desk {
  io.save("park.json", sample_file)
  preview_copy()
}

pub fn Desk.frame(edit self) -> tui.Frame {
  @session.render((edit provider) => with ui.View = edit provider { view.show(edit @app) })
}

// With single spaces between its words.
pub fn Desk.screen(edit self) -> Text {
  @frame().text().lines().map(line => line.words().list().join(" ")).join("\n")
}

// The rows that are in view in one of the two lists, without its scrollbar. The first has the
// headings.
pub fn Desk.panel(edit self, title: Str) -> List<Text> {
  screen = @screen()
  below = screen.cut_text("╭ {title}").1 else panic("the screen has no panel called {title}")
  lines = below.cut_text("\n╰").0.replace("┃", "").lines()[1..]
  lines.map(line => "{(line.split_text("│").get(1) else "").trim()}").filter(row => row.size > 0)
}

pub fn Desk.slab_rows(edit self) -> List<Text> {
  rows = @panel("Slabs")
  expect rows[0].starts_with("Slab Good light")
  rows[1..]
}

pub fn Desk.tour_rows(edit self) -> List<Text> {
  rows = @panel("Tours")
  expect rows[0].starts_with("Leave In") or rows == ["No tours to suggest."]
  rows[1..]
}

// The leaving times of the tours that are out.
pub fn Desk.times_out(edit self) -> List<Text> {
  @tour_rows().filter_map(row => if row.contains(" out ") { "{row[..5]}" } else { none })
}

pub fn Desk.selection(edit self) -> Text { ui.highlighted_text(@frame()) }

pub fn Desk.sync(edit self) {
  if not @can_save { Fs.free_bytes = 0 }
  park_file.sync("park.json", edit @app)
  Fs.free_bytes = 1_000_000
}

// As in main, whatever needs saving is saved at once. A save that has failed is tried again too,
// where main would wait a second.
pub fn Desk.press(edit self, keys: Str) {
  @session.send_keys(keys)
  _ = @frame()
  if @app.backlog.needs_saving() { @sync() }
}

pub fn Desk.screen_after(edit self, keys: Str) -> Text {
  @press(keys)
  @screen()
}

pub fn Desk.wait(edit self, time: Duration) { @app.tick(@app.now + time) }

pub fn Desk.wait_until(edit self, clock: Str) { @app.tick(on_the_day(clock)) }

pub fn Desk.select(edit self, name: Str) {
  row = @app.board.outlooks.find_where(outlook => outlook.slab.name == name)
  @app.select(row else panic("the board has no {name}"))
}

pub fn Desk.press_on(edit self, name: Str, keys: Str) {
  @select(name)
  @press(keys)
}

// The open form's fields, in order.
fn Desk.form_fields(self) -> List<Field> {
  some(:form(open)) = @app.dialog else panic("no form is open")
  open.entries.map(entry => entry.field)
}

// It goes the shorter way around, since each key draws the whole screen.
fn Desk.go_to(edit self, field: Field) {
  shown = @form_fields()
  from = shown.find_where(it => @session.focused_name() == it.name) else panic("one has the focus")
  steps =
    ((shown.find(field) else panic("the form has no such field")) - from).floor_mod(shown.size)
  if steps == 0 { return }
  @press(if steps * 2 <= shown.size { "\t".repeat(steps) } else { up.repeat(shown.size - steps) })
  expect @session.focused_name() == field.name
}

// Replaces what a field of the open form has.
pub fn Desk.fill(edit self, field: Field, text: Str) {
  @go_to(field)
  @press("{clear_field}{text}")
}

// Goes on to the open form's last field, and presses Enter there.
pub fn Desk.finish(edit self) {
  @go_to(@form_fields().last() else panic("a form has fields"))
  @press(enter)
}

// Opens the form that this key is for, and replaces what these fields have.
pub fn Desk.start_form(edit self, key: Str, typed: [(Field, Str)]) {
  @press(key)
  for (field, text) in typed { @fill(field, text) }
}

pub fn Desk.submit(edit self, key: Str, typed: [(Field, Str)]) {
  @start_form(key, typed)
  @finish()
}

pub fn Desk.start_edit(edit self, name: Str, field: Field, text: Str) {
  @select(name)
  @start_form("e", [(field, text)])
}

// Edits one field of a slab.
pub fn Desk.set(edit self, name: Str, field: Field, text: Str) {
  @start_edit(name, field, text)
  @finish()
}

// Gives a slab another name and trail, in one edit.
pub fn Desk.move(edit self, slab: Str, name: Str, trail: Str) {
  @select(slab)
  @submit("e", [(:slab_name, name), (:trail, trail)])
}
