// A running copy of the program at 80 by 24, with the sample park on 2027-06-15, for tests to type
// into. They call `sync` themselves, so the disk can fail for one copy and work for another.
import io
import system { FakeDisk }
import extra/term_ui as ui
import extra/tui
import ./app { App }
import ./helpers { moment, sample_park }
import ./park { Park, Settings }
import ./park_file
import ./view

with Fs, Disk, FileInfo, FileControl = FakeDisk.new()

pub const escape = "\x1b"
pub const clear_field = "\x15"

pub data Desk { app: App, session: ui.Session, can_save: Bool = true }

pub fn on_the_day(clock: Str) -> Moment { moment("2027-06-15T{clock}-06:00") }

pub fn park_on_disk() -> Park { park_file.load("park.json") else panic("the file is gone") }

pub fn start_copy(clock: Str) -> Desk {
  Desk { app: App.new(park_on_disk(), on_the_day(clock)), session: ui.Session.new((80, 24)) }
}

pub fn start(settings: Settings, clock: Str = "00:00:00") -> Desk {
  io.save("park.json", sample_park(settings).to_json())
  start_copy(clock)
}

pub fn Desk.frame(edit self) -> tui.Frame {
  @session.render((edit provider) => with ui.View = edit provider { view.show(edit @app) })
}

// With single spaces between its words.
pub fn Desk.screen(edit self) -> Text {
  @frame().text().lines().map(line => line.words().list().join(" ")).join("\n")
}

pub fn Desk.sync(edit self) {
  if not @can_save { Fs.free_bytes = 0 }
  park_file.sync("park.json", edit @app)
  Fs.free_bytes = 1_000_000
}

// As in main, a change is saved at once.
pub fn Desk.press(edit self, keys: Str) {
  @session.send_keys(keys)
  _ = @screen()
  if @app.needs_saving() { @sync() }
}

pub fn Desk.wait_until(edit self, clock: Str) { @app.tick(on_the_day(clock)) }

pub fn Desk.select(edit self, name: Str) {
  row = @app.board.outlooks.find_where(outlook => outlook.slab.name == name)
  @app.select(row else panic("the board has no {name}"))
}

// The rows of the list of tours, below its headings and without its scrollbar.
pub fn Desk.rows(edit self) -> List<Text> {
  below = @screen().cut_text("│Leave In").1 else return []
  lines = below.cut_text("\n╰").0.replace("┃", "").lines()[1..]
  lines.map(line => "{(line.split_text("│").get(1) else "").trim()}").filter(row => row.size > 0)
}

pub fn Desk.press_on(edit self, name: Str, keys: Str) {
  @select(name)
  @press(keys)
}
