// What rangers see of the day plan in the sample park, at 80 by 24.
import io
import system { FakeDisk }
import extra/term_ui as ui
import ./app { App }
import ./helpers { moment, sample_park }
import ./park { Park, Settings }
import ./park_file
import ./view

with Fs, Disk, FileInfo, FileControl = FakeDisk.new()

const one_guide = Settings { guides: 1 }
const long_day = Settings { guides: 1, opens: 6 * 60, closes: 21 * 60 }

const preview = "g2027-06-15\r"
const clear_field = "\x15"

type Desk { app: App, session: ui.Session }

fn on_the_day(clock: Str) -> Moment { moment("2027-06-15T{clock}-06:00") }

fn park_on_disk() -> Park { park_file.load("park.json") else panic("the file is gone") }

fn start_copy(clock: Str) -> Desk {
  Desk { app: App.new(park_on_disk(), on_the_day(clock)), session: ui.Session.new((80, 24)) }
}

fn start(settings: Settings, clock: Str = "00:00:00") -> Desk {
  io.save("park.json", sample_park(settings).to_json())
  start_copy(clock)
}

// With single spaces between its words.
fn Desk.screen(edit self) -> Text {
  frame = @session.render((edit provider) => with ui.View = edit provider { view.show(edit @app) })
  frame.text().lines().map(line => line.words().list().join(" ")).join("\n")
}

fn Desk.sync(edit self) { park_file.sync("park.json", edit @app) }

// As in main, a change is saved at once.
fn Desk.press(edit self, keys: Str) {
  @session.send_keys(keys)
  _ = @screen()
  if not @app.unsaved.is_empty() { @sync() }
}

fn Desk.wait_until(edit self, clock: Str) { @app.tick(on_the_day(clock)) }

fn Desk.select(edit self, name: Str) {
  row = @app.board.outlooks.find_where(outlook => outlook.slab.name == name)
  @app.select(row else panic("the board has no {name}"))
}

// The rows of the list of tours, below its headings.
fn Desk.rows(edit self) -> List<Text> {
  below = @screen().cut_text("│Leave In").1 else return []
  lines = below.cut_text("\n╰").0.lines()[1..]
  lines.map(line => "{(line.split_text("│").get(1) else "").trim()}").filter(row => row.size > 0)
}

test "a preview has the usual tours until there's a guide, and then the plan and its reasons" {
  var desk = start(Settings {})
  desk.press(preview)
  expect desk.app.board.tours.size == 7 and desk.screen().contains("Leave In Slab Trail")

  desk.press("p{clear_field}1\r")
  expect desk.screen().contains("Leave In Guide Slab Back")
    and desk.rows() == [
      "08:42 8:42:00 1 Sunset Ledge 10:19",
      "13:36 13:36:00 1 Leaning Wall 14:31",
      "North Ramp: outside hours",
      "Nursery Floor: outside hours",
      "Theropod Trackway: outside hours",
    ]

  desk.press("p\t\t\t{clear_field}61\r")
  var restarted = start_copy("00:00:00")
  restarted.press(preview)
  expect desk.rows() == restarted.rows()
    and desk.rows() == [
      "08:42 8:42:00 1 Sunset Ledge 11:05",
      "13:36 13:36:00 1 Leaning Wall 15:17",
      "North Ramp: too little light",
      "Nursery Floor: too little light",
      "Theropod Trackway: outside hours",
    ]
}

test "a slab on a closed trail has neither a tour nor a reason" {
  var desk = start(long_day, "18:00:00")
  desk.press(preview)
  expect desk.rows()[3..] == [
    "17:59 earlier 1 Theropod Trackway 18:50",
    "18:50 0:50:00 1 Nursery Floor 19:29",
    "North Ramp: no guide",
  ]

  desk.select("Theropod Trackway")
  desk.press("c")
  expect desk.rows() == [
    "08:42 earlier 1 Sunset Ledge 10:19",
    "13:36 earlier 1 Leaning Wall 14:31",
    "18:38 0:38:00 1 Nursery Floor 19:17",
    "North Ramp: no guide",
  ]
}

test "a slab is outside hours only if even a free guide couldn't be back by closing" {
  (minutes, last_row) = each(
    (39, "18:50 18:50:00 1 North Ramp 20:39"),
    (38, "North Ramp: no guide"),
    (16, "North Ramp: no guide"),
    (15, "North Ramp: outside hours"),
  )
  var desk = start(Settings { ..long_day, guides: 2, closes: 20 * 60 + minutes })
  desk.press(preview)
  expect desk.rows()[4..] == ["18:38 18:38:00 2 Nursery Floor 19:17", last_row]
}

test "a tour that nobody sends slips for as long as it fits" {
  var desk = start(one_guide, "08:41:59")
  expect desk.rows()[0] == "08:42 0:00:01 1 Sunset Ledge 10:19"
  desk.wait_until("08:42:00")
  expect desk.rows() == ["08:42 now 1 Sunset Ledge 10:19", "13:36 4:54:00 1 Leaning Wall 14:31"]
  desk.wait_until("09:49:59")
  expect desk.rows()[0] == "09:49 now 1 Sunset Ledge 11:26"
  desk.wait_until("09:50:00")
  expect desk.rows()
    == ["13:36 3:46:00 1 Leaning Wall 14:31", "Wed 08:42 22:52:00 1 Sunset Ledge 10:19"]
}

test "if nothing fits, the live board doesn't fall back on the usual tours" {
  var desk = start(Settings { ..one_guide, stay: 240 })
  expect desk.screen().contains("No tours to suggest.")
}

test "a wider screen has each tour's trail, and then its walk and period" {
  (columns, extra) = each((120, "Rim"), (160, "Rim 41 min 09:23–10:45"))
  var desk = Desk { ..start(one_guide), session: ui.Session.new((columns, 24)) }
  expect desk.rows()[0] == "08:42 8:42:00 1 Sunset Ledge 10:19 {extra}"
}
