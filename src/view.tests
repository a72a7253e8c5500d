// A Session runs the view with no terminal.
import ./helpers { equator_park, moment }

const down = "\x1b[B"
const right = "\x1b[C"
const up = "\x1b[A"
const escape = "\x1b"
const clear_field = "\x15"
const left = "\x1b[D"

type Desk { app: App, session: ui.Session }

fn desk_at(clock: Str, size: (Int, Int) = (120, 30)) -> Desk {
  app = App.new(equator_park(), moment("2027-03-20T{clock}Z"))
  Desk { app, session: ui.Session.new(size) }
}

fn Desk.frame(edit self) -> tui.Frame {
  @session.render((edit provider) => with ui.View = edit provider { show(edit @app) })
}

// Types the keys, and returns the screen with single spaces between its words.
fn Desk.press(edit self, keys: Str = "") -> Text {
  @session.send_keys(keys)
  @frame().text().lines().map(line => line.words().list().join(" ")).join("\n")
}

fn Desk.wait(edit self, time: Duration) { @app.tick(@app.now + time) }

fn Desk.selection(edit self) -> Text { ui.highlighted_text(@frame()) }

test "the screen has the time, the countdown, the slabs and the tours" {
  var desk = desk_at("05:00:15")
  screen = desk.press()
  expect screen.contains("Equator Sat 20 Mar 2027 05:00:15 UTC")
  expect screen.contains("Sun 14.5° down at 90.3°")
  expect screen.contains("Good light in 1:11:45, on Flat")
  expect screen.contains("Wall 12:12–13:20 7:11:45 Ridge") and screen.contains("Pit none all year")
  expect screen.contains("05:54 0:53:45 Flat Creek 18 min 06:12–07:19")
}

test "the board keeps up with the clock, even if that's set back" {
  var desk = desk_at("05:00:00")
  desk.wait(90m)
  expect desk.press().contains("Good light now, for 0:49:00, on Flat")
  expect desk.press().contains("06:30 now Flat Creek 18 min 06:48–07:19")
  desk.wait(-2h)
  expect desk.press().contains("Good light in 1:42:00, on Flat")
}

test "the selection stays on its slab when the order changes" {
  var desk = desk_at("05:00:00")
  _ = desk.press(down)
  desk.wait(3h)
  expect desk.selection().contains("Wall") and desk.app.selected_row() == 0
}

test "a screen of any size can be drawn" (columns: u8, rows: u8) {
  var desk = desk_at("06:30:00", (Int(columns), Int(rows)))
  _ = desk.press()
}

test "a preview has the whole day's tours, and stands still until n" {
  var desk = desk_at("15:00:30")
  screen = desk.press(right)
  expect screen.contains("PREVIEW (n for now) Sun 21 Mar 2027 15:00:00")
  expect screen.contains("05:53 earlier Flat Creek 18 min 06:11–07:19")
  expect screen.contains("16:22 1:22:00 Flat")

  desk.wait(1h)
  expect desk.press("{left}{left}..,").contains("Fri 19 Mar 2027 15:10:00")
  expect desk.press("n").contains("Equator Sat 20 Mar 2027 16:00:30")
}

test "Enter steps through the selected slab's periods" {
  var desk = desk_at("05:00:00")
  expect desk.press("\r").contains("20 Mar 2027 06:12:00")
  expect desk.press("\r").contains("20 Mar 2027 16:41:00")
  expect desk.press("{down}{down}\r").contains("Pit has no good light all year.")
  desk.session.advance(notice_time)
  expect desk.press().contains("q quit")
}

test "c closes the selected slab's trail, on every day, until it's pressed again" {
  var desk = desk_at("05:00:00")
  screen = desk.press("c")
  expect screen.contains("Creek is closed.") and screen.contains("Flat 06:12–07:19 closed")
  expect screen.contains("Good light in 7:12:00, on Wall") and not screen.contains("Flat Creek")
  expect not desk.press(right).contains("Flat Creek")
  expect desk.press("c").contains("Flat Creek")
}

test "the sample print has a shadow in good light, and vanishes at noon" {
  var morning = desk_at("06:40:00"), noon = desk_at("05:00:00")
  expect morning.press().contains("Good raking light, 10.1°") and morning.press().contains("███")
  noon.wait(7h)
  expect noon.press().contains("Light too high") and not noon.press().contains("█")
}

test "a slab that's added is selected, and gets its tours" {
  var desk = desk_at("05:00:00")
  screen = desk.press("aQuarry\rRim\r0\rs\rE:10\r2:30 2:31\r")
  expect screen.contains("06:36 1:36:00 Quarry Rim 6 min 06:42–07:19")
  expect desk.selection().contains("Quarry") and desk.app.unsaved.size == 1
}

test "a form stays open at the field that's wrong, and Esc leaves the park as it was" {
  var desk = desk_at("05:00:00")
  expect desk.press("aWALL\r").contains("Another slab has that name.")
  screen = desk.press("2\rRim\r200\r")
  expect screen.contains("Tilt isn't valid.") and screen.contains("Level is 0")
  expect not desk.press(escape).contains("Add a slab") and desk.app.board.park == equator_park()
}

test "editing a slab's name leaves the rest of it as it was" {
  var desk = desk_at("05:00:00")
  _ = desk.press("{down}{down}e two\r")
  expect desk.app.board.park.slabs.size == 3
  expect desk.app.selected()?.slab == Slab { ..equator_park().slabs[0], name: "Pit two" }
}

test "a slab is deleted only after y" {
  var desk = desk_at("05:00:00")
  expect desk.press("d").contains("Delete Flat?")
  expect desk.press(escape).contains("Flat Creek")
  expect not desk.press("dy").contains("Flat")
  expect desk.press("dydydec").contains("Press a to add the first slab.")
}

test "changing the time zone changes the times" {
  var desk = desk_at("05:00:00")
  screen = desk.press("l{up}{clear_field}africa/lagos\r")
  expect screen.contains("06:00:00 WAT") and screen.contains("06:54 0:54:00 Flat")
}

test "g previews any date" {
  var desk = desk_at("05:00:00")
  expect desk.press("g2027-02-30\r").contains("Date isn't valid.")
  expect desk.press("{clear_field}2028-02-29\r").contains("Tue 29 Feb 2028 05:00:00")
  expect desk.press("g9999-12-31\r").contains("Previews go from 1900 to 2100.")
}

test "? lists the keys" {
  var desk = desk_at("05:00:00", (80, 24))
  expect desk.press("?").contains("Change the park's location")
  expect not desk.press("?").contains("Change the park's location")
}

// Each choice draws the whole screen, so thousands of them would take minutes.
type Choices = List<u8> where it.size <= 100

test "whatever keys are pressed, no tour on the screen is on a closed trail" (choices: Choices) {
  var desk = desk_at("05:00:00", (60, 16))
  _ = desk.frame()
  for choice in choices {
    events = desk.session.active_events()
    desk.session.send_event(events[choice % events.size])
    screen = desk.press()
    for slab in desk.app.board.park.slabs {
      if desk.app.board.park.closed_trails.has(slab.trail) {
        expect not screen.contains("{slab.name} {slab.trail}")
      }
    }
  }
}
