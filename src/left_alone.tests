// Where the lists are scrolled to when nobody is using the board.
import io
import system { FakeDisk }
import extra/term_ui as ui
import ./desks { Desk, escape, start_copy }
import ./helpers { sample_park }
import ./park { Settings, Slab }

with Fs, Disk, FileInfo, FileControl = FakeDisk.new()

const end_key = "\x1b[F"

fn start_with_ten_slabs(clock: Str, settings: Settings = Settings {}) -> Desk {
  var park = sample_park(settings)
  wall = copy park.slabs[2]
  for number in 1..=5 {
    park.apply(:add_slab(Slab { ..wall, name: "Wall {number}" }))
  }

  io.save("park.json", park.to_json())
  var desk = start_copy(clock)
  _ = desk.screen()
  desk
}

// The rows of the list of slabs that are in view.
fn Desk.slab_rows(edit self) -> List<Text> {
  below = @screen().cut_text("│Slab Good light").1 else panic("the screen has its slabs")
  below.cut_text("\n╰").0.lines()[1..].map(line => "{line.split_text("│").get(1) else ""}")
}

fn Desk.shows_slab(edit self, name: Str) -> Bool { @slab_rows().any(row => row.starts_with(name)) }

test "left alone, the slabs are shown from the soonest light, and the selection stays" {
  var desk = start_with_ten_slabs("06:00:00")
  desk.wait_until("07:45:00")
  expect desk.slab_rows()[0].starts_with("Nursery Floor")
  expect desk.screen().contains("╭ Theropod Trackway ─") and not desk.shows_slab("Theropod")

  desk.press("c")
  expect desk.screen().contains("Mesa Loop is closed.") and desk.shows_slab("Theropod Trackway")
}

test "a minute after the last key, both lists go back to the top, but not in a preview" {
  var desk = start_with_ten_slabs("07:45:00")
  is_preview = each(false, true)
  if is_preview { desk.press("g2027-06-15\r") }
  tops = (desk.slab_rows(), desk.rows())
  desk.press(end_key)
  desk.wait_until("07:45:30")
  desk.press("\t{end_key}")
  ends = (desk.slab_rows(), desk.rows())
  expect ends.0[0] != tops.0[0] and ends.1[0] != tops.1[0]

  desk.wait_until("07:46:29")
  expect desk.shows_slab("North Ramp") and desk.rows()[0][..5] == ends.1[0][..5]
  desk.wait_until("07:46:30")
  expect desk.screen().contains("╭ North Ramp ─")
  if is_preview {
    expect (desk.slab_rows(), desk.rows()) == ends
  } else {
    expect desk.slab_rows()[0].starts_with("Nursery Floor")
    expect desk.rows()[0].starts_with("08:42")
  }
}
