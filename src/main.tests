// These tests run the real main on a simulated machine, where waiting takes no time.
import extra/tui
import server/scenarios {
  HostProcess, becomes_true, main_host, power_loss, read_file, remove_file, run_command,
  start_command, wait, write_file,
}
import ./days
import ./desks { clear_field, down, enter, escape, preview }
import ./fields { Field }
import ./form { Form }
import ./helpers { equator_park, sample_file, sample_park }
import ./park { Park, Settings, Slab }
import ./skyline { Sighting }

fn with_park(story: fn()) {
  scenarios.run(main, autostart: false, () => {
    write_file("park.json", equator_park().to_json())
    story()
  })
}

fn shows(clock: HostProcess, text: Str) -> Bool {
  becomes_true(3s, () => {
    var pane = tui.Pane.new(80, 24, 0)
    _ = pane.push(clock.terminal_output().bytes)
    pane.frame(0).text().contains(text)
  })
}

fn start_clock() -> HostProcess {
  clock = start_command("park.json", has_terminal: true)
  expect shows(clock, "Equator")
  clock
}

fn quit(clock: HostProcess) -> Int? {
  clock.type_text("q")
  clock.wait_for_exit(5s)
}

fn saved_park() -> Park {
  Park.from_json(read_file("park.json") else panic("the file is gone"))
}

// Pit never has good light, so it's always last.
const close_creek = "{down}{down}c"

// The keys that replace what these fields have, and end in the form's last field. They take the
// place of `Desk.fill`, since a terminal doesn't say which field has the focus.
fn fill_in(opened: Form, typed: [(Field, Str)]) -> Text {
  opened.entries
    .map(entry => {
      (_, text) = typed.first_where(((field, _)) => field == entry.field) else return ""
      "{clear_field}{text}"
    })
    .join(enter)
}

fn fill_in_slab(typed: [(Field, Str)]) -> Text { fill_in(form.new_slab(id: ""), typed) }

fn fill_in_location(name: Str, latitude: Str, longitude: Str, time_zone: Str) -> Text {
  fill_in(form.new_location(), [
    (:park_name, name),
    (:latitude, latitude),
    (:longitude, longitude),
    (:time_zone, time_zone),
  ])
}

// The keys that add a level slab to the Creek trail.
fn add_slab(name: Str, skyline: Str = "0", walk: Str = "5") -> Text {
  typed = fill_in_slab([
    (:slab_name, name),
    (:trail, "Creek"),
    (:tilt, "0"),
    (:facing, "S"),
    (:skyline, skyline),
    (:walk, walk),
  ])
  "a{typed}{enter}"
}

test "a closure is saved at once, and is there after a kill" with scenarios {
  with_park(() => {
    first = start_clock()
    first.type_text(close_creek)
    expect shows(first, "Creek is closed.")
    first.signal(:kill)
    expect saved_park() == Park { ..equator_park(), closed_trails: ["Creek"] }
    expect shows(start_clock(), "closed")
  })
}

test "two copies that close trails together keep and show both closures" with scenarios {
  with_park(() => {
    // With these two slabs the order is the same at any time.
    slabs = equator_park().slabs[..2]
    write_file("park.json", Park { ..equator_park(), slabs }.to_json())
    (first, second) = (start_clock(), start_clock())
    first.type_text("c")
    second.type_text(close_creek)
    expect shows(first, "No slab on an open trail") and shows(second, "No slab on an open trail")
    expect quit(first) == 0 and quit(second) == 0
    expect saved_park().closed_trails.sorted() == ["Creek", "Ridge"]
  })
}

test "changing a slab's walk keeps the skyline that another copy saved meanwhile" with scenarios {
  with_park(() => {
    write_file("park.json", Park { ..equator_park(), slabs: equator_park().slabs[2..] }.to_json())
    (first, second) = (start_clock(), start_clock())
    first.type_text("e" + fill_in_slab([(:walk, "30")]))
    second.type_text("e" + fill_in_slab([(:skyline, "25")]) + enter)
    wait(2s)
    first.type_text(enter)
    expect quit(first) == 0 and quit(second) == 0
    expect saved_park().slabs.map(slab => (slab.walk, slab.skyline))
      == [([1800], [Sighting { bearing: 0, height: 25 }])]
  })
}

test "an edit doesn't bring back a slab that another copy has renamed and closed" with scenarios {
  with_park(() => {
    flat = equator_park().slabs[2]
    write_file("park.json", Park { ..equator_park(), slabs: [flat] }.to_json())
    clock = start_clock()
    clock.type_text("e" + fill_in_slab([(:walk, "30")]))
    expect shows(clock, "Edit the slab")

    moved = Slab { ..flat, name: "Ledge", trail: "Rim" }
    park = Park { ..equator_park(), slabs: [moved], closed_trails: ["Rim"] }
    write_file("park.json", park.to_json())
    wait(2s)
    clock.type_text(enter)
    wait(2s)
    expect saved_park() == park and shows(clock, "renamed or deleted")
  })
}

test "a slab that's added doesn't replace another copy's of the same name" with scenarios {
  with_park(() => {
    clock = start_clock()
    main_host().edit_disk(disk => disk.free_bytes = 0)
    clock.type_text(add_slab("Ledge"))
    expect shows(clock, "Not saved")

    surveyed = Slab { ..equator_park().slabs[0], name: "Ledge" }
    park = Park { ..equator_park(), slabs: [surveyed] }
    save_elsewhere(park)
    main_host().edit_disk(disk => disk.free_bytes = 1_000_000)
    wait(2s)
    expect saved_park() == park and shows(clock, "Ledge wasn't added")
  })
}

test "a deletion spares the slab that another copy has added under the same name" with scenarios {
  with_park(() => {
    write_file("park.json", Park { ..equator_park(), slabs: [] }.to_json())
    (first, second) = (start_clock(), start_clock())
    first.type_text(add_slab("Ledge") + "d")
    expect shows(first, "Delete Ledge?") and shows(second, "Ledge")
    second.type_text("dy" + add_slab("Ledge"))
    wait(each(100ms, 2s))
    first.type_text("y")
    expect quit(first) == 0 and quit(second) == 0 and saved_park().slabs.size == 1
  })
}

test "whatever fails, y saves the new trail and its closure together" with scenarios {
  with_park(() => {
    park = Park { ..equator_park(), slabs: equator_park().slabs[2..], closed_trails: ["Creek"] }
    write_file("park.json", park.to_json())
    clock = start_clock()
    clock.type_text("e" + fill_in_slab([(:trail, "Rim")]) + enter)
    expect shows(clock, "Leave a closed trail?")
    var exit_code: Int? = none
    simulate(() => {
      clock.type_text("y")
      wait(1500ms)
      exit_code = quit(clock)
    })

    power_loss()
    moved = Slab { ..park.slabs[0], trail: "Rim" }
    is_saved = saved_park() == Park { ..park, slabs: [moved], closed_trails: ["Creek", "Rim"] }
    expect is_saved or (saved_park() == park and exit_code != 0)
  })
}

test "whatever fails, the file stays whole and no closure is lost silently" with scenarios {
  with_park(() => {
    // With these two slabs the order is the same at any time.
    park = Park { ..equator_park(), slabs: equator_park().slabs[..2] }
    write_file("park.json", park.to_json())
    (first, second) = (start_clock(), start_clock())
    var exit_codes = List<Int?>()
    simulate(() => {
      first.type_text("c")
      second.type_text(close_creek)
      wait(1500ms)
      exit_codes = [quit(first), quit(second)]
    })

    power_loss()
    saved = saved_park()
    expect saved.slabs == park.slabs

    // A panic in the middle of a save undoes the key that led to it, and the screen says so.
    for index, (clock, trail) in [(first, "Ridge"), (second, "Creek")] {
      was_told = clock.terminal_output().contains("A bug stopped the last change")
      if exit_codes[index] == 0 and not was_told { expect saved.is_closed(trail) }
    }
  })
}

// Somewhere on the equator, Flat's light is good for the next 45 minutes.
fn park_with_a_tour_now() -> Park {
  settings = Settings { guides: 1, opens: 0, closes: 24 * 60 }
  var park = Park { ..equator_park(), slabs: equator_park().slabs[2..], settings }
  now = days.minute_of(Clock.now())
  for longitude in -180..180 {
    park.location.longitude = F64(longitude)
    exposure = park.exposure(park.slabs[0])
    if every at in now..now + 45 { exposure.light_in(at) == :good } { return park }
  }

  panic("the sun is always rising somewhere")
}

test "whatever fails, two copies that send a guide together save one tour, or say that they didn't"
    with scenarios {
  with_park(() => {
    write_file("park.json", park_with_a_tour_now().to_json())
    (first, second) = (start_clock(), start_clock())
    expect shows(first, " now ") and shows(second, " now ")
    var exit_codes = List<Int?>()
    simulate(() => {
      first.type_text("1")
      second.type_text("1")
      wait(1500ms)

      // One may have seen the other's tour first, and be asking whether to cancel it.
      for clock in [first, second] { clock.type_text(escape) }
      wait(500ms)
      exit_codes = [quit(first), quit(second)]
    })

    power_loss()
    tours = saved_park().sent.tours
    expect tours.size <= 1
    was_told = [first, second].any(clock => clock.terminal_output().contains("A bug stopped"))
    if exit_codes == [0, 0] and not was_told { expect tours.size == 1 }
  })
}

test "a file that's damaged meanwhile is left alone, and saved to once it's mended" with scenarios {
  with_park(() => {
    clock = start_clock()
    write_file("park.json", "shopping list")
    expect shows(clock, "Can't read the park")
    clock.type_text(close_creek)
    expect shows(clock, "Not saved") and shows(clock, "Creek is closed.")
    expect read_file("park.json") == "shopping list"

    write_file("park.json", equator_park().to_json())
    expect becomes_true(3s, () => saved_park().is_closed("Creek"))
  })
}

// As another copy would, which has room on the disk when this one doesn't.
fn save_elsewhere(park: Park) {
  main_host().edit_disk(disk => {
    room = replace(edit disk.free_bytes, 1_000_000)
    disk.write_file("park.json", park.to_json())
    disk.free_bytes = room
  })
}

test "a copy that can't save still sees the trails that another closes" with scenarios {
  with_park(() => {
    clock = start_clock()
    main_host().edit_disk(disk => disk.free_bytes = 0)
    clock.type_text(close_creek)
    expect shows(clock, "Not saved")

    save_elsewhere(Park { ..equator_park(), closed_trails: ["Ridge"] })
    expect shows(clock, "No tours to suggest") and shows(clock, "Not saved")
  })
}

test "a closure that was undone before it was saved doesn't lift another copy's" with scenarios {
  with_park(() => {
    clock = start_clock()
    main_host().edit_disk(disk => disk.free_bytes = 0)
    clock.type_text("{close_creek}c")
    expect shows(clock, "Creek is open again.")

    save_elsewhere(Park { ..equator_park(), closed_trails: ["Creek"] })
    main_host().edit_disk(disk => disk.free_bytes = 1_000_000)
    wait(2s)
    expect quit(clock) == 0 and saved_park().is_closed("Creek")
  })
}

test "an edit that's refused stays on the screen until Esc, or is reported at the end"
    with scenarios {
  with_park(() => {
    write_file("park.json", Park { ..equator_park(), slabs: equator_park().slabs[2..] }.to_json())
    clock = start_clock()
    main_host().edit_disk(disk => disk.free_bytes = 0)
    clock.type_text("e" + fill_in_slab([(:slab_name, "Flat two")]) + enter)
    expect shows(clock, "Not saved")

    emptied = Park { ..equator_park(), slabs: [] }
    save_elsewhere(emptied)
    main_host().edit_disk(disk => disk.free_bytes = 1_000_000)
    ending = each("quits at once", "quits later", "presses Esc")
    if ending != "quits at once" {
      wait(10s)
      expect shows(clock, "Flat wasn't edited") and shows(clock, "add the first slab")
    }

    if ending == "presses Esc" {
      clock.type_text(escape)
      wait(1s)
      expect quit(clock) == 0
    } else {
      expect quit(clock) == 1
      last_words = clock.terminal_output().split_text("\x1b[?1049l").last() else ""
      expect last_words.contains("Flat wasn't edited")
    }

    expect saved_park() == emptied
  })
}

test "it ends well once Esc has cleared each of two refusals" with scenarios {
  with_park(() => {
    slabs = equator_park().slabs[..2]
    write_file("park.json", Park { ..equator_park(), slabs }.to_json())
    clock = start_clock()
    main_host().edit_disk(disk => disk.free_bytes = 0)
    edit_tilt = "e" + fill_in_slab([(:tilt, "89")]) + enter
    clock.type_text("{preview}{edit_tilt}{down}{edit_tilt}")
    expect shows(clock, "Not saved")

    save_elsewhere(Park { ..equator_park(), slabs: [] })
    main_host().edit_disk(disk => disk.free_bytes = 1_000_000)
    for text in ["Wall wasn't edited", "Pit wasn't edited", "PREVIEW"] {
      expect shows(clock, text)
      clock.type_text(escape)
      wait(1s)
    }

    expect shows(clock, "Tours in the next 24 hours") and quit(clock) == 0
  })
}

test "a file with only a location has an empty board, and keys that change nothing leave it alone"
    with scenarios {
  with_park(() => {
    file = sample_file.utf8_lossy().cut_text(",\n  \"slabs\"").0 + "\n}\n"
    write_file("park.json", file)
    clock = start_command("park.json", has_terminal: true)
    expect shows(clock, "Press a to add the first slab.") and shows(clock, "No tours to suggest.")
    clock.type_text("ced{enter}")
    wait(1s)
    expect shows(clock, "q quit") and shows(clock, "Tours in the next 24 hours")
    clock.type_text("1")
    expect shows(clock, "There's no guide 1. Press p to set the guides.")
    expect quit(clock) == 0 and read_file("park.json") == file
  })
}

test "a file that's removed meanwhile is written again" with scenarios {
  with_park(() => {
    clock = start_clock()
    remove_file("park.json")
    wait(2s)
    expect quit(clock) == 0 and saved_park() == equator_park()
  })
}

test "a park that can't be saved is printed at the end" with scenarios {
  with_park(() => {
    clock = start_clock()
    main_host().edit_disk(disk => disk.free_bytes = 0)
    clock.type_text(close_creek)
    expect shows(clock, "Not saved")
    expect quit(clock) == 1 and clock.terminal_output().contains(`"closed_trails"`)
    expect saved_park() == equator_park()
  })
}

test "a file that isn't a park is left alone" with scenarios {
  with_park(() => {
    write_file("park.json", "shopping list")
    result = run_command("park.json")
    expect result.exit_code == 1 and result.stderr.contains("can't read the park")
    expect read_file("park.json") == "shopping list"
  })
}

test "Ctrl-C isn't a success" with scenarios {
  with_park(() => {
    clock = start_clock()
    clock.type_text("\x03")
    expect clock.wait_for_exit(5s) == 130
  })
}

test "SIGTERM ends it, and the terminal is put back" with scenarios {
  with_park(() => {
    clock = start_clock()
    clock.signal(:term)
    expect clock.wait_for_exit(5s) == 143 and clock.terminal_output().contains("\x1b[?1049l")
  })
}

test "it says so if there's no terminal" with scenarios {
  with_park(() => {
    result = run_command("park.json")
    expect result.exit_code == 1 and result.stderr.contains("can't use the terminal")
  })
}

test "the first run asks where the park is, and then takes slabs" with scenarios {
  with_park(() => {
    clock = start_command("new.json", has_terminal: true)
    expect shows(clock, "The park's location")
    clock.type_text(fill_in_location("Equator", "0", "1.88 E", "utc") + enter)
    expect shows(clock, "Press a to add the first slab.")
    clock.type_text(add_slab("Flat", skyline: "N:2", walk: "4:30"))
    expect quit(clock) == 0

    saved = Park.from_json(read_file("new.json") else panic("it wasn't saved"))
    expect saved.location == equator_park().location
    expect saved.slabs.map(slab => slab.walk) == [[270]]
  })
}

test "giving up on the first run saves nothing" with scenarios {
  with_park(() => {
    clock = start_command("new.json", has_terminal: true)
    expect shows(clock, "The park's location")
    clock.type_text(escape)
    expect clock.wait_for_exit(5s) == 0 and read_file("new.json") is none
  })
}

test "a file that appears during the first run keeps its location, and says if another was entered"
    with scenarios {
  with_park(() => {
    remove_file("park.json")
    clock = start_command("park.json", has_terminal: true)
    expect shows(clock, "The park's location")
    (typed, is_refused) = each(
      (fill_in_location("Test", "10", "20", "Africa/Lagos"), true),
      (fill_in_location("Red Mesa Tracksite", "38.72", "109.73 W", "america/denver"), false),
    )
    clock.type_text(typed)
    park = sample_park(Settings {})
    write_file("park.json", park.to_json())
    clock.type_text(enter)
    wait(2s)
    expect saved_park() == park
    expect shows(clock, "Red Mesa Tracksite") and park.slabs.all(slab => shows(clock, slab.name))
    expect shows(clock, park.location.zone().format("%R", Clock.now()))
    expect shows(clock, "The location that was entered wasn't used") == is_refused
    expect quit(clock) == if is_refused { 1 } else { 0 }
  })
}
