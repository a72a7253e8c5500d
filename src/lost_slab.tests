// What's known of a guide who's out, once the slab that they went to is gone from the file.
import io
import random
import system { FakeDisk }
import ./desks { Desk, clear_field, park_on_disk, start, start_copy }
import ./helpers { sample_park }
import ./park { Name, Park, Settings, Slab }

with Fs, Disk, FileInfo, FileControl = FakeDisk.new()

const two_guides = Settings { guides: 2 }

fn Desk.move(edit self, slab: Str, name: Str, trail: Str) {
  @press_on(slab, "e{clear_field}{name}\r{clear_field}{trail}\r\r\r\r\r")
}

fn Desk.close_dusk(edit self) {
  @move("Sunset Ledge", "Dusk", "Rim East")
  @press("c")
}

fn without(park: Park, name: Str) -> Park {
  Park { ..park, slabs: park.slabs.filter(slab => slab.name != name) }
}

fn delete_by_hand(name: Str) {
  io.save("park.json", without(park_on_disk(), name).to_json())
}

fn Desk.expect_warning(edit self, name: Str = "Dusk", trail: Str = "Rim East") {
  expect @rows()[0] == "08:45 out 1 {name} 10:22"
  expect @screen().contains("Warning: guide 1 is out on {trail}, which is closed.")
}

test "the name and the warning outlast a slab that's deleted by hand, until the time back" {
  var desk = start(two_guides, "08:45:00")
  desk.press("1")
  desk.close_dusk()
  delete_by_hand("Dusk")
  if each(true, false) { desk = start_copy("08:45:00") } else { desk.sync() }
  desk.wait_until("10:21:59")
  desk.expect_warning()
  desk.wait_until("10:22:00")
  expect not desk.screen().contains("Warning") and not desk.screen().contains("Dusk")
}

test "a sending that's unsaved keeps up with its slab, and tells the other copies once it's saved" {
  var ann = Desk { ..start(two_guides, "08:45:00"), can_save: false }, bo = start_copy("08:45:00")
  ann.press("1")
  bo.close_dusk()
  ann.sync()
  ann.expect_warning()
  bo.press("dy")
  ann.sync()
  ann.expect_warning()

  ann.can_save = true
  ann.sync()
  var restarted = start_copy("08:45:00")
  restarted.expect_warning()
  bo.sync()
  bo.expect_warning()
}

// A slab that's renamed by hand can only be followed by its id.
fn park_with_ids() -> Park {
  park = sample_park(two_guides)
  Park { ..park, slabs: park.slabs.map(slab => Slab { ..slab, id: "id of {slab.name}" }) }
}

fn move_by_hand(slab: Str, name: Name, trail: Name) {
  park = park_on_disk()
  slabs = park.slabs.map(it => if it.name == slab { Slab { ..it, name, trail } } else { it })
  io.save("park.json", Park { ..park, slabs }.to_json())
}

// Ann's saves fail at random, and she and Cy miss some of the changes. Bo sees each one, but for
// the last if one of the others does. Each new trail is closed, and has its slab's name.
test "however a slab is moved and deleted, every copy ends with the last that any saw of it" (
  seed: u64,
) {
  var rng = random.new(seed), name: Name = "Sunset Ledge"
  stops: List<Name> = ["Dusk", "Dawn", "Noon"]
  io.save("park.json", Park { ..park_with_ids(), closed_trails: stops }.to_json())

  (ann, bo, cy) = (0, 1, 2)
  var desks = [start_copy("08:45:00"), start_copy("08:45:00"), start_copy("08:45:00")]
  desks[ann].can_save = rng.chance(0.4)
  desks[ann].press("1")
  for stop in stops[..1 + rng.below(3)] {
    desks[bo].sync()
    if rng.chance(0.5) { desks[bo].move(name, stop, stop) } else { move_by_hand(name, stop, stop) }
    name = stop
    desks[ann].can_save = rng.chance(0.3)
    desks[rng.below(3)].sync()
    if rng.chance(0.3) { desks[rng.below(3)].sync() }
  }

  if rng.chance(0.5) {
    desks[bo].sync()
    desks[bo].press_on(name, "dy")
  } else {
    delete_by_hand(name)
  }

  for who in [cy, bo] { desks[who].sync() }
  if rng.chance(0.5) { desks[ann].sync() }
  desks[ann].can_save = true
  var order = [ann, bo, cy]
  for _ in 0..3 {
    rng.shuffle(edit order)
    for who in order { desks[who].sync() }
  }

  for edit desk in desks { desk.expect_warning(name, name) }
  var restarted = start_copy("08:45:00")
  restarted.expect_warning(name, name)
}
