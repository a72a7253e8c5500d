// What's known of a guide who's out, once the slab that they went to is gone from the file.
import io
import random
import system { FakeDisk }
import ./desks { Desk, park_on_disk, start, start_copy }
import ./helpers { sample_park, two_guides }
import ./park { Name, Park, Slab }

with Fs, Disk, FileInfo, FileControl = FakeDisk.new()

fn Desk.close_dusk(edit self) {
  @move("Sunset Ledge", "Dusk", "Rim East")
  @press("c")
}

fn without(park: Park, name: Str) -> Park {
  Park { ..park, slabs: park.slabs.filter(slab => slab.name != name) }
}

fn delete_by_hand(name: Str) {
  io.save("park.json", without(park_on_disk(), name).to_json())
}

fn Desk.expect_warning(edit self, name: Str = "Dusk", trail: Str = "Rim East") {
  expect @tour_rows()[0] == "08:45 out 1 {name} 10:22"
  expect @screen().contains("Warning: guide 1 is out on {trail}, which is closed.")
}

test "the name and the warning outlast a slab that's deleted by hand, until the time back" {
  var desk = start(two_guides, "08:45:00")
  desk.press("1")
  desk.close_dusk()
  delete_by_hand("Dusk")
  if each(true, false) { desk = start_copy("08:45:00") } else { desk.sync() }
  desk.wait_until("10:21:59")
  desk.expect_warning()
  desk.wait_until("10:22:00")
  expect not desk.screen().contains("Warning") and not desk.screen().contains("Dusk")
}

test "a sending that's unsaved keeps up with its slab, and tells the other copies once it's saved" {
  var ann = Desk { ..start(two_guides, "08:45:00"), can_save: false }, bo = start_copy("08:45:00")
  ann.press("1")
  bo.close_dusk()
  ann.sync()
  ann.expect_warning()
  bo.press("dy")
  ann.sync()
  ann.expect_warning()

  ann.can_save = true
  ann.sync()
  var restarted = start_copy("08:45:00")
  restarted.expect_warning()
  bo.sync()
  bo.expect_warning()
}

// A slab that's renamed by hand can only be followed by its id.
fn park_with_ids() -> Park {
  park = sample_park(two_guides)
  Park { ..park, slabs: park.slabs.map(slab => Slab { ..slab, id: "id of {slab.name}" }) }
}

fn move_by_hand(slab: Str, name: Name, trail: Name) {
  park = park_on_disk()
  slabs = park.slabs.map(it => if it.name == slab { Slab { ..it, name, trail } } else { it })
  io.save("park.json", Park { ..park, slabs }.to_json())
}

// Ann's saves fail at random, and she and Cy miss some of the changes. Bo sees each one, but for
// the last if one of the others does. Each new trail is closed, and has its slab's name.
test "however a slab is moved and deleted, every copy ends with the last that any saw of it" (
  seed: u64,
) {
  var rng = random.new(seed), name: Name = "Sunset Ledge"
  stops: List<Name> = ["Dusk", "Dawn", "Noon"]
  io.save("park.json", Park { ..park_with_ids(), closed_trails: stops }.to_json())

  (ann, bo, cy) = (0, 1, 2)
  var desks = [start_copy("08:45:00"), start_copy("08:45:00"), start_copy("08:45:00")]
  desks[ann].can_save = rng.chance(0.4)
  desks[ann].press("1")
  var moves = List<Name>(), seen_by_cy = List<Name>(), only_cy_saw_last = false
  for stop in stops[..1 + rng.below(3)] {
    desks[bo].sync()
    is_by_bo = rng.chance(0.5)
    if is_by_bo { desks[bo].move(name, stop, stop) } else { move_by_hand(name, stop, stop) }
    name = stop
    moves.push(stop)
    desks[ann].can_save = rng.chance(0.3)
    var readers: List<Int> = [rng.below(3)]
    if rng.chance(0.3) { readers.push(rng.below(3)) }
    for who in readers { desks[who].sync() }
    if readers.has(cy) { seen_by_cy.push(stop) }
    only_cy_saw_last = not is_by_bo and readers.all(who => who == cy)
  }

  if rng.chance(0.5) {
    desks[bo].sync()
    desks[bo].press_on(name, "dy")
    only_cy_saw_last = false
  } else {
    delete_by_hand(name)
  }

  is_unordered = only_cy_saw_last and seen_by_cy != moves and park_on_disk().sent.tours.is_empty()
  for who in [cy, bo] { desks[who].sync() }
  if rng.chance(0.5) { desks[ann].sync() }
  desks[ann].can_save = true
  var order = [ann, bo, cy]
  for _ in 0..3 {
    rng.shuffle(edit order)
    for who in order { desks[who].sync() }
  }

  // If Bo and Cy each saw a move that the other missed, with no tour in the file to save it in,
  // nothing says which was later. Then they only have to agree on one of the two.
  if is_unordered and park_on_disk().sent.tours[0].slab_name != name {
    name = moves[moves.size - 2]
  }

  for edit desk in desks { desk.expect_warning(name, name) }
  var restarted = start_copy("08:45:00")
  restarted.expect_warning(name, name)
}

// Guide 1 is out at Sunset Ledge, which can be renamed by hand, and Rim East and Gorge are closed.
fn start_with_one_out(can_save: Bool = true) -> Desk {
  park = Park { ..park_with_ids(), closed_trails: ["Rim East", "Gorge"] }
  io.save("park.json", park.to_json())
  var desk = Desk { ..start_copy("08:45:00"), can_save }
  desk.press("1")
  desk
}

test "a move by hand is saved by the first copy to see it, even one that starts later" {
  var desk = start_with_one_out()
  move_by_hand("Sunset Ledge", "Dusk", "Rim East")
  if each(true, false) { desk = start_copy("08:45:00") }
  desk.sync()
  delete_by_hand("Dusk")
  var restarted = start_copy("08:45:00")
  restarted.expect_warning()
}

test "the warning outlasts a deletion in an editor that has had the file open since the move" {
  var desk = start_with_one_out()
  move_by_hand("Sunset Ledge", "Dusk", "Rim East")
  in_editor = park_on_disk()
  desk.sync()
  io.save("park.json", without(in_editor, "Dusk").to_json())
  desk.sync()
  var restarted = start_copy("08:45:00")
  restarted.expect_warning()
}

test "a copy says if it can't save a move that it saw, until another has or the guide is back" {
  var ann = Desk { ..start_with_one_out(), can_save: false }, bo = start_copy("08:45:00")
  move_by_hand("Sunset Ledge", "Dusk", "Rim East")
  ann.sync()
  expect ann.screen().contains("Not saved")
  if each(true, false) { bo.sync() } else { ann.wait_until("10:22:00") }
  ann.sync()
  expect ann.app.file_problem is none and not ann.app.backlog.needs_saving()
}

test "a copy that missed a slab's move back doesn't undo it" {
  var ann = start_with_one_out(), bo = start_copy("08:45:00")
  bo.move("Sunset Ledge", "Dusk", "Rim East")
  ann.sync()
  bo.move("Dusk", "Night", "Gorge")
  ann.sync()
  bo.move("Night", "Dusk", "Rim East")
  if each(true, false) { bo.press("dy") } else { delete_by_hand("Dusk") }
  ann.sync()
  ann.expect_warning()
  expect park_on_disk() == ann.app.board.park
}

test "a sender who never saw the move is told by the copy that made it, even in a single save" {
  var ann = start_with_one_out(can_save: false), bo = start_copy("08:45:00")
  bo.can_save = each(true, false)
  bo.move("Sunset Ledge", "Dusk", "Rim East")
  bo.press("dy")
  (ann.can_save, bo.can_save) = (true, true)
  for _ in 0..2 {
    bo.sync()
    ann.sync()
  }

  ann.expect_warning()
}

test "an edit that's refused leaves no trace in a tour" {
  var desk = start_with_one_out(can_save: each(true, false))
  desk.can_save = false
  desk.move("Sunset Ledge", "Dusk", "Rim East")
  desk.sync()
  delete_by_hand("Sunset Ledge")
  desk.can_save = true
  desk.sync()
  expect desk.screen().contains("Sunset Ledge wasn't edited")
  expect desk.tour_rows()[0] == "08:45 out 1 Sunset Ledge 10:22"
    and not desk.screen().contains("Warning")
}

test "the warning outlasts a slab whose id was taken out by hand" {
  var desk = start_with_one_out()
  io.save("park.json", Park { ..park_on_disk(), slabs: sample_park(two_guides).slabs }.to_json())
  desk.sync()
  desk.can_save = each(true, false)
  desk.move("Sunset Ledge", "Sunset Ledge", "Rim East")
  desk.press("dy")
  desk.expect_warning(name: "Sunset Ledge")
}
