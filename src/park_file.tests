// These tests call `sync` themselves, so the disk can fail for one copy and work for another.
import random
import system { FakeDisk }
import ./desks { park_on_disk }
import ./fields { Field }
import ./form { Form }
import ./helpers { equator_park, level_slab, moment }
import ./park { Location, Name, Slab }

with Fs, Disk, FileInfo, FileControl = FakeDisk.new()

// A running copy of the program, and what its ranger expects of it.
type Station {
  app: App,
  last_read: Park,
  // The trails that this ranger has closed or reopened since the last save. A reopening only counts
  // while there's a closure in `last_read` for it to lift.
  toggled: List<Name> = [],
}

type Access = works | read_only | cut_off

const shared_trails: List<Name> = ["Creek", "Ridge"]

fn Station.toggle(edit self, trail: Name) {
  row = @app.board.outlooks.find_where(outlook => outlook.slab.trail == trail)
  @app.select(row else panic("each trail has a slab"))
  @app.toggle_trail()
  @toggled.push(trail)
  @forget_undone()
}

fn Station.forget_undone(edit self) {
  @toggled.retain(trail => @app.board.park.is_closed(trail) or @last_read.is_closed(trail))
}

fn Station.sync(edit self, access: Access) {
  (shown, before) = (copy @app.board.park, park_on_disk())
  if access == :read_only { Fs.free_bytes = 0 }
  if access == :cut_off { Fs.denied = ["park.json"] }
  sync("park.json", edit @app)
  (Fs.free_bytes, Fs.denied) = (1_000_000, [])
  if access == :cut_off {
    expect @app.board.park == shown and @app.file_problem is not none
    return
  }

  // The board has what was in the file, but for this ranger's own changes.
  for trail in shared_trails {
    source = if @toggled.has(trail) { shown } else { before }
    expect @app.board.park.is_closed(trail) == source.is_closed(trail)
  }

  @last_read = park_on_disk()
  @forget_undone()
  if access == :works { expect @app.file_problem is none }
  if @app.file_problem is none {
    expect @last_read == @app.board.park
    @toggled.clear()
  } else {
    expect @last_read == before
  }
}

test "copies keep up with each other's closures, whichever saves fail" (seed: u64) {
  park = Park { ..equator_park(), slabs: shared_trails.map(name => level_slab(name, name, [])) }
  io.save("park.json", park.to_json())
  app = App.new(park, moment("2027-03-20T05:00:00Z"))
  var stations = [Station { app, last_read: park }; 2]
  var rng = random.new(seed)
  for _ in 0..200 {
    edit station = stations[rng.below(2)]
    if rng.below(2) == 0 {
      station.toggle(shared_trails[rng.below(2)])
    } else {
      station.sync(Access.all[rng.below(3)])
    }
  }
}

// What two rangers might type in each field. None of it is what Flat or its park has.
table typed(field: Field) -> (Str, Str) {
  :park_name => ("Mesa", "Butte")
  :latitude  => ("10", "20")
  :longitude => ("30", "40")
  :time_zone => ("Africa/Lagos", "Asia/Tokyo")
  :slab_name => ("Ledge", "Floor")
  :trail     => ("Rim", "Gorge")
  :tilt      => ("5", "6")
  :facing    => ("E", "W")
  :skyline   => ("N:4 S:9", "25")
  :walk      => ("30", "4 5")
  :guides    => ("1", "2")
  :opens     => ("06:00", "07:00")
  :closes    => ("20:00", "21:00")
  :stay      => ("20", "30")
  :date      => ("", "")
}

// Opens the form that has this field, and types in just that one.
fn start_edit(app: App, field: Field, text: Str) -> Form {
  park = app.board.park
  for opened in [
    form.for_location(park.location),
    form.for_settings(park.settings),
    form.for_slab(park.slabs[0]),
  ] {
    at = opened.entries.find_where(entry => entry.field == field) else continue
    var filled = opened
    filled.entries[at].text = text
    return filled
  }

  panic("a form has that field")
}

fn finish_edit(edit app: App, filled: Form) { app.accept(filled.answer(app.board.park.slabs)) }

// What Ann's copy does between opening her form and the save that works.
type Overlap = form_stays_open | file_not_read_yet | save_fails

fn finish_after(overlap: Overlap, edit app: App, filled: Form) {
  if overlap == :form_stays_open { sync("park.json", edit app) }
  finish_edit(edit app, filled)
  if overlap == :save_fails { sync_on_full_disk(edit app) }
  sync("park.json", edit app)
}

// A copy that has just read the file, in which Flat is the only slab.
fn start_with_flat() -> App {
  park = Park { ..equator_park(), slabs: [level_slab("Flat", "Creek", [])] }
  io.save("park.json", park.to_json())
  App.new(park, moment("2027-03-20T05:00:00Z"))
}

test "edits that overlap end as they would if each form were opened after the last save" {
  editable = Field.all.filter(field => field != :date)
  anns_field = each(editable)
  bos_field = each(editable.filter(field => field != :slab_name))  // After that, hers is refused.
  (anns_text, bos_text) = (typed(anns_field).0, typed(bos_field).1)
  start = start_with_flat()

  var ann = copy start, bo = copy start
  anns_form = start_edit(ann, anns_field, anns_text)
  finish_edit(edit bo, start_edit(bo, bos_field, bos_text))
  sync("park.json", edit bo)

  finish_after(each(Overlap.all), edit ann, anns_form)

  var in_turn = copy start
  finish_edit(edit in_turn, start_edit(in_turn, bos_field, bos_text))
  finish_edit(edit in_turn, start_edit(in_turn, anns_field, anns_text))
  expect park_on_disk() == in_turn.board.park and park_on_disk() != start.board.park
  expect ann.backlog.refused.is_empty()
}

// Ann is told once, by her form or by the board, and the park stays as Bo saved it.
fn expect_refusal(edit ann: App, filled: Form) {
  bos_park = park_on_disk()
  var times_told = 0
  finish_after(each(Overlap.all), edit ann, filled) catch form.Complaint(_) { times_told += 1 }
  expect times_told + ann.backlog.refused.size == 1
  expect park_on_disk() == bos_park and ann.board.park == bos_park and ann.backlog.is_empty()
}

test "an edit to a slab that another copy has renamed or deleted is refused" {
  var ann = start_with_flat()
  var bo = copy ann
  if each(true, false) {
    finish_edit(edit bo, start_edit(bo, :slab_name, "Floor"))
  } else {
    bo.change(:remove_slab(bo.board.park.slabs[0]))
  }

  sync("park.json", edit bo)
  field = each(form.new_slab(id: "new").entries).field
  expect_refusal(edit ann, start_edit(ann, field, typed(field).0))
}

test "hours that would close the park before it opens, with another copy's, aren't saved" {
  var ann = start_with_flat()
  var bo = copy ann
  finish_edit(edit bo, start_edit(bo, :closes, each("09:00", "10:00")))
  sync("park.json", edit bo)
  expect_refusal(edit ann, start_edit(ann, :opens, "10:00"))
}

test "slabs that swapped names stay swapped, if a save that was written is tried again" {
  var app = App.new(equator_park(), moment("2027-03-20T05:00:00Z"))
  [pit, wall, _] = equator_park().slabs else panic("it has three")
  spare = Slab { ..pit, name: "Spare" }
  app.change(:edit_slab(pit, spare, :not_asked))
  app.change(:edit_slab(wall, Slab { ..wall, name: "Pit" }, :not_asked))
  app.change(:edit_slab(spare, Slab { ..pit, name: "Wall" }, :not_asked))
  swapped = copy app.board.park
  io.save("park.json", swapped.to_json())

  app.take_up(park_on_disk())
  sync("park.json", edit app)
  expect park_on_disk() == swapped and app.board.park == swapped
}

// Adds a slab with this name, or else renames Flat to it. The walk tells the two rangers' apart.
fn start_naming(app: App, name: Name, walk: Int, is_new: Bool) -> Form {
  if not is_new { return start_edit(app, :slab_name, name) }
  Form { ..form.for_slab(level_slab(name, "Rim", [walk])), purpose: :add_slab(id: "{walk}") }
}

test "a slab keeps its name against another copy's, whatever that copy goes on to do" {
  var ann = start_with_flat()
  var bo = copy ann
  finish_edit(edit bo, start_naming(bo, "Ledge", 60, is_new: true))
  sync("park.json", edit bo)

  // Ann can't read the file, so every one of these is meant for her own slab.
  finish_edit(edit ann, start_naming(ann, each("Ledge", "LEDGE"), 120, each(true, false)))
  for _ in 0..each(0..3) {
    hers = ann.board.park.slabs.last() else break
    ann.change(
      each(
        :edit_slab(hers, Slab { ..hers, tilt: hers.tilt + 1 }, :not_asked),
        :edit_slab(hers, Slab { ..hers, name: "{hers.name} 2" }, :not_asked),
        :remove_slab(hers),
      )
    )
  }

  if each(true, false) { ann.take_up(park_on_disk()) }
  sync("park.json", edit ann)
  expect park_on_disk().slabs.has(Slab { ..level_slab("Ledge", "Rim", [60]), id: "60" })
  expect ann.board.park == park_on_disk() and not ann.backlog.refused.is_empty()
}

// As the first run does once its form is finished. The disk is full, so nothing is saved yet.
fn start_new_park(location: Location) -> App {
  var app = App.new(Park { location }, moment("2027-03-20T05:00:00Z"))
  app.change(:locate(location))
  sync_on_full_disk(edit app)
  app
}

fn sync_on_full_disk(edit app: App) {
  Fs.free_bytes = 0
  sync("park.json", edit app)
  Fs.free_bytes = 1_000_000
}

test "a file that appears before a new park is saved keeps its location, whatever was entered" {
  right = equator_park().location
  (first, latitude) = (each(right, Location { ..right, latitude: 5.0 }), each("0", "5", "7"))
  var app = start_new_park(first)
  finish_edit(edit app, with_latitude(app, latitude))
  app.change(:add_slab(level_slab("Ledge", "Rim", [])))
  io.save("park.json", equator_park().to_json())
  if each(true, false) { sync_on_full_disk(edit app) }
  sync("park.json", edit app)
  expect park_on_disk().location == right and park_on_disk().slabs.size == 4
  expect app.board.park == park_on_disk() and app.backlog.refused.size == Int(latitude != "0")
}

fn with_latitude(app: App, text: Str) -> Form {
  var opened = form.for_location(app.board.park.location)
  opened.entries[1].text = text
  opened
}

test "a location that appeared can be edited, but not by a form that was opened on the new park's" {
  var app = start_new_park(Location { ..equator_park().location, latitude: 5.0 })
  opened_before = with_latitude(app, "7")
  io.save("park.json", equator_park().to_json())
  sync("park.json", edit app)
  finish_edit(edit app, opened_before)
  sync("park.json", edit app)
  expect park_on_disk() == equator_park() and app.backlog.refused.size == 2

  finish_edit(edit app, with_latitude(app, "7"))
  sync("park.json", edit app)
  expect park_on_disk().location.latitude == 7.0 and app.backlog.refused.size == 2
}

test "a new park isn't refused over its own file, if a save that was written is tried again" {
  var app = start_new_park(equator_park().location)
  if each(true, false) {
    io.save("park.json", app.board.park.to_json())
    app.take_up(park_on_disk())
  }

  finish_edit(edit app, with_latitude(app, "7"))
  sync("park.json", edit app)
  expect park_on_disk().location.latitude == 7.0 and app.backlog.refused.is_empty()
}
