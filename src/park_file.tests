// These tests call `sync` themselves, so the disk can fail for one copy and work for another.
import random
import system { FakeDisk }
import ./helpers { equator_park, level_slab, moment }
import ./park { Name }

with Fs, Disk, FileInfo, FileControl = FakeDisk.new()

// A running copy of the program, and what its ranger has done since its last save.
type Station { app: App, toggled: List<Name> = [] }

type Access = works | read_only | cut_off

const shared_trails: List<Name> = ["Creek", "Ridge"]

fn park_on_disk() -> Park { load("park.json") else panic("the file is gone") }

fn Station.toggle(edit self, trail: Name) {
  row = @app.board.outlooks.find_where(outlook => outlook.slab.trail == trail)
  @app.select(row else panic("each trail has a slab"))
  @app.toggle_trail()
  @toggled.push(trail)
}

fn Station.sync(edit self, access: Access) {
  shown = copy @app.board.park
  if access == :read_only { Fs.free_bytes = 0 }
  if access == :cut_off { Fs.denied = ["park.json"] }
  sync("park.json", edit @app)
  (Fs.free_bytes, Fs.denied) = (1_000_000, [])
  if access == :cut_off {
    expect @app.board.park == shown and @app.file_problem is not none
    return
  }

  // The board has what's in the file, but for this ranger's own changes.
  saved = park_on_disk()
  for trail in shared_trails {
    source = if @toggled.has(trail) { shown } else { saved }
    expect @app.board.park.is_closed(trail) == source.is_closed(trail)
  }

  if access == :works { expect @app.file_problem is none }
  if @app.file_problem is none {
    expect @app.board.park == saved
    @toggled.clear()
  }
}

test "copies keep up with each other's closures, whichever saves fail" (seed: u64) {
  park = Park { ..equator_park(), slabs: shared_trails.map(name => level_slab(name, name, [])) }
  io.save("park.json", park.to_json())
  var stations = [Station { app: App.new(park, moment("2027-03-20T05:00:00Z")) }; 2]
  var rng = random.new(seed)
  for _ in 0..200 {
    edit station = stations[rng.below(2)]
    if rng.below(2) == 0 {
      station.toggle(shared_trails[rng.below(2)])
    } else {
      station.sync(Access.all[rng.below(3)])
    }
  }
}
