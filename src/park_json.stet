// Writes a park as its file has it, and reads and mends such a file.
part of park

pub fn Park.to_json(self) -> Text { json.pretty(json.encode(self)) + "\n" }

// A field that this version doesn't know is refused, because the next save would drop it.
pub fn Park.from_json(bytes: [u8]) -> Park {
  park = json.decode_saved<Park>(bytes)
  Park { ..park, slabs: with_distinct_identities(park.slabs) }
}

// Mends what editing by hand can do. It goes by the file alone, so that every copy does the same.
fn with_distinct_identities(take slabs: List<Slab>) -> List<Slab> {
  // An id that was pasted along with its slab no longer says which is which.
  var uses = Map<Text, Int>()
  for id in slabs.filter_map(slab => slab.id) { uses.increment(id) }
  for edit slab in slabs {
    if slab.id is some(id) and uses.get(id) != 1 { slab.id = none }
  }

  // A slab that's written in may have the name that gave a renamed one its id.
  kept = Set.of(slabs.filter_map(slab => slab.id))
  var taken = Set.of(slabs.map(slab => slab.identity()))
  for edit slab in slabs {
    if slab.id is none and kept.has(slab.identity()) {
      var id = slab.identity()
      while taken.has(id) { id.add("+") }
      taken.add(id)
      slab.id = id
    }
  }

  slabs
}
