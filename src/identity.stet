// Answers "is this that slab?", when it may have been renamed, deleted or replaced since.
//
// A slab is known by its identity. Taking its id out of the file by hand can change that, so a slab
// without an id answers to its name too. Beyond that, the answer depends on who is asking:
//
// - An edit or a deletion uses `find_unless_renamed`. Its ranger chose the slab under one name, and
//   might not want the same for it under another.
// - A tour, and the question that `s` asks, use `find_even_if_renamed`. They're about the rock.
// - The selection uses `nearest_among`. It follows a renaming too, but has to rest somewhere, so it
//   also settles for another slab that has the name.
// - Passing a slab's label on to its tours uses `may_be`, which starts from the slab.
part of park

// What's remembered of a slab, to find it again.
pub data SlabRef { identity: Text, name: Text }

// It's the same in every copy, and stays the same when the slab is renamed.
pub fn Slab.identity(self) -> Text { @id else unicode.name_key(@name) }

pub fn Slab.reference(self) -> SlabRef { SlabRef { identity: @identity(), name: @name } }

fn Slab.answers_to(self, name: Str) -> Bool { @id is none and is_same_name(@name, name) }

fn Park.find_unless_renamed(self, chosen: Slab) -> Slab? {
  @slabs.first_where(slab => slab.is_unrenamed(chosen, @slabs))
}

// Whether this one of `slabs` is the one that a ranger chose, and still has the name that it had.
// The name alone won't do while another slab has the chosen one's id, since that's a renaming.
pub fn Slab.is_unrenamed(self, chosen: Slab, slabs: [Slab]) -> Bool {
  claim result == is_chosen(slabs, chosen, self)

  if not is_same_name(@name, chosen.name) { return false }
  identity = chosen.identity()
  @identity() == identity or (@id is none and not slabs.any(slab => slab.id == identity))
}

// Returns none if the slab has been deleted.
pub fn Park.find_even_if_renamed(self, sought: SlabRef) -> read Slab? {
  @slabs[try @position_even_if_renamed(sought)]
}

pub fn Park.position_even_if_renamed(self, sought: SlabRef) -> Size? {
  @slabs.find_where(slab => slab.identity() == sought.identity)
    else @slabs.find_where(slab => slab.answers_to(sought.name))
}

// The position of the row that has this slab, or else any other with exactly its name.
pub fn SlabRef.nearest_among<Row>(self, rows: [Row], slab_in: fn(Row) -> read Slab) -> Size? {
  rows.find_where(row => slab_in(row).identity() == @identity)
    else rows.find_where(row => slab_in(row).name == @name)
}

// It's true of the slab that `find_even_if_renamed` finds. Since it doesn't look at the others,
// it's also true of one that answers to the name while another has the identity. Nothing relies on
// that, and it only happens to a tour that's back, whose name is no longer kept up or shown.
pub fn Slab.may_be(self, sought: SlabRef) -> Bool {
  @identity() == sought.identity or @answers_to(sought.name)
}
