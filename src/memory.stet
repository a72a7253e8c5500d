// What this copy has seen of the slabs that guides are out at. A slab can go from the file at any
// time, so each tour there has to hold its slab's latest name and trail before that happens.
import ./light { Minute }
import ./park { Park }
import ./roster { Label, Roster, SentTour }

// A tour that's out, as the file last had it, and the label that it should have. `outdated` are the
// versions of it that were seen to be wrong, which an editor with the file open may yet write back.
data Watch { tour: SentTour, label: Label, outdated: List<SentTour> }

pub type Memory {
  watches: List<Watch> = [],
  // Each slab's labels in the order that it had them, by its identity. They're kept once it's gone,
  // since another copy may still be waiting to save a tour to it.
  labels: Map<Text, List<Label>> = Map(),
  in_file: Set<Text> = Set(),  // The identities of the slabs that the file last had.
}

pub fn Memory.new() -> Memory { Memory {} }

// Takes note of what the file holds, and returns its tours with the labels that they should have.
pub fn Memory.read(edit self, file: Park, now: Minute) -> Roster {
  @watches = file.sent.out_at(now).map(tour => @watch(file, tour))
  @in_file = Set.of(file.slabs.map(slab => slab.identity()))
  for slab in file.slabs { @note(slab.identity(), slab.label()) }

  var corrected = file.sent
  corrected.relabel(tour => @watches.first_where(watch => watch.tour == tour)?.label)
  corrected
}

pub fn Memory.note(edit self, identity: Str, label: Label) {
  edit labels = @labels.get_or_insert(identity, [])
  if labels.last() != label { labels.push(label) }
}

fn Memory.watch(self, file: Park, tour: SentTour) -> Watch {
  earlier = @watches.first_where(watch => watch.tour.is_same(tour))
  label: Label = if file.find_even_if_renamed(tour.slab()) is some(slab) {
    slab.label()
  } else if earlier is some(watch) {
    // Any other version is from a copy that saw the slab later than this one did.
    if watch.outdated.has(tour) { watch.label } else { tour.label() }
  } else {
    @missed_by_sender(tour) else tour.label()
  }

  var outdated: List<SentTour> = earlier?.outdated else []
  if label != tour.label() { _ = outdated.push_unique(tour) }
  Watch { tour, label, outdated }
}

// A tour that only reaches the file after its slab has gone is from a copy that couldn't save, and
// perhaps couldn't read. If it has a label that the slab went on from, this is the slab's last.
fn Memory.missed_by_sender(self, tour: SentTour) -> Label? {
  labels = try @labels.get(tour.slab_identity)
  if @in_file.has(tour.slab_identity) or not labels.has(tour.label()) { return none }
  labels.last()
}

// Whether the file had a tour with the wrong label, when it was last read.
pub fn Memory.has_corrections(self) -> Bool {
  @watches.any(watch => watch.label != watch.tour.label())
}

// Once a slab is gone, each copy corrects its tours just once, so two can't take turns for ever.
pub fn Memory.mark_saved(edit self, file: Park) {
  for edit watch in @watches {
    if file.find_even_if_renamed(watch.tour.slab()) is none { watch.outdated.clear() }
  }
}
