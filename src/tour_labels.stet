// Keeps up each sent tour's label, which is the last name and trail that its slab had.
//
// While the slab is in the park, `Park.label_of` reads those from the slab. But it can go from the
// file at any time, and the row and the warning then have only the tour to go by. So the label has
// to be in the tour before that happens, however the slab was changed:
//
// 1. By a ranger, with the tour already in the park. `Park.apply` calls `pass_on` at each edit and
//    deletion, so the label is saved along with the change.
// 2. By another copy, while the sending is still unsaved here. It's `caught_up` with the file each
//    time that's read, and again as it's made.
// 3. By hand, or where the copy that sent the tour never saw it. `SeenLabels` remembers what this
//    copy has seen, and corrects the file's tours from that. A correction needs saving, though no
//    ranger changed anything.
import ./light { Minute }
import ./park { Change, Park, Slab }
import ./roster { Label, Roster, SentTour }

// Gives this label to the tours that were sent to a slab.
pub fn pass_on(edit sent: Roster, slab: Slab, label: Label) {
  sent.relabel(tour => if slab.may_be(tour.slab()) { label } else { none })
}

// The tour with the label that its slab has in this park, if it's still there.
pub fn caught_up(tour: SentTour, park: Park) -> SentTour { tour.with_label(park.label_of(tour)) }

// A tour that's out, as the file last had it, and the label that it should have. `outdated` are the
// versions of it that were seen to be wrong, which an editor with the file open may yet write back.
data Watch { tour: SentTour, label: Label, outdated: List<SentTour> }

// The labels that this copy has seen in the file, or saved there.
pub type SeenLabels {
  watches: List<Watch> = [],
  // Each slab's labels in the order that it had them, by its identity. They're kept once it's gone,
  // since another copy may still be waiting to save a tour to it.
  labels: Map<Text, List<Label>> = Map(),
  in_file: Set<Text> = Set(),  // The identities of the slabs that the file last had.
}

pub fn SeenLabels.new() -> SeenLabels { SeenLabels {} }

// Takes note of what the file holds, and returns its tours with the labels that they should have.
pub fn SeenLabels.correct(edit self, file: Park, now: Minute) -> Roster {
  @watches = file.sent.out_at(now).map(tour => @watch(file, tour))
  @in_file = Set.of(file.slabs.map(slab => slab.identity()))
  for slab in file.slabs { @note(slab.identity(), slab.label()) }

  var corrected = file.sent
  corrected.relabel(tour => @watches.first_where(watch => watch.tour == tour)?.label)
  corrected
}

fn SeenLabels.note(edit self, identity: Str, label: Label) {
  edit labels = @labels.get_or_insert(identity, [])
  if labels.last() != label { labels.push(label) }
}

fn SeenLabels.watch(self, file: Park, tour: SentTour) -> Watch {
  earlier = @watches.first_where(watch => watch.tour.is_same(tour))
  label: Label = if file.find_even_if_renamed(tour.slab()) is some(slab) {
    slab.label()
  } else if earlier is some(watch) {
    // Any other version is from a copy that saw the slab later than this one did.
    if watch.outdated.has(tour) { watch.label } else { tour.label() }
  } else {
    @missed_by_sender(tour) else tour.label()
  }

  var outdated: List<SentTour> = earlier?.outdated else []
  if label != tour.label() { _ = outdated.push_unique(tour) }
  Watch { tour, label, outdated }
}

// A tour that only reaches the file after its slab has gone is from a copy that couldn't save, and
// perhaps couldn't read. If it has a label that the slab went on from, this is the slab's last.
fn SeenLabels.missed_by_sender(self, tour: SentTour) -> Label? {
  labels = try @labels.get(tour.slab_identity)
  if @in_file.has(tour.slab_identity) or not labels.has(tour.label()) { return none }
  labels.last()
}

// Whether the file had a tour with the wrong label, when it was last read.
pub fn SeenLabels.has_corrections(self) -> Bool {
  @watches.any(watch => watch.label != watch.tour.label())
}

// If a slab was edited and deleted in one save, the file never shows its last label.
pub fn SeenLabels.note_saved(edit self, change: Change) {
  if change is :edit_slab(before, after, _) and after.label() != before.label() {
    @note(before.identity(), after.label())
  }
}

// Once a slab is gone, each copy corrects its tours just once, so two can't take turns for ever.
pub fn SeenLabels.mark_saved(edit self, file: Park) {
  for edit watch in @watches {
    if file.find_even_if_renamed(watch.tour.slab()) is none { watch.outdated.clear() }
  }
}
