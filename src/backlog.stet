// What becomes of a change between the key that makes it and the file.
//
// A change shows on the board at once, and waits here. Other copies may save meanwhile, so the file
// never gets this copy's whole park. It gets the changes, made again to whatever it holds by then.
//
// 1. `add` refuses a change that clashes with what the board knows already. Otherwise it waits,
//    unless it only undoes one that's waiting.
// 2. `merge_into` makes the waiting changes to the file's park, and refuses those that clash there.
// 3. If that park is written, `mark_saved` ends their wait.
// 4. Whenever the file has been read or written, `take_up` merges them again for the board, and
//    stops waiting for what the file has made needless.
//
// So each change ends up saved, undone by its own ranger, needless, or in `refused`.
part backlog_rules

import ./light { Minute }
import ./park { Change, Location, Name, Park, Refused, is_listed, reopens }
import ./roster { Roster }
import ./tour_labels { SeenLabels }
import ./trails

// One thing that a save has to do.
pub type Step =
  | make(Change)
  // Takes back a closure that was made earlier in the same save, and leaves any that the file has.
  | withdraw_closure(Name)

pub type Backlog {
  pub readonly steps: List<Step> = [],
  // These clashed with another copy's and were undone. They stay until the ranger has seen that.
  pub refused: List<Refused> = [],
  // A change of ours is in the file, but perhaps not on the disk, since its save failed.
  must_write_again: Bool = false,
  saved_closures: List<Name>,  // Those in the file when it was last read.
  saved_tours: Roster,         // Likewise.
  seen_labels: SeenLabels,
}
  // No reopening lies in wait for a closure that another ranger has yet to make.
  claim every step in @steps {
    if step is :make(:reopen_trail(trail)) { trails.is_among(@saved_closures, trail) }
  }

// Starts from the file's park, and corrects its tours' labels.
pub fn Backlog.new(edit file: Park, now: Minute) -> Backlog {
  var seen_labels = SeenLabels.new()
  file.sent = seen_labels.correct(file, now)
  Backlog { saved_closures: file.closed_trails, saved_tours: file.sent, seen_labels }
}

// Whether all of this ranger's own changes are saved or refused.
pub fn Backlog.is_empty(self) -> Bool { @steps.is_empty() and not @must_write_again }

pub fn Backlog.needs_saving(self) -> Bool { not @is_empty() or @seen_labels.has_corrections() }

// Returns false if the change is refused. `shown` is the park on the board, which it isn't in yet.
pub fn Backlog.add(edit self, change: Change, shown: Park) -> Bool {
  if shown.clash_with(change, @refused) is some(clash) {
    @refused.push(Refused { change, clash })
    return false
  }

  // A closure that's reopened needn't be saved, unless an edit has moved a slab onto it meanwhile.
  // Without the closure, that edit could be refused for taking a slab to an open trail.
  if change is :reopen_trail(trail) and @steps.any(step => step.moves_a_slab_to(trail)) {
    @steps.push(:withdraw_closure(trail))
  } else {
    @steps.retain(step => not step.is_undone_by(change))
  }

  if not @is_needless(change) { @steps.push(:make(change)) }
  true
}

fn Step.moves_a_slab_to(self, trail: Str) -> Bool {
  self is :make(:edit_slab(before, after, _))
    and after.trail != before.trail
    and trails.is_same(after.trail, trail)
}

fn Step.is_undone_by(self, later: Change) -> Bool {
  :make(earlier) = self else return false
  match (earlier, later) {
    (:close_trail(closed), :reopen_trail(opened)) => trails.is_same(opened, closed)
    (:send(tour), :cancel(other)) | (:cancel(tour), :send(other)) => tour.is_same(other)
    else => false
  }
}

// To save the reopening of a trail that's open in the file could only lift someone's later closure.
// It's the same with canceling a tour that isn't in the file.
fn Backlog.is_needless(self, change: Change) -> Bool {
  match change {
    :reopen_trail(trail) => not trails.is_among(@saved_closures, trail)
    :cancel(tour) => not @saved_tours.has(tour)
    else => false
  }
}

pub data Merge { made: List<Step> = [], refused: List<Refused> = [] }

// Adds the labels that this copy has seen, and its waiting changes, to the file's park. They go on
// waiting, since the save may yet fail.
pub fn Backlog.merge_into(edit self, edit file: Park, shown: Park, now: Minute) -> Merge {
  file.sent = @seen_labels.correct(file, now)
  replay(edit file, shown, with_one_location(@steps, shown.location))
}

// Until a new park is saved, edits to its location are part of entering it, and not for a file that
// has appeared.
fn with_one_location(steps: [Step], entered: Location) -> List<Step> {
  if not steps.any(step => step is :make(:locate(_))) { return steps }
  [:make(:locate(entered))]
    + steps.filter(step => step is not :make(:locate(_) | :edit_location(_, _)))
}

// Takes the steps that led to `shown`, but for those that clash with another copy's changes.
pub fn replay(edit file: Park, shown: Park, steps: [Step]) -> Merge {
  claim every step in steps { is_made_or_refused(result, step) }
  claim every closed in old file.closed_trails {
    file.closed_trails.has(closed) or is_reopened_by(steps, closed)
  }

  // A save can fail after it's written, and then its changes mustn't be made again, or two slabs
  // that swapped names would swap back.
  if file == shown { return Merge { made: steps } }

  in_file = copy file.closed_trails
  var merge = Merge {}
  for index, step in steps {
    invariant every done in steps[..index] { is_made_or_refused(merge, done) }

    match step {
      :make(change) => {
        if file.clash_with(change, merge.refused) is some(clash) {
          merge.refused.push(Refused { change, clash })
          continue
        }

        file.apply(change)
      }
      :withdraw_closure(trail) => file.closed_trails.retain(
        closed => in_file.has(closed) or not trails.is_same(closed, trail)
      )
    }

    merge.made.push(step)
  }

  merge
}

// `file` has just been written, with every waiting change but those in `refused`.
pub fn Backlog.mark_saved(edit self, file: Park, refused: [Refused]) {
  for step in @steps {
    if step is :make(change) and not refused.any(it => it.change == change) {
      @seen_labels.note_saved(change)
    }
  }

  @seen_labels.mark_saved(file)
  @steps.clear()
  @must_write_again = false
  @refused.extend(refused)
}

// Returns the park to show, which is the file's with the changes that haven't got there yet.
pub fn Backlog.take_up(edit self, file: Park, shown: Park, now: Minute) -> Park {
  var merged = copy file
  merge = @merge_into(edit merged, shown, now)
  @refused.extend(merge.refused)
  (@saved_closures, @saved_tours) = (file.closed_trails, file.sent)
  @steps.clear()
  for step in merge.made {
    match step {
      // There's a file now, so it's no longer a new park's.
      :make(:locate(_)) => @must_write_again = true
      // Once a sending is in the file, making it again could only undo someone's canceling it.
      :make(:send(tour)) if file.sent.has(tour) => @must_write_again = true
      :make(:send(tour)) => @steps.push(:make(:send(tour_labels.caught_up(tour, file))))
      :make(change) if @is_needless(change) => {}
      else => @steps.push(step)
    }
  }

  merged
}
