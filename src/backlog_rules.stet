// The terms that the claims about unsaved changes are stated in.
part of backlog

pub spec fn has_new_refusal(before: Backlog, after: Backlog) -> Bool {
  after.refused.size > before.refused.size
}

// Whether the change is waiting to be saved, unless that's needless. One that can't undo another
// goes at the end, and leaves the rest as they were.
pub spec fn is_waiting(before: Backlog, after: Backlog, change: Change) -> Bool {
  (after.is_needless(change) or after.steps.has(:make(change)))
    and if change is not :reopen_trail(_) | :send(_) | :cancel(_) {
      identical(after.steps, before.steps + [:make(change)])
    }
}

// Whether all that was waiting still is, but for what this change undoes.
pub spec fn keeps_earlier_steps(before: Backlog, after: Backlog, change: Change) -> Bool {
  after.must_write_again == before.must_write_again
    and every step in before.steps { after.steps.has(step) or step.is_undone_by(change) }
}

pub spec fn is_reopened_by(steps: [Step], closed: Str) -> Bool {
  any step in steps { step is :make(change) and reopens(change, closed) }
}

spec fn is_made_or_refused(merge: Merge, step: Step) -> Bool {
  merge.made.has(step) or (step is :make(change) and is_listed(merge.refused, change))
}
