// What the board says when it doesn't do what a ranger asked: why a change was refused, and why
// nobody was sent. form.stet words what's wrong with a field, and times.stet writes the times.
import ./extra_tour { Obstacle }
import ./fields
import ./light { Minute }
import ./park { Guide, Park, Refused, Settings, Slab }
import ./roster { SentTour }
import ./times { Viewpoint }

pub fn why_refused(refused: Refused) -> Text {
  (name, verb): (Text, Text) = match refused.change {
    :add_slab(slab) => (slab.name, "added")
    :edit_slab(before, after, :close_new_trail) =>
      (before.name, "edited, and {after.trail} wasn't closed")
    :edit_slab(before, _, _) => (before.name, "edited")
    :remove_slab(removed) => (removed.name, "deleted")
    :edit_settings(_, _) => ("The day plan", "changed")
    :locate(_) | :edit_location(_, _) => ("The location that was entered", "used")
    :send(tour) => ("Guide {tour.guide}", "sent to {tour.slab_name}")
    else => panic("no other change can clash")
  }

  reason = match refused.clash {
    :over_slab => "another copy added, renamed or deleted a slab first"
    :over_closure => "after another copy's change, that would take it off a closed trail"
    :over_hours => "after another copy's change, Opens wouldn't be before Closes"
    :over_guide => "another copy sent that guide first"
    :over_location => "the file has appeared, with another"
  }

  "{name} wasn't {verb}: {reason}."
}

// For a form whose hours clash with those that another copy has saved since it was opened.
pub fn hours_changed(settings: Settings) -> Text {
  hours = "{fields.write_clock_time(settings.opens)}–{fields.write_clock_time(settings.closes)}"
  "Another copy has changed the hours to {hours}."
}

pub const not_from_a_preview = "Nobody can be sent from a preview. Press n for now."
pub const no_guides = "There are no guides to send. Press p to set the guides."
pub const no_slabs = "There's no slab to send a guide to. Press a to add one."

pub fn no_such_guide(guide: Guide) -> Text {
  "There's no guide {guide}. Press p to set the guides."
}

// `next` is when this guide's next tour leaves.
pub fn no_tour_now(guide: Guide, next: Minute?, viewpoint: Viewpoint) -> Text {
  leave = next else return "Guide {guide} has no tour in the next 24 hours."
  "Guide {guide} has no tour now. Their next leaves at {viewpoint.unambiguous_time(leave)}."
}

pub fn slab_was_deleted(chosen: Slab) -> Text {
  "Nobody was sent. Another copy has deleted {chosen.name}."
}

pub fn why_no_extra_tour(
  obstacle: Obstacle,
  guide: Guide,
  slab: Slab,
  park: Park,
  viewpoint: Viewpoint,
) -> Text {
  reason = match obstacle {
    :guide_out(tour) => whereabouts(tour, park, viewpoint)
    :no_such_guide => no_such_guide(guide)
    :closed_trail => "{slab.name} is on {slab.trail}, which is closed."
    :shade(minute, light) =>
      "{light.description} at {viewpoint.unambiguous_time(minute)}, during the stay at {slab.name}."
  }

  "Nobody was sent. {reason}"
}

pub fn whereabouts(tour: SentTour, park: Park, viewpoint: Viewpoint) -> Text {
  back = viewpoint.unambiguous_time(tour.back)
  "Guide {tour.guide} is out at {park.label_of(tour).name} until {back}."
}
