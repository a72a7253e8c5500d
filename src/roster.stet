// The tours that have been sent, which keep their guides and times whatever happens to the park.
import json { Json }
import ./park { Guide, Name, Slab, SlabRef }
import ./periods { Period }

// A tour matters until its day is over, and no day is as long as this.
const minutes_kept = 2 * 24 * 60

// The years 1 to 9998, so that any time in a file can be shown.
type SavedMinute = Int where -1_035_593_280 <= it < 4_222_846_080

pub data SentTour {
  guide: Guide,
  leave: SavedMinute,
  back: SavedMinute,
  viewing: Period,  // The period that it was sent to, or its stay if that has no good light.
  slab_identity: Text,
  slab_name: Name,           // The last that its slab was seen to have.
  trail: Name,               // The one that it was sent on.
  last_trail: Name? = none,  // The last that its slab was seen on, if the slab's label has changed.
} where leave < back, "has to leave before it's back"

// What a slab is called and which trail it's on. A tour keeps these, in case its slab is deleted.
pub data Label { name: Name, trail: Name }

pub type Roster { pub readonly tours: List<SentTour> = [] }
  // No guide is on two tours at once.
  // allow(slow-guard): only about two days of each guide's tours are kept.
  claim every i in 0..@tours.size {
    every j in 0..i {
      @tours[i].guide != @tours[j].guide
        or @tours[i].back <= @tours[j].leave
        or @tours[j].back <= @tours[i].leave
    }
  }

pub Roster is Json

pub fn Roster.new() -> Roster { Roster {} }

pub fn SentTour.new(
  slab: Slab,
  guide: Guide,
  leave: SavedMinute,
  back: SavedMinute,
  viewing: Period,
) -> SentTour {
  SentTour {
    guide,
    leave,
    back,
    viewing,
    slab_identity: slab.identity(),
    slab_name: slab.name,
    trail: slab.trail,
  }
}

pub fn SentTour.slab(self) -> SlabRef { SlabRef { identity: @slab_identity, name: @slab_name } }

// Two copies that make the same sending may know the slab by different names.
pub fn SentTour.is_same(self, other: SentTour) -> Bool {
  @guide == other.guide
    and @leave == other.leave
    and @back == other.back
    and @slab_identity == other.slab_identity
}

pub fn SentTour.label(self) -> Label { Label { name: @slab_name, trail: @last_trail else @trail } }

pub fn SentTour.with_label(self, label: Label) -> SentTour {
  if label == @label() { return self }
  SentTour { ..self, slab_name: label.name, last_trail: label.trail }
}

pub fn Roster.has(self, tour: SentTour) -> Bool { @tours.any(sent => sent.is_same(tour)) }

// Whether this tour's guide has another at the same time.
pub fn Roster.clashes_with(self, tour: SentTour) -> Bool { @is_busy_for(tour) and not @has(tour) }

fn Roster.is_busy_for(self, tour: SentTour) -> Bool {
  @tours.any(sent => sent.guide == tour.guide and sent.leave < tour.back and tour.leave < sent.back)
}

// Only this guide's old tours are dropped, so a copy whose clock is wrong can't drop the others'.
pub fn Roster.send(edit self, tour: SentTour) {
  if @is_busy_for(tour) { return }
  @tours.retain(sent => sent.guide != tour.guide or sent.back + minutes_kept > tour.leave)
  @tours.push(tour)
}

pub fn Roster.cancel(edit self, tour: SentTour) { @tours.retain(sent => not sent.is_same(tour)) }

pub fn Roster.relabel(edit self, new_label: fn(SentTour) -> Label?) {
  for edit tour in @tours {
    if new_label(tour) is some(label) { tour = tour.with_label(label) }
  }
}

// The tours that aren't back yet.
pub fn Roster.out_at(self, now: Int) -> List<SentTour> { @tours.filter(tour => now < tour.back) }

// The first of those that this guide is on.
pub fn Roster.tour_out(self, guide: Guide, now: Int) -> SentTour? {
  @out_at(now).filter(tour => tour.guide == guide).min_by(tour => tour.leave)
}

// The first minute from `earliest` on in which this guide is back from every tour.
pub fn Roster.free_from(self, guide: Guide, earliest: Int) -> Int {
  claim result >= earliest and every tour in @tours { tour.guide != guide or tour.back <= result }
  claim result == earliest or any tour in @tours { tour.guide == guide and tour.back == result }

  var free = earliest
  for tour in @tours {
    if tour.guide == guide { free = max(free, tour.back) }
  }

  free
}
