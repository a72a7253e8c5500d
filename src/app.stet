// The state of the interface, and what a ranger can do to it. There are no ports here, so the
// caller says what time it is.
import time
import zone { LocalTime, Zone }
import ./backlog { Backlog, has_new_refusal, is_reopened_by, is_waiting, keeps_earlier_steps }
import ./board { Board, Outlook }
import ./days { date_of, day_of, minute_of, start_of }
import ./extra_tour
import ./form { Answer, Form }
import ./light { Minute }
import ./park { Change, Guide, Name, Park, Slab, SlabRef, is_listed, reopens }
import ./periods { Period }
import ./roster { SentTour }
import ./times { Viewpoint }
import ./wording

// The live board looks this far ahead for tours.
const minutes_of_tours = 24 * 60

// The board counts as left alone this long after the last use of a key or the mouse.
const idle_time = 1m

// The sun's formulas are good for these years.
pub const first_year = 1900
pub const last_year = 2100

// An edit that would take a slab from a closed trail to an open one, with its form to go back to.
pub data Move { form: Form, before: Slab, after: Slab, old_trail: Name }

pub type Dialog =
  | form(Form)
  | confirm_move(Move)
  | confirm_removal(Slab)
  | confirm_cancel(SentTour)
  | choose_guide(Slab)
  | help

pub type App {
  pub readonly board: Board,
  pub readonly now: Moment,
  pub readonly is_previewing: Bool = false,  // If so, the clock stands at the board's minute.
  pub notice: Text = "",
  pub dialog: Dialog? = none,
  pub backlog: Backlog,  // The changes that aren't in the file yet, and those that were refused.
  pub file_problem: Text? = none,
  selection: SlabRef = SlabRef { identity: "", name: "" },  // Not a row, as slabs change places.
  last_input: Moment? = none,  // It's none at the start, and once the board has been left alone.
}
  // The live board is never stale, and has the tours of the next 24 hours.
  claim if not @is_previewing { is_live(@board, @now) }

spec fn is_live(board: Board, now: Moment) -> Bool {
  board.minute * 60_000 <= now.ms() < (board.minute + 1) * 60_000
    and board.departures.start == board.minute
    and board.departures.end == board.minute + 24 * 60
    and not board.plan.is_preview
}

pub fn App.new(take park: Park, now: Moment) -> App {
  backlog = Backlog.new(edit park, minute_of(now))
  var app = App { board: live_board(park, now), now, backlog }
  app.select(0)
  app
}

fn live_board(take park: Park, now: Moment) -> Board {
  claim is_live(result, now) and identical(result.park, park)

  start = minute_of(now)
  Board.new(park, start, Period { start, end: start + minutes_of_tours })
}

pub fn App.zone(self) -> Zone { @board.park.location.zone() }

pub fn App.tick(edit self, now: Moment) {
  claim @now == now and identical(@board.park, old @board.park)

  @now = now
  if @last_input is some(used) {
    // A clock that's set back mustn't make the wait any longer.
    @last_input = if now - used >= idle_time { none } else { min(used, now) }
  }

  if not @is_previewing and minute_of(now) != @board.minute {
    @board = live_board(@board.park, now)
  }
}

pub fn App.note_input(edit self) { @last_input = @now }

// If so, both lists are shown from the top, wherever the selection is. See back_to_top.stet.
pub fn App.is_left_alone(self) -> Bool {
  @last_input is none and not @is_previewing and @dialog is none | some(:help)
}

pub fn App.go_live(edit self) {
  claim identical(@board.park, old @board.park)

  @is_previewing = false
  @board = live_board(@board.park, @now)
}

pub fn App.shown_moment(self) -> Moment {
  if @is_previewing { start_of(@board.minute) } else { @now }
}

pub fn App.viewpoint(self) -> Viewpoint { Viewpoint { zone: @zone(), moment: @shown_moment() } }

pub fn App.shown_time(self) -> LocalTime { @zone().to_local(@shown_moment()) }

// A preview lists the tours of the whole day, including those before the minute that it shows.
pub fn App.preview(edit self, minute: Minute) {
  claim identical(@board.park, old @board.park)

  if not @check_year(date_of(@zone(), minute)) { return }
  @is_previewing = true
  @board = Board.new(@board.park, minute, day_of(@zone(), minute), is_preview: true)
}

// Keeps the time of day, or takes the later one if the clocks skip it.
pub fn App.preview_date(edit self, date: time.Date) {
  if not @check_year(date) { return }
  moment = match @zone().to_moment(LocalTime { date, time: @shown_time().time }) {
    :unique(at) | :ambiguous(at, _) | :skipped(_, at) => at
  }

  @preview(minute_of(moment))
}

fn App.check_year(edit self, date: time.Date) -> Bool {
  if first_year <= date.year <= last_year { return true }
  @notice = "Previews go from {first_year} to {last_year}."
  false
}

pub fn App.step_days(edit self, days: Int) {
  date = @shown_time().date.plus_days(days) else panic("the year 10000 is far off")

  // A zone that moves across the date line skips a whole day, which mustn't stop a step back.
  before = @board.minute
  @preview_date(date)
  if @board.minute == before { @preview(before + days * 24 * 60) }
}

// Goes to the start of the selected slab's next period, after any that's under way.
pub fn App.preview_next_light(edit self) {
  outlook = @selected() else return
  var next = outlook.next
  if next is some(current) and current.has(@board.minute) {
    next = periods.first_good(@board.park.exposure(outlook.slab), periods.year_from(current.end))
  }

  if next is some(period) { return @preview(period.start) }
  @notice = "{outlook.slab.name} has no good light all year."
}

// A change takes effect at once, so a trail is closed here even if the disk is full.
pub fn App.change(edit self, change: Change) {
  claim if change is :close_trail(trail) { @board.park.closed_trails.has(trail) }

  // A change waits to be saved, or else it's refused and nothing of it is made.
  claim if has_new_refusal(old @backlog, @backlog) {
    is_listed(@backlog.refused, change) and identical(@board.park, old @board.park)
  } else {
    is_waiting(old @backlog, @backlog, change)
  }

  claim change is :add_slab(_) | :edit_slab(_, _, _) | :remove_slab(_) | :edit_settings(_, _)
    or change is :send(_) | :locate(_) | :edit_location(_, _)
    or @backlog.refused == old @backlog.refused
  claim keeps_earlier_steps(old @backlog, @backlog, change)
  claim every closed in old @board.park.closed_trails {
    @board.park.closed_trails.has(closed) or reopens(change, closed)
  }

  if not @backlog.add(change, @board.park) { return }
  var changed = @board.park
  changed.apply(change)
  @show_park(changed)
}

// Shows what the file holds now, with the changes that haven't got there yet.
pub fn App.take_up(edit self, file: Park) {
  // A trail that's closed in the file is closed on the board, unless this ranger has reopened it.
  claim every closed in file.closed_trails {
    @board.park.closed_trails.has(closed) or is_reopened_by(old @backlog.steps, closed)
  }

  merged = @backlog.take_up(file, @board.park, minute_of(@now))
  if merged != @board.park { @show_park(merged) }
}

fn App.show_park(edit self, take park: Park) {
  claim identical(@board.park, park) and identical(@backlog, old @backlog)

  // The time zone may have changed, and so the day's start and end.
  departures = if @is_previewing {
    day_of(park.location.zone(), @board.minute)
  } else {
    @board.departures
  }

  @board = Board.new(park, @board.minute, departures, @is_previewing)

  // If the selected slab is gone, this settles on the first.
  @select(@selected_row())
}

// Asks first, if the form would take a slab from a closed trail to an open one.
pub fn App.finish_form(edit self, form: Form, answer: Answer) {
  if answer is :change(:edit_slab(before, after, _))
      and @board.park.closed_trail_left(before, after) is some(old_trail) {
    @dialog = :confirm_move(Move { form, before, after, old_trail })
  } else if answer is :change(change) and @board.park.clash_with(change, []) is some(:over_hours) {
    @dialog = :form(Form { ..form, complaint: wording.hours_changed(@board.park.settings) })
  } else {
    @dialog = none
    @accept(answer)
  }
}

pub fn App.accept(edit self, answer: Answer) {
  match answer {
    :date(date) => @preview_date(date)
    :change(change) => {
      if change is :add_slab(slab) | :edit_slab(slab, _, _) { @selection = slab.reference() }
      @change(change)
    }
  }
}

pub fn App.toggle_trail(edit self) {
  trail = copy (@selected() else return).slab.trail
  if @board.park.is_closed(trail) {
    @change(:reopen_trail(trail))
    @notice = "{trail} is open again."
  } else {
    @change(:close_trail(trail))
    @notice = "{trail} is closed."
  }
}

// By the real clock, even in a preview.
pub fn App.tours_out(self) -> List<SentTour> { @board.park.sent.out_at(minute_of(@now)) }

// Sends this guide on their tour that leaves now, or else says why not. If they're out already, it
// asks whether to cancel that tour.
pub fn App.call_guide(edit self, guide: Guide) {
  @notice.clear()
  next = @board.plan.tours.first_where(tour => tour.guide == guide)
  if @is_previewing {
    @notice = wording.not_from_a_preview
  } else if @board.park.sent.tour_out(guide, @board.minute) is some(out) {
    @dialog = :confirm_cancel(out)
  } else if guide > @board.park.settings.guides {
    @notice = wording.no_such_guide(guide)
  } else if next is some(tour) and tour.leave == @board.minute {
    @change(:send(tour.as_sent(@board.park)))
  } else {
    @notice = wording.no_tour_now(guide, next?.leave, @viewpoint())
  }
}

// Asks which guide to send to the selected slab, or else says why not.
pub fn App.ask_for_guide(edit self) {
  @notice.clear()
  if @is_previewing {
    @notice = wording.not_from_a_preview
  } else if @board.park.settings.guides == 0 {
    @notice = wording.no_guides
  } else if @selected() is some(outlook) {
    @dialog = :choose_guide(outlook.slab)
  } else {
    @notice = wording.no_slabs
  }
}

// Sends this guide on an extra tour that leaves now, or else says why not. Another copy may have
// changed the slab since it was chosen.
pub fn App.send_extra(edit self, guide: Guide, chosen: Slab) {
  slab = @board.park.find_even_if_renamed(chosen.reference()) else {
    @notice = wording.slab_was_deleted(chosen)
    return
  }

  tour = extra_tour.new(@board.park, slab, guide, minute_of(@now)) catch obstacle {
    @notice = wording.why_no_extra_tour(obstacle, guide, slab, @board.park, @viewpoint())
    return
  }

  @change(:send(tour))
}

pub fn App.selected_row(self) -> Size {
  @selection.nearest_among(@board.outlooks, outlook => outlook.slab) else 0
}

pub fn App.selected(self) -> Outlook? { @board.outlooks.get(@selected_row()) }

pub fn App.select(edit self, row: Size) {
  if @board.outlooks.get(row) is some(outlook) { @selection = outlook.slab.reference() }
}

// The soonest light on a trail that's open.
pub fn App.highlight(self) -> Outlook? {
  claim if result is some(outlook) {
    @board.outlooks.has(outlook)
      and outlook.next is not none
      and not @board.park.is_closed(outlook.slab.trail)
  }

  claim every outlook in @board.outlooks {
    if outlook.next is some(period) and not @board.park.is_closed(outlook.slab.trail) {
      result?.next is some(soonest) and soonest.start <= period.start
    }
  }

  @board.outlooks.first_where(outlook => {
    outlook.next is not none and not @board.park.is_closed(outlook.slab.trail)
  })
}
