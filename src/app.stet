// The state of the interface, and what a ranger can do to it. There are no ports here, so the
// caller says what time it is.
import zone { Zone }
import ./board { Board, Outlook }
import ./light { Minute }
import ./park { Park }
import ./periods { Period }

// The live board looks this far ahead for tours.
const minutes_of_tours = 24 * 60

pub type App {
  pub readonly board: Board,
  pub readonly now: Moment,
  // Slabs change places as time passes, so the selection goes by name.
  selected_name: Text = "",
}

pub fn minute_of(moment: Moment) -> Minute { moment.ms().floor_div(60_000) }

pub fn start_of(minute: Minute) -> Moment { Moment.from_seconds(minute * 60) }

pub fn App.new(take park: Park, now: Moment) -> App {
  var app = App { board: live_board(park, now), now }
  app.select(0)
  app
}

fn live_board(take park: Park, now: Moment) -> Board {
  start = minute_of(now)
  Board.new(park, start, Period { start, end: start + minutes_of_tours })
}

pub fn App.zone(self) -> Zone { @board.park.location.zone() }

pub fn App.tick(edit self, now: Moment) {
  @now = now
  if minute_of(now) != @board.minute { @board = live_board(@board.park, now) }
}

pub fn App.selected_row(self) -> Size {
  @board.outlooks.find_where(outlook => outlook.slab.name == @selected_name) else 0
}

pub fn App.select(edit self, row: Size) {
  if @board.outlooks.get(row) is some(outlook) { @selected_name = outlook.slab.name }
}

// The soonest light on a trail that's open.
pub fn App.highlight(self) -> Outlook? {
  @board.outlooks.first_where(outlook => {
    outlook.next is not none and not @board.park.is_closed(outlook.slab.trail)
  })
}
