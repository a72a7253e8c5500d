import zone
import ./helpers { at_equinox, equator_park, level_slab }
import ./park { Name }

fn board_at(take park: Park, time: Str) -> Board {
  start = at_equinox(time)
  Board.new(park, start, Period { start, end: start + 1440 })
}

fn clock(minute: Minute) -> Text { zone.format("%R", Moment.from_seconds(minute * 60)) }

fn order(board: Board) -> Text {
  board.outlooks.map(outlook => "{outlook.slab.name}").join(" ")
}

fn timetable(board: Board) -> List<Text> {
  board.tours.map(tour => "{clock(tour.leave)} {tour.slab.name} {clock(tour.viewing.start)}")
}

test "slabs are in the order of their next good light, which changes through the day" {
  expect order(board_at(equator_park(), "07:18")) == "Flat Wall Pit"
  expect order(board_at(equator_park(), "07:19")) == "Wall Flat Pit"
  expect order(board_at(equator_park(), "14:00")) == "Flat Wall Pit"
}

test "slabs that tie are in the order of their names" {
  slabs = [level_slab("B", "Creek", []), level_slab("A", "Creek", [])]
  expect order(board_at(Park { ..equator_park(), slabs: slabs[..] }, "00:00")) == "A B"
}

test "each period has a tour, which arrives as it starts" {
  expect timetable(board_at(equator_park(), "00:00"))
    == ["05:54 Flat 06:12", "11:12 Wall 12:12", "16:23 Flat 16:41"]
}

test "a late tour leaves now, as long as five minutes of light would be left" {
  expect timetable(board_at(equator_park(), "06:56"))[0] == "06:56 Flat 07:14"
  expect timetable(board_at(equator_park(), "06:57"))[0] == "11:12 Wall 12:12"
}

test "a long walk leaves before a short one whose light comes sooner" {
  var park = equator_park()
  park.apply(:put_slab("Far", level_slab("Far", "Ridge", [5 * 3600, 3600, 1])))
  expect timetable(board_at(park, "08:00"))[..2] == ["10:40 Far 16:41", "11:12 Wall 12:12"]
}

test "closing a trail removes just its tours, and its slabs stay listed" {
  board = board_at(Park { ..equator_park(), closed_trails: ["creek"] }, "00:00")
  expect timetable(board) == ["11:12 Wall 12:12"] and order(board) == "Flat Wall Pit"
}

test "a slab whose trail was typed with other spaces is closed with it" {
  typed: Name = each("Creek  Bed", "Creek\u{a0}Bed", "Creek \u{200b}Bed")
  slabs = [level_slab("A", "Creek Bed", []), level_slab("B", typed, [])]
  var park = Park { ..equator_park(), slabs: slabs[..] }
  park.apply(:close_trail(each(slabs[0].trail, typed)))
  expect timetable(board_at(park, "00:00")).is_empty()

  park.apply(:reopen_trail("Creek Bed"))
  expect board_at(park, "00:00").tours.size == 4
}

test "a park with no slabs has an empty board" {
  board = board_at(Park { ..equator_park(), slabs: [] }, "00:00")
  expect board.outlooks.is_empty() and board.tours.is_empty()
}

test "no tour is missed, by a model that tries leaving in every minute" (slab: Slab) {
  park = Park { ..equator_park(), slabs: [slab] }
  board = board_at(park, "09:00")
  exposure = park.exposure(slab)
  walk_minutes = (slab.walk.sum(leg => Int(leg)) + 59) / 60
  var expected = List<Minute>()
  for leave in board.departures.start..board.departures.end {
    arrive = leave + walk_minutes
    is_first = leave == board.departures.start or exposure.light_in(arrive - 1) != :good
    if is_first and every minute in arrive..arrive + 5 { exposure.light_in(minute) == :good } {
      expected.push(leave)
    }
  }

  expect board.tours.map(tour => tour.leave) == expected
}
