import random
import zone
import ./helpers { at_equinox, equator_park, level_slab, minute, sample_park }
import ./model { Judge, PlainTour, plain_tours, random_minute, random_park }
import ./park { Name, Settings }
import ./skyline { Sighting }

fn board_at(take park: Park, time: Str) -> Board {
  start = at_equinox(time)
  Board.new(park, start, Period { start, end: start + 1440 })
}

fn clock(minute: Minute) -> Text { zone.format("%R", Moment.from_seconds(minute * 60)) }

fn order(board: Board) -> Text {
  board.outlooks.map(outlook => "{outlook.slab.name}").join(" ")
}

fn timetable(board: Board) -> List<Text> {
  board.tours.map(tour => "{clock(tour.leave)} {tour.slab.name} {clock(tour.viewing.start)}")
}

test "slabs are in the order of their next good light, which changes through the day" {
  expect order(board_at(equator_park(), "07:18")) == "Flat Wall Pit"
  expect order(board_at(equator_park(), "07:19")) == "Wall Flat Pit"
  expect order(board_at(equator_park(), "14:00")) == "Flat Wall Pit"
}

test "slabs that tie are in the order of their names" {
  slabs = [level_slab("B", "Creek", []), level_slab("A", "Creek", [])]
  expect order(board_at(Park { ..equator_park(), slabs: slabs[..] }, "00:00")) == "A B"
}

test "each period has a tour, which arrives as it starts" {
  expect timetable(board_at(equator_park(), "00:00"))
    == ["05:54 Flat 06:12", "11:12 Wall 12:12", "16:23 Flat 16:41"]
}

test "a late tour leaves now, as long as five minutes of light would be left" {
  expect timetable(board_at(equator_park(), "06:56"))[0] == "06:56 Flat 07:14"
  expect timetable(board_at(equator_park(), "06:57"))[0] == "11:12 Wall 12:12"
}

test "a long walk leaves before a short one whose light comes sooner" {
  var park = equator_park()
  park.apply(:add_slab(level_slab("Far", "Ridge", [5 * 3600, 3600, 1])))
  expect timetable(board_at(park, "08:00"))[..2] == ["10:40 Far 16:41", "11:12 Wall 12:12"]
}

test "closing a trail removes just its tours, and its slabs stay listed" {
  board = board_at(Park { ..equator_park(), closed_trails: ["creek"] }, "00:00")
  expect timetable(board) == ["11:12 Wall 12:12"] and order(board) == "Flat Wall Pit"
}

test "a slab whose trail was typed with other spaces is closed with it" {
  typed: Name = each("Creek  Bed", "Creek\u{a0}Bed", "Creek \u{200b}Bed")
  slabs = [level_slab("A", "Creek Bed", []), level_slab("B", typed, [])]
  var park = Park { ..equator_park(), slabs: slabs[..] }
  park.apply(:close_trail(each(slabs[0].trail, typed)))
  expect timetable(board_at(park, "00:00")).is_empty()

  park.apply(:reopen_trail("Creek Bed"))
  expect board_at(park, "00:00").tours.size == 4
}

test "a slab whose trail was typed with another dash or apostrophe is closed with it" {
  typed: Name = each("Devil's Rim - West", "Devil's Rim−West", "Devil´s Rim-West")
  slabs = [level_slab("A", "Devil's Rim-West", []), level_slab("B", typed, [])]
  park = Park { ..equator_park(), slabs: slabs[..], closed_trails: [slabs[0].trail] }
  expect timetable(board_at(park, "00:00")).is_empty()
}

test "a park with no slabs has an empty board" {
  board = board_at(Park { ..equator_park(), slabs: [] }, "00:00")
  expect board.outlooks.is_empty() and board.tours.is_empty()
}

test "no tour is missed, by a model that tries leaving in every minute" (slab: Slab) {
  park = Park { ..equator_park(), slabs: [slab] }
  board = board_at(park, "09:00")
  exposure = park.exposure(slab)
  walk_minutes = (slab.walk.sum(leg => Int(leg)) + 59) / 60
  var expected = List<Minute>()
  for leave in board.departures.start..board.departures.end {
    arrive = leave + walk_minutes
    is_first = leave == board.departures.start or exposure.light_in(arrive - 1) != :good
    if is_first and every minute in arrive..arrive + 5 { exposure.light_in(minute) == :good } {
      expected.push(leave)
    }
  }

  expect board.tours.map(tour => tour.leave) == expected
}

test "anywhere and on any day, the tours and the next light are the model's" (seed: u64) {
  var rng = random.new(seed)
  park = random_park(edit rng)
  now = random_minute(edit rng)
  board = Board.new(park, now, Period { start: now, end: now + 1440 })
  expect plain_tours(park, now, now + 1440) == board.tours.map(tour => {
    PlainTour {
      leave: tour.leave,
      slab: tour.slab.name,
      arrive: tour.viewing.start,
      end: tour.viewing.end,
    }
  })

  // Light that's further off is left to the tests of a whole year.
  for outlook in board.outlooks {
    today = if outlook.next is some(next) and next.start < now + 1440 {
      some((next.start, next.end))
    } else {
      none
    }

    expect today == Judge.new(park.location, outlook.slab).first_run(now, now + 1440)
  }
}

test "the next light is the model's through a whole year, even if there's none" {
  // The sun only gets into the shaft in the few days when it passes overhead.
  shaft = Slab {
    ..level_slab("Shaft", "Creek", []),
    tilt: 85,
    facing: 270,
    skyline: [Sighting { bearing: 0, height: 89 }],
  }

  var park = equator_park()
  park.apply(:add_slab(shaft))
  park.location.latitude = 23.4
  now = minute("2027-07-20T00:00:00Z")
  board = Board.new(park, now, Period { start: now, end: now + 1440 })
  for outlook in board.outlooks {
    expect outlook.next.map(next => (next.start, next.end))
      == Judge.new(park.location, outlook.slab).first_run(now, now + 366 * 1440)
  }

  expect order(board) == "Flat Wall Shaft Pit" and board.outlooks[3].next is none
  expect board.outlooks[2].next is some(next) and next.start > now + 300 * 1440
}

test "the sample park has its seven periods on 2027-06-15, to within two minutes" {
  expected = [
    ("Theropod Trackway", "06:20", "07:33"),
    ("Nursery Floor", "07:42", "07:49"),
    ("Sunset Ledge", "09:23", "10:45"),
    ("Leaning Wall", "13:56", "15:10"),
    ("Theropod Trackway", "18:17", "19:03"),
    ("Nursery Floor", "18:50", "19:29"),
    ("North Ramp", "19:14", "20:14"),
  ]

  midnight = minute("2027-06-15T00:00:00-06:00")
  day = Period { start: midnight, end: midnight + 1440 }
  tours = Board.new(sample_park(Settings {}), midnight, day).tours.sorted_by(it => it.viewing.start)
  expect tours.size == expected.size
  for index, (name, start, end) in expected {
    Tour { slab, viewing, .. } = tours[index]
    expect slab.name == name
    expect (viewing.start - minute("2027-06-15T{start}:00-06:00")).abs() <= 2
    expect (viewing.end - minute("2027-06-15T{end}:00-06:00")).abs() <= 2
  }
}
