import random
import ./days { day_of, start_of }
import ./extra_tour
import ./helpers { at_equinox, equator_park, level_slab, long_day, minute, one_guide, sample_park }
import ./model { PlainTrip, plain_extra, plain_plan, plain_reason, random_busy_park, random_minute }
import ./park { Settings, ZoneName }

fn timetable(park: Park, departures: Period) -> List<Text> {
  clocks = park.location.zone()
  Plan.new(park, departures).tours.map(tour => {
    (leave, back) = (start_of(tour.leave), start_of(tour.back))
    times = "{clocks.format("%R", leave)}–{clocks.format("%R", back)}"
    "{times} {tour.guide} {park.slabs[tour.chance.slab].name}"
  })
}

fn whole_day(park: Park, date: Str = "2027-06-15") -> List<Text> {
  timetable(park, day_of(park.location.zone(), minute("{date}T18:00:00Z")))
}

test "a tour is the walk, the stay and the walk back, within the hours" {
  expect whole_day(sample_park(Settings {})).is_empty()
  expect whole_day(sample_park(one_guide))
    == ["08:42–10:19 1 Sunset Ledge", "13:36–14:31 1 Leaning Wall"]
  expect whole_day(sample_park(Settings { ..one_guide, stay: 61 }))
    == ["08:42–11:05 1 Sunset Ledge", "13:36–15:17 1 Leaning Wall"]
}

test "a tour waits for its guide, who can leave in the minute of getting back" {
  expect whole_day(sample_park(long_day)) == [
    "06:02–06:53 1 Theropod Trackway",
    "08:42–10:19 1 Sunset Ledge",
    "13:36–14:31 1 Leaning Wall",
    "17:59–18:50 1 Theropod Trackway",
    "18:50–19:29 1 Nursery Floor",
  ]
  expect whole_day(Park { ..sample_park(long_day), closed_trails: ["Mesa Loop"] })
    == ["08:42–10:19 1 Sunset Ledge", "13:36–14:31 1 Leaning Wall", "18:38–19:17 1 Nursery Floor"]
}

test "the guide who's free first leads, and a tour may be back just at closing" {
  closes = 20 * 60 + each(39, 38)
  tours = whole_day(sample_park(Settings { ..long_day, guides: 2, closes }))
  expect tours[..4] == whole_day(sample_park(long_day))[..4]
  expect tours[4] == "18:38–19:17 2 Nursery Floor"
  expect tours[5..].join("") == if closes == 20 * 60 + 39 { "18:50–20:39 1 North Ramp" } else { "" }
}

test "a period that ends late takes the first gap that's long enough" {
  expect whole_day(sample_park(one_guide), "2027-03-14") == [
    "08:00–08:51 1 Theropod Trackway",
    "08:51–09:30 1 Nursery Floor",
    "09:48–11:25 1 Sunset Ledge",
    "11:25–13:14 1 North Ramp",
    "13:25–14:20 1 Leaning Wall",
    "17:04–17:55 1 Theropod Trackway",
  ]
}

fn as_trips(park: Park, plan: Plan) -> List<PlainTrip> {
  plan.tours.map(tour => {
    slab = park.slabs[tour.chance.slab].name
    PlainTrip { leave: tour.leave, back: tour.back, guide: tour.guide, slab }
  })
}

test "anywhere and from any minute, the plan is the model's" (seed: u64) {
  var rng = random.new(seed)
  park = random_busy_park(edit rng)
  now = random_minute(edit rng)
  midnight = now - now.floor_mod(1440)
  expected = plain_plan(park, midnight, now) + plain_plan(park, midnight + 1440, now)
  expect as_trips(park, Plan.new(park, Period { start: now, end: now + 1440 }))
    == expected.filter(trip => trip.leave < now + 1440)
}

test "anywhere and on any day, a preview and its reasons are the model's" (seed: u64) {
  var rng = random.new(seed)
  park = random_busy_park(edit rng)
  midnight = random_minute(edit rng).floor_div(1440) * 1440
  plan = Plan.new(park, Period { start: midnight, end: midnight + 1440 }, is_preview: true)
  trips = plain_plan(park, midnight, midnight)
  expect as_trips(park, plan) == trips

  without_tours = park.slabs.filter(slab => {
    not park.closed_trails.has(slab.trail) and not trips.any(trip => trip.slab == slab.name)
  })

  expect plan.left_out.map(left => "{left.slab}: {left.reason.text}")
    == without_tours.map(slab => "{slab.name}: {plain_reason(park, midnight, slab)}").sorted()
}

fn live_plan(park: Park, now: Minute) -> Plan {
  Plan.new(park, Period { start: now, end: now + 1440 })
}

test "while each tour is sent on time, the rest of the plan stays as it is" (seed: u64) {
  var rng = random.new(seed)
  var park = random_busy_park(edit rng), now = random_minute(edit rng)

  // Half of the runs cross a change of the clocks.
  if rng.chance(0.5) {
    park.location.time_zone = ZoneName("America/Denver")
    change = if rng.chance(0.5) { "2027-03-14T09:00:00Z" } else { "2027-11-07T08:00:00Z" }
    now = minute(change) - rng.below(1800)
  }

  end = now + 1800
  var rest = live_plan(park, now).tours
  while now < end {
    listed_until = now + 1440
    due = rest.count(tour => tour.leave == now)
    if due > 0 {
      park.apply(:send(rest.remove(rng.below(due)).as_sent(park)))
    } else {
      now = min(rest.first()?.leave else end, now + 1 + rng.below(300))
    }

    replanned = live_plan(park, now).tours
    expect replanned.filter(tour => tour.leave < listed_until) == rest
    rest = copy replanned
  }
}

test "whenever tours were sent or canceled, the plan around them is the model's" (seed: u64) {
  var rng = random.new(seed)
  var park = random_busy_park(edit rng), now = random_minute(edit rng), sent = List<PlainTrip>()
  for _ in 0..4 {
    next = live_plan(park, now).tours.first() else break
    now = next.leave + rng.below(2) * rng.below(20)
    plan = live_plan(park, now)
    for index, trip in as_trips(park, plan) {
      tour = plan.tours[index].as_sent(park)
      if tour.leave > now { break }
      park.apply(:send(tour))
      if rng.chance(0.2) { park.apply(:cancel(tour)) } else { sent.push(trip) }
    }
  }

  midnight = now - now.floor_mod(1440)
  expected = plain_plan(park, midnight, now, sent) + plain_plan(park, midnight + 1440, now, sent)
  expect as_trips(park, live_plan(park, now)) == expected.filter(trip => trip.leave < now + 1440)
}

test "extra tours go just when the model's do, and the plan around them is its too" (seed: u64) {
  var rng = random.new(seed)
  var park = random_busy_park(edit rng), now = random_minute(edit rng), sent = List<PlainTrip>()
  for _ in 0..8 {
    var slab = copy park.slabs[rng.below(park.slabs.size)]
    now += rng.below(120)

    // Many leave around the time of a planned tour, so that they meet the edges of its period.
    if rng.chance(0.5) and live_plan(park, now).tours.first() is some(next) {
      slab = park.slabs[next.chance.slab]
      now = max(now, next.leave - rng.below(park.settings.stay + 10))
    }

    guide: Guide = 1 + rng.below(3)
    trip = plain_extra(park, slab, guide, now, sent) else {
      expect extra_tour.new(park, slab, guide, now) fails _
      continue
    }

    tour = extra_tour.new(park, slab, guide, now)
    expect tour.leave == trip.leave and tour.back == trip.back
    park.apply(:send(tour))
    if rng.chance(0.2) { park.apply(:cancel(tour)) } else { sent.push(trip) }

    midnight = now - now.floor_mod(1440)
    expected = plain_plan(park, midnight, now, sent) + plain_plan(park, midnight + 1440, now, sent)
    expect as_trips(park, live_plan(park, now)) == expected.filter(it => it.leave < now + 1440)
  }
}

test "an extra tour that leaves before midnight is the tour of a period that starts after it" {
  // Six hours behind UTC, the light is good from 00:12 to 01:19, and again around noon.
  slab = level_slab("Flat", "Creek", [20 * 60])
  settings = Settings { guides: 2, opens: 0, closes: 10 * 60 }
  var park = Park { ..equator_park(), slabs: [slab], settings }
  park.location.time_zone = ZoneName("America/Regina")
  now = at_equinox("05:55")
  expect timetable(park, Period { start: now, end: now + 600 }) == ["00:00–00:55 1 Flat"]
  park.apply(:send(extra_tour.new(park, slab, 1, now)))
  expect timetable(park, Period { start: now, end: now + 600 }).is_empty()
}
