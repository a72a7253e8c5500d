import ./helpers { equator_park }
import ./park { Park }

fn tour(guide: Guide, leave: SavedMinute, back: SavedMinute) -> SentTour {
  viewing = Period { start: leave, end: back }
  SentTour { guide, leave, back, viewing, slab_identity: "flat", slab_name: "Flat", trail: "Creek" }
}

fn after_sending(tours: [SentTour]) -> Roster {
  var roster = Roster.new()
  for sent in tours { roster.send(sent) }
  roster
}

test "a tour clashes with its guide's others, unless it only touches them or is the same" {
  roster = after_sending([tour(1, 100, 200)])
  expect roster.clashes_with(each(tour(1, 199, 300), tour(1, 0, 101), tour(1, 100, 199)))
  expect roster.clashes_with(SentTour { ..tour(1, 100, 200), slab_identity: "wall" })
  for other in [tour(1, 200, 300), tour(1, 0, 100), tour(2, 100, 200)] {
    expect not roster.clashes_with(other)
  }

  renamed = SentTour { ..tour(1, 100, 200), slab_name: "Floor" }
  expect not roster.clashes_with(renamed) and after_sending([tour(1, 100, 200), renamed]) == roster
}

test "a sending drops just its guide's tours that were back two days before" {
  earlier = [tour(1, 0, 100), tour(2, 0, 100)]
  expect after_sending([earlier[0], earlier[1], tour(1, 2979, 3000)]).tours[..2] == earlier
  expect after_sending([earlier[0], earlier[1], tour(1, 2980, 3000)]).tours
    == [earlier[1], tour(1, 2980, 3000)]
}

test "sent tours read back as they were saved, and are checked if they were edited by hand" {
  park = Park { ..equator_park(), sent: after_sending([tour(1, 100, 200), tour(2, 150, 250)]) }
  expect Park.from_json(park.to_json()) == park
  (good, bad) = each(
    (`"guide": 2`, `"guide": 1`),
    (`"guide": 2`, `"guide": 0`),
    (`"back": 250`, `"back": 150`),
    (`"back": 250`, `"back": 9000000000`),
  )
  expect Park.from_json(park.to_json().replace(good, bad)) fails json.Error { .. }
}
