import ./helpers { equator_park, level_slab }

fn after(changes: [Change]) -> Park {
  var park = equator_park()
  for change in changes { park.apply(change) }
  park
}

fn slab_named(name: Str) -> Slab {
  equator_park().slabs.first_where(slab => slab.name == name) else panic("the park has it")
}

fn names(park: Park) -> Text { park.slabs.map(slab => "{slab.name}").join(" ") }

test "slabs are added, renamed and removed" {
  added = level_slab("New", "Creek", [])
  expect names(after([:add_slab(added)])) == "Pit Wall Flat New"
  expect names(after([:edit_slab(equator_park().slabs[1], added, :not_asked)])) == "Pit Flat New"
  expect names(after([:remove_slab(slab_named("Pit"))])) == "Wall Flat"
}

test "an edit sets what was typed, unless its slab is gone or its name is taken" (slab: Slab) {
  wall = equator_park().slabs[1]
  edited = after([:edit_slab(wall, slab, :not_asked)])
  if ["Pit", "Flat"].any(taken => is_same_name(taken, slab.name)) {
    expect edited == equator_park()
  } else {
    id: Text? = if is_same_name(slab.name, "Wall") { none } else { "wall" }
    expect edited.slabs.last() == Slab { ..slab, id }
  }

  expect names(after([:remove_slab(wall), :edit_slab(wall, slab, :not_asked)])) == "Pit Flat"
}

test "an edit of a slab that's gone clashes, even if another slab has what was typed" {
  wall = equator_park().slabs[1]
  change: Change = :edit_slab(wall, Slab { ..wall, tilt: 0 }, :not_asked)
  expect after([:remove_slab(wall)]).clash_with(change, []) == :over_slab
}

test "an edit keeps the capitals that another copy gave the slab's name" {
  wall = equator_park().slabs[1]
  changes: List<Change> = [
    :edit_slab(wall, Slab { ..wall, name: "WALL" }, :not_asked),
    :edit_slab(wall, Slab { ..wall, tilt: 80 }, :not_asked),
  ]
  expect after(changes).slabs.last() == Slab { ..wall, name: "WALL", tilt: 80 }
}

test "a slab that's been renamed is found for a tour, but not for an edit" {
  wall = slab_named("Wall")
  park = after([:edit_slab(wall, Slab { ..wall, name: "Cliff" }, :not_asked)])
  expect park.find_even_if_renamed(wall.reference())?.name == "Cliff"
  expect park.find_unless_renamed(wall) is none
}

test "only the selection settles for another slab that has a deleted one's name" {
  wall = slab_named("Wall")
  park = after([:remove_slab(wall), :add_slab(Slab { ..wall, id: "new" })])
  expect wall.reference().nearest_among(park.slabs, slab => slab) == 2
  expect park.find_even_if_renamed(wall.reference()) is none
  expect park.find_unless_renamed(wall) is none and not park.slabs[2].may_be(wall.reference())
}

test "a trail is closed and reopened, however its name is capitalized" {
  expect after([:close_trail("CREEK")]).is_closed("Creek")
  expect not after([:close_trail("Creek")]).is_closed("Ridge")
  park = after([:close_trail("Creek"), :close_trail("Ridge"), :reopen_trail("creek")])
  expect park.closed_trails == ["Ridge"]
}

test "a change that's made twice is made once" (slab: Slab, name: Name) {
  (location, wall) = (equator_park().location, equator_park().slabs[1])
  change: Change = each(
    :edit_location(location, Location { ..location, name }),
    :edit_settings(Settings {}, Settings { guides: 2, opens: 0 }),
    :add_slab(slab),
    :edit_slab(Slab { ..wall, name }, slab, :not_asked),
    :edit_slab(Slab { ..wall, tilt: 1 }, slab, :not_asked),
    :edit_slab(wall, slab, :close_new_trail),
    :remove_slab(Slab { ..wall, name }),
    :close_trail(name),
    :reopen_trail(name),
  )
  expect after([change, change]) == after([change])
}

test "a park reads back as it was saved" (slab: Slab, latitude: Latitude, trail: Name) {
  location = Location { ..equator_park().location, latitude }
  park =
    after([:add_slab(slab), :close_trail(trail), :edit_location(equator_park().location, location)])
  expect Park.from_json(park.to_json()) == park
}

test "a saved park may have slabs whose names differ only in their spaces" {
  saved = equator_park().to_json().replace("Pit", "Big Pit").replace("Wall", "Big  Pit")
  expect names(Park.from_json(saved)) == "Big Pit Big  Pit Flat"
}

test "a file that was edited by hand is checked" {
  (good, bad) = each(
    (`"latitude": 0`, `"latitude": 91`),
    (`"UTC"`, `"Mars/Olympus"`),
    (`"Wall"`, `"pit"`),
    (`"Wall"`, `" "`),
    (`"tilt": 90`, `"tilt": 190`),
    (`3600`, `-1`),
    (`"guides": 0`, `"guides": 10`),
    (`"opens_minute": 480`, `"opens_minute": 1080`),
    (`"closed_trails"`, `"closed"`),
    (`"height": 30.00`, `"height": 30 }, { "bearing": 0, "height": 5`),
  )
  expect Park.from_json(equator_park().to_json().replace(good, bad)) fails json.Error { .. }
}
