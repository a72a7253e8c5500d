fn sighted(points: [(WholeBearing, Height)]) -> Skyline {
  Skyline.new(points.map(((bearing, height)) => Sighting { bearing, height }))
}

test "with no sightings the horizon is open, and one gives the height all around" {
  expect sighted([]).heights.all(height => height == 0)
  expect sighted([(90, 12.5)]).heights.all(height => height == 12.5)
}

test "straight lines join the sightings, across north too" {
  skyline = sighted([(10, 20), (110, 10), (350, 0)])
  expect skyline.heights[60] == 15 and skyline.heights[230] == 5
  expect skyline.heights[0] == 10 and skyline.heights[355] == 5
  expect skyline.lowest_near(0, 10) == 0 and skyline.lowest_near(10.5, 5) == 15
}

test "a height between sightings is rounded up" {
  expect sighted([(0, 0), (3, 1)]).heights[1] == 0.34
}

test "the skyline goes through every sighting" (sightings: Sightings) {
  skyline = Skyline.new(sightings)
  expect sightings.all(sighting => skyline.heights[sighting.bearing] == sighting.height)
}

test "a spire counts only if the sun passes it" {
  skyline = sighted([(0, 40), (1, 2), (99, 2), (100, 60), (101, 2), (359, 2)])
  expect skyline.highest_between(97.5, 103) == 60 and skyline.highest_between(103, 97.5) == 60
  expect skyline.highest_between(99.9, 100.1) == 60
  expect skyline.highest_between(98.2, 98.4) == 2 and skyline.highest_between(101, 101.2) == 2
  expect skyline.highest_between(357, 3) == 40 and skyline.highest_between(359.9, 0.1) == 40
}

test "on a slope, only the part that the sun passes counts" {
  skyline = sighted([(0, 40), (1, 2), (99, 2), (100, 60), (101, 2), (359, 2)])
  expect skyline.highest_between(99.2, 99.4) == 25.2 and skyline.highest_between(100.7, 100.5) == 31
  expect skyline.highest_between(359.5, 359.7) == 28.6
}
