// Why `Skyline.new` draws the lines between the sightings.
part of skyline

// After the last sighting comes the first again, a full turn on.
spec fn bearing_of(sightings: [Sighting], index: Size) -> Int {
  sightings.get(index)?.bearing else (sightings.first()?.bearing else 0) + 360
}

// From the first sighting, clockwise up to `end`, which may be past north.
spec fn is_drawn_up_to(heights: [Height; 360], sightings: [Sighting], end: Int) -> Bool {
  every degree in 0..360 {
    if bearing_of(sightings, 0) <= degree < end or degree + 360 < end {
      heights[degree].units == sighted_height(sightings, degree)
    }
  }
}

proof fn follows_line(sightings: Sightings, index: Size, span: Int, step: Int) {
  require index < sightings.size, 0 <= step < span
  require sightings[index].bearing + span == bearing_of(sightings, index + 1)

  claim sighted_height(sightings, (sightings[index].bearing + step) % 360) == on_line(
    sightings[index].height.units,
    sightings[(index + 1) % sightings.size].height.units,
    span,
    step,
  )

  prove every i in 0..=index { sightings[i].bearing <= sightings[index].bearing }
}
