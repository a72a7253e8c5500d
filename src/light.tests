import ./helpers { at_equinox, moment, on_equator }

test "the angle agrees with the tilted surface in NREL's worked example" {
  position = sun.position(39.742476, -105.1786, moment("2003-10-17T12:30:30-07:00").seconds())
  expect as_float(on_equator(30, 170).angle_to(position)).is_near(90.0 - 25.187, 0.03)
}

test "on a level slab, the angle is the sun's elevation" (facing: Facing, position: Position) {
  expect on_equator(0, facing).angle_to(position) == position.elevation
}

test "from the south, a morning sun is on the right and a northern one is at the top" {
  slab = on_equator(0, 180)
  expect slab.ray_to(Position { bearing: 90, elevation: 0 }).right.is_near(1.0, 1e-9)
  expect slab.ray_to(Position { bearing: 0, elevation: 0 }).up.is_near(1.0, 1e-9)
  expect on_equator(90, 180).ray_to(Position { bearing: 0, elevation: 90 }).up.is_near(1.0, 1e-9)
}

test "a level slab has good light soon after dawn, and none at noon" {
  slab = on_equator(0, 0)
  expect slab.light_in(at_equinox("05:50")) == :night
  expect slab.light_in(at_equinox("06:06")) == :too_low
  expect slab.light_in(at_equinox("06:40")) == :good
  expect slab.light_in(at_equinox("12:00")) == :too_high
}

test "a wall that faces west has good light just after noon" {
  wall = on_equator(90, 270)
  expect wall.light_in(at_equinox("06:40")) == :below_surface
  expect wall.light_in(at_equinox("12:40")) == :good
}

test "a ridge in the east takes the morning's light, and leaves the evening's" {
  slab = on_equator(0, 0, [(90, 25), (270, 0)])
  expect slab.light_in(at_equinox("06:40")) == :behind_skyline
  expect slab.light_in(at_equinox("17:20")) == :good
}

test "the angle agrees with the cosine rule, at any tilt and facing" (
  tilt: Tilt,
  facing: Facing,
  position: Position,
) {
  (lean, looks) = (as_float(tilt).to_radians(), as_float(facing).to_radians())
  (rise, bearing) =
    (as_float(position.elevation).to_radians(), as_float(position.bearing).to_radians())
  level_part = looks.sin() * bearing.sin() + looks.cos() * bearing.cos()
  cosine = lean.cos() * rise.sin() + lean.sin() * rise.cos() * level_part
  expected = 90.0 - cosine.clamp(-1.0, 1.0).acos().to_degrees()
  expect as_float(on_equator(tilt, facing).angle_to(position)).is_near(expected, 0.0051)
}
