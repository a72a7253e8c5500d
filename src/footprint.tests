fn from_the_right(degrees: F64) -> Ray {
  Ray { right: degrees.to_radians().cos(), up: 0.0, out: degrees.to_radians().sin() }
}

fn shadow_cells(ray: Ray?) -> Int {
  var frame = Frame.new((40, 20))
  draw(edit frame, ray)
  frame.text().char_list().count(char => char is '█' | '▀' | '▄')
}

test "the shadow shrinks as the sun climbs, and is gone when it's overhead" {
  expect shadow_cells(from_the_right(4.0)) > shadow_cells(from_the_right(18.0))
  expect shadow_cells(from_the_right(18.0)) > shadow_cells(from_the_right(45.0))
  expect shadow_cells(from_the_right(90.0)) == 0
}

test "there's no shadow without the sun" { expect shadow_cells(none) == 0 }

test "the shadow is on the side of a toe that's nearer the sun" {
  expect brightness_at(0.1, 0.3, from_the_right(15.0)) < 0.5
  expect brightness_at(-0.1, 0.3, from_the_right(15.0)) > 0.9
}

// `turn` is in degrees, counterclockwise from the right. So 90 is toward the top edge.
fn raking_from(turn: Int) -> Ray {
  (way, rise) = (F64(turn).to_radians(), 15.0.to_radians())
  Ray { right: rise.cos() * way.cos(), up: rise.cos() * way.sin(), out: rise.sin() }
}

test "a sun toward the top shades the toe's tip and lights the heel's back wall, and the reverse" {
  expect brightness_at(0.0, 0.9, raking_from(90)) < 0.5
  expect brightness_at(0.0, -0.84, raking_from(90)) > 1.1
  expect brightness_at(0.0, 0.9, raking_from(270)) > 1.1
  expect brightness_at(0.0, -0.84, raking_from(270)) < 0.5
}

test "from any side, a wall that slopes away from the sun is in shadow, and the far one is lit" {
  // This point is on the wall around the back of the heel.
  turn = 15 * each(12..=24)
  (across, up) = (F64(turn).to_radians().cos(), F64(turn).to_radians().sin())
  (x, y) = (0.21 * across, -0.62 + 0.21 * up)
  expect 0.0 < depth_at(x, y) <= full_depth
  expect is_shaded(x, y, depth_at(x, y), raking_from(turn))
  expect not is_shaded(x, y, depth_at(x, y), raking_from(turn + 180))
}

// The middle of the dark glyphs, in half cells to the right and upward.
fn middle_of_shadow(ray: Ray) -> (F64, F64) {
  var frame = Frame.new((80, 40))
  draw(edit frame, ray)
  var dark = List<(Int, Int)>()
  for row, line in frame.text().lines() {
    for column, glyph in line.char_list() {
      if glyph is '█' | '▀' { dark.push((column, -2 * row)) }
      if glyph is '█' | '▄' { dark.push((column, -2 * row - 1)) }
    }
  }

  (F64(dark.sum(it => it.0)) / F64(dark.size), F64(dark.sum(it => it.1)) / F64(dark.size))
}

test "as it's drawn, the shadow lies toward the sun from every side" {
  turn = 30 * each(0..6)
  (near, far) = (middle_of_shadow(raking_from(turn)), middle_of_shadow(raking_from(turn + 180)))
  shift = (near.1 - far.1).atan2(near.0 - far.0).to_degrees()
  expect shift.is_near(F64(turn), 30.0)
}

test "the print's toes point up, and each half of a cell has its own shade" {
  var frame = Frame.new((24, 12))
  draw(edit frame, raking_from(90))

  // The shadows are along the three toes' upper edges. The last mark is the heel's lit wall.
  expect frame.text().lines().map(line => "{line.trim_end()}") == [
    "           █▄",
    "",
    "",
    " ▀█▄                ▄▄",
    "   ▀█▄           ▄▄▀▀",
    "     ▀▀▄▄      ▄▄▀▀",
    "       ▀▀█    ▄▀▀",
    "              ▀",
    "",
    "",
    "           ▀",
  ]
}
