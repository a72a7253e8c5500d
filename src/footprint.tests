fn from_the_right(degrees: F64) -> Ray {
  Ray { right: degrees.to_radians().cos(), up: 0.0, out: degrees.to_radians().sin() }
}

fn shadow_cells(ray: Ray?) -> Int {
  var frame = Frame.new((40, 20))
  draw(edit frame, ray)
  frame.text().char_list().count(char => char is '█' | '▀' | '▄')
}

test "the shadow shrinks as the sun climbs, and is gone when it's overhead" {
  expect shadow_cells(from_the_right(4.0)) > shadow_cells(from_the_right(18.0))
  expect shadow_cells(from_the_right(18.0)) > shadow_cells(from_the_right(45.0))
  expect shadow_cells(from_the_right(90.0)) == 0
}

test "there's no shadow without the sun" { expect shadow_cells(none) == 0 }

test "the shadow is on the side of a toe that's nearer the sun" {
  expect brightness_at(0.1, 0.3, from_the_right(15.0)) < 0.5
  expect brightness_at(-0.1, 0.3, from_the_right(15.0)) > 0.9
}
