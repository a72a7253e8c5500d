// Draws a sample three-toed print, with the shadow that the sun casts in it.
//
// The picture spans -1 to 1 in its shorter direction, with y pointing up the slab.
import extra/tui { Color, Frame, Style }
import ./light { Ray }

// In a print that's 30 cm long, this is about 7 mm.
const full_depth = 0.04

// This makes the walls slope at about 21°, so they cast shadows just while the light is good.
const wall_width = 0.105

// A hollow that tapers from one end to the other.
data Pad { from: (F64, F64), to: (F64, F64), from_radius: F64, to_radius: F64 }

const pads = [
  Pad { from: (0.0, -0.62), to: (0.0, -0.4), from_radius: 0.27, to_radius: 0.33 },  // The heel
  Pad { from: (0.0, -0.1), to: (0.0, 0.85), from_radius: 0.23, to_radius: 0.1 },
  Pad { from: (-0.17, -0.38), to: (-0.82, 0.38), from_radius: 0.23, to_radius: 0.1 },
  Pad { from: (0.17, -0.38), to: (0.82, 0.38), from_radius: 0.23, to_radius: 0.1 },
]

// Brightness is relative to level rock in the sun, since the eye adjusts to that.
const sky_brightness = 0.3
const brightest = 1.25

// How far inside the pad a point is, which is negative outside it.
fn Pad.inset(self, x: F64, y: F64) -> F64 {
  (run, rise) = (@to.0 - @from.0, @to.1 - @from.1)
  (across, up) = (x - @from.0, y - @from.1)
  along = ((across * run + up * rise) / (run * run + rise * rise)).clamp(0.0, 1.0)
  distance = ((across - along * run).powi(2) + (up - along * rise).powi(2)).sqrt()
  @from_radius + along * (@to_radius - @from_radius) - distance
}

fn depth_at(x: F64, y: F64) -> F64 {
  var inset = 0.0
  for pad in pads { inset = max(inset, pad.inset(x, y)) }
  full_depth * min(inset / wall_width, 1.0)
}

// Follows a ray from the bottom of the print until it's above the surface, or hits a wall.
fn is_shaded(x: F64, y: F64, depth: F64, ray: Ray) -> Bool {
  steps = 12
  for step in 1..steps {
    rise = depth * F64(step) / F64(steps)
    distance = rise / ray.out
    if depth_at(x + ray.right * distance, y + ray.up * distance) < depth - rise { return true }
  }

  false
}

// `ray` is none if the sun doesn't reach the slab.
fn brightness_at(x: F64, y: F64, ray: Ray?) -> F64 {
  depth = depth_at(x, y)

  // A hollow sees a little less of the sky, which leaves a trace of the print in the shade.
  from_sky = sky_brightness * (1.0 - 0.12 * depth / full_depth)
  sun = ray else return from_sky
  if depth == 0.0 { return 1.0 }
  if is_shaded(x, y, depth, sun) { return from_sky }

  // A wall that faces the sun catches more of it than level rock does.
  nudge = 0.01
  slope = (depth_at(x + sun.right * nudge, y + sun.up * nudge) - depth) / nudge
  (from_sky + (1.0 - sky_brightness) * (1.0 + slope / sun.out)).clamp(from_sky, brightest)
}

// A pixel is half a cell, which makes it about square. Several samples smooth its edges.
fn pixel(frame: Frame, column: Int, half_row: Int, ray: Ray?) -> F64 {
  scale = 2.0 / F64(min(frame.columns, frame.rows * 2))
  var total = 0.0
  for (right, down) in [(0.125, 0.375), (0.375, 0.875), (0.625, 0.125), (0.875, 0.625)] {
    x = (F64(column) + right - F64(frame.columns) / 2.0) * scale
    y = (F64(frame.rows) - F64(half_row) - down) * scale
    total += brightness_at(x, y, ray)
  }

  total / 4.0
}

fn sandstone(brightness: F64) -> Color {
  // Shadows are lit by the sky, so they keep more of their blue.
  :rgb(
    channel(208.0 * brightness),
    channel(160.0 * brightness + 4.0),
    channel(98.0 * brightness + 22.0),
  )
}

fn channel(level: F64) -> u8 { u8(level.to_int_clamped(0, 255)) }

// The darker half of a cell is always the glyph, so the shadow shows without color too.
pub fn draw(edit frame: Frame, ray: Ray?) {
  for row in 0..frame.rows {
    for column in 0..frame.columns {
      (top, bottom) = (pixel(frame, column, row * 2, ray), pixel(frame, column, row * 2 + 1, ray))
      if (top - bottom).abs() > 0.2 {
        style = Style {
          color: sandstone(min(top, bottom)),
          background: sandstone(max(top, bottom)),
        }

        frame.put(column, row, if top < bottom { "▀" } else { "▄" }, style)
      } else {
        color = sandstone((top + bottom) / 2.0)
        glyph = if ray is not none and top + bottom < 1.3 { "█" } else { " " }
        frame.put(column, row, glyph, Style { color, background: color })
      }
    }
  }
}
