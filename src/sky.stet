// Draws the sky all around a slab: its skyline, the sun's path through the day, and the sun.
import extra/tui { Frame, Style }
import ./light { Exposure, Minute }
import ./periods { Period }
import ./sun { Degrees, Position, as_float }

const minutes_between_dots = 5
const eighths = [" ", "▁", "▂", "▃", "▄", "▅", "▆", "▇", "█"]
const rock = Style { color: :numbered(95) }

// Maps the sky to cells.
data Chart { columns: Size, rows: Size, left_bearing: Int, top_elevation: F64 }

fn Chart.column(self, bearing: Degrees) -> Int {
  (bearing.units - @left_bearing * 100).floor_mod(36_000) * @columns / 36_000
}

fn Chart.rows_up(self, elevation: Degrees) -> F64 {
  as_float(elevation) / @top_elevation * F64(@rows)
}

fn Chart.plot(self, edit frame: Frame, position: Position, mark: Str, style: Style) {
  if position.elevation < 0 { return }
  row = @rows - 1 - @rows_up(position.elevation).floor().to_int_clamped(0, @rows - 1)
  frame.put(@column(position.bearing), row, mark, style)
}

pub fn draw(edit frame: Frame, exposure: Exposure, day: Period, minute: Minute) {
  if frame.rows < 2 { return }
  var path = List<(Position, Bool)>(), highest: Degrees = 0
  for step in day.start..day.end by minutes_between_dots {
    position = exposure.sun_at(step)
    path.push((position, exposure.light_in(step) == :good))
    highest = max(highest, position.elevation)
  }

  chart = Chart {
    columns: frame.columns,
    rows: frame.rows - 1,
    // The middle faces the equator, so outside the tropics the sun's path is in one piece.
    left_bearing: if exposure.latitude < 0.0 { 180 } else { 0 },
    top_elevation: max(as_float(highest) + 3.0, 25.0),
  }

  // Later marks cover earlier ones, so the skyline hides the part of the path that's behind it.
  for (position, _) in path { chart.plot(edit frame, position, "·", Style { dim: true }) }
  draw_skyline(edit frame, chart, exposure)
  for (position, is_good) in path {
    if is_good {
      chart.plot(edit frame, position, "•", Style { color: :green, bold: true })
    }
  }

  is_hidden = exposure.light_in(minute) is :night | :behind_skyline
  mark = if is_hidden { "o" } else { "O" }
  style = Style { color: :yellow, bold: true, reverse: not is_hidden }
  chart.plot(edit frame, exposure.sun_at(minute), mark, style)

  for quarter, name in ["N", "E", "S", "W"] {
    frame.put(chart.column(Degrees.units(quarter * 9000)), chart.rows, name, Style { dim: true })
  }
}

fn draw_skyline(edit frame: Frame, chart: Chart, exposure: Exposure) {
  for column in 0..chart.columns {
    bearing = (chart.left_bearing + (column * 360 + 180) / chart.columns) % 360
    height = chart.rows_up(exposure.skyline.heights[bearing])
    for row in 0..chart.rows {
      filled = ((height - F64(row)) * 8.0).ceil().to_int_clamped(0, 8)
      if filled > 0 {
        frame.put(column, chart.rows - 1 - row, eighths[filled], rock)
      }
    }
  }
}
