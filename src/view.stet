// What the screen shows.
part back_to_top, tour_list

import extra/term_ui as ui
import extra/tui { Style }
import ./app { App }
import ./board { Outlook }
import ./controls
import ./days { day_of }
import ./footprint
import ./light { Minute }
import ./park { Slab }
import ./periods { Period }
import ./plan { LeftOut, PlannedTour }
import ./roster { SentTour }
import ./sky
import ./sun { as_float }
import ./times { Viewpoint }
import ./walk
import ./wording

const good = Style { color: :green, bold: true }
const alarm = Style { color: :red, bold: true }
const muted = Style { dim: true }

const notice_time = 4s

// The lists have room for another column from this width on.
const wide_list = 62

// This runs again after every key or timer, so it changes the state only inside a handler.
pub fn show(edit app: App) {
  // The timer's only job is to make the view run again.
  _ = ui.every("clock", 250ms)
  viewpoint = app.viewpoint()

  title_bar(app, viewpoint)
  headline(app, viewpoint)
  ui.row(height: :fill, () => {
    ui.column(width: :fill, () => lists(edit app, viewpoint))
    if app.selected() is some(outlook) {
      ui.column(width: :percent(38), () => {
        print_panel(app, outlook.slab)
        sky_panel(app, viewpoint, outlook.slab)
      })
    }
  })

  closure_warnings(app)
  status_line(edit app)
  controls.handle_keys(edit app)
  controls.show_dialog(edit app)
}

fn lists(edit app: App, viewpoint: Viewpoint) {
  ui.panel("Slabs, by next good light", height: :fill, () => slab_list(edit app, viewpoint))
  title = if app.is_previewing { "Tours on this day" } else { "Tours in the next 24 hours" }
  ui.panel(title, height: :fill, () => tour_list(edit app, viewpoint))
}

// There's one for each trail, so that nine guides needn't take nine lines.
fn closure_warnings(app: App) {
  var guides_on = Map<Text, List<Text>>()
  for tour in app.tours_out().sorted_by(tour => tour.guide) {
    trail = app.board.park.closed_trail_of(tour) else continue
    guides_on.get_or_insert(trail, []).push("guide {tour.guide}")
  }

  for trail, guides in guides_on {
    verb = if guides.size == 1 { "is" } else { "are" }
    message("Warning: {guides.join(" and ")} {verb} out on {trail}, which is closed.", alarm)
  }
}

fn status_line(edit app: App) {
  if app.file_problem is some(problem) { message(problem, alarm) }
  if app.backlog.refused.first() is some(first) {
    message("{wording.why_refused(first)} Press Esc.", alarm)
  }

  if app.notice.is_empty() {
    return ui.label(
      " c close/open trail  ←→ day  ,. time  n now  a add  e edit  ? more  q quit",
      style: muted,
    )
  }

  message(app.notice, Style { color: :yellow, bold: true })

  // The timer is named after the notice, so a new one gets its full time.
  if ui.after(app.notice, notice_time) { app.notice.clear() }
}

// It wraps, but not so far that it pushes the board off the screen.
fn message(text: Str, style: Style) {
  ui.column(height: :at_most(4), padding: (1, 0), () => ui.text(text, style: style))
}

fn title_bar(app: App, viewpoint: Viewpoint) {
  style = Style {
    color: if app.is_previewing { :yellow } else { :usual },
    reverse: true,
    bold: true,
  }

  ui.row(gap: 2, padding: (1, 0), style: style, () => {
    ui.label(app.board.park.location.name, width: :fill)
    if app.is_previewing { ui.label("PREVIEW (n for now)") }
    ui.label(viewpoint.zone.format("%a %-d %b %Y  %T %Z", viewpoint.moment))
  })
}

fn headline(app: App, viewpoint: Viewpoint) {
  some(Outlook { slab, next: some(period) }) =
    app.highlight() else return message("No slab on an open trail has good light ahead.", muted)

  if period.has(app.board.minute) {
    message("Good light now, for {viewpoint.countdown(period.end)}, on {slab.name}", good)
  } else {
    wait = viewpoint.countdown(period.start)
    message("Good light in {wait}, on {slab.name}", Style { bold: true })
  }
}

fn slab_list(edit app: App, viewpoint: Viewpoint) {
  if app.board.outlooks.is_empty() { return ui.text("Press a to add the first slab.") }

  ui.with_size((width, _) => {
    slab_row(width, Style { bold: true }, ["Slab", "Good light", "In", "Trail"])
    scroll_slabs(edit app, (shown, row) => outlook_row(shown, viewpoint, width, row))
  })
}

fn outlook_row(app: App, viewpoint: Viewpoint, width: Size, row: Size) {
  Outlook { slab, next } = app.board.outlooks[row]
  is_closed = app.board.park.is_closed(slab.trail)
  is_good_now = next is some(period) and period.has(app.board.minute)
  style = if is_closed { muted } else if is_good_now { good } else { Style {} }
  slab_row(width, style, [
    slab.name,
    next.map(period => viewpoint.period(period)) else "none all year",
    if is_closed {
      "closed"
    } else {
      next.map(period => viewpoint.countdown(period.start)) else ""
    },
    slab.trail,
  ])
}

fn slab_row(width: Size, style: Style, cells: [Text; 4]) {
  [name, light, wait, trail] = cells

  // The last column is kept for the scrollbar, so that the rows line up with their headings.
  ui.row(width: :fixed(max(width - 1, 0)), gap: 1, () => {
    ui.text(name, style: style, width: :fill)
    ui.text(light, style: style, width: :fixed(18))
    ui.text(wait, style: style, align: :right, width: :fixed(8))
    if width >= wide_list { ui.text(trail, style: style, width: :fill) }
  })
}

fn print_panel(app: App, slab: Slab) {
  exposure = app.board.park.exposure(slab)
  position = exposure.sun_at(app.board.minute)
  light = exposure.light_in(app.board.minute)
  ui.panel(slab.name, height: :weighted(5), () => {
    ray = if light.is_direct { some(exposure.ray_to(position)) } else { none }
    ui.canvas((edit frame) => footprint.draw(edit frame, ray))
    angle: Text = if light.is_direct {
      ", {as_float(exposure.angle_to(position)).to_fixed(1)}°"
    } else {
      ""
    }

    ui.label(
      "{light.description}{angle}",
      style: if light == :good { good } else { Style {} },
      align: :center,
    )
  })
}

fn sky_panel(app: App, viewpoint: Viewpoint, slab: Slab) {
  exposure = app.board.park.exposure(slab)
  day = day_of(viewpoint.zone, app.board.minute)
  position = exposure.sun_at(app.board.minute)
  side = if position.elevation < 0 { "down" } else { "up" }
  elevation = as_float(position.elevation.abs()).to_fixed(1)
  title = "Sun {elevation}° {side} at {as_float(position.bearing).to_fixed(1)}°"
  ui.panel(title, height: :weighted(3), () => {
    ui.canvas((edit frame) => sky.draw(edit frame, exposure, day, app.board.minute))
  })
}
