// The list of tours. With guides it has the day plan, and without them the usual tours. Guides who
// are out come first, in the plan's columns, so it has both if Guides is set to 0 while one is out.
part of view

// The plan has more columns than the usual tours, so its walks and periods need this much room.
const very_wide_list = 90

// The list may be long, so a row only says what it's for, and its cells are written if it's in
// view.
type TourRow =
  | out(SentTour)
  | planned(PlannedTour)
  | left_out(LeftOut)
  // The first one below the plan's rows has its own headings, which scroll with it.
  | usual(position: Size, has_headings: Bool)

// What any row of tours or headings says. Each is drawn with just the cells that it has columns
// for.
data Cells {
  leave: Text,
  wait: Text,
  guide: Text = "",
  slab: Text,
  back: Text = "",
  trail: Text,
  walking: Text = "",
  viewing: Text = "",
  style: Style,
}

const usual_headings = Cells {
  leave: "Leave",
  wait: "In",
  slab: "Slab",
  trail: "Trail",
  walking: "Walk",
  viewing: "Viewing",
  style: Style { bold: true },
}

// There's no gap before the guide's column, so the heading leaves one.
const plan_headings = Cells { ..usual_headings, wait: "In ", guide: "Guide", back: "Back" }

// The columns of times are as wide as their longest, which may name a day or a zone.
data TimeWidths {
  plan_leave: Size = "00:00".size,
  plan_back: Size = "00:00".size,
  usual_leave: Size = "Sun 00:00".size,
}

fn tour_list(edit app: App, viewpoint: Viewpoint) {
  rows = tour_rows(app)
  first = rows.first() else return ui.text("No tours to suggest.", style: muted)
  times = time_widths(app, viewpoint, rows)
  ui.with_size((width, _) => {
    if first is :usual(_, _) {
      usual_columns(width, times, usual_headings)
    } else {
      plan_columns(width, times, plan_headings)
    }

    scroll_tours(
      edit app,
      rows.size,
      (shown, at) => tour_row(shown, viewpoint, width, times, rows[at]),
    )
  })
}

fn tour_rows(app: App) -> List<TourRow> {
  board = app.board
  var rows = List<TourRow>()
  if not app.is_previewing {
    out = app.tours_out().map(tour => (board.park.label_of(tour).name, tour))
    for (_, tour) in out.sorted_by(((name, tour)) => (tour.leave, name[..])) {
      rows.push(:out(tour))
    }
  }

  for tour in board.plan.tours { rows.push(:planned(tour)) }
  for left in board.plan.left_out { rows.push(:left_out(left)) }
  if board.park.settings.guides == 0 {
    for position in 0..board.tours.size {
      rows.push(:usual(position, has_headings: position == 0 and not rows.is_empty()))
    }
  }

  rows
}

fn time_widths(app: App, viewpoint: Viewpoint, rows: [TourRow]) -> TimeWidths {
  var widths = TimeWidths {}
  for row in rows {
    match row {
      :out(tour) => widths.fit_plan(viewpoint, tour.leave, tour.back)
      :planned(tour) => widths.fit_plan(viewpoint, tour.leave, tour.back)
      :usual(position, _) => widths.fit_usual(viewpoint, app.board.tours[position].leave)
      :left_out(_) => {}
    }
  }

  widths
}

fn TimeWidths.fit_plan(edit self, viewpoint: Viewpoint, leave: Minute, back: Minute) {
  @plan_leave = max(@plan_leave, viewpoint.unambiguous_time(leave).size)
  @plan_back = max(@plan_back, viewpoint.time_back(leave, back).size)
}

fn TimeWidths.fit_usual(edit self, viewpoint: Viewpoint, leave: Minute) {
  @usual_leave = max(@usual_leave, viewpoint.unambiguous_time(leave).size)
}

fn tour_row(app: App, viewpoint: Viewpoint, width: Size, times: TimeWidths, row: TourRow) {
  match row {
    :out(tour) => plan_columns(width, times, out_cells(app, viewpoint, tour))
    :planned(tour) => plan_columns(width, times, planned_cells(app, viewpoint, tour))
    :left_out(left) => ui.text("{left.slab}: {left.reason.text}", style: muted)
    :usual(position, has_headings) => {
      if has_headings { usual_columns(width, times, usual_headings) }
      tour = app.board.tours[position]
      cells = suggested_cells(app, viewpoint, tour.slab, tour.leave, tour.viewing)
      usual_columns(width, times, cells)
    }
  }
}

fn out_cells(app: App, viewpoint: Viewpoint, tour: SentTour) -> Cells {
  label = app.board.park.label_of(tour)
  Cells {
    leave: viewpoint.unambiguous_time(tour.leave),
    wait: "out",
    guide: "{tour.guide}",
    slab: label.name,
    back: viewpoint.time_back(tour.leave, tour.back),
    trail: label.trail,
    style: Style { color: :cyan },
  }
}

fn planned_cells(app: App, viewpoint: Viewpoint, tour: PlannedTour) -> Cells {
  slab = app.board.park.slabs[tour.chance.slab]
  Cells {
    ..suggested_cells(app, viewpoint, slab, tour.leave, tour.chance.viewing),
    guide: "{tour.guide}",
    back: viewpoint.time_back(tour.leave, tour.back),
  }
}

// For a tour that hasn't been sent.
fn suggested_cells(
  app: App,
  viewpoint: Viewpoint,
  slab: Slab,
  leave: Minute,
  viewing: Period,
) -> Cells {
  Cells {
    leave: viewpoint.unambiguous_time(leave),
    wait: viewpoint.countdown(leave),
    slab: slab.name,
    trail: slab.trail,
    walking: "{walk.minutes(slab.walk)} min",
    viewing: viewpoint.period(viewing),
    style: if leave == app.board.minute { good } else { Style {} },
  }
}

fn plan_columns(width: Size, times: TimeWidths, cells: Cells) {
  // The last column is kept for the scrollbar, so that the rows line up with their headings.
  ui.row(width: :fixed(max(width - 1, 0)), gap: 1, style: cells.style, () => {
    ui.label(cells.leave, width: :fixed(times.plan_leave))
    ui.row(() => {
      ui.label(cells.wait, align: :right, width: :fixed(8))
      ui.label(cells.guide, align: :center, width: :fixed(5))
    })

    ui.text(cells.slab, width: :weighted(3))
    ui.label(cells.back, width: :fixed(times.plan_back))
    if width >= wide_list { ui.text(cells.trail, width: :weighted(2)) }
    if width >= very_wide_list {
      ui.label(cells.walking, align: :right, width: :fixed(7))
      ui.label(cells.viewing, width: :fixed(15))
    }
  })
}

fn usual_columns(width: Size, times: TimeWidths, cells: Cells) {
  style = cells.style
  ui.row(gap: 1, () => {
    ui.label(cells.leave, style: style, width: :fixed(times.usual_leave))
    ui.label(cells.wait, style: style, align: :right, width: :fixed(8))

    // Names wrap, since two may differ only at the end.
    ui.text(cells.slab, style: style, width: :weighted(3))
    ui.text(cells.trail, style: style, width: :weighted(2))
    if width >= wide_list {
      ui.label(cells.walking, style: style, align: :right, width: :fixed(7))
      ui.label(cells.viewing, style: style, width: :fixed(15))
    }
  })
}
