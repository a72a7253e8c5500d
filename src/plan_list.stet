// The day plan's rows in the list of tours.
part of view

// The plan has more columns than the usual tours, so its walks and periods need this much room.
const very_wide_list = 90

type PlanRow = tour(Cells) | left_out(LeftOut)

data Cells {
  leave: Text,
  wait: Text,
  guide: Text,
  slab: Text,
  back: Text,
  trail: Text,
  walking: Text,
  viewing: Text,
  style: Style,
}

// The width of the list, and of its columns of times, which may name a day or a zone.
data Widths { list: Size, leave: Size, back: Size }

const plan_headings = Cells {
  leave: "Leave",
  wait: "In ",
  guide: "Guide",
  slab: "Slab",
  back: "Back",
  trail: "Trail",
  walking: "Walk",
  viewing: "Viewing",
  style: Style { bold: true },
}

fn plan_rows(app: App, viewpoint: Viewpoint) -> List<PlanRow> {
  var rows = List<PlanRow>()
  if not app.is_previewing {
    out = app.tours_out().map(tour => (tour.leave, out_cells(app.board.park, viewpoint, tour)))
    for (_, cells) in out.sorted_by(((leave, cells)) => (leave, cells.slab[..])) {
      rows.push(:tour(cells))
    }
  }

  for tour in app.board.plan.tours { rows.push(:tour(planned_cells(app, viewpoint, tour))) }
  for left in app.board.plan.left_out { rows.push(:left_out(left)) }
  rows
}

fn out_cells(park: Park, viewpoint: Viewpoint, tour: SentTour) -> Cells {
  label = park.label_of(tour)
  Cells {
    leave: viewpoint.unambiguous_time(tour.leave),
    wait: "out",
    guide: "{tour.guide}",
    slab: label.name,
    back: viewpoint.time_back(tour.leave, tour.back),
    trail: label.trail,
    walking: "",
    viewing: "",
    style: Style { color: :cyan },
  }
}

fn planned_cells(app: App, viewpoint: Viewpoint, tour: PlannedTour) -> Cells {
  slab = app.board.park.slabs[tour.chance.slab]
  Cells {
    leave: viewpoint.unambiguous_time(tour.leave),
    wait: viewpoint.countdown(tour.leave),
    guide: "{tour.guide}",
    slab: slab.name,
    back: viewpoint.time_back(tour.leave, tour.back),
    trail: slab.trail,
    walking: "{walk.minutes(slab.walk)} min",
    viewing: viewpoint.period(tour.chance.viewing),
    style: if tour.leave == app.board.minute { good } else { Style {} },
  }
}

fn plan_widths(list: Size, rows: [PlanRow]) -> Widths {
  var widths = Widths { list, leave: "00:00".size, back: "00:00".size }
  for row in rows {
    :tour(cells) = row else continue
    widths.leave = max(widths.leave, cells.leave.size)
    widths.back = max(widths.back, cells.back.size)
  }

  widths
}

fn plan_row(widths: Widths, row: PlanRow) {
  match row {
    :tour(cells) => cells_row(widths, cells)
    :left_out(left) => ui.text("{left.slab}: {left.reason.text}", style: muted)
  }
}

fn cells_row(widths: Widths, cells: Cells) {
  // The last column is kept for the scrollbar, so that the rows line up with their headings.
  ui.row(width: :fixed(max(widths.list - 1, 0)), gap: 1, style: cells.style, () => {
    ui.label(cells.leave, width: :fixed(widths.leave))
    ui.row(() => {
      ui.label(cells.wait, align: :right, width: :fixed(8))
      ui.label(cells.guide, align: :center, width: :fixed(5))
    })

    ui.text(cells.slab, width: :weighted(3))
    ui.label(cells.back, width: :fixed(widths.back))
    if widths.list >= wide_list { ui.text(cells.trail, width: :weighted(2)) }
    if widths.list >= very_wide_list {
      ui.label(cells.walking, align: :right, width: :fixed(7))
      ui.label(cells.viewing, width: :fixed(15))
    }
  })
}
