// How the two lists scroll. Both go back to the top while the board is left alone, so that someone
// who only glances at it sees the soonest light and the next tours.
//
// term_ui's `list` can't do that, as it always keeps its selection in view. So while the board is
// left alone, the slabs are in a `scroll_list` that's made to look the same. It has the same name,
// so it keeps the focus, and the key that brings the `list` back goes on to that. But term_ui also
// remembers under that name which row to keep in view. To make it forget, the `list` is drawn for
// one more pass with its first row selected.
//
// Any input ends the board's being left alone. controls.stet sees the keys, but the mouse's events
// go to what's under it, so they're watched for here.
part of view

// Draws a row for each slab, and lets the ranger select one. `draw` is passed the app, which it
// couldn't read for itself while this edits it.
fn scroll_slabs(edit app: App, draw: fn(App, Size)) {
  (count, before) = (app.board.outlooks.size, app.selected_row())
  if has_just_been_left(app) {
    _ = ui.list("slabs", count, 0, _ => ui.label(""))
  } else if app.is_left_alone() {
    stand_in_for_slabs(edit app, draw)
  } else {
    selected = ui.list("slabs", count, before, row => draw(app, row))
    if selected != before { app.note_input() }  // The mouse may have moved it.
    app.select(selected)
  }

  hold_at_top(app, "slabs")
}

fn stand_in_for_slabs(edit app: App, draw: fn(App, Size)) {
  marked = if ui.has_focus("slabs") { ui.theme().selection } else { ui.theme().inactive_selection }
  selected = app.selected_row()
  ui.scroll_list("slabs", app.board.outlooks.size, row => {
    ui.column(style: if row == selected { marked } else { Style {} }, () => {
      if ui.is_clicked() {
        app.note_input()
        app.select(row)
      }

      watch_mouse(edit app)
      draw(app, row)
    })
  })
}

// The tours have no selection, so they only need scrolling back.
fn scroll_tours(edit app: App, count: Size, draw: fn(App, Size)) {
  if has_just_been_left(app) { ui.scroll_to("tours", 0) }
  ui.scroll_list("tours", count, row => {
    watch_mouse(edit app)
    draw(app, row)
  })

  hold_at_top(app, "tours")
}

// This is true for just one pass.
fn has_just_been_left(app: App) -> Bool {
  ui.has_changed("left alone", "{app.is_left_alone()}") and app.is_left_alone()
}

// Call this in each row, to see the mouse before the list takes it.
fn watch_mouse(edit app: App) {
  ui.on_event(_ => {
    app.note_input()
    false
  })
}

// No row sees the wheel turn over a scrollbar, so that scrolls a board that's still left alone.
fn hold_at_top(app: App, list: Str) {
  if app.is_left_alone() and ui.visible_items(list).0 > 0 { ui.scroll_to(list, 0) }
}
