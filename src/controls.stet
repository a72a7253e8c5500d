// What each key does, and the dialogs that keys open.
import uuid
import extra/term_ui as ui
import extra/tui { Style }
import ./app { App, Move }
import ./form
import ./form_view
import ./park { Choice, Guide, Slab }
import ./roster { SentTour }
import ./wording

const minutes_per_step = 10

const key_help = [
  ("↑ ↓", "Select a slab"),
  ("Tab", "Switch between selecting slabs and scrolling tours"),
  ("c", "Close or reopen the selected slab's trail"),
  ("← →", "Preview the day before or after"),
  (", .", "Preview ten minutes earlier or later"),
  ("Enter", "Preview the selected slab's next good light"),
  ("g", "Preview any date"),
  ("n Esc", "Go back to now"),
  ("a e d", "Add, edit or delete a slab"),
  ("l", "Change the park's location"),
  ("p", "Set the guides, opening hours and stay"),
  ("1–9", "Send that guide, or cancel the tour that they're on"),
  ("s", "Send a guide to the selected slab, on an extra tour"),
  ("q", "Quit"),
]

pub fn handle_keys(edit app: App) {
  ui.intercept_keys(_ => {
    app.note_input()
    false
  })

  if ui.is_pressed(:char('c')) { app.toggle_trail() }

  if pressed_guide() is some(guide) { app.call_guide(guide) }
  if ui.is_pressed(:char('s')) { app.ask_for_guide() }

  if ui.is_pressed(:left) { app.step_days(-1) }
  if ui.is_pressed(:right) { app.step_days(1) }
  if ui.is_pressed(:char(',')) { app.preview(app.board.minute - minutes_per_step) }
  if ui.is_pressed(:char('.')) { app.preview(app.board.minute + minutes_per_step) }
  if ui.is_pressed(:enter) { app.preview_next_light() }
  if ui.is_pressed(:char('g')) { app.dialog = :form(form.new_date()) }
  if ui.is_pressed(:char('n')) { app.go_live() }
  if ui.is_pressed(:escape) {
    if app.backlog.refused.is_empty() { app.go_live() } else { _ = app.backlog.refused.remove(0) }
  }

  if ui.is_pressed(:char('l')) {
    app.dialog = :form(form.for_location(app.board.park.location))
  }

  if ui.is_pressed(:char('p')) {
    app.dialog = :form(form.for_settings(app.board.park.settings))
  }

  if ui.is_pressed(:char('a')) {
    app.dialog = :form(form.new_slab(id: "{uuid.v4(Random.bytes(16))}"))
  }

  if app.selected() is some(outlook) {
    if ui.is_pressed(:char('e')) { app.dialog = :form(form.for_slab(outlook.slab)) }
    if ui.is_pressed(:char('d')) { app.dialog = :confirm_removal(outlook.slab) }
  }

  if ui.is_pressed(:char('?')) { app.dialog = :help }
  if ui.is_pressed(:char('q')) { ui.quit() }
}

fn pressed_guide() -> Guide? {
  for guide in 1..=9 {
    if ui.is_pressed(:char(Char('0' + u8(guide)))) { return guide }
  }

  none
}

pub fn show_dialog(edit app: App) {
  if edit app.dialog is some(:form(open)) {
    outcome = form_view.show(edit open, app.board.park.slabs) else return
    match outcome {
      :answered(answer) => app.finish_form(copy open, answer)
      :canceled => app.dialog = none
    }
  } else if app.dialog is some(:confirm_move(move)) {
    confirm_move(edit app, move)
  } else if app.dialog is some(:confirm_removal(slab)) {
    confirm_removal(edit app, slab)
  } else if app.dialog is some(:confirm_cancel(tour)) {
    confirm_cancel(edit app, tour)
  } else if app.dialog is some(:choose_guide(slab)) {
    choose_guide(edit app, slab)
  } else if app.dialog is some(:help) {
    help(edit app)
  }
}

fn confirm_move(edit app: App, move: Move) {
  ui.dialog("move", "Leave a closed trail?", width: :fixed(72), () => {
    labeled("Slab", move.before.name)
    if move.after.name != move.before.name { labeled("Renamed", move.after.name) }
    labeled("From", "{move.old_trail} (closed)")
    labeled("To", "{move.after.trail} (open)")
    ui.separator()
    labeled("y", "Make the edit, and close the new trail for all its slabs")
    labeled("o", "Make the edit, and leave the new trail open for tours")
    labeled("Esc", "Go back to the form")

    if ui.is_pressed(:char('y')) { make_move(edit app, move, :close_new_trail) }
    if ui.is_pressed(:char('o')) { make_move(edit app, move, :leave_open(move.old_trail)) }
    if ui.is_pressed(:escape) { app.dialog = :form(move.form) }
  })
}

fn make_move(edit app: App, move: Move, choice: Choice) {
  app.dialog = none
  app.accept(:change(:edit_slab(move.before, move.after, choice)))
}

fn labeled(label: Str, text: Str) {
  ui.row(() => {
    ui.label(label, style: Style { bold: true }, width: :fixed(8))
    ui.text(text, width: :fill)
  })
}

fn confirm_removal(edit app: App, slab: Slab) {
  ui.dialog("remove", "Delete a slab", () => {
    ui.text("Delete {slab.name}?")
    if ui.is_pressed(:char('y'), help: "delete") {
      app.dialog = none
      app.change(:remove_slab(slab))
    }

    if ui.is_pressed(:escape, help: "keep") or ui.is_pressed(:char('n')) { app.dialog = none }
    ui.key_help()
  })
}

fn confirm_cancel(edit app: App, tour: SentTour) {
  ui.dialog("cancel", "Cancel a tour", width: :fixed(72), () => {
    ui.text("{wording.whereabouts(tour, app.board.park, app.viewpoint())} Cancel that tour?")
    if ui.is_pressed(:char('y'), help: "forget it") {
      app.dialog = none
      app.change(:cancel(tour))
    }

    if ui.is_pressed(:escape, help: "keep it") { app.dialog = none }
    ui.key_help()
  })
}

fn choose_guide(edit app: App, chosen: Slab) {
  name = copy (app.board.park.find_even_if_renamed(chosen.reference())?.name else chosen.name)
  ui.dialog("send", "Send an extra tour", width: :fixed(72), () => {
    ui.text("Which guide goes to {name}? Press their number.")
    if pressed_guide() is some(guide) {
      app.dialog = none
      app.send_extra(guide, chosen)
    }

    if ui.is_pressed(:escape, help: "send nobody") { app.dialog = none }
    ui.key_help()
  })
}

fn help(edit app: App) {
  ui.dialog("help", "Keys", width: :fixed(66), () => {
    for (keys, meaning) in key_help {
      ui.row(() => {
        ui.label(keys, style: Style { bold: true }, width: :fixed(8))
        ui.label(meaning)
      })
    }

    if ui.is_pressed(:escape, help: "back") or ui.is_pressed(:char('?')) { app.dialog = none }
    ui.key_help()
  })
}
