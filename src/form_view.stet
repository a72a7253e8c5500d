// Shows a form in a dialog.
import extra/term_ui as ui
import extra/tui { Style }
import ./form { Answer, Form, Purpose }
import ./park { Slab }

pub type Outcome = answered(Answer) | canceled

table title(purpose: Purpose) -> Text {
  :locate or :edit_location(_) => "The park's location"
  :edit_settings(_)            => "The day plan"
  :add_slab(_)                 => "Add a slab"
  :edit_slab(_)                => "Edit the slab"
  :choose_date                 => "Preview a day"
}

// Returns none for as long as the form stays open. `slabs` are those that the park has.
pub fn show(edit form: Form, slabs: [Slab]) -> Outcome? {
  var outcome: Outcome? = none, entered_at: Size? = none
  heading = title(form.purpose)
  ui.dialog("form", heading, width: :fixed(72), () => {
    for at, edit entry in form.entries {
      ui.row(() => {
        ui.label(entry.field.label, style: Style { bold: true }, width: :fixed(11))
        if ui.text_input(entry.field.name, edit entry.text) { entered_at = at }
      })
    }

    ui.separator()
    ui.column(height: :fixed(3), () => {
      for entry in form.entries {
        if ui.has_focus(entry.field.name) { ui.text(entry.field.hint) }
      }
    })

    ui.label(form.complaint, style: Style { color: :red, bold: true })
    is_at_last = form.entries.last() is some(last) and ui.has_focus(last.field.name)
    enter = if is_at_last { "finish" } else { "next field" }
    ui.label("Enter {enter}  ↑↓ field  Esc cancel", style: Style { dim: true })
    if ui.is_pressed(:escape) { outcome = :canceled }
    if entered_at is some(at) { outcome = press_enter(edit form, at, slabs) }
  })

  outcome
}

// Enter finishes a form only in its last field, since whatever is typed next goes to the board.
// Even then, the focus goes back to the first field that needs attention, if any does.
fn press_enter(edit form: Form, at: Size, slabs: [Slab]) -> Outcome? {
  claim if result is not none { at + 1 >= form.entries.size }

  form.complaint.clear()
  {
    next = form.entries.get(at + 1) else return :answered(form.answer(slabs))
    form.check(form.entries[at].field, slabs)
    ui.focus(next.field.name)
  } catch complaint {
    ui.focus(complaint.field.name)
    form.complaint = complaint.reason
  }

  none
}
