// Shows a form in a dialog.
import extra/term_ui as ui
import extra/tui { Style }
import ./form { Answer, Form, Purpose }
import ./park { Slab }

pub type Outcome = answered(Answer) | canceled

table title(purpose: Purpose) -> Text {
  :locate or :edit_location(_) => "The park's location"
  :edit_settings(_)            => "The day plan"
  :add_slab(_)                 => "Add a slab"
  :edit_slab(_)                => "Edit the slab"
  :choose_date                 => "Preview a day"
}

// Returns none for as long as the form stays open. `slabs` are those that the park has.
pub fn show(edit form: Form, slabs: [Slab]) -> Outcome? {
  var outcome: Outcome? = none, is_submitted = false
  heading = title(form.purpose)
  ui.dialog("form", heading, width: :fixed(72), () => {
    for edit entry in form.entries {
      ui.row(() => {
        ui.label(entry.field.label, style: Style { bold: true }, width: :fixed(11))
        if ui.text_input(entry.field.name, edit entry.text) { is_submitted = true }
      })
    }

    ui.separator()
    ui.column(height: :fixed(3), () => {
      for entry in form.entries {
        if ui.has_focus(entry.field.name) { ui.text(entry.field.hint) }
      }
    })

    ui.label(form.complaint, style: Style { color: :red, bold: true })
    ui.label("Enter next or finish  ↑↓ field  Esc cancel", style: Style { dim: true })
    if ui.is_pressed(:escape) { outcome = :canceled }
    if is_submitted { outcome = submit(edit form, slabs) }
  })

  outcome
}

// The focus goes to the first field that needs attention, so Enter leads through an empty form.
fn submit(edit form: Form, slabs: [Slab]) -> Outcome? {
  answer = form.answer(slabs) catch refusal {
    ui.focus(refusal.field.name)
    form.complaint = refusal.reason
    return none
  }

  form.complaint.clear()  // The ranger may come back to the form.
  :answered(answer)
}
