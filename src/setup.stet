// The first screen of a new park. Nothing can be worked out until its location is known.
import extra/term_ui as ui
import ./form { Form }
import ./form_view
import ./park { Location }

pub type Setup { form: Form, pub readonly location: Location? = none }

pub fn Setup.new() -> Setup { Setup { form: form.new_location() } }

pub fn Setup.show(edit self) {
  ui.label(" Footprint Light Clock: this is a new park.")
  outcome = form_view.show(edit @form, []) else return
  if outcome is :answered(:change(:locate(location))) { @location = location }
  ui.quit()
}
