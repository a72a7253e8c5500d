// What the screen shows, and what each key does.
import zone
import extra/term_ui as ui

// This runs again after every key or timer, so it changes the state only inside a handler.
pub fn show(now: Moment) {
  // The timer's only job is to make the view run again.
  _ = ui.every("clock", 250ms)
  ui.panel("Footprint Light Clock", height: :fill, () => ui.label(zone.format("%T UTC", now)))
  if ui.is_pressed(:char('q'), help: "quit") { ui.quit() }
  ui.key_help()
}
