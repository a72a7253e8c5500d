// Keeps the park in its file. Several copies of the program may share that file, so a save makes
// this copy's changes to what the file holds then, and doesn't write over the others'. backlog.stet
// says what becomes of each change.
import io
import ./app { App }
import ./days { minute_of }
import ./park { Park, Refused }

// The screen stands still while a save waits for another copy's.
const longest_wait = 1s

// Returns none if there's no file yet.
pub fn load(path: Path) -> Park? {
  bytes = io.read(path) catch io.Error { reason: :missing, .. } { return none }
  Park.from_json(bytes)
}

// Saves this copy's changes and takes up the others'. If the file is missing, the park on the
// screen is written.
pub fn save(path: Path, edit app: App) {
  if app.backlog.is_empty() and load(path) is some(saved) {
    app.take_up(saved)
    app.file_problem = none
    if not app.backlog.needs_saving() { return }
  }

  var merged = copy app.board.park, refused = List<Refused>()
  io.update(path, wait: longest_wait, contents => {
    if contents is some(bytes) {
      merged = Park.from_json(bytes)
      refused = app.backlog.merge_into(edit merged, app.board.park, minute_of(app.now)).refused
    }

    merged.to_json().into_bytes()
  })

  app.backlog.mark_saved(merged, refused)
  app.take_up(merged)
  app.file_problem = none
}

// Saves, or else puts the problem on the screen.
pub fn sync(path: Path, edit app: App) {
  save(path, edit app) catch e {
    if not app.backlog.needs_saving() {
      app.file_problem = "Can't read the park: {e}"
      return
    }

    // Others may still be able to save. If reading fails too, the save has already said why.
    app.file_problem = "Not saved: {e}"
    if (load(path) catch _ { none }) is some(current) { app.take_up(current) }
  }
}
