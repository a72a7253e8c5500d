// footlight FILE
//
// Shows the clock for the park in FILE until the ranger quits.
import cli
import io
import screen_io { ScreenIo }
import terminal
import extra/term_ui as ui
import ./app { App }
import ./park_file
import ./view

// Counts down to when fossil footprints will be easiest to see.
data Options { file: cli.File }

Options is cli.Cli { file as "FILE" }

// How long the program has to finish after a signal such as SIGTERM.
const time_to_stop = 5s

// How often the file is read for other copies' changes, and a save that failed is tried again.
const sync_interval = 1s

fn sync(path: Path, edit app: App) {
  saved = park_file.sync(path, app.board.park, app.unsaved) catch e {
    app.file_problem = if app.unsaved.is_empty() {
      "Can't read the park: {e}"
    } else {
      "Not saved: {e}"
    }

    return
  }

  app.mark_saved(saved)
}

fn keep_in_sync(path: Path, edit app: App) {
  is_due = ui.every("sync", sync_interval)
  if is_due or (not app.unsaved.is_empty() and app.file_problem is none) { sync(path, edit app) }
}

// Takes over the terminal, runs the view until it ends, and then puts the terminal back.
fn run_on_screen(path: Path, edit app: App) -> ui.Ending {
  (ending, received) = terminal.full_screen(time_to_stop, screen => with ScreenIo = screen.io() {
    ui.run(edit app, (edit draft, edit provider) => with ui.View = edit provider {
      draft.tick(Clock.now())
      view.show(edit draft)
      keep_in_sync(path, edit draft)
    })
  })

  // If a signal stopped the program, it exits by that signal once main has returned.
  if received is some(signal) { Signals.exit_with_signal(signal) }
  ending
}

fn main() -> u8 {
  options = cli.read<Options>("footlight") catch e { return cli.report(e) }
  path = options.file.path()
  saved = park_file.load(path) catch e {
    return io.report(1, "footlight: can't read the park: {e}")
  }

  park = saved else return io.report(1, "footlight: there's no such file")
  var app = App.new(park, Clock.now())
  ending = run_on_screen(path, edit app) catch e {
    return io.report(1, "footlight: can't use the terminal: {e}")
  }

  if not app.unsaved.is_empty() {
    _ = park_file.sync(path, app.board.park, app.unsaved) catch e {
      Console.print(app.board.park.to_json())
      return io.report(1, "footlight: can't save the park, so it's printed above: {e}")
    }
  }

  match ending {
    :quit => 0
    :interrupted => 130  // as a shell reports Ctrl-C
  }
}
