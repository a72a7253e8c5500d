// footlight FILE
//
// Shows the clock for the park in FILE until the ranger quits.
import cli
import io
import screen_io { ScreenIo }
import terminal
import extra/term_ui as ui
import ./app { App }
import ./park { Park }
import ./park_file
import ./setup { Setup }
import ./view
import ./wording

// Counts down to when fossil footprints will be easiest to see. The park is kept in FILE, which is
// created if it's missing.
data Options { file: cli.File }

Options is cli.Cli { file as "FILE" }

// How long the program has to finish after a signal such as SIGTERM.
const time_to_stop = 5s

// How often the file is read for other copies' changes, and a save that failed is tried again.
const sync_interval = 1s

type Failure { message: LogLine }

fn keep_in_sync(path: Path, edit app: App) {
  is_due = ui.every("sync", sync_interval)
  if is_due or (app.backlog.needs_saving() and app.file_problem is none) {
    park_file.sync(path, edit app)
  }
}

// Takes over the terminal, runs a view until it ends, and then puts the terminal back.
fn run_on_screen<S: Copy + Owned>(
  edit state: S,
  show: concurrent fn(edit S, edit ui.ViewProvider),
) -> ui.Ending {
  (ending, received) = terminal.full_screen(time_to_stop, screen => with ScreenIo = screen.io() {
    ui.run(edit state, view: show)
  }) catch e {
    fail Failure { message: "can't use the terminal: {e}" }
  }

  // If a signal stopped the program, it exits by that signal once main has returned.
  if received is some(signal) { Signals.exit_with_signal(signal) }
  ending
}

fn run_clock(path: Path, edit app: App) -> ui.Ending {
  ending = run_on_screen(edit app, (edit draft, edit provider) => with ui.View = edit provider {
    draft.tick(Clock.now())
    view.show(edit draft)
    keep_in_sync(path, edit draft)
  })

  finish_saving(path, edit app)
  ending
}

fn finish_saving(path: Path, edit app: App) {
  if app.backlog.needs_saving() {
    park_file.save(path, edit app) catch e {
      print_refusals(app)
      Console.print(app.board.park.to_json())
      fail Failure { message: "can't save the park, so it's printed above: {e}" }
    }
  }

  print_refusals(app)
  if not app.backlog.refused.is_empty() { fail Failure { message: "not every change was saved" } }
}

fn print_refusals(app: App) {
  for refused in app.backlog.refused { io.print_error(wording.why_refused(refused)) }
}

fn run_new_park(path: Path) -> ui.Ending {
  var setup = Setup.new()
  ending = run_on_screen(edit setup, (edit draft, edit provider) => with ui.View = edit provider {
    draft.show()
  })

  location = setup.location else return ending
  var app = App.new(Park { location }, Clock.now())
  app.change(:locate(location))  // Only changes are saved at once.
  run_clock(path, edit app)
}

fn run(path: Path) -> ui.Ending {
  saved = park_file.load(path) catch e { fail Failure { message: "can't read the park: {e}" } }
  var app = App.new(saved else return run_new_park(path), Clock.now())
  run_clock(path, edit app)
}

fn main() -> u8 {
  options = cli.read<Options>("footlight") catch e { return cli.report(e) }
  ending = run(options.file.path()) catch e { return io.report(1, "footlight: {e.message}") }
  match ending {
    :quit => 0
    :interrupted => 130  // as a shell reports Ctrl-C
  }
}
