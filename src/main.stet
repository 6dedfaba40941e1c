// slitmask TARGETS
//
// Designs slit masks on the terminal.
import cli
import io
import screen_io { ScreenIo }
import system
import terminal
import extra/term_ui as ui
import ./app { App }
import ./catalog { Catalog }
import ./instrument { Instrument }
import ./view

// Designs slit masks for the targets in a CSV file.
data Options { targets: cli.File }

Options is cli.Cli { targets as "TARGETS" }

type Failure { message: Text }

// How long the program has to finish after a signal such as SIGTERM.
const time_to_stop = 5s

// Takes over the terminal, runs the view until it ends, and then puts the terminal back.
fn run_on_screen(edit state: App) -> ui.Ending {
  (ending, received) = terminal.full_screen(time_to_stop, screen => with ScreenIo = screen.io() {
    ui.run(
      edit state,
      ui.Options { uses_mouse: false },
      (edit draft, edit provider) => with ui.View = edit provider { view.show(edit draft) },
    )
  })

  // If a signal stopped the program, it exits by that signal once main has returned.
  if received is some(signal) { Signals.exit_with_signal(signal) }
  ending
}

fn load_catalog(path: Path) -> Catalog {
  text = io.read_text(path) catch e { fail Failure { message: "{e.unquoted()}" } }
  Catalog.parse(text) catch e { fail Failure { message: "{path.display()}: {e.message}" } }
}

fn run(options: Options) -> ui.Ending {
  var state = App.new(load_catalog(options.targets.path()), Instrument {}, none)
  run_on_screen(edit state) catch e { fail Failure { message: "can't use the terminal: {e}" } }
}

fn main() -> u8 {
  options = cli.read<Options>("slitmask") catch e { return cli.report(e) }
  ending = run(options) catch e {
    return io.report(1, "slitmask: {system.unquoted_line(e.message)}")
  }

  match ending {
    :quit => 0
    :interrupted => 130  // as a shell reports Ctrl-C
  }
}
