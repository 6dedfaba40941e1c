// slitmask TARGETS FOLDER
//
// Designs slit masks on the terminal. The work is saved in FOLDER as it changes, and if it's
// already there, the survey carries on from it.
import cli
import io
import screen_io { ScreenIo }
import system
import terminal
import extra/term_ui as ui
import ./app { App }
import ./archive { Archive }
import ./catalog { Catalog }
import ./catalog_csv
import ./edit_check { EditCheck, Loaded, Snapshot }
import ./instrument { Instrument }
import ./pacing { Autosave, PacedApp }
import ./survey { Survey }
import ./view

// Once the folder is open, only `Archive.save` changes it, so its order of writes always holds.
claim never uses files except [load_catalog, open_folder, Archive.save, EditCheck.first_edited]

// Every plate is marked ready by `App.mark_ready`, which first looks for edits to the files.
claim never uses Survey.mark_ready except [App.mark_ready]

// Designs slit masks for the targets in a CSV file, and keeps the plates in FOLDER.
data Options { targets: cli.File, folder: cli.File }

Options is cli.Cli { targets as "TARGETS", folder as "FOLDER" }

type Failure { message: Text }

// No other run can use the folder for as long as this holds its lock.
type OpenFolder { lock: io.Lock, archive: Archive, device: Loaded<Instrument>, saved: Survey? }

type State { app: PacedApp, autosave: Autosave }

// How long the program has to finish after a signal such as SIGTERM.
const time_to_stop = 5s

fn load_catalog(path: Path) -> Loaded<Catalog> {
  snapshot = Snapshot.read(path) catch e { fail Failure { message: "{e.unquoted()}" } }
  sources = catalog_csv.parse(snapshot.contents) catch e {
    fail Failure { message: "{path.display()}: {e.message}" }
  }

  Loaded { value: sources, snapshot }
}

fn open_folder(folder: Path) -> OpenFolder {
  {
    lock = archive.lock(folder)
    (opened, saved) = Archive.open(folder)
    device = opened.load_instrument(saved)
    OpenFolder { lock, archive: opened, device, saved }
  } catch e {
    message = match e {
      io.Error(problem) => "{problem.unquoted()}"
      archive.Refusal(refusal) => "{folder.display()} {explain(refusal)}"
    }

    fail Failure { message }
  }
}

fn explain(refusal: archive.Refusal) -> Text {
  match refusal {
    :in_use => "is open in another slitmask"
    :damaged(file, problem) => {
      // The error's own text would hide the name of a field that isn't known.
      place = if problem.path.is_empty() { "" } else { "\"{problem.path}\" " }
      "can't be used. In {file}: {place}{problem.reason}"
    }
    :stray_list(name) => "has {name}, but no record of that plate. Move it, or use another folder"
  }
}

// Takes over the terminal, runs the view until it ends, and then puts the terminal back.
fn run_on_screen(edit state: State) -> ui.Ending {
  options = ui.Options { uses_mouse: false, uses_alt: false }
  (ending, received) = terminal.full_screen(time_to_stop, screen => with ScreenIo = screen.io() {
    ui.run(edit state, options, (edit draft, edit provider) => with ui.View = edit provider {
      view.show(edit draft.app)
      draft.autosave.save_when_due(edit draft.app)
      view.warn_mismatched(draft.autosave.archive.mismatched)
      if draft.autosave.failure is some(why) { view.warn_unsaved(why) }
    })
  })

  // If a signal stopped the program, it exits by that signal once main has returned.
  if received is some(signal) { Signals.exit_with_signal(signal) }
  ending
}

fn save_or_print(edit state: State) {
  state.autosave.save_at_end(edit state.app) catch e {
    Console.print(archive.record_text(state.app.caught_up().bench.survey))
    fail Failure { message: "can't save, so survey.json is printed above: {e.unquoted()}" }
  }
}

fn run(options: Options) -> ui.Ending {
  sources = load_catalog(options.targets.path())
  folder = open_folder(options.folder.path())
  var state = State {
    app: PacedApp.new(App.new(sources, folder.device, folder.saved)),
    autosave: Autosave.new(folder.archive),
  }

  ending = run_on_screen(edit state) catch e {
    save_or_print(edit state)
    fail Failure { message: "can't use the terminal: {e}" }
  }

  save_or_print(edit state)
  ending
}

fn main() -> u8 {
  options = cli.read<Options>("slitmask") catch e { return cli.report(e) }
  ending = run(options) catch e {
    return io.report(1, "slitmask: {system.unquoted_line(e.message)}")
  }

  match ending {
    :quit => 0
    :interrupted => 130  // as a shell reports Ctrl-C
  }
}
