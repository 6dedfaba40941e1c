// slitmask TARGETS FOLDER
//
// Designs slit masks on the terminal. The work is saved in FOLDER as it changes, and if it's
// already there, the survey carries on from it.
import cli
import io
import screen_io { ScreenIo }
import system
import terminal
import extra/term_ui as ui
import ./app { App }
import ./archive { Archive }
import ./catalog { Catalog }
import ./instrument { Instrument }
import ./originals { Original, Originals }
import ./survey { Survey }
import ./view { KeptChart }

// Once the folder is open, only `Archive.save` changes it, so its order of writes always holds.
claim never uses files except [load_catalog, open_folder, Archive.save, Originals.first_changed]

// Every plate is marked ready by `App.mark_ready`, which first looks for edits to the files.
claim never uses Survey.mark_ready except [App.mark_ready]

// Designs slit masks for the targets in a CSV file, and keeps the plates in FOLDER.
data Options { targets: cli.File, folder: cli.File }

Options is cli.Cli { targets as "TARGETS", folder as "FOLDER" }

type Failure { message: Text }

type State {
  app: App,
  archive: Archive,
  chart: KeptChart = KeptChart.new(),
  save_failure: Text? = none,
}

// How long the program has to finish after a signal such as SIGTERM.
const time_to_stop = 5s
const save_interval = 500ms

fn load_catalog(path: Path) -> (Catalog, Original) {
  file = Original.read(path) catch e { fail Failure { message: "{e.unquoted()}" } }
  sources = Catalog.parse(file.contents) catch e {
    fail Failure { message: "{path.display()}: {e.message}" }
  }

  (sources, file)
}

fn open_folder(folder: Path) -> (io.Lock, Archive, Instrument, Original, Survey?) {
  {
    lock = archive.lock(folder)
    (opened, saved) = Archive.open(folder)
    (device, file) = opened.load_instrument(saved)
    (lock, opened, device, file, saved)
  } catch e {
    message = match e {
      io.Error(problem) => "{problem.unquoted()}"
      archive.Refusal(refusal) => "{folder.display()} {explain(refusal)}"
    }

    fail Failure { message }
  }
}

fn explain(refusal: archive.Refusal) -> Text {
  match refusal {
    :in_use => "is open in another slitmask"
    :damaged(file, problem) => {
      // The error's own text would hide the name of a field that isn't known.
      place = if problem.path.is_empty() { "" } else { "\"{problem.path}\" " }
      "can't be used. In {file}: {place}{problem.reason}"
    }
    :stray_list(name) => "has {name}, but no record of that plate. Move it, or use another folder"
  }
}

// A plate is saved as soon as it's marked ready or reopened, a pin once the keys that are waiting
// have been read, and a move a little later. After a failure the observer can carry on, and the
// save is tried again.
fn autosave(edit state: State) {
  has_plate_changed = ui.has_changed("plates", "{state.app.bench.survey.plates.size}")
  if not state.app.is_moving() and state.archive.holds(state.app.bench.survey) { return }
  interval = if state.archive.has_other_pins(state.app.bench.survey) { 1ms } else { save_interval }
  if ui.every("save", interval) or has_plate_changed { try_to_save(edit state) }

  // Ctrl-Z goes on to suspend the program, and the timer with it.
  ui.intercept_keys(event => {
    if event is :key(:char('z'), :ctrl) { try_to_save(edit state) }
    false
  })
}

fn try_to_save(edit state: State) {
  state.app.finish_moving()
  state.save_failure = none
  state.archive.save(state.app.bench.survey) catch e { state.save_failure = "{e.unquoted()}" }
}

// Takes over the terminal, runs the view until it ends, and then puts the terminal back.
fn run_on_screen(edit state: State) -> ui.Ending {
  options = ui.Options { uses_mouse: false, uses_alt: false }
  (ending, received) = terminal.full_screen(time_to_stop, screen => with ScreenIo = screen.io() {
    ui.run(edit state, options, (edit draft, edit provider) => with ui.View = edit provider {
      view.show(edit draft.app, edit draft.chart)
      autosave(edit draft)
      view.warn_mismatched(draft.archive.mismatched)
      if draft.save_failure is some(why) { view.warn_unsaved(why) }
    })
  })

  // If a signal stopped the program, it exits by that signal once main has returned.
  if received is some(signal) { Signals.exit_with_signal(signal) }
  ending
}

fn save_at_end(edit state: State) {
  state.app.finish_moving()
  work = state.app.bench.survey
  if state.archive.holds(work) { return }
  state.archive.save(work) catch e {
    Console.print(archive.record_text(work))
    fail Failure { message: "can't save, so survey.json is printed above: {e.unquoted()}" }
  }
}

fn run(options: Options) -> ui.Ending {
  (sources, catalog_file) = load_catalog(options.targets.path())
  (_lock, opened, device, instrument_file, saved) = open_folder(options.folder.path())
  files = Originals { catalog: catalog_file, instrument: instrument_file }
  var state = State { app: App.new(sources, device, saved, files), archive: opened }
  ending = run_on_screen(edit state) catch e {
    save_at_end(edit state)
    fail Failure { message: "can't use the terminal: {e}" }
  }

  save_at_end(edit state)
  ending
}

fn main() -> u8 {
  options = cli.read<Options>("slitmask") catch e { return cli.report(e) }
  ending = run(options) catch e {
    return io.report(1, "slitmask: {system.unquoted_line(e.message)}")
  }

  match ending {
    :quit => 0
    :interrupted => 130  // as a shell reports Ctrl-C
  }
}
