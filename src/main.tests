// Helpers that run the real main on a simulated machine, for the tests in scenarios/.
import tasks
import extra/tui
import server/scenarios { HostProcess, becomes_true, read_file, start_command, write_file }

// Runs the scene on a machine that has this catalog as field.csv, and any settings in the folder
// out.
pub fn with_catalog(sources: [u8], settings: Str? = none, scene: fn()) {
  scenarios.run(main, autostart: false, files: [("field.csv", sources)], () => {
    if settings is some(text) { write_file("out/instrument.json", text) }
    scene()
  })
}

pub const no_stars = `{"required_stars": 0}`

pub fn sky_settings(extra_sky: Str, required_stars: Int = 0) -> Text {
  "\{\"required_stars\": {required_stars}, \"extra_sky_arcsec\": {extra_sky}}"
}

pub fn contents_of(name: Str) -> Text { read_file("out/{name}") else panic("{name} is there") }

// Starting and stopping.

pub fn start(arguments: Str = "field.csv out") -> HostProcess {
  process = start_command(arguments, has_terminal: true)
  press(process, "", "Targets")
  process
}

// Starts, and goes to 150, 0 at an angle of 0.
pub fn start_upright() -> HostProcess {
  process = start()
  press(process, "g150 0 0\r", upright)
  process
}

pub const upright = "10:00:00.00 +00:00:00.0  PA 0.0°"
pub const far_north = "10:00:00.00 +00:01:40.0  PA 0.0°"

pub fn quit(process: HostProcess) {
  process.type_text("q")
  expect process.wait_for_exit(2s) == 0
}

pub fn kill(process: HostProcess) {
  process.signal(:kill)
  _ = process.wait_for_exit(2s)
}

// A whole run, which starts, types the keys, and quits once the screen has shown all of `expected`.
pub fn visit(keys: Str, expected: [Str] = []) {
  process = start()
  process.type_text(keys)
  for text in expected { press(process, "", text) }
  quit(process)
}

// The keys and the screen.

pub fn screen(process: HostProcess) -> Text {
  var pane = tui.Pane.new(80, 24, 0)
  _ = pane.push(process.terminal_output().bytes)
  pane.frame(0).text()
}

// Types the keys, and waits for the screen to show the text.
pub fn press(process: HostProcess, keys: Str, expected: Str) {
  process.type_text(keys)
  expect becomes_true(2s, () => screen(process).contains(expected))
}

// Gives the keys time to show, so it suits those that should change nothing too.
pub fn screen_after(process: HostProcess, keys: Str) -> Text {
  process.type_text(keys)
  _ = tasks.sleep(10ms)
  screen(process)
}

// Goes down the list until the line below the panels is about this source.
pub fn select(process: HostProcess, name: Str) {
  for line in 0..200 {
    if screen_after(process, if line == 0 { "\x1b[H" } else { "j" }).contains("\n{name} ") {
      return
    }
  }

  panic("{name} isn't in the list")
}

pub fn pin(process: HostProcess, name: Str) {
  select(process, name)
  press(process, " ", "{name} is pinned")
}

// Each sentence starts with the name of the source that it's about.
pub fn expect_sentences(process: HostProcess, sentences: [Str]) {
  for sentence in sentences {
    select(process, sentence.cut(' ').0)
    expect screen(process).contains("\n{sentence}\n")
  }
}
