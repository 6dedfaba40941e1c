// Helpers that run the real main on a simulated machine, for the tests in scenarios/.
import json
import tasks
import extra/tui
import server/scenarios {
  HostProcess, becomes_true, main_host, read_file, remove_file, start_command, write_file,
}
import ./samples { demo, lone_target }

// Runs the scene on a machine that has this catalog as field.csv, and any settings in the folder
// out.
pub fn with_catalog(sources: [u8], settings: Str? = none, scene: fn()) {
  scenarios.run(main, autostart: false, files: [("field.csv", sources)], () => {
    if settings is some(text) { write_file("out/instrument.json", text) }
    scene()
  })
}

pub const no_stars = `{"required_stars": 0}`

pub fn sky_settings(extra_sky: Str, required_stars: Int = 0) -> Text {
  "\{\"required_stars\": {required_stars}, \"extra_sky_arcsec\": {extra_sky}}"
}

pub fn contents_of(name: Str) -> Text { read_file("out/{name}") else panic("{name} is there") }

// Starting and stopping.

pub fn start(arguments: Str = "field.csv out") -> HostProcess {
  process = start_command(arguments, has_terminal: true)
  press(process, "", "Targets")
  process
}

// Starts, and goes to 150, 0 at an angle of 0.
pub fn start_upright() -> HostProcess {
  process = start()
  press(process, "g150 0 0\r", upright)
  process
}

pub const upright = "10:00:00.00 +00:00:00.0  PA 0.0°"
pub const far_north = "10:00:00.00 +00:01:40.0  PA 0.0°"

pub fn quit(process: HostProcess) {
  process.type_text("q")
  expect process.wait_for_exit(2s) == 0
}

pub fn kill(process: HostProcess) {
  process.signal(:kill)
  _ = process.wait_for_exit(2s)
}

// A whole run, which starts, types the keys, and quits once the screen has shown all of `expected`.
pub fn visit(keys: Str, expected: [Str] = []) {
  process = start()
  process.type_text(keys)
  for text in expected { press(process, "", text) }
  quit(process)
}

// The keys and the screen.

pub fn screen(process: HostProcess) -> Text {
  var pane = tui.Pane.new(80, 24, 0)
  _ = pane.push(process.terminal_output().bytes)
  pane.frame(0).text()
}

// Types the keys, and waits for the screen to show the text.
pub fn press(process: HostProcess, keys: Str, expected: Str) {
  process.type_text(keys)
  expect becomes_true(2s, () => screen(process).contains(expected))
}

// Gives the keys time to show, so it suits those that should change nothing too.
pub fn screen_after(process: HostProcess, keys: Str) -> Text {
  process.type_text(keys)
  _ = tasks.sleep(10ms)
  screen(process)
}

// Goes down the list until the line below the panels is about this source.
pub fn select(process: HostProcess, name: Str) {
  for line in 0..200 {
    if screen_after(process, if line == 0 { "\x1b[H" } else { "j" }).contains("\n{name} ") {
      return
    }
  }

  panic("{name} isn't in the list")
}

pub fn pin(process: HostProcess, name: Str) {
  select(process, name)
  press(process, " ", "{name} is pinned")
}

// Each sentence starts with the name of the source that it's about.
pub fn expect_sentences(process: HostProcess, sentences: [Str]) {
  for sentence in sentences {
    select(process, sentence.cut(' ').0)
    expect screen(process).contains("\n{sentence}\n")
  }
}

test "g goes to the place that's typed, which is kept" with scenarios {
  with_catalog(demo, () => {
    there = "10:00:24.00 +02:12:00.0  PA 35.5°"
    visit(each("g150.1 2.2 35.5\r", "g10:00:24 +02:12:00 -324.5\r"), [there, "worth 142"])
    visit("\x1b[A", ["+02:12:20.0  PA 35.5°"])
    visit("g150.1 2.2\r", [there, "worth 142"])
  })
}

test "a bad place stays open, and nothing moves or quits" with scenarios {
  with_catalog(demo, () => {
    (line, why) = each(
      ("150.1", "A place takes"),
      ("150.1 91", "The declination must be"),
      ("150.1 2.2 35.55", "The angle must be"),
      ("q", "A place takes"),
    )
    process = start()
    earlier = screen(process)
    press(process, "g{line}\r", why)
    press(process, "\x1b", earlier)
  })
}

const catalog_has_changed = "The catalog has changed. Quit and start again."
const instrument_has_changed = "The instrument has changed. Quit and start again."

test "a plate isn't marked ready with a slit width that she has since corrected" with scenarios {
  with_catalog(lone_target, no_stars, () => {
    process = start()
    write_file("out/instrument.json", `{"required_stars": 0, "slit_width_arcsec": 0.7}`)
    press(process, "\r", instrument_has_changed)
    press(process, "y ", "a is pinned")
    quit(process)
    expect read_file("out/plate-01.csv") is none

    visit("\ry")
    expect contents_of("plate-01.csv")
      .contains("\na,target,0.0000,0.0000,0.7000,10.0000,997,1050,5,yes,")
  })
}

test "y is refused if the catalog was edited meanwhile, until that's undone or the file is gone"
    with scenarios {
  with_catalog(lone_target, no_stars, () => {
    process = start()
    press(process, "\r", "Mark plate 1 ready?")
    write_file("field.csv", lone_target.replace("a,150,", "a,150.001,"))
    press(process, "y", catalog_has_changed)
    expect read_file("out/plate-01.csv") is none

    if each(false, true) { write_file("field.csv", lone_target) } else { remove_file("field.csv") }
    press(process, "\ry", "Plate 1 is ready")
    expect contents_of("plate-01.csv").contains("\na,target,")
  })
}

table Edited | path: Str             | refusal: Str {
  catalog    | "field.csv"           | catalog_has_changed
  instrument | "out/instrument.json" | instrument_has_changed
}

// Each starts from the file as it was, and needn't leave it valid, or mean anything new.
type Damage = set_byte(at: u8, to: u8) | append(List<u8>) | cut_at(u8) | undo | remove | deny

fn Damage.applied_to(self, original: [u8]) -> List<u8> {
  var contents = copy original
  match self {
    :set_byte(at, to) => contents[at % original.size] = to
    :append(more) => contents.extend(more)
    :cut_at(at) => contents.truncate(at)
    :remove | :deny => contents.clear()
    :undo => {}
  }

  contents
}

data Attempt { edits: Edits, is_while_asked: Bool }
type Edits = List<(Edited, Damage)> where 1 <= it.size <= 3
type Attempts = List<Attempt> where 1 <= it.size <= 4

// Makes the edits, and keeps `differing` as the files that can be read and aren't as they were.
fn make_edits(edits: Edits, originals: [Text], edit differing: Set<Edited>) {
  for (file, damage) in edits {
    original = originals[Int(file)].bytes
    contents = damage.applied_to(original)
    main_host().edit_disk(disk => disk.denied.retain(path => path != file.path))
    write_file(file.path, contents)
    if damage is :remove { remove_file(file.path) }
    if damage is :deny { main_host().edit_disk(disk => disk.denied.push(file.path)) }

    _ = differing.swap_remove(file)
    if contents != original and damage is not :remove | :deny { differing.add(file) }
  }
}

fn refusal_for(differing: Set<Edited>) -> Str? {
  Edited.all.first_where(file => differing.has(file))?.refusal
}

test "however the files are edited, a plate is marked ready just when neither differs" (
  attempts: Attempts,
) with scenarios {
  set_time_limit(120s)
  originals: List<Text> = [lone_target + "b,150,0,4\nc,150,0,3\nd,150,0,2\n", no_stars]
  with_catalog(originals[0], originals[1], () => {
    process = start()
    var differing = Set<Edited>(), ready = 0
    for index, attempt in attempts {
      is_while_asked = attempt.is_while_asked and differing.is_empty()
      if not is_while_asked { make_edits(attempt.edits, originals, edit differing) }
      press(process, "\r", refusal_for(differing) else "Mark plate {ready + 1} ready?")
      if differing.is_empty() {
        if is_while_asked { make_edits(attempt.edits, originals, edit differing) }
        if differing.is_empty() { ready += 1 }
        press(process, "y", refusal_for(differing) else "Plate {ready} is ready")
      }

      // Her other work goes on, and is saved.
      press(process, "y[", "PA {5 * (index + 1)}.0°")
      _ = tasks.sleep(510ms)
      saved = json.decode_saved<Survey>(contents_of("survey.json"))
      expect saved.plates.size == ready and saved.pose.angle.units == 50 * (index + 1)
      expect read_file("out/plate-0{ready + 1}.csv") is none
    }
  })
}

test "PgDn and PgUp go ten lines, and stop at the ends of the list" with scenarios {
  var text = "name,ra,dec,priority\n"
  for n in 0..25 {
    text.add("t{n.zero_pad(2)},150,{(0.048 - 0.004 * F64(n)).to_fixed(3)},1\n")
  }

  with_catalog(text, no_stars, () => {
    process = start()
    (page_down, page_up, home) = ("\x1b[6~", "\x1b[5~", "\x1b[H")
    for (key, selected) in [
      ("", "t00"),
      (page_down, "t10"),
      (page_down, "t20"),
      (page_down, "t24"),
      (page_up, "t14"),
      (home, "t00"),
      (page_up, "t00"),
    ] {
      expect screen_after(process, key).contains("\n{selected} ")
    }
  })
}

test "Enter gives an edit first, then a pin, then the angle limit, and then the stars"
    with scenarios {
  with_catalog(lone_target, () => {
    process = start()
    press(process, " a90 5\rg151 0\r", "10:04:00.00")
    write_file("field.csv", lone_target.replace(",0,5", ",0,6"))
    press(process, "\r", catalog_has_changed)
    write_file("field.csv", lone_target)
    press(process, "\r", "can't be marked ready: move it to hold every pin, or unpin.")
    press(process, "u\r", "can't be marked ready: it's outside the angle limit.")
    press(process, "a\r\r", "can't be marked ready: it needs more alignment stars.")
  })
}

test "the plate starts on the middle source, and the keys , . and = stand in for [ ] and +"
    with scenarios {
  sources = "name,ra,dec,priority\nn,150,0.03,1\nm,150,0.01,1\ns,150,-0.03,9"
  with_catalog(sources, no_stars, () => {
    write_file("twin/instrument.json", no_stars)
    (process, twin) = (start(), start("field.csv twin"))
    expect screen(process).contains("10:00:00.00 +00:00:36.0  PA 0.0°")
    turned = screen_after(process, ",,.")
    expect turned.contains("PA 5.0°") and screen_after(twin, "[[]") == turned
    zoomed = screen_after(process, "=")
    expect zoomed != turned and screen_after(twin, "+") == zoomed
  })
}
