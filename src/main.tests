// Helpers that run the real main on a simulated machine, for the tests in scenarios/.
import json
import tasks
import extra/tui
import server/scenarios {
  HostProcess, becomes_true, main_host, read_file, remove_file, start_command, write_file,
}
import ./samples { demo, heading, lone_target, pair, spread, trio }

// Runs the scene on a machine that has this catalog as field.csv, and any settings in the folder
// out.
pub fn with_catalog(sources: [u8], settings: Str? = none, scene: fn()) {
  scenarios.run(main, autostart: false, files: [("field.csv", sources)], () => {
    if settings is some(text) { write_file("out/instrument.json", text) }
    scene()
  })
}

pub const no_stars = `{"required_stars": 0}`

pub fn sky_settings(extra_sky: Str, required_stars: Int = 0) -> Text {
  "\{\"required_stars\": {required_stars}, \"extra_sky_arcsec\": {extra_sky}}"
}

pub fn contents_of(name: Str) -> Text { read_file("out/{name}") else panic("{name} is there") }

// Starting and stopping.

pub fn start(arguments: Str = "field.csv out") -> HostProcess {
  process = start_command(arguments, has_terminal: true)
  press(process, "", "Targets")
  process
}

// Starts, and goes to 150, 0 at an angle of 0.
pub fn start_upright() -> HostProcess {
  process = start()
  press(process, "g150 0 0\r", upright)
  process
}

pub const upright = "10:00:00.00 +00:00:00.0  PA 0.0°"
pub const far_north = "10:00:00.00 +00:01:40.0  PA 0.0°"

pub fn quit(process: HostProcess) {
  process.type_text("q")
  expect process.wait_for_exit(2s) == 0
}

pub fn kill(process: HostProcess) {
  process.signal(:kill)
  _ = process.wait_for_exit(2s)
}

// A whole run, which starts, types the keys, and quits once the screen has shown all of `expected`.
pub fn visit(keys: Str, expected: [Str] = []) {
  process = start()
  process.type_text(keys)
  for text in expected { press(process, "", text) }
  quit(process)
}

// The keys and the screen.

pub fn screen(process: HostProcess) -> Text {
  var pane = tui.Pane.new(80, 24, 0)
  _ = pane.push(process.terminal_output().bytes)
  pane.frame(0).text()
}

// Types the keys, and waits for the screen to show the text.
pub fn press(process: HostProcess, keys: Str, expected: Str) {
  process.type_text(keys)
  expect becomes_true(2s, () => screen(process).contains(expected))
}

// Gives the keys time to show, so it suits those that should change nothing too.
pub fn screen_after(process: HostProcess, keys: Str) -> Text {
  process.type_text(keys)
  _ = tasks.sleep(10ms)
  screen(process)
}

// Goes down the list until the line below the panels is about this source.
pub fn select(process: HostProcess, name: Str) {
  for line in 0..200 {
    if screen_after(process, if line == 0 { "\x1b[H" } else { "j" }).contains("\n{name} ") {
      return
    }
  }

  panic("{name} isn't in the list")
}

pub fn pin(process: HostProcess, name: Str) {
  select(process, name)
  press(process, " ", "{name} is pinned")
}

// Each sentence starts with the name of the source that it's about.
pub fn expect_sentences(process: HostProcess, sentences: [Str]) {
  for sentence in sentences {
    select(process, sentence.cut(' ').0)
    expect screen(process).contains("\n{sentence}\n")
  }
}

test "a filter that blocks the central color rules out targets, and no star" with scenarios {
  sources = trio.replace("5,target,,", "5,target,700,750")
  with_catalog(sources, `{"filter_nm": {"blue": 690, "red": 800}}`, () => {
    visit("jj", ["1 target worth 5, and 3 of 3 stars", "c needs colors that the filter blocks."])
    visit("jjj", ["b needs colors that the filter blocks."])
    visit("\ry", ["Plate 1 is ready"])
    visit("jjjj", ["a (700-750 nm) is on plate 1."])
  })
}

test "g goes to the place that's typed, which is kept" with scenarios {
  with_catalog(demo, () => {
    there = "10:00:24.00 +02:12:00.0  PA 35.5°"
    visit(each("g150.1 2.2 35.5\r", "g10:00:24 +02:12:00 -324.5\r"), [there, "worth 142"])
    visit("\x1b[A", ["+02:12:20.0  PA 35.5°"])
    visit("g150.1 2.2\r", [there, "worth 142"])
  })
}

test "a bad place stays open, and nothing moves or quits" with scenarios {
  with_catalog(demo, () => {
    (line, why) = each(
      ("150.1", "A place takes"),
      ("150.1 91", "The declination must be"),
      ("150.1 2.2 35.55", "The angle must be"),
      ("q", "A place takes"),
    )
    process = start()
    earlier = screen(process)
    press(process, "g{line}\r", why)
    press(process, "\x1b", earlier)
  })
}

// Presses the keys and f, and waits for an offer that shows all of these.
fn expect_offer(process: HostProcess, keys: Str, expected: [Str]) {
  press(process, "{keys}f", "Move the plate?")
  for text in expected { expect screen(process).contains(text) }
}

// Answers the offer, and waits for the plate to be at this place with the question gone.
fn answer(process: HostProcess, key: Str, place: Str) {
  process.type_text(key)
  expect becomes_true(2s, () => not screen(process).contains("Move the plate?"))
  expect screen(process).lines()[0].contains(place)
}

test "a coarse search and then a medium one find the demo's best plate, which is kept"
    with scenarios {
  with_catalog(demo, () => {
    process = start()
    earlier = screen(process)
    expect_offer(process, "", ["PA 40.0°", "worth 170, and 3 of 3", "worth 93, and 3 of 3"])
    press(process, "n", earlier)

    expect_offer(process, "", [])
    answer(process, "y", "10:00:22.44 +02:11:42.6  PA 40.0°")
    expect screen(process).contains("worth 170")

    expect_offer(process, "s", [])
    answer(process, "y", "10:00:22.44 +02:11:42.6  PA 53.0°")
    _ = tasks.sleep(510ms)
    kill(process)
    visit("", ["10:00:22.44 +02:11:42.6  PA 53.0°", "worth 171"])
  })
}

test "a search keeps a pin, though a plate without it is worth more" with scenarios {
  with_catalog(demo, () => {
    process = start()
    select(process, "gal-013")
    expect_offer(process, " ", ["PA 40.0°  1 pin held"])
    answer(process, "y", "10:00:25.11 +02:12:02.6  PA 40.0°")
    expect screen(process).contains("worth 161") and screen(process).contains("is pinned on rows")
  })
}

test "an angle limit steers the search, outlasts its plate, and leaves a ready one alone"
    with scenarios {
  with_catalog(demo, () => {
    first = start()
    press(first, "a120 15\r", "outside the angle limit")
    press(first, "\r", "can't be marked ready")
    expect screen(first).contains("PA 0.0°")
    expect_offer(first, "", [])
    answer(first, "y", "10:00:25.11 +02:10:22.6  PA 285.0°")
    expect screen(first).contains("worth 160") and not screen(first).contains("outside")
    press(first, "\ry", "Plate 1 is ready")
    quit(first)

    list = contents_of("plate-01.csv")
    visit("", ["Plate 2 ", "Angle limit 120° ± 15°"])
    visit("a0 10\r", ["Angle limit 0° ± 10°"])
    expect contents_of("plate-01.csv") == list

    visit("by\ry", ["Plate 1 ", "PA 285.0°", "outside the angle limit"])
    expect read_file("out/plate-01.csv") is none
    visit("a\r\ry", ["Plate 1 is ready"])
    expect contents_of("plate-01.csv") == list
  })
}

// Expects an offer of this place, worth so much, and turns it down.
fn decline_offer(process: HostProcess, keys: Str, place: Str, value: Int) {
  expect_offer(process, keys, ["There: {place}", "worth {value},"])
  answer(process, "\x1b", upright)
}

test "a search turns the plate to part two targets, by the step and within the limit"
    with scenarios {
  with_catalog(heading + pair, no_stars, () => {
    process = start_upright()
    center = "10:00:00.00 +00:00:00.0"
    expect_offer(process, "", ["There: {center}  PA 10.0°", "worth 8,"])
    press(process, "yf", "Nothing better nearby.")
    decline_offer(process, "g150 0 0\rs", "{center}  PA 9.0°", 8)
    press(process, "sf", "Nothing better nearby.")
    decline_offer(process, "sa175 5\r", "{center}  PA 350.0°", 8)
    expect not screen(process).contains("outside")
    decline_offer(process, "a42.5 0\r", "{center}  PA 42.5°", 8)

    process.type_text("a\r")
    for name in ["a", "b"] { pin(process, name) }
    decline_offer(process, "", "{center}  PA 10.0°  2 pins held", 8)
  })
}

test "a search slides to a better target, unless that would cost a held pin" with scenarios {
  with_catalog(heading + spread, no_stars, () => {
    process = start_upright()
    expect screen(process).contains("worth 6,")
    decline_offer(process, "", far_north, 14)
    if each(false, true) { pin(process, "far") }
    pin(process, "low")
    press(process, "f", "Nothing better nearby.")
  })
}

test "a search says so if no place keeps the pins within the angle limit" with scenarios {
  with_catalog(heading + spread, no_stars, () => {
    process = start_upright()
    pin(process, "low")
    press(process, "a90 0\rsf", "No place nearby keeps your pins within the angle limit.")
    expect screen(process).contains(upright)
    decline_offer(process, "ss", "10:00:00.00 -00:01:20.0  PA 90.0°", 1)
  })
}

test "a search counts only the targets that are still to be observed" with scenarios {
  with_catalog(
    heading + spread,
    no_stars,
    () => decline_offer(start_upright(), "\ry", far_north, 9),
  )
}

test "a search gives up value for a required star" with scenarios {
  with_catalog(heading + spread.replace("0.08,9,", "0.08,,star"), `{"required_stars": 1}`, () => {
    process = start_upright()
    expect_offer(process, "", ["There: {far_north}", "worth 5, and 1 of 1", "worth 6, and 0 of 1"])
  })
}

test "q quits during a search, and the move before it is saved" with scenarios {
  with_catalog(demo, () => {
    visit("[f")
    visit("", ["PA 5.0°"])
  })
}

const guided_pair =
  "name,ra,dec,priority,kind,slit_arcsec\na,150,0,5,,\nb,150,0.025,3,,14\nguide,150,-0.025,,star,"

test "with the setting left out, or 0, no slit grows" with scenarios {
  settings = if each(false, true) { sky_settings("0", 1) } else { `{"required_stars": 1}` }
  with_catalog(guided_pair, settings, () => {
    process = start_upright()
    expect_sentences(process, [
      "a has rows 997-1050.",
      "b has rows 1437-1510.",
      "guide has rows 562-585.",
    ])
    expect screen(process).contains("worth 8,")
  })
}

test "slits get their extra sky, and a ready plate keeps it until it's reopened" with scenarios {
  with_catalog(guided_pair, sky_settings("5", 1), () => {
    first = start_upright()
    (b, guide) = (`b has rows 1412-1535, and is 24" long.`, "guide has rows 562-585.")
    expect_sentences(first, [`a has rows 972-1075, and is 20" long.`, b, guide])
    expect screen(first).contains("worth 8,")
    pin(first, "a")
    expect_sentences(first, [`a is pinned on rows 972-1075, and is 20" long.`, b, guide])
    expect screen(first).contains("worth 8,")
    press(first, "\ry", "Plate 1 is ready")
    quit(first)

    list = contents_of("plate-01.csv")
    pose = "150.0000000,0.0000000,0.0"
    expect list.lines() == [
      "name,kind,x_arcsec,y_arcsec,width_arcsec,length_arcsec,first_row,last_row,priority,pinned,ra,dec,plate_ra,plate_dec,plate_angle",
      "b,target,0.0000,90.0000,1.0000,24.0000,1412,1535,3,no,150.0000000,0.0250000,{pose}",
      "a,target,0.0000,0.0000,1.0000,20.0000,972,1075,5,yes,150.0000000,0.0000000,{pose}",
      "guide,star,0.0000,-90.0000,4.0000,4.0000,562,585,0,no,150.0000000,-0.0250000,{pose}",
    ]

    if each(false, true) { remove_file("out/plate-01.csv") }
    write_file("out/instrument.json", sky_settings("2.5", 1))
    second = start_upright()
    expect becomes_true(2s, () => read_file("out/plate-01.csv") == list)
    expect screen(second).contains("0 to observe") and not screen(second).contains("doesn't match")
    press(second, "by", "worth 8,")
    expect_sentences(second, [
      `a is pinned on rows 984-1063, and is 15" long.`,
      `b has rows 1424-1523, and is 19" long.`,
    ])
  })
}

test "a slit near the plate's edge takes as much extra sky as fits" with scenarios {
  with_catalog(heading + "edge,150,0.0534,4,\nout,150,-0.0545,9,", sky_settings("5"), () => {
    process = start_upright()
    expect_sentences(process, [
      `edge has rows 1944-2025, and is 15.4" long.`,
      "out is off the plate.",
    ])
    expect screen(process).contains("worth 4,")
    press(process, "\x1b[A", "+00:00:20.0")
    expect_sentences(process, [`edge has rows 1833-1937, and is 20" long.`])
  })
}

test "a search offers the same place with extra sky as without" with scenarios {
  (setting, a, far) = each(
    ("10", `a has rows 446-600, and is 30" long.`, `far has rows 1905-2025, and is 23.2" long.`),
    ("0", "a has rows 496-550.", "far has rows 1938-1992."),
  )
  with_catalog(heading + "a,150,0,5,\nfar,150,0.0801,9,", sky_settings(setting), () => {
    process = start_upright()
    expect_offer(process, "", ["There: {far_north}", "worth 14,"])
    answer(process, "y", far_north)
    expect_sentences(process, [a, far])
  })
}

const catalog_has_changed = "The catalog has changed. Quit and start again."
const instrument_has_changed = "The instrument has changed. Quit and start again."

test "a plate isn't marked ready with a slit width that she has since corrected" with scenarios {
  with_catalog(lone_target, no_stars, () => {
    process = start()
    write_file("out/instrument.json", `{"required_stars": 0, "slit_width_arcsec": 0.7}`)
    press(process, "\r", instrument_has_changed)
    press(process, "y ", "a is pinned")
    quit(process)
    expect read_file("out/plate-01.csv") is none

    visit("\ry")
    expect contents_of("plate-01.csv")
      .contains("\na,target,0.0000,0.0000,0.7000,10.0000,997,1050,5,yes,")
  })
}

test "y is refused if the catalog was edited meanwhile, until that's undone or the file is gone"
    with scenarios {
  with_catalog(lone_target, no_stars, () => {
    process = start()
    press(process, "\r", "Mark plate 1 ready?")
    write_file("field.csv", lone_target.replace("a,150,", "a,150.001,"))
    press(process, "y", catalog_has_changed)
    expect read_file("out/plate-01.csv") is none

    if each(false, true) { write_file("field.csv", lone_target) } else { remove_file("field.csv") }
    press(process, "\ry", "Plate 1 is ready")
    expect contents_of("plate-01.csv").contains("\na,target,")
  })
}

table Edited | path: Str             | refusal: Str {
  catalog    | "field.csv"           | catalog_has_changed
  instrument | "out/instrument.json" | instrument_has_changed
}

// Each starts from the file as it was, and needn't leave it valid, or mean anything new.
type Damage = set_byte(at: u8, to: u8) | append(List<u8>) | cut_at(u8) | undo | remove | deny

fn Damage.applied_to(self, original: [u8]) -> List<u8> {
  var contents = copy original
  match self {
    :set_byte(at, to) => contents[at % original.size] = to
    :append(more) => contents.extend(more)
    :cut_at(at) => contents.truncate(at)
    :remove | :deny => contents.clear()
    :undo => {}
  }

  contents
}

data Attempt { edits: Edits, is_while_asked: Bool }
type Edits = List<(Edited, Damage)> where 1 <= it.size <= 3
type Attempts = List<Attempt> where 1 <= it.size <= 4

// Makes the edits, and keeps `differing` as the files that can be read and aren't as they were.
fn make_edits(edits: Edits, originals: [Text], edit differing: Set<Edited>) {
  for (file, damage) in edits {
    original = originals[Int(file)].bytes
    contents = damage.applied_to(original)
    main_host().edit_disk(disk => disk.denied.retain(path => path != file.path))
    write_file(file.path, contents)
    if damage is :remove { remove_file(file.path) }
    if damage is :deny { main_host().edit_disk(disk => disk.denied.push(file.path)) }

    _ = differing.swap_remove(file)
    if contents != original and damage is not :remove | :deny { differing.add(file) }
  }
}

fn refusal_for(differing: Set<Edited>) -> Str? {
  Edited.all.first_where(file => differing.has(file))?.refusal
}

test "however the files are edited, a plate is marked ready just when neither differs" (
  attempts: Attempts,
) with scenarios {
  set_time_limit(120s)
  originals: List<Text> = [lone_target + "b,150,0,4\nc,150,0,3\nd,150,0,2\n", no_stars]
  with_catalog(originals[0], originals[1], () => {
    process = start()
    var differing = Set<Edited>(), ready = 0
    for index, attempt in attempts {
      is_while_asked = attempt.is_while_asked and differing.is_empty()
      if not is_while_asked { make_edits(attempt.edits, originals, edit differing) }
      press(process, "\r", refusal_for(differing) else "Mark plate {ready + 1} ready?")
      if differing.is_empty() {
        if is_while_asked { make_edits(attempt.edits, originals, edit differing) }
        if differing.is_empty() { ready += 1 }
        press(process, "y", refusal_for(differing) else "Plate {ready} is ready")
      }

      // Her other work goes on, and is saved.
      press(process, "y[", "PA {5 * (index + 1)}.0°")
      _ = tasks.sleep(510ms)
      saved = json.decode_saved<Survey>(contents_of("survey.json"))
      expect saved.plates.size == ready and saved.pose.angle.units == 50 * (index + 1)
      expect read_file("out/plate-0{ready + 1}.csv") is none
    }
  })
}

test "PgDn and PgUp go ten lines, and stop at the ends of the list" with scenarios {
  var text = "name,ra,dec,priority\n"
  for n in 0..25 {
    text.add("t{n.zero_pad(2)},150,{(0.048 - 0.004 * F64(n)).to_fixed(3)},1\n")
  }

  with_catalog(text, no_stars, () => {
    process = start()
    (page_down, page_up, home) = ("\x1b[6~", "\x1b[5~", "\x1b[H")
    for (key, selected) in [
      ("", "t00"),
      (page_down, "t10"),
      (page_down, "t20"),
      (page_down, "t24"),
      (page_up, "t14"),
      (home, "t00"),
      (page_up, "t00"),
    ] {
      expect screen_after(process, key).contains("\n{selected} ")
    }
  })
}

test "Enter gives an edit first, then a pin, then the angle limit, and then the stars"
    with scenarios {
  with_catalog(lone_target, () => {
    process = start()
    press(process, " a90 5\rg151 0\r", "10:04:00.00")
    write_file("field.csv", lone_target.replace(",0,5", ",0,6"))
    press(process, "\r", catalog_has_changed)
    write_file("field.csv", lone_target)
    press(process, "\r", "can't be marked ready: move it to hold every pin, or unpin.")
    press(process, "u\r", "can't be marked ready: it's outside the angle limit.")
    press(process, "a\r\r", "can't be marked ready: it needs more alignment stars.")
  })
}

test "the plate starts on the middle source, and the keys , . and = stand in for [ ] and +"
    with scenarios {
  sources = "name,ra,dec,priority\nn,150,0.03,1\nm,150,0.01,1\ns,150,-0.03,9"
  with_catalog(sources, no_stars, () => {
    write_file("twin/instrument.json", no_stars)
    (process, twin) = (start(), start("field.csv twin"))
    expect screen(process).contains("10:00:00.00 +00:00:36.0  PA 0.0°")
    turned = screen_after(process, ",,.")
    expect turned.contains("PA 5.0°") and screen_after(twin, "[[]") == turned
    zoomed = screen_after(process, "=")
    expect zoomed != turned and screen_after(twin, "+") == zoomed
  })
}
