// Marking a plate ready after the catalog or the settings were edited during the run.
import json
import tasks
import server/scenarios { main_host, read_file, remove_file, write_file }
import ../main { contents_of, no_stars, press, quit, start, visit, with_catalog }
import ../samples { lone_target }
import ../survey { Survey }

const catalog_has_changed = "The catalog has changed. Quit and start again."
const instrument_has_changed = "The instrument has changed. Quit and start again."

test "a plate isn't marked ready with a slit width that she has since corrected" with scenarios {
  with_catalog(lone_target, no_stars, () => {
    process = start()
    write_file("out/instrument.json", `{"required_stars": 0, "slit_width_arcsec": 0.7}`)
    press(process, "\r", instrument_has_changed)
    press(process, "y ", "a is pinned")
    quit(process)
    expect read_file("out/plate-01.csv") is none

    visit("\ry")
    expect contents_of("plate-01.csv")
      .contains("\na,target,0.0000,0.0000,0.7000,10.0000,997,1050,5,yes,")
  })
}

test "y is refused if the catalog was edited meanwhile, until that's undone or the file is gone"
    with scenarios {
  with_catalog(lone_target, no_stars, () => {
    process = start()
    press(process, "\r", "Mark plate 1 ready?")
    write_file("field.csv", lone_target.replace("a,150,", "a,150.001,"))
    press(process, "y", catalog_has_changed)
    expect read_file("out/plate-01.csv") is none

    if each(false, true) { write_file("field.csv", lone_target) } else { remove_file("field.csv") }
    press(process, "\ry", "Plate 1 is ready")
    expect contents_of("plate-01.csv").contains("\na,target,")
  })
}

test "Enter gives an edit first, then a pin, then the angle limit, and then the stars"
    with scenarios {
  with_catalog(lone_target, () => {
    process = start()
    press(process, " a90 5\rg151 0\r", "10:04:00.00")
    write_file("field.csv", lone_target.replace(",0,5", ",0,6"))
    press(process, "\r", catalog_has_changed)
    write_file("field.csv", lone_target)
    press(process, "\r", "can't be marked ready: move it to hold every pin, or unpin.")
    press(process, "u\r", "can't be marked ready: it's outside the angle limit.")
    press(process, "a\r\r", "can't be marked ready: it needs more alignment stars.")
  })
}

// Any edits, at any time.

table Edited | path: Str             | refusal: Str {
  catalog    | "field.csv"           | catalog_has_changed
  instrument | "out/instrument.json" | instrument_has_changed
}

// Each starts from the file as it was, and needn't leave it valid, or mean anything new.
type Damage = set_byte(at: u8, to: u8) | append(List<u8>) | cut_at(u8) | undo | remove | deny

fn Damage.applied_to(self, original: [u8]) -> List<u8> {
  var contents = copy original
  match self {
    :set_byte(at, to) => contents[at % original.size] = to
    :append(more) => contents.extend(more)
    :cut_at(at) => contents.truncate(at)
    :remove | :deny => contents.clear()
    :undo => {}
  }

  contents
}

data Attempt { edits: Edits, is_while_asked: Bool }
type Edits = List<(Edited, Damage)> where 1 <= it.size <= 3
type Attempts = List<Attempt> where 1 <= it.size <= 4

// Makes the edits, and keeps `differing` as the files that can be read and aren't as they were.
fn make_edits(edits: Edits, originals: [Text], edit differing: Set<Edited>) {
  for (file, damage) in edits {
    original = originals[Int(file)].bytes
    contents = damage.applied_to(original)
    main_host().edit_disk(disk => disk.denied.retain(path => path != file.path))
    write_file(file.path, contents)
    if damage is :remove { remove_file(file.path) }
    if damage is :deny { main_host().edit_disk(disk => disk.denied.push(file.path)) }

    _ = differing.swap_remove(file)
    if contents != original and damage is not :remove | :deny { differing.add(file) }
  }
}

fn refusal_for(differing: Set<Edited>) -> Str? {
  Edited.all.first_where(file => differing.has(file))?.refusal
}

test "however the files are edited, a plate is marked ready just when neither differs" (
  attempts: Attempts,
) with scenarios {
  set_time_limit(120s)
  originals: List<Text> = [lone_target + "b,150,0,4\nc,150,0,3\nd,150,0,2\n", no_stars]
  with_catalog(originals[0], originals[1], () => {
    process = start()
    var differing = Set<Edited>(), ready = 0
    for index, attempt in attempts {
      is_while_asked = attempt.is_while_asked and differing.is_empty()
      if not is_while_asked { make_edits(attempt.edits, originals, edit differing) }
      press(process, "\r", refusal_for(differing) else "Mark plate {ready + 1} ready?")
      if differing.is_empty() {
        if is_while_asked { make_edits(attempt.edits, originals, edit differing) }
        if differing.is_empty() { ready += 1 }
        press(process, "y", refusal_for(differing) else "Plate {ready} is ready")
      }

      // Her other work goes on, and is saved.
      press(process, "y[", "PA {5 * (index + 1)}.0°")
      _ = tasks.sleep(510ms)
      saved = json.decode_saved<Survey>(contents_of("survey.json"))
      expect saved.plates.size == ready and saved.pose.angle.units == 50 * (index + 1)
      expect read_file("out/plate-0{ready + 1}.csv") is none
    }
  })
}
