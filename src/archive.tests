import csv
import sim
import system { FakeDisk }
import ./angle_limit { AngleLimit }
import ./projection { Pose }
import ./samples { field, mark_ready, middle, toggle_pin, with_plates }

// Counts the saves that have ended, and outlives a crash.
port Progress {
  ended() -> Size
  end_one()
}

shared type Counter { count: Size = 0 }

Counter is Progress {
  fn ended(self) -> Size { @count }
  fn end_one(edit self) { @count += 1 }
}

with Progress = Counter {}, Fs, Disk, FileInfo, FileControl = FakeDisk.new()

fn opened() -> Archive {
  io.make_folders("out")
  Archive.open("out").0
}

// Whether each list in the folder is the whole list of that plate in the record.
fn lists_match_record() -> Bool {
  var plates = List<Plate>()
  if Fs.files.get("out/survey.json") is some(saved) {
    plates = (json.try_decode<Survey>(saved.utf8_lossy()) else return false).plates
  }

  [1, 2].all(number => {
    list = Fs.files.get("out/{cutting_list.file_name(number)}") else return true
    plates.get(number - 1) is some(plate) and list == cutting_list.text(plate).bytes
  })
}

// Two plates are made, and then both are reopened and another takes the first one's number.
fn history() -> List<Survey> {
  var other = Survey.new(middle.turned(-60))
  mark_ready(edit other)
  [with_plates(1), with_plates(2), other]
}

test "a survey is saved with its lists, and a reopened plate's list goes" {
  var folder = opened()
  for work in history() {
    expect not folder.holds(work)
    folder.save(work)
    expect folder.holds(work) and Archive.open("out").1 == work and lists_match_record()
    expect io.list_names("out").size == work.plates.size + 1
  }
}

test "the record reads back as it was, whatever the names hold" (
  name: Text,
  pose: Pose,
  limit: AngleLimit?,
) {
  var work = Survey.new(middle), text = "{field}\n"
  csv.add_exact_row(edit text, ["<{name}>", "150", "0.03", "1", "", "", ""], ',')
  toggle_pin(edit work, "<{name}>", text)
  mark_ready(edit work, text, Instrument { slit_width_arcsec: 0.7001, rows: 2001 })
  toggle_pin(edit work, name)
  work.move_to(pose)
  work.set_limit(limit)

  var folder = opened()
  folder.save(work)
  expect Archive.open("out").1 == work
  expect csv.rows(io.read_text("out/plate-01.csv"), ',')[1][0] == "<{name}>"
}

// These are from a release whose pins were only names, with the record's usual values left out.
const older_record = """
  \{"pose": \{"center": \{"ra": 150, "dec": 0.02}}, "pins": ["s1"], "plates": [\{
    "pose": \{"center": \{"ra": 150, "dec": 0.02}}, "device": \{"required_stars": 1}, "pins": ["b"],
    "slits": [
      \{"source": \{"name": "b", "position": \{"ra": 150, "dec": 0.01}, "priority": 1},
        "at": \{"x": 0, "y": -36}, "first_row": 817, "end_row": 871},
      \{"source": \{"name": "s1", "position": \{"ra": 150, "dec": 0.02}, "kind": "star"},
        "at": \{"x": 0, "y": 0}, "first_row": 1012, "end_row": 1036}]}]}
  """

const older_list = """
  name,kind,x_arcsec,y_arcsec,width_arcsec,length_arcsec,first_row,last_row,priority,pinned,ra,dec,plate_ra,plate_dec,plate_angle
  s1,star,0.0000,0.0000,4.0000,4.0000,1012,1035,0,no,150.0000000,0.0200000,150.0000000,0.0200000,0.0
  b,target,0.0000,-36.0000,1.0000,10.0000,817,870,1,yes,150.0000000,0.0100000,150.0000000,0.0200000,0.0
  """
  + "\n"

test "an older folder opens, and is saved again with its plates and lists unchanged" {
  io.make_folders("out")
  io.save("out/survey.json", older_record)
  io.save("out/plate-01.csv", older_list)
  work = Archive.open("out").1 else panic("it has a record")
  expect work.pin_names() == ["s1"] and work.plates.map(plate => plate.pins) == [["b"]]

  var folder = opened()
  folder.save(work)
  expect Archive.open("out").1 == work and lists_match_record()
  expect io.read_text("out/plate-01.csv") == older_list
}

test "a record from before there were angle limits has none, and its plates are unchanged" {
  pins_with_coordinates =
    `"stet_version": 2, "pins": [{"name": "s1", "position": {"ra": 150, "dec": 0.02}}]`
  io.make_folders("out")
  io.save(
    "out/survey.json",
    older_record.replace(`"pins": ["s1"]`, each(`"pins": ["s1"]`, pins_with_coordinates)),
  )
  work = Archive.open("out").1 else panic("it has a record")
  expect work.limit is none and work.pin_names() == ["s1"]
  expect work.plates.map(plate => cutting_list.text(plate)) == [older_list]
}

test "a list that's missing is written again, and one that's there is left alone" {
  var folder = opened()
  folder.save(with_plates(2))
  io.remove("out/plate-01.csv")
  io.save("out/plate-02.csv", "with her notes")
  folder = opened()
  folder.save(with_plates(2))
  expect io.read_text("out/plate-01.csv").contains("best")
  expect io.read_text("out/plate-02.csv") == "with her notes"
}

test "a plate that's made again in the same place, with other slits, gets a new list" {
  var folder = opened(), again = Survey.new(middle)
  toggle_pin(edit again, "rival")
  mark_ready(edit again)
  folder.save(with_plates(1))
  folder.save(again)
  expect lists_match_record() and io.read_text("out/plate-01.csv").contains("rival")
}

test "a list past the record's last plate is refused, so that it's never written over" {
  var folder = opened()
  folder.save(with_plates(1))
  name = each("plate-02.csv", "plate-100.csv")
  io.save("out/{name}", "someone's work")
  expect opened() fails Refusal.stray_list(stray) and stray == name
}

test "a folder with a list of no known plate, or a damaged record, is refused" {
  _ = opened()
  io.save("out/plate-01.csv", "someone's work")
  expect opened() fails Refusal.stray_list("plate-01.csv")
  io.save("out/survey.json", "[")
  expect opened() fails Refusal.damaged("survey.json", _)
}

test "a plate that's reopened while the folder is away loses its list once it's back" {
  var folder = opened()
  folder.save(with_plates(1))
  io.rename("out", "away")
  expect folder.save(with_plates(0)) fails io.Error { reason: :missing, .. }
  io.rename("away", "out")
  folder.save(with_plates(0))
  expect io.list_names("out") == ["survey.json"]
}

type Version = Int where 0 <= it <= 3
data Attempt { version: Version, is_away: Bool }
type Attempts = List<Attempt> where it.size <= 8

test "however the folder comes and goes, a save that succeeds leaves just its plates' lists" (
  attempts: Attempts,
) {
  versions = [with_plates(0)] + history()
  var folder = opened()
  for attempt in attempts {
    work = versions[attempt.version]
    if attempt.is_away {
      io.rename("out", "away")
      expect folder.save(work) fails io.Error { reason: :missing, .. }
      io.rename("away", "out")
    } else {
      folder.save(work)
      expect Archive.open("out").1 == work
      expect io.list_names("out").size == work.plates.size + 1
    }

    expect lists_match_record()
  }
}

test "whatever fails, every list is for a ready plate, and the next save mends the rest" {
  steps = history()
  var folder = opened()
  always(lists_match_record, () => {
    simulate(
      () => for work in steps {
        folder.save(work) catch _ {}
      }
    )
  })

  folder.save(steps[2])
  expect Archive.open("out").1 == steps[2] and lists_match_record()
  expect io.list_names("out").filter_map(name => cutting_list.number_of(name)) == [1]
}

test "after a crash or a power cut, the folder opens, and a save that ended isn't lost" {
  steps = history()
  always(lists_match_record, () => {
    simulate(() => sim.with_crashes(() => {
      var folder = opened() catch io.Error(_) { return }
      while Progress.ended() < steps.size {
        folder.save(steps[Progress.ended()]) catch _ { return }
        Progress.end_one()
      }
    }))

    Disk.restart(Sim.below(9))
  })

  _ = opened()
  ended = Progress.ended()
  found = Archive.open("out").1
  expect ended == 0 or steps[ended - 1..min(ended + 1, steps.size)].any(work => found == work)
}
