// A survey's folder. survey.json is the record, and each ready plate's cutting list is made from
// it.
//
// A list is written after its plate is in the record, and removed before its plate is taken out. So
// whenever the program stops, every list is for a ready plate, and the next run writes any that
// are missing. That says nothing of files that someone else changed or put back, so the lists are
// compared with the record when the folder is opened.
import io
import json
import ./cutting_list
import ./edit_check { Loaded, Snapshot }
import ./instrument { Instrument }
import ./survey { Plate, Survey }

// Only one Archive may use a folder at a time. See `lock`.
pub type Archive {
  folder: Path,

  // An entry for each list that may be in the folder, with its plate if it's known to be there.
  lists: List<Plate?>,
  saved: Survey? = none,  // none unless the record and all its lists are known to be there

  // The numbers of the lists that weren't their plates' when the folder was opened, lowest first.
  // They're left alone, since she may have edited them.
  pub readonly mismatched: List<Int>,
}

pub type Refusal = in_use | damaged(file: Text, problem: json.Error) | stray_list(Text)

// Makes the folder if it's missing, and keeps other runs out of it until the result is dropped.
pub fn lock(folder: Path) -> io.Lock {
  io.make_folders(folder)
  io.lock("{folder}/", 0s) catch io.Error { reason: :busy, .. } { fail Refusal.in_use }
}

// Returns the survey too, unless the folder has none yet.
pub fn Archive.open(folder: Path) -> (Archive, Survey?) {
  found = read_record(folder)
  plates: [Plate] = if found is some(work) { work.plates } else { [] }
  var lists = List<Plate?>.filled(plates.size, none), mismatched = List<Int>()
  for name in io.list_names(folder) {
    number = cutting_list.number_of(name) else continue

    // It may be all that's left of a plate that was cut, so it mustn't be written over.
    if number > plates.size { fail Refusal.stray_list(name) }
    lists[number - 1] = plates[number - 1]
    if not list_matches(folder, number, plates[number - 1]) { mismatched.push(number) }
  }

  (Archive { folder, lists, mismatched: mismatched.sorted() }, found)
}

// The instrument is kept with the survey, so that a later run can't forget to name it. If its file
// is missing, it's the last ready plate's, or with none, the usual one for the observer to edit.
pub fn Archive.load_instrument(self, work: Survey?) -> Loaded<Instrument> {
  path: Path = "{@folder}/instrument.json"
  if not io.exists(path) {
    device = work?.plates.last()?.device else Instrument {}
    io.save_new(path, json.pretty(json.encode(device)) + "\n")
  }

  snapshot = Snapshot.read(path)
  device = json.decode_strict<Instrument>(snapshot.contents) catch e {
    fail Refusal.damaged("instrument.json", e)
  }

  Loaded { value: device, snapshot }
}

pub fn Archive.holds(self, work: Survey) -> Bool { @saved is some(saved) and saved == work }

pub fn Archive.has_other_pins(self, work: Survey) -> Bool {
  @saved is some(saved) and saved.pins != work.pins
}

// After a failure, call it again, with the same survey or a later one.
pub fn Archive.save(edit self, work: Survey) {
  claim before write_list(_, _, _) { write_record(_, work) returned _ }
  claim before remove_list(_, _) { write_record never called }
  claim before write_list(_, number, plate) { work.plates.get(number - 1) == plate }
  claim if succeeds { write_record(_, work) returned _ and @holds(work) }
  claim if fails { @saved is none }
  claim never uses files except [write_record, write_list, remove_list]

  @saved = none
  for index in reverse 0..@lists.size {
    if index < work.plates.size and @lists[index] == work.plates[index] { continue }
    @lists[index] = none
    remove_list(@folder, index + 1)
    @mismatched.retain(number => number != index + 1)
  }

  // A removal also succeeds if the whole folder is away, so it counts only once the record is
  // written.
  write_record(@folder, work)
  @lists.truncate(work.plates.size)
  for index, plate in work.plates {
    if index == @lists.size { @lists.push(none) }
    if @lists[index] is none {
      write_list(@folder, index + 1, plate)
      @lists[index] = plate
    }
  }

  @saved = work
}

pub fn record_text(work: Survey) -> Text { json.pretty(json.encode(work)) + "\n" }

fn read_record(folder: Path) -> Survey? {
  saved = io.read("{folder}/survey.json") catch io.Error { reason: :missing, .. } { return none }
  json.decode_saved<Survey>(saved) catch e { fail Refusal.damaged("survey.json", e) }
}

// A list that can't be read can't be vouched for, but that's no reason to keep her from working.
fn list_matches(folder: Path, number: Int, plate: Plate) -> Bool {
  found = io.read("{folder}/{cutting_list.file_name(number)}") catch _ { return false }
  found == cutting_list.text(plate).bytes
}

fn write_record(folder: Path, work: Survey) { io.save("{folder}/survey.json", record_text(work)) }

fn write_list(folder: Path, number: Int, plate: Plate) {
  io.save("{folder}/{cutting_list.file_name(number)}", cutting_list.text(plate))
}

fn remove_list(folder: Path, number: Int) { io.remove("{folder}/{cutting_list.file_name(number)}") }
