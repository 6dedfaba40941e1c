// Notices that she has edited the catalog or the instrument's settings during a run, so that no
// plate is marked ready with numbers that she has since corrected.
import io
import system

// A file as it was when it was read, to compare it with later.
pub type Snapshot { path: Path, pub readonly contents: List<u8>, is_from_pipe: Bool }

// What a file was found to mean, with the snapshot that it came from.
pub data Loaded<T> { value: T, snapshot: Snapshot }

// The two files that a plate is designed from.
pub data EditCheck { catalog: Snapshot, instrument: Snapshot }
pub type EditedFile = catalog | instrument

pub fn Snapshot.read(path: Path) -> Snapshot {
  is_from_pipe = kind_of(path) is some(kind) and kind is not :file
  Snapshot { path, contents: io.read(path), is_from_pipe }
}

pub fn EditCheck.first_edited(self) -> EditedFile? {
  if @catalog.has_changed() { return :catalog }
  if @instrument.has_changed() { return :instrument }
  none
}

// It compares the bytes, since an edit may keep the size and the time, and undoing one doesn't. A
// pipe is never opened again, as that would wait for a writer.
fn Snapshot.has_changed(self) -> Bool {
  if @is_from_pipe or kind_of(@path) is not some(:file) { return false }

  // A file that can't be read doesn't stop her, but one that's being rewritten does, and so does a
  // signal that cuts the comparison short.
  found = io.read(@path) catch e { return e.reason is :changed | :canceled }
  found != @contents
}

fn kind_of(path: Path) -> system.FileKind? {
  (io.stat(path) catch _ { none })?.kind
}
