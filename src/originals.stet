// The catalog and the instrument's settings as they were read at the start, to tell whether she has
// edited them since.
import io
import system

pub type Input = catalog | instrument

pub type Original { path: Path, pub readonly contents: List<u8>, is_from_pipe: Bool }

pub data Originals { catalog: Original, instrument: Original }

pub fn Original.read(path: Path) -> Original {
  is_from_pipe = kind_of(path) is some(kind) and kind is not :file
  Original { path, contents: io.read(path), is_from_pipe }
}

pub fn Originals.first_changed(self) -> Input? {
  if @catalog.has_changed() { return :catalog }
  if @instrument.has_changed() { return :instrument }
  none
}

// It compares the bytes, since an edit may keep the size and the time, and undoing one doesn't. A
// pipe is never opened again, as that would wait for a writer.
fn Original.has_changed(self) -> Bool {
  if @is_from_pipe or kind_of(@path) is not some(:file) { return false }

  // A file that can't be read doesn't stop her, but one that's being rewritten does, and so does a
  // signal that cuts the comparison short.
  found = io.read(@path) catch e { return e.reason is :changed | :canceled }
  found != @contents
}

fn kind_of(path: Path) -> system.FileKind? {
  (io.stat(path) catch _ { none })?.kind
}
