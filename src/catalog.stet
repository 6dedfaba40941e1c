// The observer's list of targets and alignment stars, read from CSV.
import csv
import unicode
import ./projection { Direction }
import ./sky { Position }
import ./units { Arcseconds, Band, Length, Nanometers, Wavelength }

pub type Priority = Int where 0 <= it <= 1_000_000_000
pub type Kind = target | star

// Something on the sky that a slit can be cut for.
pub data Source {
  name: Text,
  position: Position,
  kind: Kind = :target,
  priority: Priority = 0,
  colors: Band? = none,         // what has to land on the detector
  slit_length: Length? = none,  // in place of the instrument's usual one
}

pub type Catalog {
  pub readonly sources: List<Source>,
  pub readonly directions: List<Direction>,  // of each source, so that a move needs no trigonometry
  pub readonly by_priority: List<Size>,      // each source's index, the most valuable first
  pub readonly target_count: Size,
  index_by_name: Map<Text, Size>,
}
  claim @sources.size > 0 and @directions.size == @sources.size
  claim every name, index in @index_by_name {
    index < @sources.size and @sources[index].name == name
  }

  // So no two sources have the same name.
  claim every index, source in @sources { @index_by_name.get(source.name) == index }
  claim every index, source in @sources {
    identical(@directions[index], Direction.toward(source.position))
  }

pub data CatalogError { message: Text }

const column_names = ["name", "ra", "dec", "priority", "kind", "blue_nm", "red_nm", "slit_arcsec"]
const byte_order_mark = "\u{feff}"

pub fn Catalog.parse(contents: [u8]) -> Catalog {
  text = without_skipped_lines(contents).into_text()
    else fail CatalogError { message: "it isn't UTF-8 text" }
  var sources = List<Source>(), index_by_name = Map<Text, Size>()
  {
    var reader = csv.named_reader(text, ',')
    reader.rename_columns(name => name.trim().lower_ascii())
    check_columns(reader.names)
    while reader.next() {
      if reader.row.all(cell => cell.is_blank()) { continue }
      check_unnamed_cells(reader)
      source = read_source(reader)
      if index_by_name.has(source.name) { fail mistake(reader, "{source.name} is listed twice") }
      index_by_name[source.name] = sources.size
      sources.push(source)
    }
  } catch csv.ParseError(e) {
    fail CatalogError { message: "{e}" }
  }

  if sources.is_empty() { fail CatalogError { message: "it lists no targets" } }
  Catalog.of(sources, index_by_name)
}

// Returns the sources within so many arcseconds of a place. The first is kept wherever it is, since
// a catalog is never empty.
//
// They're put in strips across the sky, so that those behind a plate come in long runs. Finding
// them is then three times as quick, because the processor seldom guesses wrong.
pub fn Catalog.near(self, center: Position, arcseconds: F64) -> Catalog {
  middle = Direction.toward(center)
  var kept = List<Size>()
  for index, direction in @directions {
    invariant every each in kept { each < index and kept.count(other => other == each) == 1 }

    if index == 0 or direction.distance_to(middle) <= arcseconds { kept.push(index) }
  }

  kept.sort_by(index => place_in_strips(@sources[index].position))
  prove every each in kept {
    each < @sources.size and kept.count(other => other == each) == 1
  }

  prove every i in 0..kept.size {
    every j in 0..i { kept[i] != kept[j] }
  }

  var sources = List<Source>(), index_by_name = Map<Text, Size>()
  for done, index in kept {
    invariant every later in done..kept.size { not index_by_name.has(@sources[kept[later]].name) }

    index_by_name[@sources[index].name] = sources.size
    sources.push(@sources[index])
  }

  Catalog.of(sources, index_by_name)
}

// A strip is a hundredth of a degree high.
fn place_in_strips(at: Position) -> (Int, Int) { (at.dec.units / 100_000, at.ra.units) }

fn Catalog.of(take sources: List<Source>, take index_by_name: Map<Text, Size>) -> Catalog {
  proved require sources.size > 0
  proved require every name, index in index_by_name {
    index < sources.size and sources[index].name == name
  }

  proved require every index, source in sources { index_by_name.get(source.name) == index }

  directions = sources.map(source => Direction.toward(source.position))
  by_priority =
    List.filled_by(sources.size, index => Size(index)).sorted_by(index => -sources[index].priority)
  target_count = sources.count(source => source.kind is :target)
  Catalog { sources, directions, by_priority, target_count, index_by_name }
}

pub fn Catalog.find(self, name: Str) -> Size? {
  claim if result is some(index) { index < @sources.size and @sources[index].name == name }
  claim every index, source in @sources {
    if source.name == name { result == index }
  }

  @index_by_name.get(name)
}

pub fn Catalog.position_of(self, name: Str) -> Position? {
  claim every source in @sources {
    if source.name == name { result == source.position }
  }

  @sources[try @find(name)].position
}

pub fn Catalog.most_central(self) -> read Source {
  @sources[projection.find_most_central(@directions) else panic("it has a source")]
}

// Leaves each comment or blank line empty, so that the others keep their numbers. csv's own option
// for comments would also skip a heading that starts with #.
fn without_skipped_lines(contents: [u8]) -> List<u8> {
  var kept = List<u8>(), has_heading = false, is_in_quotes = false
  for line in (contents.strip_prefix(byte_order_mark) else contents).split('\n') {
    is_comment = has_heading and line.starts_with("#")
    is_blank = is_spaces_and_tabs(line)
    if is_in_quotes or not (is_comment or is_blank) {
      kept.extend(line)
      has_heading = true
      if line.count(byte => byte == '"') % 2 == 1 { is_in_quotes = not is_in_quotes }
    }

    kept.push('\n')
  }

  _ = kept.pop()  // The last line had no line break.
  kept
}

fn is_spaces_and_tabs(line: [u8]) -> Bool {
  (line.strip_suffix("\r") else line).all(byte => byte is ' ' | '\t')
}

// An unknown column is refused, since a misspelled blue_nm would otherwise lift a requirement
// without a word.
fn check_columns(names: [Text]) {
  for needed in column_names[..4] {
    if not names.any(name => name == needed) {
      fail CatalogError { message: "the first line has no column called {needed}" }
    }
  }

  for name in names {
    if not (name.is_empty() or name.starts_with("#") or column_names.any(known => known == name)) {
      fail CatalogError { message: "{name} isn't a known column. To skip it, call it #{name}" }
    }
  }
}

// A spreadsheet may leave empty columns with no name, but a value in one mustn't be skipped either.
fn check_unnamed_cells(reader: csv.Reader) {
  for index, name in reader.names {
    if name.is_empty() and not reader.row[index].is_blank() {
      fail mistake(reader, "column {index + 1} has a value but no name. To skip it, call it #")
    }
  }
}

fn read_source(reader: csv.Reader) -> Source {
  name = cell(reader, "name")
  if name.is_empty() { fail mistake(reader, "the name is blank") }
  ra = sky.parse_ra(cell(reader, "ra"))
    else fail mistake(reader, "ra must be 0 to 360 degrees, or hours as in 10:00:28.6")
  dec = sky.parse_dec(cell(reader, "dec"))
    else fail mistake(reader, "dec must be -90 to 90 degrees, as in -2.2 or -02:12:00")
  position = Position { ra, dec }

  kind_name = cell(reader, "kind").lower_ascii()
  if kind_name == "star" { return Source { name, position, kind: :star } }
  if kind_name != "target" and kind_name != "" {
    fail mistake(reader, "kind must be target or star")
  }

  priority = parse_priority(cell(reader, "priority"))
    else fail mistake(reader, "priority must be a whole number from 0 to a billion")
  Source { name, position, priority, colors: read_colors(reader), slit_length: read_length(reader) }
}

fn read_colors(reader: csv.Reader) -> Band? {
  if cell(reader, "blue_nm").is_empty() and cell(reader, "red_nm").is_empty() { return none }
  blue = read_wavelength(reader, "blue_nm")
  red = read_wavelength(reader, "red_nm")
  if blue > red { fail mistake(reader, "blue_nm is above red_nm") }
  Band { blue, red }
}

fn read_wavelength(reader: csv.Reader, column: Str) -> Wavelength {
  if Nanometers.read(cell(reader, column)) is some(number)
      and Wavelength.of(number) is some(valid) {
    return valid
  }

  fail mistake(reader, "{column} must be above 0 and at most 100000, with up to 4 places")
}

fn read_length(reader: csv.Reader) -> Length? {
  text = cell(reader, "slit_arcsec")
  if text.is_empty() { return none }
  if Arcseconds.read(text) is some(number) and Length.of(number) is some(valid) { return valid }
  fail mistake(reader, "slit_arcsec must be above 0 and at most 36000, with up to 4 places")
}

fn parse_priority(text: Str) -> Priority? { Priority.of(try text.to_int()) }

// A column that's left out reads as blank.
fn cell(reader: csv.Reader, column: Str) -> Str { unicode.trim(reader.get(column) else "") }

fn mistake(reader: csv.Reader, what: Str) -> CatalogError {
  CatalogError { message: "line {reader.line}: {what}" }
}
