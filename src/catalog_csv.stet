// Reads a catalog from a CSV file, or says what's wrong with the file.
import csv
import unicode
import ./catalog { Catalog, Priority, Source }
import ./sky { Position }
import ./units { Arcseconds, Band, Length, Nanometers, Wavelength }

pub data CatalogError { message: Text }

const column_names = ["name", "ra", "dec", "priority", "kind", "blue_nm", "red_nm", "slit_arcsec"]
const byte_order_mark = "\u{feff}"

pub fn parse(contents: [u8]) -> Catalog {
  text = without_skipped_lines(contents).into_text()
    else fail CatalogError { message: "it isn't UTF-8 text" }
  var sources = List<Source>(), index_by_name = Map<Text, Size>()
  {
    var reader = csv.named_reader(text, ',')
    reader.rename_columns(name => name.trim().lower_ascii())
    check_columns(reader.names)
    while reader.next() {
      if reader.row.all(cell => cell.is_blank()) { continue }
      check_unnamed_cells(reader)
      source = read_source(reader)
      if index_by_name.has(source.name) { fail mistake(reader, "{source.name} is listed twice") }
      index_by_name[source.name] = sources.size
      sources.push(source)
    }
  } catch csv.ParseError(e) {
    fail CatalogError { message: "{e}" }
  }

  if sources.is_empty() { fail CatalogError { message: "it lists no targets" } }
  Catalog.of(sources, index_by_name)
}

// Leaves each comment or blank line empty, so that the others keep their numbers. csv's own option
// for comments would also skip a heading that starts with #.
fn without_skipped_lines(contents: [u8]) -> List<u8> {
  var kept = List<u8>(), has_heading = false, is_in_quotes = false
  for line in (contents.strip_prefix(byte_order_mark) else contents).split('\n') {
    is_comment = has_heading and line.starts_with("#")
    is_blank = is_spaces_and_tabs(line)
    if is_in_quotes or not (is_comment or is_blank) {
      kept.extend(line)
      has_heading = true
      if line.count(byte => byte == '"') % 2 == 1 { is_in_quotes = not is_in_quotes }
    }

    kept.push('\n')
  }

  _ = kept.pop()  // The last line had no line break.
  kept
}

fn is_spaces_and_tabs(line: [u8]) -> Bool {
  (line.strip_suffix("\r") else line).all(byte => byte is ' ' | '\t')
}

// An unknown column is refused, since a misspelled blue_nm would otherwise lift a requirement
// without a word.
fn check_columns(names: [Text]) {
  for needed in column_names[..4] {
    if not names.any(name => name == needed) {
      fail CatalogError { message: "the first line has no column called {needed}" }
    }
  }

  for name in names {
    if not (name.is_empty() or name.starts_with("#") or column_names.any(known => known == name)) {
      fail CatalogError { message: "{name} isn't a known column. To skip it, call it #{name}" }
    }
  }
}

// A spreadsheet may leave empty columns with no name, but a value in one mustn't be skipped either.
fn check_unnamed_cells(reader: csv.Reader) {
  for index, name in reader.names {
    if name.is_empty() and not reader.row[index].is_blank() {
      fail mistake(reader, "column {index + 1} has a value but no name. To skip it, call it #")
    }
  }
}

fn read_source(reader: csv.Reader) -> Source {
  name = cell(reader, "name")
  if name.is_empty() { fail mistake(reader, "the name is blank") }
  ra = sky.parse_ra(cell(reader, "ra"))
    else fail mistake(reader, "ra must be 0 to 360 degrees, or hours as in 10:00:28.6")
  dec = sky.parse_dec(cell(reader, "dec"))
    else fail mistake(reader, "dec must be -90 to 90 degrees, as in -2.2 or -02:12:00")
  position = Position { ra, dec }

  kind_name = cell(reader, "kind").lower_ascii()
  if kind_name == "star" { return Source { name, position, kind: :star } }
  if kind_name != "target" and kind_name != "" {
    fail mistake(reader, "kind must be target or star")
  }

  priority = parse_priority(cell(reader, "priority"))
    else fail mistake(reader, "priority must be a whole number from 0 to a billion")
  Source { name, position, priority, colors: read_colors(reader), slit_length: read_length(reader) }
}

fn read_colors(reader: csv.Reader) -> Band? {
  if cell(reader, "blue_nm").is_empty() and cell(reader, "red_nm").is_empty() { return none }
  blue = read_wavelength(reader, "blue_nm")
  red = read_wavelength(reader, "red_nm")
  if blue > red { fail mistake(reader, "blue_nm is above red_nm") }
  Band { blue, red }
}

fn read_wavelength(reader: csv.Reader, column: Str) -> Wavelength {
  if Nanometers.read(cell(reader, column)) is some(number)
      and Wavelength.of(number) is some(valid) {
    return valid
  }

  fail mistake(reader, "{column} must be above 0 and at most 100000, with up to 4 places")
}

fn read_length(reader: csv.Reader) -> Length? {
  text = cell(reader, "slit_arcsec")
  if text.is_empty() { return none }
  if Arcseconds.read(text) is some(number) and Length.of(number) is some(valid) { return valid }
  fail mistake(reader, "slit_arcsec must be above 0 and at most 36000, with up to 4 places")
}

fn parse_priority(text: Str) -> Priority? { Priority.of(try text.to_int()) }

// A column that's left out reads as blank.
fn cell(reader: csv.Reader, column: Str) -> Str { unicode.trim(reader.get(column) else "") }

fn mistake(reader: csv.Reader, what: Str) -> CatalogError {
  CatalogError { message: "line {reader.line}: {what}" }
}
