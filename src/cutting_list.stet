// A ready plate as CSV, for the shop that cuts it and the telescope that points it.
import csv
import ./optics { Slit }
import ./sky { Degrees }
import ./projection { Tenths }
import ./survey { Plate }
import ./units { Arcseconds }

const columns: List<Text> = [
  "name", "kind", "x_arcsec", "y_arcsec", "width_arcsec", "length_arcsec", "first_row", "last_row",
  "priority", "pinned", "ra", "dec", "plate_ra", "plate_dec", "plate_angle",
]

pub fn file_name(number: Int) -> Text { "plate-{number.zero_pad(2)}.csv" }

// Returns the number of the plate whose list has this name, or none if it's some other file.
pub fn number_of(name: Str) -> Int? {
  number = try (try (try name.strip_prefix("plate-")).strip_suffix(".csv")).to_int()
  if number >= 1 and file_name(number) == name { number } else { none }
}

// The slits are listed from the top down. Each line has the plate's pose, so it stands alone.
pub fn text(plate: Plate) -> Text {
  claim csv.is_written_table(result, [columns] + lines(plate), ',', false)

  rows = [columns] + lines(plate)
  var writer = csv.Writer.for_programs(',', line_ending: :lf)
  for done, cells in rows {
    // What's written so far reads back as the rows that are done, and each row keeps that so.
    invariant csv.is_written_table(writer.pending_text(), rows[..done], ',', false)

    spec before = writer
    writer.write_row(cells)
    proof csv.written_table_grows(writer.pending_text(), before.pending_text(), rows, done, before)
  }

  writer.take_text()
}

fn lines(plate: Plate) -> List<List<Text>> {
  claim result.size == plate.slits.size
  claim every slit in plate.slits {
    any cells in result { describes(cells, plate, slit) }
  }

  claim every cells in result {
    any slit in plate.slits { describes(cells, plate, slit) }
  }

  plate.slits.sorted_by(slit => -slit.first_row).map(slit => line(plate, slit))
}

fn line(plate: Plate, slit: Slit) -> List<Text> {
  claim describes(result, plate, slit)

  source = slit.source
  [
    source.name,
    source.kind.name,
    "{slit.at.x}",
    "{slit.at.y}",
    "{optics.slit_width(plate.device, source)}",
    "{slit.length(plate.device)}",
    "{slit.first_row}",
    "{slit.end_row - 1}",
    "{source.priority}",
    if plate.pins.has(source.name) { "yes" } else { "no" },
    "{source.position.ra}",
    "{source.position.dec}",
    "{plate.pose.center.ra}",
    "{plate.pose.center.dec}",
    "{plate.pose.angle}",
  ]
}

// Whether someone who reads these cells gets just this slit, on a plate with just this pose.
spec fn describes(cells: [Text], plate: Plate, slit: Slit) -> Bool {
  source = slit.source
  cells.size == 15
    and cells[0] == source.name
    and cells[1] == if source.kind is :star { "star" } else { "target" }
    and Arcseconds.read(cells[2]) == slit.at.x
    and Arcseconds.read(cells[3]) == slit.at.y
    and Arcseconds.read(cells[4]) == optics.slit_width(plate.device, source)
    and Arcseconds.read(cells[5]) == slit.length(plate.device)
    and cells[6].to_int() == slit.first_row
    and cells[7].to_int() == slit.end_row - 1
    and cells[8].to_int() == source.priority
    and cells[9] == if plate.pins.has(source.name) { "yes" } else { "no" }
    and Degrees.read(cells[10]) == source.position.ra
    and Degrees.read(cells[11]) == source.position.dec
    and Degrees.read(cells[12]) == plate.pose.center.ra
    and Degrees.read(cells[13]) == plate.pose.center.dec
    and Tenths.read(cells[14]) == plate.pose.angle
}
