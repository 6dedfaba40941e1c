// A ready plate as CSV, for the shop that cuts it and the telescope that points it.
import csv
import ./optics
import ./survey { Plate }

const header = "name,kind,x_arcsec,y_arcsec,width_arcsec,length_arcsec,first_row,last_row,priority,pinned,ra,dec,plate_ra,plate_dec,plate_angle"

pub fn file_name(number: Int) -> Text { "plate-{number.zero_pad(2)}.csv" }

// Returns the number of the plate whose list has this name, or none if it's some other file.
pub fn number_of(name: Str) -> Int? {
  number = try (try (try name.strip_prefix("plate-")).strip_suffix(".csv")).to_int()
  if number >= 1 and file_name(number) == name { number } else { none }
}

// The slits are listed from the top down. Each line has the plate's pose, so it stands alone.
pub fn text(plate: Plate) -> Text {
  var writer = csv.Writer.for_programs(',', line_ending: :lf)
  for column in header.split(',') { writer.write_cell(column) }
  writer.end_row()
  for slit in plate.slits.sorted_by(slit => -slit.first_row) {
    source = slit.source
    cells: List<Text> = [
      source.name,
      source.kind.name,
      "{slit.at.x}",
      "{slit.at.y}",
      "{optics.slit_width(plate.device, source)}",
      "{optics.slit_length(plate.device, source)}",
      "{slit.first_row}",
      "{slit.end_row - 1}",
      "{source.priority}",
      if plate.pins.has(source.name) { "yes" } else { "no" },
      "{source.position.ra}",
      "{source.position.dec}",
      "{plate.pose.center.ra}",
      "{plate.pose.center.dec}",
      "{plate.pose.angle}",
    ]
    writer.write_row(cells)
  }

  writer.take_text()
}
