import json
import ./samples { field, middle, names_in }
import ./sky { Degrees, Position }
import ./units { Band }

test "an observed target isn't cut again, however many others are pinned" {
  var work = Bench.new(Catalog.parse(field), Instrument {}, Survey.new(middle))
  work.mark_ready()
  for star in ["s1", "s2", "s3"] {
    work.toggle_pin(star)
    expect names_in(work.design) == "rival s1 s2 s3"
  }

  work.toggle_pin("north")
  expect names_in(work.design) == "north rival s1 s2 s3"
}

// A plain model of a whole survey, written from NOTES.md. It shares no code with the bench or its
// claims. The field is so small that it's flat, and sources and plates lie on a grid of 0.001
// degrees, which is 36 tenths of an arcsecond. Lengths are in those tenths.

// A row is 1 arcsecond, and the detector spans 600 ± 60 nm from the middle of the plate.
const small = Instrument {
  plate_width_arcsec: 44.2,
  plate_height_arcsec: 62.6,
  slit_width_arcsec: 1,
  slit_length_arcsec: 5,
  star_box_arcsec: 3,
  required_stars: 2,
  columns: 60,
  rows: 62,
  arcsec_per_pixel: 1,
  spill_rows: 1,
  nm_per_pixel: 2,
  central_nm: 600,
  filter_nm: Band { blue: 550, red: 700 },
}

table Sort  | kind: Str | priority: Int | blue: Int | red: Int | width: Int | length: Int {
  star      | "star"    | 0             | 600       | 600      | 30         | 30
  worthless | "target"  | 0             | 600       | 600      | 10         | 50
  faint     | "target"  | 2             | 590       | 610      | 10         | 50
  bluish    | "target"  | 3             | 555       | 600      | 10         | 50
  reddish   | "target"  | 3             | 600       | 645      | 10         | 50
  long      | "target"  | 5             | 600       | 600      | 10         | 140
  violet    | "target"  | 9             | 545       | 600      | 10         | 50
}

type Grid = Int where -8 <= it <= 8
data Body { sort: Sort, east: Grid, north: Grid }
type Bodies = List<Body> where it.size <= 6
data Place { east: Grid = 0, north: Grid = 0, quarter_turns: Int = 0 }
data ModelPlate { place: Place, pins: List<Size>, cut: List<Size> }

// Bodies are named by their indexes.
type Model {
  bodies: List<Body>,
  place: Place = Place {},
  pins: List<Size> = [],
  plates: List<ModelPlate> = [],
}

// Returns the rows that a body's slit would light, or none if it can't have one.
fn Model.rows(self, index: Size) -> List<Int>? {
  Body { sort, east, north } = @bodies[index]
  var x = 36 * (@place.east - east), y = 36 * (north - @place.north)
  for _ in 0..@place.quarter_turns { (x, y) = (y, -x) }
  if x.abs() + sort.width / 2 > 221 or y.abs() + sort.length / 2 > 313 { return none }
  if sort.blue < 550 { return none }
  if x - sort.width / 2 + 5 * (sort.blue - 600) < -300 { return none }
  if x + sort.width / 2 + 5 * (sort.red - 600) > 300 { return none }

  (low, high) = (310 + y - sort.length / 2 - 10, 310 + y + sort.length / 2 + 10)
  if low < 0 or high > 620 { return none }
  var lit = List<Int>()
  for row in 0..62 {
    if 10 * row < high and low < 10 * (row + 1) { lit.push(row) }
  }

  lit
}

fn Model.can_cut_all(self, chosen: [Size]) -> Bool {
  var lit = List<Int>()
  for index in chosen { lit.append(@rows(index) else return false) }
  Set.of(lit).size == lit.size
}

fn Model.held(self) -> List<Size> {
  var held = List<Size>()
  for pin in @pins {
    if @can_cut_all(held + [pin]) { held.push(pin) }
  }

  held
}

fn Model.is_star(self, index: Size) -> Bool { @bodies[index].sort is :star }

fn Model.is_observed(self, index: Size) -> Bool {
  not @is_star(index) and @plates.any(plate => plate.cut.has(index))
}

// More of the two stars is best, then more value, and then fewer slits that add nothing.
fn Model.score(self, chosen: [Size]) -> (Int, Int, Int) {
  stars = chosen.count(index => @is_star(index))
  idle = max(stars - 2, 0) + chosen.count(index => @bodies[index].sort is :worthless)
  (min(stars, 2), chosen.sum(index => @bodies[index].sort.priority), -idle)
}

// Tries every set of slits that has the held pins.
fn Model.best_score(self) -> (Int, Int, Int) {
  var choices: List<List<Size>> = [@held()]
  for index in 0..@bodies.size {
    if @is_observed(index) { continue }
    choices.append(choices.map(chosen => chosen + [index]).filter(more => @can_cut_all(more)))
  }

  choices.map(chosen => @score(chosen)).max() else panic("there's a choice")
}

fn Model.catalog(self) -> Catalog {
  var text = "name,ra,dec,kind,priority,blue_nm,red_nm,slit_arcsec\n"
  for index, body in @bodies {
    (sort, at) = (body.sort, position(body.east, body.north))
    text.add("{index},{at.ra},{at.dec},{sort.kind},{sort.priority},{sort.blue},{sort.red},")
    text.add(if sort is :long { "14\n" } else { "\n" })
  }

  Catalog.parse(text)
}

fn position(east: Grid, north: Grid) -> Position {
  Position { ra: 150 + Degrees.units(10_000 * east), dec: Degrees.units(10_000 * north) }
}

fn Place.pose(self) -> Pose {
  var pose = Pose { center: position(@east, @north) }
  for _ in 0..@quarter_turns { pose = pose.turned(90) }
  pose
}

fn indexes(slits: [Slit]) -> List<Size> {
  slits.map(slit => Size(slit.source.name.to_int() else panic("it's named by its index")))
}

fn expect_agreement(work: Bench, model: Model) {
  (cut, held) = (indexes(work.design.slits), model.held())
  expect work.survey.pose == model.place.pose()
  expect work.survey.pins == model.pins.map(pin => "{pin}")
  expect work.survey.plates.map(plate => (plate.pose, indexes(plate.slits)))
    == model.plates.map(plate => (plate.place.pose(), plate.cut))
  expect model.can_cut_all(cut) and model.score(cut) == model.best_score()
  expect work.design.broken_pins.map(pin => pin.name)
    == model.pins.filter(pin => not held.has(pin)).map(pin => "{pin}")

  var waiting = 0
  for index in 0..model.bodies.size {
    (is_pinned, is_observed) = (model.pins.has(index), model.is_observed(index))
    if not (is_observed or model.is_star(index)) { waiting += 1 }
    match work.status(index) {
      :pinned(slit) => expect held.has(index) and has_rows(slit, model.rows(index))
      :broken_pin(_) => expect is_pinned and not held.has(index)
      :observed(plate) => expect is_observed
        and not is_pinned
        and model.plates.find_last_where(ready => ready.cut.has(index)) == plate - 1
      :blocked(_) => expect not (is_pinned or is_observed) and model.rows(index) is none
      :chosen(slit) | :passed_over(slit) => {
        expect not (is_pinned or is_observed) and has_rows(slit, model.rows(index))
        expect cut.has(index) == (work.status(index) is :chosen(_))
      }
    }
  }

  expect work.unobserved_count() == waiting
}

fn has_rows(slit: Slit, rows: List<Int>?) -> Bool {
  rows is some(lit) and lit.first() == slit.first_row and lit.last() == slit.end_row - 1
}

type Nudge = Int where -3 <= it <= 3
type Action = slide(Nudge, Nudge) | turn | pin(u8) | mark_ready | reopen | restart
type Actions = List<Action> where it.size <= 16

test "a survey agrees with a plain model after every step" (drawn: Bodies, actions: Actions) {
  // With these, a plate can usually be marked ready.
  staples: List<Body> = [
    Body { sort: :star, east: 2, north: 4 },
    Body { sort: :star, east: -2, north: -4 },
    Body { sort: :faint, east: 0, north: 0 },
  ]
  var model = Model { bodies: drawn + staples }
  var work = Bench.new(model.catalog(), small, Survey.new(middle))
  expect_agreement(work, model)
  for action in actions {
    match action {
      :slide(east, north) => {
        (model.place.east, model.place.north) = (east, north)
        work.move_to(model.place.pose())
      }
      :turn => {
        model.place.quarter_turns += 1
        work.move_to(model.place.pose())
      }
      :pin(choice) => {
        index = Size(choice % model.bodies.size)
        if model.pins.find(index) is some(at) {
          model.pins.remove(at)
        } else {
          model.pins.push(index)
        }

        work.toggle_pin("{index}")
      }
      :mark_ready => {
        cut = indexes(work.design.slits)
        stars = cut.count(index => model.is_star(index))
        if 2 <= stars < cut.size and model.held() == model.pins {
          model.plates.push(ModelPlate {
            place: model.place,
            pins: replace(edit model.pins, []),
            cut,
          })

          work.mark_ready()
        } else {
          expect work.mark_ready() fails _
        }
      }
      :reopen => if model.plates.pop() is some(plate) {
        model.place = plate.place
        model.pins = plate.pins + model.pins.filter(pin => not plate.pins.has(pin))
        work.reopen()
      }
      :restart => {
        saved = json.decode_saved<Survey>(json.encode(work.survey))
        work = Bench.new(model.catalog(), small, saved)
      }
    }

    expect_agreement(work, model)
  }
}
