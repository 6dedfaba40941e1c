import json
import ./catalog_csv
import ./projection { Tenths }
import ./samples { field, middle, names_in }
import ./sky { Degrees, Position }
import ./units { Band }

test "an observed target isn't cut again, however many others are pinned" {
  var work = Bench.new(catalog_csv.parse(field), Instrument {}, Survey.new(middle))
  work.mark_ready()
  for star in ["s1", "s2", "s3"] {
    work.toggle_pin(star)
    expect names_in(work.design) == "rival s1 s2 s3"
  }

  work.toggle_pin("north")
  expect names_in(work.design) == "north rival s1 s2 s3"
}

// A plain model of a whole survey, written from NOTES.md. It shares no code with the bench or its
// claims. The field is so small that it's flat. Plates lie on a grid of 0.001 degrees, and so do
// sources until they're corrected, by tenths of that. Lengths are in hundredths of an arcsecond.

// A row is 1 arcsecond, and the detector spans 600 ± 60 nm from the middle of the plate.
const small = Instrument {
  plate_width_arcsec: 44.2,
  plate_height_arcsec: 62.6,
  slit_width_arcsec: 1,
  slit_length_arcsec: 5,
  star_box_arcsec: 3,
  required_stars: 2,
  columns: 60,
  rows: 62,
  arcsec_per_pixel: 1,
  spill_rows: 1,
  nm_per_pixel: 2,
  central_nm: 600,
}

table Filter | blue: Int | band: Band {
  wide       | 550       | Band { blue: 550, red: 700 }
  red        | 605       | Band { blue: 605, red: 700 }
}

table Sort  | kind: Str | priority: Int | blue: Int | red: Int | width: Int | length: Int {
  star      | "star"    | 0             | 600       | 600      | 300        | 300
  worthless | "target"  | 0             | 600       | 600      | 100        | 500
  faint     | "target"  | 2             | 590       | 610      | 100        | 500
  bluish    | "target"  | 3             | 555       | 600      | 100        | 500
  reddish   | "target"  | 3             | 600       | 645      | 100        | 500
  long      | "target"  | 5             | 600       | 600      | 100        | 1400
  orange    | "target"  | 4             | 610       | 620      | 100        | 500
  violet    | "target"  | 9             | 545       | 600      | 100        | 500
}

type Grid = Int where -8 <= it <= 8
data Body { sort: Sort, east: Grid, north: Grid }
type Bodies = List<Body> where it.size <= 6
data Place { east: Grid = 0, north: Grid = 0, quarter_turns: Int = 0 }

// In steps of 0.0001 degrees, which is 36 hundredths of an arcsecond.
data Spot { east: Int, north: Int }
data ModelPin { index: Size, spot: Spot }
data Hole { length: Int, first_row: Int, last_row: Int }

data ModelPlate {
  place: Place,
  pins: List<Size>,
  cut: List<Size>,
  holes: Map<Size, Hole>,
  spots: List<Spot>,
}

// Enough to reach a neighbor or an edge, and quick to try a tenth at a time.
type SmallSky = Tenths where 0 <= it <= 8

// A limit, and whether it allows a plate whose slits run north to south, or east to west.
table Limit | typed: AngleLimit                      | upright: Bool | sideways: Bool {
  north     | AngleLimit { angle: 175, leeway: 5 }   | true          | false
  east      | AngleLimit { angle: 270, leeway: 0 }   | false         | true
  wide      | AngleLimit { angle: 45, leeway: 45 }   | true          | true
  narrow    | AngleLimit { angle: 45, leeway: 44.9 } | false         | false
}

// Bodies are named by their indexes.
type Model {
  filter: Filter,
  extra_sky: SmallSky,
  sorts: List<Sort>,
  spots: List<Spot>,  // where the catalog now puts each
  place: Place = Place {},
  pins: List<ModelPin> = [],
  plates: List<ModelPlate> = [],
  limit: Limit? = none,
}

fn grid_spot(east: Grid, north: Grid) -> Spot { Spot { east: 10 * east, north: 10 * north } }

fn Spot.is_near(self, other: Spot) -> Bool {
  (36 * (@east - other.east)).pow(2) + (36 * (@north - other.north)).pow(2) <= 100 * 100
}

fn Place.x_and_y(self, spot: Spot) -> (Int, Int) {
  var x = 36 * (10 * @east - spot.east), y = 36 * (spot.north - 10 * @north)
  for _ in 0..@quarter_turns { (x, y) = (y, -x) }
  (x, y)
}

fn Model.pinned(self) -> List<Size> { @pins.map(pin => pin.index) }

fn Model.has_moved(self, index: Size) -> Bool {
  @pins.any(pin => pin.index == index and not pin.spot.is_near(@spots[index]))
}

// Returns the rows that a body's slit would light, or none if it can't have one that's this much
// longer than it needs.
fn Model.rows(self, index: Size, added: Int = 0) -> List<Int>? {
  if @has_moved(index) { return none }
  sort = @sorts[index]
  length = sort.length + added
  (x, y) = @place.x_and_y(@spots[index])
  if x.abs() + sort.width / 2 > 2210 or y.abs() + length / 2 > 3130 { return none }
  if sort is not :star and sort.blue < @filter.blue { return none }
  if x - sort.width / 2 + 50 * (sort.blue - 600) < -3000 { return none }
  if x + sort.width / 2 + 50 * (sort.red - 600) > 3000 { return none }

  (low, high) = (3100 + y - length / 2 - 100, 3100 + y + length / 2 + 100)
  if low < 0 or high > 6200 { return none }
  var lit = List<Int>()
  for row in 0..62 {
    if 100 * row < high and low < 100 * (row + 1) { lit.push(row) }
  }

  lit
}

fn Model.can_cut_all(self, chosen: [Size]) -> Bool {
  var lit = List<Int>()
  for index in chosen { lit.append(@rows(index) else return false) }
  Set.of(lit).size == lit.size
}

// The targets take turns to add a tenth at each end, the best first and then from the top down.
fn Model.holes(self, cut: [Size]) -> Map<Size, Hole> {
  var holes = Map.of(cut, index => (index, @hole(index, 0) else panic("it can be cut")))
  turns = cut.sorted_by(index => (@sorts[index].priority, @place.x_and_y(@spots[index]).1))
  for tenths in 1..=@extra_sky.units {
    for index in turns.reversed() {
      longer = @hole(index, 20 * tenths) else continue
      is_clear = holes.all((other, hole) => {
        other == index or hole.last_row < longer.first_row or hole.first_row > longer.last_row
      })

      if is_clear and not @is_star(index) { holes[index] = longer }
    }
  }

  holes
}

fn Model.hole(self, index: Size, added: Int) -> Hole? {
  lit = try @rows(index, added)
  Hole {
    length: @sorts[index].length + added,
    first_row: try lit.first(),
    last_row: try lit.last(),
  }
}

fn Model.held(self) -> List<Size> {
  var held = List<Size>()
  for pin in @pinned() {
    if @can_cut_all(held + [pin]) { held.push(pin) }
  }

  held
}

fn Model.is_within_limit(self) -> Bool {
  limit = @limit else return true
  if @place.quarter_turns % 2 == 0 { limit.upright } else { limit.sideways }
}

fn Model.is_star(self, index: Size) -> Bool { @sorts[index] is :star }

fn Model.is_observed(self, index: Size) -> Bool { @plates.any(plate => @was_taken(index, plate)) }

fn Model.was_taken(self, index: Size, plate: ModelPlate) -> Bool {
  (sort, then, now) = (@sorts[index], plate.spots[index], @spots[index])
  ((slit_x, slit_y), (x, y)) = (plate.place.x_and_y(then), plate.place.x_and_y(now))
  hole = plate.holes.get(index) else return false
  is_inside = (x - slit_x).abs() <= sort.width / 2 and (y - slit_y).abs() <= hole.length / 2
  not @is_star(index) and then.is_near(now) and is_inside
}

// More of the two stars is best, then more value, and then fewer slits that add nothing.
fn Model.score(self, chosen: [Size]) -> (Int, Int, Int) {
  stars = chosen.count(index => @is_star(index))
  idle = max(stars - 2, 0) + chosen.count(index => @sorts[index] is :worthless)
  (min(stars, 2), chosen.sum(index => @sorts[index].priority), -idle)
}

// Tries every set of slits that has the held pins.
fn Model.best_score(self) -> (Int, Int, Int) {
  var choices: List<List<Size>> = [@held()]
  for index in 0..@sorts.size {
    if @is_observed(index) { continue }
    choices.append(choices.map(chosen => chosen + [index]).filter(more => @can_cut_all(more)))
  }

  choices.map(chosen => @score(chosen)).max() else panic("there's a choice")
}

fn Model.device(self) -> Instrument {
  Instrument { ..small, filter_nm: @filter.band, extra_sky_arcsec: @extra_sky }
}

fn Model.catalog(self) -> Catalog {
  var text = "name,ra,dec,kind,priority,blue_nm,red_nm,slit_arcsec\n"
  for index, sort in @sorts {
    at = @spots[index].position()
    text.add("{index},{at.ra},{at.dec},{sort.kind},{sort.priority},{sort.blue},{sort.red},")
    text.add(if sort is :long { "14\n" } else { "\n" })
  }

  catalog_csv.parse(text)
}

fn Spot.position(self) -> Position {
  Position { ra: 150 + Degrees.units(1000 * @east), dec: Degrees.units(1000 * @north) }
}

fn Place.pose(self) -> Pose {
  var pose = Pose { center: grid_spot(@east, @north).position() }
  for _ in 0..@quarter_turns { pose = pose.turned(90) }
  pose
}

fn indexes(slits: [Slit]) -> List<Size> {
  slits.map(slit => Size(slit.source.name.to_int() else panic("it's named by its index")))
}

fn expect_agreement(work: Bench, model: Model) {
  (cut, held) = (indexes(work.design.slits), model.held())
  expect work.survey.pose == model.place.pose()
  expect work.survey.limit == model.limit?.typed
  expect work.design.pins == model.pinned().map(pin => "{pin}")
  expect work.survey.plates.map(plate => (plate.pose, indexes(plate.slits)))
    == model.plates.map(plate => (plate.place.pose(), plate.cut))
  expect model.can_cut_all(cut) and model.score(cut) == model.best_score()
  expect work.design.broken_pins.map(pin => pin.name)
    == model.pinned().filter(pin => not held.has(pin)).map(pin => "{pin}")

  holes = model.holes(cut)
  expect holes_of(work.device, work.to_cut) == holes
  expect work.survey.plates.map(plate => holes_of(plate.device, plate.slits))
    == model.plates.map(plate => plate.holes)
  without =
    Bench.new(model.catalog(), Instrument { ..work.device, extra_sky_arcsec: 0 }, work.survey)
  expect indexes(without.to_cut) == indexes(work.to_cut)
  expect without.design.broken_pins == work.design.broken_pins

  var waiting = 0
  for index in 0..model.sorts.size {
    (is_pinned, is_observed) = (model.pinned().has(index), model.is_observed(index))
    if not (is_observed or model.is_star(index)) { waiting += 1 }
    match work.status(index) {
      :pinned(slit) => expect held.has(index) and hole_of(work.device, slit) == holes.get(index)
      :broken_pin(_) => expect is_pinned and not held.has(index)
      :observed(plate) => expect is_observed
        and not is_pinned
        and model.plates.find_last_where(ready => model.was_taken(index, ready)) == plate - 1
      :blocked(_) => expect not (is_pinned or is_observed) and model.rows(index) is none
      :chosen(slit) | :passed_over(slit) => {
        expect not (is_pinned or is_observed)
        expect hole_of(work.device, slit) == (holes.get(index) else model.hole(index, 0))
        expect cut.has(index) == (work.status(index) is :chosen(_))
      }
    }
  }

  expect work.unobserved_count() == waiting
}

fn hole_of(device: Instrument, slit: Slit) -> Hole {
  Hole {
    length: slit.length(device).units / 100,
    first_row: slit.first_row,
    last_row: slit.end_row - 1,
  }
}

fn holes_of(device: Instrument, slits: [Slit]) -> Map<Size, Hole> {
  var holes = Map<Size, Hole>()
  for at, index in indexes(slits) { holes[index] = hole_of(device, slits[at]) }
  holes
}

fn restarted(work: Bench, model: Model) -> Bench {
  Bench.new(model.catalog(), model.device(), json.decode_saved<Survey>(json.encode(work.survey)))
}

type Nudge = Int where -3 <= it <= 3

type Action =
  | slide(Nudge, Nudge)
  | turn
  | pin(u8)
  | limit(Limit?)
  | mark_ready
  | reopen
  | restart
  | set_extra_sky(SmallSky)
  | correct(u8, Nudge, Nudge)
  | renumber(u8, u8)

type Actions = List<Action> where it.size <= 16

test "a survey agrees with a plain model after every step" (
  drawn: Bodies,
  extra_sky: SmallSky,
  actions: Actions,
) {
  set_time_limit(120s)

  // With these, a plate can usually be marked ready.
  staples: List<Body> = [
    Body { sort: :star, east: 2, north: 4 },
    Body { sort: :star, east: -2, north: -4 },
    Body { sort: :faint, east: 0, north: 0 },
  ]
  bodies = drawn + staples
  var model = Model {
    filter: each(Filter.all),
    extra_sky,
    sorts: bodies.map(body => body.sort),
    spots: bodies.map(body => grid_spot(body.east, body.north)),
  }

  var work = Bench.new(model.catalog(), model.device(), Survey.new(middle))
  expect_agreement(work, model)
  for action in actions {
    match action {
      :slide(east, north) => {
        (model.place.east, model.place.north) = (east, north)
        work.move_to(model.place.pose())
      }
      :turn => {
        model.place.quarter_turns += 1
        work.move_to(model.place.pose())
      }
      :pin(choice) => {
        index = Size(choice % model.sorts.size)
        if model.pinned().find(index) is some(at) {
          model.pins.remove(at)
        } else {
          model.pins.push(ModelPin { index, spot: model.spots[index] })
        }

        work.toggle_pin("{index}")
      }
      :limit(limit) => {
        model.limit = limit
        work.set_limit(limit?.typed)
      }
      :mark_ready => {
        cut = indexes(work.design.slits)
        stars = cut.count(index => model.is_star(index))
        if 2 <= stars < cut.size and model.held() == model.pinned() and model.is_within_limit() {
          model.plates.push(ModelPlate {
            place: model.place,
            pins: model.pinned(),
            cut,
            holes: model.holes(cut),
            spots: model.spots,
          })

          model.pins = []
          work.mark_ready()
        } else {
          expect work.mark_ready() fails _
        }
      }
      :reopen => if model.plates.pop() is some(plate) {
        model.place = plate.place
        model.pins = plate.pins.map(index => ModelPin { index, spot: plate.spots[index] })
          + model.pins.filter(pin => not plate.pins.has(pin.index))
        work.reopen()
      }
      :restart => work = restarted(work, model)
      :set_extra_sky(setting) => {
        model.extra_sky = setting
        work = restarted(work, model)
      }
      :correct(choice, east, north) => {
        edit spot = model.spots[choice % bodies.size]
        spot = Spot { east: spot.east + east, north: spot.north + north }
        work = restarted(work, model)
      }
      :renumber(first, second) => {
        model.spots.swap(first % bodies.size, second % bodies.size)
        work = restarted(work, model)
      }
    }

    expect_agreement(work, model)
  }
}
