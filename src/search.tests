import ./angle_limit { AngleLimit }
import ./catalog_csv
import ./instrument { Instrument }
import ./layout
import ./projection { Plane, Tenths }
import ./samples { heading, middle, pair, spread }
import ./sky { Degrees, Position }
import ./units { Arcseconds, Length }

const starless = Instrument { required_stars: 0 }

fn bench_with(sources: Str, pins: [Str] = [], device: Instrument = starless) -> Bench {
  parsed = catalog_csv.parse(heading + sources)
  var work = Bench.new(parsed, device, Survey.new(middle))
  for pin in pins { work.toggle_pin(pin) }
  work
}

fn outcome_from(work: Bench, step: Step) -> Outcome {
  var search = Search.new(work, step)
  while not search.is_done() { search.try_next() }
  search.outcome()
}

fn summary(work: Bench, step: Step = :coarse) -> Text {
  match outcome_from(work, step) {
    :offer(Offer { pose, design }) =>
      "{pose.center.sexagesimal()} at {pose.angle}, worth {design.value()}"
    :nothing_better => "nothing better"
    :all_ruled_out => "all ruled out"
  }
}

const same_center = "10:00:00.00 +00:00:00.0"

test "it turns as few of the present steps as will do, and counterclockwise in a tie" {
  var work = bench_with(pair)
  expect summary(work) == "{same_center} at 10.0, worth 8"
  expect summary(work, :medium) == "{same_center} at 9.0, worth 8"
  expect summary(work, :fine) == "nothing better"
  work.move_to(middle.turned(10))
  expect summary(work) == "nothing better"
}

test "it keeps to the angle limit, and from outside it counts from the limit's own angle" {
  var work = bench_with(pair)
  (limit, angle) = each(
    (AngleLimit { angle: 175, leeway: 5 }, "350.0"),
    (AngleLimit { angle: 42.5, leeway: 0 }, "42.5"),
    (AngleLimit { angle: 300, leeway: 50 }, "300.0"),
  )
  work.set_limit(limit)
  expect summary(work) == "{same_center} at {angle}, worth 8"
}

test "it finds a place that holds more pins, even if that's worth less" {
  :offer(offer) = outcome_from(bench_with(pair, ["a", "b"]), :coarse) else panic("it has an offer")
  expect offer.pose == middle.turned(10) and offer.design.held_count() == 2
  expect summary(bench_with("a,150,0.05,9,\nlow,150,-0.08,1,", ["low"]))
    == "10:00:00.00 -00:01:40.0 at 0.0, worth 1"
}

test "it slides no farther than it must, and never trades a held pin for value or for another pin" {
  expect bench_with(spread).design.value() == 6
  expect summary(bench_with(spread)) == "10:00:00.00 +00:01:40.0 at 0.0, worth 14"
  expect summary(bench_with(spread, ["low"])) == "nothing better"
  expect summary(bench_with(spread, ["far", "low"])) == "nothing better"
}

test "an earlier pin isn't brought in to take the rows of one that's held" {
  var work = bench_with("first,150.035,0,9,\nheld,150,0,1,", ["first", "held"])
  work.set_limit(AngleLimit { angle: 0, leeway: 0 })
  expect summary(work) == "nothing better"
}

test "from outside the limit it offers less, unless no place keeps the pins" {
  var work = bench_with(spread, ["low"])
  work.set_limit(AngleLimit { angle: 90, leeway: 0 })
  expect summary(work, :medium) == "all ruled out"
  expect summary(work) == "10:00:00.00 -00:01:20.0 at 90.0, worth 1"
}

test "an observed target adds nothing, and a required star comes before value" {
  var work = bench_with(spread)
  work.mark_ready()
  expect summary(work) == "10:00:00.00 +00:01:40.0 at 0.0, worth 9"

  with_star = spread.replace("0.08,9,", "0.08,,star")
  one_star = Instrument { required_stars: 1 }
  expect summary(bench_with(with_star, [], one_star)) == "10:00:00.00 +00:01:40.0 at 0.0, worth 5"
  expect summary(bench_with(with_star)) == "nothing better"
}

test "extra sky changes neither where the demo's search leads nor what's picked there" {
  set_time_limit(120s)
  offers = [Instrument {}, Instrument { extra_sky_arcsec: 60 }].map(device => {
    sources = catalog_csv.parse(samples.demo)
    start = Survey.new(Pose { center: sources.most_central().position })
    :offer(offer) =
      outcome_from(Bench.new(sources, device, start), :coarse) else panic("it has an offer")
    (offer.pose, copy offer.design.slits)
  })

  expect offers[0] == offers[1]
}

// Each target takes 6 steps to reach, and the plate is too small for two.
test "of centers that are as near, the northernmost wins, and then the westernmost" {
  tiny = Instrument { ..starless, plate_width_arcsec: 20, plate_height_arcsec: 20 }
  (north, south) = ("n,150,0.033,1,\n", "s,150,-0.033,1,\n")
  (east, west) = ("e,150.033,0,1,\n", "w,149.967,0,1,\n")
  (sources, center) = each(
    (south + east + west + north, "10:00:00.00 +00:02:00.0"),
    (south + east + west, "09:59:52.00 +00:00:00.0"),
    (south + east, "10:00:08.00 +00:00:00.0"),
    (south, "10:00:00.00 -00:02:00.0"),
  )
  expect summary(bench_with(sources, [], tiny)) == "{center} at 0.0, worth 1"
}

test "with nothing in reach there's nothing better, even at a pole or at 0 hours" {
  var work = bench_with(pair)
  work.move_to(Pose { center: Position { ra: each(0, 359.9999999), dec: each(-90, 0, 90) } })
  expect summary(work) == "nothing better"
}

// The sources are at the plate's corners, for every turn at the farthest centers.
test "no source that a place could reach is left out, on any plate anywhere" (
  pose: Pose,
  width: Length,
  height: Length,
  step: Step,
) {
  set_time_limit(120s)
  var poses = List<Pose>(), text = ""
  for (west, north) in [(-6, -6), (-6, 6), (6, -6), (6, 6)] {
    for turn in -36..=36 {
      there = destination(Survey.new(pose), step, Move { west, north, turn })
      corner =
        Plane.at(there).unproject(F64(width) / 2.0 - 0.001, F64(height) / 2.0 - 0.001).position()
      text.add("{poses.size},{corner.ra},{corner.dec},1,\n")
      poses.push(there)
    }
  }

  var work =
    bench_with(text, [], Instrument { plate_width_arcsec: width, plate_height_arcsec: height })
  work.move_to(pose)
  nearby = within_reach(work, step)
  for there in poses {
    expect layout.sight(work.device, nearby, there).sorted_by(seen => seen.source.name[..])
      == layout.sight(work.device, work.catalog, there).sorted_by(seen => seen.source.name[..])
  }
}

// A plain model of the search, which shares no code with it. It moves a real plate to each place,
// in the order that wins ties, and keeps the first of the best.

fn pinned_slits(work: Bench) -> List<Text> {
  work.design.slits.map(slit => slit.source.name).filter(name => work.survey.is_pinned(name))
}

fn is_within(limit: AngleLimit?, angle: Tenths) -> Bool {
  some(given) = limit else return true
  [-360, -180, 0, 180, 360].any(
    turn => (angle + Tenths.units(10 * turn) - given.angle).abs() <= given.leeway
  )
}

fn places_in_order(work: Survey, step: Step) -> List<Pose> {
  var slides = List<(Int, Int)>(), places = List<Pose>()
  for north in reverse -6..=6 {
    for west in reverse -6..=6 { slides.push((west, north)) }
  }

  chart = Plane.at(Pose { center: work.pose.center })
  centers = slides
    .sorted_by(((west, north)) => west * west + north * north)
    .map(
      ((west, north)) => chart.unproject(step.arcseconds * F64(west), step.arcseconds * F64(north))
        .position()
    )
  is_inside = is_within(work.limit, work.pose.angle)
  angle = if work.limit is some(limit) and not is_inside { limit.angle } else { work.pose.angle }
  for steps in 0..=36 {
    for center in centers {
      for turn in [steps, -steps] {
        places.push(Pose { center, angle }.turned(step.degrees * turn))
      }
    }
  }

  places
}

fn outcome_by_hand(work: Bench, step: Step) -> Outcome {
  var there = copy work, best = (-1, 0, 0), outcome = Outcome.all_ruled_out
  held = pinned_slits(work)
  for pose in places_in_order(work.survey, step) {
    if not is_within(work.survey.limit, pose.angle) { continue }
    there.move_to(pose)
    kept = pinned_slits(there)
    stars = there.design.slits.count(slit => slit.source.kind is :star)
    value = there.design.slits.sum(slit => Int(slit.source.priority))
    score = (kept.size, min(stars, work.device.required_stars), value)
    if held.all(pin => kept.has(pin)) and score > best {
      best = score
      outcome = if pose == work.survey.pose {
        :nothing_better
      } else {
        :offer(Offer { pose, design: there.design })
      }
    }
  }

  outcome
}

type Grid = Int where -9 <= it <= 9
type Worth = Int where 0 <= it <= 3
data Body { east: Grid, north: Grid, priority: Worth, is_star: Bool, is_pinned: Bool }
type Bodies = List<Body> where 1 <= it.size <= 6

// The plate and the field are scaled to the step, so that each step has something to find.
test "a search agrees with trying every place by hand" (
  bodies: Bodies,
  step: Step,
  angle: projection.Angle,
  limit: AngleLimit?,
  is_second_plate: Bool,
) {
  set_time_limit(120s)
  scale = match step {
    :coarse => 40
    :medium => 8
    :fine => 1
  }

  unit = Arcseconds.units(10_000 * scale)
  device = Instrument {
    plate_width_arcsec: unit * 5,
    plate_height_arcsec: unit * 8,
    slit_length_arcsec: unit,
    star_box_arcsec: unit,
    required_stars: 1,
  }

  var text = ""
  for index, body in bodies {
    (east, north) =
      (Degrees.units(1500 * scale * body.east), Degrees.units(1500 * scale * body.north))
    text.add(
      "{index},{150 + east},{north},{body.priority},{if body.is_star { "star" } else { "" }}\n"
    )
  }

  var work = bench_with(text, [], device)
  if is_second_plate and work.why_unready() is none { work.mark_ready() }
  for index, body in bodies {
    if body.is_pinned { work.toggle_pin("{index}") }
  }

  work.move_to(middle.turned(angle))
  work.set_limit(limit)
  expect outcome_from(work, step) == outcome_by_hand(work, step)
}
