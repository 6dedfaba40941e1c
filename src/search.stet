// Looks for the plate's best place near the present one. It tries one place at a time, so that its
// caller can show progress and stop.
import ./angle_limit { keeps_to }
import ./bench { Bench }
import ./catalog { Catalog }
import ./layout { Layout, is_cut }
import ./nearby { sources_near }
import ./picker { stars_in, value_of }
import ./projection { Pose, Step }
import ./survey { Survey }

// How many steps a search goes each way.
const max_slide = 6
const max_turn = 36

const slide_count = 2 * max_slide + 1
const turn_count = 2 * max_turn + 1
pub const place_count = slide_count * slide_count * turn_count

// A way to get to a place, in steps. The turn is counterclockwise.
data Move { west: Slide, north: Slide, turn: Turn }
type Slide = Int where -max_slide <= it <= max_slide
type Turn = Int where -max_turn <= it <= max_turn

// A place, with the plate that she'd get there.
pub data Offer { pose: Pose, design: Layout }
data Candidate { move: Move, offer: Offer }

pub type Outcome = offer(Offer) | nothing_better | all_ruled_out

pub type Search {
  start: Frozen<Bench>,
  nearby: Frozen<Catalog>,
  step: Step,
  pub readonly tried: Size = 0,
  best: Candidate? = none,
}
  claim @tried <= place_count
  claim if @best is some(best) {
    best.offer.pose == destination(@start.survey, @step, best.move) and is_fair(best.offer, @start)
  }
  claim if @best is some(best) and best.offer.pose == @start.survey.pose {
    best.offer.design == @start.design
  }

  // No place that's been tried beats the best, or would win a tie with it.
  claim every move: Move {
    if index_of(move) < @tried
        and reached(@start, @nearby, @step, move) is some(rival)
        and is_fair(rival, @start) {
      @best is some(best)
        and (merit(rival.design), ease(move)) <= (merit(best.offer.design), ease(best.move))
    }
  }

pub fn Search.new(start: Bench, step: Step) -> Search {
  claim identical(result.start, start) and result.step == step

  Search { start: Frozen.of(start), nearby: Frozen.of(within_reach(start, step)), step }
}

pub fn Search.is_done(self) -> Bool { @tried == place_count }

pub fn Search.try_next(edit self) {
  require not @is_done()
  claim identical(self, Search { ..old self, tried: old @tried + 1, best: @best })

  // The nearby sources are enough to turn a place down, and much quicker. What's offered comes from
  // the whole catalog, just as it will when the plate is moved.
  move = nth_move(@tried)
  if @improvement(move, @nearby) is not none and @improvement(move, @start.catalog) is some(found) {
    @best = found
  }

  @tried += 1
}

pub fn Search.outcome(self) -> Outcome {
  require @is_done()
  claim if result is :offer(offer) { is_fair(offer, @start) and offer.pose != @start.survey.pose }
  claim if result is :nothing_better { keeps_to(@start.survey.pose.angle, @start.survey.limit) }
  claim every move: Move {
    if reached(@start, @nearby, @step, move) is some(rival) and is_fair(rival, @start) {
      match result {
        :offer(offer) => merit(rival.design) <= merit(offer.design)
        :nothing_better => merit(rival.design) <= merit(@start.design)
        :all_ruled_out => false
      }
    }
  }

  best = @best else return :all_ruled_out
  if best.offer.pose == @start.survey.pose { :nothing_better } else { :offer(best.offer) }
}

fn nth_move(index: Size) -> Move {
  require index < place_count
  claim every move: Move { (index_of(move) == index) == (move == result) }

  center = index / turn_count
  Move {
    west: center / slide_count - max_slide,
    north: center % slide_count - max_slide,
    turn: index % turn_count - max_turn,
  }
}

fn destination(work: Survey, step: Step, move: Move) -> Pose {
  var pose = work.pose
  if work.limit is some(limit) and work.is_outside_limit() { pose.angle = limit.angle }

  // A slide of nothing goes through floats too, and might not come back to just the same center.
  if move.west != 0 or move.north != 0 {
    pose = pose.slid(F64(move.west) * step.arcseconds, F64(move.north) * step.arcseconds)
  }

  pose.turned(step.degrees * move.turn)
}

// Leaves out the sources that are behind the plate at none of the places. No distance on the sky is
// longer than it looks on the plate or the chart, and the extra arcsecond covers any rounding.
fn within_reach(start: Bench, step: Step) -> Catalog {
  to_corner = start.device.plate_diagonal() / 2.0
  longest_slide = step.arcseconds * F64(max_slide).hypot(F64(max_slide))
  sources_near(start.catalog, start.survey.pose.center, to_corner + longest_slide + 1.0)
}

// Returns none if the place is ruled out, or is no better than the best so far.
fn Search.improvement(self, move: Move, sources: Catalog) -> Candidate? {
  pose = destination(@start.survey, @step, move)
  if not @start.survey.allows(pose.angle) { return none }
  (here, there) = (@start.design, @start.design_at(pose, sources))
  if here.pins.any(pin => here.holds(pin) and not there.holds(pin)) { return none }

  found = Candidate { move, offer: Offer { pose, design: there } }
  if @best is some(best) and found.rank() <= best.rank() { none } else { found }
}

// Higher is better. The first part judges the plate, and the second breaks ties.
fn Candidate.rank(self) -> ((Int, Int, Int), (Int, Int, Int, Int, Int)) {
  claim result == (merit(@offer.design), ease(@move))

  design = @offer.design
  stars = min(design.star_count(), design.device.required_stars)
  Move { west, north, turn } = @move
  (
    (design.held_count(), stars, design.value()),
    (-turn.abs(), -(west * west + north * north), north, west, turn),
  )
}

// The rules, stated apart from the code above.

// It has the grid's size in numbers of its own, so that a slip in the constants fails the proof.
spec fn index_of(move: Move) -> Int {
  ((move.west + 6) * 13 + move.north + 6) * 73 + move.turn + 36
}

// Whether an offer is the plate that she'd get there by hand, is within the angle limit, and costs
// her no pin that's held.
spec fn is_fair(offer: Offer, start: Bench) -> Bool {
  offer.design == start.design_at(offer.pose, start.catalog)
    and keeps_to(offer.pose.angle, start.survey.limit)
    and every pin in start.design.pins {
      if is_cut(start.design.slits, pin) { is_cut(offer.design.slits, pin) }
    }
}

// The place that a move leads to, with its plate. It's none if the nearby sources would hold other
// pins there than the whole catalog, or make a plate of another merit. That never happens, but it
// rests on floats, so it's only tested.
fn reached(start: Bench, nearby: Catalog, step: Step, move: Move) -> Offer? {
  pose = destination(start.survey, step, move)
  whole = Offer { pose, design: start.design_at(pose, start.catalog) }
  quick = Offer { pose, design: start.design_at(pose, nearby) }
  is_as_good = Candidate { move, offer: quick }.rank() == Candidate { move, offer: whole }.rank()
    and start.design.pins.all(pin => quick.design.holds(pin) == whole.design.holds(pin))
  if is_as_good { whole } else { none }
}

// The pins that are held, then the required stars, and then the value.
spec fn merit(design: Layout) -> (Int, Int, Int) {
  held = design.pins.count(pin => is_cut(design.slits, pin))
  (held, min(stars_in(design.slits), design.device.required_stars), value_of(design.slits))
}

// The fewest steps of turning, then the nearest center, the northernmost, the westernmost, and last
// the counterclockwise turn.
spec fn ease(move: Move) -> (Int, Int, Int, Int, Int) {
  (
    -move.turn.abs(),
    -(move.west * move.west + move.north * move.north),
    move.north,
    move.west,
    move.turn,
  )
}
