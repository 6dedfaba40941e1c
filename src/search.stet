// Looks for the plate's best place near the present one. It tries one place at a time, so that its
// caller can show progress and stop.
import ./bench { Bench }
import ./catalog { Catalog }
import ./layout { Layout }
import ./projection { Pose, Step }
import ./survey { Survey }

// A way to get to a place, in steps. The turn is counterclockwise.
data Move { west: Slide, north: Slide, turn: Turn }
type Slide = Int where -6 <= it <= 6
type Turn = Int where -36 <= it <= 36

pub const place_count = 13 * 13 * 73

// A place, with the plate that she'd get there.
pub data Offer { pose: Pose, design: Layout }
data Candidate { move: Move, offer: Offer }

pub type Outcome = offer(Offer) | nothing_better | all_ruled_out

pub type Search {
  start: Frozen<Bench>,
  nearby: Frozen<Catalog>,
  step: Step,
  pub readonly tried: Size = 0,
  best: Candidate? = none,
}

pub fn Search.new(start: Bench, step: Step) -> Search {
  Search { start: Frozen.of(start), nearby: Frozen.of(within_reach(start, step)), step }
}

pub fn Search.is_done(self) -> Bool { @tried == place_count }

pub fn Search.try_next(edit self) {
  require not @is_done()

  move = nth_move(@tried)
  @tried += 1

  // The nearby sources are enough to turn a place down, and much quicker. What's offered comes from
  // the whole catalog, just as it will when the plate is moved.
  if @improvement(move, @nearby) is none { return }
  if @improvement(move, @start.catalog) is some(found) { @best = found }
}

pub fn Search.outcome(self) -> Outcome {
  require @is_done()

  best = @best else return :all_ruled_out
  if best.offer.pose == @start.survey.pose { :nothing_better } else { :offer(best.offer) }
}

fn nth_move(index: Size) -> Move {
  require index < place_count

  Move { west: index / 73 / 13 - 6, north: index / 73 % 13 - 6, turn: index % 73 - 36 }
}

fn destination(work: Survey, step: Step, move: Move) -> Pose {
  var pose = work.pose
  if work.limit is some(limit) and work.is_outside_limit() { pose.angle = limit.angle }

  // A slide of nothing goes through floats too, and might not come back to just the same center.
  if move.west != 0 or move.north != 0 {
    pose = pose.slid(F64(move.west) * step.arcseconds, F64(move.north) * step.arcseconds)
  }

  pose.turned(step.degrees * move.turn)
}

// Leaves out the sources that are behind the plate at none of the places. No distance on the sky is
// longer than it looks on the plate or the chart, and the extra arcsecond covers any rounding.
fn within_reach(start: Bench, step: Step) -> Catalog {
  to_corner = start.device.plate_diagonal() / 2.0
  longest_slide = step.arcseconds * (6.0).hypot(6.0)
  start.catalog.near(start.survey.pose.center, to_corner + longest_slide + 1.0)
}

// Returns none if the place is ruled out, or is no better than the best so far.
fn Search.improvement(self, move: Move, sources: Catalog) -> Candidate? {
  pose = destination(@start.survey, @step, move)
  if not @start.survey.allows(pose.angle) { return none }
  (here, there) = (@start.design, @start.design_at(pose, sources))
  if here.pins.any(pin => here.holds(pin) and not there.holds(pin)) { return none }

  found = Candidate { move, offer: Offer { pose, design: there } }
  if @best is some(best) and found.rank() <= best.rank() { none } else { found }
}

// Higher is better. The first part judges the plate, and the second breaks ties.
fn Candidate.rank(self) -> ((Int, Int, Int), (Int, Int, Int, Int, Int)) {
  design = @offer.design
  stars = min(design.star_count(), design.device.required_stars)
  Move { west, north, turn } = @move
  (
    (design.held_count(), stars, design.value()),
    (-turn.abs(), -(west * west + north * north), north, west, turn),
  )
}
