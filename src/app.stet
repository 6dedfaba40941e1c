// What the observer is doing at the bench. This module knows nothing about the screen.
import ./bench { Bench }
import ./camera { Camera }
import ./catalog { Catalog, Source }
import ./edit_check { EditCheck, EditedFile, Loaded }
import ./instrument { Instrument }
import ./projection { Plane, Pose, Step }
import ./search { Offer, Search }
import ./sky { Position }
import ./survey { Survey, Unready }
import ./typed { Mistake }

pub type Dialog = help | mark_ready | reopen | set_limit | go_to | searching(Search) | offer(Offer)

// The answer to the last key, which shows until the next.
pub type Notice =
  | marked_ready
  | unready(Unready)
  | edited(EditedFile)
  | nothing_to_reopen
  | nothing_better
  | all_ruled_out

// A slide is so many steps to the west and north. A turn is so many toward the east, which is
// counterclockwise.
pub type Move = slide(F64, F64) | turn(Int) | center_on_selected

pub type App {
  pub readonly bench: Bench,
  pub readonly list: Frozen<List<Size>>,  // each source's index in the catalog, in the order shown
  pub readonly line: Size = 0,            // the one in the list that's selected
  pub readonly camera: Camera,
  pub readonly step: Step = :coarse,
  pub readonly dialog: Dialog? = none,
  pub readonly notice: Notice? = none,
  pub entry: Text = "",                   // what's been typed into the open dialog
  pub readonly mistake: Mistake? = none,  // why that was last refused
  check: Frozen<EditCheck>,
}

// With no saved survey, the plate starts in the middle of the field.
pub fn App.new(
  take sources: Loaded<Catalog>,
  take device: Loaded<Instrument>,
  take saved: Survey?,
) -> App {
  claim result.bench.device == device.value
  claim if saved is some(earlier) { result.bench.survey.carries_on(earlier) }

  check = Frozen.of(EditCheck { catalog: sources.snapshot, instrument: device.snapshot })
  work = saved else Survey.new(Pose { center: sources.value.most_central().position })
  camera = Camera.new(work.pose.center)
  started = Bench.new(sources.value, device.value, work)
  App { list: Frozen.of(list_order(started)), bench: started, camera, check }
}

pub fn App.selected(self) -> Size { @list[@line] }
pub fn App.selected_source(self) -> read Source { @bench.catalog.sources[@selected()] }

// Moves the selection down the list, or up if `lines` is negative, and stops at its ends.
pub fn App.select_by(edit self, lines: Int) {
  @line = (@line + lines).clamp(0, @list.size - 1)
  @follow(@bench.survey.pose)
}

pub fn App.select_first(edit self) { @select_by(-@list.size) }
pub fn App.select_last(edit self) { @select_by(@list.size) }

pub fn App.next_step(edit self) { @step = Step.all[(Int(@step) + 1) % Step.all.size] }

pub fn App.zoom_by(edit self, steps: Int) {
  @camera.zoom_by(steps)
  @camera.center_on(@subject(@bench.survey.pose))
}

pub fn App.pose_after(self, move: Move, from: Pose) -> Pose {
  match move {
    :slide(west, north) => from.slid(west * @step.arcseconds, north * @step.arcseconds)
    :turn(steps) => from.turned(@step.degrees * steps)
    :center_on_selected => Pose { center: @selected_source().position, angle: from.angle }
  }
}

// It leaves the camera, which has followed the plate on its way.
pub fn App.move_to(edit self, pose: Pose) {
  claim @bench.survey.pose == pose

  @bench.move_to(pose)
  @relist()
}

// Keeps a plate with this pose in the camera's view.
pub fn App.follow(edit self, pose: Pose) { @camera.follow(@subject(pose), @bench.device) }

pub fn App.toggle_pin(edit self) { @bench.toggle_pin(@bench.catalog.sources[@selected()].name) }

// Gives up the first pin that isn't held, which is the one that the screen names.
pub fn App.unpin_broken(edit self) {
  if @bench.design.broken_pins.first() is some(pin) { @bench.toggle_pin(pin.name) }
}

pub fn App.open_help(edit self) { @dialog = :help }

pub fn App.ask_to_mark_ready(edit self) {
  if @check.first_edited() is some(file) {
    @notice = :edited(file)
  } else if @bench.why_unready() is some(reason) {
    @notice = :unready(reason)
  } else {
    @dialog = :mark_ready
  }
}

pub fn App.ask_to_reopen(edit self) {
  if @bench.survey.plates.is_empty() { @notice = :nothing_to_reopen } else { @dialog = :reopen }
}

pub fn App.ask_for_limit(edit self) { @ask_for_line(:set_limit) }
pub fn App.ask_for_place(edit self) { @ask_for_line(:go_to) }

pub fn App.start_search(edit self) { @dialog = :searching(Search.new(@bench, @step)) }

// Tries more places, until `should_pause` says so. The call after the last of them gives the
// outcome, so that a key that was pressed meanwhile still finds the search open.
pub fn App.continue_search(edit self, should_pause: fn() -> Bool) {
  some(:searching(running)) = edit @dialog else return
  if not running.is_done() {
    running.try_next()
    while not (running.is_done() or should_pause()) { running.try_next() }
    return
  }

  (@dialog, @notice) = match running.outcome() {
    :offer(offer) => (:offer(offer), none)
    :nothing_better => (none, :nothing_better)
    :all_ruled_out => (none, :all_ruled_out)
  }
}

// Does what the open dialog asks about, and closes it. If what was typed is bad, it stays open.
pub fn App.confirm(edit self) {
  claim if old @dialog is some(:offer(offer)) {
    @bench.survey.pose == offer.pose
      and @bench.design == (old @bench).design_at(offer.pose, old @bench.catalog)
  }

  {
    match @dialog else return {
      :help | :searching(_) => {}
      :mark_ready => @mark_ready()
      :reopen => @bench.reopen()
      :set_limit => @bench.set_limit(typed.read_limit(@entry))
      :go_to => @bench.move_to(typed.read_place(@entry, @bench.survey.pose.angle))
      :offer(offer) => @bench.move_to(offer.pose)
    }
  } catch mistake {
    @mistake = mistake
    return
  }

  @dialog = none
  @relist()
  @follow(@bench.survey.pose)
}

// Closes the dialog, and clears the notice.
pub fn App.dismiss(edit self) { (@dialog, @notice) = (none, none) }

fn App.ask_for_line(edit self, dialog: Dialog) { (@dialog, @entry, @mistake) = (dialog, "", none) }

// She may have edited a file while the question was open.
fn App.mark_ready(edit self) {
  claim before Bench.mark_ready(_) { last EditCheck.first_edited returned none }

  if @check.first_edited() is some(file) {
    @notice = :edited(file)
    return
  }

  @notice = :marked_ready
  @bench.mark_ready() catch reason { @notice = :unready(reason) }
}

// The chart follows the plate, but from close up it follows the selected source across the plate.
fn App.subject(self, pose: Pose) -> Position {
  at = Plane.at(pose).offset(@bench.catalog.directions[@selected()])
  is_behind_plate = at is some(offset) and @bench.device.covers(offset)
  if @camera.is_close() and is_behind_plate { @selected_source().position } else { pose.center }
}

// Brings the list up to date with the plate. The selection stays with its source.
fn App.relist(edit self) {
  selected = @selected()
  @list = Frozen.of(list_order(@bench))
  @line = @list.find(selected) else panic("every source is listed")
}

type Section = behind_plate | waiting | observed

// The sources behind the plate come first, from its top down as on the detector. The others follow
// by priority, with the observed ones last.
fn list_order(work: Bench) -> List<Size> {
  plane = Plane.at(work.survey.pose)

  // A large catalog is read far more quickly in its own order than by priority.
  sections = List.filled_by(work.catalog.sources.size, index => section_of(work, plane, index))
  var behind = List<Size>(), waiting = List<Size>(), observed = List<Size>()
  for index in work.catalog.by_priority {
    match sections[index] {
      :behind_plate => behind.push(index)
      :waiting => waiting.push(index)
      :observed => observed.push(index)
    }
  }

  var heights = behind.map(index => {
    at = plane.offset(work.catalog.directions[index]) else panic("it's behind the plate")
    (at.y.units, index)
  })

  heights.sort_by_int(entry => -entry.0)
  heights.map(entry => entry.1) + waiting + observed
}

fn section_of(work: Bench, plane: Plane, index: Int) -> Section {
  if plane.offset(work.catalog.directions[index]) is some(at) and work.device.covers(at) {
    return :behind_plate
  }

  if work.observed.has(work.catalog.sources[index].name) { :observed } else { :waiting }
}
