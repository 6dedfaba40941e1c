// A survey with its catalog and instrument, and the slits that follow from them.
import ./catalog { Catalog }
import ./instrument { Instrument }
import ./layout { Layout, Trouble }
import ./optics { Obstacle, Slit }
import ./projection { Plane, Pose }
import ./survey { Survey }

pub type Bench {
  pub readonly catalog: Frozen<Catalog>,
  pub readonly device: Instrument,
  pub readonly survey: Survey,
  pub readonly observed: Map<Text, Size>,
  pub readonly design: Layout,
}
  // What's shown, and what's marked ready, is never left over from another pose or other pins.
  claim identical(@observed, @survey.observed(@catalog))
  claim @design == design_for(@catalog, @device, @survey.pose, @survey.pins, @observed)
  claim @design.pins == @survey.pins and @design.device == @device

// What has become of a source on the plate that's being designed.
pub type Status =
  | chosen(Slit)
  | pinned(Slit)
  | broken_pin(Trouble)
  | observed(plate: Size)
  | blocked(Obstacle)
  | passed_over(Slit)

pub fn Bench.new(take sources: Catalog, device: Instrument, take work: Survey) -> Bench {
  observed = work.observed(sources)
  design = design_for(sources, device, work.pose, work.pins, observed)
  Bench { catalog: Frozen.of(sources), device, survey: work, observed, design }
}

pub fn Bench.move_to(edit self, pose: Pose) {
  claim @survey.pose == pose and @survey.pins == old @survey.pins

  @survey.move_to(pose)
  @design = design_for(@catalog, @device, @survey.pose, @survey.pins, @observed)
}

pub fn Bench.toggle_pin(edit self, name: Str) {
  @survey.toggle_pin(name)
  @design = design_for(@catalog, @device, @survey.pose, @survey.pins, @observed)
}

pub fn Bench.mark_ready(edit self) {
  claim if succeeds {
    @survey.plates.last() is some(plate) and plate.slits == old @design.slits
  }

  @survey.mark_ready(@design)
  @observed = @survey.observed(@catalog)
  @design = design_for(@catalog, @device, @survey.pose, @survey.pins, @observed)
}

pub fn Bench.reopen(edit self) {
  require @survey.plates.size > 0

  @survey.reopen()
  @observed = @survey.observed(@catalog)
  @design = design_for(@catalog, @device, @survey.pose, @survey.pins, @observed)
}

// How many of the catalog's targets no ready plate has taken.
pub fn Bench.unobserved_count(self) -> Int { @catalog.target_count - @observed.size }

pub fn Bench.status(self, index: Size) -> Status {
  source = @catalog.sources[index]
  if @design.slits.first_where(slit => slit.source.name == source.name) is some(slit) {
    return if @survey.pins.has(source.name) { :pinned(slit) } else { :chosen(slit) }
  }

  if @design.broken_pins.first_where(pin => pin.name == source.name) is some(pin) {
    return :broken_pin(pin.trouble)
  }

  if @observed.get(source.name) is some(plate) { return :observed(plate) }
  at = Plane.at(@survey.pose).offset(@catalog.directions[index]) else return :blocked(:off_plate)
  :passed_over(optics.cut(@device, source, at) catch obstacle { return :blocked(obstacle) })
}

fn design_for(
  sources: Catalog,
  device: Instrument,
  pose: Pose,
  pins: [Text],
  observed: Map<Text, Size>,
) -> Layout {
  claim result.pins == pins and result.device == device

  Layout.arrange(device, layout.sight(device, sources, pose), pins, observed)
}
