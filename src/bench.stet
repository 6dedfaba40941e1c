// A survey with its catalog and instrument, and the slits that follow from them.
import ./catalog { Catalog }
import ./instrument { Instrument }
import ./layout { Layout, Sighting, Trouble, has_true_reason, is_held_or_yields, pinned_among }
import ./optics { Obstacle, Slit, is_sound }
import ./picker { are_apart, beats, share_a_row }
import ./projection { Plane, Pose }
import ./survey { Survey, takes }

pub type Bench {
  pub readonly catalog: Frozen<Catalog>,
  pub readonly device: Instrument,
  pub readonly survey: Survey,
  pub readonly observed: Map<Text, Size>,
  pub readonly design: Layout,
}
  // What's shown, and what's marked ready, is never left over from another pose or other pins.
  claim identical(@observed, @survey.observed(@catalog))
  claim @design == design_for(@catalog, @device, @survey.pose, @survey.pins, @observed)
  claim @design.pins == @survey.pins and @design.device == @device

  // Each slit is for one of the catalog's sources, at the place where that source falls.
  claim every slit in @design.slits { is_possible(@catalog, @device, @survey.pose, slit) }

  // A target that a ready plate took isn't cut again unless it's pinned.
  claim every name: Text {
    @observed.has(name) == @survey.plates.any(plate => takes(plate.slits, @catalog, name))
  }

  claim every slit in @design.slits {
    @survey.pins.has(slit.source.name) or not @observed.has(slit.source.name)
  }

  claim every pin in @design.broken_pins {
    sightings = layout.sight(@device, @catalog, @survey.pose)
    has_true_reason(pin, @device, sightings, @survey.pins, @design.slits)
  }

  claim honors_pins(@catalog, @device, @survey.pose, @survey.pins, @design.slits)
  claim is_best(@catalog, @device, @survey.pose, @survey.pins, @observed, @design.slits)

// What has become of a source on the plate that's being designed.
pub type Status =
  | chosen(Slit)
  | pinned(Slit)
  | broken_pin(Trouble)
  | observed(plate: Size)
  | blocked(Obstacle)
  | passed_over(Slit)

pub fn Bench.new(take sources: Catalog, device: Instrument, take work: Survey) -> Bench {
  claim result.survey == work and result.device == device

  observed = work.observed(sources)
  design = design_for(sources, device, work.pose, work.pins, observed)
  Bench { catalog: Frozen.of(sources), device, survey: work, observed, design }
}

pub fn Bench.move_to(edit self, pose: Pose) {
  claim @survey.pose == pose and @survey.pins == old @survey.pins
  claim @survey.plates == old @survey.plates

  @survey.move_to(pose)
  @design = design_for(@catalog, @device, @survey.pose, @survey.pins, @observed)
}

pub fn Bench.toggle_pin(edit self, name: Str) {
  claim every pin: Text {
    @survey.pins.has(pin) == ((old @survey.pins).has(pin) != (pin == name))
  }

  claim @survey.plates == old @survey.plates

  @survey.toggle_pin(name)
  @design = design_for(@catalog, @device, @survey.pose, @survey.pins, @observed)
}

pub fn Bench.mark_ready(edit self) {
  claim succeeds == (survey.why_unready(old @design) is none)
  claim if fails { @survey == old @survey }
  claim if succeeds {
    @survey.plates.last() is some(plate)
      and @survey.plates == old @survey.plates + [plate]
      and plate.slits == old @design.slits
      and plate.pins == old @survey.pins
      and plate.pose == old @survey.pose
      and plate.device == @device
  }

  @survey.mark_ready(@design)
  @observed = @survey.observed(@catalog)
  @design = design_for(@catalog, @device, @survey.pose, @survey.pins, @observed)
}

pub fn Bench.reopen(edit self) {
  require @survey.plates.size > 0
  claim @survey.plates == (old @survey.plates)[..old @survey.plates.size - 1]
  claim every pin in old @survey.pins + (old @survey.plates)[@survey.plates.size].pins {
    @survey.pins.has(pin)
  }

  @survey.reopen()
  @observed = @survey.observed(@catalog)
  @design = design_for(@catalog, @device, @survey.pose, @survey.pins, @observed)
}

// How many of the catalog's targets no ready plate has taken.
pub fn Bench.unobserved_count(self) -> Int { @catalog.target_count - @observed.size }

pub fn Bench.status(self, index: Size) -> Status {
  source = @catalog.sources[index]
  if @design.slits.first_where(slit => slit.source.name == source.name) is some(slit) {
    return if @survey.pins.has(source.name) { :pinned(slit) } else { :chosen(slit) }
  }

  if @design.broken_pins.first_where(pin => pin.name == source.name) is some(pin) {
    return :broken_pin(pin.trouble)
  }

  if @observed.get(source.name) is some(plate) { return :observed(plate) }
  at = Plane.at(@survey.pose).offset(@catalog.directions[index]) else return :blocked(:off_plate)
  :passed_over(optics.cut(@device, source, at) catch obstacle { return :blocked(obstacle) })
}

fn design_for(
  sources: Catalog,
  device: Instrument,
  pose: Pose,
  pins: [Text],
  observed: Map<Text, Size>,
) -> Layout {
  claim result.pins == pins and result.device == device
  claim every slit in result.slits { is_possible(sources, device, pose, slit) }
  claim every slit in result.slits {
    pins.has(slit.source.name) or not observed.has(slit.source.name)
  }

  claim every pin in result.broken_pins {
    has_true_reason(pin, device, layout.sight(device, sources, pose), pins, result.slits)
  }

  claim honors_pins(sources, device, pose, pins, result.slits)
  claim is_best(sources, device, pose, pins, observed, result.slits)

  sightings = layout.sight(device, sources, pose)
  prove every slit: Slit {
    if is_possible(sources, device, pose, slit) {
      sightings.has(Sighting { source: slit.source, at: slit.at })
    }
  }

  Layout.arrange(device, sightings, pins, observed)
}

// The rules, stated from the catalog and the pose, so that they cover every step on the way to the
// slits.

// Whether a plate with this pose could have the slit.
spec fn is_possible(sources: Catalog, device: Instrument, pose: Pose, slit: Slit) -> Bool {
  sources.sources.has(slit.source)
    and pose.offset_of(slit.source.position) == slit.at
    and is_sound(device, slit)
}

// Whether every pin that could have a slit has it, unless an earlier pin has its rows.
spec fn honors_pins(
  sources: Catalog,
  device: Instrument,
  pose: Pose,
  pins: [Text],
  cut: [Slit],
) -> Bool {
  every slit: Slit {
    if is_possible(sources, device, pose, slit) and pins.has(slit.source.name) {
      is_held_or_yields(slit, pins, cut)
    }
  }
}

// Whether nothing else that could go with the held pins is better. A rival may use any source that
// isn't observed, so each of those is in the running.
spec fn is_best(
  sources: Catalog,
  device: Instrument,
  pose: Pose,
  pins: [Text],
  observed: Map<Text, Size>,
  cut: [Slit],
) -> Bool {
  held = pinned_among(cut, pins)
  every rival: List<Slit> {
    if are_apart(rival) and every slit in rival {
      is_possible(sources, device, pose, slit)
        and not observed.has(slit.source.name)
        and every other in held { not share_a_row(slit, other) }
    } {
      not beats(held + rival, cut, device.required_stars)
    }
  }
}
