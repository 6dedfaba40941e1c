// A survey with its catalog and instrument, and the slits that follow from them.
import ./angle_limit { AngleLimit }
import ./catalog { Catalog }
import ./growth { grow, is_longest, loses_nothing }
import ./instrument { Instrument }
import ./layout { Layout, Sighting, Trouble, has_true_reason, is_held_or_yields, pinned_among }
import ./optics { Obstacle, Slit, is_bare, is_sound }
import ./picker { are_apart, beats, share_a_row }
import ./projection { Plane, Pose }
import ./survey { Pin, Survey, Unready, has_left_pin, moved_names, names_of, takes }

pub type Bench {
  pub readonly catalog: Frozen<Catalog>,
  pub readonly device: Instrument,
  pub readonly survey: Survey,
  pub readonly observed: Map<Text, Size>,
  pub readonly design: Layout,
  pub readonly to_cut: List<Slit>,  // the design's slits, with their extra sky
}
  // What's shown, and what's marked ready, is never left over from another pose or other pins.
  claim identical(@observed, @survey.observed(@catalog))
  claim @design == design_for(@catalog, @device, @survey.pose, @survey.pins, @observed)
  claim @design.pins == @survey.pin_names() and @design.device == @device
  claim @to_cut == grow(@device, @design.slits)

  // Each slit is for one of the catalog's sources, at the place where that source falls.
  claim every slit in @design.slits { is_possible(@catalog, @device, @survey.pose, slit) }

  // A pin on a source has coordinates, and no slit has its name unless it's there.
  claim every pin in @survey.pins {
    if pin.position is none { @catalog.position_of(pin.name) is none }
  }
  claim every slit in @design.slits { not has_left_pin(slit.source, @survey.pins) }

  // A target that a ready plate took isn't cut again unless it's pinned.
  claim every name: Text {
    @observed.has(name) == @survey.plates.any(plate => takes(plate, @catalog, name))
  }

  claim every slit in @design.slits {
    @survey.is_pinned(slit.source.name) or not @observed.has(slit.source.name)
  }

  claim every pin in @design.broken_pins {
    sightings = layout.sight(@device, @catalog, @survey.pose)
    moved = moved_names(@survey.pins, @catalog)
    has_true_reason(pin, @device, sightings, @survey.pin_names(), moved, @design.slits)
  }

  claim honors_pins(@catalog, @device, @survey.pose, @survey.pins, @design.slits)
  claim is_best(@catalog, @device, @survey.pose, @survey.pins, @observed, @design.slits)

  // Extra sky costs no slit, shortens none and mixes no light, and no slit could have more.
  claim loses_nothing(@to_cut, @design.slits) and are_apart(@to_cut)
  claim every index, slit in @to_cut {
    is_sound(@device, slit) and is_longest(@device, @to_cut, index)
  }

// What has become of a source on the plate that's being designed.
pub type Status =
  | chosen(Slit)
  | pinned(Slit)
  | broken_pin(Trouble)
  | observed(plate: Size)
  | blocked(Obstacle)
  | passed_over(Slit)

pub fn Bench.new(take sources: Catalog, device: Instrument, take work: Survey) -> Bench {
  claim result.survey.carries_on(work) and result.device == device

  var placed = work
  placed.place_pins(sources)
  observed = placed.observed(sources)
  (design, to_cut) = slits_for(sources, device, placed, observed)
  Bench { catalog: Frozen.of(sources), device, survey: placed, observed, design, to_cut }
}

pub fn Bench.move_to(edit self, pose: Pose) {
  claim @survey.pose == pose and @survey.pins == old @survey.pins
  claim @survey.plates == old @survey.plates and @survey.limit == old @survey.limit
  claim @design == (old self).design_at(pose, old @catalog)

  @survey.move_to(pose)
  (@design, @to_cut) = slits_for(@catalog, @device, @survey, @observed)
}

// The bare slits that the plate would have if it were moved to this pose, and had these sources to
// pick from.
pub fn Bench.design_at(self, pose: Pose, sources: Catalog) -> Layout {
  claim result.pins == @design.pins and result.device == @device
  claim if pose == @survey.pose and identical(sources, @catalog) { result == @design }

  design_for(sources, @device, pose, @survey.pins, @observed)
}

pub fn Bench.set_limit(edit self, limit: AngleLimit?) {
  claim @survey.limit == limit and @survey.pose == old @survey.pose
  claim @survey.plates == old @survey.plates and @survey.pins == old @survey.pins

  @survey.set_limit(limit)
}

pub fn Bench.toggle_pin(edit self, name: Str) {
  claim every other: Text {
    @survey.is_pinned(other) == ((old @survey).is_pinned(other) != (other == name))
  }

  claim @survey.plates == old @survey.plates and @survey.limit == old @survey.limit

  @survey.toggle_pin(name, @catalog)
  (@design, @to_cut) = slits_for(@catalog, @device, @survey, @observed)
}

pub fn Bench.why_unready(self) -> Unready? { @survey.why_unready(@design) }

pub fn Bench.mark_ready(edit self) {
  claim succeeds == ((old self).why_unready() is none)
  claim @survey.limit == old @survey.limit
  claim if fails { @survey == old @survey }
  claim if succeeds {
    @survey.plates.last() is some(plate)
      and @survey.plates == old @survey.plates + [plate]
      and plate.slits == old @to_cut
      and plate.pins == (old @survey).pin_names()
      and plate.pose == old @survey.pose
      and plate.device == @device
  }

  @survey.mark_ready(@design, @to_cut)
  @observed = @survey.observed(@catalog)
  (@design, @to_cut) = slits_for(@catalog, @device, @survey, @observed)
}

pub fn Bench.reopen(edit self) {
  require @survey.plates.size > 0
  claim @survey.plates == (old @survey.plates)[..old @survey.plates.size - 1]
  claim every pin in old @survey.pins { @survey.is_pinned(pin.name) }
  claim every name in (old @survey.plates)[@survey.plates.size].pins { @survey.is_pinned(name) }
  claim @survey.limit == old @survey.limit

  @survey.reopen()
  @observed = @survey.observed(@catalog)
  (@design, @to_cut) = slits_for(@catalog, @device, @survey, @observed)
}

// How many of the catalog's targets no ready plate has taken.
pub fn Bench.unobserved_count(self) -> Int { @catalog.target_count - @observed.size }

pub fn Bench.status(self, index: Size) -> Status {
  source = @catalog.sources[index]
  if @to_cut.first_where(slit => slit.source.name == source.name) is some(slit) {
    return if @survey.is_pinned(source.name) { :pinned(slit) } else { :chosen(slit) }
  }

  if @design.broken_pins.first_where(pin => pin.name == source.name) is some(pin) {
    return :broken_pin(pin.trouble)
  }

  if @observed.get(source.name) is some(plate) { return :observed(plate) }
  at = Plane.at(@survey.pose).offset(@catalog.directions[index]) else return :blocked(:off_plate)
  :passed_over(optics.cut(@device, source, at) catch obstacle { return :blocked(obstacle) })
}

// Returns the next plate's slits, as they're picked and as they'll be cut. What's shown and what's
// saved both come from here.
fn slits_for(
  sources: Catalog,
  device: Instrument,
  work: Survey,
  observed: Map<Text, Size>,
) -> (Layout, List<Slit>) {
  design = design_for(sources, device, work.pose, work.pins, observed)
  to_cut = grow(device, design.slits)
  (design, to_cut)
}

fn design_for(
  sources: Catalog,
  device: Instrument,
  pose: Pose,
  pins: [Pin],
  observed: Map<Text, Size>,
) -> Layout {
  claim result.pins == names_of(pins) and result.device == device
  claim every slit in result.slits { is_possible(sources, device, pose, slit) }
  claim every slit in result.slits { not has_left_pin(slit.source, pins) }
  claim every slit in result.slits {
    pins.any(pin => pin.name == slit.source.name) or not observed.has(slit.source.name)
  }

  claim every pin in result.broken_pins {
    seen = layout.sight(device, sources, pose)
    moved = moved_names(pins, sources)
    has_true_reason(pin, device, seen, names_of(pins), moved, result.slits)
  }

  claim honors_pins(sources, device, pose, pins, result.slits)
  claim is_best(sources, device, pose, pins, observed, result.slits)

  sightings = layout.sight(device, sources, pose)
  prove every slit: Slit {
    if is_possible(sources, device, pose, slit) {
      sightings.has(Sighting { source: slit.source, at: slit.at })
    }
  }

  Layout.arrange(device, sightings, names_of(pins), moved_names(pins, sources), observed)
}

// The rules, stated from the catalog and the pose, so that they cover every step on the way to the
// slits.

// Whether a plate with this pose could have the slit.
spec fn is_possible(sources: Catalog, device: Instrument, pose: Pose, slit: Slit) -> Bool {
  sources.sources.has(slit.source)
    and pose.offset_of(slit.source.position) == slit.at
    and is_bare(device, slit)
}

// Whether every pin that could have a slit has it, unless its source has left it or an earlier pin
// has its rows.
spec fn honors_pins(
  sources: Catalog,
  device: Instrument,
  pose: Pose,
  pins: [Pin],
  cut: [Slit],
) -> Bool {
  every slit: Slit {
    if is_possible(sources, device, pose, slit)
        and pins.any(pin => pin.name == slit.source.name)
        and not has_left_pin(slit.source, pins) {
      is_held_or_yields(slit, names_of(pins), cut)
    }
  }
}

// Whether nothing else that could go with the held pins is better. A rival may use any source that
// isn't observed and hasn't left a pin, so each of those is in the running.
spec fn is_best(
  sources: Catalog,
  device: Instrument,
  pose: Pose,
  pins: [Pin],
  observed: Map<Text, Size>,
  cut: [Slit],
) -> Bool {
  held = pinned_among(cut, names_of(pins))
  every rival: List<Slit> {
    if are_apart(rival) and every slit in rival {
      is_possible(sources, device, pose, slit)
        and not has_left_pin(slit.source, pins)
        and not observed.has(slit.source.name)
        and every other in held { not share_a_row(slit, other) }
    } {
      not beats(held + rival, cut, device.required_stars)
    }
  }
}
