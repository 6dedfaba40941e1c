// The slits for a plate where it now lies: first the pins, and then the best of the rest. They're
// bare, so extra sky has no say in which are picked.
import ./catalog { Catalog, Source }
import ./instrument { Instrument, StarCount }
import ./optics { Obstacle, Slit, can_be_cut, is_bare, stands_in_way }
import ./picker { Stripe, are_apart, beats, share_a_row, stars_in, takes_any_row, value_of }
import ./projection { Offset, Plane, Pose }

// A source that's behind the plate, and where.
pub data Sighting { source: read Source, at: Offset }

pub type Trouble = moved | blocked(Obstacle) | clashes_with(Text)
pub data BrokenPin { name: Text, trouble: Trouble }

pub type Layout {
  pub readonly device: Instrument,
  pub readonly pins: List<Text>,
  pub readonly slits: List<Slit>,
  pub readonly broken_pins: List<BrokenPin>,
}
  claim are_apart(@slits)
  claim every slit in @slits { is_bare(@device, slit) }

  // No pin is dropped silently.
  claim every pin in @pins {
    is_cut(@slits, pin) or @broken_pins.any(broken => broken.name == pin)
  }

pub spec fn is_cut(slits: [Slit], name: Str) -> Bool { slits.any(slit => slit.source.name == name) }

pub spec fn pinned_among(slits: [Slit], pins: [Text]) -> [Slit] {
  slits.filter(slit => pins.has(slit.source.name))
}

// Returns the sources whose centers are behind a plate with this pose.
pub fn sight(device: Instrument, sources: Catalog, pose: Pose) -> List<Sighting> {
  claim every sighting: Sighting {
    result.has(sighting)
      == (sources.sources.has(sighting.source)
        and pose.offset_of(sighting.source.position) == sighting.at
        and 2 * sighting.at.x.units.abs() <= device.plate_width_arcsec.units
        and 2 * sighting.at.y.units.abs() <= device.plate_height_arcsec.units)
  }

  plane = Plane.at(pose)
  var sightings = List<Sighting>()
  for index, direction in sources.directions {
    at = plane.offset(direction) else continue
    if device.covers(at) {
      sightings.push(Sighting { source: sources.sources[index], at })
    }
  }

  sightings
}

// Where two pins clash, the earlier one is held. `moved` has the pins whose sources are no longer
// where they were pinned, and `observed` has the targets that earlier plates took.
pub fn Layout.arrange(
  device: Instrument,
  sightings: [Sighting],
  pins: [Text],
  moved: Set<Text>,
  observed: Map<Text, Size>,
) -> Layout {
  proved require have_own_names(sightings)
  claim result.device == device and result.pins == pins
  claim every slit in result.slits {
    is_sighted(sightings, slit) and not moved.has(slit.source.name)
  }

  claim every slit in result.slits {
    pins.has(slit.source.name) or not observed.has(slit.source.name)
  }

  claim holds_all_it_can(device, sightings, pins, moved, result.slits)
  claim every pin in result.broken_pins {
    has_true_reason(pin, device, sightings, pins, moved, result.slits)
  }

  // Nothing else that could go with the pins that are held is better.
  claim every rival: List<Slit> {
    held = pinned_among(result.slits, pins)
    if are_apart(rival)
        and every slit in rival { is_open(device, sightings, moved, observed, held, slit) } {
      not beats(held + rival, result.slits, device.required_stars)
    }
  }

  (held, broken_pins) = hold_pins(device, sightings, pins, moved)
  wanted: StarCount = max(device.required_stars - count_stars(held), 0)
  picked = best_open_slits(device, sightings, moved, observed, held, wanted)
  prove every slit in picked { not pins.has(slit.source.name) }
  prove pinned_among(held + picked, pins) == held
  Layout { device, pins, slits: held + picked, broken_pins }
}

pub fn Layout.star_count(self) -> Size { count_stars(@slits) }
pub fn Layout.value(self) -> Int { @slits.sum(slit => Int(slit.source.priority)) }
pub fn Layout.holds(self, pin: Str) -> Bool { @slits.any(slit => slit.source.name == pin) }
pub fn Layout.held_count(self) -> Size { @pins.count(pin => @holds(pin)) }

fn count_stars(slits: [Slit]) -> Size { slits.count(slit => slit.source.kind is :star) }

fn hold_pins(
  device: Instrument,
  sightings: [Sighting],
  pins: [Text],
  moved: Set<Text>,
) -> (List<Slit>, List<BrokenPin>) {
  proved require have_own_names(sightings)
  claim holds_all_it_can(device, sightings, pins, moved, result.0)
  claim every pin in result.1 {
    has_true_reason(pin, device, sightings, pins, moved, result.0)
  }

  claim are_apart(result.0)
  claim every slit in result.0 {
    is_bare(device, slit)
      and is_sighted(sightings, slit)
      and pins.has(slit.source.name)
      and not moved.has(slit.source.name)
  }

  claim every pin in pins {
    is_cut(result.0, pin) or result.1.any(broken => broken.name == pin)
  }

  var held = List<Slit>(), broken = List<BrokenPin>()
  for done, name in pins {
    invariant every slit: Slit {
      if is_bare(device, slit)
          and is_sighted(sightings, slit)
          and pins[..done].has(slit.source.name)
          and not moved.has(slit.source.name) {
        is_held_or_yields(slit, pins, held)
      }
    }

    invariant every slit in held { pins[..done].has(slit.source.name) }

    prove every slit in held { is_pinned_before(pins, slit.source.name, name) }
    if moved.has(name) {
      broken.push(BrokenPin { name, trouble: :moved })
      continue
    }

    slit = pinned_slit(device, sightings, name) catch obstacle {
      broken.push(BrokenPin { name, trouble: :blocked(obstacle) })
      continue
    }

    if held.first_where(other => share_a_row(slit, other)) is some(earlier) {
      broken.push(BrokenPin { name, trouble: :clashes_with(earlier.source.name) })
    } else {
      held.push(slit)
    }
  }

  (held, broken)
}

fn pinned_slit(device: Instrument, sightings: [Sighting], name: Str) -> Slit {
  proved require have_own_names(sightings)
  claim if succeeds {
    is_bare(device, result) and is_sighted(sightings, result) and result.source.name == name
  }

  claim every slit: Slit {
    if is_bare(device, slit) and is_sighted(sightings, slit) and slit.source.name == name {
      succeeds and result == slit
    }
  }

  claim if fails Obstacle(obstacle) { is_blocked_by(obstacle, device, sightings, name) }

  sighting = sightings.first_where(each => each.source.name == name) else fail Obstacle.off_plate
  optics.cut(device, sighting.source, sighting.at)
}

// Returns the best slits to add to those that are held.
fn best_open_slits(
  device: Instrument,
  sightings: [Sighting],
  moved: Set<Text>,
  observed: Map<Text, Size>,
  held: [Slit],
  wanted: StarCount,
) -> List<Slit> {
  claim are_apart(result)
  claim every slit in result { is_open(device, sightings, moved, observed, held, slit) }
  claim every rival: List<Slit> {
    if are_apart(rival)
        and every slit in rival { is_open(device, sightings, moved, observed, held, slit) } {
      not beats(rival, result, wanted)
    }
  }

  chosen = picker.pick(open_stripes(device, sightings, moved, observed, held), wanted)
  var slits = List<Slit>()
  for done, stripe in chosen {
    invariant slits.size == done
      and every i in 0..done { slits[i] == slit_of(sightings, chosen[i]) }
    invariant stars_in(slits) == chosen[..done].count(each => each.kind is :star)
    invariant value_of(slits) == chosen[..done].sum(each => each.priority)

    slits.push(slit_of(sightings, stripe))
  }

  slits
}

// Returns the stripes of the slits that could be added to those that are held.
fn open_stripes(
  device: Instrument,
  sightings: [Sighting],
  moved: Set<Text>,
  observed: Map<Text, Size>,
  held: [Slit],
) -> List<Stripe> {
  claim every stripe in result {
    stripe.index < sightings.size
      and stripe.is_of(slit_of(sightings, stripe))
      and is_open(device, sightings, moved, observed, held, slit_of(sightings, stripe))
  }

  claim every slit: Slit {
    if is_open(device, sightings, moved, observed, held, slit) {
      result.any(stripe => stripe.is_of(slit))
    }
  }

  var open = List<Stripe>()
  open.reserve(sightings.size)
  for index, sighting in sightings {
    source = sighting.source
    if moved.has(source.name) or observed.has(source.name) { continue }
    (first_row, end_row) = optics.rows_if_cuttable(device, source, sighting.at) catch _ { continue }
    if not held.any(other => takes_any_row(other, first_row, end_row)) {
      open.push(Stripe { index, first_row, end_row, kind: source.kind, priority: source.priority })
    }
  }

  open
}

fn slit_of(sightings: [Sighting], stripe: Stripe) -> Slit {
  Sighting { source, at } = sightings[stripe.index]
  Slit { source, at, first_row: stripe.first_row, end_row: stripe.end_row }
}

spec fn is_sighted(sightings: [Sighting], slit: Slit) -> Bool {
  sightings.any(sighting => sighting.source == slit.source and sighting.at == slit.at)
}

spec fn have_own_names(sightings: [Sighting]) -> Bool {
  every a in sightings {
    every b in sightings {
      if a.source.name == b.source.name { a == b }
    }
  }
}

pub spec fn is_pinned_before(pins: [Text], earlier: Text, later: Text) -> Bool {
  any i in 0..pins.size { pins[i] == later and pins[..i].has(earlier) }
}

// A pin that could be cut is, unless it has moved or an earlier pin has its rows.
spec fn holds_all_it_can(
  device: Instrument,
  sightings: [Sighting],
  pins: [Text],
  moved: Set<Text>,
  cut: [Slit],
) -> Bool {
  every slit: Slit {
    if is_bare(device, slit)
        and is_sighted(sightings, slit)
        and pins.has(slit.source.name)
        and not moved.has(slit.source.name) {
      is_held_or_yields(slit, pins, cut)
    }
  }
}

pub spec fn is_held_or_yields(slit: Slit, pins: [Text], cut: [Slit]) -> Bool {
  cut.has(slit) or any other in cut {
    share_a_row(slit, other) and is_pinned_before(pins, other.source.name, slit.source.name)
  }
}

// Whether the reason that's given for a pin that isn't held is true.
pub spec fn has_true_reason(
  pin: BrokenPin,
  device: Instrument,
  sightings: [Sighting],
  pins: [Text],
  moved: Set<Text>,
  cut: [Slit],
) -> Bool {
  pins.has(pin.name) and (pin.trouble is :moved) == moved.has(pin.name) and match pin.trouble {
    :moved => true
    :blocked(obstacle) => is_blocked_by(obstacle, device, sightings, pin.name)
    :clashes_with(name) => could_be_cut(device, sightings, pin.name)
      and is_pinned_before(pins, name, pin.name)
      and any other in cut {
        other.source.name == name and every slit: Slit {
          if is_bare(device, slit)
              and is_sighted(sightings, slit)
              and slit.source.name == pin.name {
            share_a_row(slit, other)
          }
        }
      }
  }
}

spec fn is_blocked_by(
  obstacle: Obstacle,
  device: Instrument,
  sightings: [Sighting],
  name: Str,
) -> Bool {
  (obstacle is :off_plate or any seen in sightings { seen.source.name == name })
    and every seen in sightings {
      if seen.source.name == name { stands_in_way(obstacle, device, seen.source, seen.at) }
    }
}

spec fn could_be_cut(device: Instrument, sightings: [Sighting], name: Str) -> Bool {
  any seen in sightings {
    seen.source.name == name and can_be_cut(device, seen.source, seen.at)
  }
}

spec fn is_open(
  device: Instrument,
  sightings: [Sighting],
  moved: Set<Text>,
  observed: Map<Text, Size>,
  held: [Slit],
  slit: Slit,
) -> Bool {
  is_bare(device, slit)
    and is_sighted(sightings, slit)
    and not moved.has(slit.source.name)
    and not observed.has(slit.source.name)
    and every other in held { not share_a_row(slit, other) }
}
