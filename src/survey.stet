// The plates that are ready, and the place and pins of the one that's being designed.
import json { Json }
import ./angle_limit { AngleLimit, keeps_to }
import ./catalog { Catalog, Source }
import ./growth
import ./instrument { Instrument }
import ./layout { Layout, is_cut }
import ./optics { Slit, is_sound }
import ./picker { are_apart, stars_in }
import ./projection { Angle, Pose, is_same_place, rounding_allowance }
import ./sky { Position }

// A plate that's ready to cut. It keeps its own copy of the instrument and its sources, so that
// later edits to those files don't change it.
pub type Plate {
  pub readonly pose: Pose,
  pub readonly device: Instrument,
  pub readonly pins: List<Text>,
  pub readonly slits: List<Slit>,
}
  // allow(slow-guard): a plate has room for few slits, since each needs rows of its own.
  claim are_apart(@slits)
  claim every slit in @slits { is_sound(@device, slit) }
  // allow(slow-guard): as above.
  claim every pin in @pins { is_cut(@slits, pin) }
  claim stars_in(@slits) >= @device.required_stars

// A pin belongs to its name and to the coordinates that it was made at. One from an older record
// has none until a catalog lists its name.
pub data Pin { name: Text, position: Position? }

pub type Survey {
  pub readonly plates: List<Plate> = [],
  pub readonly pose: Pose,
  pub readonly pins: List<Pin> = [],  // the earliest first
  pub readonly limit: AngleLimit? = none,
}

// Reading a survey tests the claims on Plate, so a file that breaks them is refused.
pub Survey is Json {
  is_saved = true
  version = 2
  fn upgrade(take old: SurveyV1) -> Survey {
    pins = old.pins.map(name => Pin { name, position: none })
    Survey { plates: old.plates, pose: old.pose, pins }
  }
}

pub Plate is Json

// An older record, whose pins are only names.
data SurveyV1 { plates: List<Plate> = [], pose: Pose, pins: List<Text> = [] }
pub SurveyV1 is Json

pub type Unready = broken_pin | outside_limit | too_few_stars | no_targets

pub fn Survey.new(pose: Pose) -> Survey { Survey { pose } }

// Whether this is the saved survey, with at most some coordinates for pins that had none.
pub spec fn Survey.carries_on(self, saved: Survey) -> Bool {
  @plates == saved.plates
    and @pose == saved.pose
    and @limit == saved.limit
    and @pins.size == saved.pins.size
    and every index, pin in saved.pins {
      @pins[index].name == pin.name and (pin.position is none or @pins[index] == pin)
    }
}

pub fn Survey.move_to(edit self, pose: Pose) {
  claim self == Survey { ..old self, pose }

  @pose = pose
}

pub fn Survey.set_limit(edit self, limit: AngleLimit?) {
  claim self == Survey { ..old self, limit }

  @limit = limit
}

pub fn Survey.allows(self, angle: Angle) -> Bool {
  claim result == keeps_to(angle, @limit)

  if @limit is some(limit) { limit.allows(angle) } else { true }
}

pub fn Survey.is_outside_limit(self) -> Bool { not @allows(@pose.angle) }

pub fn names_of(pins: [Pin]) -> List<Text> { pins.map(pin => pin.name) }
pub fn Survey.pin_names(self) -> List<Text> { names_of(@pins) }
pub fn Survey.is_pinned(self, name: Str) -> Bool { @pins.any(pin => pin.name == name) }

// Pins the name where the catalog now has it, or takes its pin off, wherever that was made.
pub fn Survey.toggle_pin(edit self, name: Str, sources: Catalog) {
  claim every other: Text {
    @is_pinned(other) == ((old self).is_pinned(other) != (other == name))
  }

  claim @plates == old @plates and @pose == old @pose and @limit == old @limit

  // The others keep their order, so a new pin never takes the rows of one that was held.
  claim if (old self).is_pinned(name) {
    @pins == (old @pins).filter(pin => pin.name != name)
  } else {
    @pins == old @pins + [Pin { name, position: sources.position_of(name) }]
  }

  if @is_pinned(name) {
    @pins.retain(pin => pin.name != name)
  } else {
    @pins.push(Pin { name, position: sources.position_of(name) })
  }
}

// Gives the catalog's coordinates to the pins that have none.
pub fn Survey.place_pins(edit self, sources: Catalog) {
  claim @carries_on(old self)
  claim every index, pin in old @pins {
    if pin.position is none { @pins[index].position == sources.position_of(pin.name) }
  }

  @pins = @pins.map(pin => Pin { ..pin, position: pin.position else sources.position_of(pin.name) })
}

// Returns the names that the catalog now puts somewhere other than where they were pinned.
pub fn moved_names(pins: [Pin], sources: Catalog) -> Set<Text> {
  claim every name: Text {
    result.has(name)
      == any source in sources.sources { source.name == name and has_left_pin(source, pins) }
  }

  var moved = Set<Text>()
  for pin in pins {
    listed = sources.position_of(pin.name) else continue
    if not pin.is_at(listed) { moved.add(pin.name) }
  }

  moved
}

pub spec fn has_left_pin(source: Source, pins: [Pin]) -> Bool {
  pins.any(pin => pin.name == source.name and not pin.is_at(source.position))
}

pub fn Pin.is_at(self, position: Position) -> Bool {
  @position is some(own) and is_same_place(own, position)
}

// Returns why the next plate can't be marked ready with these slits, or none if it can.
pub fn Survey.why_unready(self, design: Layout) -> Unready? {
  claim (result is none)
    == (design.broken_pins.is_empty()
      and keeps_to(@pose.angle, @limit)
      and stars_in(design.slits) >= design.device.required_stars
      and design.slits.any(slit => slit.source.kind is :target))

  if not design.broken_pins.is_empty() { return :broken_pin }
  if @is_outside_limit() { return :outside_limit }
  if design.star_count() < design.device.required_stars { return :too_few_stars }
  if design.slits.all(slit => slit.source.kind is :star) { return :no_targets }
  none
}

// Adds the plate, and starts the next in the same place with no pins. `to_cut` is the design's
// slits with their extra sky.
pub fn Survey.mark_ready(edit self, design: Layout, to_cut: [Slit]) {
  proved require to_cut == growth.grow(design.device, design.slits)
  proved require design.pins == @pin_names()
  proved require every slit in design.slits { not has_left_pin(slit.source, @pins) }
  claim succeeds == ((old self).why_unready(design) is none)
  claim if fails { self == old self }
  claim if succeeds {
    @pins.is_empty() and @pose == old @pose and @limit == old @limit
  }

  claim if succeeds {
    @plates
      == old @plates + [
        Plate { pose: @pose, device: design.device, pins: (old self).pin_names(), slits: to_cut },
      ]
  }

  // No plate is ready without what she pinned.
  claim if succeeds {
    @plates.last() is some(plate) and every pin in old @pins {
      plate.slits.any(slit => slit.source.name == pin.name and pin.is_at(slit.source.position))
    }
  }

  // Nor are its slits at an angle that she ruled out.
  claim if succeeds {
    @plates.last() is some(plate) and keeps_to(plate.pose.angle, old @limit)
  }

  if @why_unready(design) is some(reason) { fail reason }
  @plates.push(Plate { pose: @pose, device: design.device, pins: design.pins, slits: to_cut })
  @pins = []
}

// Takes the last plate back to work on. Its pins go before any that were made since.
pub fn Survey.reopen(edit self) {
  require @plates.size > 0
  claim @plates == (old @plates)[..old @plates.size - 1]
  claim every pin in old @pins { @is_pinned(pin.name) }
  claim every name in (old @plates)[@plates.size].pins { @is_pinned(name) }
  claim @pose == (old @plates)[@plates.size].pose and @limit == old @limit

  // The plate's own pins are where their slits were cut, and the others are as they were.
  claim every pin in @pins {
    plate = (old @plates)[@plates.size]
    if plate.pins.has(pin.name) {
      plate.slits.any(slit => slit.source.name == pin.name and pin.position == slit.source.position)
    } else {
      (old @pins).has(pin)
    }
  }

  plate = @plates.pop() else panic("there's a plate")
  @pose = plate.pose
  @pins = plate.pins.map(name => plate.pin_as_cut(name))
    + @pins.filter(pin => not plate.pins.has(pin.name))
}

fn Plate.pin_as_cut(self, name: Str) -> Pin {
  slit = @slits.first_where(each => each.source.name == name) else panic("every pin is cut")
  Pin { name, position: slit.source.position }
}

// Returns the number of the latest plate that took each of the catalog's targets. All the others
// carry over.
pub fn Survey.observed(self, sources: Catalog) -> Map<Text, Size> {
  claim every name: Text {
    result.has(name) == @plates.any(plate => takes(plate, sources, name))
  }

  // No target goes without a spectrum because it was taken for observed.
  claim every source in sources.sources {
    if result.has(source.name) {
      any plate in @plates {
        any slit in plate.slits { lets_through(plate, slit, source.position) }
      }
    }
  }

  var numbers = Map<Text, Size>()
  for index, plate in @plates {
    for slit in plate.slits {
      if plate.observes(slit, sources) { numbers[slit.source.name] = index + 1 }
    }
  }

  numbers
}

// Whether the light from this place on the sky falls between the slit's edges, or on one, to
// within a thousandth of an arcsecond, which is 10 units.
spec fn lets_through(plate: Plate, slit: Slit, position: Position) -> Bool {
  (x, y) = (2 * slit.at.x.units, 2 * slit.at.y.units)
  width = optics.slit_width(plate.device, slit.source).units + 2 * 10
  length = optics.whole_length(plate.device, slit) + 2 * 10
  plate.pose.offset_of(position) is some(at)
    and x - width <= 2 * at.x.units <= x + width
    and y - length <= 2 * at.y.units <= y + length
}

pub spec fn takes(plate: Plate, sources: Catalog, name: Str) -> Bool {
  plate.slits.any(slit => slit.source.name == name and plate.observes(slit, sources))
}

// Whether a slit was cut for a target that the catalog still has, by that name and in that place,
// and didn't miss it.
fn Plate.observes(self, slit: Slit, sources: Catalog) -> Bool {
  cut = slit.source
  listed = sources.sources[sources.find(cut.name) else return false]
  at = @pose.offset_of(listed.position) else return false
  cut.kind is :target
    and listed.kind is :target
    and is_same_place(listed.position, cut.position)
    and ((at.x - slit.at.x).abs() - rounding_allowance) * 2 <= optics.slit_width(@device, cut)
    and ((at.y - slit.at.y).abs() - rounding_allowance) * 2 <= slit.length(@device)
}
