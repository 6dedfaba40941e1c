// The plates that are ready, and the place and pins of the one that's being designed.
import json { Json }
import ./catalog { Catalog, Source }
import ./instrument { Instrument }
import ./layout { Layout, is_cut }
import ./optics { Slit, is_sound }
import ./picker { are_apart, stars_in }
import ./projection { Direction, Pose }

// A plate that's ready to cut. It keeps its own copy of the instrument and its sources, so that
// later edits to those files don't change it.
pub type Plate {
  pub readonly pose: Pose,
  pub readonly device: Instrument,
  pub readonly pins: List<Text>,
  pub readonly slits: List<Slit>,
}
  // allow(slow-guard): a plate has room for few slits, since each needs rows of its own.
  claim are_apart(@slits)
  claim every slit in @slits { is_sound(@device, slit) }
  // allow(slow-guard): as above.
  claim every pin in @pins { is_cut(@slits, pin) }
  claim stars_in(@slits) >= @device.required_stars

pub type Survey {
  pub readonly plates: List<Plate> = [],
  pub readonly pose: Pose,
  pub readonly pins: List<Text> = [],  // by name, the earliest first
}

// Reading a survey tests the claims on Plate, so a file that breaks them is refused.
pub Survey is Json { is_saved = true }
pub Plate is Json

pub type Unready = broken_pin | too_few_stars | no_targets

// How far, in arcseconds, a target's coordinates may be corrected before its old slit is taken to
// have missed it.
const same_place = 1.0

pub fn Survey.new(pose: Pose) -> Survey { Survey { pose } }

pub fn Survey.move_to(edit self, pose: Pose) {
  claim self == Survey { ..old self, pose }

  @pose = pose
}

pub fn Survey.toggle_pin(edit self, name: Str) {
  claim every pin: Text { @pins.has(pin) == ((old @pins).has(pin) != (pin == name)) }
  claim @plates == old @plates and @pose == old @pose

  // The others keep their order, so a new pin never takes the rows of one that was held.
  claim if (old @pins).has(name) {
    @pins == (old @pins).filter(pin => pin != name)
  } else {
    @pins.size == old @pins.size + 1 and @pins[..old @pins.size] == old @pins
  }

  if @pins.any(pin => pin == name) { @pins.retain(pin => pin != name) } else { @pins.push(name) }
}

// Returns why a plate with these slits can't be marked ready, or none if it can.
pub fn why_unready(design: Layout) -> Unready? {
  claim (result is none)
    == (design.broken_pins.is_empty()
      and stars_in(design.slits) >= design.device.required_stars
      and design.slits.any(slit => slit.source.kind is :target))

  if not design.broken_pins.is_empty() { return :broken_pin }
  if design.star_count() < design.device.required_stars { return :too_few_stars }
  if design.slits.all(slit => slit.source.kind is :star) { return :no_targets }
  none
}

// Adds the plate, and starts the next in the same place with no pins.
pub fn Survey.mark_ready(edit self, design: Layout) {
  proved require design.pins == @pins
  claim succeeds == (why_unready(design) is none)
  claim if fails { self == old self }
  claim if succeeds { @pins.is_empty() and @pose == old @pose }
  claim if succeeds {
    @plates
      == old @plates
        + [Plate { pose: @pose, device: design.device, pins: old @pins, slits: design.slits }]
  }

  if why_unready(design) is some(reason) { fail reason }
  @plates.push(Plate { pose: @pose, device: design.device, pins: design.pins, slits: design.slits })
  @pins = []
}

// Takes the last plate back to work on. Its pins go before any that were made since.
pub fn Survey.reopen(edit self) {
  require @plates.size > 0
  claim @plates == (old @plates)[..old @plates.size - 1]
  claim every pin in old @pins + (old @plates)[@plates.size].pins { @pins.has(pin) }
  claim @pose == (old @plates)[@plates.size].pose

  plate = @plates.pop() else panic("there's a plate")
  @pose = plate.pose
  @pins = plate.pins + @pins.filter(pin => not plate.pins.has(pin))
}

// Returns the number of the latest plate that took each of the catalog's targets. All the others
// carry over.
pub fn Survey.observed(self, sources: Catalog) -> Map<Text, Size> {
  claim every name: Text {
    result.has(name) == @plates.any(plate => takes(plate.slits, sources, name))
  }

  var numbers = Map<Text, Size>()
  for index, plate in @plates {
    for slit in plate.slits {
      if is_listed_target(sources, slit.source) { numbers[slit.source.name] = index + 1 }
    }
  }

  numbers
}

pub spec fn takes(slits: [Slit], sources: Catalog, name: Str) -> Bool {
  slits.any(slit => slit.source.name == name and is_listed_target(sources, slit.source))
}

// Whether a slit was cut for a target that the catalog still has, by that name and in that place.
fn is_listed_target(sources: Catalog, cut: Source) -> Bool {
  index = sources.find(cut.name) else return false
  cut.kind is :target
    and sources.sources[index].kind is :target
    and sources.directions[index].distance_to(Direction.toward(cut.position)) <= same_place
}
