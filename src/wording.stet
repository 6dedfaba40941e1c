// The sentences that explain the plate to the observer.
import printf
import extra/tui
import ./angle_limit { AngleLimit }
import ./app { Notice }
import ./bench { Bench }
import ./catalog { Source }
import ./cutting_list
import ./instrument { Instrument }
import ./layout { BrokenPin, Layout, Trouble }
import ./optics { Slit }
import ./picker
import ./projection { Pose }
import ./survey { Unready }

// A sentence has at most three names, so even with the longest it takes only a few lines of 80.
const max_name_columns = 64

// Says what's wrong with the first pin that isn't held, or none if they all are.
pub fn broken_pin_alert(work: Bench) -> Text? {
  pin = try work.design.broken_pins.first()
  count = work.design.broken_pins.size
  heading = if count == 1 { "Pin not held" } else { "{count} pins not held" }
  "{heading} (u unpins): {shown(pin.name)} {reason(work, pin)}."
}

// Names the first of the lists with these numbers, or returns none if there are none.
pub fn mismatch_alert(lists: [Int]) -> Text? {
  file = cutting_list.file_name(try lists.first())
  heading = if lists.size == 1 { "" } else { "{lists.size} lists differ. " }
  "{heading}{file} doesn't match its plate. For a fresh list, remove it and restart."
}

pub fn contents(design: Layout) -> Text {
  targets = (design.slits.size - design.star_count()).with_noun("target", "targets")
  "{targets} worth {design.value()}, and {design.star_count()} of {design.device.required_stars} stars"
}

// Two lines on a place and its plate, for comparing it with another.
pub fn place(heading: Str, pose: Pose, design: Layout) -> Text {
  pins = design.held_count().with_noun("pin", "pins")
  "{heading} {pose.center.sexagesimal()}  PA {pose.angle}°  {pins} held\n{contents(design)}"
}

pub fn limit(given: AngleLimit) -> Text {
  "Angle limit {given.angle.text().without_trailing_zeros()}° ± {given.leeway.text().without_trailing_zeros()}°"
}

pub fn notice(work: Bench, what: Notice) -> Text {
  match what {
    :marked_ready => {
      file = cutting_list.file_name(work.survey.plates.size)
      left = work.unobserved_count().with_noun("target carries", "targets carry")
      "Plate {work.survey.plates.size} is ready as {file}, and {left} over."
    }
    :unready(why) => "This plate can't be marked ready: {remedy(why)}."
    :edited(file) => "The {file.name} has changed. Quit and start again."
    :nothing_to_reopen => "There's no ready plate to reopen."
    :nothing_better => "Nothing better nearby."
    :all_ruled_out => "No place nearby keeps your pins within the angle limit."
  }
}

table remedy(why: Unready) -> Str {
  :broken_pin    => "move it to hold every pin, or unpin"
  :outside_limit => "it's outside the angle limit"
  :too_few_stars => "it needs more alignment stars"
  :no_targets    => "it has no targets"
}

// Says what a source is, and why it has a slit or doesn't.
pub fn describe(work: Bench, index: Size) -> Text {
  source = work.catalog.sources[index]
  fate = match work.status(index) {
    :chosen(slit) => "has {extent(work.device, slit)}"
    :pinned(slit) => "is pinned on {extent(work.device, slit)}"
    :broken_pin(trouble) => "is pinned, but {trouble_text(trouble)}"
    :observed(plate) => "is on plate {plate}. Pin it to observe it again"
    :blocked(obstacle) => "{obstacle.message}"
    :passed_over(slit) => why_passed_over(work, slit)
  }

  "{shown(source.name)}{needs(source)} {fate}."
}

fn reason(work: Bench, pin: BrokenPin) -> Text {
  if work.catalog.find(pin.name) is none { return "is no longer in the catalog" }
  trouble_text(pin.trouble)
}

fn trouble_text(trouble: Trouble) -> Text {
  match trouble {
    :moved => "has moved in the catalog"
    :blocked(obstacle) => obstacle.message
    :clashes_with(name) => "shares rows with the pin on {shown(name)}"
  }
}

// The rivals are bare, since extra sky only takes rows that were left over.
fn why_passed_over(work: Bench, slit: Slit) -> Text {
  rivals = work.design.slits.filter(other => picker.share_a_row(slit, other))
  match rivals.map(other => shown(other.source.name)) {
    [] => if slit.source.kind is :star { "is a spare star" } else { "is cut only if it's pinned" }
    [only] => "loses its rows to {only}"
    [first, second] => "loses its rows to {first} and {second}"
    [first, ..] => "loses its rows to {first} and {rivals.size - 1} others"
  }
}

// A name from the catalog may be any length, and may have line breaks in it.
fn shown(name: Str) -> Text {
  tui.truncate(printf.replace_control_chars(name), max_name_columns)
}

fn needs(source: Source) -> Text {
  band = source.colors else return ""
  " ({band.blue.text().without_trailing_zeros()}-{band.red.text().without_trailing_zeros()} nm)"
}

fn extent(device: Instrument, slit: Slit) -> Text {
  rows = "rows {slit.first_row}-{slit.end_row - 1}"
  if slit.extra_sky == 0 { return rows }
  "{rows}, and is {slit.length(device).text().without_trailing_zeros()}\" long"
}
