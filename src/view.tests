import csv
import system { FakeDisk }
import extra/tui { Frame }
import ./instrument { Instrument }
import ./samples { app_for, field, middle, names_in, toggle_pin }
import ./sky_view
import ./survey { Survey }
import ./units { Band }

with Fs, Disk, FileInfo, FileControl = FakeDisk.new()

const up = "\x1b[A"
const right = "\x1b[C"
const left = "\x1b[D"
const escape = "\x1b"
const backspace = "\x7f"
const end = "\x1b[F"

// The list starts as north, s1, rival, best, s2, s3, far.
fn fresh() -> App { app_for(field) }

fn type_into(edit state: App, keys: Str, size: (Int, Int) = (80, 24)) -> Frame {
  var session = ui.Session.new(size), app = PacedApp.new(state)
  session.send_keys(keys, uses_alt: false)
  _ = render(edit session, edit app)

  // The screen catches up with the keys a moment later. That would run a whole search too.
  if app.shown.dialog is not some(:searching(_)) { session.advance(1ms) }
  frame = render(edit session, edit app)
  state = app.shown
  frame
}

fn render(edit session: ui.Session, edit app: PacedApp) -> Frame {
  session.render((edit provider) => with ui.View = edit provider { show(edit app) })
}

// Presses f, and lets the search run to its end.
fn finish_search(edit state: App) {
  _ = type_into(edit state, "f")
  while state.dialog is some(:searching(_)) { state.continue_search(() => false) }
}

fn screen_after(keys: Str) -> Text {
  var state = fresh()
  type_into(edit state, keys).text()
}

fn state_after(keys: Str) -> App {
  var state = fresh()
  _ = type_into(edit state, keys)
  state
}

test "j and k move the selection, which stops at the ends and stays with its source" {
  var state = fresh()
  expect ui.highlighted_text(type_into(edit state, "k")).contains("north")
  expect ui.highlighted_text(type_into(edit state, "{end}j")).contains("far")
  expect ui.highlighted_text(type_into(edit state, "]".repeat(12))).contains("far")
  expect state.line == 0
}

test "the arrows slide the plate and the brackets turn it, by the step" {
  expect screen_after("").contains("Plate 1  10:00:00.00 +00:00:00.0  PA 0.0°")
  expect screen_after("{left}{left}{left}{up}]").contains("10:00:04.00 +00:00:20.0  PA 355.0°")
  expect screen_after("ss{up}[").contains("+00:00:00.5  PA 0.1°  step 0.5\" 0.1°")
  expect screen_after("{end}c").contains("09:59:48.00 +00:00:00.0")
}

test "sliding and centering leave the angle alone, and turning leaves the center" {
  expect state_after("[" + each(up, right, "c")).bench.survey.pose.angle == 5
  expect state_after("{up}[").bench.survey.pose.center == state_after(up).bench.survey.pose.center
}

test "the screen says why each source has a slit or doesn't" {
  expect screen_after("").contains("2 targets worth 11, and 3 of 3 stars.")
  expect screen_after("jj").contains("rival loses its rows to best.")
  expect screen_after("jjj").contains("best (500-780 nm) has rows 997-1050.")
  expect screen_after("jjj{left}{left}{left}").contains("best (500-780 nm) would lose its red end")
  expect screen_after(end).contains("far is off the plate.")
}

test "each reason why a pin can't be cut is put in its own words" {
  usual = Instrument {}
  (device, why) = each(
    (Instrument { ..usual, plate_height_arcsec: 9 }, "is off the plate"),
    (Instrument { ..usual, rows: 53 }, "would spill off the detector's top or bottom"),
    (
      Instrument { ..usual, filter_nm: Band { blue: 501, red: 800 } },
      "needs colors that the filter blocks",
    ),
    (Instrument { ..usual, central_nm: 710 }, "would lose its blue end off the detector"),
    (Instrument { ..usual, central_nm: 570 }, "would lose its red end off the detector"),
  )
  var work = Survey.new(middle)
  toggle_pin(edit work, "best")
  var state = app_for(field, device, work)
  expect type_into(edit state, "").text().contains("Pin not held (u unpins): best {why}.")
}

test "a spare star and a target with no priority say why they have no slit" {
  sources = "name,ra,dec,priority,kind\nidle,150,0.01,0,\nguide,150,0,,star"
  var state = app_for(sources, Instrument { required_stars: 0 })
  expect type_into(edit state, "").text().contains("idle is cut only if it's pinned.")
  expect type_into(edit state, "j").text().contains("guide is a spare star.")
}

fn with_extra_sky(extra_sky_arcsec: instrument.ExtraSky, sources: Str = field) -> App {
  app_for(sources, Instrument { extra_sky_arcsec })
}

test "a slit that has grown gives its whole length, and no other does" {
  var state = with_extra_sky(2.6, "{field}\nedge,150,0.05415,1,,,")
  expect type_into(edit state, "").text().contains("\nedge has rows 1971-2025.\n")
  expect type_into(edit state, "j").text().contains(`north has rows 1344-1423, and is 15.2" long.`)
  expect type_into(edit state, " ")
    .text()
    .contains(`is pinned on rows 1344-1423, and is 15.2" long.`)
  expect type_into(edit state, "j").text().contains("\ns1 has rows 1192-1215.\n")
}

test "no source is said to lose its rows to extra sky" {
  sources = "name,ra,dec,priority,kind\nidle,150,0.004,0,\na,150,0,1,\nguide,150,-0.004,,star"
  device = Instrument { required_stars: 0, extra_sky_arcsec: 20 }
  var state = app_for(sources, device)
  expect type_into(edit state, "").text().contains("idle is cut only if it's pinned.")
  expect type_into(edit state, "j").text().contains(`a has rows 897-1150, and is 50" long.`)
  expect type_into(edit state, "j").text().contains("guide is a spare star.")
}

test "both pictures draw a grown slit like one that has that length of its own" {
  sources = "name,ra,dec,priority,slit_arcsec\na,150,0,1,"
  var grown = with_extra_sky(45, sources), own = with_extra_sky(0, "{sources}100")
  var bare = with_extra_sky(0, sources)
  panels = type_into(edit grown, "").text().lines()[..21].join("\n")
  expect type_into(edit own, "").text().starts_with(panels)
  expect not type_into(edit bare, "").text().starts_with(panels)
}

test "Space pins a slit, and unpins it" {
  expect names_in(state_after("jj ").bench.design) == "north rival s1 s2 s3"
  expect names_in(state_after("jj  ").bench.design) == "best north s1 s2 s3"
}

test "a pin that's slid away is announced, and is held again when the plate comes back" {
  away = "jjj {right}{right}{right}{right}kk"
  expect screen_after(away).contains("Pin not held (u unpins): best would lose its blue end")
  expect screen_after(away + left).contains("pinned")
    and not screen_after(away + left).contains("not held")
}

test "a pin that isn't held is marked in the list, and no notice hides why" {
  shown = screen_after("{end} " + each("", "\r", "b"))
  expect shown.contains("NOT HELD") and shown.contains("(u unpins): far is off the plate.")
}

test "u gives up just the pin that's named" {
  expect screen_after("jj j {end} ")
    .contains("2 pins not held (u unpins): best shares rows with the pin on rival.")
  expect state_after("jj j {end} u").bench.survey.pin_names() == ["rival", "far"]
  expect state_after("jj uu").bench.survey.pin_names() == ["rival"]
}

test "a pin on a target that has left the catalog is announced" {
  var work = Survey.new(middle)
  toggle_pin(edit work, "gone")
  var state = app_for(field, Instrument {}, work)
  expect type_into(edit state, "").text().contains("gone is no longer in the catalog.")
}

// Returns the screen with the pins on, and no spaces or line ends, so that it doesn't matter where
// a sentence wraps. The targets called `first` and `second` want the same rows.
fn screen_with_pins(first: Str, second: Str, pins: [Text], keys: Str = "") -> Text {
  var text = "{field}\n", work = Survey.new(middle)
  csv.add_exact_row(edit text, [first, "150", "0.03", "1", "", "500.0001", "700.0001"], ',')
  csv.add_exact_row(edit text, [second, "150", "0.031", "1", "", "500.0001", "700.0001"], ',')
  for pin in pins { toggle_pin(edit work, pin, text) }
  var state = app_for(text, Instrument {}, work)
  squeezed(type_into(edit state, keys).text())
}

fn squeezed(text: Str) -> Text { text.words().list().join("") }

test "names as long as real catalogs have are shown whole, with the reason" {
  (first, second) =
    each(("SDSS J100028.61+021220.9", "SDSS J100028.62+021221.9"), ("a".repeat(60), "b".repeat(60)))
  why = "shares rows with the pin on {first}."
  shown = screen_with_pins(first, second, [first, second])
  expect shown.contains(squeezed("Pin not held (u unpins): {second} {why}"))
  expect shown.contains(squeezed("{second} (500.0001-700.0001 nm) is pinned, but {why}"))
}

test "no name crowds out the reason why a pin isn't held" {
  filler =
    each("x", "x ", "銀河", "\n", "\t", "\u{2028}", "\x1b[2J", "e\u{301}").repeat(each(1, 500))
  (first, second, gone) = ("a{filler}a", "b{filler}b", "c{filler}c")
  shown = screen_with_pins(first, second, [first, second])
  expect shown.count(squeezed("shares rows with the pin on a")) == 2
  expect shown.contains(squeezed("q quit"))
  expect screen_with_pins(first, second, [second], up.repeat(20)).count("isofftheplate.") == 2
  expect screen_with_pins(first, second, [gone]).contains(squeezed("is no longer in the catalog."))
}

test "of several pins that aren't held, each says why when it's selected" {
  shown = screen_with_pins("a", "b", ["far", "a", "b"])
  expect shown.contains(squeezed("2 pins not held (u unpins): far is off the plate."))
  expect shown.contains(squeezed("is pinned, but shares rows with the pin on a."))
}

test "a long slit that loses its rows to many names the first and counts the rest" {
  var text = "name,ra,dec,priority,slit_arcsec\nlong,150,0,1,300\n"
  for i in 1..=9 { text.add("g{i},150,-0.0{(i * 4).zero_pad(2)},1,\n") }
  var state = app_for(text)
  expect type_into(edit state, "").text().contains("long loses its rows to g1 and 8 others.")
}

// Returns the column and row of each place where the sky's panel shows the symbol.
fn on_sky(symbol: Char, keys: Str) -> List<(Int, Int)> {
  var state = fresh(), frame = Frame.new((41, 21)), places = List<(Int, Int)>()
  _ = type_into(edit state, keys)
  sky_view.draw(edit frame, state)
  for row, line in frame.text().lines() {
    for column, char in line.char_list() {
      if char == symbol { places.push((column, row)) }
    }
  }

  places
}

// A column is 14.8 arcseconds here, and a row twice that.
test "the chart has north up and east left, and its stars stay still while the plate slides" {
  expect on_sky('▮', "") == [(20, 8), (20, 10)]
  expect on_sky('·', "") == [(18, 10), (32, 10)] and on_sky('•', "jj ") == [(20, 10)]
  expect on_sky('⊠', "") == on_sky('⊠', "{right}{up}[")
  expect on_sky('!', "{end} ") == [(32, 10)]
}

test "the chart follows a plate that goes far, and zooms in on the selected source" {
  expect on_sky('*', right.repeat(16)).all(place => place.0 < 10)
  expect on_sky('▮', "++") == [(20, 10), (20, 15)]
}

test "Enter asks, and y marks the plate ready and starts the next" {
  expect screen_after("\r").contains("Mark plate 1 ready?")
  expect state_after(each("\r\r\r", "\rny", "y")).bench.survey.plates.is_empty()
  expect screen_after("\ry").contains("Plate 1 is ready as plate-01.csv, and 2 targets carry over.")
  expect names_in(state_after("\ry").bench.design) == "rival s1 s2 s3"
  expect screen_after("\ryk").contains("north is on plate 1.")
}

test "the plate doesn't move while a question is open" {
  expect state_after("\r{left}[ y").bench.survey == state_after("\ry").bench.survey
}

test "a plate that can't be marked ready says why" {
  expect screen_after("{end}c\r").contains("can't be marked ready: it needs more alignment stars.")
  expect screen_after("{end} \r").contains("can't be marked ready: move it to hold every pin")
  expect screen_after("\ry\ry\r").contains("can't be marked ready: it has no targets.")
}

test "b reopens the last plate, after asking" {
  expect screen_after("b").contains("There's no ready plate to reopen.")
  expect state_after("\rybn").bench.survey.plates.size == 1
  expect state_after("jj \ry{up}by").bench.survey == state_after("jj ").bench.survey
}

test "a sets the angle limit, which is shown until an empty line removes it" {
  expect not screen_after("").contains("limit")
  expect screen_after("a-2.5 10\r").contains("\nAngle limit 357.5° ± 10°\n")
  expect screen_after("a40 15\ra\r") == screen_after("")
}

test "outside the angle limit, the screen says so and the plate can't be marked ready" {
  outside = "Angle limit 0° ± 5°. The plate is outside the angle limit."
  expect not screen_after("a0 5\r[").contains("outside")
  expect screen_after("a0 5\r[[" + each("", "{end} ", "b")).contains(outside)
  expect not screen_after("a0 5\r[[").contains("Enter marks it ready")
  expect screen_after("a0 5\r[[\r").contains("can't be marked ready: it's outside the angle limit.")
  expect state_after("a0 5\r[[\ry").bench.survey.plates.is_empty()
  expect screen_after("a0 5\r[[]\ry").contains("Plate 1 is ready")
}

test "while she types, keys are only text, Backspace edits and Esc cancels" {
  expect screen_after("aq [sb?y").contains("q [sb?y")
  expect screen_after("a0 5\raq [sb?y{up}{escape}") == screen_after("a0 5\r")
  expect screen_after("a40 19{backspace}5\r") == screen_after("a40 15\r")
}

test "a bad limit changes nothing, and stays open to be mended" {
  (line, why) = each(
    ("40", "A limit takes two numbers: an angle and a leeway."),
    ("40 -1", "The leeway must be 0 to 90, with one decimal place at most."),
    ("40 91", "The leeway must be 0 to 90, with one decimal place at most."),
    ("361 5", "The angle must be -360 to 360, with one decimal place at most."),
  )
  refused = "a0 5\ra{line}\r"
  expect screen_after(refused).contains(why)
  expect state_after(refused).bench.survey == state_after("a0 5\r").bench.survey
  expect screen_after("{refused}{backspace.repeat(line.size)}9 9\r") == screen_after("a9 9\r")
  expect screen_after("{refused}{escape}a") == screen_after("a0 5\ra")
}

test "g is a move like any other, so it may leave a pin or the angle limit behind" {
  expect screen_after("{end}g149.95 0\r") == screen_after("{end}c")
  expect screen_after(" g330 -60\r").contains("Pin not held (u unpins): north is off the plate.")
  expect screen_after("a0 5\rg150 0 6\r").contains("outside the angle limit")
}

test "a search shows its progress, Esc stops it with nothing changed, and other keys are ignored" {
  var state = state_after("f")
  for _ in 0..5000 { state.continue_search(() => true) }
  expect type_into(edit state, "y{up}[ sga?b\rnf").text().contains("40% done")
  expect type_into(edit state, escape).text() == screen_after("")
  expect state.bench.survey == fresh().bench.survey
}

test "a key that's pressed while the last places are tried doesn't answer the offer" {
  var state = state_after("f")
  state.continue_search(() => false)
  expect type_into(edit state, "y").text().contains("100% done")
  state.continue_search(() => false)
  expect type_into(edit state, "").text().contains("Move the plate?")
}

test "an offer shows both places, and only y moves the plate, to just what was offered" {
  var state = state_after("{end} ")
  finish_search(edit state)
  some(:offer(offer)) = copy state.dialog else panic("it has an offer")
  shown = type_into(edit state, "{up}[ f\r").text()
  expect [
    "Move the plate?",
    "Here:  10:00:00.00 +00:00:00.0  PA 0.0°  0 pins held",
    "2 targets worth 11, and 3 of 3 stars",
    "There: 09:59:56.00 +00:00:00.0  PA 15.0°  1 pin held",
    "4 targets worth 22, and 3 of 3 stars",
  ].all(line => shown.contains(" {line} "))

  answer = each("y", "n", escape)
  _ = type_into(edit state, answer)
  if answer == "y" {
    expect state.bench.survey.pose == offer.pose and state.bench.design == offer.design
  } else {
    expect type_into(edit state, "").text() == screen_after("{end} ")
  }
}

test "the help fits on the screen, and closes" {
  expect screen_after("?").contains("reopen the last")
    and screen_after("?").contains("selection's rows")
  expect screen_after("?")
    .contains(each("f           find", "g           go to", "a           set"))
  expect screen_after("??") == screen_after("")
}

table Press | keys: Str {
  west      | "\x1b[C\x1b[C"
  east      | "\x1b[D\x1b[D"
  north     | "\x1b[A\x1b[A\x1b[A"
  south     | "\x1b[B\x1b[B\x1b[B"
  turn      | "[[["
  step      | "s"
  next      | "j"
  previous  | "k"
  center    | "c"
  pin       | " "
  unpin     | "u"
  zoom_in   | "+++"
  zoom_out  | "---"
  ready     | "\ry"
  reopen    | "by"
  limit     | "a10 10\r"
  no_limit  | "a\r"
}

type Presses = List<Press> where it.size <= 20

test "whatever is pressed, a pin is cut or announced, and goes only when she says" (
  presses: Presses,
) {
  set_time_limit(120s)
  var state = fresh()
  for press in presses {
    earlier = copy state.bench.survey
    text = type_into(edit state, press.keys, (80, 10)).text()
    (now, design) = (state.bench.survey, state.bench.design)
    is_all_cut = now.pin_names().all(pin => design.slits.any(slit => slit.source.name == pin))
    expect is_all_cut != text.contains("not held")

    // Only reopening takes a ready plate away, and no key changes one.
    kept = earlier.plates.size - if press is :reopen and earlier.plates.size > 0 { 1 } else { 0 }
    expect now.plates.first_items(kept) == earlier.plates[..kept]
    expect now.plates.size == kept or (press is :ready and now.plates.size == kept + 1)

    gone = earlier.pin_names().filter(pin => not now.is_pinned(pin))
    if now.plates.size > earlier.plates.size {
      slits = now.plates[earlier.plates.size].slits
      if earlier.limit is not none { expect now.pose.angle.units % 1800 <= 200 }
      expect gone.all(pin => slits.any(slit => slit.source.name == pin))
    } else {
      expect gone.size <= if press is :pin | :unpin { 1 } else { 0 }
    }
  }
}

fn single_keys(keys: Str) -> List<Text> {
  if keys.starts_with(escape) { return List.filled(keys.size / up.size, "{keys[..up.size]}") }
  keys.char_list().map(key => "{key}")
}

test "keys that come all at once do just what they do one at a time" (presses: Presses) {
  set_time_limit(120s)
  var quick = fresh(), slow = fresh()
  for press in presses {
    for key in single_keys(press.keys) { _ = type_into(edit slow, key, (0, 0)) }
  }

  shown = type_into(edit quick, presses.map(press => press.keys).join(""))
  expect quick.bench.survey == slow.bench.survey and quick.bench.to_cut == slow.bench.to_cut
  expect quick.selected() == slow.selected() and shown.text() == type_into(edit slow, "").text()
}

test "it draws on a screen of any size, at any zoom" {
  var state = fresh()
  keys = each("?", "\r", "f", "a1\r", "g0 90\r", "a90 1\r", "+".repeat(15), "-".repeat(25))
  size = each((0, 0), (1, 1), (30, 6), (33, 7), (200, 60))
  expect type_into(edit state, keys, size).rows == size.1
}
