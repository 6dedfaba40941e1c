// Searches, from pressing f to the answer.
import tasks
import server/scenarios { HostProcess, becomes_true, read_file }
import ../main {
  contents_of, expect_sentences, far_north, kill, no_stars, pin, press, quit, screen, select,
  sky_settings, start, start_upright, upright, visit, with_catalog,
}
import ../samples { demo, heading, pair, spread }

// Presses the keys and f, and waits for an offer that shows all of these.
fn expect_offer(process: HostProcess, keys: Str, expected: [Str]) {
  press(process, "{keys}f", "Move the plate?")
  for text in expected { expect screen(process).contains(text) }
}

// Answers the offer, and waits for the plate to be at this place with the question gone.
fn answer(process: HostProcess, key: Str, place: Str) {
  process.type_text(key)
  expect becomes_true(2s, () => not screen(process).contains("Move the plate?"))
  expect screen(process).lines()[0].contains(place)
}

// Expects an offer of this place, worth so much, and turns it down.
fn decline_offer(process: HostProcess, keys: Str, place: Str, value: Int) {
  expect_offer(process, keys, ["There: {place}", "worth {value},"])
  answer(process, "\x1b", upright)
}

test "a coarse search and then a medium one find the demo's best plate, which is kept"
    with scenarios {
  with_catalog(demo, () => {
    process = start()
    earlier = screen(process)
    expect_offer(process, "", ["PA 40.0°", "worth 170, and 3 of 3", "worth 93, and 3 of 3"])
    press(process, "n", earlier)

    expect_offer(process, "", [])
    answer(process, "y", "10:00:22.44 +02:11:42.6  PA 40.0°")
    expect screen(process).contains("worth 170")

    expect_offer(process, "s", [])
    answer(process, "y", "10:00:22.44 +02:11:42.6  PA 53.0°")
    _ = tasks.sleep(510ms)
    kill(process)
    visit("", ["10:00:22.44 +02:11:42.6  PA 53.0°", "worth 171"])
  })
}

test "a search keeps a pin, though a plate without it is worth more" with scenarios {
  with_catalog(demo, () => {
    process = start()
    select(process, "gal-013")
    expect_offer(process, " ", ["PA 40.0°  1 pin held"])
    answer(process, "y", "10:00:25.11 +02:12:02.6  PA 40.0°")
    expect screen(process).contains("worth 161") and screen(process).contains("is pinned on rows")
  })
}

test "an angle limit steers the search, outlasts its plate, and leaves a ready one alone"
    with scenarios {
  with_catalog(demo, () => {
    first = start()
    press(first, "a120 15\r", "outside the angle limit")
    press(first, "\r", "can't be marked ready")
    expect screen(first).contains("PA 0.0°")
    expect_offer(first, "", [])
    answer(first, "y", "10:00:25.11 +02:10:22.6  PA 285.0°")
    expect screen(first).contains("worth 160") and not screen(first).contains("outside")
    press(first, "\ry", "Plate 1 is ready")
    quit(first)

    list = contents_of("plate-01.csv")
    visit("", ["Plate 2 ", "Angle limit 120° ± 15°"])
    visit("a0 10\r", ["Angle limit 0° ± 10°"])
    expect contents_of("plate-01.csv") == list

    visit("by\ry", ["Plate 1 ", "PA 285.0°", "outside the angle limit"])
    expect read_file("out/plate-01.csv") is none
    visit("a\r\ry", ["Plate 1 is ready"])
    expect contents_of("plate-01.csv") == list
  })
}

test "a search turns the plate to part two targets, by the step and within the limit"
    with scenarios {
  with_catalog(heading + pair, no_stars, () => {
    process = start_upright()
    center = "10:00:00.00 +00:00:00.0"
    expect_offer(process, "", ["There: {center}  PA 10.0°", "worth 8,"])
    press(process, "yf", "Nothing better nearby.")
    decline_offer(process, "g150 0 0\rs", "{center}  PA 9.0°", 8)
    press(process, "sf", "Nothing better nearby.")
    decline_offer(process, "sa175 5\r", "{center}  PA 350.0°", 8)
    expect not screen(process).contains("outside")
    decline_offer(process, "a42.5 0\r", "{center}  PA 42.5°", 8)

    process.type_text("a\r")
    for name in ["a", "b"] { pin(process, name) }
    decline_offer(process, "", "{center}  PA 10.0°  2 pins held", 8)
  })
}

test "a search slides to a better target, unless that would cost a held pin" with scenarios {
  with_catalog(heading + spread, no_stars, () => {
    process = start_upright()
    expect screen(process).contains("worth 6,")
    decline_offer(process, "", far_north, 14)
    if each(false, true) { pin(process, "far") }
    pin(process, "low")
    press(process, "f", "Nothing better nearby.")
  })
}

test "a search says so if no place keeps the pins within the angle limit" with scenarios {
  with_catalog(heading + spread, no_stars, () => {
    process = start_upright()
    pin(process, "low")
    press(process, "a90 0\rsf", "No place nearby keeps your pins within the angle limit.")
    expect screen(process).contains(upright)
    decline_offer(process, "ss", "10:00:00.00 -00:01:20.0  PA 90.0°", 1)
  })
}

test "a search counts only the targets that are still to be observed" with scenarios {
  with_catalog(
    heading + spread,
    no_stars,
    () => decline_offer(start_upright(), "\ry", far_north, 9),
  )
}

test "a search gives up value for a required star" with scenarios {
  with_catalog(heading + spread.replace("0.08,9,", "0.08,,star"), `{"required_stars": 1}`, () => {
    process = start_upright()
    expect_offer(process, "", ["There: {far_north}", "worth 5, and 1 of 1", "worth 6, and 0 of 1"])
  })
}

test "a search offers the same place with extra sky as without" with scenarios {
  (setting, a, far) = each(
    ("10", `a has rows 446-600, and is 30" long.`, `far has rows 1905-2025, and is 23.2" long.`),
    ("0", "a has rows 496-550.", "far has rows 1938-1992."),
  )
  with_catalog(heading + "a,150,0,5,\nfar,150,0.0801,9,", sky_settings(setting), () => {
    process = start_upright()
    expect_offer(process, "", ["There: {far_north}", "worth 14,"])
    answer(process, "y", far_north)
    expect_sentences(process, [a, far])
  })
}

test "q quits during a search, and the move before it is saved" with scenarios {
  with_catalog(demo, () => {
    visit("[f")
    visit("", ["PA 5.0°"])
  })
}
