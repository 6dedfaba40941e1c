// Pins, and what becomes of them when the catalog is corrected between runs.
import server/scenarios { read_file, write_file }
import ../main { expect_sentences, no_stars, press, screen, start, visit, with_catalog }
import ../samples { lone_target, lone_target_at, trio }

const b_has_moved = "Pin not held (u unpins): b has moved in the catalog."

const record_with_bare_pin =
  `{"plates": [], "pose": {"center": {"ra": 150, "dec": 0.01}, "angle": 0}, "pins": ["b"]}`

fn set_dec_of_b(dec: Str) {
  write_file("field.csv", trio.replace("b,150,0.01,", "b,150,{dec},"))
}

test "a slit that loses its rows to two names both, and a pin wins them back" with scenarios {
  sources = "name,ra,dec,priority,slit_arcsec\nlong,150,0,5,30\nup,150,0.003,3,\ndown,150,-0.003,3,"
  with_catalog(sources, no_stars, () => {
    process = start()
    expect screen(process).contains("2 targets worth 6,")
    expect_sentences(process, ["long loses its rows to up and down."])
    press(process, " ", "\nlong is pinned on rows 947-1100.\n")
    expect screen(process).contains("1 target worth 5,")
  })
}

test "a pin isn't held while the catalog gives its name to another galaxy" with scenarios {
  with_catalog(trio, () => {
    visit("jjj ", ["2 targets worth 6"])
    set_dec_of_b("-0.01")
    visit("jj", [b_has_moved, "c has rows"])
    visit("jjj", ["a has rows"])
    visit("jjjj", ["b is pinned, but has moved in the catalog."])
    visit("\ry", [b_has_moved])
    visit("\r", ["This plate can't be marked ready"])
    expect read_file("out/plate-01.csv") is none

    set_dec_of_b("0.01")
    visit("jjj", ["b is pinned on rows", "2 targets worth 6"])
  })
}

test "unpinning and pinning again accepts a source's new place" with scenarios {
  with_catalog(trio, () => {
    visit("jjj ")
    set_dec_of_b("-0.01")
    visit("u", ["3 targets worth 15"])
    visit("jjjj ", ["b is pinned on rows 637-690."])
    visit("jjjj", ["b is pinned on rows 637-690."])
  })
}

test "a pin's slit follows a small correction, but the pin stays where it was made" with scenarios {
  with_catalog(trio, () => {
    visit("jjj ")
    set_dec_of_b("0.0102")
    visit("jjj", ["b is pinned on rows 1000-1054."])
    set_dec_of_b("0.0104")
    visit("", [b_has_moved])
  })
}

test "a pin is held after a correction of exactly 1 arcsecond, and not of 1.01" with scenarios {
  from = 100 * each(0..10)
  with_catalog(lone_target_at(from), no_stars, () => {
    visit(" ")
    write_file("field.csv", lone_target_at(from + 100))
    visit("", ["a is pinned on rows"])
    write_file("field.csv", lone_target_at(from + 101))
    visit("", ["Pin not held (u unpins): a has moved in the catalog."])
  })
}

test "a reopened plate's pin is where its slit was cut, even if its name was pinned since"
    with scenarios {
  with_catalog(trio, () => {
    visit("jjj \ry")
    set_dec_of_b("-0.01")
    if each(false, true) { visit("jjjj ", ["b is pinned on rows 637-690."]) }
    visit("by", [b_has_moved])
  })
}

test "an older record's pin keeps the coordinates that the catalog first gives it" with scenarios {
  with_catalog(trio, () => {
    write_file("out/survey.json", record_with_bare_pin)
    if each(false, true) {
      write_file("field.csv", trio.replace("\nb,", "\nrenamed,"))
      visit("", ["b is no longer in the catalog."])
      set_dec_of_b("0.01")
    }

    visit("", ["2 targets worth 6"])
    set_dec_of_b("-0.01")
    visit("", [b_has_moved])
  })
}

test "a pin whose target leaves the catalog is held again when it comes back" with scenarios {
  both = lone_target + "b,150,0,9"
  with_catalog(both, no_stars, () => {
    visit("j ", ["a is pinned on rows"])
    write_file("field.csv", both.replace("a,150,0,5\n", ""))
    visit("", ["a is no longer in the catalog.", "b has rows 997-1050."])
    write_file("field.csv", both)
    visit("", ["b loses its rows to a.", "1 target worth 5,"])
  })
}
