// How the filter and the extra sky shape a plate's slits.
import server/scenarios { becomes_true, read_file, remove_file, write_file }
import ../main {
  contents_of, expect_sentences, pin, press, quit, screen, sky_settings, start_upright, visit,
  with_catalog,
}
import ../samples { heading, trio }

const guided_pair =
  "name,ra,dec,priority,kind,slit_arcsec\na,150,0,5,,\nb,150,0.025,3,,14\nguide,150,-0.025,,star,"

test "a filter that blocks the central color rules out targets, and no star" with scenarios {
  sources = trio.replace("5,target,,", "5,target,700,750")
  with_catalog(sources, `{"filter_nm": {"blue": 690, "red": 800}}`, () => {
    visit("jj", ["1 target worth 5, and 3 of 3 stars", "c needs colors that the filter blocks."])
    visit("jjj", ["b needs colors that the filter blocks."])
    visit("\ry", ["Plate 1 is ready"])
    visit("jjjj", ["a (700-750 nm) is on plate 1."])
  })
}

test "with the setting left out, or 0, no slit grows" with scenarios {
  settings = if each(false, true) { sky_settings("0", 1) } else { `{"required_stars": 1}` }
  with_catalog(guided_pair, settings, () => {
    process = start_upright()
    expect_sentences(process, [
      "a has rows 997-1050.",
      "b has rows 1437-1510.",
      "guide has rows 562-585.",
    ])
    expect screen(process).contains("worth 8,")
  })
}

test "slits get their extra sky, and a ready plate keeps it until it's reopened" with scenarios {
  with_catalog(guided_pair, sky_settings("5", 1), () => {
    first = start_upright()
    (b, guide) = (`b has rows 1412-1535, and is 24" long.`, "guide has rows 562-585.")
    expect_sentences(first, [`a has rows 972-1075, and is 20" long.`, b, guide])
    expect screen(first).contains("worth 8,")
    pin(first, "a")
    expect_sentences(first, [`a is pinned on rows 972-1075, and is 20" long.`, b, guide])
    expect screen(first).contains("worth 8,")
    press(first, "\ry", "Plate 1 is ready")
    quit(first)

    list = contents_of("plate-01.csv")
    pose = "150.0000000,0.0000000,0.0"
    expect list.lines() == [
      "name,kind,x_arcsec,y_arcsec,width_arcsec,length_arcsec,first_row,last_row,priority,pinned,ra,dec,plate_ra,plate_dec,plate_angle",
      "b,target,0.0000,90.0000,1.0000,24.0000,1412,1535,3,no,150.0000000,0.0250000,{pose}",
      "a,target,0.0000,0.0000,1.0000,20.0000,972,1075,5,yes,150.0000000,0.0000000,{pose}",
      "guide,star,0.0000,-90.0000,4.0000,4.0000,562,585,0,no,150.0000000,-0.0250000,{pose}",
    ]

    if each(false, true) { remove_file("out/plate-01.csv") }
    write_file("out/instrument.json", sky_settings("2.5", 1))
    second = start_upright()
    expect becomes_true(2s, () => read_file("out/plate-01.csv") == list)
    expect screen(second).contains("0 to observe") and not screen(second).contains("doesn't match")
    press(second, "by", "worth 8,")
    expect_sentences(second, [
      `a is pinned on rows 984-1063, and is 15" long.`,
      `b has rows 1424-1523, and is 19" long.`,
    ])
  })
}

test "a slit near the plate's edge takes as much extra sky as fits" with scenarios {
  with_catalog(heading + "edge,150,0.0534,4,\nout,150,-0.0545,9,", sky_settings("5"), () => {
    process = start_upright()
    expect_sentences(process, [
      `edge has rows 1944-2025, and is 15.4" long.`,
      "out is off the plate.",
    ])
    expect screen(process).contains("worth 4,")
    press(process, "\x1b[A", "+00:00:20.0")
    expect_sentences(process, [`edge has rows 1833-1937, and is 20" long.`])
  })
}
