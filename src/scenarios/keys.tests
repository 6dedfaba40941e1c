// The keys that move the plate, the selection and the chart. view.tests has more.
import server/scenarios { write_file }
import ../main { no_stars, press, screen, screen_after, start, visit, with_catalog }
import ../samples { demo }

test "the plate starts on the middle source, and the keys , . and = stand in for [ ] and +"
    with scenarios {
  sources = "name,ra,dec,priority\nn,150,0.03,1\nm,150,0.01,1\ns,150,-0.03,9"
  with_catalog(sources, no_stars, () => {
    write_file("twin/instrument.json", no_stars)
    (process, twin) = (start(), start("field.csv twin"))
    expect screen(process).contains("10:00:00.00 +00:00:36.0  PA 0.0°")
    turned = screen_after(process, ",,.")
    expect turned.contains("PA 5.0°") and screen_after(twin, "[[]") == turned
    zoomed = screen_after(process, "=")
    expect zoomed != turned and screen_after(twin, "+") == zoomed
  })
}

test "PgDn and PgUp go ten lines, and stop at the ends of the list" with scenarios {
  var text = "name,ra,dec,priority\n"
  for n in 0..25 {
    text.add("t{n.zero_pad(2)},150,{(0.048 - 0.004 * F64(n)).to_fixed(3)},1\n")
  }

  with_catalog(text, no_stars, () => {
    process = start()
    (page_down, page_up, home) = ("\x1b[6~", "\x1b[5~", "\x1b[H")
    for (key, selected) in [
      ("", "t00"),
      (page_down, "t10"),
      (page_down, "t20"),
      (page_down, "t24"),
      (page_up, "t14"),
      (home, "t00"),
      (page_up, "t00"),
    ] {
      expect screen_after(process, key).contains("\n{selected} ")
    }
  })
}

test "g goes to the place that's typed, which is kept" with scenarios {
  with_catalog(demo, () => {
    there = "10:00:24.00 +02:12:00.0  PA 35.5°"
    visit(each("g150.1 2.2 35.5\r", "g10:00:24 +02:12:00 -324.5\r"), [there, "worth 142"])
    visit("\x1b[A", ["+02:12:20.0  PA 35.5°"])
    visit("g150.1 2.2\r", [there, "worth 142"])
  })
}

test "a bad place stays open, and nothing moves or quits" with scenarios {
  with_catalog(demo, () => {
    (line, why) = each(
      ("150.1", "A place takes"),
      ("150.1 91", "The declination must be"),
      ("150.1 2.2 35.55", "The angle must be"),
      ("q", "A place takes"),
    )
    process = start()
    earlier = screen(process)
    press(process, "g{line}\r", why)
    press(process, "\x1b", earlier)
  })
}
