// What a start makes of the folder: its lock, its lists and its settings.
import json
import server/scenarios {
  CommandResult, read_file, read_file_bytes, remove_file, run_command, write_file,
}
import ../instrument { Instrument }
import ../main { contents_of, press, quit, screen, start, visit, with_catalog }
import ../samples { field, lone_target }
import ../units { Band }

// It differs from the usual one in every setting.
const other_instrument = Instrument {
  plate_width_arcsec: 310,
  plate_height_arcsec: 380,
  slit_width_arcsec: 0.7,
  slit_length_arcsec: 8.5,
  extra_sky_arcsec: 1.5,
  star_box_arcsec: 5,
  required_stars: 2,
  columns: 1900,
  rows: 1401,
  arcsec_per_pixel: 0.25,
  spill_rows: 3,
  nm_per_pixel: 0.16,
  central_nm: 610,
  filter_nm: Band { blue: 480, red: 790 },
}

test "a second copy keeps out of a folder that's open" with scenarios {
  with_catalog(field, () => {
    first = start()
    expect run_command("field.csv out")
      == CommandResult { exit_code: 1, stderr: "slitmask: out is open in another slitmask\n" }
    press(first, "\ry", "Plate 1 is ready")
  })
}

test "it says why it can't start, and leaves the files alone" with scenarios {
  with_catalog(field, () => {
    write_file("bad.csv", "name,ra,dec,priority\na,1,2,x")
    expect run_command("bad.csv out") == CommandResult {
      exit_code: 1,
      stderr: "slitmask: bad.csv: line 2: priority must be a whole number from 0 to a billion\n",
    }

    expect run_command("none.csv out").stderr == "slitmask: none.csv: no such file or folder\n"
    expect run_command("field.csv out").stderr.contains("can't use the terminal")

    write_file("out/plate-01.csv", "someone's work")
    expect run_command("field.csv out").stderr.contains("out has plate-01.csv, but no record")
    expect read_file("out/plate-01.csv") == "someone's work"

    write_file("out/survey.json", "shopping list")
    expect run_command("field.csv out").stderr.contains("out can't be used. In survey.json")
    expect read_file("out/survey.json") == "shopping list"
  })
}

test "a list of other slits than the record's plate has is named on the screen" with scenarios {
  with_catalog(field, () => {
    visit("\ry")
    with_best = contents_of("plate-01.csv")
    visit("byjj \ry")
    expect contents_of("plate-01.csv").contains("rival")

    // It's like this if a printed record is put back, after the disk failed during that run.
    write_file("out/plate-01.csv", with_best)
    expect screen(start()).contains("plate-01.csv doesn't match")
  })
}

test "whatever a list holds, it's left alone, and is named unless it's just its plate's" (
  kept: u8,
  added: List<u8>,
  is_first: Bool,
) with scenarios {
  set_time_limit(120s)
  with_catalog(field, () => {
    visit("\ry\ry")
    name = if is_first { "plate-01.csv" } else { "plate-02.csv" }
    written = contents_of(name).into_bytes()
    for found in [written, concat([written, added]), concat([written.first_items(kept), added])] {
      write_file("out/{name}", found)
      process = start()
      expect screen(process).contains("{name} doesn't match") == (found != written)
      quit(process)
      expect read_file_bytes("out/{name}") == found
    }
  })
}

test "a list stops being named once it's written afresh, or its plate is reopened" with scenarios {
  with_catalog(field, () => {
    visit("\ry\ry")
    for name in ["plate-01.csv", "plate-02.csv"] { write_file("out/{name}", "") }
    process = start()
    expect screen(process).contains("2 lists differ. plate-01.csv doesn't match")
    press(process, "by\ry", "\nplate-01.csv doesn't match")
    quit(process)

    remove_file("out/plate-01.csv")
    visit("")
    expect contents_of("plate-01.csv").contains("best")
    expect not screen(start()).contains("doesn't match")
  })
}

test "an edit to the instrument changes the next plate, and not those that are ready"
    with scenarios {
  with_catalog(field, () => {
    visit("\ry")
    list = read_file("out/plate-01.csv")
    usual = read_file("out/instrument.json") else panic("it's written at the first start")

    write_file("out/instrument.json", usual.replace(`"required_stars": 3`, `"required_stars": 4`))
    visit("\r", ["it needs more alignment stars"])
    expect read_file("out/plate-01.csv") == list
  })
}

test "a survey that has lost its instrument.json doesn't go on with the usual instrument"
    with scenarios {
  with_catalog(field, `{"slit_width_arcsec": 0.7}`, () => {
    visit("\ry")
    remove_file("out/instrument.json")
    visit("\ry")
    expect contents_of("plate-02.csv").contains("\nrival,target,-36.0000,3.6000,0.7000,")
  })
}

test "lost settings come back as the last ready plate had them, without the edits since"
    with scenarios {
  with_catalog(lone_target + "b,150,0,4", `{"required_stars": 0, "slit_width_arcsec": 0.7}`, () => {
    visit("\ry", ["Plate 1 is ready"])
    write_file(
      "out/instrument.json",
      `{"required_stars": 0, "slit_width_arcsec": 1.5, "extra_sky_arcsec": 5}`,
    )
    visit("j", [`b has rows 972-1075, and is 20" long.`])
    remove_file("out/instrument.json")
    visit("j", ["b has rows 997-1050."])
    expect json.decode_strict<Instrument>(contents_of("instrument.json"))
      == Instrument { slit_width_arcsec: 0.7, extra_sky_arcsec: 0, required_stars: 0 }
  })
}

test "whichever files are lost, they come back as they were, or it won't start" with scenarios {
  with_catalog(field, () => {
    visit("\ry")
    write_file("out/instrument.json", json.pretty(json.encode(other_instrument)) + "\n")
    visit("\ry")
    names: List<Text> = ["instrument.json", "survey.json", "plate-01.csv", "plate-02.csv"]
    whole = names.map(name => contents_of(name))
    lost = names.filter(_ => each(false, true))
    for name in lost { remove_file("out/{name}") }

    if not lost.has("survey.json") {
      visit("")
      expect names.map(name => contents_of(name)) == whole
    } else if not (lost.has("plate-01.csv") and lost.has("plate-02.csv")) {
      expect run_command("field.csv out").stderr.contains("but no record of that plate")
    }
  })
}

test "an instrument with a misspelled or impossible setting is refused" with scenarios {
  with_catalog(field, () => {
    _ = run_command("field.csv out")
    (name, value) = each(("stars", "4"), ("rows", "0"), ("filter_nm", `{"blue":700,"red":500}`))
    write_file("out/instrument.json", "\{\"{name}\": {value}}")
    expect run_command("field.csv out").stderr.contains("In instrument.json: \"{name}\"")
  })
}

test "extra sky is 0 to 60 in tenths, and any other is refused with the folder left alone"
    with scenarios {
  with_catalog(field, () => {
    visit("\ry")
    expect contents_of("instrument.json").contains(`"extra_sky_arcsec": 0.0,`)
    names: List<Text> = ["survey.json", "plate-01.csv"]
    earlier = names.map(name => contents_of(name))
    (range, places) = ("must be 0 to 60", "must have at most 1 digits after the point")
    for (bad, why) in [("-1", range), ("60.1", range), ("2.55", places)] {
      write_file("out/instrument.json", "\{\"extra_sky_arcsec\": {bad}}")
      expect run_command("field.csv out") == CommandResult {
        exit_code: 1,
        stderr: "slitmask: out can't be used. In instrument.json: \"extra_sky_arcsec\" {why}\n",
      }

      expect names.map(name => contents_of(name)) == earlier
    }

    for good in ["0", "60", "0.1", "2.50"] {
      write_file("out/instrument.json", "\{\"extra_sky_arcsec\": {good}}")
      visit("")
      expect names.map(name => contents_of(name)) == earlier
    }
  })
}
