// Which lines of a catalog are read, and which are passed over.
import server/scenarios { run_command, write_file }
import ../main { contents_of, no_stars, visit, with_catalog }
import ../samples { lone_target, trio }

test "a line that's commented out is skipped, but still counted" with scenarios {
  commented = trio.replace("\nc,", "\n#c,").replace("\na,", "\n# faint ones, \"later\na,")
  with_catalog(commented, () => {
    visit("", ["2 to observe", "2 targets worth 6"])

    write_file("field.csv", commented.replace("a,150,0,5", "a,150,0,x"))
    expect run_command("field.csv out").stderr.starts_with("slitmask: field.csv: line 3: priority")

    write_file("field.csv", commented.replace("#c,", `"#c",`))
    visit("jj", ["2 targets worth 14", "#c has rows"])
  })
}

test "a comment needn't be UTF-8, but the rest of the catalog must" with scenarios {
  latin_degree_sign: List<u8> = [0xb0]
  with_catalog(concat([trio, "\n# 5", latin_degree_sign]), () => {
    visit("", ["2 targets worth 14"])

    write_file("field.csv", concat([trio, "\nd", latin_degree_sign, ",150,0,1,,,"]))
    expect run_command("field.csv out").stderr == "slitmask: field.csv: it isn't UTF-8 text\n"
  })
}

test "a lone carriage return doesn't end a comment" with scenarios {
  with_catalog(lone_target + "# c\rb,150,0.01,1\n", no_stars, () => {
    visit("", [" 1 to observe"])
  })
}

test "a line of only spaces or tabs is passed over, and still counted" with scenarios {
  spaced = " \nname,ra,dec,priority\n\t\na,150,0,5\n  "
  with_catalog(spaced.replace(",5", ",x"), no_stars, () => {
    expect run_command("field.csv out").stderr.starts_with("slitmask: field.csv: line 4: priority")

    write_file("field.csv", spaced)
    visit("", ["1 to observe"])

    write_file("field.csv", spaced.replace("\na,", "\n\"a\n \nb\","))
    visit("\ry")
    expect contents_of("plate-01.csv").contains("\n\"a\n \nb\",target,")
  })
}
