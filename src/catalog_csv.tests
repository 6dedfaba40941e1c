const header = "name,ra,dec,kind,priority,blue_nm,red_nm,slit_arcsec\n"

fn complaint(text: Str) -> Text {
  _ = parse(text) catch e { return e.message }
  "accepted"
}

test "targets and stars are read" {
  parsed = parse(header + "a,150,2,target,7,500,700.5,14\n,,,,,,,\nb,10:00:00,-1,Star,,,,\n")
  expect parsed.sources == [
    Source {
      name: "a",
      position: Position { ra: 150, dec: 2 },
      priority: 7,
      colors: Band { blue: 500, red: 700.5 },
      slit_length: 14,
    },
    Source { name: "b", position: Position { ra: 150, dec: -1 }, kind: :star },
  ]
  expect parsed.find("b") == 1 and parsed.find("c") is none
}

test "each column reaches its source, and a star's numbers are ignored" (source: Source) {
  (at, band) = (source.position, source.colors)
  colors = if band is some(asked) { "{asked.blue},{asked.red}" } else { "," }
  length = if source.slit_length is some(own) { "{own}" } else { "" }
  line = "a,{at.ra},{at.dec},{source.kind.name},{source.priority},{colors},{length}"
  expected = match source.kind {
    :target => Source { ..source, name: "a" }
    :star => Source { name: "a", position: at, kind: :star }
  }

  expect parse(header + line).sources == [expected]
}

test "four columns are enough, in any order and as a spreadsheet writes them" {
  parsed = parse("\u{feff}Priority, Name ,RA,Dec,#mag\r\n3,\" NGC 1, core\", 1 , 2,19.5\r\n")
  expect parsed.sources
    == [Source { name: "NGC 1, core", position: Position { ra: 1, dec: 2 }, priority: 3 }]
}

test "a mistake is refused, with its line" {
  expect complaint(header + "a,1,2,,3,,,\na,1,2,,3,,,") == "line 3: a is listed twice"
  expect complaint(header + " ,1,2,,3,,,") == "line 2: the name is blank"
  expect complaint(header + "a,400,2,,3,,,").starts_with("line 2: ra must")
  expect complaint(header + "a,1,91,,3,,,").starts_with("line 2: dec must")
  expect complaint(header + "a,1,2,comet,3,,,").starts_with("line 2: kind must")
  expect complaint(header + "a,1,2,,{each("", "-1", "1.5", "1000000001")},,,")
    .starts_with("line 2: priority must")
  expect complaint(header + "a,1,2,,3,700,500,") == "line 2: blue_nm is above red_nm"
  expect complaint(header + "a,1,2,,3,500,,").starts_with("line 2: red_nm must")
  expect complaint(header + "a,1,2,,3,,,0").starts_with("line 2: slit_arcsec must")
  expect complaint(header + "a,1,2").contains("line 2")
}

test "a file with no targets or the wrong columns is refused" {
  expect complaint(header) == "it lists no targets"
  expect complaint("name,ra,dec\na,1,2") == "the first line has no column called priority"
  expect complaint("name,ra,dec,priority,blue\na,1,2,3,500")
    .starts_with("blue isn't a known column")
}

test "colors under blank headings are refused, and not left out" {
  expect complaint("name,ra,dec,priority,,\na,1,2,3,,\nb,1,2,3,500,900")
    .starts_with("line 3: column 5 has a value but no name")
}

test "a value is never skipped, unless its heading starts with #" (drawn: Text) {
  heading = each(drawn, "", " ", "#{drawn}", "slit_arcsec")
  var without = ""
  csv.add_exact_row(edit without, ["name", "ra", "dec", "priority", heading], ',')
  without.add("a,1,2,3,")
  with_value = parse(without + "7") catch _ { return }
  expect (with_value.sources == parse(without).sources) == heading.trim().starts_with("#")
}

// A comment can look like a source, or open a quote, and a name's later line like a comment or a
// blank line.
table Piece       | text: Str {
  hash            | "#"
  quote           | "\""
  line_break      | "\n"
  carriage_return | "\r"
  cells           | "c,1,2,3"
  space           | " "
  blank_line      | "\n \t\n"
}

// A blank line has a tab for each true, and a space for each false.
type Blank = List<Bool>

fn blank_text(tabs: Blank) -> Text {
  tabs.map(is_tab => if is_tab { "\t" } else { " " }).join("")
}

type Line = source(List<Piece>) | comment(List<Piece>) | blank(Blank)

test "a catalog has just the sources that aren't commented out, and its lines keep their numbers" (
  above: List<Blank>,
  lines: List<Line>,
) {
  ending = each("\n", "\r\n")
  var text: Text = each("", byte_order_mark), names: List<Text> = ["first"]
  for blank in above { text.add(blank_text(blank) + ending) }
  text.add("name,ra,dec,priority{ending}first,1,2,3")
  for index, line in lines {
    text.add(ending)
    match line {
      :source(pieces) => {
        name = "#{pieces.map(piece => piece.text).join("")}-{index}"
        text.add("\"{name.replace("\"", "\"\"")}\",1,2,3")
        names.push(name)
      }
      :comment(pieces) => text.add("#" + pieces.map(piece => piece.text).join("").replace("\n", ""))
      :blank(blank) => text.add(blank_text(blank))
    }
  }

  expect parse(text).sources.map(source => source.name) == names
  expect complaint("{text}{ending}last,1,2,x").starts_with("line {text.count("\n") + 2}: priority")
}

test "the heading is never a comment, and nor is a line with # later in it" {
  start = each("", "\u{feff}", "\n", "\u{feff}\r\n")
  heading = each("#", "\"#row\n#number\"") + ",name,ra,dec,priority"
  parsed = parse("{start}{heading}\n#1,a,1,2,3\n #2,b,1,2,3\n3,#c,1,2,3")
  expect parsed.sources.map(source => source.name) == ["b", "#c"]
  expect complaint("{start}{heading}\n#1,a,1,2,3") == "it lists no targets"
}

test "a damaged file is read or refused, and never panics" (at: u8, new_byte: u8) {
  var damaged = (header + "a,10:00:28.6,-02:12:00,target,7,500,700.5,14\n").into_bytes()
  damaged[Int(at) % damaged.size] = new_byte
  _ = complaint(damaged.utf8_lossy())
}
