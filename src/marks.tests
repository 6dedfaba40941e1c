import ./catalog { Priority }

// Returns the mark of each target, in a catalog with so many stars besides.
fn marks_for(priorities: [Priority], stars: Int) -> List<Mark> {
  var text = "name,ra,dec,priority,kind\n"
  for i in 0..stars { text.add("s{i},150,0,,star\n") }
  for i, priority in priorities { text.add("g{i},150,0,{priority},\n") }
  sources = Catalog.parse(text)
  sources.sources[stars..].map(source => Mark.without_slit(sources, source))
}

test "many stars don't put every target in the top quarter" {
  expect marks_for([0, 1, 2, 3], 12) == [:target, :target, :target, :prized]
}
