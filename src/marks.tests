import ./catalog { Priority }
import ./catalog_csv

// Returns the mark of each target, in a catalog with so many stars besides.
fn marks_for(priorities: [Priority], stars: Int) -> List<Mark> {
  var text = "name,ra,dec,priority,kind\n"
  for i in 0..stars { text.add("s{i},150,0,,star\n") }
  for i, priority in priorities { text.add("g{i},150,0,{priority},\n") }
  sources = catalog_csv.parse(text)
  sources.sources[stars..].map(source => Mark.without_slit(sources, source))
}

test "many stars don't put every target in the top quarter" {
  expect marks_for([0, 1, 2, 3], 12) == [:target, :target, :target, :prized]
}

test "a target is in the top quarter if less than a quarter of the targets outrank it" (
  priorities: List<Priority>,
  stars: u8,
) {
  for i, mark in marks_for(priorities, Int(stars) + 1) {
    above = priorities.count(other => other > priorities[i])
    expect (mark is :prized) == (4 * above < priorities.size)
  }
}
