import ./samples { field, middle, names_in }

test "an observed target isn't cut again, however many others are pinned" {
  var work = Bench.new(Catalog.parse(field), Instrument {}, Survey.new(middle))
  work.mark_ready()
  for star in ["s1", "s2", "s3"] {
    work.toggle_pin(star)
    expect names_in(work.design) == "rival s1 s2 s3"
  }

  work.toggle_pin("north")
  expect names_in(work.design) == "north rival s1 s2 s3"
}
