import ./catalog_csv

test "the sources near a place are a catalog of their own, which always has the first" {
  whole = catalog_csv.parse("name,ra,dec,priority\nfirst,9,9,1\nfar,0,0.011,2\nwest,359.99,0,3")
  near = sources_near(whole, Position { ra: 0, dec: 0 }, 37.0)
  expect near.sources == [whole.sources[2], whole.sources[0]] and near.find("first") == 1
}
