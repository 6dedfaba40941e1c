fn stripe(first_row: Size, end_row: Size, priority: Priority, kind: Kind = :target) -> Stripe {
  Stripe { index: 0, first_row, end_row, kind, priority }
}

fn picked(offered: [Stripe], wanted: StarCount = 0) -> Text {
  pick(offered, wanted).map(chosen => "{chosen.first_row}-{chosen.end_row}").join(" ")
}

test "two lesser targets beat the best one, and stripes may touch" {
  expect picked([stripe(2, 8, 9), stripe(0, 5, 5), stripe(5, 9, 5)]) == "5-9 0-5"
  expect picked([stripe(2, 8, 9), stripe(0, 5, 5), stripe(4, 9, 5)]) == "2-8"
  expect picked([]) == "" and picked([stripe(0, 5, 0)]) == ""
}

test "the stars that cost least are taken, and no more than are wanted" {
  offered = [
    stripe(0, 5, 9),
    stripe(1, 3, 0, :star),
    stripe(10, 15, 2),
    stripe(11, 13, 0, :star),
    stripe(20, 22, 0, :star),
  ]
  expect picked(offered, 0) == "10-15 0-5"
  expect picked(offered, 2) == "20-22 11-13 0-5"
  expect picked(offered, 4) == "20-22 11-13 1-3"
}

type Small = Int where 0 <= it <= 12
type Few = List<(Small, Small, Small, Bool)> where it.size <= 9

// Returns the wanted stars and the value, or none if two of the stripes light one row.
fn score_if_apart(stripes: [Stripe], wanted: Int) -> (Int, Int)? {
  var lit = Set<Int>()
  for each in stripes {
    for row in each.first_row..each.end_row {
      if lit.has(row) { return none }
      lit.add(row)
    }
  }

  stars = stripes.count(each => each.kind is :star)
  (min(stars, wanted), stripes.sum(each => Int(each.priority)))
}

test "it scores as well as trying every subset" (drawn: Few, wanted: Small) {
  offered = drawn.map(((first, size, value, is_star)) => {
    stripe(first, first + 1 + size / 3, value, if is_star { :star } else { :target })
  })

  var highest = (0, 0)
  for bits in 0..(1 << offered.size) {
    var subset = List<Stripe>()
    for i, each in offered {
      if ((bits >> i) & 1) == 1 { subset.push(each) }
    }

    if score_if_apart(subset, wanted) is some(score) and score > highest { highest = score }
  }

  expect score_if_apart(pick(offered, wanted), wanted) == highest
}
