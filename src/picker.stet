// Picks the best set of slits whose stripes share no row.
//
// This is weighted interval scheduling. With the slits in order of their top rows, the best choice
// among the first n either leaves out the last one, or adds it to the best choice among those that
// are wholly below it. That's worked out for each number of stars that may still be wanted.
import ./instrument { StarCount }
import ./optics { Slit }

// Stars come first, but only as many count as are wanted.
data Score { stars: Int, value: Int }

pub fn share_a_row(a: Slit, b: Slit) -> Bool {
  claim result == (max(a.first_row, b.first_row) < min(a.end_row, b.end_row))

  a.first_row < b.end_row and b.first_row < a.end_row
}

pub spec fn are_apart(slits: [Slit]) -> Bool {
  every i in 0..slits.size {
    every j in 0..i { not share_a_row(slits[i], slits[j]) }
  }
}

pub spec fn stars_in(slits: [Slit]) -> Int { slits.count(slit => slit.source.kind is :star) }
pub spec fn value_of(slits: [Slit]) -> Int { slits.sum(slit => slit.source.priority) }

// Whether `rival` has more of the stars that are wanted, or as many and a higher value.
pub spec fn beats(rival: [Slit], chosen: [Slit], wanted: Int) -> Bool {
  (min(stars_in(rival), wanted), value_of(rival))
    > (min(stars_in(chosen), wanted), value_of(chosen))
}

// Returns the chosen slits from the top down. A slit that adds nothing is left out.
pub fn pick(offered: [Slit], wanted: StarCount) -> List<Slit> {
  claim are_apart(result)
  claim every slit in result { offered.has(slit) }
  claim every rival: List<Slit> {
    if are_apart(rival) and every slit in rival { offered.has(slit) } {
      not beats(rival, result, wanted)
    }
  }

  slits = offered.sorted_by(slit => slit.end_row)
  below = count_below(slits)
  chosen = trace_back(slits, below, best_scores(slits, below, wanted), wanted)
  prove every rival: List<Slit> {
    if are_apart(rival) and every slit in rival { offered.has(slit) } {
      not beats(rival, chosen, wanted)
    }
  } by {
    nothing_beats_best(slits, below, slits.size, wanted, rival)
  }

  chosen
}

// For each slit, how many are wholly below it.
fn count_below(slits: [Slit]) -> List<Size> {
  proved require is_rising(slits)
  claim counts_below(slits, result)

  slits.map(slit => slits.partition_point(other => other.end_row <= slit.first_row))
}

// The result's [n][wanted] is the best score among the first n slits.
fn best_scores(slits: [Slit], below: [Size], most_wanted: StarCount) -> List<List<Score>> {
  proved require counts_below(slits, below)
  claim result.size == slits.size + 1 and holds_best(result, slits, below, most_wanted)

  var scores: List<List<Score>> = [List.filled(most_wanted + 1, Score { stars: 0, value: 0 })]
  for n, slit in slits {
    invariant scores.size == n + 1 and holds_best(scores, slits, below, most_wanted)

    var row = List<Score>()
    for wanted in 0..most_wanted + 1 {
      invariant row.size == wanted
      invariant every k in 0..wanted {
        (row[k].stars, row[k].value) == best(slits, below, n + 1, k)
      }

      gained = stars_gained(slit, wanted)
      rest = scores[below[n]][wanted - gained]
      taken = Score { stars: rest.stars + gained, value: rest.value + slit.source.priority }
      skipped = scores[n][wanted]
      is_better = (taken.stars, taken.value) > (skipped.stars, skipped.value)
      row.push(if is_better { taken } else { skipped })
    }

    scores.push(row)
  }

  scores
}

fn trace_back(
  slits: [Slit],
  below: [Size],
  scores: [List<Score>],
  wanted: StarCount,
) -> List<Slit> {
  proved require counts_below(slits, below)
  proved require scores.size == slits.size + 1 and holds_best(scores, slits, below, wanted)
  claim are_apart(result)
  claim every slit in result { slits.has(slit) }
  claim (min(stars_in(result), wanted), value_of(result)) == best(slits, below, slits.size, wanted)

  var chosen = List<Slit>(), n = slits.size, missing = wanted
  while n > 0 {
    invariant 0 <= n <= slits.size and missing == max(wanted - stars_in(chosen), 0)
    invariant every slit in chosen {
      every i in 0..n { slits[i].end_row <= slit.first_row }
    }

    invariant best(slits, below, slits.size, wanted).0
      == wanted - missing + best(slits, below, n, missing).0
    invariant best(slits, below, slits.size, wanted).1
      == value_of(chosen) + best(slits, below, n, missing).1

    if scores[n][missing] == scores[n - 1][missing] {
      n -= 1
    } else {
      chosen.push(slits[n - 1])
      missing -= stars_gained(slits[n - 1], missing)
      n = below[n - 1]
    }
  }

  chosen
}

fn stars_gained(slit: Slit, wanted: Int) -> Int {
  if slit.source.kind is :star and wanted > 0 { 1 } else { 0 }
}

// The proof that the choice is the best.

spec fn is_rising(slits: [Slit]) -> Bool {
  every i in 0..slits.size {
    every j in 0..i { slits[j].end_row <= slits[i].end_row }
  }
}

spec fn counts_below(slits: [Slit], below: [Size]) -> Bool {
  below.size == slits.size and every i in 0..slits.size {
    below[i] <= i
      and every j in 0..slits.size { (j < below[i]) == (slits[j].end_row <= slits[i].first_row) }
  }
}

// The recurrence, as (stars, value).
spec fn best(slits: [Slit], below: [Size], n: Int, wanted: Int) -> (Int, Int) {
  decreases n

  if not (0 < n <= slits.size and n <= below.size and below[n - 1] < n) { return (0, 0) }
  gained = if slits[n - 1].source.kind is :star and wanted > 0 { 1 } else { 0 }
  rest = best(slits, below, below[n - 1], wanted - gained)
  taken = (rest.0 + gained, rest.1 + slits[n - 1].source.priority)
  skipped = best(slits, below, n - 1, wanted)
  if taken > skipped { taken } else { skipped }
}

spec fn holds_best(scores: [List<Score>], slits: [Slit], below: [Size], most_wanted: Int) -> Bool {
  every n in 0..scores.size {
    scores[n].size == most_wanted + 1 and every k in 0..most_wanted + 1 {
      (scores[n][k].stars, scores[n][k].value) == best(slits, below, n, k)
    }
  }
}

proof fn nothing_beats_best(slits: [Slit], below: [Size], n: Int, wanted: Int, rival: [Slit]) {
  require is_rising(slits), counts_below(slits, below), 0 <= n <= slits.size, wanted >= 0
  require are_apart(rival),
    every slit in rival {
      any i in 0..n { slits[i] == slit }
    }

  claim (min(stars_in(rival), wanted), value_of(rival)) <= best(slits, below, n, wanted)
  decreases n

  if n == 0 { return }
  if rival.find(slits[n - 1]) is some(at) {
    // The rival's other slits don't clash with this one and end no higher, so they're below it.
    gained = if slits[n - 1].source.kind is :star and wanted > 0 { 1 } else { 0 }
    nothing_beats_best(slits, below, below[n - 1], wanted - gained, rival.without(at))
  } else {
    nothing_beats_best(slits, below, n - 1, wanted, rival)
  }
}
