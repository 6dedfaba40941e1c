// Picks the best set of slits whose stripes share no row.
//
// This is weighted interval scheduling. With the stripes in order of their top rows, the best
// choice among the first n either leaves out the last one, or adds it to the best choice among
// those that are wholly below it. That's worked out for each number of stars that may still be
// wanted.
import ./catalog { Kind, Priority }
import ./instrument { StarCount }
import ./optics { Slit }

// All that picking needs of a slit, and its source's place in the caller's list. Unlike a slit it
// owns no memory, which matters since a search may weigh hundreds of millions.
pub data Stripe { index: Size, first_row: Size, end_row: Size, kind: Kind, priority: Priority }
  where first_row < end_row

// Stars come first, but only as many count as are wanted.
data Score { stars: Int, value: Int }

pub fn share_a_row(a: Slit, b: Slit) -> Bool {
  claim result == (max(a.first_row, b.first_row) < min(a.end_row, b.end_row))

  takes_any_row(a, b.first_row, b.end_row)
}

// Whether the slit has any of the rows from `first_row` up to, but not including, `end_row`.
pub fn takes_any_row(slit: Slit, first_row: Size, end_row: Size) -> Bool {
  first_row < slit.end_row and slit.first_row < end_row
}

pub spec fn are_apart(slits: [Slit]) -> Bool {
  every i in 0..slits.size {
    every j in 0..i { not share_a_row(slits[i], slits[j]) }
  }
}

pub spec fn stars_in(slits: [Slit]) -> Int { slits.count(slit => slit.source.kind is :star) }
pub spec fn value_of(slits: [Slit]) -> Int { slits.sum(slit => slit.source.priority) }

// Whether `rival` has more of the stars that are wanted, or as many and a higher value.
pub spec fn beats(rival: [Slit], chosen: [Slit], wanted: Int) -> Bool {
  (min(stars_in(rival), wanted), value_of(rival))
    > (min(stars_in(chosen), wanted), value_of(chosen))
}

pub spec fn Stripe.is_of(self, slit: Slit) -> Bool {
  @first_row == slit.first_row
    and @end_row == slit.end_row
    and @kind == slit.source.kind
    and @priority == slit.source.priority
}

// Whether each stripe is wholly below those before it.
pub spec fn is_falling(stripes: [Stripe]) -> Bool {
  every i in 0..stripes.size {
    every j in 0..i { stripes[i].end_row <= stripes[j].first_row }
  }
}

pub spec fn score_of(stripes: [Stripe], wanted: Int) -> (Int, Int) {
  (
    min(stripes.count(stripe => stripe.kind is :star), wanted),
    stripes.sum(stripe => stripe.priority),
  )
}

// Returns the chosen stripes from the top down. One that adds nothing is left out.
pub fn pick(offered: [Stripe], wanted: StarCount) -> List<Stripe> {
  claim is_falling(result)
  claim every stripe in result { offered.has(stripe) }
  claim every rival: List<Slit> {
    if are_apart(rival) and every slit in rival { offered.any(stripe => stripe.is_of(slit)) } {
      (min(stars_in(rival), wanted), value_of(rival)) <= score_of(result, wanted)
    }
  }

  var stripes = copy offered
  stripes.sort_by_int(stripe => stripe.end_row)
  below = count_below(stripes)
  chosen = trace_back(stripes, below, best_scores(stripes, below, wanted), wanted)
  prove every rival: List<Slit> {
    if are_apart(rival) and every slit in rival { offered.any(stripe => stripe.is_of(slit)) } {
      (min(stars_in(rival), wanted), value_of(rival)) <= score_of(chosen, wanted)
    }
  } by {
    nothing_beats_best(stripes, below, stripes.size, wanted, rival)
  }

  chosen
}

// For each stripe, how many are wholly below it.
fn count_below(stripes: [Stripe]) -> List<Size> {
  proved require is_rising(stripes)
  claim counts_below(stripes, result)

  stripes.map(stripe => stripes.partition_point(other => other.end_row <= stripe.first_row))
}

// The result's [wanted][n] is the best score among the first n stripes.
fn best_scores(stripes: [Stripe], below: [Size], most_wanted: StarCount) -> List<List<Score>> {
  proved require counts_below(stripes, below)
  claim result.size == most_wanted + 1 and holds_best(result, stripes, below)

  var scores = List<List<Score>>()
  for wanted in 0..most_wanted + 1 {
    invariant scores.size == wanted and holds_best(scores, stripes, below)

    var row = List.filled(stripes.size + 1, Score { stars: 0, value: 0 })
    for n, stripe in stripes {
      invariant every i in 0..n + 1 {
        (row[i].stars, row[i].value) == best(stripes, below, i, wanted)
      }

      gained = stars_gained(stripe, wanted)
      rest = if gained == 0 { row[below[n]] } else { scores[wanted - 1][below[n]] }
      taken = Score { stars: rest.stars + gained, value: rest.value + stripe.priority }
      skipped = row[n]
      is_better = (taken.stars, taken.value) > (skipped.stars, skipped.value)
      row[n + 1] = if is_better { taken } else { skipped }
    }

    scores.push(row)
  }

  scores
}

fn trace_back(
  stripes: [Stripe],
  below: [Size],
  scores: [List<Score>],
  wanted: StarCount,
) -> List<Stripe> {
  proved require counts_below(stripes, below)
  proved require scores.size == wanted + 1 and holds_best(scores, stripes, below)
  claim is_falling(result)
  claim every stripe in result { stripes.has(stripe) }
  claim score_of(result, wanted) == best(stripes, below, stripes.size, wanted)

  var chosen = List<Stripe>(), n = stripes.size, missing = wanted
  while n > 0 {
    invariant missing == max(wanted - chosen.count(stripe => stripe.kind is :star), 0)
    invariant every stripe in chosen {
      every i in 0..n { stripes[i].end_row <= stripe.first_row }
    }

    invariant best(stripes, below, stripes.size, wanted).0
      == wanted - missing + best(stripes, below, n, missing).0
    invariant best(stripes, below, stripes.size, wanted).1
      == score_of(chosen, wanted).1 + best(stripes, below, n, missing).1

    if scores[missing][n] == scores[missing][n - 1] {
      n -= 1
    } else {
      chosen.push(stripes[n - 1])
      missing -= stars_gained(stripes[n - 1], missing)
      n = below[n - 1]
    }
  }

  chosen
}

fn stars_gained(stripe: Stripe, wanted: Int) -> Int {
  if stripe.kind is :star and wanted > 0 { 1 } else { 0 }
}

// The proof that the choice is the best.

spec fn is_rising(stripes: [Stripe]) -> Bool {
  every i in 0..stripes.size {
    every j in 0..i { stripes[j].end_row <= stripes[i].end_row }
  }
}

spec fn counts_below(stripes: [Stripe], below: [Size]) -> Bool {
  below.size == stripes.size and every i in 0..stripes.size {
    below[i] <= i and every j in 0..stripes.size {
      (j < below[i]) == (stripes[j].end_row <= stripes[i].first_row)
    }
  }
}

// The recurrence, as (stars, value).
spec fn best(stripes: [Stripe], below: [Size], n: Int, wanted: Int) -> (Int, Int) {
  decreases n

  if not (0 < n <= stripes.size and n <= below.size and below[n - 1] < n) { return (0, 0) }
  gained = if stripes[n - 1].kind is :star and wanted > 0 { 1 } else { 0 }
  rest = best(stripes, below, below[n - 1], wanted - gained)
  taken = (rest.0 + gained, rest.1 + stripes[n - 1].priority)
  skipped = best(stripes, below, n - 1, wanted)
  if taken > skipped { taken } else { skipped }
}

spec fn holds_best(scores: [List<Score>], stripes: [Stripe], below: [Size]) -> Bool {
  every k in 0..scores.size {
    scores[k].size == stripes.size + 1 and every n in 0..stripes.size + 1 {
      (scores[k][n].stars, scores[k][n].value) == best(stripes, below, n, k)
    }
  }
}

proof fn nothing_beats_best(stripes: [Stripe], below: [Size], n: Int, wanted: Int, rival: [Slit]) {
  require is_rising(stripes), counts_below(stripes, below), 0 <= n <= stripes.size, wanted >= 0
  require are_apart(rival),
    every slit in rival {
      any i in 0..n { stripes[i].is_of(slit) }
    }

  claim (min(stars_in(rival), wanted), value_of(rival)) <= best(stripes, below, n, wanted)
  decreases n

  if n == 0 { return }
  if rival.find_where(slit => stripes[n - 1].is_of(slit)) is some(at) {
    // The rival's other slits don't clash with this one and end no higher, so they're below it.
    gained = if stripes[n - 1].kind is :star and wanted > 0 { 1 } else { 0 }
    nothing_beats_best(stripes, below, below[n - 1], wanted - gained, rival.without(at))
  } else {
    nothing_beats_best(stripes, below, n - 1, wanted, rival)
  }
}
