// Estimates a missing hour from the same hour on neighboring days.
import ./fish { Figure, Passage, Percent, Value }
import ./season { hours_per_day }

const reach_in_days = 7
const days_on_each_side = 2

// The nearest hours that were observed at this time of day. An estimate is never a neighbor, so
// one guess doesn't feed another.
pub fn neighbors(known: [Value?], index: Size) -> List<Size> {
  require index < known.size
  claim every other in result {
    other < known.size
      and known[other]?.basis == :observed
      and (other - index) % 24 == 0
      and -7 * 24 <= other - index <= 7 * 24
  }

  claim result == (two_nearest(known, index, -24, 7) + two_nearest(known, index, 24, 7)).sorted()

  // A gap is never left without an estimate while there's something to make one from.
  claim every days in -7..=7 {
    if days != 0 and is_observed(known, index + 24 * days) { not result.is_empty() }
  }

  (nearest(known, index, -hours_per_day) + nearest(known, index, hours_per_day)).sorted()
}

// The hours that this one could be a neighbor of, in a sheet of `size` hours.
pub fn within_reach(index: Size, size: Size) -> List<Size> {
  claim every days in -7..=7 {
    if days != 0 and 0 <= index + 24 * days < size { result.has(index + 24 * days) }
  }

  var found = List<Size>()
  for days in -reach_in_days..reach_in_days + 1 {
    other = index + days * hours_per_day
    if days != 0 and 0 <= other < size { found.push(other) }
  }

  found
}

pub spec fn is_observed(known: [Value?], index: Int) -> Bool {
  0 <= index < known.size and known[index]?.basis == :observed
}

// The first two observed hours within this many days in one direction, nearest first.
spec fn two_nearest(known: [Value?], index: Int, step: Int, days: Int) -> [Int] {
  if days <= 0 { return [] }
  (nearer, other) = (two_nearest(known, index, step, days - 1), index + days * step)
  if nearer.size < 2 and is_observed(known, other) { nearer + [other] } else { nearer }
}

fn nearest(known: [Value?], index: Size, step: Int) -> List<Size> {
  require index < known.size and (step == 24 or step == -24)
  claim result == two_nearest(known, index, step, 7)

  var found = List<Size>()
  for days in 1..reach_in_days + 1 {
    // It holds what the days so far have given, and the days that it skips would add nothing.
    invariant found == two_nearest(known, index, step, days - 1)

    other = index + days * step
    if other < 0 or other >= known.size or found.size == days_on_each_side {
      prove every later in days - 1..8 { two_nearest(known, index, step, later) == found }
      break
    }

    if known[other]?.basis == :observed { found.push(other) }
  }

  found
}

// The neighbors' mean. Its range has the margin, since neighbors may agree by chance, and takes in
// each neighbor's range as well.
pub fn from_neighbors(figures: [Figure], margin: Percent) -> Figure {
  require 1 <= figures.size <= 2 * days_on_each_side
  claim every figure in figures { result.low <= figure.low and figure.high <= result.high }
  claim is_mean(result.passage.up, figures.sum(figure => figure.passage.up), figures.size)
  claim is_mean(result.passage.down, figures.sum(figure => figure.passage.down), figures.size)

  // The range has the margin, and is no wider than that and the neighbors make it.
  claim result.low.units <= result.passage.least(margin)
    and (result.low.units == result.passage.least(margin)
      or figures.any(figure => figure.low == result.low))
  claim result.high.units >= result.passage.most(margin)
    and (result.high.units == result.passage.most(margin)
      or figures.any(figure => figure.high == result.high))

  mean = Passage {
    up: rounded_mean(figures.sum(figure => figure.passage.up), figures.size),
    down: rounded_mean(figures.sum(figure => figure.passage.down), figures.size),
  }

  var estimate = mean.give_or_take(margin)
  for figure in figures { estimate = estimate.covering(figure) }
  estimate
}

// To the nearest fish, and a half rounds up.
spec fn is_mean(mean: Int, total: Int, count: Int) -> Bool {
  -count < 2 * (mean * count - total) <= count
}

fn rounded_mean(total: Int, count: Int) -> Int { (2 * total + count) / (2 * count) }
