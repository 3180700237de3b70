// Estimates a missing hour from the same hour on neighboring days.
import ./fish { Figure, Passage, Percent, Value }
import ./season { hours_per_day }

const reach_in_days = 7
const days_on_each_side = 2

// The nearest hours that were observed at this time of day. An estimate is never a neighbor, so
// one guess doesn't feed another.
pub fn neighbors(known: [Value?], index: Size) -> List<Size> {
  claim every other in result {
    other < known.size
      and known[other]?.basis == :observed
      and (other - index) % 24 == 0
      and -7 * 24 <= other - index <= 7 * 24
  }

  (nearest(known, index, -hours_per_day) + nearest(known, index, hours_per_day)).sorted()
}

fn nearest(known: [Value?], index: Size, step: Int) -> List<Size> {
  var found = List<Size>()
  for days in 1..=reach_in_days {
    other = index + days * step
    if other < 0 or other >= known.size or found.size == days_on_each_side { break }
    if known[other]?.basis == :observed { found.push(other) }
  }

  found
}

// The neighbors' mean. Its range has the margin, since neighbors may agree by chance, and takes in
// each neighbor's range as well.
pub fn from_neighbors(figures: [Figure], margin: Percent) -> Figure {
  require 1 <= figures.size <= 2 * days_on_each_side
  claim every figure in figures { result.low <= figure.low and figure.high <= result.high }

  mean = Passage {
    up: rounded_mean(figures.sum(figure => figure.passage.up), figures.size),
    down: rounded_mean(figures.sum(figure => figure.passage.down), figures.size),
  }

  var estimate = mean.give_or_take(margin)
  for figure in figures { estimate = estimate.covering(figure) }
  estimate
}

fn rounded_mean(total: Int, count: Int) -> Int { (2 * total + count) / (2 * count) }
