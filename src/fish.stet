// The arithmetic of fish.
import json { Json }

pub type Fish = Int where 0 <= it <= 1_000_000

// One species in one hour.
pub data Passage { up: Fish, down: Fish }

// This is negative if more fish slipped back than went up.
pub fn Passage.net(self) -> Int {
  claim result + @down == @up

  @up - @down
}

// A low or a high. It keeps hundredths of a fish, so that the doubt about many small counts adds up
// and isn't rounded away.
pub type Amount = Decimal(2)
pub type Bound = Amount where -2_000_000 <= it <= 2_000_000

// A passage, with the least and the most that its net could really be.
pub data Figure { passage: Passage, low: Bound, high: Bound }
  where low.units <= 100 * (passage.up - passage.down) <= high.units

pub type Percent = Int where 0 <= it <= 100

// The ends of a range in hundredths, if each way may be off by `margin` percent.
pub spec fn Passage.least(self, margin: Int) -> Int {
  @up * (100 - margin) - @down * (100 + margin)
}

pub spec fn Passage.most(self, margin: Int) -> Int { @up * (100 + margin) - @down * (100 - margin) }

// The margin is a share of all the fish, since one may be miscounted going either way.
pub fn Passage.give_or_take(self, margin: Percent) -> Figure {
  claim result.passage == self
  claim result.low.units == @least(margin) and result.high.units == @most(margin)

  (net, doubt) = (100 * @net(), (@up + @down) * margin)
  Figure { passage: self, low: Amount.units(net - doubt), high: Amount.units(net + doubt) }
}

// The whole fish that come nearest to each end of that range.
pub fn Passage.lowest_reading(self, margin: Percent) -> Passage {
  Passage { up: fewest(@up, margin), down: most(@down, margin) }
}

pub fn Passage.highest_reading(self, margin: Percent) -> Passage {
  Passage { up: most(@up, margin), down: fewest(@down, margin) }
}

fn fewest(fish: Fish, margin: Percent) -> Fish { fish - fish * margin / 100 }

// No reading can have more than a Fish holds.
fn most(fish: Fish, margin: Percent) -> Fish { min(fish + fish * margin / 100, 1_000_000) }

// Stretches the range to take in the other's.
pub fn Figure.covering(self, other: Figure) -> Figure {
  Figure { passage: @passage, low: min(@low, other.low), high: max(@high, other.high) }
}

pub type Basis = observed | estimated
pub Basis is Json

// What one hour adds to the totals, with a figure for each species.
pub data Value { basis: Basis, fish: List<Figure> }

// The six numbers that are added up for each species. Claims go by these, so that one claim covers
// them all. A low or a high is in hundredths.
pub type Part = observed_up | observed_down | estimated_up | estimated_down | low | high

pub spec fn Passage.part(self, basis: Basis, low: Int, high: Int, part: Part) -> Int {
  match part {
    :observed_up => if basis is :observed { @up } else { 0 }
    :observed_down => if basis is :observed { @down } else { 0 }
    :estimated_up => if basis is :estimated { @up } else { 0 }
    :estimated_down => if basis is :estimated { @down } else { 0 }
    :low => low
    :high => high
  }
}

pub spec fn Value.part(self, species: Int, part: Part) -> Int {
  if not (0 <= species < @fish.size) { return 0 }
  figure = @fish[species]
  figure.passage.part(@basis, figure.low.units, figure.high.units, part)
}
