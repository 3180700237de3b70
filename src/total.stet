// Adds up one species over many hours, and judges the total against its target.
import json { Json }
import ./fish { Amount, Basis, Passage, Value }
import ./season { Target }

pub data Tally { up: Int = 0, down: Int = 0 }

pub fn Tally.net(self) -> Int { @up - @down }

fn Tally.add(edit self, passage: Passage) {
  @up += passage.up
  @down += passage.down
}

// `low` and `high` are for the net of both kinds together.
pub data Total {
  observed: Tally = Tally {},
  estimated: Tally = Tally {},
  low: Amount = 0,
  high: Amount = 0,
}

spec fn share(value: Value, species: Size, basis: Basis) -> Passage {
  if value.basis == basis and species < value.fish.size {
    value.fish[species].passage
  } else {
    Passage { up: 0, down: 0 }
  }
}

pub fn add_up(values: [Value], species: Size) -> Total {
  claim result.observed.up == values.sum(value => share(value, species, :observed).up)
  claim result.observed.down == values.sum(value => share(value, species, :observed).down)
  claim result.estimated.up == values.sum(value => share(value, species, :estimated).up)
  claim result.estimated.down == values.sum(value => share(value, species, :estimated).down)
  claim result.low.units == values.sum(value => value.fish.get(species)?.low.units else 0)
  claim result.high.units == values.sum(value => value.fish.get(species)?.high.units else 0)

  // So a target that's met by the low total is also met by the fish that are shown.
  claim result.low.units
    <= 100
      * (result.observed.up - result.observed.down + result.estimated.up - result.estimated.down)
    <= result.high.units

  var total = Total {}
  for value in values {
    figure = value.fish[species]
    match value.basis {
      :observed => total.observed.add(figure.passage)
      :estimated => total.estimated.add(figure.passage)
    }

    total.low += figure.low
    total.high += figure.high
  }

  total
}

pub type Outcome = met | undecided | missed
pub Outcome is Json

// `is_complete` says that every hour of the season is in the total. Until then, the high total
// doesn't limit what may still come.
pub fn Total.outcome(self, target: Target, is_complete: Bool) -> Outcome {
  claim (result is :met) == (@low.units >= 100 * target)
  claim if result is :missed { is_complete and @high.units < 100 * target }
  claim if is_complete and @low <= @high and @high.units < 100 * target { result is :missed }

  if @low.units >= 100 * target {
    :met
  } else if is_complete and @high.units < 100 * target {
    :missed
  } else {
    :undecided
  }
}
