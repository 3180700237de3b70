// Adds up one species over many hours, and judges the total against its target.
import json { Json }
import ./fish { Amount, Part, Passage, Value }
import ./season { Target }

pub data Tally { up: Int = 0, down: Int = 0 }

pub fn Tally.net(self) -> Int { @up - @down }

fn Tally.add(edit self, passage: Passage) {
  @up += passage.up
  @down += passage.down
}

// `low` and `high` are for the net of both kinds together.
pub data Total {
  observed: Tally = Tally {},
  estimated: Tally = Tally {},
  low: Amount = 0,
  high: Amount = 0,
}

pub spec fn Total.part(self, part: Part) -> Int {
  match part {
    :observed_up => @observed.up
    :observed_down => @observed.down
    :estimated_up => @estimated.up
    :estimated_down => @estimated.down
    :low => @low.units
    :high => @high.units
  }
}

pub fn add_up(values: [Value], species: Size) -> Total {
  claim every part: Part {
    result.part(part) == values.sum(value => value.part(species, part))
  }

  // So a target that's met by the low total is also met by the fish that are shown.
  claim result.low.units
    <= 100
      * (result.observed.up - result.observed.down + result.estimated.up - result.estimated.down)
    <= result.high.units

  var total = Total {}
  for value in values {
    figure = value.fish[species]
    match value.basis {
      :observed => total.observed.add(figure.passage)
      :estimated => total.estimated.add(figure.passage)
    }

    total.low += figure.low
    total.high += figure.high
  }

  total
}

pub type Outcome = met | undecided | missed
pub Outcome is Json

// `is_complete` says that every hour of the season is in the total. Until then, the high total
// doesn't limit what may still come.
pub fn Total.outcome(self, target: Target, is_complete: Bool) -> Outcome {
  claim (result is :met) == (@low.units >= 100 * target)
  claim if result is :missed { is_complete and @high.units < 100 * target }
  claim if is_complete and @low <= @high and @high.units < 100 * target { result is :missed }

  if @low.units >= 100 * target {
    :met
  } else if is_complete and @high.units < 100 * target {
    :missed
  } else {
    :undecided
  }
}
