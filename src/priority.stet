// Ranks the hours that have been read once by how much a second reading matters to the targets.
import json { Json }
import ./fish { Figure }
import ./hour { Water }
import ./season { HourIndex, Target }
import ./sheet { Sheet }
import ./total { Total }

pub table Stake | rank: Int {
  decisive      | 2  // This hour alone could change an outcome.
  contested     | 1  // It's uncertain about a species whose target is undecided.
  routine       | 0
}

pub Stake is Json

// `weight` only compares hours that have the same stake.
pub data Priority { stake: Stake, weight: Int }

fn Priority.key(self) -> (Int, Int) { (@stake.rank, @weight) }

// For one species, whose `total` includes this hour's `figure`.
fn priority_of(figure: Figure, total: Total, target: Target?, is_complete: Bool) -> Priority {
  // If some exact count within the hour's range would change the outcome, the hour is decisive.
  claim every net: Int {
    if target is some(needed) and figure.low.units <= 100 * net <= figure.high.units {
      low = total.low.units - figure.low.units + 100 * net
      high = total.high.units - figure.high.units + 100 * net
      changes_met = (low >= 100 * needed) != (total.low.units >= 100 * needed)
      changes_missed = is_complete and (high < 100 * needed) != (total.high.units < 100 * needed)
      if total.low <= total.high and low <= high and (changes_met or changes_missed) {
        result.stake is :decisive
      }
    }
  }

  width = (figure.high - figure.low).units
  routine = Priority { stake: :routine, weight: width }
  decisive = Priority { stake: :decisive, weight: width }
  needed = target else return routine
  shortfall = 100 * needed - total.low.units

  match total.outcome(needed, is_complete) {
    // Nothing within the hour's range can undo this. But a count can be plain wrong, so look at one
    // that the outcome rests on.
    :met => if shortfall + figure.low.units > 0 { decisive } else { routine }
    :missed => routine
    :undecided => {
      could_be_missed = is_complete and total.high.units - width < 100 * needed
      if width >= shortfall or could_be_missed { return decisive }
      if width == 0 { return routine }

      // The share of the shortfall that it could make up, so that a small run near its target comes
      // before a large one that's far off.
      Priority { stake: :contested, weight: width * 1_000_000_000 / shortfall }
    }
  }
}

pub data Candidate { index: HourIndex, water: Water, is_selected: Bool, priority: Priority }

// Lower keys come first.
fn Candidate.key(self) -> (Int, Int, Bool, Int) {
  (-@priority.stake.rank, -@priority.weight, @water is :clear, @index)
}

// Every hour that has been read just once, with the one that matters most first.
pub fn ranked(sheet: Sheet) -> List<Candidate> {
  claim every i in 1..result.size {
    (earlier, later) = (result[i - 1].priority.stake, result[i].priority.stake)
    earlier == later or earlier is :decisive or later is :routine
  }

  (totals, is_complete) = (sheet.season_totals(), sheet.is_complete())
  var candidates = List<Candidate>()
  for index, row in sheet.rows {
    count = row.hour.only_count() else continue
    value = row.value else panic("a counted hour has a value")
    var priority = Priority { stake: :routine, weight: 0 }
    for i, species in sheet.season.species {
      next = priority_of(value.fish[i], totals[i], species.target, is_complete)
      if next.key() > priority.key() { priority = next }
    }

    candidates.push(Candidate {
      index,
      water: count.water,
      is_selected: row.hour is :selected(_),
      priority,
    })
  }

  candidates.sorted_by(candidate => candidate.key())
}
