// Ranks the hours that have been read once by how much a second reading matters to the targets.
import json { Json }
import ./fish { Figure }
import ./hour { Water }
import ./influence { Influence, Shift }
import ./season { HourIndex, Season, Target }
import ./sheet { Sheet }
import ./total { Total }

pub table Stake | rank: Int {
  decisive      | 2  // This hour alone could change an outcome.
  contested     | 1  // It's uncertain about a species whose target is undecided.
  routine       | 0
}

pub Stake is Json

// `weight` only compares hours that have the same stake.
pub data Priority { stake: Stake, weight: Int }

fn Priority.key(self) -> (Int, Int) { (@stake.rank, @weight) }

// A higher stake, or the same stake and more weight.
pub spec fn Priority.outranks(self, other: Priority) -> Bool {
  if @stake == other.stake {
    @weight > other.weight
  } else {
    @stake is :decisive or other.stake is :routine
  }
}

// The stake by README.md, from what all the other hours add up to and how their estimates move.
spec fn stake_by_rule(
  figure: Figure,
  influence: Influence,
  total: Total,
  target: Target?,
  is_complete: Bool,
) -> Stake {
  goal = target else return :routine
  needed = 100 * goal
  Influence { at_lowest, at_highest, without } = influence
  (others_low, others_high) =
    (total.low.units - figure.low.units, total.high.units - figure.high.units)
  if total.low.units >= needed {
    is_met_at_worst = others_low + figure.low.units + at_lowest.low >= needed
    return if is_met_at_worst and others_low + without.low >= needed { :routine } else { :decisive }
  }

  if is_complete and total.high.units < needed {
    is_missed_at_best = others_high + figure.high.units + at_highest.high < needed
    return if is_missed_at_best and others_high + without.high < needed {
      :routine
    } else {
      :decisive
    }
  }

  is_met_at_best = others_low + figure.high.units + at_highest.low >= needed
  is_missed_at_worst = is_complete and others_high + figure.low.units + at_lowest.high < needed
  if is_met_at_best or is_missed_at_worst { return :decisive }
  if figure.low < figure.high { :contested } else { :routine }
}

// For one species, whose `total` includes this hour's `figure` and the estimates made from it.
fn priority_of(
  figure: Figure,
  influence: Influence,
  total: Total,
  target: Target?,
  is_complete: Bool,
) -> Priority {
  // If some exact count within the hour's range would change the outcome, the hour is decisive,
  // however far it takes the estimates within theirs.
  claim every net: Int, moved: Shift {
    if target is some(needed)
        and figure.low.units <= 100 * net <= figure.high.units
        and influence.at_lowest.low <= moved.low <= influence.at_highest.low
        and influence.at_lowest.high <= moved.high <= influence.at_highest.high {
      low = total.low.units - figure.low.units + 100 * net + moved.low
      high = total.high.units - figure.high.units + 100 * net + moved.high
      changes_met = (low >= 100 * needed) != (total.low.units >= 100 * needed)
      changes_missed = is_complete and (high < 100 * needed) != (total.high.units < 100 * needed)
      if total.low <= total.high and low <= high and (changes_met or changes_missed) {
        result.stake is :decisive
      }
    }
  }

  // No target is met, or missed, on the fish of one hour that isn't decisive.
  claim if target is some(needed) and result.stake is not :decisive {
    low = total.low.units - figure.low.units + influence.without.low
    high = total.high.units - figure.high.units + influence.without.high
    match total.outcome(needed, is_complete) {
      :met => low >= 100 * needed
      :missed => high < 100 * needed
      :undecided => true
    }
  }

  claim result.stake == stake_by_rule(figure, influence, total, target, is_complete)
  claim result.weight
    == if result.stake is :contested and target is some(needed) {
      (figure.high.units - figure.low.units + influence.at_highest.low) * 1_000_000_000
        / (100 * needed - total.low.units)
    } else {
      figure.high.units - figure.low.units
    }

  width = (figure.high - figure.low).units
  routine = Priority { stake: :routine, weight: width }
  decisive = Priority { stake: :decisive, weight: width }
  needed = target else return routine
  shortfall = 100 * needed - total.low.units
  room = total.high.units - 100 * needed

  // A count can be plain wrong, so also look at one whose fish the outcome rests on.
  match total.outcome(needed, is_complete) {
    :met => {
      loss = max(-influence.at_lowest.low, figure.low.units - influence.without.low)
      if shortfall + loss > 0 { decisive } else { routine }
    }
    :missed => {
      gain = max(influence.at_highest.high, influence.without.high - figure.high.units)
      if room + gain >= 0 { decisive } else { routine }
    }
    :undecided => {
      gain = width + influence.at_highest.low
      could_be_missed = is_complete and room - width + influence.at_lowest.high < 0
      if gain >= shortfall or could_be_missed { return decisive }
      if width == 0 { return routine }

      // The share of the shortfall that it could make up, so that a small run near its target comes
      // before a large one that's far off.
      Priority { stake: :contested, weight: gain * 1_000_000_000 / shortfall }
    }
  }
}

pub data Candidate { index: HourIndex, water: Water, is_selected: Bool, priority: Priority }

// Lower keys come first.
fn Candidate.key(self) -> (Int, Int, Bool, Int) {
  (-@priority.stake.rank, -@priority.weight, @water is :clear, @index)
}

pub spec fn Candidate.comes_before(self, other: Candidate) -> Bool {
  if @priority != other.priority { return @priority.outranks(other.priority) }
  if @water != other.water { @water is :murky } else { @index < other.index }
}

// An hour matters as much as the species for which it matters most.
fn highest_priority(
  season: Season,
  fish: [Figure],
  influences: [Influence],
  totals: [Total],
  is_complete: Bool,
) -> Priority {
  require fish.size == season.species.size
    and influences.size == fish.size
    and totals.size == fish.size
  claim every i, species in season.species {
    not priority_of(fish[i], influences[i], totals[i], species.target, is_complete).outranks(result)
  }

  claim any i, species in season.species {
    result == priority_of(fish[i], influences[i], totals[i], species.target, is_complete)
  }

  var priority = Priority { stake: :routine, weight: 0 }
  for i, species in season.species {
    invariant if i == 0 {
      priority == Priority { stake: :routine, weight: 0 }
    } else {
      any j in 0..i {
        priority
          == priority_of(fish[j], influences[j], totals[j], season.species[j].target, is_complete)
      }
    }

    next = priority_of(fish[i], influences[i], totals[i], species.target, is_complete)
    if next.key() > priority.key() { priority = next }
  }

  priority
}

// Every hour that has been read just once, with the one that matters most first.
pub fn ranked(sheet: Sheet) -> List<Candidate> {
  // So decisive hours come first and routine ones last, and no hour is listed twice.
  claim every j in 0..result.size {
    every i in 0..j {
      result[i].comes_before(result[j]) and result[i].index != result[j].index
    }
  }

  claim every index, row in sheet.rows {
    if row.hour is :counted(_) | :selected(_) { result.any(candidate => candidate.index == index) }
  }

  claim every candidate in result {
    sheet.rows.get(candidate.index) is some(row)
      and row.hour is :counted(count) | :selected(count)
      and candidate.water == count.water
      and candidate.is_selected == (row.hour is :selected(_))
      and row.value is some(value)
      and candidate.priority == highest_priority(
        sheet.season,
        value.fish,
        influence.of_hour(sheet, candidate.index, count),
        sheet.season_totals(),
        sheet.is_complete(),
      )
  }

  (totals, is_complete) = (sheet.season_totals(), sheet.is_complete())
  var candidates = List<Candidate>()
  for index, row in sheet.rows {
    invariant every j in 0..candidates.size {
      candidates[j].index < index and every i in 0..j { candidates[i].index != candidates[j].index }
    }

    invariant every candidate in candidates {
      sheet.rows.get(candidate.index) is some(its)
        and its.hour is :counted(count) | :selected(count)
        and candidate.water == count.water
        and candidate.is_selected == (its.hour is :selected(_))
        and its.value is some(value)
        and candidate.priority == highest_priority(
          sheet.season,
          value.fish,
          influence.of_hour(sheet, candidate.index, count),
          sheet.season_totals(),
          sheet.is_complete(),
        )
    }

    count = row.hour.only_count() else continue
    value = row.value else panic("a counted hour has a value")
    influences = influence.of_hour(sheet, index, count)
    candidates.push(Candidate {
      index,
      water: count.water,
      is_selected: row.hour is :selected(_),
      priority: highest_priority(sheet.season, value.fish, influences, totals, is_complete),
    })
  }

  sorted = candidates.sorted_by(candidate => candidate.key())
  prove every j in 0..sorted.size {
    every i in 0..j { sorted[i].index != sorted[j].index }
  }

  prove every j in 0..sorted.size {
    every i in 0..j { sorted[i].key() <= sorted[j].key() }
  }

  sorted
}
