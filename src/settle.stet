// How many second readings stand between an undecided target and an outcome.
import ./season { Target }
import ./sheet { Sheet }
import ./total { Total }

// The fewest hours that would settle the target, if each became exact at its net and no other
// figure moved. `total` is the sheet's, for this species. Returns none if no number would do.
pub fn rereads_needed(sheet: Sheet, species: Size, total: Total, target: Target) -> Size? {
  // One reading's range is as wide above its net as below, so the same hours do the most for the
  // low total and for the high one.
  doubts = sheet.rows.filter_map(row => {
    if row.hour is not :counted(_) | :selected(_) { return none }
    figure = (row.value else panic("a counted hour has a value")).fish[species]
    100 * figure.passage.net() - figure.low.units
  })

  to_meet = 100 * target - total.low.units
  to_miss = total.high.units - 100 * target + 1
  fewest_to_reach(doubts, if sheet.is_complete() { min(to_meet, to_miss) } else { to_meet })
}

// How few of these amounts add up to `needed` or more.
fn fewest_to_reach(take amounts: List<Int>, needed: Int) -> Size? {
  amounts.sort_by_int(amount => -amount)
  var sum = 0
  for taken, amount in amounts {
    sum += amount
    if sum >= needed { return taken + 1 }
  }

  none
}
