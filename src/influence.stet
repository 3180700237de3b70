// How far the estimates that are made from an hour would move, if a second reading changed it.
import ./estimate
import ./fish { Figure, Passage }
import ./hour { Count }
import ./sheet { Sheet }

// What's added to one species' low and high totals, in hundredths.
pub data Shift { low: Int = 0, high: Int = 0 }

// For the hour settled at either end of its range, and for it having had no fish at all. An
// estimate rises with each neighbor's upstream and falls with its downstream, so any other reading
// within the margin moves it by something between the first two.
pub data Influence {
  at_lowest: Shift = Shift {},
  at_highest: Shift = Shift {},
  without: Shift = Shift {},
}

// For each species of the hour at `index`, whose only reading is `count`.
pub fn of_hour(sheet: Sheet, index: Size, count: Count) -> List<Influence> {
  claim result.size == count.fish.size

  gaps = estimate.within_reach(index, sheet.rows.size)
    .filter(other => sheet.rows[other].neighbors.has(index))
  margin = count.margin(sheet.season.margins)
  List.filled_by(count.fish.size, species => Influence {
    at_lowest: shift(sheet, gaps, index, species, count.fish[species].lowest_reading(margin)),
    at_highest: shift(sheet, gaps, index, species, count.fish[species].highest_reading(margin)),
    without: shift(sheet, gaps, index, species, Passage { up: 0, down: 0 }),
  })
}

// Estimates these gaps again, with their neighbor at `index` taken to be exactly `settled`.
fn shift(sheet: Sheet, gaps: [Size], index: Size, species: Size, settled: Passage) -> Shift {
  var moved = Shift {}
  for gap in gaps {
    figures = sheet.rows[gap].neighbors.map(neighbor => {
      if neighbor == index { settled.give_or_take(0) } else { figure_at(sheet, neighbor, species) }
    })

    before = figure_at(sheet, gap, species)
    after = estimate.from_neighbors(figures, sheet.season.margins.estimate)
    moved.low += after.low.units - before.low.units
    moved.high += after.high.units - before.high.units
  }

  moved
}

fn figure_at(sheet: Sheet, index: Size, species: Size) -> Figure {
  value = sheet.rows[index].value else panic("an estimate and its neighbors have values")
  value.fish[species]
}
