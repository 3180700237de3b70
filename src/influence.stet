// How far the estimates that are made from an hour would move, if a second reading changed it.
import ./estimate
import ./fish { Figure, Passage, Value }
import ./hour { Count }
import ./sheet { Sheet }
import ./source { Source }

// What's added to one species' low and high totals, in hundredths.
pub data Shift { low: Int = 0, high: Int = 0 }

fn Shift.add(edit self, before: Figure, after: Figure) {
  @low += after.low.units - before.low.units
  @high += after.high.units - before.high.units
}

// For the hour settled at either end of its range, and for it having had no fish at all. An
// estimate rises with each neighbor's upstream and falls with its downstream, so any other reading
// within the margin moves it by something between the first two. Only the last one takes in
// rulings.
pub data Influence {
  at_lowest: Shift = Shift {},
  at_highest: Shift = Shift {},
  without: Shift = Shift {},
}

// For each species of the hour at `index`, whose only reading is `count`.
pub fn of_hour(sheet: Sheet, index: Size, count: Count) -> List<Influence> {
  claim result.size == count.fish.size

  nearby = estimate.within_reach(index, sheet.rows.size)
  gaps =
    nearby.filter(other => sheet.rows[other].is_gap() and sheet.rows[other].neighbors.has(index))
  emptied = effect_of_no_fish(sheet, nearby, index)
  margin = count.margin(sheet.season.margins)
  List.filled_by(count.fish.size, species => Influence {
    at_lowest: shift(sheet, gaps, index, species, count.fish[species].lowest_reading(margin)),
    at_highest: shift(sheet, gaps, index, species, count.fish[species].highest_reading(margin)),
    without: emptied.shift(sheet, index, species),
  })
}

const no_fish = Passage { up: 0, down: 0 }

// What would change around an hour if it had no fish of any species: the hours that would be
// estimated afresh, and those whose outdated rulings would hold again. A certified ruling or an
// amended estimate counts as any other ruling does, since it would have to be amended.
data Emptied { gaps: List<Size> = [], restored: List<Size> = [] }

fn effect_of_no_fish(sheet: Sheet, nearby: [Size], index: Size) -> Emptied {
  var emptied = Emptied {}
  for other in nearby {
    row = sheet.rows[other]
    sources = row.hour.sources()
    if sources.any(source => source.index == index) {
      if not sources.all(source => holds_without(sheet, source, index)) {
        emptied.gaps.push(other)
      } else if row.is_reopened() {
        emptied.restored.push(other)
      }
    } else if (row.is_gap() or row.is_outdated) and row.neighbors.has(index) {
      emptied.gaps.push(other)
    }
  }

  emptied
}

fn holds_without(sheet: Sheet, source: Source, index: Size) -> Bool {
  if source.index != index { return source.holds(sheet.rows[source.index].value) }
  source.holds(Value { basis: :observed, fish: source.fish.map(_ => no_fish.give_or_take(0)) })
}

fn Emptied.shift(self, sheet: Sheet, index: Size, species: Size) -> Shift {
  var moved = shift(sheet, @gaps, index, species, no_fish)
  for other in @restored {
    :filled(filling) = sheet.rows[other].hour else panic("only a ruling is restored")
    moved.add(figure_at(sheet, other, species), filling.fish[species])
  }

  moved
}

// Estimates these gaps again, with their neighbor at `index` taken to be exactly `settled`.
fn shift(sheet: Sheet, gaps: [Size], index: Size, species: Size, settled: Passage) -> Shift {
  var moved = Shift {}
  for gap in gaps {
    figures = sheet.rows[gap].neighbors.map(neighbor => {
      if neighbor == index { settled.give_or_take(0) } else { figure_at(sheet, neighbor, species) }
    })

    after = estimate.from_neighbors(figures, sheet.season.margins.estimate)
    moved.add(figure_at(sheet, gap, species), after)
  }

  moved
}

fn figure_at(sheet: Sheet, index: Size, species: Size) -> Figure {
  value = sheet.rows[index].value else panic("an estimate and its neighbors have values")
  value.fish[species]
}
