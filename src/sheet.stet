// A season's hours so far, each with its value once the gaps have been estimated.
import ./estimate
import ./fish { Figure, Part, Value }
import ./hour { Hour, Status }
import ./season { hours_per_week, Season, Week }
import ./total { Total }

// An hour has no value if it's a gap with no neighbors. Only a gap has `neighbors`, or an
// estimate with sources.
pub data Row {
  hour: Hour,
  value: Value?,
  neighbors: List<Size> = [],
  is_outdated: Bool = false,  // It's an estimate, with a source that no longer holds.
  is_certified: Bool = false,
}

// An outdated ruling leaves a gap again, unless its week is certified.
pub fn Row.is_reopened(self) -> Bool { @is_outdated and not @is_certified }

pub fn Row.is_gap(self) -> Bool { @hour is :missing | :gap(_) or @is_reopened() }

pub fn Row.status(self) -> Status {
  if @is_reopened() { :outdated } else { @hour.status() }
}

pub spec fn Row.part(self, species: Int, part: Part) -> Int {
  if @value is some(value) { value.part(species, part) } else { 0 }
}

pub data Sheet { season: Season, rows: List<Row> }

// What these hours' own records add to a total.
pub spec fn recorded(season: Season, hours: [Hour], species: Int, part: Part) -> Int {
  opaque
  hours.sum(hour => hour.adds(season.margins, species, part))
}

// What the service's estimates for the gaps add to it.
pub spec fn Sheet.guessed(self, species: Int, part: Part) -> Int {
  opaque
  @rows.sum(row => if row.is_gap() { row.part(species, part) } else { 0 })
}

// What the rulings that are gaps again would have added.
pub spec fn Sheet.reopened(self, species: Int, part: Part) -> Int {
  opaque
  @rows.sum(row => if row.is_reopened() {
    row.hour.adds(@season.margins, species, part)
  } else {
    0
  })
}

// By README.md, where `known` has each hour's own value.
spec fn is_outdated_by_rule(hour: Hour, known: [Value?]) -> Bool {
  sources = match hour {
    :filled(filling) => filling.sources
    :amended(_, amended) if amended.value.basis is :estimated => amended.sources
    else => return false
  }

  any source in sources {
    not (known.get(source.index) is some(some(now))
      and now.basis is :observed
      and every species, then in source.fish {
        now.fish.get(species) is some(figure)
          and then.low.units <= 100 * (figure.passage.up - figure.passage.down) <= then.high.units
          and 100 * (figure.passage.up - then.passage.up).abs() <= then.high.units - then.low.units
          and 100 * (figure.passage.down - then.passage.down).abs()
            <= then.high.units - then.low.units
      })
  }
}

fn is_outdated(hour: Hour, known: [Value?]) -> Bool {
  claim result == is_outdated_by_rule(hour, known)

  not hour.sources().all(source => source.holds(known[source.index]))
}

pub fn Sheet.new(season: Season, hours: [Hour], certified: [Week]) -> Sheet {
  claim result.season == season and result.rows.size == hours.size
  claim every index, hour in hours {
    row = result.rows[index]
    row.hour == hour
      and row.is_outdated == is_outdated(hour, hours.map(each => each.value(season.margins)))
      and row.is_certified == certified.any(week => week == index / 168 + 1)
  }

  // Only a gap depends on other hours, and what it gets is never shown as observed.
  claim every index, hour in hours {
    if result.rows[index].is_gap() {
      result.rows[index].value?.basis != :observed
    } else {
      result.rows[index].value == hour.value(season.margins)
    }
  }

  claim every index, row in result.rows {
    if row.is_gap() {
      known = hours.map(each => each.value(season.margins))
      row.neighbors == estimate.neighbors(known, index)
        and row.value == estimated(season, known, row.neighbors)
    }
  }

  claim every species: Size, part: Part {
    result.rows.sum(row => row.part(species, part))
      == recorded(season, hours, species, part)
        - result.reopened(species, part)
        + result.guessed(species, part)
  }

  claim every species: Size {
    result.guessed(species, :observed_up) == 0 and result.guessed(species, :observed_down) == 0
  }

  claim every species: Size {
    result.reopened(species, :observed_up) == 0 and result.reopened(species, :observed_down) == 0
  }

  known = hours.map(hour => hour.value(season.margins))
  var rows = List<Row>()
  for index, hour in hours {
    var row = Row {
      hour,
      value: known[index],
      is_outdated: is_outdated(hour, known),
      is_certified: certified.any(week => week == index / hours_per_week + 1),
    }

    if row.is_gap() or not hour.sources().is_empty() {
      row.neighbors = estimate.neighbors(known, index)
    }

    if row.is_gap() { row.value = estimated(season, known, row.neighbors) }

    rows.push(row)
  }

  Sheet { season, rows }
}

fn estimated(season: Season, known: [Value?], neighbors: [Size]) -> Value? {
  claim (result is none) == neighbors.is_empty()
  claim if result is some(value) {
    value.basis is :estimated
      and value.fish.size == season.species.size
      and every species, figure in value.fish {
        figure
          == estimate.from_neighbors(figures_at(known, neighbors, species), season.margins.estimate)
      }
  }

  if neighbors.is_empty() { return none }
  fish = List<Figure>.filled_by(season.species.size, species => {
    estimate.from_neighbors(figures_at(known, neighbors, species), season.margins.estimate)
  })

  Value { basis: :estimated, fish }
}

fn figures_at(known: [Value?], neighbors: [Size], species: Size) -> List<Figure> {
  claim result.size == neighbors.size
  claim every i, index in neighbors {
    known.get(index) is some(some(value)) and value.fish.get(species) == result[i]
  }

  neighbors.map(index => (known[index] else panic("a neighbor is observed")).fish[species])
}

// The week's hours that are over, as a first index and an end.
pub fn Sheet.span(self, week: Week) -> (Size, Size) {
  (start, end) = @season.span(week)
  (min(start, @rows.size), min(end, @rows.size))
}

pub fn Sheet.week_rows(self, week: Week) -> [Row] {
  claim result
    == @rows[
      min(168 * (week - 1), @rows.size)..min(min(168 * week, @season.hour_count()), @rows.size)
    ]

  (start, end) = @span(week)
  @rows[start..end]
}

// The week's hours whose estimates are outdated, earliest first.
pub fn Sheet.outdated(self, week: Week) -> List<Size> {
  claim every index, row in @rows {
    result.any(found => found == index)
      == (row.is_outdated and index / 168 + 1 == week and index < @season.hour_count())
  }

  (start, end) = @span(week)
  var found = List<Size>()
  for index in start..end {
    if @rows[index].is_outdated { found.push(index) }
  }

  found
}

pub fn Sheet.season_totals(self) -> List<Total> { totals_of(@season, @rows) }

pub fn Sheet.week_totals(self, week: Week) -> List<Total> { totals_of(@season, @week_rows(week)) }

fn totals_of(season: Season, rows: [Row]) -> List<Total> {
  claim result.size == season.species.size
  claim every species, total in result {
    total.low <= total.high
      and every part: Part { total.part(part) == rows.sum(row => row.part(species, part)) }
  }

  claim every total in result {
    total.low.units
      <= 100 * (total.observed.up - total.observed.down + total.estimated.up - total.estimated.down)
      <= total.high.units
  }

  values = rows.filter_map(row => copy row.value)
  prove every species: Size, part: Part {
    values.sum(value => value.part(species, part)) == rows.sum(row => row.part(species, part))
  } by {
    empty_rows_add_nothing(rows, species, part)
  }

  List.filled_by(season.species.size, species => total.add_up(values, species))
}

proof fn empty_rows_add_nothing(rows: [Row], species: Size, part: Part) {
  claim rows.filter_map(row => copy row.value).sum(value => value.part(species, part))
    == rows.sum(row => row.part(species, part))
}

// Adds up hours that have no gaps left to estimate, as those of a certified week.
pub fn recorded_totals(season: Season, hours: [Hour]) -> List<Total> {
  claim result.size == season.species.size
  claim every species, total in result {
    every part: Part { total.part(part) == recorded(season, hours, species, part) }
  }

  rows = hours.map(hour => Row { hour, value: hour.value(season.margins) })
  prove every species: Size, part: Part {
    rows.sum(row => row.part(species, part)) == recorded(season, hours, species, part)
  }

  totals_of(season, rows)
}

pub fn Sheet.is_complete(self) -> Bool {
  claim result
    == (@rows.size == @season.hour_count() and @rows.count(row => row.value is none) == 0)

  @rows.size == @season.hour_count() and @rows.all(row => row.value is not none)
}
