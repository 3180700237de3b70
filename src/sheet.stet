// A season's hours so far, each with its value once the gaps have been estimated.
import ./estimate
import ./fish { Figure, Value }
import ./hour { Hour }
import ./season { Season, Week }
import ./total { Total }

// An hour has no value if it's a gap with no neighbors. Only an estimate by the service has
// `neighbors`.
pub data Row { hour: Hour, value: Value?, neighbors: List<Size> = [] }

pub data Sheet { season: Season, rows: List<Row> }

pub fn Sheet.new(season: Season, hours: [Hour]) -> Sheet {
  claim result.rows.size == hours.size

  // Only a gap depends on other hours, and what it gets is never shown as observed.
  claim every index, hour in hours {
    if hour is :missing | :gap(_) {
      result.rows[index].value?.basis != :observed
    } else {
      result.rows[index].value == hour.value(season.margins)
    }
  }

  known = hours.map(hour => hour.value(season.margins))
  var rows = List<Row>()
  for index, hour in hours {
    rows.push(
      if known[index] is some(value) {
        Row { hour, value }
      } else {
        neighbors = estimate.neighbors(known, index)
        Row { hour, value: estimated(season, known, neighbors), neighbors }
      }
    )
  }

  Sheet { season, rows }
}

fn estimated(season: Season, known: [Value?], neighbors: [Size]) -> Value? {
  if neighbors.is_empty() { return none }
  fish = List<Figure>.filled_by(season.species.size, species => {
    figures =
      neighbors.map(index => (known[index] else panic("a neighbor is observed")).fish[species])
    estimate.from_neighbors(figures, season.margins.estimate)
  })

  Value { basis: :estimated, fish }
}

// The week's hours that are over, as a first index and an end.
pub fn Sheet.span(self, week: Week) -> (Size, Size) {
  (start, end) = @season.span(week)
  (min(start, @rows.size), min(end, @rows.size))
}

pub fn Sheet.week_rows(self, week: Week) -> [Row] {
  (start, end) = @span(week)
  @rows[start..end]
}

pub fn Sheet.season_totals(self) -> List<Total> { @totals_of(@rows) }

pub fn Sheet.week_totals(self, week: Week) -> List<Total> { @totals_of(@week_rows(week)) }

fn Sheet.totals_of(self, rows: [Row]) -> List<Total> {
  values = rows.filter_map(row => copy row.value)
  List.filled_by(@season.species.size, species => total.add_up(values, species))
}

pub fn Sheet.is_complete(self) -> Bool {
  @rows.size == @season.hour_count() and @rows.all(row => row.value is not none)
}
