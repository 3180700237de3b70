import time { Date }
import ./fish { Amount, Passage, Value }
import ./hour { Amended, Count, Filling, Hour }
import ./season { Margins, Species, Week }
import ./sheet { Row }
import ./source { Source }

// For a target of 100, and an hour of 15 to 25 fish.
fn stake_of(low: Amount, high: Amount, is_complete: Bool) -> Stake {
  figure = Passage { up: 20, down: 0 }.give_or_take(25)
  priority_of(figure, Influence {}, Total { low, high }, 100, is_complete).stake
}

expect stake_of(90, 200, false) == :decisive
expect stake_of(89.99, 200, false) == :contested
expect stake_of(50, 109.99, true) == :decisive
expect stake_of(50, 110, true) == :contested
expect stake_of(50, 109.99, false) == :contested
expect stake_of(50, 99.99, true) == :routine
expect stake_of(114.99, 200, false) == :decisive
expect stake_of(115, 200, false) == :routine

// Counting nothing in this hour would raise the estimates, and its lowest reading would sink them.
test "a target that's met is at stake if the hour's lowest reading would undo it" {
  figure = Passage { up: 20, down: 20 }.give_or_take(25)
  sway = Influence { at_lowest: Shift { low: -1_750 }, without: Shift { low: 7_000 } }
  expect priority_of(figure, sway, Total { low: 117.49, high: 400 }, 100, false).stake == :decisive
  expect priority_of(figure, sway, Total { low: 117.50, high: 400 }, 100, false).stake == :routine
}

expect Passage { up: 999_999, down: 9 }.highest_reading(25) == Passage { up: 1_000_000, down: 7 }

test "a small run near its target comes before a large one that's far off" {
  small = Passage { up: 20, down: 0 }.give_or_take(25)
  large = Passage { up: 2_000, down: 0 }.give_or_take(25)
  near = priority_of(small, Influence {}, Total { low: 80, high: 200 }, 100, false)
  far = priority_of(large, Influence {}, Total { low: 1_500, high: 2_500 }, 50_000, false)
  expect near.stake == far.stake and near.weight > far.weight
}

// The rest of this file compares the ranking with a slow model, which is written from README.md and
// calls nothing of the code's. It settles an hour, adds the day up again, and looks at the outcome.

type Few = Int where 0 <= it <= 40
type Stage = counted | selected | agreed

// One hour's count of three species.
data Report { stage: Stage, water: Water, up: [Few; 3], slips_back: Bool }
type Reports = List<Report> where 1 <= it.size <= 8

// How far a species' target is from its low total, in fish.
type Offset = Int where -20 <= it <= 30

fn Report.passage(self, species: Size) -> Passage {
  Passage { up: @up[species], down: if @slips_back { 10 } else { 0 } }
}

fn Report.hour(self) -> Hour {
  count = Count { water: @water, fish: List.filled_by(3, species => @passage(species)) }
  match @stage {
    :counted => :counted(count)
    :selected => :selected(count)
    :agreed => :reread(count, count.fish)
  }
}

// The low and the high, in hundredths.
fn Report.range(self, species: Size) -> (Int, Int) {
  Passage { up, down } = @passage(species)
  percent = if @stage is :agreed { 0 } else if @water is :murky { 25 } else { 5 }
  (100 * (up - down) - percent * (up + down), 100 * (up - down) + percent * (up + down))
}

fn verdict(ranges: [(Int, Int)], target: Int, is_complete: Bool) -> Str {
  if ranges.sum(range => range.0) >= 100 * target { return "met" }
  if is_complete and ranges.sum(range => range.1) < 100 * target { "missed" } else { "undecided" }
}

// The stake's place in README.md's list, and a number that's lower for an hour that comes earlier.
fn model_place(ranges: [(Int, Int)], at: Size, target: Int?, is_complete: Bool) -> (Int, Int) {
  (low, high) = ranges[at]
  needed = target else return (3, low - high)
  others = ranges[..at] + ranges[at + 1..]
  now = verdict(ranges, needed, is_complete)
  could_change = [low, high].any(net => verdict(others + [(net, net)], needed, is_complete) != now)
  if could_change or (now != "undecided" and verdict(others, needed, is_complete) != now) {
    return (1, low - high)
  }

  if now != "undecided" or low == high { return (3, low - high) }
  (2, (low - high) * 1_000_000_000 / (100 * needed - ranges.sum(range => range.0)))
}

test "the ranking matches a plain model" (
  reports: Reports,
  offsets: [Offset?; 3],
  is_complete: Bool,
) {
  ranges = List.filled_by(3, species => reports.map(report => report.range(species)))
  targets = List.filled_by(3, species => {
    offsets[species].map(offset => max(ranges[species].sum(range => range.0) / 100 + offset, 1))
  })

  var expected = List<((Int, Int), Bool, Int)>()
  for at, report in reports {
    if report.stage is :agreed { continue }
    places =
      List.filled_by(3, species => model_place(ranges[species], at, targets[species], is_complete))
    expected.push((places.sorted()[0], report.water is :clear, at))
  }

  expected.sort()

  day = Date.of(2027, 9, 1) else panic("that's a date")
  species = List.filled_by(3, i => Species { name: "run-{i}", target: targets[i] })
  var hours = reports.map(report => report.hour())
  if is_complete {
    hours.grow_to(
      24,
      Report { stage: :agreed, water: :clear, up: [0; 3], slips_back: false }.hour(),
    )
  }

  ranking = ranked(Sheet(Season { first_day: day, last_day: day, species }, hours, []))
  expect ranking.map(candidate => Int(candidate.index)) == expected.map(one => one.2)

  // There's an `expect` for each stake, so that the summary says if one was never reached.
  for i, candidate in ranking {
    expect candidate.is_selected == (reports[candidate.index].stage is :selected)
    match candidate.priority.stake {
      :decisive => expect expected[i].0.0 == 1
      :contested => expect expected[i].0.0 == 2
      :routine => expect expected[i].0.0 == 3
    }
  }
}

// Those seasons have one day, so nothing in them is estimated. These have gaps, and find what an
// hour could change by settling it and making the whole sheet again.

type Midnight = outage | unreported | reported(Report) | large_ruling | ruled(up: [Few; 3], Past)

// A ruling's sources are the days before and after it. The one before may have had another count.
type Past = unchanged | empty | other(Report)

type Midnights = List<Midnight> where 2 <= it.size <= 16

// A target is near its low total or its high one. The other hours of each day either had no fish,
// or are unreported.
data Run {
  days: Midnights,
  margins: Margins,
  targets: [(Offset, Bool)?; 3],
  is_rest_counted: Bool,
  is_week_1_certified: Bool,
}

fn agreed(fish: [Passage]) -> Hour { :reread(Count { water: :clear, fish: copy fish }, copy fish) }

const no_fish = List.filled(3, Passage { up: 0, down: 0 })

fn Run.source(self, day: Int, past: Past) -> Source? {
  :reported(report) = try @days.get(day) else return none
  hour = match past {
    :unchanged => report.hour()
    :empty => agreed(no_fish)
    :other(then) => then.hour()
  }

  Source { index: 24 * day, fish: (try hour.value(@margins)).fish }
}

fn Run.ruling(self, day: Int, ups: [Few], past: Past) -> Hour {
  :filled(Filling {
    fish: ups.map(up => Passage { up, down: 0 }.give_or_take(10)),
    sources: [@source(day - 1, past), @source(day + 1, :unchanged)].filter_map(one => copy one),
  })
}

fn Run.sheet(self) -> Sheet {
  hours = List<Hour>.filled_by(24 * @days.size, index => {
    if index % 24 != 0 {
      return if @is_rest_counted { agreed(no_fish) } else { Hour.missing }
    }

    match @days[index / 24] {
      :outage => Hour.gap(:outage)
      :unreported => Hour.missing
      :reported(report) => report.hour()
      :large_ruling => @ruling(index / 24, [40, 40, 40], :unchanged)
      :ruled(ups, past) => @ruling(index / 24, ups, past)
    }
  })

  certified: List<Week> = if @is_week_1_certified { [1] } else { [] }
  first_day = Date.of(2027, 9, 1) else panic("that's a date")
  last_day = first_day.plus_days(@days.size - 1) else panic("that's a date")
  untargeted = List.filled_by(3, i => Species { name: "run-{i}", target: none })
  season = Season { first_day, last_day, species: untargeted, margins: @margins }
  totals = Sheet(season, hours, certified).season_totals()
  species = List.filled_by(3, i => {
    (offset, is_near_high) = @targets[i] else return copy untargeted[i]
    end = if is_near_high { totals[i].high } else { totals[i].low }
    Species { name: "run-{i}", target: max(end.units / 100 + offset, 1) }
  })

  Sheet(Season { ..season, species }, hours, certified)
}

// Each species' low and high total, in hundredths.
fn ends_of(sheet: Sheet) -> List<(Int, Int)> {
  sheet.season_totals().map(total => (total.low.units, total.high.units))
}

fn ends_if_settled(sheet: Sheet, index: Size, fish: [Passage]) -> List<(Int, Int)> {
  var hours = sheet.rows.map(row => copy row.hour)
  hours[index] = agreed(fish)
  ends_of(Sheet(sheet.season, hours, if sheet.rows[0].is_certified { [1] } else { [] }))
}

// For an hour that had no fish, README.md takes the rulings that are tied to it as if no week were
// certified. Any other stays as it is in the totals.
fn ends_if_emptied(sheet: Sheet, index: Size) -> List<(Int, Int)> {
  uncertified = Sheet(sheet.season, sheet.rows.map(row => copy row.hour), [])
  var hours = sheet.rows.map(row => copy row.hour)
  for other, row in sheet.rows {
    :filled(filling) = row.hour else continue
    is_tied = filling.sources.any(source => source.index == index)
      or uncertified.rows[other].neighbors.has(index)
    if row.is_certified and not is_tied {
      hours[other] = :filled(Filling { ..filling, sources: [] })
    }
  }

  hours[index] = agreed(no_fish)
  ends_of(Sheet(sheet.season, hours, []))
}

// For a reading within the hour's margin, README.md takes each ruling to stay as it is now.
fn with_rulings_fixed(sheet: Sheet) -> Sheet {
  rows = sheet.rows.map(row => {
    :filled(filling) = row.hour else return copy row
    fixed = Hour.filled(Filling { ..filling, sources: [] })
    Row { ..row, hour: if row.status() is :outdated { Hour.missing } else { fixed } }
  })

  Sheet { ..sheet, rows }
}

fn verdict_on(sheet: Sheet, species: Size, ends: (Int, Int)) -> Str {
  target = sheet.season.species[species].target else return "no target"
  verdict([ends], target, sheet.is_complete())
}

// The nearest reading to `wanted` that's within the hour's margin, both upstream and downstream.
fn within_margin(sheet: Sheet, index: Size, wanted: Passage) -> List<Passage> {
  :counted(count) | :selected(count) = sheet.rows[index].hour else panic("it was read once")
  margins = sheet.season.margins
  percent = if count.water is :murky { margins.murky } else { margins.clear }
  count.fish.map(seen => {
    (up_doubt, down_doubt) = (seen.up * percent / 100, seen.down * percent / 100)
    Passage {
      up: wanted.up.clamp(seen.up - up_doubt, seen.up + up_doubt),
      down: wanted.down.clamp(seen.down - down_doubt, seen.down + down_doubt),
    }
  })
}

test "no hour that isn't called decisive can change an outcome" (run: Run, up: Few, down: Few) {
  sheet = run.sheet()
  now = ends_of(sheet)
  for candidate in ranked(sheet) {
    if candidate.priority.stake is :decisive { continue }
    reading = within_margin(sheet, candidate.index, Passage { up, down })
    settled = ends_if_settled(with_rulings_fixed(sheet), candidate.index, reading)
    emptied = ends_if_emptied(sheet, candidate.index)
    for species in 0..3 {
      outcome = verdict_on(sheet, species, now[species])
      expect verdict_on(sheet, species, settled[species]) == outcome
      if outcome != "undecided" {
        expect verdict_on(sheet, species, emptied[species]) == outcome
      }
    }
  }
}

// Like `model_place`.
fn place_among_gaps(sheet: Sheet, index: Size, species: Size) -> (Int, Int) {
  figure = (sheet.rows[index].value else panic("it was counted")).fish[species]
  (low, high) = (figure.low.units, figure.high.units)

  // The estimates are made from whole fish, and the hour itself goes to the very end of its range.
  ends = [(Passage { up: 0, down: 99 }, low), (Passage { up: 99, down: 0 }, high)]
  settled = ends.map(((wanted, end)) => {
    reading = within_margin(sheet, index, wanted)
    fraction = end - 100 * reading[species].net()
    (total_low, total_high) = ends_if_settled(with_rulings_fixed(sheet), index, reading)[species]
    (total_low + fraction, total_high + fraction)
  })

  needed = sheet.season.species[species].target else return (3, low - high)
  now = ends_of(sheet)[species]
  outcome = verdict_on(sheet, species, now)
  without = verdict_on(sheet, species, ends_if_emptied(sheet, index)[species])
  could_change = settled.any(then => verdict_on(sheet, species, then) != outcome)
  if could_change or (outcome != "undecided" and without != outcome) { return (1, low - high) }
  if outcome != "undecided" or low == high { return (3, low - high) }
  (2, (now.0 - settled[1].0) * 1_000_000_000 / (100 * needed - now.0))
}

test "the ranking among gaps matches a plain model" (run: Run) {
  set_time_limit(120s)
  sheet = run.sheet()
  var expected = List<((Int, Int), Bool, Int)>()
  for index, row in sheet.rows {
    :counted(count) | :selected(count) = row.hour else continue
    places = List.filled_by(3, species => place_among_gaps(sheet, index, species))
    expected.push((places.sorted()[0], count.water is :clear, index))
  }

  expected.sort()

  ranking = ranked(sheet)
  expect ranking.map(candidate => Int(candidate.index)) == expected.map(one => one.2)
  for i, candidate in ranking {
    match candidate.priority.stake {
      :decisive => expect expected[i].0.0 == 1
      :contested => expect expected[i].0.0 == 2
      :routine => expect expected[i].0.0 == 3
    }
  }
}

test "an amended estimate counts as a certified ruling does" (run: Run) {
  ruled = Run { ..run, is_week_1_certified: true }.sheet()
  hours = ruled.rows.map(row => {
    (:filled(Filling { fish, sources }), true) =
      (row.hour, row.is_certified) else return copy row.hour
    Hour.amended("id", Amended { value: Value { basis: :estimated, fish }, sources })
  })

  amended = Sheet(ruled.season, hours, [1])
  expect ranked(amended) == ranked(ruled) and amended.outdated(1) == ruled.outdated(1)
}
