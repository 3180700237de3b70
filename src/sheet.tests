// Compares a whole season's totals with a slow model, which is written from README.md and calls
// nothing of the code's.
import time { Date }
import ./fish { Amount, Passage }
import ./hour { Count, Filling, Water }
import ./season { Margins, Species }
import ./source { Source }

// What happened at midnight on one day. The other hours are never reported.
type Day =
  | outage
  | once(Water, Passage)
  | twice(Water, Passage, Passage)
  | agreed(Water, Passage)
  | ruled_gap(Figure, Sources)
  | ruled_count(Figure)

// A ruling's sources: which days they were, and the figure that each had then.
type Sources = List<(u8, Figure)> where it.size <= 2

type Days = List<Day> where 1 <= it.size <= 20

fn hour_of(day: Day, day_count: Int) -> Hour {
  match day {
    :outage => :gap(:outage)
    :once(water, seen) => :counted(Count { water, fish: [seen] })
    :twice(water, seen, again) => :reread(Count { water, fish: [seen] }, [again])
    :agreed(water, seen) => :reread(Count { water, fish: [seen] }, [seen])
    :ruled_gap(figure, days) => {
      sources = days.map(((at, then)) => Source { index: 24 * (Int(at) % day_count), fish: [then] })
      :filled(Filling { fish: [figure], sources })
    }
    :ruled_count(figure) => :ruled(Value { basis: :observed, fish: [figure] })
  }
}

// The low and the high are in hundredths.
data Plain { is_seen: Bool, up: Int, down: Int, low: Int, high: Int }

fn spread(is_seen: Bool, up: Int, down: Int, percent: Int) -> Plain {
  low = up * (100 - percent) - down * (100 + percent)
  Plain { is_seen, up, down, low, high: up * (100 + percent) - down * (100 - percent) }
}

fn own_figure(day: Day, margins: Margins) -> Plain? {
  match day {
    :outage => none
    :agreed(_, seen) => spread(true, seen.up, seen.down, 0)
    :once(:clear, seen) => spread(true, seen.up, seen.down, margins.clear)
    :once(:murky, seen) => spread(true, seen.up, seen.down, margins.murky)
    :twice(water, seen, again) => {
      if seen == again { return own_figure(:agreed(water, seen), margins) }
      (first, second) = (try own_figure(:once(water, seen), margins), 100 * (again.up - again.down))
      Plain { ..first, low: min(first.low, second), high: max(first.high, second) }
    }
    :ruled_gap(Figure { passage, low, high }, _) | :ruled_count(Figure { passage, low, high }) => {
      Plain {
        is_seen: day is :ruled_count(_),
        up: passage.up,
        down: passage.down,
        low: low.units,
        high: high.units,
      }
    }
  }
}

fn has_moved_on(days: [Day], at: Int, margins: Margins) -> Bool {
  days[at] is :ruled_gap(_, sources) and sources.any(((other, then)) => {
    now = own_figure(days[Int(other) % days.size], margins) else return true
    net = 100 * (now.up - now.down)
    moved = 100 * max((now.up - then.passage.up).abs(), (now.down - then.passage.down).abs())
    not now.is_seen
      or net < then.low.units
      or net > then.high.units
      or moved > then.high.units - then.low.units
  })
}

fn model(days: [Day], at: Int, margins: Margins, certified: [Week]) -> Plain? {
  stands = certified.any(week => week == at / 7 + 1) or not has_moved_on(days, at, margins)
  if stands and own_figure(days[at], margins) is some(own) { return own }
  (before, after) = (days[..at].last_items(7), days[at + 1..].first_items(7))
  seen = [copy before.reversed(), copy after].flat_map(side => {
    copy side.filter_map(day => own_figure(day, margins)).filter(one => one.is_seen).first_items(2)
  })

  if seen.is_empty() { return none }

  up = (F64(seen.sum(one => one.up)) / F64(seen.size)).round().to_int() else panic("a mean fits")
  down =
    (F64(seen.sum(one => one.down)) / F64(seen.size)).round().to_int() else panic("a mean fits")
  mean = spread(false, up, down, margins.estimate)
  all = seen + [mean]
  Plain { ..mean, low: try all.map(one => one.low).min(), high: try all.map(one => one.high).max() }
}

test "the totals match a plain model, and the weeks add up to the season" (
  days: Days,
  margins: Margins,
  certified: List<Week>,
) {
  first_day = Date.of(2027, 9, 1) else panic("that's a date")
  last_day = first_day.plus_days(days.size - 1) else panic("that's a date")
  season = Season {
    first_day,
    last_day,
    species: [Species { name: "coho", target: none }],
    margins,
  }

  hours = List.filled_by(24 * days.size, i => if i % 24 == 0 {
    hour_of(days[i / 24], days.size)
  } else {
    Hour.missing
  })

  sheet = Sheet(season, hours, certified)

  expected =
    List.filled_by(days.size, at => model(days, at, margins, certified)).filter_map(one => one)
  whole = sheet.season_totals()[0]
  for (tally, is_seen) in [(whole.observed, true), (whole.estimated, false)] {
    part = expected.filter(one => one.is_seen == is_seen)
    expect tally.up == part.sum(one => one.up) and tally.down == part.sum(one => one.down)
  }

  expect whole.low == Amount.units(expected.sum(one => one.low))
  expect whole.high == Amount.units(expected.sum(one => one.high))

  weeks = List.filled_by(season.week_count(), i => sheet.week_totals(i + 1)[0])
  expect weeks.sum(week => week.low) == whole.low and weeks.sum(week => week.high) == whole.high
}

// Drawn counts are seldom near each other, so these are: a species' count, and its correction.
type Few = Int where 0 <= it <= 12
data Corrected { up: Few, down: Few, more_each_way: Few, more_up: Bool, is_reversed: Bool }

fn Corrected.counts(self) -> (Passage, Passage) {
  one = Passage { up: @up, down: @down }
  other = Passage {
    up: @up + @more_each_way + if @more_up { 1 } else { 0 },
    down: @down + @more_each_way,
  }

  if @is_reversed { (other, one) } else { (one, other) }
}

test "an estimate stands just while every species is near its source's old figures, each way" (
  species: [Corrected; 2],
  margins: Margins,
) {
  first_day = Date.of(2027, 9, 1) else panic("that's a date")
  last_day = Date.of(2027, 9, 2) else panic("that's a date")
  names = ["coho", "chum"].map(name => Species { name, target: none })
  then = species.map(one => one.counts().0.give_or_take(margins.murky))
  var hours = List.filled(48, Hour.missing)
  hours[0] = :counted(Count { water: :murky, fish: species.map(one => one.counts().1) })
  hours[24] = :filled(Filling { fish: then, sources: [Source { index: 0, fish: then }] })

  stands = species.all(one => {
    (was, now) = one.counts()
    doubt = (was.up + was.down) * margins.murky
    (up, down) = (100 * (now.up - was.up), 100 * (now.down - was.down))
    (up - down).abs() <= doubt and up.abs() <= 2 * doubt and down.abs() <= 2 * doubt
  })

  sheet = Sheet(Season { first_day, last_day, species: names, margins }, hours, [])
  expect sheet.rows[24].status() == if stands { :ruled } else { :outdated }
}
