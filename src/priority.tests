import time { Date }
import ./fish { Amount, Passage }
import ./hour { Count, Hour }
import ./season { Species }

// For a target of 100, and an hour of 15 to 25 fish.
fn stake_of(low: Amount, high: Amount, is_complete: Bool) -> Stake {
  figure = Passage { up: 20, down: 0 }.give_or_take(25)
  priority_of(figure, Total { low, high }, 100, is_complete).stake
}

expect stake_of(90, 200, false) == :decisive
expect stake_of(89.99, 200, false) == :contested
expect stake_of(50, 109.99, true) == :decisive
expect stake_of(50, 110, true) == :contested
expect stake_of(50, 109.99, false) == :contested
expect stake_of(50, 99.99, true) == :routine
expect stake_of(114.99, 200, false) == :decisive
expect stake_of(115, 200, false) == :routine

test "a small run near its target comes before a large one that's far off" {
  small = Passage { up: 20, down: 0 }.give_or_take(25)
  large = Passage { up: 2_000, down: 0 }.give_or_take(25)
  near = priority_of(small, Total { low: 80, high: 200 }, 100, false)
  far = priority_of(large, Total { low: 1_500, high: 2_500 }, 50_000, false)
  expect near.stake == far.stake and near.weight > far.weight
}

// The rest of this file compares the ranking with a slow model, which is written from README.md and
// calls nothing of the code's. It settles an hour, adds the day up again, and looks at the outcome.

type Few = Int where 0 <= it <= 40
type Stage = counted | selected | agreed

// One hour's count of three species.
data Report { stage: Stage, water: Water, up: [Few; 3], slips_back: Bool }
type Reports = List<Report> where 1 <= it.size <= 8

// How far a species' target is from its low total, in fish.
type Offset = Int where -20 <= it <= 30

fn Report.passage(self, species: Size) -> Passage {
  Passage { up: @up[species], down: if @slips_back { 10 } else { 0 } }
}

fn Report.hour(self) -> Hour {
  count = Count { water: @water, fish: List.filled_by(3, species => @passage(species)) }
  match @stage {
    :counted => :counted(count)
    :selected => :selected(count)
    :agreed => :reread(count, count.fish)
  }
}

// The low and the high, in hundredths.
fn Report.range(self, species: Size) -> (Int, Int) {
  Passage { up, down } = @passage(species)
  percent = if @stage is :agreed { 0 } else if @water is :murky { 25 } else { 5 }
  (100 * (up - down) - percent * (up + down), 100 * (up - down) + percent * (up + down))
}

fn verdict(ranges: [(Int, Int)], target: Int, is_complete: Bool) -> Str {
  if ranges.sum(range => range.0) >= 100 * target { return "met" }
  if is_complete and ranges.sum(range => range.1) < 100 * target { "missed" } else { "undecided" }
}

// The stake's place in README.md's list, and a number that's lower for an hour that comes earlier.
fn model_place(ranges: [(Int, Int)], at: Size, target: Int?, is_complete: Bool) -> (Int, Int) {
  (low, high) = ranges[at]
  needed = target else return (3, low - high)
  others = ranges[..at] + ranges[at + 1..]
  now = verdict(ranges, needed, is_complete)
  could_change = [low, high].any(net => verdict(others + [(net, net)], needed, is_complete) != now)
  if could_change or (now == "met" and verdict(others, needed, is_complete) != "met") {
    return (1, low - high)
  }

  if now != "undecided" or low == high { return (3, low - high) }
  (2, (low - high) * 1_000_000_000 / (100 * needed - ranges.sum(range => range.0)))
}

test "the ranking matches a plain model" (
  reports: Reports,
  offsets: [Offset?; 3],
  is_complete: Bool,
) {
  ranges = List.filled_by(3, species => reports.map(report => report.range(species)))
  targets = List.filled_by(3, species => {
    offsets[species].map(offset => max(ranges[species].sum(range => range.0) / 100 + offset, 1))
  })

  var expected = List<((Int, Int), Bool, Int)>()
  for at, report in reports {
    if report.stage is :agreed { continue }
    places =
      List.filled_by(3, species => model_place(ranges[species], at, targets[species], is_complete))
    expected.push((places.sorted()[0], report.water is :clear, at))
  }

  expected.sort()

  day = Date.of(2027, 9, 1) else panic("that's a date")
  species = List.filled_by(3, i => Species { name: "run-{i}", target: targets[i] })
  var hours = reports.map(report => report.hour())
  if is_complete {
    hours.grow_to(
      24,
      Report { stage: :agreed, water: :clear, up: [0; 3], slips_back: false }.hour(),
    )
  }

  ranking = ranked(Sheet(Season { first_day: day, last_day: day, species }, hours))
  expect ranking.map(candidate => Int(candidate.index)) == expected.map(one => one.2)

  // There's an `expect` for each stake, so that the summary says if one was never reached.
  for i, candidate in ranking {
    expect candidate.is_selected == (reports[candidate.index].stage is :selected)
    match candidate.priority.stake {
      :decisive => expect expected[i].0.0 == 1
      :contested => expect expected[i].0.0 == 2
      :routine => expect expected[i].0.0 == 3
    }
  }
}
