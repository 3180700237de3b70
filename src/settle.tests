import time { Date }
import server/scenarios
import ./scene { Plan, totals_in, two_species, with_close_season, with_season }
import ./fish { Passage, Value }
import ./hour { Count, Hour, Water }
import ./season { Margins, Season, Species }

test "an undecided target says how many rereads would settle it" with scenarios {
  (target, needed) = each((820, 3), (825, 3), (826, 4), (1_000, 10), (1_175, 4), (1_200, 3))
  with_close_season(target, team => {
    expect team.show_totals().json_at("targets.coho")
      == "\{\"target\":{target},\"outcome\":\"undecided\",\"rereads_to_settle\":{needed}}"
  })
}

test "it's left out if no number of rereads would do" with scenarios {
  with_season(Plan { days: 1, target: 1_100 }, team => {
    for hour in 0..10 { _ = team.count(1, hour, 100, "murky") }
    team.count_quiet_hours(1, (_, hour) => hour <= 10)
    _ = team.report_gap(1, 10)
    _ = team.rule(1, 10, "estimated", team.figures(100, 50, 150))
    expect team.certify(1).status() == 201

    totals = team.show_totals()
    expect totals_in(totals) == "1000 observed, 100 estimated, 800.00 to 1400.00"
    expect totals.json_at("targets.coho") == `{"target":1100,"outcome":"undecided"}`
  })
}

test "it's left out of a target that's met or missed" with scenarios {
  (target, outcome) = each((675, "met"), (1_251, "missed"))
  with_close_season(target, team => {
    expect team.show_totals().json_at("targets.coho")
      == "\{\"target\":{target},\"outcome\":\"{outcome}\"}"
  })
}

// Its estimates have a low total of 77, and would rise if it were reread.
test "it doesn't count on the estimates that would move" with scenarios {
  with_season(two_species, team => {
    _ = team.count(1, 0, 22, "murky")
    totals = team.show_totals()
    expect totals.json_at("totals.coho.low") == "93.50"
    expect totals.json_at("targets.coho") == `{"target":100,"outcome":"undecided"}`
  })
}

// The rest of this file tries every set of a day's hours, and adds the day up again for each.

type Few = Int where 0 <= it <= 40
type Stage = counted | selected | agreed | disputed | ruled
data Report { stage: Stage, water: Water, up: Few, down: Few }
type Reports = List<Report> where 1 <= it.size <= 6

// How far the target is from the low total toward the high one.
type Percent = Int where 0 <= it <= 100

// The second species is the one with a target.
fn read_twice(up: Few, down: Few) -> Hour {
  fish: List<Passage> = [Passage { up: 0, down: 0 }, Passage { up, down }]
  :reread(Count { water: :clear, fish }, fish)
}

fn Report.hour(self) -> Hour {
  fish: List<Passage> = [Passage { up: 900, down: 0 }, Passage { up: @up, down: @down }]
  first = Count { water: @water, fish }
  match @stage {
    :counted => :counted(first)
    :selected => :selected(first)
    :agreed => :reread(first, fish)
    :disputed => :reread(first, fish.map(one => Passage { up: one.down, down: 41 }))
    :ruled => :ruled(Value { basis: :observed, fish: fish.map(one => one.give_or_take(10)) })
  }
}

test "no smaller set of hours would settle the target" (
  reports: Reports,
  margins: Margins,
  percent: Percent,
  is_complete: Bool,
) {
  day = Date.of(2027, 9, 1) else panic("that's a date")
  species: List<Species> = [
    Species { name: "chum", target: none },
    Species { name: "coho", target: none },
  ]
  season = Season { first_day: day, last_day: day, species, margins }

  // The exact hours keep the total above 0.
  var hours = reports.map(report => report.hour())
  hours.grow_to(if is_complete { 24 } else { 23 }, read_twice(40, 0))
  sheet = Sheet(season, hours, [])
  total = sheet.season_totals()[1]
  target = (total.low.units + (total.high - total.low).units * percent / 100).ceil_div(100)
  if total.outcome(target, is_complete) is not :undecided { return }

  var sizes = List<Size>()
  for set in 0..1 << reports.size {
    var settled = copy hours, size = 0
    for i, report in reports {
      if (set >> i) % 2 == 1 and report.stage is :counted | :selected {
        settled[i] = read_twice(report.up, report.down)
        size += 1
      }
    }

    outcome = Sheet(season, settled, []).season_totals()[1].outcome(target, is_complete)
    if outcome is not :undecided { sizes.push(size) }
  }

  expect rereads_needed(sheet, 1, total, target) == sizes.min()
}
