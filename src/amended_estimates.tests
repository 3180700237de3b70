// What becomes of an estimate in an amendment when the hours that it came from change.
import tasks
import server/scenarios { kill, start }
import ./fall { is_final, outcome }
import ./team { Team }

const first_week: List<Int> = [1, 2, 3, 4, 5, 6, 7]

// Proposes this estimate for hour 6 of each day of week 1, and returns the amendment's id.
fn propose_seven(team: Team, fish: Str) -> Text {
  changes = first_week.map(day => fall.change(day, 6, "estimated", fish))
  fall.propose_changes(team, 1, changes).text_at("id")
}

fn totals(team: Team) -> Text { fall.totals_in(fall.show_totals(team)) }

fn expect_outdated(team: Team, days: [Int]) {
  listed = days.map(day => "\{\"date\":\"{fall.date(day)}\",\"hour\":6}")
  expect fall.show_week(team, 1).json_at("outdated_estimates") == "[{listed.join(",")}]"
}

// Seven estimates of 40 are certified. Their source is then mistyped as 400, and the scene gets the
// id of a proposal that follows it.
fn with_typo(scene: fn(Team, Str)) {
  fall.with_season(8, 500, 0, team => {
    fall.count_quiet_hours(team, 8, (_, hour) => hour == 6)
    _ = fall.count(team, 8, 6, 40)
    for day in first_week { _ = fall.accept(team, fall.look(team, day, 6)) }
    expect fall.certify(team, 1).int_at("totals.coho.estimated.net") == 280
    _ = fall.count(team, 8, 6, 400)
    scene(team, propose_seven(team, fall.figures(400, 200, 600)))
  })
}

test "estimates aren't approved once the count that they follow is put back" with scenarios {
  with_typo((team, id) => {
    _ = fall.count(team, 8, 6, 40)
    late = fall.approve(team, id)
    expect late.status() == 409 and late.text_at("error") == "stale"
    rejection =
      team.manager.post("/seasons/fall/amendments/{id}/decision", `{"verdict":"rejected"}`)
    expect rejection.status() == 201
    expect_outdated(team, [])

    expect fall.certify(team, 2).status() == 201
    expect totals(team) == "40 observed, 280 estimated, 178.00 to 462.00"
    expect outcome(team) == "missed" and is_final(team)
  })
}

test "amended estimates are outdated once the count that they follow is put back" with scenarios {
  with_typo((team, id) => {
    expect fall.approve(team, id).status() == 201
    expect totals(team) == "400 observed, 2800 estimated, 1780.00 to 4620.00"
    expect_outdated(team, [])
    expect fall.show_week(team, 2).int_at("backlog.hours_to_select") == 1

    _ = fall.count(team, 8, 6, 40)
    expect_outdated(team, first_week)
    kill()
    start([])
    expect_outdated(team, first_week)
    expect first_week.all(day => fall.look(team, day, 6).status == "amended")
    expect totals(team) == "40 observed, 2800 estimated, 1438.00 to 4242.00"

    expect fall.select(team, 1).json_at("hours")
      == `[{"date":"2026-09-08","hour":6,"water":"clear","stake":"decisive"}]`
    _ = fall.reread(team, 8, 6, 40)
    expect fall.certify(team, 2).status() == 201 and not is_final(team)

    expect fall.approve(team, propose_seven(team, fall.figures(40, 20, 60))).status() == 201
    expect totals(team) == "40 observed, 280 estimated, 180.00 to 460.00"
    expect outcome(team) == "missed" and is_final(team)
  })
}

test "an estimate rests on the other hours of its proposal, as they're amended" with scenarios {
  fall.with_season(2, none, 0, team => {
    fall.count_quiet_hours(team, 2, (_, hour) => hour == 6)
    _ = fall.count(team, 1, 6, 400)
    _ = fall.accept(team, fall.look(team, 2, 6))
    _ = fall.certify(team, 1)
    proposed = fall.propose_changes(team, 1, [
      fall.change(2, 6, "estimated", fall.figures(4, 2, 6)),
      fall.change(1, 6, "observed", fall.figures(4, 4, 4)),
    ])

    expect fall.approve(team, proposed.text_at("id")).status() == 201
    expect totals(team) == "4 observed, 4 estimated, 6.00 to 10.00" and is_final(team)

    fall.amend(team, 1, 6, "observed", fall.figures(5, 5, 5))
    expect_outdated(team, [2])
    expect not is_final(team)

    fall.amend(team, 2, 6, "observed", fall.figures(5, 5, 5))
    expect totals(team) == "10 observed, 0 estimated, 10.00 to 10.00" and is_final(team)
  })
}

test "of an approval and a correction at the same time, the estimates are refused or flagged"
    with scenarios {
  with_typo((team, id) => {
    replies = simulate(only: [], () => tasks.map_index(2, i => {
      if i == 0 { fall.approve(team, id) } else { fall.count(team, 8, 6, 40) }
    }))

    expect replies[1].status() == 201
    if replies[0].status() == 201 {
      expect_outdated(team, first_week)
    } else {
      expect replies[0].text_at("error") == "stale"
      expect_outdated(team, [])
    }
  })
}

test "an amended estimate is held to a disputed source's first reading" with scenarios {
  with_typo((team, _) => {
    _ = fall.select(team, 1)
    expect fall.reread(team, 8, 6, 40).text_at("status") == "disputed"
    fall.amend(team, 7, 6, "estimated", fall.figures(400, 40, 600))
    expect fall.rule_exactly(team, 8, 6, 40).status() == 201
    expect_outdated(team, [7])
  })
}

// The rest of this file amends hour 6 of week 1's last days, while that hour of week 2 is reported
// again. Each was first counted as 20, with a range of 19 to 21.

type Day = Int where 5 <= it <= 7
type Later = Int where 8 <= it <= 9
type Few = Int where 18 <= it <= 22

// Each day's exact count, or none for an estimate.
type Proposed = Map<Day, Few?> where not it.is_empty()

// Each day's count, or none for a gap.
type Reported = Map<Later, Few?>

fn report(team: Team, reported: Reported) {
  for day in 8..=9 {
    up = reported.get(day) else some(20)
    _ = if up is some(fish) {
      fall.count(team, day, 6, fish)
    } else {
      fall.report_gap(team, day, 6)
    }
  }
}

// The days whose estimates have a source that has moved, by README.md.
fn outdated_days(proposed: Proposed, reported: Reported) -> List<Int> {
  estimated = proposed.filter((_, up) => up is none).keys().map(day => Int(day)).sorted()
  moved = reported.filter((_, up) => up is not some(19..=21)).keys().map(day => Int(day))
  estimated.filter(day => {
    observed_after = [6, 7, 8, 9].filter(other => other > day and not estimated.has(other))
    observed_after.first_items(2).any(source => moved.has(source))
  })
}

test "no amended estimate is approved or final unless the counts that it came from stand" (
  proposed: Proposed,
  meanwhile: Reported,
  afterward: Reported,
) with scenarios {
  set_time_limit(5m)
  fall.with_season(9, none, 0, team => {
    fall.count_quiet_hours(team, 9, (_, hour) => hour == 6)
    for day in 1..=9 { _ = fall.count(team, day, 6, 20) }
    _ = fall.certify(team, 1)
    changes = proposed.map((day, count) => {
      up = count else return fall.change(day, 6, "estimated", fall.figures(20, 10, 30))
      fall.change(day, 6, "observed", fall.figures(up, up, up))
    })

    id = fall.propose_changes(team, 1, changes).text_at("id")
    report(team, meanwhile)
    if not outdated_days(proposed, meanwhile).is_empty() {
      late = fall.approve(team, id)
      expect late.status() == 409 and late.text_at("error") == "stale"
      report(team, Reported())
    }

    expect fall.approve(team, id).status() == 201
    expect_outdated(team, [])

    report(team, afterward)
    expect_outdated(team, outdated_days(proposed, afterward))
    for day, up in afterward {
      if up is none { _ = fall.accept(team, fall.look(team, day, 6)) }
    }

    expect fall.certify(team, 2).status() == 201
    expect is_final(team) == outdated_days(proposed, afterward).is_empty()
  })
}
