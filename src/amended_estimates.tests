// What becomes of an estimate in an amendment when the hours that it came from change.
import tasks
import server/scenarios { kill, start }
import ./scene { change, Plan, refusal, Team, with_season }

const first_week: List<Int> = [1, 2, 3, 4, 5, 6, 7]

// Proposes this estimate for hour 6 of each day of week 1, and returns the amendment's id.
fn propose_seven(team: Team, fish: Str) -> Text {
  changes = first_week.map(day => change(day, 6, "estimated", fish))
  team.propose(1, changes).text_at("id")
}

// Seven estimates of 40 are certified. Their source is then mistyped as 400, and the scene gets the
// id of a proposal that follows it.
fn with_typo(scene: fn(Team, Str)) {
  with_season(Plan { days: 8, target: 500 }, team => {
    team.count_quiet_hours(8, (_, hour) => hour == 6)
    _ = team.count(8, 6, 40)
    for day in first_week { _ = team.accept(team.look(day, 6)) }
    expect team.certify(1).int_at("totals.coho.estimated.net") == 280
    _ = team.correct(8, 6, 400)
    scene(team, propose_seven(team, team.figures(400, 200, 600)))
  })
}

test "estimates aren't approved once the count that they follow is put back" with scenarios {
  with_typo((team, id) => {
    _ = team.correct(8, 6, 40)
    expect refusal(team.approve(id)) == "409 stale"
    expect team.reject(id).status() == 201
    team.expect_outdated(1, [])

    expect team.certify(2).status() == 201
    expect team.totals() == "40 observed, 280 estimated, 178.00 to 462.00"
    expect team.outcome() == "missed" and team.is_final()
  })
}

test "a proposal takes its sources as they are when it arrives" with scenarios {
  with_season(Plan { days: 8 }, team => {
    team.count_quiet_hours(8, (_, hour) => hour == 6)
    _ = team.count(8, 6, 40)
    for day in first_week { expect team.accept(team.look(day, 6)).status() == 201 }
    expect team.certify(1).status() == 201
    for up in [400, 40] { expect team.correct(8, 6, up).status() == 201 }

    team.amend(7, 6, "estimated", team.figures(400, 200, 600))
    team.expect_outdated(1, [])
    expect team.certify(2).status() == 201
    expect team.totals() == "40 observed, 640 estimated, 358.00 to 1002.00" and team.is_final()
  })
}

test "amended estimates are outdated once the count that they follow is put back" with scenarios {
  with_typo((team, id) => {
    expect team.approve(id).status() == 201
    expect team.totals() == "400 observed, 2800 estimated, 1780.00 to 4620.00"
    team.expect_outdated(1, [])
    expect team.show_week(2).int_at("backlog.hours_to_select") == 1

    _ = team.correct(8, 6, 40)
    team.expect_outdated(1, first_week)
    kill()
    start([])
    team.expect_outdated(1, first_week)
    expect first_week.all(day => team.look(day, 6).status == "amended")
    expect team.totals() == "40 observed, 2800 estimated, 1438.00 to 4242.00"

    expect team.select(1).json_at("hours")
      == `[{"date":"2026-09-08","hour":6,"water":"clear","stake":"decisive"}]`
    _ = team.reread(8, 6, 40)
    expect team.certify(2).status() == 201 and not team.is_final()

    expect team.approve(propose_seven(team, team.figures(40, 20, 60))).status() == 201
    expect team.totals() == "40 observed, 280 estimated, 180.00 to 460.00"
    expect team.outcome() == "missed" and team.is_final()
  })
}

test "an estimate rests on the other hours of its proposal, as they're amended" with scenarios {
  with_season(Plan { days: 2 }, team => {
    team.count_quiet_hours(2, (_, hour) => hour == 6)
    _ = team.count(1, 6, 400)
    _ = team.accept(team.look(2, 6))
    _ = team.certify(1)
    proposed = team.propose(1, [
      change(2, 6, "estimated", team.figures(4, 2, 6)),
      change(1, 6, "observed", team.exactly(4)),
    ])

    expect team.approve(proposed.text_at("id")).status() == 201
    expect team.totals() == "4 observed, 4 estimated, 6.00 to 10.00" and team.is_final()

    team.amend(1, 6, "observed", team.exactly(5))
    team.expect_outdated(1, [2])
    expect not team.is_final()

    team.amend(2, 6, "observed", team.exactly(5))
    expect team.totals() == "10 observed, 0 estimated, 10.00 to 10.00" and team.is_final()
  })
}

test "of an approval and a correction at the same time, the estimates are refused or flagged"
    with scenarios {
  with_typo((team, id) => {
    replies = simulate(only: [], () => tasks.map_index(2, i => {
      if i == 0 { team.approve(id) } else { team.correct(8, 6, 40) }
    }))

    expect replies[1].status() == 201
    if replies[0].status() == 201 {
      team.expect_outdated(1, first_week)
    } else {
      expect refusal(replies[0]) == "409 stale"
      team.expect_outdated(1, [])
    }
  })
}

test "an amended estimate is held to a disputed source's first reading" with scenarios {
  with_typo((team, _) => {
    _ = team.select(1)
    expect team.reread(8, 6, 40).text_at("status") == "disputed"
    team.amend(7, 6, "estimated", team.figures(400, 40, 600))
    expect team.rule(8, 6, "observed", team.exactly(40)).status() == 201
    team.expect_outdated(1, [7])
  })
}

// The rest of this file amends hour 6 of week 1's last days, while that hour of week 2 is reported
// again. Each was first counted as 20, with a range of 19 to 21.

type Day = Int where 5 <= it <= 7
type Later = Int where 8 <= it <= 9
type Few = Int where 18 <= it <= 22

// Each day's exact count, or none for an estimate.
type Proposed = Map<Day, Few?> where not it.is_empty()

// Each day's count, or none for a gap.
type Reported = Map<Later, Few?>

fn report(team: Team, reported: Reported) {
  for day in 8..=9 {
    up = reported.get(day) else some(20)
    _ = if up is some(fish) {
      team.correct(day, 6, fish)
    } else {
      team.report_gap(day, 6, reason: "why")
    }
  }
}

// The days whose estimates have a source that has moved, by README.md.
fn outdated_days(proposed: Proposed, reported: Reported) -> List<Int> {
  estimated = proposed.filter((_, up) => up is none).keys().map(day => Int(day)).sorted()
  moved = reported.filter((_, up) => up is not some(19..=21)).keys().map(day => Int(day))
  estimated.filter(day => {
    observed_after = [6, 7, 8, 9].filter(other => other > day and not estimated.has(other))
    observed_after.first_items(2).any(source => moved.has(source))
  })
}

test "no amended estimate is approved or final unless the counts that it came from stand" (
  proposed: Proposed,
  meanwhile: Reported,
  afterward: Reported,
) with scenarios {
  set_time_limit(5m)
  with_season(Plan { days: 9 }, team => {
    team.count_quiet_hours(9, (_, hour) => hour == 6)
    for day in 1..=9 { _ = team.count(day, 6, 20) }
    _ = team.certify(1)
    changes = proposed.map((day, count) => {
      up = count else return change(day, 6, "estimated", team.figures(20, 10, 30))
      change(day, 6, "observed", team.exactly(up))
    })

    id = team.propose(1, changes).text_at("id")
    report(team, meanwhile)
    if not outdated_days(proposed, meanwhile).is_empty() {
      expect refusal(team.approve(id)) == "409 stale"
      report(team, Reported())
    }

    expect team.approve(id).status() == 201
    team.expect_outdated(1, [])

    report(team, afterward)
    team.expect_outdated(1, outdated_days(proposed, afterward))
    for day, up in afterward {
      if up is none { _ = team.accept(team.look(day, 6)) }
    }

    expect team.certify(2).status() == 201
    expect team.is_final() == outdated_days(proposed, afterward).is_empty()
  })
}
