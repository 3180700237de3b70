// What becomes of a ruling on a gap when the hours that it came from change.
import server/scenarios { kill, start }
import ./fall { Seen }
import ./team { refusal, Team }

// Hour 6 of each of the first week's days but the first, from one reading.
fn six_gaps(team: Team) -> List<Seen> {
  fall.look_at_week(team, 1).filter(seen => seen.hour == 6 and seen.date != fall.date(1))
}

fn accept_six(team: Team) {
  for seen in six_gaps(team) { expect fall.accept(team, seen).status() == 201 }
}

fn expect_six(team: Team, status: Str, fish: Str) {
  expect six_gaps(team).count(seen => seen.status == status and seen.estimate() == fish) == 6
}

fn outcome(team: Team) -> Text { fall.show_totals(team).text_at("targets.coho.outcome") }

// One count of 400, and six estimates that were accepted from it.
fn with_typo(scene: fn(Team)) {
  fall.with_season(7, 100, 0, team => {
    fall.count_quiet_hours(team, 7, (_, hour) => hour == 6)
    _ = fall.count(team, 1, 6, 400)
    accept_six(team)
    expect_six(team, "ruled", fall.figures(400, 200, 600))
    scene(team)
  })
}

test "estimates that were accepted from a typo are made again when it's corrected" with scenarios {
  with_typo(team => {
    revision = fall.show_week(team, 1).int_at("revision")
    _ = fall.count(team, 1, 6, 4)
    kill()
    start([])

    totals = "4 observed, 24 estimated, 15.80 to 40.20"
    expect fall.totals_in(fall.show_totals(team)) == totals and outcome(team) == "missed"
    expect_six(team, "outdated", fall.figures(4, 2, 6))
    week = fall.show_week(team, 1)
    expect week.int_at("backlog.gaps_to_rule") == 6 and fall.totals_in(week) == totals
    expect refusal(fall.certify(team, 1)) == "409 not_ready"

    // The only step was the correction.
    expect week.int_at("revision") == revision + 1
    history = team.biologist.get("{fall.path(2, 6)}/history")
    expect history.int_at("entries.size") == 1 and history.text_at("entries.0.status") == "ruled"

    accept_six(team)
    expect fall.totals_in(fall.certify(team, 1)) == totals
    expect fall.show_totals(team).json_at("is_final") == "true" and outcome(team) == "missed"
  })
}

test "a ruling is outdated only while its source is outside its old range, or isn't observed"
    with scenarios {
  with_typo(team => {
    for (up, status, estimated) in [
      (380, "ruled", 2_400),
      (421, "outdated", 2_526),
      (420, "ruled", 2_400),
      (379, "outdated", 2_274),
    ] {
      _ = fall.count(team, 1, 6, up)
      expect six_gaps(team).all(seen => seen.status == status)
      expect fall.show_totals(team).int_at("totals.coho.estimated.net") == estimated
    }

    _ = fall.report_gap(team, 1, 6)
    expect fall.show_week(team, 1).int_at("backlog.gaps_to_rule") == 7
    expect fall.show_totals(team).int_at("hours_without_estimate") == 7
    expect outcome(team) == "undecided"

    _ = fall.count(team, 1, 6, 400)
    expect_six(team, "ruled", fall.figures(400, 200, 600))
    expect fall.show_totals(team).int_at("totals.coho.estimated.net") == 2_400
  })
}

test "a certified week keeps an outdated estimate, and isn't final until that's amended"
    with scenarios {
  fall.with_season(8, none, 0, team => {
    fall.count_quiet_hours(team, 8, (day, hour) => day >= 7 and hour == 6)
    _ = fall.report_gap(team, 7, 6)
    _ = fall.count(team, 8, 6, 300)
    seen = fall.look(team, 7, 6)
    expect seen.estimate() == fall.figures(100, 0, 315) and fall.accept(team, seen).status() == 201
    certified = fall.certify(team, 1)
    hours = fall.look_at_week(team, 1)

    _ = fall.count(team, 8, 6, 3)
    expect fall.certify(team, 2).status() == 201
    expect fall.show_totals(team).json_at("is_final") == "false"
    expect certified.json_at("outdated_estimates") == "[]"
    expect fall.show_week(team, 1).body
      == certified.body.replace("[]", `[{"date":"2026-09-07","hour":6}]`)
    expect fall.look_at_week(team, 1) == hours and fall.look(team, 7, 6).status == "ruled"

    fall.amend(team, 7, 6, "estimated", `{"coho":{"up":1,"down":0,"low":0,"high":3.15}}`)
    expect fall.show_week(team, 1).json_at("outdated_estimates") == "[]"
    totals = fall.show_totals(team)
    expect fall.totals_in(totals) == "3 observed, 1 estimated, 2.85 to 6.30"
    expect totals.json_at("is_final") == "true"
  })
}
