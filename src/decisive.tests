// Which hours are decisive, by their own fish or through the estimates and rulings that rest on
// them. priority.tests compares the whole ranking with models, and weeks.tests shows how a decisive
// hour holds up its week.
import server/scenarios
import ./scene { Plan, refusal, two_species, with_season }

test "an hour that could settle the target is selected before a far more uncertain one"
    with scenarios {
  with_season(two_species, team => {
    chum = `{"water":"murky","fish":{"coho":{"up":0,"down":0},"chum":{"up":5000,"down":0}}}`
    _ = team.counter.post("{team.path(1, 0)}/count", chum)
    _ = team.count(1, 1, 1)
    _ = team.count(1, 2, 21, "murky")

    // The low total is 93.70, and the last hour's range is 10.50 wide.
    expect team.show_totals().json_at("totals.coho.low") == "93.70"
    expect team.done_by(team.biologist).select(1).json_at("hours")
      == `[{"date":"2026-09-01","hour":2,"water":"murky","stake":"decisive"}]`
    expect team.done_by(team.reviewer).select(9).int_at("hours.size") == 2
    expect team.done_by(team.reviewer).select(9).int_at("hours.size") == 0

    queue = team.reviewer.get("/seasons/fall/rereads")
    expect [0, 1, 2].map(i => queue.text_at("hours.{i}.stake"))
      == ["decisive", "contested", "routine"]
  })
}

// Each of the next seven days is estimated at 200 or more, from this one count.
test "a count that meets the target through its estimates is selected first" with scenarios {
  with_season(two_species, team => {
    chum = `{"water":"clear","fish":{"coho":{"up":0,"down":0},"chum":{"up":500,"down":0}}}`
    _ = team.counter.post("{team.path(1, 0)}/count", chum)
    _ = team.count(1, 1, 400)

    expect team.outcome() == "met"
    expect team.done_by(team.reviewer).select(1).json_at("hours")
      == `[{"date":"2026-09-01","hour":1,"water":"clear","stake":"decisive"}]`
  })
}

test "an hour whose estimates could make up the shortfall is selected first" with scenarios {
  with_season(two_species, team => {
    // The first is estimated for seven more days. The second has the wider range, and no gaps.
    _ = team.count(1, 0, 16, "murky")
    for day in 1..=10 {
      _ = team.count(day, 1, if day == 1 { 20 } else { 0 }, "murky")
    }

    expect team.show_totals().json_at("totals.coho.low") == "83.00"
    expect team.done_by(team.reviewer).select(1).json_at("hours")
      == `[{"date":"2026-09-01","hour":0,"water":"murky","stake":"decisive"}]`

    // That's the top of its range.
    _ = team.rule(1, 0, "observed", team.exactly(20))
    expect team.outcome() == "met"
  })
}

test "a count that meets the target is still decisive once its estimates are accepted"
    with scenarios {
  with_season(Plan { days: 7, target: 100 }, team => {
    team.count_quiet_hours(7, (_, hour) => hour == 6)
    _ = team.count(1, 6, 400)
    for day in 2..=7 { expect team.accept(team.look(day, 6)).status() == 201 }
    expect team.totals() == "400 observed, 2400 estimated, 1580.00 to 4020.00"
    expect team.outcome() == "met"
    expect team.show_week(1).int_at("backlog.hours_to_select") == 1
    expect refusal(team.certify(1)) == "409 not_ready"
    expect team.select(1).json_at("hours")
      == `[{"date":"2026-09-01","hour":6,"water":"clear","stake":"decisive"}]`
  })
}

test "a target rests on an hour through the rulings of a certified week" with scenarios {
  with_season(Plan { days: 8, target: 60 }, team => {
    team.count_quiet_hours(8, (day, hour) => day >= 7 and hour == 6)
    _ = team.count(8, 6, 30)
    _ = team.rule(7, 6, "estimated", team.exactly(60))
    expect not team.biologist.get(team.path(7, 6)).contains("estimated_from")
    expect team.show_week(2).int_at("backlog.hours_to_select") == 1
    expect team.certify(1).status() == 201
    expect team.show_week(2).int_at("backlog.hours_to_select") == 1
  })
}

test "the one count that meets a target is reread, though its estimates were certified first"
    with scenarios {
  with_season(Plan { days: 8, target: 100 }, team => {
    team.count_quiet_hours(8, (_, hour) => hour == 6)
    for day in 1..=7 { _ = team.report_gap(day, 6) }
    _ = team.count(8, 6, 400)
    for day in 1..=7 {
      seen = team.look(day, 6)
      expect seen.estimate() == team.figures(400, 200, 600)
      expect team.accept(seen).status() == 201
    }

    expect team.certify(1).status() == 201
    expect team.totals() == "400 observed, 2800 estimated, 1780.00 to 4620.00"
    expect team.outcome() == "met"
    expect team.show_week(2).int_at("backlog.hours_to_select") == 1
    expect refusal(team.certify(2)) == "409 not_ready"
    expect team.select(1).json_at("hours")
      == `[{"date":"2026-09-08","hour":6,"water":"clear","stake":"decisive"}]`
  })
}

test "a certified ruling that's outdated puts only the hours that it's tied to at stake"
    with scenarios {
  with_season(Plan { days: 8, target: 60 }, team => {
    team.count_quiet_hours(8, (day, hour) => day >= 7 and hour == 6)
    _ = team.count(8, 6, 30)
    _ = team.rule(7, 6, "estimated", team.exactly(60))
    expect team.certify(1).status() == 201
    _ = team.correct(8, 6, 3)
    expect team.show_week(1).int_at("outdated_estimates.size") == 1
    expect team.show_week(2).int_at("backlog.hours_to_select") == 1
    expect team.select(1).int_at("hours.0.hour") == 6
  })
}

test "a target rests on an hour through its rulings, though nearer days have since been counted"
    with scenarios {
  with_season(Plan { days: 4, target: 60 }, team => {
    team.count_quiet_hours(4, (_, hour) => hour == 6)
    _ = team.count(1, 6, 30)
    _ = team.rule(4, 6, "estimated", team.exactly(60))
    for day in [2, 3] { _ = team.count(day, 6, 0) }
    expect team.look(4, 6).status == "ruled"
    expect team.show_week(1).int_at("backlog.hours_to_select") == 1
  })
}
