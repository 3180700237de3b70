import tasks
import server/scenarios { kill, start }
import ./scene { Plan, refusal, Team, two_species, with_season }

fn expect_held_up_by(team: Team, kind: Str) {
  week = team.show_week(2)
  for other in ["hours_to_select", "hours_to_reread", "differences_to_rule", "gaps_to_rule"] {
    expect (week.int_at("backlog.{other}") > 0) == (other == kind)
  }

  expect week.text_at("status") == "in_review"
  expect refusal(team.certify(2)) == "409 not_ready"
}

test "each kind of unfinished work holds a week up" with scenarios {
  with_season(two_species, team => {
    for i in 0..72 { _ = team.count(8 + i / 24, i % 24, 2) }
    _ = team.select(7)
    for hour in 0..7 { _ = team.reread(8, hour, 2) }
    expect_held_up_by(team, "hours_to_select")
    _ = team.select(1)
    expect_held_up_by(team, "hours_to_reread")
    _ = team.reread(8, 7, 3)
    expect_held_up_by(team, "differences_to_rule")
    _ = team.rule(8, 7, "observed", team.exactly(3))
    _ = team.report_gap(10, 23, reason: "no picture")
    expect_held_up_by(team, "gaps_to_rule")
    _ = team.rule(10, 23, "estimated", team.figures(2, 1, 3))

    expect team.manager.get("/seasons/fall/weeks").text_at("weeks.1.status") == "ready"
    expect refusal(team.done_by(team.biologist).certify(2)) == "403 wrong_role"
    week = team.certify(2)
    expect week.text_at("status") == "certified" and week.text_at("certified_by.name") == "meg"
    expect week.int_at("totals.coho.observed.net") == 143
      and week.int_at("totals.coho.estimated.net") == 2
    expect week.json_at("totals.coho.low") == "137.70"
      and week.json_at("totals.coho.high") == "152.30"
  })
}

test "a week that isn't over can't be certified" with scenarios {
  with_season(two_species, team => {
    season =
      `{"name":"next","first_day":"2027-03-02","last_day":"2027-03-09","species":[{"name":"coho"}]}`
    _ = team.manager.post("/seasons", season)
    expect team.manager.get("/seasons/next/weeks/1").text_at("status") == "not_over"
    reply = team.manager.post("/seasons/next/weeks/1/certification", `{"revision":0}`)
    expect refusal(reply) == "409 not_ready"
  })
}

test "a certified week refuses every change, and doesn't follow its neighbors" with scenarios {
  with_season(two_species, team => {
    team.make_ready(2)
    certified = team.certify(2).body
    hours = team.manager.get("/seasons/fall/weeks/2/hours").body

    expect refusal(team.count(10, 23, 1)) == "409 certified"
    expect refusal(team.report_gap(9, 0, reason: "x")) == "409 certified"
    expect refusal(team.rule(10, 23, "estimated", team.exactly(1))) == "409 certified"
    expect refusal(team.certify(2)) == "409 certified"
    expect refusal(team.select(1, week: 2)) == "409 certified"
    expect team.select(5).int_at("hours.size") == 0
    expect team.count(7, 23, 900).status() == 201

    kill()
    start([])
    expect team.show_week(2).body == certified
    expect team.manager.get("/seasons/fall/weeks/2/hours").body == hours
  })
}

test "the totals are final once every week is certified" with scenarios {
  with_season(two_species, team => {
    for week in [2, 1] {
      team.make_ready(week)
      expect not team.is_final()
      expect team.certify(week).status() == 201
    }

    expect team.is_final()
  })
}

test "of a certification and a new ruling at the same time, only one goes through" with scenarios {
  with_season(two_species, team => {
    team.make_ready(2)
    (revision, seen) = (team.show_week(2).int_at("revision"), team.look(10, 23))
    replies = simulate(only: [], () => tasks.map_index(2, i => {
      if i == 0 {
        team.certify_revision(2, revision)
      } else {
        team.rule_as_seen(seen, "estimated", team.figures(50, 40, 60))
      }
    }))

    estimated = team.show_week(2).int_at("totals.coho.estimated.up")
    if replies[0].status() == 201 {
      expect refusal(replies[1]) == "409 certified" and estimated == 2
    } else {
      expect refusal(replies[0]) == "409 stale" and estimated == 50
    }
  })
}

test "a manager can't certify a revision that has since changed" with scenarios {
  with_season(two_species, team => {
    team.make_ready(2)
    revision = team.show_week(2).int_at("revision")
    _ = team.rule(10, 23, "estimated", team.figures(50, 40, 60))
    expect refusal(team.certify_revision(2, revision)) == "409 stale"
    expect team.certify(2).int_at("totals.coho.estimated.up") == 50
  })
}

test "a late count that meets the target alone is reread before its week is certified"
    with scenarios {
  with_season(Plan { days: 1, target: 100, rereads_per_week: 8 }, team => {
    for hour in 0..8 { _ = team.count(1, hour, 1) }
    _ = team.select(8)
    for hour in 0..8 { _ = team.reread(1, hour, 1) }
    _ = team.count(1, 20, 400, "murky")
    team.count_quiet_hours(1, (_, hour) => hour < 8 or hour == 20)

    week = team.show_week(1)
    expect week.json_at("totals.coho.low") == "308.00"
    expect week.text_at("status") == "in_review" and week.int_at("backlog.hours_to_select") == 1
    expect refusal(team.certify(1)) == "409 not_ready"

    expect team.select(1).int_at("hours.0.hour") == 20
    expect refusal(team.certify(1)) == "409 not_ready"
    _ = team.reread(1, 20, 400)
    certified = team.certify(1)
    expect certified.status() == 201 and certified.json_at("totals.coho.low") == "408.00"
  })
}

test "a count that misses the target alone is reread before its week is certified" with scenarios {
  target = each(150, 1_050, 1_051)
  with_season(Plan { days: 1, target }, team => {
    for hour in 0..10 { _ = team.count(1, hour, 100) }
    _ = team.count(1, 10, 0, down: 1_000)
    team.count_quiet_hours(1, (_, hour) => hour <= 10)
    expect team.totals() == "0 observed, 0 estimated, -100.00 to 100.00"
    expect team.outcome() == "missed"

    to_select = team.show_week(1).int_at("backlog.hours_to_select")
    if target == 1_051 {
      expect to_select == 0 and team.certify(1).status() == 201
      return
    }

    expect to_select == 1
    expect refusal(team.certify(1)) == "409 not_ready"
    selected = team.select(2)
    expect [0, 1].map(i => (selected.int_at("hours.{i}.hour"), selected.text_at("hours.{i}.stake")))
      == [(10, "decisive"), (0, "routine")]
  })
}

test "a decisive hour holds up only its own week, and doesn't reopen one that's certified"
    with scenarios {
  with_season(Plan { days: 8, target: 100 }, team => {
    team.count_quiet_hours(8, (_, _) => false)
    _ = team.correct(8, 0, 400)
    weeks = team.manager.get("/seasons/fall/weeks")
    expect [0, 1].map(i => weeks.int_at("weeks.{i}.backlog.hours_to_select")) == [0, 1]

    // Either count would meet the target without the other.
    _ = team.correct(1, 0, 400)
    certified = team.certify(1)
    expect certified.status() == 201
    _ = team.correct(8, 0, 0)
    expect team.show_week(1).body == certified.body
    expect team.certify(2).status() == 201
    expect team.is_final()
  })
}

type Few = Int where 0 <= it <= 40
type Tallies = List<(Few, Bool)> where it.size <= 4
type Goal = Int where 1 <= it <= 120
type Least = Int where 0 <= it <= 3

// The early counts are all reread, and the late ones are murky or clear. A model finds the hours
// that could change the outcome, from README.md.
test "a week is certified only once no hour that was read once could change the outcome" (
  early: Tallies,
  late: Tallies,
  target: Goal,
  rereads_per_week: Least,
) with scenarios {
  set_time_limit(120s)
  with_season(Plan { days: 1, target, rereads_per_week }, team => {
    for hour, (up, _) in early { _ = team.count(1, hour, up) }
    _ = team.select(4)
    for hour, (up, _) in early { _ = team.reread(1, hour, up) }
    for i, (up, is_murky) in late {
      _ = team.count(1, early.size + i, up, if is_murky { "murky" } else { "clear" })
    }

    team.count_quiet_hours(1, (_, hour) => hour < early.size + late.size)

    ranges =
      late.map(((up, is_murky)) => if is_murky { (75 * up, 125 * up) } else { (95 * up, 105 * up) })
    needed = 100 * (target - early.sum(one => one.0))
    (low, high) = (ranges.sum(range => range.0), ranges.sum(range => range.1))
    decisive = ranges.count(((its_low, its_high)) => {
      if low >= needed { return low - its_low < needed }
      high >= needed and (low - its_low + its_high >= needed or high - its_high + its_low < needed)
    })

    to_select = max(rereads_per_week - early.size, decisive)
    week = team.show_week(1)
    expect week.int_at("backlog.hours_to_select") == to_select
    if to_select == 0 {
      expect week.text_at("status") == "ready" and team.certify(1).status() == 201
    } else {
      expect week.text_at("status") == "in_review"
      expect refusal(team.certify(1)) == "409 not_ready"
    }
  })
}
