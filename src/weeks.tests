import tasks
import server/scenarios { TestClient, kill, start }
import ./fall
import ./team {
  certify_week, count, figures, make_ready, path, refusal, reread, rule, select, with_team,
}

fn expect_held_up_by(manager: TestClient, kind: Str) {
  week = manager.get("/seasons/run/weeks/2")
  for other in ["hours_to_select", "hours_to_reread", "differences_to_rule", "gaps_to_rule"] {
    expect (week.int_at("backlog.{other}") > 0) == (other == kind)
  }

  expect week.text_at("status") == "in_review"
  expect refusal(certify_week(manager, 2)) == "409 not_ready"
}

test "each kind of unfinished work holds a week up" with scenarios {
  with_team(team => {
    for i in 0..72 { _ = count(team.counter, 8 + i / 24, i % 24, 2, 0) }
    _ = select(team.manager, 7)
    for hour in 0..7 { _ = reread(team.reviewer, 8, hour, 2, 0) }
    expect_held_up_by(team.manager, "hours_to_select")
    _ = select(team.manager, 1)
    expect_held_up_by(team.manager, "hours_to_reread")
    _ = reread(team.reviewer, 8, 7, 3, 0)
    expect_held_up_by(team.manager, "differences_to_rule")
    _ = rule(team.biologist, 8, 7, "observed", figures(3, 3, 3))
    _ = team.counter.post("{path(10, 23)}/gap", `{"cause":"outage","reason":"no picture"}`)
    expect_held_up_by(team.manager, "gaps_to_rule")
    _ = rule(team.biologist, 10, 23, "estimated", figures(2, 1, 3))

    expect team.manager.get("/seasons/run/weeks").text_at("weeks.1.status") == "ready"
    expect refusal(certify_week(team.biologist, 2)) == "403 wrong_role"
    week = certify_week(team.manager, 2)
    expect week.text_at("status") == "certified" and week.text_at("certified_by.name") == "meg"
    expect week.int_at("totals.coho.observed.net") == 143
      and week.int_at("totals.coho.estimated.net") == 2
    expect week.json_at("totals.coho.low") == "137.70"
      and week.json_at("totals.coho.high") == "152.30"
  })
}

test "a week that isn't over can't be certified" with scenarios {
  with_team(team => {
    season =
      `{"name":"next","first_day":"2027-03-02","last_day":"2027-03-09","species":[{"name":"coho"}]}`
    _ = team.manager.post("/seasons", season)
    expect team.manager.get("/seasons/next/weeks/1").text_at("status") == "not_over"
    reply = team.manager.post("/seasons/next/weeks/1/certification", `{"revision":0}`)
    expect refusal(reply) == "409 not_ready"
  })
}

test "a certified week refuses every change, and doesn't follow its neighbors" with scenarios {
  with_team(team => {
    make_ready(team, 2)
    certified = certify_week(team.manager, 2).body
    hours = team.manager.get("/seasons/run/weeks/2/hours").body

    expect refusal(count(team.counter, 10, 23, 1, 0)) == "409 certified"
    expect refusal(team.counter.post("{path(9, 0)}/gap", `{"cause":"outage","reason":"x"}`))
      == "409 certified"
    expect refusal(rule(team.biologist, 10, 23, "estimated", figures(1, 1, 1))) == "409 certified"
    expect refusal(certify_week(team.manager, 2)) == "409 certified"
    expect refusal(team.manager.post("/seasons/run/selections", `{"hours":1,"week":2}`))
      == "409 certified"
    expect select(team.manager, 5).int_at("hours.size") == 0
    expect count(team.counter, 7, 23, 900, 0).status() == 201

    kill()
    start([])
    expect team.manager.get("/seasons/run/weeks/2").body == certified
    expect team.manager.get("/seasons/run/weeks/2/hours").body == hours
  })
}

test "the totals are final once every week is certified" with scenarios {
  with_team(team => {
    for week in [2, 1] {
      make_ready(team, week)
      expect team.manager.get("/seasons/run/totals").json_at("is_final") == "false"
      expect certify_week(team.manager, week).status() == 201
    }

    expect team.manager.get("/seasons/run/totals").json_at("is_final") == "true"
  })
}

test "of a certification and a new ruling at the same time, only one goes through" with scenarios {
  with_team(team => {
    make_ready(team, 2)
    body = "\{\"revision\":{team.manager.get("/seasons/run/weeks/2").int_at("revision")}}"
    revision = team.biologist.get(path(10, 23)).int_at("revision")
    ruling = "\{\"revision\":{revision},\"reason\":\"why\",\"estimated\":{figures(50, 40, 60)}}"
    replies = simulate(only: [], () => tasks.map_index(2, i => {
      if i == 0 {
        team.manager.post("/seasons/run/weeks/2/certification", body)
      } else {
        team.biologist.post("{path(10, 23)}/ruling", ruling)
      }
    }))

    estimated = team.manager.get("/seasons/run/weeks/2").int_at("totals.coho.estimated.up")
    if replies[0].status() == 201 {
      expect refusal(replies[1]) == "409 certified" and estimated == 2
    } else {
      expect refusal(replies[0]) == "409 stale" and estimated == 50
    }
  })
}

test "a manager can't certify a revision that has since changed" with scenarios {
  with_team(team => {
    make_ready(team, 2)
    body = "\{\"revision\":{team.manager.get("/seasons/run/weeks/2").int_at("revision")}}"
    _ = rule(team.biologist, 10, 23, "estimated", figures(50, 40, 60))
    expect refusal(team.manager.post("/seasons/run/weeks/2/certification", body)) == "409 stale"
    expect certify_week(team.manager, 2).int_at("totals.coho.estimated.up") == 50
  })
}

test "a late count that meets the target alone is reread before its week is certified"
    with scenarios {
  fall.with_season(1, 100, 8, team => {
    for hour in 0..8 { _ = fall.count(team, 1, hour, 1) }
    _ = fall.select(team, 8)
    for hour in 0..8 { _ = fall.reread(team, 1, hour, 1) }
    _ = fall.count(team, 1, 20, 400, "murky")
    fall.count_quiet_hours(team, 1, (_, hour) => hour < 8 or hour == 20)

    week = fall.show_week(team, 1)
    expect week.json_at("totals.coho.low") == "308.00"
    expect week.text_at("status") == "in_review" and week.int_at("backlog.hours_to_select") == 1
    expect refusal(fall.certify(team, 1)) == "409 not_ready"

    expect fall.select(team, 1).int_at("hours.0.hour") == 20
    expect refusal(fall.certify(team, 1)) == "409 not_ready"
    _ = fall.reread(team, 1, 20, 400)
    certified = fall.certify(team, 1)
    expect certified.status() == 201 and certified.json_at("totals.coho.low") == "408.00"
  })
}

test "a count that misses the target alone is reread before its week is certified" with scenarios {
  target = each(150, 1_050, 1_051)
  fall.with_season(1, target, 0, team => {
    for hour in 0..10 { _ = fall.count(team, 1, hour, 100) }
    _ = fall.count(team, 1, 10, 0, down: 1_000)
    fall.count_quiet_hours(team, 1, (_, hour) => hour <= 10)
    expect fall.totals_in(fall.show_totals(team)) == "0 observed, 0 estimated, -100.00 to 100.00"
    expect fall.outcome(team) == "missed"

    to_select = fall.show_week(team, 1).int_at("backlog.hours_to_select")
    if target == 1_051 {
      expect to_select == 0 and fall.certify(team, 1).status() == 201
      return
    }

    expect to_select == 1
    expect refusal(fall.certify(team, 1)) == "409 not_ready"
    selected = fall.select(team, 2)
    expect [0, 1].map(i => (selected.int_at("hours.{i}.hour"), selected.text_at("hours.{i}.stake")))
      == [(10, "decisive"), (0, "routine")]
  })
}

test "a decisive hour holds up only its own week, and doesn't reopen one that's certified"
    with scenarios {
  fall.with_season(8, 100, 0, team => {
    fall.count_quiet_hours(team, 8, (_, _) => false)
    _ = fall.count(team, 8, 0, 400)
    weeks = team.manager.get("/seasons/fall/weeks")
    expect [0, 1].map(i => weeks.int_at("weeks.{i}.backlog.hours_to_select")) == [0, 1]

    // Either count would meet the target without the other.
    _ = fall.count(team, 1, 0, 400)
    certified = fall.certify(team, 1)
    expect certified.status() == 201
    _ = fall.count(team, 8, 0, 0)
    expect fall.show_week(team, 1).body == certified.body
    expect fall.certify(team, 2).status() == 201
    expect fall.show_totals(team).json_at("is_final") == "true"
  })
}

type Few = Int where 0 <= it <= 40
type Tallies = List<(Few, Bool)> where it.size <= 4
type Goal = Int where 1 <= it <= 120
type Least = Int where 0 <= it <= 3

// The early counts are all reread, and the late ones are murky or clear. A model finds the hours
// that could change the outcome, from README.md.
test "a week is certified only once no hour that was read once could change the outcome" (
  early: Tallies,
  late: Tallies,
  target: Goal,
  rereads_per_week: Least,
) with scenarios {
  set_time_limit(120s)
  fall.with_season(1, target, rereads_per_week, team => {
    for hour, (up, _) in early { _ = fall.count(team, 1, hour, up) }
    _ = fall.select(team, 4)
    for hour, (up, _) in early { _ = fall.reread(team, 1, hour, up) }
    for i, (up, is_murky) in late {
      _ = fall.count(team, 1, early.size + i, up, if is_murky { "murky" } else { "clear" })
    }

    fall.count_quiet_hours(team, 1, (_, hour) => hour < early.size + late.size)

    ranges =
      late.map(((up, is_murky)) => if is_murky { (75 * up, 125 * up) } else { (95 * up, 105 * up) })
    needed = 100 * (target - early.sum(one => one.0))
    (low, high) = (ranges.sum(range => range.0), ranges.sum(range => range.1))
    decisive = ranges.count(((its_low, its_high)) => {
      if low >= needed { return low - its_low < needed }
      high >= needed and (low - its_low + its_high >= needed or high - its_high + its_low < needed)
    })

    to_select = max(rereads_per_week - early.size, decisive)
    week = fall.show_week(team, 1)
    expect week.int_at("backlog.hours_to_select") == to_select
    if to_select == 0 {
      expect week.text_at("status") == "ready" and fall.certify(team, 1).status() == 201
    } else {
      expect week.text_at("status") == "in_review"
      expect refusal(fall.certify(team, 1)) == "409 not_ready"
    }
  })
}
