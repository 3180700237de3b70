// Audits of certified hours. Most of these start from a close season, of 750 to 1,250 fish against
// a target of 820. audited_amendments.tests has what an amendment does with one.
import tasks
import server/scenarios { kill, start }
import ./scene { give_role, hire, hours_in, Plan, refusal, with_close_season, with_season }

test "an audit queues certified hours, and keeps the season from being final" with scenarios {
  with_close_season(team => {
    (totals, hours) = (team.show_totals(), team.look_at_week(1))
    expect team.is_final() and team.audit_counts(1) == (0, 0, 0)

    reply = team.audit(3)
    listed = [0, 1, 2].map(
      hour => "\{\"date\":\"2026-09-01\",\"hour\":{hour},\"water\":\"murky\",\"stake\":\"contested\"}"
    )
    expect reply.status() == 200 and reply.json_at("hours") == "[{listed.join(",")}]"
    expect team.reviewer.get("/seasons/fall/rereads").body == reply.body
    expect team.select(5).int_at("hours.size") == 0

    expect team.show_totals().body == totals.body.replace("true", "false")
    expect team.look_at_week(1) == hours
    expect team.show_week(1).int_at("revision") == 24 and team.audit_counts(1) == (3, 0, 0)
    expect team.counter.get(team.path(1, 2)).text_at("audit") == "waiting"
    expect not team.counter.get(team.path(1, 3)).contains("audit")

    history = team.history(1, 0)
    expect not history.json_at("entries.0").contains("audit")
    expect history.text_at("entries.1.status") == "selected"
      and history.json_at("entries.1.audit") == "true"
      and history.text_at("entries.1.by.name") == "bea"
  })
}

test "an audit gives each hour's stake as the reason in its history" with scenarios {
  with_close_season(team => {
    expect hours_in(team.audit(1)) == [0]
    history = team.history(1, 0)
    expect history.int_at("entries.size") == 2
      and history.text_at("entries.1.reason") == "contested"
  })
}

test "an audit is asked for by a biologist or a manager, within a selection's limits"
    with scenarios {
  with_close_season(team => {
    for client in [team.counter, team.reviewer] {
      expect refusal(team.done_by(client).audit(1)) == "403 wrong_role"
    }

    expect team.audit(0).status() == 400 and team.audit(1_001).status() == 400
    expect team.done_by(team.manager).audit(1, week: 2).status() == 404
    expect hours_in(team.done_by(team.manager).audit(2, week: 1)) == [0, 1]
    expect team.audit(1_000).int_at("hours.size") == 22
    expect team.audit(1).int_at("hours.size") == 0
  })
}

test "an audit takes only counted hours of certified weeks, which rank among the selected ones"
    with scenarios {
  with_season(Plan { days: 8 }, team => {
    team.count_quiet_hours(8, (_, _) => false)
    for (day, hour, up) in [
      (1, 0, 90),
      (1, 1, 80),
      (1, 2, 70),
      (1, 3, 50),
      (8, 4, 60),
      (8, 5, 40),
    ] {
      _ = team.correct(day, hour, up)
    }

    _ = team.select(1)
    _ = team.reread(1, 0, 90)
    expect team.audit(9).int_at("hours.size") == 0
    expect team.certify(1).status() == 201
    team.amend(1, 1, "observed", team.figures(80, 0, 160))

    expect refusal(team.done_by(team.manager).audit(1, week: 2)) == "409 not_certified"
    expect not team.show_week(2).contains("audits")
    expect hours_in(team.audit(2)) == [2, 3]
    expect hours_in(team.select(2)) == [4, 5]
    expect team.queued() == [2, 4, 3, 5]
  })
}

test "an audit can keep to a week" with scenarios {
  with_season(Plan { days: 8 }, team => {
    team.count_quiet_hours(8, (_, _) => false)
    for week in [1, 2] { _ = team.certify(week) }
    reply = team.done_by(team.manager).audit(30, week: 2)
    expect reply.int_at("hours.size") == 24
    expect team.audit_counts(1) == (0, 0, 0) and team.audit_counts(2) == (24, 0, 0)
  })
}

test "audits at the same time get different hours" with scenarios {
  with_close_season(team => {
    hours = simulate(only: [], () => tasks.map_index(2, _ => team.audit(1).int_at("hours.0.hour")))
    expect hours.sorted() == [0, 1]
  })
}

test "readings that agree leave the season final, and as it was" with scenarios {
  with_close_season(team => {
    (totals, hours) = (team.show_totals().body, team.look_at_week(1))
    team.audit_and_read([100, 100, 100])
    kill()
    start([])

    expect team.show_totals().body == totals and team.is_final()
    expect team.look_at_week(1) == hours and team.queued().is_empty()
    expect team.show_week(1).int_at("revision") == 24 and team.audit_counts(1) == (0, 3, 0)
    for hour in 0..3 {
      shown = team.counter.get(team.path(1, hour))
      expect shown.text_at("status") == "counted" and shown.text_at("audit") == "agreed"
      expect team.statuses_in_history(1, hour) == ["counted", "selected", "agreed"]
    }

    expect hours_in(team.audit(1)) == [3]
  })
}

test "a reading that differs moves no figure, and keeps the season from being final"
    with scenarios {
  with_close_season(team => {
    totals = team.show_totals().body
    _ = team.audit(1)
    expect team.reread(1, 0, 40).body == `{"date":"2026-09-01","hour":0,"status":"disputed"}`
    expect team.show_totals().body == totals.replace("true", "false")
    expect team.audit_counts(1) == (0, 0, 1)

    history = team.history(1, 0)
    expect history.text_at("entries.2.status") == "disputed"
      and history.json_at("entries.2.audit") == "true"
      and history.text_at("entries.2.by.name") == "rae"
      and history.json_at("entries.2.observed") == `{"coho":{"up":40,"down":0,"net":40}}`
  })
}

test "an audit opens its hour to one reading, and to nothing else" with scenarios {
  with_close_season(team => {
    _ = team.audit(1)
    expect refusal(team.reread(1, 1, 100)) == "409 certified"
    expect refusal(team.correct(1, 0, 90)) == "409 certified"
    expect refusal(team.rule(1, 0, "estimated", team.exactly(9))) == "409 certified"

    replies = simulate(only: [], () => tasks.map_index(2, i => team.reread(1, 0, 100 - i)))
    winner = if replies[0].status() == 201 { 0 } else { 1 }
    expect replies[winner].status() == 201 and refusal(replies[1 - winner]) == "409 certified"
    expect team.audit_counts(1) == (0, 1 - winner, winner)
  })
}

test "a counter who becomes a reviewer can't audit their own count" with scenarios {
  with_season(Plan { days: 1 }, team => {
    ann = hire(team.manager, "ann", "counter")
    _ = team.done_by(ann.client).count(1, 0, 100)
    team.count_quiet_hours(1, (_, hour) => hour == 0)
    _ = team.certify(1)
    _ = team.audit(1)
    _ = give_role(team.manager, ann, "reviewer")
    expect refusal(team.done_by(ann.client).reread(1, 0, 100)) == "403 own_count"
    expect team.reread(1, 0, 90).status() == 201
  })
}

test "a withdrawal ends the waiting audits, and their hours can be audited again" with scenarios {
  with_close_season(team => {
    _ = team.audit(3)
    _ = team.reread(1, 0, 100)
    route = "/seasons/fall/audits/withdrawal"
    expect refusal(team.biologist.post(route, `{"reason":"why"}`)) == "403 wrong_role"
    expect team.manager.post(route, `{"reason":" "}`).status() == 400

    expect team.withdraw_audits().body == `{"withdrawn":2}`
    expect team.queued().is_empty() and team.is_final() and team.audit_counts(1) == (0, 1, 0)
    expect not team.counter.get(team.path(1, 1)).contains("audit")
    expect refusal(team.reread(1, 1, 100)) == "409 certified"
    expect team.withdraw_audits().body == `{"withdrawn":0}`

    expect hours_in(team.audit(1)) == [1]
    expect team.statuses_in_history(1, 1) == ["counted", "selected", "withdrawn", "selected"]
    history = team.history(1, 1)
    expect history.json_at("entries.2.audit") == "true"
      and history.text_at("entries.2.by.name") == "meg"
      and history.text_at("entries.2.reason") == "the tapes are lost"
    expect team.look(1, 1).revision == 1 and team.show_week(1).int_at("revision") == 24
  })
}

test "a withdrawal leaves another season's audits" with scenarios {
  with_close_season(team => {
    _ = team.audit(1)
    expect team.open(Plan { name: "other", days: 1 }).status() == 201
    reply = team.manager.post("/seasons/other/audits/withdrawal", `{"reason":"why"}`)
    expect reply.int_at("withdrawn") == 0 and team.queued() == [0]
    expect team.manager.post("/seasons/none/audits/withdrawal", `{"reason":"why"}`).status() == 404
  })
}

test "of a withdrawal and a reading at the same time, a difference is never lost" with scenarios {
  with_close_season(team => {
    _ = team.audit(1)
    replies = simulate(only: [], () => tasks.map_index(2, i => {
      if i == 0 { team.withdraw_audits() } else { team.reread(1, 0, 40) }
    }))

    if replies[1].status() == 201 {
      expect replies[0].int_at("withdrawn") == 0 and not team.is_final()
    } else {
      expect replies[0].int_at("withdrawn") == 1 and refusal(replies[1]) == "409 certified"
    }
  })
}
