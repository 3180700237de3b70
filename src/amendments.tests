import tasks
import server/scenarios { kill, start }
import ./scene {
  change, give_role, hire, refusal, Team, two_species, with_close_season, with_season,
}

fn with_certified_week(scene: fn(Team)) {
  with_season(two_species, team => {
    team.make_ready(2)
    expect team.certify(2).status() == 201
    scene(team)
  })
}

test "an amendment changes nothing until it's approved, and keeps what it replaced" with scenarios {
  with_certified_week(team => {
    certified = team.show_week(2)
    proposed = team.propose_hour(10, 23, "observed", team.exactly(50))
    id = proposed.text_at("id")
    expect team.show_week(2).body == certified.body
    expect refusal(team.done_by(team.biologist).approve(id)) == "403 wrong_role"

    expect team.approve(id).status() == 201
    week = team.show_week(2)
    expect week.json_at("totals") == proposed.json_at("totals_after")
    expect week.int_at("totals.coho.observed.net") == 192
      and week.int_at("totals.coho.estimated.net") == 0
    expect week.text_at("last_amendment") == id and week.text_at("status") == "certified"
    expect team.show_totals().int_at("totals.coho.observed.net") == 192

    kept = team.counter.get("/seasons/fall/amendments/{id}")
    expect kept.json_at("totals_before") == certified.json_at("totals")
    expect kept.text_at("proposed_by.name") == "bea" and kept.text_at("decision.by.name") == "meg"
    history = team.history(10, 23)
    expect history.int_at("entries.0.estimated.coho.up") == 2
      and history.text_at("entries.1.amendment") == id
    expect refusal(team.reject(id)) == "409 decided"
  })
}

test "a rejected amendment changes nothing, for good" with scenarios {
  with_certified_week(team => {
    certified = team.show_week(2).body
    id = team.propose_exactly(10, 23, 50)
    expect team.reject(id).text_at("decision.verdict") == "rejected"
    expect refusal(team.approve(id)) == "409 decided"
    expect team.show_week(2).body == certified
  })
}

test "a pending amendment leaves a season final, and a rejection keeps its reason" with scenarios {
  with_close_season(team => {
    proposed = team.propose_hour(1, 0, "observed", team.exactly(4))
    expect proposed.json_at("totals_after.coho.low") == "679.00"
      and proposed.json_at("totals_after.coho.high") == "1129.00"
    expect team.totals() == "1000 observed, 0 estimated, 750.00 to 1250.00"
    expect team.outcome() == "undecided" and team.is_final()

    id = proposed.text_at("id")
    expect team.reject(id, reason: "no recording").status() == 201
    kill()
    start([])
    kept = team.manager.get("/seasons/fall/amendments/{id}")
    expect kept.text_at("decision.verdict") == "rejected"
      and kept.text_at("decision.reason") == "no recording"
  })
}

test "a repeated proposal is made once, and its reply isn't sent again to a reviewer"
    with scenarios {
  with_close_season(team => {
    ann = hire(team.manager, "ann", "biologist")
    as_ann = team.done_by(ann.client.with_header("idempotency-key", "one-key"))
    changes = [change(1, 0, "observed", team.exactly(73_737))]
    first = as_ann.propose(1, changes)
    second = as_ann.propose(1, changes)
    expect first.status() == 201 and second.status() == 201 and second.body == first.body
    expect team.manager.get("/seasons/fall/amendments").int_at("amendments.size") == 1

    expect give_role(team.manager, ann, "reviewer").status() == 200
    third = as_ann.propose(1, changes)
    expect refusal(third) == "409 already_done"
    expect not third.contains("coho") and not third.contains("73737")
  })
}

test "a biologist who becomes a manager can't approve their own amendment" with scenarios {
  with_certified_week(team => {
    ann = hire(team.manager, "ann", "biologist")
    id = team.done_by(ann.client).propose_exactly(10, 23, 50)
    _ = give_role(team.manager, ann, "manager")
    expect refusal(team.done_by(ann.client).approve(id)) == "403 own_amendment"
  })
}

test "an amendment is for a certified week, and lists each of its hours once" with scenarios {
  with_certified_week(team => {
    expect refusal(team.propose_hour(1, 0, "observed", team.exactly(5))) == "409 not_certified"
    for (days, answer) in [
      ((8, 7), "400 wrong_week"),
      ((8, 11), "400 wrong_week"),
      ((8, 8), "400 repeated_hour"),
    ] {
      changes = [days.0, days.1].map(day => change(day, 0, "observed", team.exactly(1)))
      expect refusal(team.propose(2, changes)) == answer
    }
  })
}

test "when two amendments of a week are approved together, one is stale" with scenarios {
  with_certified_week(team => {
    ids = [0, 1].map(hour => team.propose_exactly(9, hour, 50))
    replies = simulate(only: [], () => tasks.map_index(2, i => team.approve(ids[i])))
    loser = if replies[0].status() == 201 { 1 } else { 0 }
    expect replies[1 - loser].status() == 201 and refusal(replies[loser]) == "409 stale"
    expect team.show_week(2).int_at("totals.coho.observed.net") == 190
    expect team.reject(ids[loser]).status() == 201
  })
}

test "amendments are listed in pages, oldest first" with scenarios {
  with_certified_week(team => {
    for hour in 0..21 { _ = team.propose_exactly(9, hour, 5) }
    first = team.manager.get("/seasons/fall/amendments")
    second = team.manager.get("/seasons/fall/amendments?from={first.text_at("next")}")
    expect first.int_at("amendments.size") == 20
      and second.int_at("amendments.0.hours.0.hour") == 20
  })
}

test "whatever fails, an approval is saved whole or not at all" with scenarios {
  set_time_limit(120s)
  with_certified_week(team => {
    id = team.propose_exactly(10, 23, 50)
    reply = simulate(() => team.approve(id))

    is_approved = team.manager.get("/seasons/fall/amendments/{id}").contains("decision")
    if reply.end is :status(201) { expect is_approved }
    for route in ["weeks/2", "totals"] {
      net = team.manager.get("/seasons/fall/{route}").int_at("totals.coho.observed.net")
      expect net == if is_approved { 192 } else { 142 }
    }
  })
}
