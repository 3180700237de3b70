import tasks
import server/scenarios
import ./team {
  amend, certify_week, figures, give_role, give_verdict, hire, make_ready, path, refusal, Team,
  with_team,
}

fn with_certified_week(scene: fn(Team)) {
  with_team(team => {
    make_ready(team, 2)
    expect certify_week(team.manager, 2).status() == 201
    scene(team)
  })
}

test "an amendment changes nothing until it's approved, and keeps what it replaced" with scenarios {
  with_certified_week(team => {
    certified = team.manager.get("/seasons/run/weeks/2")
    proposed = amend(team.biologist, 10, 23, 50)
    id = proposed.text_at("id")
    expect team.manager.get("/seasons/run/weeks/2").body == certified.body
    expect refusal(give_verdict(team.biologist, id, "approved")) == "403 wrong_role"

    expect give_verdict(team.manager, id, "approved").status() == 201
    week = team.manager.get("/seasons/run/weeks/2")
    expect week.json_at("totals") == proposed.json_at("totals_after")
    expect week.int_at("totals.coho.observed.net") == 192
      and week.int_at("totals.coho.estimated.net") == 0
    expect week.text_at("last_amendment") == id and week.text_at("status") == "certified"
    expect team.manager.get("/seasons/run/totals").int_at("totals.coho.observed.net") == 192

    kept = team.counter.get("/seasons/run/amendments/{id}")
    expect kept.json_at("totals_before") == certified.json_at("totals")
    expect kept.text_at("proposed_by.name") == "bea" and kept.text_at("decision.by.name") == "meg"
    history = team.counter.get("{path(10, 23)}/history")
    expect history.int_at("entries.0.estimated.coho.up") == 2
      and history.text_at("entries.1.amendment") == id
    expect refusal(give_verdict(team.manager, id, "rejected")) == "409 decided"
  })
}

test "a rejected amendment changes nothing, for good" with scenarios {
  with_certified_week(team => {
    certified = team.manager.get("/seasons/run/weeks/2").body
    id = amend(team.biologist, 10, 23, 50).text_at("id")
    expect give_verdict(team.manager, id, "rejected").text_at("decision.verdict") == "rejected"
    expect refusal(give_verdict(team.manager, id, "approved")) == "409 decided"
    expect team.manager.get("/seasons/run/weeks/2").body == certified
  })
}

test "a biologist who becomes a manager can't approve their own amendment" with scenarios {
  with_certified_week(team => {
    ann = hire(team.manager, "ann", "biologist")
    id = amend(ann.client, 10, 23, 50).text_at("id")
    _ = give_role(team.manager, ann, "manager")
    expect refusal(give_verdict(ann.client, id, "approved")) == "403 own_amendment"
  })
}

test "an amendment is for a certified week, and lists each of its hours once" with scenarios {
  with_certified_week(team => {
    expect refusal(amend(team.biologist, 1, 0, 5)) == "409 not_certified"
    for (dates, answer) in [
      (("02-08", "02-07"), "400 wrong_week"),
      (("02-08", "02-11"), "400 wrong_week"),
      (("02-08", "02-08"), "400 repeated_hour"),
    ] {
      hours = [dates.0, dates.1].map(
        date => "\{\"date\":\"2027-{date}\",\"hour\":0,\"observed\":{figures(1, 1, 1)}}"
      )
      body = "\{\"reason\":\"why\",\"hours\":[{hours.join(",")}]}"
      expect refusal(team.biologist.post("/seasons/run/weeks/2/amendments", body)) == answer
    }
  })
}

test "when two amendments of a week are approved together, one is stale" with scenarios {
  with_certified_week(team => {
    ids = [0, 1].map(hour => amend(team.biologist, 9, hour, 50).text_at("id"))
    replies = simulate(
      only: [],
      () => tasks.map_index(2, i => give_verdict(team.manager, ids[i], "approved")),
    )
    loser = if replies[0].status() == 201 { 1 } else { 0 }
    expect replies[1 - loser].status() == 201 and refusal(replies[loser]) == "409 stale"
    expect team.manager.get("/seasons/run/weeks/2").int_at("totals.coho.observed.net") == 190
    expect give_verdict(team.manager, ids[loser], "rejected").status() == 201
  })
}

test "amendments are listed in pages, oldest first" with scenarios {
  with_certified_week(team => {
    for hour in 0..21 { _ = amend(team.biologist, 9, hour, 5) }
    first = team.manager.get("/seasons/run/amendments")
    second = team.manager.get("/seasons/run/amendments?from={first.text_at("next")}")
    expect first.int_at("amendments.size") == 20
      and second.int_at("amendments.0.hours.0.hour") == 20
  })
}

test "whatever fails, an approval is saved whole or not at all" with scenarios {
  set_time_limit(120s)
  with_certified_week(team => {
    id = amend(team.biologist, 10, 23, 50).text_at("id")
    reply = simulate(() => give_verdict(team.manager, id, "approved"))

    is_approved = team.manager.get("/seasons/run/amendments/{id}").contains("decision")
    if reply.end is :status(201) { expect is_approved }
    for route in ["weeks/2", "totals"] {
      net = team.manager.get("/seasons/run/{route}").int_at("totals.coho.observed.net")
      expect net == if is_approved { 192 } else { 142 }
    }
  })
}
