import tasks
import server/scenarios { kill, start }
import ./fall
import ./team { count, figures, path, refusal, reread, rule, select, Team, with_team }

test "a ruling settles a difference, and may be revised" with scenarios {
  with_team(team => {
    for hour in 0..2 { _ = count(team.counter, 1, hour, 20, 0) }
    expect refusal(rule(team.biologist, 1, 0, "observed", figures(9, 9, 9)))
      == "409 nothing_to_rule"
    _ = select(team.manager, 2)
    _ = reread(team.reviewer, 1, 0, 30, 0)
    _ = reread(team.reviewer, 1, 1, 20, 0)
    expect refusal(rule(team.biologist, 1, 1, "observed", figures(9, 9, 9)))
      == "409 nothing_to_rule"

    expect rule(team.biologist, 1, 0, "observed", figures(30, 30, 30)).text_at("status") == "ruled"
    expect team.manager.get(path(2, 0)).int_at("estimated.coho.up") == 30

    // Once it's an estimate itself, it's no longer a neighbor.
    expect rule(team.biologist, 1, 0, "estimated", figures(25, 20, 30)).status() == 201
    expect not team.manager.get(path(1, 0)).contains("observed")
    expect not team.manager.get(path(2, 0)).contains("estimated")
    expect team.manager.get("{path(1, 0)}/history").int_at("entries.3.observed.coho.up") == 30
  })
}

test "an accepted estimate stays an estimate, and a new neighbor doesn't move it" with scenarios {
  with_team(team => {
    _ = count(team.counter, 1, 0, 21, 0)
    proposed = team.biologist.get(path(2, 0)).json_at("estimated")
    expect refusal(rule(team.biologist, 2, 0, "observed", proposed)) == "409 not_observed"
    expect rule(team.biologist, 2, 0, "estimated", proposed).status() == 201
    expect refusal(rule(team.biologist, 2, 0, "observed", proposed)) == "409 not_observed"

    _ = count(team.counter, 3, 0, 500, 0)
    expect team.biologist.get(path(2, 0)).json_at("estimated") == proposed
    expect refusal(team.counter.post("{path(2, 0)}/gap", `{"cause":"outage"}`)) == "409 ruled"

    expect count(team.counter, 2, 0, 7, 0).status() == 201
    expect team.biologist.get(path(2, 0)).int_at("observed.coho.up") == 7
  })
}

test "a biologist can rule on a selected hour that can't be reread" with scenarios {
  with_team(team => {
    _ = count(team.counter, 1, 0, 20, 0)
    _ = select(team.manager, 1)
    expect rule(team.biologist, 1, 0, "observed", figures(20, 19, 21)).status() == 201
    expect team.reviewer.get("/seasons/run/rereads").int_at("hours.size") == 0
    expect refusal(count(team.counter, 1, 0, 7, 0)) == "409 in_review"
  })
}

test "a ruling's figures have to agree with each other" with scenarios {
  with_team(team => {
    wrong_net = figures(5, 0, 9).replace(`"net":5`, `"net":6`)
    for fish in [figures(5, 6, 9), figures(5, 0, 4), wrong_net] {
      expect refusal(rule(team.biologist, 1, 0, "estimated", fish)) == "400 bad_figure"
    }

    fish = figures(5, 0, 9)
    for bases in ["", ",\"observed\":{fish},\"estimated\":{fish}"] {
      reply =
        team.biologist.post("{path(1, 0)}/ruling", "\{\"revision\":0,\"reason\":\"why\"{bases}}")
      expect refusal(reply) == "400 bad_basis"
    }
  })
}

test "fish are kept under their own species, in whatever order they're sent" with scenarios {
  with_team(team => {
    fish = `{"chum":{"up":7,"down":2},"coho":{"up":30,"down":1}}`
    _ = team.counter.post("{path(1, 0)}/count", "\{\"water\":\"clear\",\"fish\":{fish}}")
    _ = select(team.manager, 1)
    agreed = team.reviewer.post("{path(1, 0)}/reread", "\{\"fish\":{fish}}")
    expect agreed.text_at("status") == "agreed"
    expect team.manager.get(path(1, 0)).json_at("observed.chum")
      == `{"up":7,"down":2,"net":5,"low":5.00,"high":5.00}`

    chum = `{"up":7,"down":2,"net":5,"low":4.00,"high":8.50}`
    ruled = "\{\"chum\":{chum},\"coho\":\{\"up\":30,\"down\":1,\"low\":20,\"high\":40}}"
    expect rule(team.biologist, 2, 0, "estimated", ruled).status() == 201
    expect team.manager.get(path(2, 0)).json_at("estimated.chum") == chum
  })
}

test "an estimate for a gap doesn't replace readings that came in late" with scenarios {
  fall.with_season(2, none, 8, team => {
    _ = fall.count(team, 1, 6, 10)
    seen = fall.look(team, 2, 6)
    expect seen.estimate() == fall.figures(10, 5, 15)
    _ = fall.count(team, 2, 6, 300)
    _ = fall.select(team, 1)
    _ = fall.reread(team, 2, 6, 301)

    late = fall.accept(team, seen)
    expect late.status() == 409 and late.text_at("error") == "stale"
    expect fall.look(team, 2, 6).status == "disputed" and fall.history_size(team, 2, 6) == 3

    unnamed = "\{\"reason\":\"why\",\"estimated\":{seen.estimate()}}"
    expect team.biologist.post("{fall.path(2, 6)}/ruling", unnamed).body
      == team.manager.post("/seasons/fall/weeks/1/certification", `{}`).body
    expect fall.rule(team, fall.look(team, 2, 6), seen.estimate()).status() == 201
  })
}

test "an estimate isn't accepted once its count is corrected, though other hours may change"
    with scenarios {
  fall.with_season(2, none, 8, team => {
    _ = fall.count(team, 1, 6, 400)
    before = fall.look(team, 2, 6)
    _ = fall.count(team, 1, 6, 4)
    late = fall.accept(team, before)
    expect late.status() == 409 and late.text_at("error") == "stale"

    after = fall.look(team, 2, 6)
    expect after.estimate() == fall.figures(4, 2, 6)
    expect fall.count(team, 1, 7, 50).status() == 201
    expect fall.accept(team, after).status() == 201
  })
}

test "a gap's revision follows its sources' figures, and not their steps or a restart"
    with scenarios {
  fall.with_season(3, none, 8, team => {
    _ = fall.count(team, 1, 6, 400)
    seen = fall.look_at_week(team, 1)
    for up in [4, 400] { _ = fall.count(team, 1, 6, up) }
    _ = fall.select(team, 1)
    kill()
    start([])
    expect fall.accept(team, seen[30]).status() == 201

    // That makes the count exact, so only its low and its high are different.
    _ = fall.reread(team, 1, 6, 400)
    expect refusal(fall.accept(team, seen[54])) == "409 stale"
  })
}

test "an estimate that was read before its source was disputed is stale" with scenarios {
  fall.with_season(2, none, 8, team => {
    _ = fall.count(team, 1, 6, 400)
    _ = fall.select(team, 1)
    seen = fall.look(team, 2, 6)
    _ = fall.reread(team, 1, 6, 100)
    expect refusal(fall.accept(team, seen)) == "409 stale"
  })
}

test "a stale ruling gets any other refusal first" with scenarios {
  with_team(team => {
    _ = count(team.counter, 1, 0, 5, 0)
    for (client, day, basis, fish, answer) in [
      (team.manager, 2, "estimated", figures(5, 0, 9), "403 wrong_role"),
      (team.biologist, 2, "estimated", figures(5, 6, 9), "400 bad_figure"),
      (team.biologist, 2, "observed", figures(5, 0, 9), "409 not_observed"),
      (team.biologist, 1, "estimated", figures(5, 0, 9), "409 nothing_to_rule"),
      (team.biologist, 2, "estimated", figures(5, 0, 9), "409 stale"),
    ] {
      body = "\{\"revision\":-1,\"reason\":\"why\",\"{basis}\":{fish}}"
      expect refusal(client.post("{path(day, 0)}/ruling", body)) == answer
    }
  })
}

test "of two rulings on one revision at the same time, one is stale" with scenarios {
  fall.with_season(2, none, 8, team => {
    seen = fall.look(team, 2, 6)
    replies = simulate(
      only: [],
      () => tasks.map_index(2, i => fall.rule(team, seen, fall.figures(i, 0, 1))),
    )
    winner = if replies[0].status() == 201 { 0 } else { 1 }
    expect replies[winner].status() == 201 and refusal(replies[1 - winner]) == "409 stale"
    expect fall.look(team, 2, 6).estimate() == fall.figures(winner, 0, 1)
  })
}

// The rest of this file puts any work between a biologist's look at hour 6 of one day and their
// ruling on it.

type Day = Int where 1 <= it <= 5
type Few = Int where 0 <= it <= 2

type Work =
  | count(Day, Few)
  | count_another_hour(Day)
  | gap(Day)
  | select
  | reread(Day, Few)
  | rule(Day, Few)

type Spell = List<Work> where it.size <= 8

// Some of it is refused.
fn carry_out(team: Team, spell: Spell) {
  for work in spell {
    _ = match work {
      :count(day, up) => fall.count(team, day, 6, up)
      :count_another_hour(day) => fall.count(team, day, 7, 0)
      :gap(day) => fall.report_gap(team, day, 6)
      :select => fall.select(team, 2)
      :reread(day, up) => fall.reread(team, day, 6, up)
      :rule(day, up) => fall.rule(team, fall.look(team, day, 6), fall.figures(up, 0, 2))
    }
  }
}

// The hour's history, and if nobody's count of it stands, what it would be estimated from.
fn grounds(team: Team, day: Day) -> (Text, List<(Int, fall.Coho?)>) {
  (history, hours) = (team.biologist.get("{fall.path(day, 6)}/history"), fall.look_at_week(team, 1))
  is_gap = not history.contains(`"selected"`) and hours[24 * day - 18].observed is none
  sources = fall.source_days(hours, day).map(other => (other, hours[24 * other - 18].observed))
  (history.body, if is_gap { sources } else { [] })
}

test "a ruling is stale exactly when what its biologist read has changed" (
  earlier: Spell,
  day: Day,
  meanwhile: Spell,
) with scenarios {
  set_time_limit(120s)
  fall.with_season(5, none, 8, team => {
    carry_out(team, earlier)
    (seen, then) = (fall.look(team, day, 6), grounds(team, day))
    expect seen == fall.look_at_week(team, 1)[24 * day - 18]
    carry_out(team, meanwhile)
    (status, now) = (fall.look(team, day, 6).status, grounds(team, day))

    reply = fall.rule(team, seen, fall.figures(1, 1, 1))
    if status is "counted" | "agreed" {
      expect refusal(reply) == "409 nothing_to_rule"
    } else if now == then {
      expect reply.status() == 201
    } else {
      expect reply.status() == 409 and reply.text_at("error") == "stale"
      expect grounds(team, day) == now
    }
  })
}
