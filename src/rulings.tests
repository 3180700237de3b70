import tasks
import server/scenarios { kill, start }
import ./scene {
  Coho, hour_6, hours_in, Plan, refusal, Seen, source_days, Team, two_species, with_season,
}

test "a ruling settles a difference, and may be revised" with scenarios {
  with_season(two_species, team => {
    for hour in 0..2 { _ = team.count(1, hour, 20) }
    expect refusal(team.rule(1, 0, "observed", team.exactly(9))) == "409 nothing_to_rule"
    _ = team.select(2)
    _ = team.reread(1, 0, 30)
    _ = team.reread(1, 1, 20)
    expect refusal(team.rule(1, 1, "observed", team.exactly(9))) == "409 nothing_to_rule"

    expect team.rule(1, 0, "observed", team.exactly(30)).text_at("status") == "ruled"
    expect team.manager.get(team.path(2, 0)).int_at("estimated.coho.up") == 30

    // Once it's an estimate itself, it's no longer a neighbor.
    expect team.rule(1, 0, "estimated", team.figures(25, 20, 30)).status() == 201
    expect not team.manager.get(team.path(1, 0)).contains("observed")
    expect not team.manager.get(team.path(2, 0)).contains("estimated")
    expect team.history(1, 0).int_at("entries.3.observed.coho.up") == 30
  })
}

test "an accepted estimate stays an estimate, and a new neighbor doesn't move it" with scenarios {
  with_season(two_species, team => {
    _ = team.count(1, 0, 21)
    proposed = team.biologist.get(team.path(2, 0)).json_at("estimated")
    expect refusal(team.rule(2, 0, "observed", proposed)) == "409 not_observed"
    expect team.rule(2, 0, "estimated", proposed).status() == 201
    expect refusal(team.rule(2, 0, "observed", proposed)) == "409 not_observed"

    _ = team.count(3, 0, 500)
    expect team.biologist.get(team.path(2, 0)).json_at("estimated") == proposed
    expect refusal(team.report_gap(2, 0)) == "409 ruled"

    expect team.count(2, 0, 7).status() == 201
    expect team.biologist.get(team.path(2, 0)).int_at("observed.coho.up") == 7
  })
}

test "a biologist can rule on a selected hour that can't be reread" with scenarios {
  with_season(two_species, team => {
    _ = team.count(1, 0, 20)
    _ = team.select(1)
    expect team.rule(1, 0, "observed", team.figures(20, 19, 21)).status() == 201
    expect team.queued().is_empty()
    expect refusal(team.count(1, 0, 7)) == "409 in_review"
  })
}

test "a ruling needn't lie between the two readings, and its hour isn't audited" with scenarios {
  with_season(Plan { days: 1, target: 300 }, team => {
    team.count_quiet_hours(1, (_, hour) => hour == 6)
    _ = team.count(1, 6, 40)
    expect hours_in(team.select(1)) == [6]
    expect team.reread(1, 6, 41).text_at("status") == "disputed"
    expect team.rule(1, 6, "observed", team.exactly(410)).status() == 201
    expect team.certify(1).status() == 201
    expect team.totals() == "410 observed, 0 estimated, 410.00 to 410.00"
    expect team.outcome() == "met" and team.is_final()

    audited = hours_in(team.audit(24))
    expect audited.size == 23 and not audited.has(6)
  })
}

test "a ruling's figures have to agree with each other" with scenarios {
  with_season(two_species, team => {
    wrong_net = team.figures(5, 0, 9).replace(`"net":5`, `"net":6`)
    for fish in [team.figures(5, 6, 9), team.figures(5, 0, 4), wrong_net] {
      expect refusal(team.rule(1, 0, "estimated", fish)) == "400 bad_figure"
    }

    fish = team.figures(5, 0, 9)
    for bases in ["", ",\"observed\":{fish},\"estimated\":{fish}"] {
      reply = team.biologist.post(
        "{team.path(1, 0)}/ruling",
        "\{\"revision\":0,\"reason\":\"why\"{bases}}",
      )
      expect refusal(reply) == "400 bad_basis"
    }
  })
}

test "fish are kept under their own species, in whatever order they're sent" with scenarios {
  with_season(two_species, team => {
    fish = `{"chum":{"up":7,"down":2},"coho":{"up":30,"down":1}}`
    _ = team.counter.post("{team.path(1, 0)}/count", "\{\"water\":\"clear\",\"fish\":{fish}}")
    _ = team.select(1)
    agreed = team.reviewer.post("{team.path(1, 0)}/reread", "\{\"fish\":{fish}}")
    expect agreed.text_at("status") == "agreed"
    expect team.manager.get(team.path(1, 0)).json_at("observed.chum")
      == `{"up":7,"down":2,"net":5,"low":5.00,"high":5.00}`

    chum = `{"up":7,"down":2,"net":5,"low":4.00,"high":8.50}`
    ruled = "\{\"chum\":{chum},\"coho\":\{\"up\":30,\"down\":1,\"low\":20,\"high\":40}}"
    expect team.rule(2, 0, "estimated", ruled).status() == 201
    expect team.manager.get(team.path(2, 0)).json_at("estimated.chum") == chum
  })
}

test "an estimate for a gap doesn't replace readings that came in late" with scenarios {
  with_season(Plan { days: 2, rereads_per_week: 8 }, team => {
    _ = team.count(1, 6, 10)
    seen = team.look(2, 6)
    expect seen.estimate() == team.figures(10, 5, 15)
    _ = team.count(2, 6, 300)
    _ = team.select(1)
    _ = team.reread(2, 6, 301)

    expect refusal(team.accept(seen)) == "409 stale"
    expect team.look(2, 6).status == "disputed" and team.history(2, 6).int_at("entries.size") == 3

    unnamed = "\{\"reason\":\"why\",\"estimated\":{seen.estimate()}}"
    expect team.biologist.post("{team.path(2, 6)}/ruling", unnamed).body
      == team.manager.post("/seasons/fall/weeks/1/certification", `{}`).body
    expect team.rule(2, 6, "estimated", seen.estimate()).status() == 201
  })
}

test "an estimate isn't accepted once its count is corrected, though other hours may change"
    with scenarios {
  with_season(Plan { days: 2, rereads_per_week: 8 }, team => {
    _ = team.count(1, 6, 400)
    before = team.look(2, 6)
    _ = team.correct(1, 6, 4)
    expect refusal(team.accept(before)) == "409 stale"

    after = team.look(2, 6)
    expect after.estimate() == team.figures(4, 2, 6)
    expect team.count(1, 7, 50).status() == 201
    expect team.accept(after).status() == 201
  })
}

test "a gap's revision follows its sources' figures, and not their steps or a restart"
    with scenarios {
  with_season(Plan { days: 3, rereads_per_week: 8 }, team => {
    _ = team.count(1, 6, 400)
    seen = team.look_at_week(1)
    for up in [4, 400] { _ = team.correct(1, 6, up) }
    _ = team.select(1)
    kill()
    start([])
    expect team.accept(hour_6(seen, 2)).status() == 201

    // That makes the count exact, so only its low and its high are different.
    _ = team.reread(1, 6, 400)
    expect refusal(team.accept(hour_6(seen, 3))) == "409 stale"
  })
}

// A biologist may read a gap before an upgrade, and rule on it afterward.
test "a gap's revision is the number that earlier releases gave" with scenarios {
  with_season(two_species, team => {
    _ = team.count(1, 6, 400, down: 3)
    _ = team.count(3, 6, 7, "murky")
    expect team.look(2, 6).revision == 338_249_815_582_443
  })
}

test "an estimate that was read before its source was disputed is stale" with scenarios {
  with_season(Plan { days: 2, rereads_per_week: 8 }, team => {
    _ = team.count(1, 6, 400)
    _ = team.select(1)
    seen = team.look(2, 6)
    _ = team.reread(1, 6, 100)
    expect refusal(team.accept(seen)) == "409 stale"
  })
}

test "a stale ruling gets any other refusal first" with scenarios {
  with_season(two_species, team => {
    _ = team.count(1, 0, 5)
    for (client, day, basis, fish, answer) in [
      (team.manager, 2, "estimated", team.figures(5, 0, 9), "403 wrong_role"),
      (team.biologist, 2, "estimated", team.figures(5, 6, 9), "400 bad_figure"),
      (team.biologist, 2, "observed", team.figures(5, 0, 9), "409 not_observed"),
      (team.biologist, 1, "estimated", team.figures(5, 0, 9), "409 nothing_to_rule"),
      (team.biologist, 2, "estimated", team.figures(5, 0, 9), "409 stale"),
    ] {
      seen = Seen { ..team.look(day, 0), revision: -1 }
      expect refusal(team.done_by(client).rule_as_seen(seen, basis, fish)) == answer
    }
  })
}

test "of two rulings on one revision at the same time, one is stale" with scenarios {
  with_season(Plan { days: 2, rereads_per_week: 8 }, team => {
    seen = team.look(2, 6)
    replies = simulate(
      only: [],
      () => tasks.map_index(2, i => team.rule_as_seen(seen, "estimated", team.figures(i, 0, 1))),
    )
    winner = if replies[0].status() == 201 { 0 } else { 1 }
    expect replies[winner].status() == 201 and refusal(replies[1 - winner]) == "409 stale"
    expect team.look(2, 6).estimate() == team.figures(winner, 0, 1)
  })
}

// The rest of this file puts any work between a biologist's look at hour 6 of one day and their
// ruling on it.

type Day = Int where 1 <= it <= 5
type Few = Int where 0 <= it <= 2

type Work =
  | count(Day, Few)
  | count_another_hour(Day)
  | gap(Day)
  | select
  | reread(Day, Few)
  | rule(Day, Few)

type Spell = List<Work> where it.size <= 8

// Some of it is refused.
fn carry_out(team: Team, spell: Spell) {
  for work in spell {
    _ = match work {
      :count(day, up) => team.correct(day, 6, up)
      :count_another_hour(day) => team.correct(day, 7, 0)
      :gap(day) => team.report_gap(day, 6, reason: "why")
      :select => team.select(2)
      :reread(day, up) => team.reread(day, 6, up)
      :rule(day, up) => team.rule(day, 6, "estimated", team.figures(up, 0, 2))
    }
  }
}

// The hour's history, and if nobody's count of it stands, what it would be estimated from.
fn what_is_ruled_on(team: Team, day: Day) -> (Text, List<(Int, Coho?)>) {
  (history, hours) = (team.history(day, 6), team.look_at_week(1))
  is_gap = not history.contains(`"selected"`) and hour_6(hours, day).observed is none
  sources = source_days(hours, day).map(other => (other, hour_6(hours, other).observed))
  (history.body, if is_gap { sources } else { [] })
}

test "a ruling is stale exactly when what its biologist read has changed" (
  earlier: Spell,
  day: Day,
  meanwhile: Spell,
) with scenarios {
  set_time_limit(120s)
  with_season(Plan { days: 5, rereads_per_week: 8 }, team => {
    carry_out(team, earlier)
    (seen, then) = (team.look(day, 6), what_is_ruled_on(team, day))
    expect seen == hour_6(team.look_at_week(1), day)
    carry_out(team, meanwhile)
    (status, now) = (team.look(day, 6).status, what_is_ruled_on(team, day))

    reply = team.rule_as_seen(seen, "estimated", team.exactly(1))
    if status is "counted" | "agreed" {
      expect refusal(reply) == "409 nothing_to_rule"
    } else if now == then {
      expect reply.status() == 201
    } else {
      expect refusal(reply) == "409 stale"
      expect what_is_ruled_on(team, day) == now
    }
  })
}
