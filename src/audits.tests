// Audits of certified hours. Most of these start from a close season, of 750 to 1,250 fish against
// a target of 820.
import tasks
import server/scenarios { kill, Reply, start }
import ./fall { audit, audit_counts, is_final, queued }
import ./team { give_role, hire, refusal, Team }

fn with_close_season(scene: fn(Team)) { fall.with_close_season(820, scene) }

fn hours_in(reply: Reply) -> List<Int> {
  List.filled_by(reply.int_at("hours.size"), i => reply.int_at("hours.{i}.hour"))
}

test "an audit queues certified hours, and keeps the season from being final" with scenarios {
  with_close_season(team => {
    (totals, hours) = (fall.show_totals(team), fall.look_at_week(team, 1))
    expect is_final(team) and audit_counts(team, 1) == (0, 0, 0)

    reply = audit(team, 3)
    listed = [0, 1, 2].map(
      hour => "\{\"date\":\"2026-09-01\",\"hour\":{hour},\"water\":\"murky\",\"stake\":\"contested\"}"
    )
    expect reply.status() == 200 and reply.json_at("hours") == "[{listed.join(",")}]"
    expect team.reviewer.get("/seasons/fall/rereads").body == reply.body
    expect fall.select(team, 5).int_at("hours.size") == 0

    expect fall.show_totals(team).body == totals.body.replace("true", "false")
    expect fall.look_at_week(team, 1) == hours
    expect fall.show_week(team, 1).int_at("revision") == 24 and audit_counts(team, 1) == (3, 0, 0)
    expect team.counter.get(fall.path(1, 2)).text_at("audit") == "waiting"
    expect not team.counter.get(fall.path(1, 3)).contains("audit")

    history = team.counter.get("{fall.path(1, 0)}/history")
    expect not history.json_at("entries.0").contains("audit")
    expect history.text_at("entries.1.status") == "selected"
      and history.json_at("entries.1.audit") == "true"
      and history.text_at("entries.1.by.name") == "bea"
  })
}

test "an audit is asked for by a biologist or a manager, within a selection's limits"
    with scenarios {
  with_close_season(team => {
    for client in [team.counter, team.reviewer] {
      expect refusal(client.post("/seasons/fall/audits", `{"hours":1}`)) == "403 wrong_role"
    }

    expect audit(team, 0).status() == 400 and audit(team, 1_001).status() == 400
    expect team.manager.post("/seasons/fall/audits", `{"hours":1,"week":2}`).status() == 404
    expect hours_in(team.manager.post("/seasons/fall/audits", `{"hours":2,"week":1}`)) == [0, 1]
    expect audit(team, 1_000).int_at("hours.size") == 22
    expect audit(team, 1).int_at("hours.size") == 0
  })
}

test "an audit takes only counted hours of certified weeks, which rank among the selected ones"
    with scenarios {
  fall.with_season(8, none, 0, team => {
    fall.count_quiet_hours(team, 8, (_, _) => false)
    for (day, hour, up) in [
      (1, 0, 90),
      (1, 1, 80),
      (1, 2, 70),
      (1, 3, 50),
      (8, 4, 60),
      (8, 5, 40),
    ] {
      _ = fall.count(team, day, hour, up)
    }

    _ = fall.select(team, 1)
    _ = fall.reread(team, 1, 0, 90)
    expect audit(team, 9).int_at("hours.size") == 0
    expect fall.certify(team, 1).status() == 201
    fall.amend(team, 1, 1, "observed", fall.figures(80, 0, 160))

    expect refusal(team.manager.post("/seasons/fall/audits", `{"hours":1,"week":2}`))
      == "409 not_certified"
    expect not fall.show_week(team, 2).contains("audits")
    expect hours_in(audit(team, 2)) == [2, 3]
    expect hours_in(fall.select(team, 2)) == [4, 5]
    expect queued(team) == [2, 4, 3, 5]
  })
}

test "an audit can keep to a week" with scenarios {
  fall.with_season(8, none, 0, team => {
    fall.count_quiet_hours(team, 8, (_, _) => false)
    for week in [1, 2] { _ = fall.certify(team, week) }
    reply = team.manager.post("/seasons/fall/audits", `{"hours":30,"week":2}`)
    expect reply.int_at("hours.size") == 24
    expect audit_counts(team, 1) == (0, 0, 0) and audit_counts(team, 2) == (24, 0, 0)
  })
}

test "audits at the same time get different hours" with scenarios {
  with_close_season(team => {
    hours = simulate(only: [], () => tasks.map_index(2, _ => audit(team, 1).int_at("hours.0.hour")))
    expect hours.sorted() == [0, 1]
  })
}

fn history_of(team: Team, hour: Int) -> List<Text> {
  history = team.counter.get("{fall.path(1, hour)}/history")
  List.filled_by(history.int_at("entries.size"), i => history.text_at("entries.{i}.status"))
}

// Audits as many hours as there are readings, and rereads them in order.
fn audit_and_read(team: Team, readings: [Int]) {
  expect audit(team, readings.size).int_at("hours.size") == readings.size
  for hour, up in readings { expect fall.reread(team, 1, hour, up).status() == 201 }
}

test "readings that agree leave the season final, and as it was" with scenarios {
  with_close_season(team => {
    (totals, hours) = (fall.show_totals(team).body, fall.look_at_week(team, 1))
    audit_and_read(team, [100, 100, 100])
    kill()
    start([])

    expect fall.show_totals(team).body == totals and is_final(team)
    expect fall.look_at_week(team, 1) == hours and queued(team).is_empty()
    expect fall.show_week(team, 1).int_at("revision") == 24 and audit_counts(team, 1) == (0, 3, 0)
    for hour in 0..3 {
      shown = team.counter.get(fall.path(1, hour))
      expect shown.text_at("status") == "counted" and shown.text_at("audit") == "agreed"
      expect history_of(team, hour) == ["counted", "selected", "agreed"]
    }

    expect hours_in(audit(team, 1)) == [3]
  })
}

test "a reading that differs moves no figure, and keeps the season from being final"
    with scenarios {
  with_close_season(team => {
    totals = fall.show_totals(team).body
    _ = audit(team, 1)
    expect fall.reread(team, 1, 0, 40).body == `{"date":"2026-09-01","hour":0,"status":"disputed"}`
    expect fall.show_totals(team).body == totals.replace("true", "false")
    expect audit_counts(team, 1) == (0, 0, 1)

    history = team.counter.get("{fall.path(1, 0)}/history")
    expect history.text_at("entries.2.status") == "disputed"
      and history.json_at("entries.2.audit") == "true"
      and history.text_at("entries.2.by.name") == "rae"
      and history.json_at("entries.2.observed") == `{"coho":{"up":40,"down":0,"net":40}}`
  })
}

test "an audit opens its hour to one reading, and to nothing else" with scenarios {
  with_close_season(team => {
    _ = audit(team, 1)
    expect refusal(fall.reread(team, 1, 1, 100)) == "409 certified"
    expect refusal(fall.count(team, 1, 0, 90)) == "409 certified"
    expect refusal(fall.rule(team, fall.look(team, 1, 0), fall.figures(9, 9, 9))) == "409 certified"

    replies = simulate(only: [], () => tasks.map_index(2, i => fall.reread(team, 1, 0, 100 - i)))
    winner = if replies[0].status() == 201 { 0 } else { 1 }
    expect replies[winner].status() == 201 and refusal(replies[1 - winner]) == "409 certified"
    expect audit_counts(team, 1) == (0, 1 - winner, winner)
  })
}

test "a counter who becomes a reviewer can't audit their own count" with scenarios {
  fall.with_season(1, none, 0, team => {
    ann = hire(team.manager, "ann", "counter")
    _ = fall.count(Team { ..team, counter: ann.client }, 1, 0, 100)
    fall.count_quiet_hours(team, 1, (_, hour) => hour == 0)
    _ = fall.certify(team, 1)
    _ = audit(team, 1)
    _ = give_role(team.manager, ann, "reviewer")
    expect refusal(fall.reread(Team { ..team, reviewer: ann.client }, 1, 0, 100)) == "403 own_count"
    expect fall.reread(team, 1, 0, 90).status() == 201
  })
}

test "a withdrawal ends the waiting audits, and their hours can be audited again" with scenarios {
  with_close_season(team => {
    _ = audit(team, 3)
    _ = fall.reread(team, 1, 0, 100)
    route = "/seasons/fall/audits/withdrawal"
    expect refusal(team.biologist.post(route, `{"reason":"why"}`)) == "403 wrong_role"
    expect team.manager.post(route, `{"reason":" "}`).status() == 400

    expect fall.withdraw(team).body == `{"withdrawn":2}`
    expect queued(team).is_empty() and is_final(team) and audit_counts(team, 1) == (0, 1, 0)
    expect not team.counter.get(fall.path(1, 1)).contains("audit")
    expect refusal(fall.reread(team, 1, 1, 100)) == "409 certified"
    expect fall.withdraw(team).body == `{"withdrawn":0}`

    expect hours_in(audit(team, 1)) == [1]
    expect history_of(team, 1) == ["counted", "selected", "withdrawn", "selected"]
    history = team.counter.get("{fall.path(1, 1)}/history")
    expect history.json_at("entries.2.audit") == "true"
      and history.text_at("entries.2.by.name") == "meg"
      and history.text_at("entries.2.reason") == "the tapes are lost"
    expect fall.look(team, 1, 1).revision == 1 and fall.show_week(team, 1).int_at("revision") == 24
  })
}

test "a withdrawal leaves another season's audits" with scenarios {
  with_close_season(team => {
    _ = audit(team, 1)
    reply = team.manager.post("/seasons/run/audits/withdrawal", `{"reason":"why"}`)
    expect reply.int_at("withdrawn") == 0 and queued(team) == [0]
    expect team.manager.post("/seasons/none/audits/withdrawal", `{"reason":"why"}`).status() == 404
  })
}

test "of a withdrawal and a reading at the same time, a difference is never lost" with scenarios {
  with_close_season(team => {
    _ = audit(team, 1)
    replies = simulate(only: [], () => tasks.map_index(2, i => {
      if i == 0 { fall.withdraw(team) } else { fall.reread(team, 1, 0, 40) }
    }))

    if replies[1].status() == 201 {
      expect replies[0].int_at("withdrawn") == 0 and not is_final(team)
    } else {
      expect replies[0].int_at("withdrawn") == 1 and refusal(replies[1]) == "409 certified"
    }
  })
}

fn propose(team: Team, hour: Int, up: Int) -> Text {
  fall.propose(team, 1, hour, "observed", fall.figures(up, up, up))
}

test "an approved amendment ends its hour's audit, in any state" with scenarios {
  with_close_season(team => {
    _ = audit(team, 3)
    for hour, up in [100, 40] { _ = fall.reread(team, 1, hour, up) }
    for hour, left in [(1, 0, 1), (1, 0, 0), (0, 0, 0)] {
      id = propose(team, hour, 70)
      expect not is_final(team)
      expect fall.approve(team, id).status() == 201 and audit_counts(team, 1) == left
      expect not team.counter.get(fall.path(1, hour)).contains("audit")
    }

    expect is_final(team) and queued(team).is_empty()
    expect refusal(fall.reread(team, 1, 2, 100)) == "409 certified"
    fall.amend(team, 1, 1, "observed", fall.figures(40, 40, 40))
    expect history_of(team, 1) == ["counted", "selected", "disputed", "amended", "amended"]
  })
}

test "an amendment is stale once one of its own hours has been reread" with scenarios {
  up = each(90, 100)
  with_close_season(team => {
    ids = [0, 9].map(hour => propose(team, hour, 70))
    expect hours_in(audit(team, 1)) == [0]

    // The counter's id is in the hour's history.
    counter = team.counter.get("{fall.path(1, 0)}/history").text_at("entries.0.by.id")
    expect team.manager.put("/people/{counter}", `{"role":"reviewer"}`).status() == 200
    expect refusal(fall.reread(Team { ..team, reviewer: team.counter }, 1, 0, up))
      == "403 own_count"
    expect fall.reread(team, 1, 0, up).status() == 201

    expect refusal(fall.approve(team, ids[0])) == "409 stale"
    expect fall.approve(team, ids[1]).status() == 201
    expect is_final(team) == (up == 100)
  })
}

test "no other step of an audit makes an amendment stale" with scenarios {
  with_close_season(team => {
    _ = audit(team, 1)
    id = propose(team, 0, 70)
    _ = fall.withdraw(team)
    expect hours_in(audit(team, 2)) == [0, 1]
    expect fall.approve(team, id).status() == 201 and queued(team) == [1]
  })
}

test "of an approval and a reading of its hour at the same time, only one goes through"
    with scenarios {
  with_close_season(team => {
    _ = audit(team, 1)
    id = propose(team, 0, 100)
    replies = simulate(only: [], () => tasks.map_index(2, i => {
      if i == 0 { fall.approve(team, id) } else { fall.reread(team, 1, 0, 40) }
    }))

    if replies[0].status() == 201 {
      expect refusal(replies[1]) == "409 certified" and is_final(team)
    } else {
      expect refusal(replies[0]) == "409 stale" and not is_final(team)
    }
  })
}

test "a ruling is outdated by an audit's difference only once that's amended" with scenarios {
  fall.with_season(8, none, 0, team => {
    fall.count_quiet_hours(team, 8, (day, hour) => day >= 7 and hour == 6)
    _ = fall.report_gap(team, 7, 6)
    _ = fall.count(team, 8, 6, 300)
    _ = fall.accept(team, fall.look(team, 7, 6))
    expect fall.certify(team, 1).int_at("totals.coho.estimated.net") == 100
    expect refusal(team.biologist.post("/seasons/fall/audits", `{"hours":1,"week":2}`))
      == "409 not_certified"

    expect fall.certify(team, 2).status() == 201
    expect audit(team, 1).json_at("hours")
      == `[{"date":"2026-09-08","hour":6,"water":"clear","stake":"routine"}]`
    expect fall.reread(team, 8, 6, 3).status() == 201
    expect fall.show_week(team, 1).json_at("outdated_estimates") == "[]"

    fall.amend(team, 8, 6, "observed", fall.figures(3, 3, 3))
    expect fall.show_week(team, 1).json_at("outdated_estimates")
      == `[{"date":"2026-09-07","hour":6}]`
    expect not is_final(team)
  })
}

fn exact_change(hour: Int, up: Int) -> Text {
  fall.change(1, hour, "observed", fall.figures(up, up, up))
}

test "readings that agree settle a close season, once they're taken in" with scenarios {
  with_close_season(team => {
    audit_and_read(team, [100, 100, 100])
    (route, body) = ("/seasons/fall/weeks/1/amendments", `{"reason":"why","with_audits":true}`)
    proposed = team.biologist.post(route, body)
    expect proposed.json_at("hours")
      == "[{[0, 1, 2].map(hour => shown_change(hour, 100, 100)).join(",")}]"
    expect fall.show_totals(team).text_at("targets.coho.outcome") == "undecided"
    expect fall.approve(team, proposed.text_at("id")).status() == 201

    for hour in 0..3 {
      shown = team.counter.get(fall.path(1, hour))
      expect shown.text_at("status") == "amended" and not shown.contains("audit")
    }

    totals = fall.show_totals(team)
    expect fall.totals_in(totals) == "1000 observed, 0 estimated, 825.00 to 1175.00"
    expect totals.json_at("targets.coho") == `{"target":820,"outcome":"met"}` and is_final(team)
    expect refusal(team.biologist.post(route, body)) == "409 not_ready"
  })
}

test "the readings that agree aren't taken in without one that doesn't" with scenarios {
  with_close_season(team => {
    audit_and_read(team, [100, 40, 100])
    expect fall.totals_in(fall.show_totals(team)) == "1000 observed, 0 estimated, 750.00 to 1250.00"
    expect not is_final(team)
    expect refusal(fall.propose_with_audits(team, 1, [])) == "409 not_ready"

    proposed = fall.propose_with_audits(team, 1, [seen_change(1, 40, "disputed")])
    expect hours_in(proposed) == [1, 0, 2]
    expect fall.approve(team, proposed.text_at("id")).status() == 201
    totals = fall.show_totals(team)
    expect fall.totals_in(totals) == "940 observed, 0 estimated, 765.00 to 1115.00"
      and is_final(team)
    expect totals.json_at("targets.coho")
      == `{"target":820,"outcome":"undecided","rereads_to_settle":3}`
  })
}

test "a waiting hour has to be listed too, and a listed hour keeps the figures that it's given"
    with scenarios {
  with_close_season(team => {
    audit_and_read(team, [100, 100])
    _ = audit(team, 1)
    expect refusal(fall.propose_with_audits(team, 1, [exact_change(5, 7)])) == "409 not_ready"
    listed = [exact_change(2, 7), seen_change(1, 8, "agreed")]
    expect fall.propose_with_audits(team, 1, listed).json_at("hours")
      == "[{exact_change(2, 7)},{shown_change(1, 8, 100)},{shown_change(0, 100, 100)}]"
  })
}

// As a biologist sends it, who saw this audit.
fn seen_change(hour: Int, up: Int, seen: Str?) -> Text {
  fall.change(1, hour, "observed", fall.figures(up, up, up), seen)
}

// As an amendment shows it, if the hour had this second reading.
fn shown_change(hour: Int, up: Int, reading: Int?) -> Text {
  fish = reading else return exact_change(hour, up)
  seen = seen_change(hour, up, if fish == 100 { "agreed" } else { "disputed" })
  observed = "\{\"coho\":\{\"up\":{fish},\"down\":0,\"net\":{fish}}}"
  "{seen.trim_suffix("}")},\"audit_reading\":{observed}}"
}

test "a proposal names the readings that it would replace, and its manager is shown them"
    with scenarios {
  with_close_season(team => {
    audit_and_read(team, [10, 10, 100])
    for seen in [(none, none), (some("waiting"), some("waiting")), (some("disputed"), none)] {
      late =
        fall.propose_changes(team, 1, [seen_change(0, 100, seen.0), seen_change(1, 100, seen.1)])
      expect late.status() == 409 and late.text_at("error") == "stale"
    }

    expect team.manager.get("/seasons/fall/amendments").int_at("amendments.size") == 0

    listed = [seen_change(0, 10, "disputed"), seen_change(1, 10, "disputed"), exact_change(9, 100)]
    proposed = fall.propose_with_audits(team, 1, listed)
    shown = [
      shown_change(0, 10, 10),
      shown_change(1, 10, 10),
      shown_change(9, 100, none),
      shown_change(2, 100, 100),
    ]

    (id, hours) = (proposed.text_at("id"), "[{shown.join(",")}]")
    expect proposed.json_at("hours") == hours
    expect team.manager.get("/seasons/fall/amendments/{id}").json_at("hours") == hours
    expect fall.approve(team, id).json_at("hours") == hours
    kill()
    start([])
    expect team.manager.get("/seasons/fall/amendments").json_at("amendments.0.hours") == hours

    expect fall.totals_in(fall.show_totals(team)) == "820 observed, 0 estimated, 670.00 to 970.00"
    expect fall.outcome(team) == "undecided" and is_final(team)
  })
}

test "a proposal that's behind gets any other refusal first" with scenarios {
  with_close_season(team => {
    audit_and_read(team, [10, 10])
    behind = exact_change(0, 100)
    for (other, answer) in [
      (behind, "400 repeated_hour"),
      (fall.change(2, 0, "observed", fall.figures(1, 1, 1)), "400 wrong_week"),
      (fall.change(1, 1, "observed", fall.figures(1, 2, 3)), "400 bad_figure"),
      (seen_change(1, 10, "withdrawn"), "400 bad_request"),
      (exact_change(2, 100), "409 not_ready"),
      (seen_change(1, 10, "disputed"), "409 stale"),
    ] {
      expect refusal(fall.propose_with_audits(team, 1, [behind, other])) == answer
    }
  })
}

test "of a proposal and a reading of its hour at the same time, the reading is never overruled"
    with scenarios {
  with_close_season(team => {
    _ = audit(team, 1)
    replies = simulate(only: [], () => tasks.map_index(2, i => {
      if i == 0 {
        fall.propose_changes(team, 1, [seen_change(0, 100, "waiting")])
      } else {
        fall.reread(team, 1, 0, 40)
      }
    }))

    expect replies[1].status() == 201
    last = if replies[0].status() == 201 {
      fall.approve(team, replies[0].text_at("id"))
    } else {
      replies[0]
    }

    expect refusal(last) == "409 stale" and not is_final(team)
  })
}

test "a proposal needs hours unless it's with audits" with scenarios {
  with_close_season(team => {
    audit_and_read(team, [100])
    for rest in ["", `,"hours":[]`, `,"with_audits":false`] {
      reply = team.biologist.post("/seasons/fall/weeks/1/amendments", "\{\"reason\":\"why\"{rest}}")
      expect refusal(reply) == "400 bad_request" and reply.text_at("field") == "hours"
    }
  })
}

// The rest of this file does any work on the close season's first hours, and compares the server
// with a model, which follows README.md.

type Early = Int where 0 <= it <= 2
type Batch = Int where 1 <= it <= 2

type Work =
  | audit(Batch)
  | read(Early, agrees: Bool)
  | withdraw
  | look
  | propose(Early, looks_first: Bool)
  | propose_with_audits(Early?, looks_first: Bool)
  | approve(newest: Bool)

type Spell = List<Work> where it.size <= 14

// A proposal's hours, each with its exact count, and how they're shown.
data Pending { id: Text, changes: List<(Int, Int)>, shown: Text, is_stale: Bool = false }

type Model {
  audits: Map<Int, Text> = Map(),
  seen: Map<Int, Text> = Map(),  // the audits, when the biologist last looked
  amended: Map<Int, Int> = Map(),
  pending: List<Pending> = [],
}

fn Model.hours(self, state: Str) -> List<Int> {
  @audits.filter((_, its) => its == state).keys().sorted()
}

fn Model.reading(self, hour: Int) -> Int? {
  if @hours("agreed").has(hour) { 100 } else if @hours("disputed").has(hour) { 40 } else { none }
}

fn Model.listed(self, hour: Int) -> Text { seen_change(hour, 70, @seen.get(hour)) }

fn Model.is_behind(self, hour: Int) -> Bool {
  (@seen.has(hour) or @reading(hour) is not none) and @seen.get(hour) != @audits.get(hour)
}

// Checks the reply to a proposal of these changes, which listed the hours in `own`.
fn Model.expect_proposal(edit self, reply: Reply, own: [Int], changes: List<(Int, Int)>) {
  if own.any(hour => @is_behind(hour)) {
    expect reply.status() == 409 and reply.text_at("error") == "stale"
    return
  }

  shown = "[{changes.map(((hour, up)) => shown_change(hour, up, @reading(hour))).join(",")}]"
  expect reply.json_at("hours") == shown
  @pending.push(Pending { id: reply.text_at("id"), changes, shown })
}

fn Model.carry_out(edit self, team: Team, work: Work) {
  match work {
    // The ten murky hours tie, and so do the empty ones after them.
    :audit(size) => {
      free = List
        .filled_by(24, hour => hour)
        .filter(hour => not @audits.has(hour) and not @amended.has(hour))
      expect hours_in(audit(team, size)) == free.first_items(size)
      for hour in free.first_items(size) { @audits[hour] = "waiting" }
    }
    :read(hour, agrees) => {
      reply = fall.reread(team, 1, hour, if agrees { 100 } else { 40 })
      if not @hours("waiting").has(hour) {
        expect refusal(reply) == "409 certified"
        return
      }

      expect reply.status() == 201
      @audits[hour] = if agrees { "agreed" } else { "disputed" }
      for edit one in @pending {
        if one.changes.any(change => change.0 == hour) { one.is_stale = true }
      }
    }
    :withdraw => {
      expect fall.withdraw(team).int_at("withdrawn") == @hours("waiting").size
      @audits.retain((_, state) => state != "waiting")
    }
    :look => @seen = @audits
    :propose(hour, looks_first) => {
      if looks_first { @seen = @audits }
      @expect_proposal(fall.propose_changes(team, 1, [@listed(hour)]), [hour], [(hour, 70)])
    }
    :propose_with_audits(listed, looks_first) => {
      if looks_first { @seen = @audits }
      own: List<Int> = if listed is some(hour) { [hour] } else { [] }
      reply = fall.propose_with_audits(team, 1, own.map(hour => @listed(hour)))
      changes = own.map(hour => (hour, 70))
        + @hours("agreed").filter(hour => not own.has(hour)).map(hour => (hour, 100))
      if changes.is_empty()
          or (@hours("waiting") + @hours("disputed")).any(hour => not own.has(hour)) {
        expect refusal(reply) == "409 not_ready"
        return
      }

      @expect_proposal(reply, own, changes)
    }
    :approve(newest) => {
      if @pending.is_empty() { return }
      one = @pending.remove(if newest { @pending.size - 1 } else { 0 })
      reply = fall.approve(team, one.id)
      if one.is_stale {
        expect refusal(reply) == "409 stale"
        return
      }

      expect reply.status() == 201 and reply.json_at("hours") == one.shown
      for edit other in @pending { other.is_stale = true }
      for (hour, up) in one.changes {
        @amended[hour] = up
        _ = @audits.swap_remove(hour)
      }
    }
  }
}

test "only an approval moves a figure, none hides a reading, and no open audit is final" (
  first_agrees: Bool?,
  spell: Spell,
) with scenarios {
  set_time_limit(5m)
  with_close_season(team => {
    // The first steps make the others likely to find something to do.
    var model = Model {}, first: List<Work> = [:audit(2)]
    if first_agrees is some(agrees) { first.push(:read(0, agrees)) }
    for work in first + spell {
      model.carry_out(team, work)
      (waiting, disputed) = (model.hours("waiting"), model.hours("disputed"))
      expect queued(team) == waiting
      expect audit_counts(team, 1) == (waiting.size, model.hours("agreed").size, disputed.size)
      expect is_final(team) == (waiting.is_empty() and disputed.is_empty())
      for one in model.pending {
        expect team.manager.get("/seasons/fall/amendments/{one.id}").json_at("hours") == one.shown
      }

      (exact, murky) = (model.amended.values().sum(), 10 - model.amended.size)
      expect fall.totals_in(fall.show_totals(team))
        == "{exact + 100 * murky} observed, 0 estimated, {exact + 75 * murky}.00 to {exact + 125 * murky}.00"
    }
  })
}
