// Proposals and approvals for hours that have been audited. These start from a close season, of 750
// to 1,250 fish against a target of 820.
import tasks
import server/scenarios { kill, Reply, start }
import ./scene { change, hours_in, refusal, Team, totals_in, with_close_season }

test "an approved amendment ends its hour's audit, in any state" with scenarios {
  with_close_season(team => {
    _ = team.audit(3)
    for hour, up in [100, 40] { _ = team.reread(1, hour, up) }
    for hour, left in [(1, 0, 1), (1, 0, 0), (0, 0, 0)] {
      id = team.propose_exactly(1, hour, 70)
      expect not team.is_final()
      expect team.approve(id).status() == 201 and team.audit_counts(1) == left
      expect not team.counter.get(team.path(1, hour)).contains("audit")
    }

    expect team.is_final() and team.queued().is_empty()
    expect refusal(team.reread(1, 2, 100)) == "409 certified"
    team.amend(1, 1, "observed", team.exactly(40))
    expect team.statuses_in_history(1, 1)
      == ["counted", "selected", "disputed", "amended", "amended"]
  })
}

test "an amendment is stale once one of its own hours has been reread" with scenarios {
  up = each(90, 100)
  with_close_season(team => {
    ids = [0, 9].map(hour => team.propose_exactly(1, hour, 70))
    expect hours_in(team.audit(1)) == [0]

    // The counter's id is in the hour's history.
    counter = team.history(1, 0).text_at("entries.0.by.id")
    expect team.manager.put("/people/{counter}", `{"role":"reviewer"}`).status() == 200
    expect refusal(team.done_by(team.counter).reread(1, 0, up)) == "403 own_count"
    expect team.reread(1, 0, up).status() == 201

    expect refusal(team.approve(ids[0])) == "409 stale"
    expect team.approve(ids[1]).status() == 201
    expect team.is_final() == (up == 100)
  })
}

test "no other step of an audit makes an amendment stale" with scenarios {
  with_close_season(team => {
    _ = team.audit(1)
    id = team.propose_exactly(1, 0, 70)
    _ = team.withdraw_audits()
    expect hours_in(team.audit(2)) == [0, 1]
    expect team.approve(id).status() == 201 and team.queued() == [1]
  })
}

test "of an approval and a reading of its hour at the same time, only one goes through"
    with scenarios {
  with_close_season(team => {
    _ = team.audit(1)
    id = team.propose_exactly(1, 0, 100)
    replies = simulate(only: [], () => tasks.map_index(2, i => {
      if i == 0 { team.approve(id) } else { team.reread(1, 0, 40) }
    }))

    if replies[0].status() == 201 {
      expect refusal(replies[1]) == "409 certified" and team.is_final()
    } else {
      expect refusal(replies[0]) == "409 stale" and not team.is_final()
    }
  })
}

test "readings that agree settle a close season, once they're taken in" with scenarios {
  with_close_season(team => {
    team.audit_and_read([100, 100, 100])
    (route, body) = ("/seasons/fall/weeks/1/amendments", `{"reason":"why","with_audits":true}`)
    proposed = team.biologist.post(route, body)
    expect proposed.json_at("hours")
      == "[{[0, 1, 2].map(hour => shown_change(team, hour, 100, 100)).join(",")}]"
    expect team.outcome() == "undecided"
    expect team.approve(proposed.text_at("id")).status() == 201

    for hour in 0..3 {
      shown = team.counter.get(team.path(1, hour))
      expect shown.text_at("status") == "amended" and not shown.contains("audit")
    }

    totals = team.show_totals()
    expect totals_in(totals) == "1000 observed, 0 estimated, 825.00 to 1175.00"
    expect totals.json_at("targets.coho") == `{"target":820,"outcome":"met"}` and team.is_final()
    expect refusal(team.biologist.post(route, body)) == "409 not_ready"
  })
}

test "the readings that agree aren't taken in without one that doesn't" with scenarios {
  with_close_season(team => {
    team.audit_and_read([100, 40, 100])
    expect team.totals() == "1000 observed, 0 estimated, 750.00 to 1250.00"
    expect not team.is_final()
    expect refusal(team.propose(1, [], with_audits: true)) == "409 not_ready"

    proposed = team.propose(1, [exact_change(team, 1, 40, "disputed")], with_audits: true)
    expect hours_in(proposed) == [1, 0, 2]
    expect team.approve(proposed.text_at("id")).status() == 201
    totals = team.show_totals()
    expect totals_in(totals) == "940 observed, 0 estimated, 765.00 to 1115.00" and team.is_final()
    expect totals.json_at("targets.coho")
      == `{"target":820,"outcome":"undecided","rereads_to_settle":3}`
  })
}

test "a waiting hour has to be listed too, and a listed hour keeps the figures that it's given"
    with scenarios {
  with_close_season(team => {
    team.audit_and_read([100, 100])
    _ = team.audit(1)
    expect refusal(team.propose(1, [exact_change(team, 5, 7)], with_audits: true))
      == "409 not_ready"
    listed = [exact_change(team, 2, 7), exact_change(team, 1, 8, "agreed")]
    expect team.propose(1, listed, with_audits: true).json_at("hours")
      == "[{exact_change(team, 2, 7)},{shown_change(team, 1, 8, 100)},{shown_change(team, 0, 100, 100)}]"
  })
}

// As a biologist sends it, who saw this audit.
fn exact_change(team: Team, hour: Int, up: Int, seen: Str? = none) -> Text {
  change(1, hour, "observed", team.exactly(up), seen)
}

// As an amendment shows it, if the hour had this second reading.
fn shown_change(team: Team, hour: Int, up: Int, reading: Int?) -> Text {
  fish = reading else return exact_change(team, hour, up)
  seen = exact_change(team, hour, up, if fish == 100 { "agreed" } else { "disputed" })
  observed = "\{\"coho\":\{\"up\":{fish},\"down\":0,\"net\":{fish}}}"
  "{seen.trim_suffix("}")},\"audit_reading\":{observed}}"
}

test "a proposal names the readings that it would replace, and its manager is shown them"
    with scenarios {
  with_close_season(team => {
    team.audit_and_read([10, 10, 100])
    for seen in [(none, none), (some("waiting"), some("waiting")), (some("disputed"), none)] {
      expect refusal(team.propose(1, [
        exact_change(team, 0, 100, seen.0),
        exact_change(team, 1, 100, seen.1),
      ])) == "409 stale"
    }

    expect team.manager.get("/seasons/fall/amendments").int_at("amendments.size") == 0

    listed = [
      exact_change(team, 0, 10, "disputed"),
      exact_change(team, 1, 10, "disputed"),
      exact_change(team, 9, 100),
    ]
    proposed = team.propose(1, listed, with_audits: true)
    shown = [
      shown_change(team, 0, 10, 10),
      shown_change(team, 1, 10, 10),
      shown_change(team, 9, 100, none),
      shown_change(team, 2, 100, 100),
    ]

    (id, hours) = (proposed.text_at("id"), "[{shown.join(",")}]")
    expect proposed.json_at("hours") == hours
    expect team.manager.get("/seasons/fall/amendments/{id}").json_at("hours") == hours
    expect team.approve(id).json_at("hours") == hours
    kill()
    start([])
    expect team.manager.get("/seasons/fall/amendments").json_at("amendments.0.hours") == hours

    expect team.totals() == "820 observed, 0 estimated, 670.00 to 970.00"
    expect team.outcome() == "undecided" and team.is_final()
  })
}

test "a proposal that's behind gets any other refusal first" with scenarios {
  with_close_season(team => {
    team.audit_and_read([10, 10])
    behind = exact_change(team, 0, 100)
    for (other, answer) in [
      (behind, "400 repeated_hour"),
      (change(2, 0, "observed", team.exactly(1)), "400 wrong_week"),
      (change(1, 1, "observed", team.figures(1, 2, 3)), "400 bad_figure"),
      (exact_change(team, 1, 10, "withdrawn"), "400 bad_request"),
      (exact_change(team, 2, 100), "409 not_ready"),
      (exact_change(team, 1, 10, "disputed"), "409 stale"),
    ] {
      expect refusal(team.propose(1, [behind, other], with_audits: true)) == answer
    }
  })
}

test "of a proposal and a reading of its hour at the same time, the reading is never overruled"
    with scenarios {
  with_close_season(team => {
    _ = team.audit(1)
    replies = simulate(only: [], () => tasks.map_index(2, i => {
      if i == 0 {
        team.propose(1, [exact_change(team, 0, 100, "waiting")])
      } else {
        team.reread(1, 0, 40)
      }
    }))

    expect replies[1].status() == 201
    last = if replies[0].status() == 201 {
      team.approve(replies[0].text_at("id"))
    } else {
      replies[0]
    }

    expect refusal(last) == "409 stale" and not team.is_final()
  })
}

test "a proposal needs hours unless it's with audits" with scenarios {
  with_close_season(team => {
    team.audit_and_read([100])
    for rest in ["", `,"hours":[]`, `,"with_audits":false`] {
      reply = team.biologist.post("/seasons/fall/weeks/1/amendments", "\{\"reason\":\"why\"{rest}}")
      expect refusal(reply) == "400 bad_request" and reply.text_at("field") == "hours"
    }
  })
}

// The rest of this file does any work on the close season's first hours, and compares the server
// with a model, which follows README.md.

type Early = Int where 0 <= it <= 2
type Batch = Int where 1 <= it <= 2

type Work =
  | audit(Batch)
  | read(Early, agrees: Bool)
  | withdraw
  | look
  | propose(Early, looks_first: Bool)
  | propose_with_audits(Early?, looks_first: Bool)
  | approve(newest: Bool)

type Spell = List<Work> where it.size <= 14

// A proposal's hours, each with its exact count, and how they're shown.
data Pending { id: Text, changes: List<(Int, Int)>, shown: Text, is_stale: Bool = false }

type Model {
  audits: Map<Int, Text> = Map(),
  seen: Map<Int, Text> = Map(),  // the audits, when the biologist last looked
  amended: Map<Int, Int> = Map(),
  pending: List<Pending> = [],
}

fn Model.hours(self, state: Str) -> List<Int> {
  @audits.filter((_, its) => its == state).keys().sorted()
}

fn Model.reading(self, hour: Int) -> Int? {
  if @hours("agreed").has(hour) { 100 } else if @hours("disputed").has(hour) { 40 } else { none }
}

fn Model.listed(self, team: Team, hour: Int) -> Text {
  exact_change(team, hour, 70, @seen.get(hour))
}

fn Model.is_behind(self, hour: Int) -> Bool {
  (@seen.has(hour) or @reading(hour) is not none) and @seen.get(hour) != @audits.get(hour)
}

// Checks the reply to a proposal of these changes, which listed the hours in `own`.
fn Model.expect_proposal(
  edit self,
  team: Team,
  reply: Reply,
  own: [Int],
  changes: List<(Int, Int)>,
) {
  if own.any(hour => @is_behind(hour)) {
    expect refusal(reply) == "409 stale"
    return
  }

  shown = "[{changes.map(((hour, up)) => shown_change(team, hour, up, @reading(hour))).join(",")}]"
  expect reply.json_at("hours") == shown
  @pending.push(Pending { id: reply.text_at("id"), changes, shown })
}

fn Model.carry_out(edit self, team: Team, work: Work) {
  match work {
    // The ten murky hours tie, and so do the empty ones after them.
    :audit(size) => {
      free = List
        .filled_by(24, hour => hour)
        .filter(hour => not @audits.has(hour) and not @amended.has(hour))
      expect hours_in(team.audit(size)) == free.first_items(size)
      for hour in free.first_items(size) { @audits[hour] = "waiting" }
    }
    :read(hour, agrees) => {
      reply = team.reread(1, hour, if agrees { 100 } else { 40 })
      if not @hours("waiting").has(hour) {
        expect refusal(reply) == "409 certified"
        return
      }

      expect reply.status() == 201
      @audits[hour] = if agrees { "agreed" } else { "disputed" }
      for edit one in @pending {
        if one.changes.any(change => change.0 == hour) { one.is_stale = true }
      }
    }
    :withdraw => {
      expect team.withdraw_audits().int_at("withdrawn") == @hours("waiting").size
      @audits.retain((_, state) => state != "waiting")
    }
    :look => @seen = @audits
    :propose(hour, looks_first) => {
      if looks_first { @seen = @audits }
      @expect_proposal(team, team.propose(1, [@listed(team, hour)]), [hour], [(hour, 70)])
    }
    :propose_with_audits(listed, looks_first) => {
      if looks_first { @seen = @audits }
      own: List<Int> = if listed is some(hour) { [hour] } else { [] }
      reply = team.propose(1, own.map(hour => @listed(team, hour)), with_audits: true)
      changes = own.map(hour => (hour, 70))
        + @hours("agreed").filter(hour => not own.has(hour)).map(hour => (hour, 100))
      if changes.is_empty()
          or (@hours("waiting") + @hours("disputed")).any(hour => not own.has(hour)) {
        expect refusal(reply) == "409 not_ready"
        return
      }

      @expect_proposal(team, reply, own, changes)
    }
    :approve(newest) => {
      if @pending.is_empty() { return }
      one = @pending.remove(if newest { @pending.size - 1 } else { 0 })
      reply = team.approve(one.id)
      if one.is_stale {
        expect refusal(reply) == "409 stale"
        return
      }

      expect reply.status() == 201 and reply.json_at("hours") == one.shown
      for edit other in @pending { other.is_stale = true }
      for (hour, up) in one.changes {
        @amended[hour] = up
        _ = @audits.swap_remove(hour)
      }
    }
  }
}

test "only an approval moves a figure, none hides a reading, and no open audit is final" (
  first_agrees: Bool?,
  spell: Spell,
) with scenarios {
  set_time_limit(5m)
  with_close_season(team => {
    // The first steps make the others likely to find something to do.
    var model = Model {}, first: List<Work> = [:audit(2)]
    if first_agrees is some(agrees) { first.push(:read(0, agrees)) }
    for work in first + spell {
      model.carry_out(team, work)
      (waiting, disputed) = (model.hours("waiting"), model.hours("disputed"))
      expect team.queued() == waiting
      expect team.audit_counts(1) == (waiting.size, model.hours("agreed").size, disputed.size)
      expect team.is_final() == (waiting.is_empty() and disputed.is_empty())
      for one in model.pending {
        expect team.manager.get("/seasons/fall/amendments/{one.id}").json_at("hours") == one.shown
      }

      (exact, murky) = (model.amended.values().sum(), 10 - model.amended.size)
      expect team.totals()
        == "{exact + 100 * murky} observed, 0 estimated, {exact + 75 * murky}.00 to {exact + 125 * murky}.00"
    }
  })
}
