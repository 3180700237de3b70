// Moves of a season's last day.
import tasks
import server/scenarios { kill, Reply, start }
import ./scene { date, hire, Plan, refusal, Team, with_season }

fn move_to(team: Team, day: Str, reason: Str = "why") -> Reply {
  team.manager.post("/seasons/fall/last_day", "\{\"last_day\":\"{day}\",\"reason\":\"{reason}\"}")
}

fn end_on(team: Team, day: Int) -> Reply { move_to(team, date(day)) }

fn show_moves(team: Team) -> Reply { team.counter.get("/seasons/fall/last_day") }

// As in "100 observed, 0 estimated, 95.00 to 105.00, missed".
fn standing(team: Team) -> Text { "{team.totals()}, {team.outcome()}" }

fn week_count(team: Team) -> Int { team.manager.get("/seasons/fall/weeks").int_at("weeks.size") }

// Counts the first days, with 100 fish in hour 6 of the last of them and none in any other.
fn count_through(team: Team, days: Int) {
  team.count_quiet_hours(days, (day, hour) => day == days and hour == 6)
  expect team.count(days, 6, 100).status() == 201
}

const one_count = "100 observed, 0 estimated, 95.00 to 105.00, missed"

test "a later last day lets a late run count toward the target" with scenarios {
  with_season(Plan { days: 1, target: 150 }, team => {
    count_through(team, 1)
    expect standing(team) == one_count
    expect refusal(team.count(2, 6, 80)) == "404 not_found"

    expect end_on(team, 2).status() == 200
    expect standing(team) == "100 observed, 100 estimated, 145.00 to 255.00, undecided"
    week = team.show_week(1)
    expect week.text_at("last_day") == "2026-09-02" and week.int_at("revision") == 24
    expect week.int_at("backlog.gaps_to_rule") == 24
    expect team.look_at_week(1).count(seen => seen.status == "missing") == 24

    expect team.count(2, 6, 80).status() == 201
    expect standing(team) == "180 observed, 0 estimated, 171.00 to 189.00, met"
    expect team.select(2).json_at("hours.1")
      == `{"date":"2026-09-02","hour":6,"water":"clear","stake":"decisive"}`
  })
}

test "an earlier last day drops the estimates for days when the ladder was closed" with scenarios {
  with_season(Plan { days: 10, target: 400 }, team => {
    count_through(team, 1)
    expect standing(team) == "100 observed, 700 estimated, 445.00 to 1155.00, met"
    expect team.show_totals().int_at("hours_without_estimate") == 48

    expect end_on(team, 1).status() == 200
    expect standing(team) == one_count
    expect team.show_totals().int_at("hours_without_estimate") == 0
    expect refusal(team.show_week(2)) == "404 not_found"
    expect refusal(team.count(2, 0, 0)) == "404 not_found"
    expect team.certify(1).int_at("revision") == 24 and team.is_final()
  })
}

test "a final season that gains a week isn't final, and each move outlasts a restart"
    with scenarios {
  with_season(Plan { days: 7, target: 150 }, team => {
    expect team.open(Plan { name: "other", days: 10 }).status() == 201
    count_through(team, 7)
    certified = team.certify(1).body
    expect standing(team) == one_count and team.is_final()

    expect move_to(team, "2026-09-08", "the run is late").status() == 200
    expect team.show_week(1).body == certified
    expect team.show_week(2).int_at("backlog.gaps_to_rule") == 24
    expect standing(team) == "100 observed, 50 estimated, 95.00 to 210.00, undecided"
    expect not team.is_final()

    max = hire(team.manager, "max", "manager")
    moved = move_to(team.done_by(max.client), "2026-09-07", "it was over")
    expect moved.status() == 200 and standing(team) == one_count and team.is_final()

    kill()
    start([])
    shown = show_moves(team)
    expect shown.body == moved.body and shown.text_at("last_day") == "2026-09-07"
    changes = List.filled_by(shown.int_at("changes.size"), i => {
      ["from", "to", "reason", "by.name"]
        .map(field => shown.text_at("changes.{i}.{field}"))
        .join(", ")
    })

    expect changes == [
      "2026-09-07, 2026-09-08, the run is late, meg",
      "2026-09-08, 2026-09-07, it was over, max",
    ]
    expect shown.text_at("changes.1.by.id") == max.id
      and shown.text_at("changes.1.by.at").starts_with("2027-03-01T")

    again = end_on(team, 7)
    expect again.status() == 200 and again.body == shown.body
    expect refusal(team.reviewer.get("/seasons/fall/last_day")) == "403 wrong_role"
    expect team.reviewer.get("/seasons").text_at("seasons.0.last_day") == "2026-09-07"
    expect team.manager.get("/seasons/other/last_day").body
      == `{"last_day":"2026-09-10","changes":[]}`
  })
}

test "a move takes a manager, a reason, and a season of 1 to 366 days" with scenarios {
  with_season(Plan { days: 2, target: 150 }, team => {
    for day in ["2026-08-31", "2027-09-02", "9999-12-31", "2026-09-31"] {
      expect refusal(move_to(team, day)) == "400 bad_request"
    }

    for (rest, code) in [
      ("", "bad_request"),
      (`,"reason":" "`, "bad_request"),
      (`,"reason":"why","first_day":"2026-09-02"`, "unknown_name"),
    ] {
      body = "\{\"last_day\":\"2026-09-03\"{rest}}"
      expect refusal(team.manager.post("/seasons/fall/last_day", body)) == "400 {code}"
    }

    for client in [team.counter, team.reviewer, team.biologist] {
      for day in [2, 3] {
        expect refusal(end_on(team.done_by(client), day)) == "403 wrong_role"
      }
    }

    expect refusal(team.manager.get("/seasons/none/last_day")) == "404 not_found"
    expect show_moves(team).body == `{"last_day":"2026-09-02","changes":[]}`
    expect move_to(team, "2027-09-01").status() == 200 and week_count(team) == 53
    expect team.reviewer.get("/seasons").text_at("seasons.0.last_day") == "2027-09-01"
  })
}

test "a target isn't missed while an added hour has no figure, or isn't over" with scenarios {
  with_season(Plan { days: 1, target: 5_000 }, team => {
    count_through(team, 1)
    for (day, without_estimate, outcome) in [
      ("2026-09-08", 0, "missed"),
      ("2026-09-09", 24, "undecided"),
      ("2026-09-01", 0, "missed"),
    ] {
      expect move_to(team, day).status() == 200
      expect team.show_totals().int_at("hours_without_estimate") == without_estimate
      expect team.outcome() == outcome
    }

    // Scenes begin just after 09:00 on 2027-03-01.
    season = `{"name":"now","first_day":"2027-02-28","last_day":"2027-02-28",`
      + `"species":[{"name":"coho","target":1}]}`
    expect team.manager.post("/seasons", season).status() == 201
    for hour in 0..24 {
      body = `{"water":"clear","fish":{"coho":{"up":0,"down":0}}}`
      expect team.counter.post("/seasons/now/hours/2027-02-28/{hour}/count", body).status() == 201
    }

    expect team.manager.get("/seasons/now/totals").text_at("targets.coho.outcome") == "missed"
    _ = team.manager.post("/seasons/now/last_day", `{"last_day":"2027-03-01","reason":"why"}`)
    totals = team.manager.get("/seasons/now/totals")
    expect totals.int_at("hours_to_come") == 15 and totals.int_at("hours_without_estimate") == 0
    expect totals.text_at("targets.coho.outcome") == "undecided"
  })
}

test "a season can't end before an hour that has a record" with scenarios {
  record = each("count", "gap", "ruling")
  with_season(Plan { days: 4, target: 150 }, team => {
    reply = match record {
      "count" => team.count(3, 0, 0)
      "gap" => team.report_gap(3, 0)
      else => team.rule(3, 0, "estimated", team.exactly(0))
    }

    expect reply.status() == 201
    expect refusal(end_on(team, 2)) == "409 recorded"
    expect show_moves(team).body == `{"last_day":"2026-09-04","changes":[]}`
    expect end_on(team, 3).status() == 200 and team.history(3, 0).int_at("entries.size") == 1
  })
}

test "a certified week neither gains nor loses a day" with scenarios {
  with_season(Plan { days: 9, target: 150 }, team => {
    count_through(team, 9)
    certified = team.certify(2).body
    for day in [1, 7, 8, 10, 14, 21] { expect refusal(end_on(team, day)) == "409 certified" }
    expect refusal(move_to(team, "2026-08-31")) == "400 bad_request"
    expect end_on(team, 9).body == `{"last_day":"2026-09-09","changes":[]}`
    expect team.show_week(2).body == certified
  })
}

test "a move leaves a certified week's audits and pending amendments as they were" with scenarios {
  with_season(Plan { days: 7, target: 150 }, team => {
    count_through(team, 7)
    _ = team.certify(1)
    _ = team.audit(1)
    id = team.propose_exactly(1, 0, 9)
    expect end_on(team, 9).status() == 200
    expect team.queued() == [6] and team.approve(id).status() == 201
    expect end_on(team, 7).status() == 200 and not team.is_final()
    expect team.reread(7, 6, 100).status() == 201 and team.is_final()
  })
}

test "a move that makes a certified hour decisive doesn't reopen its week" with scenarios {
  with_season(Plan { days: 7, target: 205 }, team => {
    team.count_quiet_hours(7, (_, _) => false)
    for hour in 0..2 { _ = team.correct(1, hour, 100) }
    expect team.show_week(1).int_at("backlog.hours_to_select") == 2

    // While some hours have no figure, no reading could make the target missed.
    expect end_on(team, 30).status() == 200 and team.certify(1).status() == 201
    expect end_on(team, 7).status() == 200 and team.is_final()
    expect team.audit(1).text_at("hours.0.stake") == "decisive"
  })
}

test "of a move and a count on a day that it drops, only one goes through" with scenarios {
  with_season(Plan { days: 2, target: 150 }, team => {
    replies = simulate(only: [], () => tasks.map_index(2, i => {
      if i == 0 { end_on(team, 1) } else { team.count(2, 6, 100) }
    }))

    observed = team.show_totals().int_at("totals.coho.observed.net")
    if replies[0].status() == 200 {
      expect refusal(replies[1]) == "404 not_found" and observed == 0
    } else {
      expect refusal(replies[0]) == "409 recorded" and observed == 100
    }
  })
}

test "of a certification and a move that adds to its week, only one goes through" with scenarios {
  with_season(Plan { days: 1, target: 150 }, team => {
    count_through(team, 1)
    replies = simulate(only: [], () => tasks.map_index(2, i => {
      if i == 0 { end_on(team, 2) } else { team.certify_revision(1, 24) }
    }))

    if replies[0].status() == 200 {
      expect refusal(replies[1]) == "409 not_ready" and not team.is_final()
    } else {
      expect refusal(replies[0]) == "409 certified" and team.is_final()
    }
  })
}

test "of two moves at the same time, the second starts where the first ended" with scenarios {
  with_season(Plan { days: 1, target: 150 }, team => {
    statuses = simulate(only: [], () => tasks.map_index(2, i => end_on(team, 2 + i).status()))
    shown = show_moves(team)
    expect statuses == [200, 200] and shown.int_at("changes.size") == 2
    expect shown.text_at("changes.1.from") == shown.text_at("changes.0.to")
    expect shown.text_at("changes.1.to") == shown.text_at("last_day")
  })
}

// The rest of this file mixes moves with work on hour 6 of any day.

type Day = Int where 1 <= it <= 16
type Few = Int where 0 <= it <= 200
type Work = move(Day) | count(Day, Few) | gap(Day) | rule(Day, Few)
type Spell = List<Work> where it.size <= 10

fn Work.day(self) -> Day {
  match self {
    :move(day) | :count(day, _) | :gap(day) | :rule(day, _) => day
  }
}

// Returns the reply's status.
fn Work.carry_out(self, team: Team) -> Int {
  match self {
    :move(day) => end_on(team, day).status()
    :count(day, up) => team.correct(day, 6, up).status()
    :gap(day) => team.report_gap(day, 6, reason: "why").status()
    :rule(day, up) => {
      if team.biologist.get(team.path(day, 6)).status() == 404 { return 404 }
      team.rule(day, 6, "estimated", team.figures(up, 0, up)).status()
    }
  }
}

// The season's settings, totals, weeks and hours, and then its ranking.
fn everything_shown(team: Team) -> List<Text> {
  routes = List.filled_by(week_count(team), i => "/seasons/fall/weeks/{i + 1}/hours")
    + ["/seasons", "/seasons/fall/totals", "/seasons/fall/weeks"]
  routes.map(route => team.manager.get(route).body) + [team.select(1_000).body]
}

test "a season that was moved is just like one that was opened with its last day" (
  opened_with: Day,
  spell: Spell,
) with scenarios {
  set_time_limit(5m)
  var last_day: Day = opened_with, saved = List<Work>(), shown = List<Text>()
  with_season(Plan { days: opened_with, target: 300 }, team => {
    for work in spell {
      status = work.carry_out(team)
      if work is :move(day) {
        expect status == if saved.any(done => done.day() > day) { 409 } else { 200 }
        if status == 200 { last_day = day }
      } else {
        expect (status == 404) == (work.day() > last_day)
        if status == 201 { saved.push(work) }
      }
    }

    shown = everything_shown(team)
  })

  with_season(Plan { days: last_day, target: 300 }, team => {
    for work in saved { expect work.carry_out(team) == 201 }
    expect everything_shown(team) == shown
  })
}
