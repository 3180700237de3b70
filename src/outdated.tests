// What becomes of a ruling on a gap when the hours that it came from change.
import tasks
import server/scenarios { kill, start }
import ./fall { outcome, Seen }
import ./team { figures, path, refusal, rule, Team, with_team }
import ./wire { FishView }

// Hour 6 of each of the first week's days but the one that's counted, from one reading.
fn six_gaps(team: Team, counted_day: Int = 1) -> List<Seen> {
  fall.look_at_week(team, 1).filter(seen => seen.hour == 6 and seen.date != fall.date(counted_day))
}

fn accept_six(team: Team, counted_day: Int = 1) {
  for seen in six_gaps(team, counted_day) { expect fall.accept(team, seen).status() == 201 }
}

fn expect_six(team: Team, status: Str, fish: Str, counted_day: Int = 1) {
  expect six_gaps(team, counted_day)
      .count(seen => seen.status == status and seen.estimate() == fish)
    == 6
}

// One count of 400, and six estimates that were accepted from it.
fn with_typo(scene: fn(Team)) {
  fall.with_season(7, 100, 0, team => {
    fall.count_quiet_hours(team, 7, (_, hour) => hour == 6)
    _ = fall.count(team, 1, 6, 400)
    accept_six(team)
    expect_six(team, "ruled", fall.figures(400, 200, 600))
    scene(team)
  })
}

test "a count that meets the target is still decisive once its estimates are accepted"
    with scenarios {
  with_typo(team => {
    expect fall.totals_in(fall.show_totals(team))
      == "400 observed, 2400 estimated, 1580.00 to 4020.00"
    expect outcome(team) == "met"
    expect fall.show_week(team, 1).int_at("backlog.hours_to_select") == 1
    expect refusal(fall.certify(team, 1)) == "409 not_ready"
    expect fall.select(team, 1).json_at("hours")
      == `[{"date":"2026-09-01","hour":6,"water":"clear","stake":"decisive"}]`
  })
}

test "estimates that were accepted from a typo are made again when it's corrected" with scenarios {
  with_typo(team => {
    revision = fall.show_week(team, 1).int_at("revision")
    _ = fall.count(team, 1, 6, 4)
    kill()
    start([])

    totals = "4 observed, 24 estimated, 15.80 to 40.20"
    expect fall.totals_in(fall.show_totals(team)) == totals and outcome(team) == "missed"
    expect_six(team, "outdated", fall.figures(4, 2, 6))
    week = fall.show_week(team, 1)
    expect week.int_at("backlog.gaps_to_rule") == 6 and fall.totals_in(week) == totals
    expect refusal(fall.certify(team, 1)) == "409 not_ready"

    // The only step was the correction.
    expect week.int_at("revision") == revision + 1
    history = team.biologist.get("{fall.path(2, 6)}/history")
    expect history.int_at("entries.size") == 1 and history.text_at("entries.0.status") == "ruled"

    accept_six(team)
    expect fall.totals_in(fall.certify(team, 1)) == totals
    expect fall.show_totals(team).json_at("is_final") == "true" and outcome(team) == "missed"
  })
}

test "a ruling is outdated only while its source is outside its old range, or isn't observed"
    with scenarios {
  with_typo(team => {
    for (up, status, estimated) in [
      (380, "ruled", 2_400),
      (421, "outdated", 2_526),
      (420, "ruled", 2_400),
      (379, "outdated", 2_274),
    ] {
      _ = fall.count(team, 1, 6, up)
      expect six_gaps(team).all(seen => seen.status == status)
      expect fall.show_totals(team).int_at("totals.coho.estimated.net") == estimated
    }

    _ = fall.report_gap(team, 1, 6)
    expect fall.show_week(team, 1).int_at("backlog.gaps_to_rule") == 7
    expect fall.show_totals(team).int_at("hours_without_estimate") == 7
    expect outcome(team) == "undecided"

    _ = fall.count(team, 1, 6, 400)
    expect_six(team, "ruled", fall.figures(400, 200, 600))
    expect fall.show_totals(team).int_at("totals.coho.estimated.net") == 2_400
  })
}

test "estimates that were accepted during a dispute don't outlast the ruling on it" with scenarios {
  fall.with_season(7, 600, 0, team => {
    fall.count_quiet_hours(team, 7, (_, hour) => hour == 6)
    _ = fall.count(team, 7, 6, 400)
    _ = fall.select(team, 1)
    expect fall.reread(team, 7, 6, 100).text_at("status") == "disputed"
    accept_six(team, counted_day: 7)
    expect_six(team, "ruled", fall.figures(400, 100, 600), counted_day: 7)
    expect team.biologist.get(fall.path(7, 6)).json_at("observed") == fall.figures(400, 100, 420)

    for (up, status, estimated) in [
      (380, "ruled", 2_400),
      (379, "outdated", 2_274),
      (100, "outdated", 600),
    ] {
      expect fall.rule_exactly(team, 7, 6, up).status() == 201
      expect six_gaps(team, counted_day: 7).all(seen => seen.status == status)
      expect fall.show_totals(team).int_at("totals.coho.estimated.net") == estimated
    }

    expect fall.show_week(team, 1).int_at("backlog.gaps_to_rule") == 6
    expect refusal(fall.certify(team, 1)) == "409 not_ready"
    accept_six(team, counted_day: 7)
    expect fall.totals_in(fall.certify(team, 1)) == "100 observed, 600 estimated, 400.00 to 1000.00"
    expect outcome(team) == "undecided" and fall.is_final(team)
  })
}

type Reading = Int where 12 <= it <= 28

// Day 2 is ruled on before day 1 is reread, and day 3 afterward. Both estimates are of the first
// count, so the second reading shouldn't let one outlast the other.
test "a dispute lets no estimate stand that's further from the ruling than its count's margin" (
  first: Reading,
  is_murky: Bool,
  second: Reading,
  rulings: [Reading; 4],
) with scenarios {
  if first == second { return }
  fall.with_season(3, none, 0, team => {
    _ = fall.count(team, 1, 6, first, if is_murky { "murky" } else { "clear" })
    _ = fall.select(team, 1)
    expect fall.accept(team, fall.look(team, 2, 6)).status() == 201
    _ = fall.reread(team, 1, 6, second)
    expect fall.accept(team, fall.look(team, 3, 6)).status() == 201
    expect [2, 3].all(day => fall.look(team, day, 6).status == "ruled")

    for up in rulings {
      expect fall.rule_exactly(team, 1, 6, up).status() == 201
      stands = 100 * (up - first).abs() <= first * if is_murky { 25 } else { 5 }
      status = if stands { "ruled" } else { "outdated" }
      for day in [2, 3] { expect fall.look(team, day, 6).status == status }
    }
  })
}

test "estimates don't keep fish that were corrected away, though the net is the same"
    with scenarios {
  fall.with_season(7, 300, 0, team => {
    fall.count_quiet_hours(team, 7, (_, hour) => hour == 6)
    _ = fall.count(team, 7, 6, 1_100, down: 1_000)
    accept_six(team, counted_day: 7)
    for (down, status) in [(790, "ruled"), (789, "outdated"), (0, "outdated")] {
      _ = fall.count(team, 7, 6, down + 100, down: down)
      expect six_gaps(team, counted_day: 7).all(seen => seen.status == status)
    }

    expect fall.show_week(team, 1).int_at("backlog.gaps_to_rule") == 6
    expect fall.totals_in(fall.show_totals(team))
      == "100 observed, 600 estimated, 395.00 to 1005.00"

    accept_six(team, counted_day: 7)
    _ = fall.select(team, 1)
    expect fall.reread(team, 7, 6, 100).text_at("status") == "agreed"
    expect fall.totals_in(fall.certify(team, 1)) == "100 observed, 600 estimated, 400.00 to 1000.00"
    expect fall.show_totals(team).int_at("totals.coho.estimated.down") == 0
    expect outcome(team) == "met" and fall.is_final(team)
  })
}

test "a certified week keeps an outdated estimate, and isn't final until that's amended"
    with scenarios {
  fall.with_season(8, none, 0, team => {
    fall.count_quiet_hours(team, 8, (day, hour) => day >= 7 and hour == 6)
    _ = fall.report_gap(team, 7, 6)
    _ = fall.count(team, 8, 6, 300)
    seen = fall.look(team, 7, 6)
    expect seen.estimate() == fall.figures(100, 0, 315) and fall.accept(team, seen).status() == 201
    certified = fall.certify(team, 1)
    hours = fall.look_at_week(team, 1)

    _ = fall.count(team, 8, 6, 3)
    expect fall.certify(team, 2).status() == 201
    expect fall.show_totals(team).json_at("is_final") == "false"
    expect certified.json_at("outdated_estimates") == "[]"
    expect fall.show_week(team, 1).body
      == certified.body.replace("[]", `[{"date":"2026-09-07","hour":6}]`)
    expect fall.look_at_week(team, 1) == hours and fall.look(team, 7, 6).status == "ruled"

    fall.amend(team, 7, 6, "estimated", `{"coho":{"up":1,"down":0,"low":0,"high":3.15}}`)
    expect fall.show_week(team, 1).json_at("outdated_estimates") == "[]"
    totals = fall.show_totals(team)
    expect fall.totals_in(totals) == "3 observed, 1 estimated, 2.85 to 6.30"
    expect totals.json_at("is_final") == "true"
  })
}

test "a target rests on an hour through the rulings of a certified week" with scenarios {
  fall.with_season(8, 60, 0, team => {
    fall.count_quiet_hours(team, 8, (day, hour) => day >= 7 and hour == 6)
    _ = fall.count(team, 8, 6, 30)
    _ = fall.rule(team, fall.look(team, 7, 6), fall.figures(60, 60, 60))
    expect not team.biologist.get(fall.path(7, 6)).contains("estimated_from")
    expect fall.show_week(team, 2).int_at("backlog.hours_to_select") == 1
    expect fall.certify(team, 1).status() == 201
    expect fall.show_week(team, 2).int_at("backlog.hours_to_select") == 1
  })
}

test "the one count that meets a target is reread, though its estimates were certified first"
    with scenarios {
  fall.with_season(8, 100, 0, team => {
    fall.count_quiet_hours(team, 8, (_, hour) => hour == 6)
    for day in 1..=7 { _ = fall.report_gap(team, day, 6) }
    _ = fall.count(team, 8, 6, 400)
    for day in 1..=7 {
      seen = fall.look(team, day, 6)
      expect seen.estimate() == fall.figures(400, 200, 600)
      expect fall.accept(team, seen).status() == 201
    }

    expect fall.certify(team, 1).status() == 201
    expect fall.totals_in(fall.show_totals(team))
      == "400 observed, 2800 estimated, 1780.00 to 4620.00"
    expect outcome(team) == "met"
    expect fall.show_week(team, 2).int_at("backlog.hours_to_select") == 1
    expect refusal(fall.certify(team, 2)) == "409 not_ready"
    expect fall.select(team, 1).json_at("hours")
      == `[{"date":"2026-09-08","hour":6,"water":"clear","stake":"decisive"}]`
  })
}

test "a certified ruling that's outdated puts only the hours that it's tied to at stake"
    with scenarios {
  fall.with_season(8, 60, 0, team => {
    fall.count_quiet_hours(team, 8, (day, hour) => day >= 7 and hour == 6)
    _ = fall.count(team, 8, 6, 30)
    _ = fall.rule(team, fall.look(team, 7, 6), fall.figures(60, 60, 60))
    expect fall.certify(team, 1).status() == 201
    _ = fall.count(team, 8, 6, 3)
    expect fall.show_week(team, 1).int_at("outdated_estimates.size") == 1
    expect fall.show_week(team, 2).int_at("backlog.hours_to_select") == 1
    expect fall.select(team, 1).int_at("hours.0.hour") == 6
  })
}

test "a target rests on an hour through its rulings, though nearer days have since been counted"
    with scenarios {
  fall.with_season(4, 60, 0, team => {
    fall.count_quiet_hours(team, 4, (_, hour) => hour == 6)
    _ = fall.count(team, 1, 6, 30)
    _ = fall.rule(team, fall.look(team, 4, 6), fall.figures(60, 60, 60))
    for day in [2, 3] { _ = fall.count(team, day, 6, 0) }
    expect fall.look(team, 4, 6).status == "ruled"
    expect fall.show_week(team, 1).int_at("backlog.hours_to_select") == 1
  })
}

test "a ruling's sources are at most seven days away" with scenarios {
  fall.with_season(9, none, 0, team => {
    _ = fall.count(team, 1, 6, 400)
    for day in [8, 9] {
      _ = fall.rule(team, fall.look(team, day, 6), fall.figures(9, 9, 9))
    }

    _ = fall.count(team, 1, 6, 4)
    expect [8, 9].map(day => fall.look(team, day, 6).status) == ["outdated", "ruled"]
  })
}

fn count_chum(team: Team, up: Int, down: Int) {
  fish = "\{\"coho\":\{\"up\":5,\"down\":0},\"chum\":\{\"up\":{up},\"down\":{down}}}"
  body = "\{\"water\":\"clear\",\"reason\":\"why\",\"fish\":{fish}}"
  expect team.counter.post("{path(1, 0)}/count", body).status() == 201
}

test "a ruling follows each species' net, up and down, whatever figures it gave" with scenarios {
  with_team(team => {
    count_chum(team, 20, 0)
    expect rule(team.biologist, 2, 0, "estimated", figures(70, 70, 70)).status() == 201
    for (up, down, status) in [(120, 100, "outdated"), (22, 2, "ruled"), (20, 2, "outdated")] {
      count_chum(team, up, down)
      expect team.biologist.get(path(2, 0)).text_at("status") == status
    }

    // A counter can't throw the ruling away, since it may hold again.
    expect refusal(team.counter.post("{path(2, 0)}/gap", `{"cause":"outage"}`)) == "409 ruled"
  })
}

test "of a certification and a correction in the next week, the estimate is flagged either way"
    with scenarios {
  fall.with_season(8, none, 0, team => {
    fall.count_quiet_hours(team, 7, (day, hour) => day == 7 and hour == 6)
    _ = fall.count(team, 8, 6, 300)
    _ = fall.accept(team, fall.look(team, 7, 6))
    body = "\{\"revision\":{fall.show_week(team, 1).int_at("revision")}}"
    replies = simulate(only: [], () => tasks.map_index(2, i => {
      if i == 0 {
        team.manager.post("/seasons/fall/weeks/1/certification", body)
      } else {
        fall.count(team, 8, 6, 3)
      }
    }))

    expect replies[1].status() == 201
    week = fall.show_week(team, 1)
    if replies[0].status() == 201 {
      expect week.int_at("outdated_estimates.size") == 1
    } else {
      expect refusal(replies[0]) == "409 not_ready" and week.int_at("backlog.gaps_to_rule") == 1
    }
  })
}

// The rest of this file does any work on hour 6 of the days around a week's end, and compares the
// server with a model. That keeps what each ruling's biologist could see, and follows README.md.

type Day = Int where 6 <= it <= 9
type Few = Int where 18 <= it <= 22  // A count of 20 has a range of 19 to 21.
type Week = Int where 1 <= it <= 2

type Work =
  | count(Day, Few)
  | gap(Day)
  | rule(Day)
  | estimate_a_selected_hour
  | certify(Week)
  | amend(Day, Few, is_observed: Bool)

type Spell = List<Work> where it.size <= 12

// For each gap that has a ruling, or hour that was amended to an estimate, its sources' days and
// figures at the time.
type Rulings = Map<Int, List<(Int, FishView)>>

const ruled_fish = fall.figures(500, 500, 500)

fn all_hours(team: Team) -> List<Seen> { fall.look_at_week(team, 1) + fall.look_at_week(team, 2) }

fn observed_on(hours: [Seen], day: Int) -> FishView? { hours[24 * day - 18].observed?.coho }

fn sources_of(hours: [Seen], day: Int) -> List<(Int, FishView)> {
  fall.source_days(hours, day)
    .map(other => (other, observed_on(hours, other) else panic("a source is observed")))
}

fn is_certified(team: Team, week: Int) -> Bool {
  fall.show_week(team, week).text_at("status") == "certified"
}

// Some of it is refused.
fn carry_out(team: Team, work: Work, edit rulings: Rulings) {
  match work {
    :count(day, up) => if fall.count(team, day, 6, up).status() == 201 {
      _ = rulings.swap_remove(day)
    }
    :gap(day) => _ = fall.report_gap(team, day, 6)
    :rule(day) => {
      _ = fall.report_gap(team, day, 6)
      hours = all_hours(team)
      was_selected = team.biologist.get("{fall.path(day, 6)}/history").contains(`"selected"`)
      if fall.rule(team, hours[24 * day - 18], ruled_fish).status() == 201 and not was_selected {
        rulings[day] = sources_of(hours, day)
      }
    }
    :estimate_a_selected_hour => {
      _ = fall.select(team, 1)
      for seen in all_hours(team).filter(seen => seen.status == "selected") {
        expect fall.rule(team, seen, ruled_fish).status() == 201
      }
    }
    :certify(week) => {
      is_held_up = outdated_days(all_hours(team), rulings, week).size > 0
      if fall.certify(team, week).status() == 201 { expect not is_held_up }
    }
    :amend(day, up, is_observed) => if is_certified(team, (day + 6) / 7) {
      if is_observed {
        fall.amend(team, day, 6, "observed", fall.figures(up, up, up))
        _ = rulings.swap_remove(day)
      } else {
        rulings[day] = sources_of(all_hours(team), day)
        fall.amend(team, day, 6, "estimated", ruled_fish)
      }
    }
  }
}

fn outdated_days(hours: [Seen], rulings: Rulings, week: Int) -> List<Int> {
  outdated = rulings.filter((_, sources) => sources.any(((day, then)) => {
    now = observed_on(hours, day) else return true
    (low, high) = (then.low else panic("it has a range"), then.high else panic("it has a range"))
    not (low.units <= 100 * now.net <= high.units)
  }))

  outdated.keys().filter(day => (day + 6) / 7 == week).sorted()
}

fn expect_as_modeled(team: Team, rulings: Rulings) {
  hours = all_hours(team)
  var is_final = true, reopened = List<Int>()
  for week in 1..=2 {
    (shown, outdated) = (fall.show_week(team, week), outdated_days(hours, rulings, week))
    if is_certified(team, week) {
      listed = outdated.map(day => "\{\"date\":\"{fall.date(day)}\",\"hour\":6}")
      expect shown.json_at("outdated_estimates") == "[{listed.join(",")}]"
      is_final = is_final and outdated.is_empty()
    } else {
      gaps = fall.look_at_week(team, week).count(seen => seen.status == "gap")
      expect shown.int_at("backlog.gaps_to_rule") == gaps + outdated.size
      is_final = false
      reopened.extend(outdated)
    }
  }

  for day in 1..=9 {
    seen = hours[24 * day - 18]
    expect (seen.status == "outdated") == reopened.has(day)
    if reopened.has(day) {
      ups = sources_of(hours, day).map(source => source.1.up)
      mean = if ups.is_empty() { none } else { some((2 * ups.sum() + ups.size) / (2 * ups.size)) }
      expect seen.estimated?.coho.up == mean
    } else if rulings.has(day) {
      was_amended = team.biologist.get("{fall.path(day, 6)}/history").contains(`"amended"`)
      expect seen.status == if was_amended { "amended" } else { "ruled" }
      expect seen.estimate() == ruled_fish
    }
  }

  totals = fall.show_totals(team)
  expect totals.json_at("is_final") == "{is_final}"
  expect totals.int_at("totals.coho.estimated.up")
    == hours.sum(seen => seen.estimated?.coho.up else 0)
}

test "no ruling outlasts the figures that it came from, and no other is reopened" (
  certified_first: Week?,
  spell: Spell,
) with scenarios {
  set_time_limit(5m)
  fall.with_season(9, none, 0, team => {
    fall.count_quiet_hours(team, 9, (_, hour) => hour == 6)
    for day in 1..=9 {
      _ = fall.count(team, day, 6, if day >= 6 { 20 } else { 0 })
    }

    if certified_first is some(week) { expect fall.certify(team, week).status() == 201 }
    var rulings = Rulings()
    for work in spell {
      carry_out(team, work, edit rulings)
      expect_as_modeled(team, rulings)
    }
  })
}
